// These tests run the real main on a simulated machine.
import server/scenarios { becomes_true, run_command, start_command }

fn with_program(scene: fn()) { scenarios.run(main, autostart: false, scene) }

test "each line is answered before the next is typed" with scenarios {
  with_program(() => {
    process = start_command("--seed 1")
    expect becomes_true(1s, () => process.stdout().contains("Viola"))
    process.type_text("Felix dies\n")
    expect becomes_true(1s, () => process.stdout().contains("[Felix is dead.]"))
    process.close_input()
    expect process.wait_for_exit(1s) == 0
    expect process.stdout().contains("TRAGEDY'S REVIEW")
  })
}

test "a seed repeats a game" with scenarios {
  with_program(() => {
    first = run_command("--seed 7", input: "Everyone dies\n")
    expect first == run_command("--seed 7", input: "Everyone dies\n")
    expect first != run_command("--seed 8", input: "Everyone dies\n")
  })
}

test "a bad seed is refused, and bytes that aren't text are survived" with scenarios {
  with_program(() => {
    refused = run_command("--seed x")
    expect refused.exit_code == 2 and refused.stdout == "" and refused.stderr.contains("integer")
    expect run_command("", input: concat([[0xff, 0], " Ada dies"])).stdout
      .contains("[Ada is dead.]")
  })
}

// A transcript begins with "$" and the command line. Then ">" marks what's typed, and the rest is
// printed.
fn typed_and_printed(transcript: Str) -> (Text, Text) {
  rows = transcript.lines()
  typed = rows.filter_map(row => "{(try row.strip_prefix(">")).trim()}\n").join("")
  (typed, rows[1..].filter(row => not row.starts_with(">")).join("\n") + "\n")
}

const plays = embed "../test/plays/"

test "whole plays go as they're written" with scenarios {
  with_program(() => {
    for (name, bytes) in plays {
      transcript = bytes.utf8_lossy()
      (typed, printed) = typed_and_printed(transcript)
      played = run_command(transcript.cut('\n').0.trim_prefix("$ "), input: typed)
      expect (name, played.exit_code, played.stdout) == (name, 0, printed)
    }
  })
}

const readme: [u8] = embed "../README.md"

fn readme_block(language: Str) -> Text {
  page = readme.utf8_lossy()
  (page.cut_text("```{language}\n").1 else panic("the README has that block")).cut_text("```").0
}

test "the README's example runs as shown, and its further lines win" with scenarios {
  with_program(() => {
    (typed, printed) = typed_and_printed(readme_block("console"))
    played = run_command("--seed 1", input: typed + readme_block("text")).stdout
    expect played.first_bytes(printed.size + 1) == printed + "\n"
    expect played.contains("Tragedy is laughing. Comedy is in tears.")
  })
}
