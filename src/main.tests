// These tests run the real main on a simulated machine.
import server/scenarios { becomes_true, run_command, start_command }

fn with_program(scene: fn()) { scenarios.run(main, autostart: false, scene) }

test "each line is answered before the next is typed" with scenarios {
  with_program(() => {
    process = start_command("--seed 1")
    expect becomes_true(1s, () => process.stdout().contains("Viola"))
    process.type_text("Felix dies\n")
    expect becomes_true(1s, () => process.stdout().contains("[Felix is dead.]"))
    process.close_input()
    expect process.wait_for_exit(1s) == 0
    expect process.stdout().contains("TRAGEDY'S REVIEW")
  })
}

test "a seed repeats a game" with scenarios {
  with_program(() => {
    first = run_command("--seed 7", input: "Everyone dies\n")
    expect first == run_command("--seed 7", input: "Everyone dies\n")
    expect first != run_command("--seed 8", input: "Everyone dies\n")
  })
}

test "a bad seed is refused, and bytes that aren't text are survived" with scenarios {
  with_program(() => {
    refused = run_command("--seed x")
    expect refused.exit_code == 2 and refused.stdout == "" and refused.stderr.contains("integer")
    expect run_command("", input: concat([[0xff, 0], " Ada dies"])).stdout
      .contains("[Ada is dead.]")
  })
}

// Each begins with "$" and the arguments. Then ">" marks what's typed, and the rest is printed.
const plays = embed "../test/plays/"

test "whole plays go as they're written" with scenarios {
  with_program(() => {
    for (name, bytes) in plays {
      script = bytes.utf8_lossy()
      rows = script.lines()
      typed = rows.filter_map(row => "{(try row.strip_prefix(">")).trim()}\n").join("")
      printed = rows[1..].filter(row => not row.starts_with(">")).join("\n") + "\n"
      played = run_command(rows[0].trim_prefix("$ "), input: typed)
      expect (name, played.exit_code, played.stdout) == (name, 0, printed)
    }
  })
}
