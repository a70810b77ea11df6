// Plays the game on standard input and output, a line at a time.
import cli
import io
import ./game { Game }
import ./wishes { deal }

// Tell the masks of comedy and tragedy what happens in a play, until they trade faces.
data Options {
  seed: Int?,  // deal the masks the same loyalties as in another game with this number
}

Options is cli.Cli { seed as "--seed N" }

// A blank line follows each reply, to set it off from what the player types next.
fn print_reply(lines: [Text]) {
  if not lines.is_empty() { io.write_stdout(lines.join("\n") + "\n\n") }
}

fn play(seed: Int) {
  // No line is played after the curtain, and the program doesn't finish without one.
  claim before Game.respond(playing, _) { not playing.is_over }
  claim before Game.curtain(playing) { not playing.is_over }
  claim if succeeds { Game.curtain called }

  var game = Game(deal(seed)), input = io.stdin()
  print_reply(game.prologue())
  while not game.is_over {
    line = input.read_line()
    print_reply(if line is some(typed) { game.respond(typed.utf8_lossy()) } else { game.curtain() })
  }

  print_reply(["[To face the same masks again, pass --seed {seed}.]"])
}

fn main() -> u8 {
  options = cli.read<Options>("masks") catch e { return cli.report(e) }
  play(options.seed else Random.below(100_000)) catch e { return io.report(1, "masks: {e}") }
  0
}
