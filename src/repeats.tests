// Telling the masks what they already believe changes nothing.
import ./game { Game }
import ./playing { Move, account, old_news, unwrapped }
import ./wishes { deal }

test "a line said twice changes nothing the second time" (seed: u8, moves: List<Move>) {
  var game = Game(deal(seed))
  for move in moves {
    _ = game.respond(move.line())
    if game.is_over { return }
    once = copy game
    _ = game.respond(move.line())
    expect game == once
  }
}

test "a repeat doesn't change what `the rumor` or `that` means" {
  (first, second) = ("Rumor has it that Felix is dead", "Rumor has it that Ada is ill")
  verdict = each("The rumor is false", "That was a lie")
  repeat = each(first, second, "Felix may die", "They say Felix is alive", "Viola is alive")
  expect account([first, second, repeat, verdict])[3] == "[Ada is well.] disappointment/-"
}

test "whenever a line is called old news, the game is just as it was" (
  seed: u8,
  moves: List<Move>,
) {
  var game = Game(deal(seed))
  for at, move in moves {
    _ = game.respond(move.line())
    for earlier in moves[..at].last_items(6) {
      var repeated = copy game
      said = unwrapped(repeated.respond(earlier.line()))
      if said.starts_with(old_news) or said.starts_with("[One rumor can't") {
        expect repeated == game
      }
    }
  }
}
