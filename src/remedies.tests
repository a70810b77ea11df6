// Cures, rescues and pardons.
import ./cast { Character }
import ./game { Game }
import ./gists { answer, gist }
import ./playing { Move, account, reply }
import ./reading { Confusion }
import ./wishes { deal }

// Any of these may end the fear of a death.
test "each remedy ends just the troubles that it's for" {
  for (remedies, troubles) in [
    ("recovers,gets better,gets well,is well,is healthy,is healed", "dead,sick,wounded"),
    ("is pardoned", "dead,jailed,banished"),
    ("is saved,is rescued,is safe,is fine", "dead,jailed,sick,wounded"),
    ("returns,comes back,is back", "banished"),
  ] {
    ended = troubles.split(',').map(trouble => "not felix {trouble}").join(", ")
    for remedy in remedies.split(',') { expect (remedy, gist("Felix {remedy}")) == (remedy, ended) }
  }

  for verb in ["comes back", "came back", "is back", "returns", "is brought back", "rises"] {
    for whence in ["from the dead", "from the grave", "to life"] {
      line = "Felix {verb} {whence}"
      expect (line, answer(line)) == (line, "not felix dead")
    }
  }

  expect gist("Felix is brought back") fails Confusion.no_event
  expect gist("Felix returns from exile") == "not felix banished"
}

test "a remedy ends the trouble that it's for" {
  expect reply(["Felix is jailed", "Felix is ill", "Felix recovers", "plot"])
    .starts_with("So far: Felix is in prison. Rumored")
  expect reply(["Felix is banished", "Felix is pardoned"]).starts_with("[Felix is home.]")
  expect reply(["Felix dies", "Felix comes back from the dead"]).starts_with("[Felix is alive.]")
}

test "a pardon ends the fear of a death, but raises nobody" {
  expect account(["Felix is sentenced to death", "Oswald pardons Felix"])[1]
    == "[Felix is alive.] -/relief"
  expect account(["Viola dies", "Oswald pardons Viola"])[1]
    == "[Viola is dead, and would have to be brought back for that.] -/-"
}

test "a pardon for the dead goes just as riches do, in any play" (
  seed: u8,
  moves: List<Move>,
  who: Character,
) {
  var game = Game(deal(seed))
  for move in moves { _ = game.respond(move.line()) }
  for line in ["{who} dies", "{who} may be alive"] {
    _ = game.respond(line)
    for frame in ["{who} is X", "{who} may be X", "Ada says {who} was X by Oswald"] {
      var pardoned = copy game, enriched = copy game
      expect pardoned.respond(frame.replace("X", "pardoned"))
        == enriched.respond(frame.replace("X", "enriched"))
      expect pardoned == enriched
    }
  }
}

test "a pardon raises nobody when it's shared or confirmed" {
  expect reply(["Viola dies", "Felix is jailed", "Oswald pardons Viola and Felix"])
    .starts_with("[Felix is free. Viola is dead, and would have")
  expect reply(["Viola may die", "Viola is pardoned", "That was a lie", "It's true"])
    .starts_with("[Viola is dead, and would have")
}
