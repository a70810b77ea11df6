// A line that can't be followed changes nothing, and the player is told why.
import ./cast { Character }
import ./game { Game }
import ./gists { gist }
import ./playing { Move, account, game_after }
import ./reading { Confusion }
import ./wishes { deal }

test "what can't be followed is refused, and not guessed at" {
  expect gist("") fails Confusion.no_event
  expect gist("Felix juggles") fails Confusion.no_event
  expect gist("Hamlet dies") fails Confusion.no_one_named
  expect gist("Felix's dog dies") fails Confusion.no_one_named
  expect gist("Bruno kills the dog") fails Confusion.no_one_named
  expect gist("Viola weeps and Hamlet dies") fails Confusion.no_one_named
  expect gist("Felix marries") fails Confusion.needs_two
  expect gist("Felix marries himself") fails Confusion.needs_two
  expect gist("Felix marries Ada and Viola") fails Confusion.needs_two
  expect gist("Bruno is not innocent") fails Confusion.needs_two
}

test "a line that can't be followed changes nothing, even in part" {
  var game = game_after([])
  expect game.respond(each("Felix juggles", "Ada dies and Felix marries", "Hamlet dies")).size == 1
  expect game == game_after([])
}

// Lines that can't be followed, and how the reason for each begins.
const refusals: List<(Text, Text)> = [
  ("Hamlet dies", "[To whom?"),
  ("Bruno kills the dog", "[To whom?"),
  ("Felix's horse is stolen", "[To whom?"),
  ("They say the cook is ill", "[To whom?"),
  ("Felix marries", "[That takes two"),
  ("Ada loves herself", "[That takes two"),
  ("Felix marries Ada and Viola", "[That takes two"),
  ("Felix isn't safe", "[The masks can't make out an event"),
  ("Is Felix dead?", "[The masks only answer"),
]

test "one part that can't be followed spoils its line, in any play" (
  seed: u8,
  moves: List<Move>,
  good: Move,
) {
  var game = Game(deal(seed))
  for move in moves { _ = game.respond(move.line()) }
  before = copy game
  for (bad, reason) in refusals {
    for line in [bad, "{bad}. {good.line()}", "Bruno jails Ada. {bad}", "Viola dies, and {bad}"] {
      said = game.respond(line)
      expect (line, said.size, said[0].starts_with(reason)) == (line, 1, true)
      expect game == before
    }
  }
}

const only_one_throne = "[There's only one throne. Say who takes it.]"

test "two can't take the throne at once, though they may be rumored to" {
  expect account([
    "Felix and Ada take the throne",
    "Felix and Ada plot to seize the throne",
    "It's true",
    "Felix takes the throne",
  ])
    == [
      "{only_one_throne} -/-",
      "[Rumor has it that Felix may be on the throne. Rumor has it that Ada may be on the throne.] fear/hope+fear",
      "{only_one_throne} -/-",
      "[Felix is on the throne. Ada is not on the throne.] relief/joy+relief",
    ]
}

test "a line is refused whole just when it would crown several at once" {
  (one, other) = (each(Character.all), each(Character.all))
  for (earlier, last, is_crowning) in [
    ("", "X take the throne", true),
    ("", "Bruno crowns X", true),
    ("", "Viola is rich. X become king and queen. Oswald dies", true),
    ("", "X are not deposed", true),
    ("", "Nobody stops X from seizing the crown", true),
    ("They say X reign", "It's true", true),
    ("X may be crowned. Viola is rich", "The rumor is true", true),
    ("X may be crowned. X are not crowned", "That was a lie", true),
    ("", "X take the throne, says Ada", false),
    ("", "X don't take the throne", false),
    ("", "X won't be deposed", false),
    ("X may be crowned", "That was a lie", false),
    ("X may be crowned", "Ada says it's true", false),
  ] {
    both = "{one} and {other}"
    before = game_after([earlier.replace("X", both)])
    var game = copy before
    is_refused = game.respond(last.replace("X", both)) == [only_one_throne] and game == before
    expect (earlier, last, is_refused) == (earlier, last, is_crowning and one != other)
  }
}
