import ./cast { Character }
import ./fixtures { unsourced }
import ./game { Game }
import ./gists { answer, gist }
import ./playing { Move, account, game_after, one_of, reply }
import ./reading { read_line }
import ./wishes { deal }

test "verdicts on earlier news" {
  expect gist("It was all a lie") == "that is false"
  expect gist("That's not true") == "that is false"
  expect gist("It's true!") == "that is true"
  expect gist("The rumor is false") == "rumor is false"
  expect gist("Ada says it's a lie") == "ada: that is false"
  expect gist("Felix is alive, it was a lie") == "not felix dead"
}

test "a verdict is a fact only if it's the player's own" {
  expect gist("Ada heard that it was a lie") == "rumor: that is false"
  for opening in unsourced.split(',') {
    line = "{opening} that it's true"
    expect (line, gist(line).starts_with("rumor: ")) == (line, true)
  }

  expect gist("There is a report that it is true") == "rumor: that is true"
  expect gist("Rumor: the wedding of Viola and Felix is off") == "rumor: not viola weds felix"
  expect gist("That may be true") == "rumor: that is true"
  expect gist("It's true, claimed Ada") == "ada: that is true"
  expect gist("According to Ada, the rumor is true") == "ada: rumor is true"
  expect gist("Oswald schemes to cancel it") == "rumor: that is false"
  expect gist("The plan was a hoax") == "that is false"
  expect gist("Ada says so, but it's a lie") == "that is false"
  expect gist("The rumor proves to be true") == "rumor is true"
  expect gist("The rumor, alas, is true") == "rumor is true"
  expect gist("The report that Felix is dead is false") == "not felix dead"
}

test "less usual verdicts and titles are still followed" {
  expect gist("The rumor came true yesterday") == "rumor is true"
  expect gist("It was a false accusation") == "that is false"
  expect gist("Felix turns a traitor") == "felix disgraced"
  for line in ["Viola learns that Ada lied", "Oswald says that Ada lied"] {
    expect read_line(line).verdicts is [verdict] and verdict.named == [:ada]
  }
}

test "a verdict needs no subject, and may have the news as its object" {
  before = game_after(["Ada says Felix is dead"])
  for (lines, plain) in [
    (
      "False,A lie,My mistake,Just kidding,False alarm,I lied to you,She lied,Cancel that",
      "It's false",
    ),
    (
      "Bruno calls it a lie,Bruno cancels it,It's nothing but a lie,It was a pure lie",
      "It's false",
    ),
    ("True,Quite true,Bruno confirms it,Bruno confirms Ada's story,It's a true story", "It's true"),
  ] {
    for line in lines.split(',') {
      var one = copy before, other = copy before
      expect (line, one.respond(line)) == (line, other.respond(plain))
    }
  }
}

const which_news = `Which news do you mean? Say it in full, as in "Felix is alive".`

const no_event = "[The masks can't make out an event in that. Type \"help\" for what they follow.]"

// What can be said of a piece of news, or of anything else, and whether it says that news is true.
const judgments: List<(Text, Bool)> = [
  ("is false", false),
  ("is not true", false),
  ("was a mistake", false),
  ("was all a cruel hoax", false),
  ("is cancelled", false),
  ("has been called off", false),
  ("is off", false),
  ("proves to be false", false),
  ("is quite true", true),
  ("came true", true),
  ("is confirmed", true),
]

test "a verdict is one just when it's said of the news" {
  (judgment, is_true) = each(judgments)
  before = game_after([each("Bruno kills Felix", "Ada says Felix is dead")])
  for frame in ["X", "Alas, X", "Viola learns that X", "Oswald says X", "It turns out X"] {
    var plain = copy before
    want = plain.respond(frame.replace("X", "it is {is_true}"))
    for news in ["it", "that", "this", "the story", "the whole tale", "the news of the day"] {
      line = frame.replace("X", "{news} {judgment}")
      var game = copy before
      expect (line, game.respond(line)) == (line, want)
    }

    for thing in ["the ball", "dinner", "this party", "Viola", "her old house", "Ada's trip"] {
      line = frame.replace("X", "{thing} {judgment}")
      var game = copy before
      expect (line, game.respond(line), game == before) == (line, [no_event], true)
    }
  }
}

test "other talk is no verdict" {
  expect account([
    "Bruno kills Felix",
    "Bruno regrets his mistake",
    "The ball is cancelled",
    "Ada lied to Viola",
    "Bruno lied to Viola",
    "Oswald says Viola is ill",
    "Viola is true to Felix",
    "Oswald lied to Ada",
  ])
    == [
      "[Felix is dead. Bruno is guilty of wronging Felix.] -/pity+anger",
      "{no_event} -/-",
      "{no_event} -/-",
      "[{which_news}] -/-",
      "[{which_news}] -/-",
      "[Oswald puts it about that Viola may be ill.] fear/-",
      "{no_event} -/-",
      "[Viola is well.] relief/-",
    ]
}

test "a word for a verdict is none in its everyday uses" {
  before = game_after([each("Bruno kills Felix", "Ada says Felix is dead")])
  for line in [
    "Bruno admits his mistake",
    "Bruno learns from that mistake",
    "The mistake costs Bruno dearly",
    "It was a mistake to trust Bruno",
    "Viola is kind and true",
    "Viola stays true to her word",
    "Oswald is false to Viola",
    "It's true that Ada juggles",
    "Oswald cancels dinner",
    "Ada confirms the booking",
    "Ada tells Viola a lie",
    "Oswald invents a hoax",
    "The rumor is not yet confirmed",
  ] {
    var game = copy before
    expect (line, game.respond(line), game == before) == (line, [no_event], true)
  }
}

test "a verdict's word is none when it's used of something else" {
  for who in ["Viola", "The cook", "Viola and Felix"] {
    for doing in [
      "wears a false beard",
      "finds true happiness",
      "is a true friend",
      "makes a mistake",
      "is lying on the sofa",
      "will lie down",
      "is off to Venice",
      "cancels the party",
    ] {
      expect (who, doing, answer("{who} {doing}")) == (who, doing, "refused: no_event")
    }
  }

  for lies in ["lies", "lay", "is lying"] {
    for state in ["dead", "ill", "wounded", "in prison"] {
      expect (lies, answer("Felix {lies} {state}")) == (lies, gist("Felix is {state}"))
    }
  }

  for verdict in ["was a false alarm", "was a mistake", "is false though", "proves false today"] {
    expect (verdict, answer("It {verdict}")) == (verdict, "that is false")
  }
}

test "a mistake, a false beard or lying down calls nothing a lie" {
  expect reply(["Bruno kills Felix by mistake"]).starts_with("[Felix is dead. Bruno is guilty")
  expect reply(["Felix is lying dead"]).starts_with("[Felix is dead.]")
  expect reply(["Felix lies wounded"]).starts_with("[Felix is wounded.]")
  expect reply(["Felix dies", "Viola wears a false beard"]).starts_with("[The masks can't")
  expect reply(["Felix may die", "Viola finds true happiness"]).starts_with("[The masks can't")
}

test "a verdict that names someone isn't about someone else's rumor" {
  story = ["Ada says Felix is dead", "Bruno says Viola is ill"]
  verdict = each("Ada lied", "Ada's rumor is false", "The rumor about Felix is true")
  expect reply(story[..] + [verdict]).starts_with("[Which news do you mean?")
}

test "a lie to someone is about the latest news only if that's the liar's own rumor" (
  liar: Character,
  other: Character,
) {
  for (news, is_own) in [
    ("{liar} says Felix is ill", true),
    ("{other} says {liar} is ill", liar == other),
    ("{liar} says Felix is ill. {other} is rich", false),
    ("They say {liar} is ill", false),
    ("{liar} robs {other}", false),
  ] {
    before = game_after([news])
    for lie in [
      "lied to Viola",
      "has lied to everyone",
      "was lying to Ada",
      "lied about the cake",
    ] {
      line = "{liar} {lie}"
      var game = copy before, plain = copy before
      want = if is_own { plain.respond("That was a lie") } else { ["[{which_news}]"] }
      expect (news, line, game.respond(line), game == plain) == (news, line, want, true)
    }
  }

  expect reply(["Bruno kills Felix", "The cook lied to Viola"]) == "[{which_news}]"
  expect reply(["Bruno kills Felix", "Ada has lied"]) == "[{which_news}]"
}

test "a verdict isn't dropped for the event after it" {
  expect account(["Rumor has it that Felix is dead", "The rumor is false. Ada is rich"])[1]
    == "[Felix is alive.] resentment/relief"
}

test "verdicts before an event go as they would on lines of their own, in any play" (
  seed: u8,
  turns: List<(Move, u8, u8?)>,
) {
  var game = Game(deal(seed))
  verdicts =
    "That was a lie,It's true,The rumor is false,The rumor is true,Ada lied,Ada says it's a lie"
  for (move, first, second) in turns {
    _ = read_line(move.line()) catch _ { continue }
    if move.statement is :lie | :truth { continue }
    var sentences: List<Text> = [one_of(verdicts, first)]
    if second is some(pick) { sentences.push(one_of(verdicts, pick)) }
    sentences.push(move.line())

    var apart = copy game
    for sentence in sentences { _ = apart.respond(sentence) }
    _ = game.respond(sentences.join(". "))
    expect (sentences, game.performance) == (sentences, apart.performance)
  }
}

test "any other verdict beside an event is passed over, as is one about nothing" {
  expect reply(["The rumor is false. Ada is rich"]) == reply(["Ada is rich"])
  line = each("Ada is rich. The rumor is false", "The rumor is false, and Ada is rich")
  expect reply(["Felix may die", line]) == reply(["Felix may die", "Ada is rich"])
}

test "a line that's refused takes its verdicts with it" {
  story = ["Felix and Ada may be crowned", "Viola is ill"]
  for line in [
    "The rumor is true. Bruno dies",
    "That was a lie. The rumor is true. Bruno dies",
    "That was a lie. Bruno and Oswald take the throne",
    "That was a lie. Hamlet dies",
  ] {
    expect (line, game_after(story[..] + [line]) == game_after(story)) == (line, true)
  }
}
