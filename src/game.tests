import ./cast { Character, couple }
import ./playing {
  Chatter, Move, Scheme, Statement, account, expect_old_news, expect_old_news_of_each_harm,
  expect_same_play, game_after, harms, old_news, one_of, reply, unwrapped, whodunits, with_harm,
}
import ./plot { Fate, Plot }
import ./wishes { Loyalties, deal }

test "a scene is what was understood, what each mask says, and their faces" {
  var game = game_after([])
  expect game.respond("Oswald murders the poet") == [
    "[Felix is dead. Oswald is guilty of wronging Felix.]",
    "COMEDY:  (pity) Not Felix! There's a joke in this somewhere. Give me a moment.",
    "         No.",
    "COMEDY:  (anger) Oswald is guilty of wronging Felix! That is not slapstick.",
    "         Slapstick has rules.",
    "TRAGEDY: All flesh is grass. That was not my lawn.",
    "  Comedy  (^_^) smiling   tears ======...............@...====== laughter",
    "  Tragedy (T_T) weeping   tears =====@...................====== laughter",
  ]
}

test "the player is told why nothing changed" {
  expect_old_news(game_after(["Felix dies"]), "Felix is dead")
  expect reply(["Ada may die", "They say Ada is alive"]).starts_with("[One rumor can't settle")
  expect reply(["Felix dies", "Felix marries Ada"])
    == "[Felix is dead, and would have to be brought back for that.]"
  expect reply(["Oswald says Ada is dead"]).contains("I wouldn't believe Oswald")
  expect reply(["That's a lie"]).starts_with("[Which news")
}

test "`out of` reverses a prison or a fortune, and not a deed done out of jealousy" {
  expect account([
    "Out of jealousy Bruno jails Felix",
    "Felix gets out of prison",
    "Viola is rich",
    "It turns out Viola has run out of money",
  ])
    == [
      "[Felix is in prison. Bruno is guilty of wronging Felix.] -/pity+anger",
      "[Felix is free.] -/gladness",
      "[Viola is rich.] gladness/-",
      "[Viola is not rich.] pity/-",
    ]
}

test "the plot lists facts and rumors" {
  expect reply(["Felix dies", "Ada may marry Bruno", "plot"])
    == "So far: Felix is dead. Rumored: Bruno is married to Ada."
}

test "looking and asking change nothing" {
  expect game_after([each("help", "?", "cast", "plot", "notes", "faces", "", "Is Felix dead?")])
    == game_after([])
}

const loose_words: List<Text> = "Felix Ada Bruno everyone he her they himself 's is not by and , . kills dies loves marries saves innocent wrongs jilts dead stabs crown throws in to says will rumor lie true why dog it turns found out of that be have takes taken the king queen prison then stop stopped kept from killing death orders considers today \" ' cries accuses accused suspects suspected confesses guilty murderer murder did do may could because his funeral mourns nobody knows how who lied mistake cancelled cleared a".words()
  .map(word => copy word)

test "words in any order get an answer" (lines: List<List<u8>>) {
  var game = game_after([])
  for picks in lines {
    line = picks.map(pick => loose_words[Int(pick) % loose_words.size]).join(" ")
    expect game.respond(line).is_empty() == picks.is_empty()
  }
}

test "any text gets an answer" (line: Text) {
  var game = game_after([])
  expect game.respond(line).is_empty() == line.is_blank()
}

test "to leave someone ruined is no jilting" {
  expect reply(["Bruno leaves Felix ruined"]).starts_with("[Felix is ruined. Bruno is guilty")
}

test "the king is whoever is on the throne when the line begins, even if he's dead" {
  expect_same_play([
    ("Felix takes the throne", "Felix takes the throne"),
    ("The king banishes Bruno", "Felix banishes Bruno"),
    ("The king says Ada is ill", "Felix says Ada is ill"),
    ("Bruno kills the king", "Bruno kills Felix"),
    ("why the king", "why Felix"),
    ("The king is alive after all", "Felix is alive after all"),
    ("Bruno takes the throne and banishes the king", "Bruno takes the throne and banishes Felix"),
    ("Oswald is the king", "Oswald takes the throne"),
    ("Felix may take the throne", "Felix may take the throne"),
    ("The king is ill", "Oswald is ill"),
  ])
}

test "a title comes by marriage too, and goes with it" {
  expect_same_play([
    ("Ada takes the throne", "Ada takes the throne"),
    ("Bruno marries the queen", "Bruno marries Ada"),
    ("Oswald steals the king's fortune", "Oswald steals Bruno's fortune"),
    ("Rumor has it that the queen is ill", "Rumor has it that Ada is ill"),
    ("The king dies", "Bruno dies"),
    ("The queen stabs Oswald and honors the king", "Ada stabs Oswald and honors Bruno"),
    ("The queen divorces the king", "Ada divorces Bruno"),
    ("The king is alive", "The cook is alive"),
    ("Felix takes the throne", "Felix takes the throne"),
    ("Oswald marries the king", "Oswald marries Felix"),
    ("Viola stabs the king", "Viola stabs Felix"),
    ("The queen dies", "The cook dies"),
  ])
}

test "with no king, he's a stranger" {
  expect account([
    "Bruno kills the king",
    "The king says Ada is ill",
    "Viola takes the throne",
    "The king banishes Bruno",
  ])
    == [
      "[To whom? It has to happen to Viola, Felix, Bruno, Ada or Oswald.] -/-",
      "[Rumor has it that Ada may be ill.] hope/-",
      "[Viola is on the throne.] gladness/sorrow",
      "[Bruno is in exile.] -/gloating",
    ]
}

// The line with a title for the monarch, and for a spouse of the other gender. It goes by the facts
// alone, so that it shares no mistake with court.stet.
fn with_titles(line: Str, plot: Plot) -> Text {
  monarch = Character.all.first_where(who => plot.facts.has(:fate(:crowned, who))) else return line
  var titled = copy line
  for who in Character.all {
    is_consort = couple(who, monarch) is some(pair) and plot.facts.has(:marriage(pair))
    if who == monarch or (is_consort and who.gender != monarch.gender) {
      titled = titled.replace(who.name, if who.gender == :man { "the king" } else { "the queen" })
    }
  }

  titled
}

test "in any play, the king and the queen do just what their names would" (
  seed: u8,
  first: Character,
  second: Character,
  moves: List<Move>,
) {
  var game = Game(deal(seed))
  _ = game.respond("{first} takes the throne")
  _ = game.respond("{first} marries {second}")
  for move in moves {
    var titled = copy game
    line = with_titles(move.line(), game.performance.play.plot)
    expect (line, titled.respond(line)) == (line, game.respond(move.line()))
    expect titled == game
  }
}

test "a title before a name crowns the first monarch, and nobody after" {
  expect_same_play([
    ("King Felix kills the cook", "Felix kills the cook"),
    ("why King Felix", "why Felix"),
    ("King Felix banishes Bruno", "Felix takes the throne. Felix banishes Bruno"),
    ("Ada robs King Felix", "Ada robs Felix"),
    ("Viola marries King Oswald", "Viola marries Oswald"),
    ("Queen Viola jails Ada", "Viola jails Ada"),
    ("King Bruno kills the king", "Bruno kills Felix"),
  ])
}

test "a title inside talk never changes what has happened" (talk: Chatter) {
  var game = game_after([each("", "Bruno takes the throne")])
  before = copy game.performance.play.plot

  // Viola makes any plan, and so is outside it.
  var line = talk.line(:viola, :felix).replace("felix", "King Felix")
  if talk is not :plan(_, _, _) { line = line.replace("viola", "Queen Viola") }
  _ = game.respond(line)
  expect (line, game.performance.play.plot) == (line, before)
}

test "a title in a bare accusation never crowns, whether that's talk or a disgrace" {
  expect_same_play([("Ada accuses King Bruno", "Ada accuses Bruno")])
  expect_same_play([
    ("King Bruno jails Viola and Ada accuses him", "Bruno jails Viola and Ada accuses him"),
  ])
  expect_same_play([("Ada suspects King Bruno", "Ada suspects Bruno")])
  expect_same_play([("Felix dies. Ada accuses King Bruno", "Felix dies. Ada accuses Bruno")])
  expect_same_play([("Felix dies", "Felix dies"), ("Ada accuses King Bruno", "Ada accuses Bruno")])
}

test "a title moves the throne only once" {
  expect account([
    "King Felix loves Queen Viola",
    "King Felix loves Queen Viola",
    "King Felix abdicates",
    "King Felix abdicates",
    "King Bruno banishes Ada",
  ])
    == [
      "[Felix is on the throne.] gladness/joy+gladness",
      "{old_news} -/-",
      "[Felix is not on the throne.] -/sorrow",
      "{old_news} -/-",
      "[Ada is in exile. Bruno is guilty of wronging Ada.] gloating/-",
    ]
}

test "a title crowns no victim, and restores nobody" {
  expect_same_play([
    ("Bruno kills King Felix", "Bruno kills Felix"),
    ("King Felix is honored", "Felix is honored"),
    ("King Oswald is stabbed by Queen Viola", "Viola takes the throne. Oswald is stabbed by Viola"),
    ("Bruno takes the throne", "Bruno takes the throne"),
    ("Bruno jails Queen Viola", "Bruno jails Viola"),
  ])
}

// The line with the title before the name of each of these people.
fn titled_line(line: Str, title: Str, people: [Character]) -> Text {
  var titled = copy line
  for who in people { titled = titled.replace(who.name, "{title} {who.name}") }
  titled
}

test "once anyone has been on the throne, a title before a name only names, in any play" (
  seed: u8,
  first: Character,
  spouse: Character?,
  stays: Bool,
  moves: List<Move>,
) {
  var game = Game(deal(seed))
  _ = game.respond("{first} takes the throne")
  if spouse is some(who) { _ = game.respond("{first} marries {who}") }
  if not stays { _ = game.respond("{first} abdicates") }
  for move in moves {
    before = copy game
    said = game.respond(move.line())
    groups: List<List<Character>> = [[move.one], [move.other], Character.all[..]]
    for people in groups {
      for title in ["King", "Queen"] {
        var titled = copy before
        line = titled_line(move.line(), title, people)
        expect (line, titled.respond(line)) == (line, said)
        expect titled == game
      }
    }
  }
}

// A stands for someone with a title, and B for another. Each line is listed with those who are
// titled outside talk, in order, and those who have a misfortune.
table Titling | text: Str                      | outside_talk: Str | unlucky: Str {
  loves       | "King A loves Queen B."        | "AB"              | ""
  stabs       | "King A stabs King B."         | "AB"              | "B"
  is_stabbed  | "King A is stabbed by King B." | "AB"              | "A"
  is_unhurt   | "King A isn't wounded."        | "A"               | ""
  says        | "King A says King B is rich."  | "A"               | ""
  is_said     | "King A is rich, says King B." | "B"               | ""
  says_ill    | "King A says B is ill."        | "A"               | "B"
  plans       | "A plans to banish King B."    | ""                | "B"
  untitled    | "A jails B."                   | ""                | "B"
}

test "until then, titles crown the first who's outside talk, alive and has no misfortune" (
  dead: Character,
  first: (Titling, Character, Character),
  second: (Titling, Character, Character),
) {
  var line = "", outside_talk = List<Character>(), unlucky: List<Character> = [dead]
  for (titling, a, b) in [first, second] {
    if a == b { return }
    line.add(titling.text.replace("B", b.name).replace("A", a.name) + " ")
    for letter in titling.outside_talk.chars {
      outside_talk.push(if letter == 'A' { a } else { b })
    }

    for letter in titling.unlucky.chars {
      unlucky.push(if letter == 'A' { a } else { b })
    }
  }

  crowning = outside_talk.first_where(who => not unlucky.has(who)).map(who => "{who} reigns. ")
  plain = (crowning else "") + line.replace("King ", "").replace("Queen ", "")
  expect_same_play([("{dead} dies"[..], "{dead} dies"[..]), (line[..], plain[..])])
}
