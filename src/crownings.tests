import ./gists { reading_of }
import ./playing { Chatter, account, expect_same_play, game_after, old_news }

test "until anyone has been on the throne, a title crowns as if the line began by saying so" {
  for place in [
    "X",
    "X banishes Bruno",
    "Bruno honors X",
    "Bruno doesn't kill X",
    "Ada marries X",
    "X confesses",
    "Bruno saves X's fortune",
    "Ada takes X's crown",
    "Everyone but X dies",
    "X kills the cook",
    "Before he returns, X robs Ada",
    "Ada stops Bruno from killing X",
    "It's true. X is rich",
    "Ada may be ill but X is rich",
    "X is rich. Ada is ill, says Bruno",
    "X is rich and Bruno says he isn't rich",
    "Ada accuses Bruno of insulting Oswald. X is rich",
    "X is rich and Ada accuses him",
    "X is cleared of killing Ada",
    "X robs the queen",
    `X is "rich"`,

    // These take part in the talk, and aren't inside it.
    "X says Ada is ill",
    "X says Ada is ill and weeps",
    "Ada is ill, says X",
    `X cries "Ada is ill"`,
    `"Ada is ill!" X says.`,
    "X hears that Ada is ill",
    "Ada tells X that Bruno is ill",
    "Ada hears from X that Bruno is ill",
    "X accuses Ada",
    "X blames Ada for killing Bruno",
    "X denies killing Ada",
    "X plans to kill Ada",
    "X hopes Ada dies",
    "X plots the death of Ada",
    "X hires Bruno to kill Ada",
    "X proposes to Ada",
    "X wants revenge and kills Ada",
    "X plans to hide. Ada dies",
    "X stops Bruno from taking the throne",
  ] {
    for title in ["King", "QUEEN"] {
      line = place.replace("X", "{title} Felix")
      plain = "Felix takes the throne. {place.replace("X", "Felix")}"
      expect (line, reading_of(line)) == (line, reading_of(plain))
    }
  }
}

test "the crown is a fact even if the line opens with a source" {
  expect reading_of("According to King Felix, Ada is ill")
    == reading_of("Felix takes the throne. Felix says Ada is ill")
}

test "a title inside talk only names" {
  for place in [
    "Rumor has it that X is ill",
    "Ada says X is ill",
    "Ada says Bruno is ill and X is rich",
    "X is ill, says Ada",
    "X is ill says Ada",
    "X is ill. Or so they say.",
    "X, they say, is ill",
    `"X is ill," says Ada`,
    `Ada cries "X says Bruno is ill"`,
    "Ada says X says Bruno is ill",
    "X says Ada is ill, says Bruno",
    "Ada says Bruno took X's crown",
    "X is said to be dead",
    "If X dies, Ada is rich",
    "X may die",
    "X won't die",
    "X will kill Ada",
    "X is dying",
    "X is ill, Viola hopes",
    "Bruno plans to kill X",
    "Bruno plans to visit X",
    "Bruno challenges X",
    "Bruno plans to rob Ada and kill X",
    "X's death is planned",
    "Ada accuses X",
    "X is suspected",
    "Ada accuses X of killing Bruno",
    "X is blamed for the murder",
    "Ada stops X from being crowned",
  ] {
    line = place.replace("X", "King Felix")
    expect (line, reading_of(line)) == (line, reading_of(place.replace("X", "Felix")))
  }
}

test "a title never crowns someone who has a misfortune in the line" {
  for place in [
    "Bruno kills X",
    "Bruno steals X's fortune",
    "Before he flees, X robs Ada",
    "It's true. X dies",
    "Ada may be ill but X dies",
    "X dies. Ada is ill, says Bruno",
    "X dies and Bruno says he lives",
    "Ada accuses X of cowardice",
    `X is "ill"`,
    "X is rich. Ada says he is ill",
    "X plans to flee",
  ] {
    line = place.replace("X", "King Felix")
    expect (line, reading_of(line)) == (line, reading_of(place.replace("X", "Felix")))
  }
}

test "of several titles, only one crowns" {
  expect reading_of("King Felix marries Queen Viola")
    == reading_of("Felix takes the throne. Felix marries Viola")
  expect reading_of("King Felix marries Queen Viola, and King Felix dies")
    == reading_of("Viola takes the throne. Felix marries Viola, and Felix dies")
  expect reading_of("King Felix says Queen Viola is ill")
    == reading_of("Felix takes the throne. Felix says Viola is ill")
}

test "a title before a name crowns the first monarch, and nobody after" {
  expect_same_play([
    ("King Felix kills the cook", "Felix kills the cook"),
    ("why King Felix", "why Felix"),
    ("King Felix banishes Bruno", "Felix takes the throne. Felix banishes Bruno"),
    ("Ada robs King Felix", "Ada robs Felix"),
    ("Viola marries King Oswald", "Viola marries Oswald"),
    ("Queen Viola jails Ada", "Viola jails Ada"),
    ("King Bruno kills the king", "Bruno kills Felix"),
  ])
}

test "a title inside talk never changes what has happened" (talk: Chatter) {
  var game = game_after([each("", "Bruno takes the throne")])
  before = copy game.performance.play.plot

  // Viola makes any plan, and so is outside it.
  var line = talk.line(:viola, :felix).replace("felix", "King Felix")
  if talk is not :plan(_, _, _) { line = line.replace("viola", "Queen Viola") }
  _ = game.respond(line)
  expect (line, game.performance.play.plot) == (line, before)
}

test "a title in a bare accusation never crowns, whether that's talk or a disgrace" {
  expect_same_play([("Ada accuses King Bruno", "Ada accuses Bruno")])
  expect_same_play([
    ("King Bruno jails Viola and Ada accuses him", "Bruno jails Viola and Ada accuses him"),
  ])
  expect_same_play([("Ada suspects King Bruno", "Ada suspects Bruno")])
  expect_same_play([("Felix dies. Ada accuses King Bruno", "Felix dies. Ada accuses Bruno")])
  expect_same_play([("Felix dies", "Felix dies"), ("Ada accuses King Bruno", "Ada accuses Bruno")])
}

test "a title moves the throne only once" {
  expect account([
    "King Felix loves Queen Viola",
    "King Felix loves Queen Viola",
    "King Felix abdicates",
    "King Felix abdicates",
    "King Bruno banishes Ada",
  ])
    == [
      "[Felix is on the throne.] gladness/joy+gladness",
      "{old_news} -/-",
      "[Felix is not on the throne.] -/sorrow",
      "{old_news} -/-",
      "[Ada is in exile. Bruno is guilty of wronging Ada.] gloating/-",
    ]
}

test "a title crowns no victim, and restores nobody" {
  expect_same_play([
    ("Bruno kills King Felix", "Bruno kills Felix"),
    ("King Felix is honored", "Felix is honored"),
    ("King Oswald is stabbed by Queen Viola", "Viola takes the throne. Oswald is stabbed by Viola"),
    ("Bruno takes the throne", "Bruno takes the throne"),
    ("Bruno jails Queen Viola", "Bruno jails Viola"),
  ])
}

// A stands for someone with a title, and B for another. Each line is listed with those who are
// titled outside talk, in order, and those who have a misfortune.
table Titling | text: Str                      | outside_talk: Str | unlucky: Str {
  loves       | "King A loves Queen B."        | "AB"              | ""
  stabs       | "King A stabs King B."         | "AB"              | "B"
  is_stabbed  | "King A is stabbed by King B." | "AB"              | "A"
  is_unhurt   | "King A isn't wounded."        | "A"               | ""
  says        | "King A says King B is rich."  | "A"               | ""
  is_said     | "King A is rich, says King B." | "B"               | ""
  says_ill    | "King A says B is ill."        | "A"               | "B"
  plans       | "A plans to banish King B."    | ""                | "B"
  untitled    | "A jails B."                   | ""                | "B"
}

test "the first monarch is the first who's titled outside talk, alive and has no misfortune" (
  dead: Character,
  first: (Titling, Character, Character),
  second: (Titling, Character, Character),
) {
  var line = "", outside_talk = List<Character>(), unlucky: List<Character> = [dead]
  for (titling, a, b) in [first, second] {
    if a == b { return }
    line.add(titling.text.replace("B", b.name).replace("A", a.name) + " ")
    for letter in titling.outside_talk.chars {
      outside_talk.push(if letter == 'A' { a } else { b })
    }

    for letter in titling.unlucky.chars {
      unlucky.push(if letter == 'A' { a } else { b })
    }
  }

  crowning = outside_talk.first_where(who => not unlucky.has(who)).map(who => "{who} reigns. ")
  plain = (crowning else "") + line.replace("King ", "").replace("Queen ", "")
  expect_same_play([("{dead} dies"[..], "{dead} dies"[..]), (line[..], plain[..])])
}

test "the line is read as it is after the heir's crowning, and no other pretender's" {
  for line in [
    "He is rich and King Felix loves Viola",
    "He is rich. King Felix honors King Bruno",
    "Everyone else is rich but King Felix loves Queen Viola",
    "She is rich but King Felix loves Queen Viola",
    "No King Felix is rich",
  ] {
    plain = "Felix takes the throne. {line.replace("King ", "").replace("Queen ", "")}"
    expect (line, reading_of(line)) == (line, reading_of(plain))
  }
}
