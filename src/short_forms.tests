import ./gists { answer }
import ./playing { game_after, reply }
import ./reading { read_line }
import ./scenes { expect_scenes }

test "short forms" {
  for (lines, meaning) in [
    ("Bruno confesses|Bruno did it|Bruno is guilty|Bruno is the murderer", "bruno did"),
    (
      "Bruno confesses to the murder|Bruno has confessed everything|Bruno confesses to Ada",
      "bruno did",
    ),
    (
      "Bruno is found guilty of the crime|Bruno confesses in prison|Bruno did it for money",
      "bruno did",
    ),
    (
      "Bruno turns out to have done it|Ada finds out that Bruno did it|Bruno, not Ada, did it",
      "bruno did",
    ),
    ("Bruno and Ada confess", "bruno, ada did"),
    ("Bruno didn't do it|Bruno never did it|Bruno isn't the killer", "bruno didn't"),
    (
      "Ada suspects Bruno|Ada suspects Bruno of the murder|Ada suspects that Bruno did it",
      "ada: bruno did",
    ),
    (
      `Ada says Bruno confessed|Bruno is guilty, says Ada|"Bruno did it!" cries Ada`,
      "ada: bruno did",
    ),
    (
      "Bruno is suspected|Bruno is suspected of murder|Bruno is suspected by Ada",
      "rumor: bruno did",
    ),
    (
      "Bruno may have done it|Bruno must be the murderer|Bruno is said to be guilty",
      "rumor: bruno did",
    ),
    (
      "Ada accuses Bruno|Ada accuses Bruno of the murder",
      "ada: bruno did, or else bruno disgraced by ada",
    ),
    ("Bruno may not be guilty|Bruno couldn't have done it", "rumor: bruno didn't"),
    ("Bruno is accused|Bruno is accused of it", "rumor: bruno did, or else bruno disgraced"),
    ("Ada suspects Bruno of doing it|Ada suspects Bruno of being the murderer", "ada: bruno did"),
    ("They say Ada suspects Bruno, and Viola flees", "ada: bruno did; rumor: viola banished"),
    (`Viola says, "Ada suspects Bruno"|Ada suspects Bruno, says Viola`, "viola: bruno did"),
    ("Viola says Ada suspects Bruno", "viola: bruno did"),
    ("Ada suspects Bruno and Viola suspects Oswald", "ada: bruno did; viola: oswald did"),
    ("Ada suspects Bruno but Oswald confesses", "ada: bruno did; oswald did"),
    ("Bruno is arrested and confesses", "bruno jailed; bruno did"),
    ("Bruno confesses and flees", "bruno did; bruno banished"),
  ] {
    for line in lines.split('|') { expect (line, answer(line)) == (line, meaning) }
  }
}

test "what only looks like a short form says nothing about the crime" {
  for line in [
    "Bruno doesn't confess",
    "Bruno refuses to confess",
    "Bruno will confess",
    "Bruno plans to flee and confess",
    "Bruno confesses tomorrow",
    "Ada stops Bruno from confessing",
    "Viola hopes that Bruno did it",
    "Bruno confesses his love for Viola",
    "Bruno confesses to Viola that he loves her",
    "Bruno feels guilty",
    "Bruno is guilty of pride",
    "Bruno is Ada's murderer",
    "Bruno meets the murderer",
    "The cook confesses",
    "Bruno flees, but nobody did it",
    "Nobody knows who did it",
    "Ada threatens to accuse Bruno",
    "Ada doesn't accuse Bruno",
    "Bruno will be accused",
    "Bruno is not suspected",
    "Ada suspects Bruno is ill",
    "Bruno is ill, suspects Ada",
  ] {
    told = read_line("Felix dies. {line}").developments
    expect (line, told.all(one => one.allegation is none)) == (line, true)
  }
}

// Whom "Bruno confesses" would be about after these lines.
fn victim_after(lines: [Str]) -> Text {
  said = reply(lines + ["Bruno confesses"])
  (_, victim) = said.cut_text("Bruno is guilty of wronging ")
  (victim else return "nobody").cut('.').0
}

test "the crime is the latest harm to be named in an accusation, or to happen with no suspect" {
  for (story, victim) in [
    ("Felix is stabbed|Viola is robbed", "Viola"),
    ("Felix dies|Viola is betrayed|Viola is not betrayed", "Viola"),
    ("Felix is jailed|Viola is ill|Ada is banished|Oswald is shamed|Felix may die", "nobody"),
    ("Felix dies|Ada is suspected|Viola is robbed", "Felix"),
    ("Felix dies|Ada is suspected|Viola is robbed|Ada is innocent", "Felix"),
    ("Felix dies|Ada is suspected|Ada is innocent|Viola is robbed", "Viola"),
    ("Felix is jailed|Viola dies|Ada is accused of jailing Felix", "Felix"),
    ("Felix dies|Ada is suspected|They say Ada wronged Viola", "Felix"),
    (
      "Felix dies|Ada is suspected|Viola is robbed|Ada is accused of robbing Viola|Ada is accused of killing Felix",
      "Viola",
    ),
    ("Felix dies|Viola is robbed|Felix may be alive|Felix is dead", "Viola"),
    ("Felix dies|Ada plans to wrong Felix|Viola is robbed", "Viola"),

    // Neither mask believes Oswald, so nobody is suspected.
    ("Felix dies|Oswald accuses Ada|Viola is robbed", "Viola"),
  ] {
    expect (story, victim_after(story.split('|').list())) == (story, victim)
  }
}

test "a short form goes just as the full one does" {
  (short, full) = each(
    ("Viola accuses Ada", "Viola says Ada stabbed Felix"),
    ("Ada is suspected of the murder", "They say Ada stabbed Felix"),
    ("Bruno confesses", "Bruno stabbed Felix"),
    ("Bruno and Felix did it", "Bruno and Felix stabbed Felix"),
    ("Oswald didn't do it", "Oswald didn't stab Felix"),
  )
  for since in [
    "",
    "Oswald is suspected",
    "Oswald did it",
    "Oswald shames Felix",
    "Felix may be unhurt",
  ] {
    for next in ["plot", "That was a lie", "It's true", "The rumor is true"] {
      var one = game_after(["Felix is stabbed", since]), other = copy one
      expect (since, one.respond(short)) == (since, other.respond(full))
      expect (since, one.respond(next)) == (since, other.respond(next))
    }
  }
}

test "a short form never stages a harm that's been undone" {
  story = [
    "Felix dies",
    "Felix is alive",
    "Viola accuses Ada",
    "Oswald is suspected",
    "Ada didn't do it",
  ]
  expect reply(story[..] + ["plot"])
    == "So far: Nothing has happened. Rumored: Oswald is guilty of wronging Felix."
  expect reply(story[..] + ["Bruno confesses", "plot"])
    == "So far: Bruno is guilty of wronging Felix. Rumored: Nothing."
}

const no_crime = `[Which crime? Say it in full, as in "Bruno killed Felix".]`

test "with no crime, or of its victim, `accuse` disgraces and the others change nothing" {
  before = game_after([each("Felix is jailed", "Felix is stabbed")])
  for line in [
    "Felix confesses", "Felix didn't do it", "Ada suspects Felix", "Felix is suspected",
  ] {
    var game = copy before
    expect (line, game.respond(line), game == before) == (line, [no_crime], true)
  }

  for line in ["Ada accuses Felix", "Felix is accused by Ada"] {
    var game = copy before, shamed = copy before
    expect game.respond(line) == shamed.respond("Ada shames Felix")
  }
}

test "each short form in a line is about the crime as it then stands" {
  expect reply(["Ada confesses. Felix dies. Bruno confesses"])
    .starts_with("{no_crime} [Felix is dead.]")
  expect reply(["Ada confesses. Felix dies. Bruno confesses", "plot"])
    == "So far: Felix is dead. Bruno is guilty of wronging Felix. Rumored: Nothing."
}

test "a short form needs a crime, and someone other than its victim" {
  expect_scenes("""
    > Bruno confesses
    [Which crime? Say it in full, as in "Bruno killed Felix".]
    = 10/-10
    > Viola accuses Bruno
    [Bruno is in disgrace. Viola is guilty of wronging Bruno.]
    shrug_at_scandal / gloating:Bruno = 10/-9
    > Ada accuses Bruno of stabbing Felix
    [Ada puts it about that Felix may be wounded.]
    distrust:Ada / fear:Felix = 10/-10
    > Felix is wounded
    [Felix is wounded.]
    shrug_at_ailment / pity:Felix = 10/-12
    > Bruno plans to stab Felix
    [Nothing changes: the masks have heard that already, or never thought otherwise.]
    old_news / old_news = 10/-12
    > Felix confesses
    [Which crime? Say it in full, as in "Bruno killed Felix".]
    = 10/-12
    > Felix is unhurt
    [Felix is unhurt.]
    idle_reversal / gladness:Felix = 10/-11
    > Bruno is guilty
    [Bruno is guilty of wronging Felix.]
    shrug_at_scandal / anger:Bruno = 10/-13
    > plot
    So far: Bruno is in disgrace. Viola is guilty of wronging Bruno. Bruno is guilty of wronging
    Felix.
    Rumored: Nothing.
    = 10/-13
    """)
}
