import ./fixtures { intents }
import ./gists { gist }
import ./playing {
  account, expect_old_news, expect_old_news_of_each_harm, game_after, old_news, reply,
}
import ./reading { read_line }
import ./scenes { expect_scenes }
import ./wishes { deal }

// Each charge, and the deed that it stands for.
const charges: List<(Text, Text)> = [
  ("killing Felix", "killed Felix"),
  ("having robbed Felix and Viola", "robbed Felix and Viola"),
  ("stabbing the poet to death", "stabbed the poet to death"),
  ("having Felix arrested", "had Felix arrested"),
  ("throwing Felix in prison", "threw Felix in prison"),
  ("killing Felix and robbing Viola", "killed Felix and robbed Viola"),
  ("plotting to kill Felix", "plotted to kill Felix"),
  ("wronging Felix", "wronged Felix"),
  ("the murder of Felix", "killed Felix"),
  ("the cold-blooded murder of poor Felix", "killed Felix"),
  ("the betrayal of Felix", "betrayed Felix"),
  ("Felix's murder", "killed Felix"),
]

test "an accusation is hearsay of the deed, and a confession is the deed" {
  (frame, meaning) = each(
    ("Ada accuses Oswald of X", "Ada says Oswald X"),
    ("Ada suspects Duke Oswald and Bruno of X", "Ada says Oswald and Bruno X"),
    ("Ada has accused Oswald of X", "Ada says Oswald X"),
    ("Ada is accusing Oswald of X", "Ada says Oswald X"),
    ("Ada meets Bruno and accuses him of X", "Ada says Bruno X"),
    ("Ada and Bruno accuse Oswald of X", "Ada and Bruno say Oswald X"),
    ("Oswald is accused of X", "They say Oswald X"),
    ("Oswald has been suspected of X", "They say Oswald X"),
    ("Oswald is accused by Ada of X", "They say Oswald X"),
    ("Oswald is arrested and accused of X", "Oswald is arrested. They say Oswald X"),
    ("Bruno confesses to X", "Bruno X"),
    ("It turns out that Bruno has confessed to X", "Bruno X"),
    ("Bruno flees but confesses to X", "Bruno flees. Bruno X"),
    ("Ada says Bruno confessed to X", "Ada says Bruno X"),
  )
  for (charge, deed) in charges {
    line = frame.replace("X", charge)
    expect (line, read_line(line)) == (line, read_line(meaning.replace("X", deed)))
  }
}

test "an accuser is no culprit, and has their own second deed" {
  expect gist("Oswald is accused of killing Felix by Ada") == "rumor: felix dead by oswald"
  expect gist("Ada accuses Oswald of killing Felix and accuses Bruno of robbing Viola")
    == "ada: felix dead by oswald; ada: viola ruined by bruno"
  for deed in ["flees", "takes the throne", "hangs herself", "denies robbing Viola"] {
    expect read_line("Ada accuses Oswald of killing Felix and {deed}")
      == read_line("Ada accuses Oswald of killing Felix, and Ada {deed}")
  }
}

test "an accusing or a confessing that isn't done blames and clears nobody" {
  charge = each("killing Felix", "the murder of Felix")
  for frame in [
    "Ada doesn't X",
    "Ada refuses to X",
    "Ada will X",
    "Ada threatens to X",
    "Ada plans to hide and X",
    "Viola stops Ada from Y",
    "Viola stops Ada from fleeing and Y",
  ] {
    for (verb, gerund) in [
      ("accuse Oswald of", "accusing Oswald of"),
      ("confess to", "confessing to"),
    ] {
      line = frame.replace("X", verb).replace("Y", gerund) + " {charge}"
      is_harmless = read_line(line).developments.all(told => told.deed != :dead or told.is_plan)
      expect (line, is_harmless) == (line, true)
    }
  }
}

test "hearsay of who did a harm is an accusation, but only once that harm is so" {
  for line in [
    "They say Ada killed Felix",
    "Felix was allegedly murdered by Ada",
    "Ada is said to have killed Felix",
    "Ada seems to have killed Felix",
    "Ada may have stabbed Felix to death",
    "Ada must've ordered the death of Felix",
    "Ada might be guilty of killing Felix",
    "Perhaps Ada killed Felix, and it will rain tomorrow",
  ] {
    expect (line, account(["Felix dies", line])[1])
      == (line, "[Rumor has it that Ada may be guilty of wronging Felix.] hope/suspicion")
    expect (line, account([line])[0].starts_with("[Rumor has it that Felix may be dead.]"))
      == (line, true)
  }
}

test "a plan or a threat is no accusation" {
  for line in intents.split(',').map(intent => "Ada {intent} to kill Felix") + [
    "Ada will kill Felix",
    "Ada may kill Felix",
    "Ada schemes to have Felix killed",
    "Ada would have killed Felix",
    "Ada hopes to have killed Felix",
    "Ada may have hired Bruno to kill Felix",
    "Viola says Ada plans to kill Felix",
    "Viola says Ada challenges Felix",
    "Ada kills Felix tomorrow",
    "Tomorrow, Ada kills Felix",
    "If Ada kills Felix",
    "Ada kills Felix, Viola hopes",
  ] {
    expect_old_news(game_after(["Felix dies"], deal(1)), line)
  }
}

test "any rumor of a wrong is an accusation, though a plan to do one is only feared" {
  accused = "[Rumor has it that Ada may be guilty of wronging Felix.]"
  expect account([each("They say Ada wronged Felix", "Ada may be guilty of wronging Felix")])
    == ["{accused} hope/suspicion"]
  expect account(["Ada plans to wrong Felix"]) == ["{accused} -/fear"]
}

test "an accusation is old news against the guilty or the suspected, but not against another" {
  expect account([
    "Bruno robs Felix",
    "Oswald kills Felix",
    "Viola says Bruno killed Felix",
    "Viola says Ada killed Felix",
    "Viola says Ada robbed Felix",
  ])[2..]
    == [
      "{old_news} -/-",
      "[Viola puts it about that Ada may be guilty of wronging Felix.] hope/suspicion",
      "{old_news} -/-",
    ]
}

test "an accusation outlasts both the harm and the suspect's life" {
  expect reply(["Felix dies", "They say Ada killed Felix", "Felix is alive", "Ada dies", "plot"])
    == "So far: Ada is dead. Rumored: Ada is guilty of wronging Felix."
}

test "not confessing is old news" {
  expect_scenes("""
    > Felix dies
    [Felix is dead.]
    shrug_at_death / pity:Felix = 10/-15
    > Bruno refuses to confess to killing Felix
    [Nothing changes: the masks have heard that already, or never thought otherwise.]
    old_news / old_news = 10/-15
    > Bruno doesn't confess to the murder of Felix
    [Nothing changes: the masks have heard that already, or never thought otherwise.]
    old_news / old_news = 10/-15
    > plot
    So far: Felix is dead.
    Rumored: Nothing.
    = 10/-15
    > Ada denies that Felix is dead
    [Ada puts it about that Felix may be alive.]
    distrust:Ada / hope:Felix = 10/-12
    """)
}

test "a confession that isn't made changes nothing" {
  expect_old_news_of_each_harm([
    "Oswald refuses to confess to HARMING",
    "Oswald doesn't confess to HARMING",
    "Oswald never confessed to having HARMED",
    "Oswald won't confess to HARMING",
    "Nobody confesses to HARMING",
    "Viola stops Oswald from confessing to HARMING",
    "Viola says Oswald didn't confess to HARMING",
    "Oswald denies confessing to HARMING",
  ])
}
