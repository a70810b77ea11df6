import ./gists { answer, gist }
import ./playing { expect_same_play }
import ./reading { read_line }
import ./scenes { expect_scenes }

test "a charge that names no victim is a disgrace" {
  expect gist("Ada accuses Oswald of {each("cowardice", "cheating at cards")}")
    == "oswald disgraced by ada"
}

test "a charge of lying is read just as one of cowardice is" {
  frame = each(
    "Oswald accuses Ada of X",
    "Oswald accuses Ada and Bruno of X and flees",
    "Ada is accused of X by Oswald",
    "Ada is accused by Oswald of X",
    "Oswald doesn't accuse Ada of X",
    "Oswald will accuse Ada of X",
    "Viola stops Oswald from accusing Ada of X",
    "Viola says Oswald accused Ada of X",
    "The rumor that Oswald accused Ada of X is false",
  )
  for charge in [
    "lying",
    "lying to Viola",
    "lying about the murder of Felix",
    "lying about killing Felix",
    "having lied",
    "a lie",
    "telling a lie",
    "telling Viola lies",
    "being false",
    "a cruel hoax",
  ] {
    line = frame.replace("X", charge)
    expect (line, read_line(line)) == (line, read_line(frame.replace("X", "cowardice")))
  }
}

test "an accusation of lying is a disgrace" {
  expect_scenes("""
    > Felix dies
    [Felix is dead.]
    shrug_at_death / pity:Felix = 10/-15
    > Ada accuses Oswald
    [Ada puts it about that Oswald may be guilty of wronging Felix.]
    distrust:Ada / fear:Oswald = 10/-15
    > Oswald accuses Ada of lying
    [Ada is in disgrace. Oswald is guilty of wronging Ada.]
    gloating:Ada / shrug_at_scandal = 12/-15
    > plot
    So far: Felix is dead. Ada is in disgrace. Oswald is guilty of wronging Ada.
    Rumored: Oswald is guilty of wronging Felix.
    = 12/-15
    """)
}

test "a clearing takes in each charge of a list" {
  for more in ["and robbing Ada", "and of robbing Ada", "or the robbery of Ada"] {
    for clearing in ["Oswald is cleared", "Viola clears Oswald"] {
      line = "{clearing} of killing Felix {more}"
      expect (line, gist(line)) == (line, "not felix dead by oswald; not ada ruined by oswald")
    }
  }

  expect gist("Oswald is cleared of the murder and robbing Ada")
    == "oswald didn't; not ada ruined by oswald"
}

test "a charge is read the same after any that name no harm or no victim" {
  frame = each(
    "Viola accuses Oswald of X",
    "Viola suspects Oswald of X",
    "Oswald is accused of X",
    "Viola blames Oswald for X",
    "Oswald is charged with X",
    "Oswald is cleared of X",
    "Oswald is acquitted of X",
    "Oswald is not guilty of X",
    "Oswald denies X",
    "Oswald pleads not guilty to X",
    "Oswald confesses to X",
  )
  for charge in ["killing Felix", "the murder of Felix"] {
    for lead in [
      "treason and",
      "robbing and",
      "high treason or",
      "treason, theft and",
      "treason, robbing, and",
      "lying to Ada and",
    ] {
      line = frame.replace("X", "{lead} {charge}")
      expect (line, answer(line)) == (line, gist(frame.replace("X", charge)))
    }
  }
}

test "nor is a charge a deed when it's listed in some other way" {
  for line in [
    "Viola accuses Oswald of the murder and robbing Ada",
    "Viola accuses Oswald of treason, killing Felix, and theft",
    "Viola accuses Oswald of treason and then killing Felix",
    "Viola accuses Oswald of visiting Ada and Bruno and killing Felix",
    "Viola accuses Oswald of having robbed and killed Felix",
    "Viola accuses Oswald of treason, and Bruno of killing Felix",
    "Viola accuses Oswald, her uncle, the traitor, of killing Felix",
    "Viola accuses Oswald, of killing Felix",
    "Viola doesn't accuse Oswald of robbing Ada and killing Felix",
  ] {
    told = read_line(line).developments
    is_harmless = told.all(one => one.source != :stage or one.deed is none | some(:disgraced))
    expect (line, is_harmless) == (line, true)
  }

  expect gist("Bruno charges at Oswald, stabs him, with a knife") == "oswald wounded by bruno"
  expect gist("Bruno clears the room of guests, killing Ada") == "ada dead by bruno"
  expect gist("Oswald confesses to loving Ada and killing Felix").starts_with("oswald loves ada; ")
  expect gist("Oswald confesses, then dies, of grief") == "oswald did; oswald dead"
}

test "no aside or list makes a fact of a charge, or of what someone is cleared of" {
  for frame in [
    "Viola accuses Oswald / of",
    "Viola blames Oswald / for",
    "Oswald is charged / with",
    "Oswald is cleared / of",
    "Oswald is innocent / of",
    "Oswald is not guilty / of",
  ] {
    for aside in ["", ", the traitor,", ", who loves Ada,", ", they say,", ", and Bruno,"] {
      for charge in [
        "killing Felix",
        "robbing Ada and killing Felix",
        "robbing Ada, treason and killing Felix",
      ] {
        line = "{frame.replace(" /", aside)} {charge}"
        told = read_line(line).developments
        is_harmless = told.all(one => one.source != :stage or one.outcomes.all(it => not it.holds))
        expect (line, is_harmless) == (line, true)
      }
    }
  }
}

test "an aside or a list of charges convicts nobody" {
  expect_same_play([
    ("Felix dies", "Felix dies"),
    ("Viola accuses Oswald, the duke, of killing Felix", "Viola accuses Oswald of killing Felix"),
    ("Oswald is cleared, after a long trial, of killing Felix", "Oswald didn't kill Felix"),
    ("Viola accuses Bruno of treason and killing Felix", "Viola accuses Bruno of killing Felix"),
    ("Ada is accused of robbing and killing Felix", "Ada is accused of killing Felix"),
    ("Bruno, jealous of Oswald, stabs Viola", "Bruno stabs Viola"),
  ])
}

test "a list is still kept whole where its link is hard to find" {
  for clearing in ["cleared entirely of", "cleared of any part in"] {
    line = "Oswald is {clearing} treason and killing Felix"
    expect (line, answer(line)) == (line, "not felix dead by oswald")
  }
}
