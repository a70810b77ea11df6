import ./gists { answer, gist }
import ./playing { game_after, harms, whodunits, with_harm }
import ./scenes { expect_scenes }

test "whoever is innocent of a deed is cleared of it" {
  for cleared in ["is innocent of", "is not guilty of", "is acquitted of", "was framed for"] {
    expect (cleared, gist("Bruno {cleared} killing Felix")) == (cleared, "not felix dead by bruno")
    expect (cleared, gist("Bruno {cleared} Felix's murder")) == (cleared, "not bruno wrongs felix")
  }
}

test "with no harm after them, `clear`, `blame` and `charge` are unknown words" {
  for frame in [
    "Bruno X Oswald",
    "Bruno X at Oswald and stabs him",
    "Bruno X at Oswald with the aim of killing him",
    "Bruno X Oswald with a sword, killing him",
    "Bruno X the table of dishes before killing Felix",
    "Bruno X the room killing Felix",
    "Bruno X Felix's corpse",
    "Bruno X up the murder of Felix",
    "Viola X Bruno for marrying Ada",
    "Viola X Bruno with saving Felix from death",
    "Viola X Bruno and Ada hangs him for killing Felix",
  ] {
    for verb in ["clears", "blames", "charges"] {
      line = frame.replace("X", verb)
      expect (line, answer(line)) == (line, answer(frame.replace("X", "greets")))
    }
  }
}

test "a suspect who's cleared of the deed is innocent" {
  expect_scenes("""
    > Felix dies
    [Felix is dead.]
    shrug_at_death / pity:Felix = 10/-15
    > Ada accuses Oswald
    [Ada puts it about that Oswald may be guilty of wronging Felix.]
    distrust:Ada / fear:Oswald = 10/-15
    > Viola accuses Ada
    [Viola puts it about that Ada may be guilty of wronging Felix.]
    hope:Ada / suspicion:Ada = 12/-15
    > Oswald is cleared of killing Felix
    [Oswald is innocent of wronging Felix.]
    old_news / relief:Oswald = 12/-7
    > Viola clears Ada of the murder
    [Ada is innocent of wronging Felix.]
    disappointment:Ada / wrong_suspect = 4/-7
    > Oswald is cleared of the murder of Felix
    [Nothing changes: the masks have heard that already, or never thought otherwise.]
    old_news / old_news = 4/-7
    > plot
    So far: Felix is dead.
    Rumored: Nothing.
    = 4/-7
    """)
}

// Each charge, and the deed that it stands for, as it's planned and done.
const worded_charges: List<(Text, Text, Text)> = harms + [
  ("kill Felix", "killed Felix", "the murder of Felix"),
  ("kill Felix", "killed Felix", "the death of poor Felix"),
  ("kill Felix", "killed Felix", "Felix's murder"),
  ("kill Felix", "killed Felix", "having Felix killed"),
  ("rob Felix", "robbed Felix", "having robbed Felix"),
  ("betray Felix", "betrayed Felix", "the betrayal of Felix"),
  ("kill Felix", "killed Felix", "the murder"),
  ("rob Felix", "robbed Felix", "the crime"),
  ("stab Felix", "stabbed Felix", "it"),
]

// Each frame goes just as its meaning does, for each charge and whatever Oswald's part in it.
fn expect_meanings(frames: [(Str, Str)]) {
  charge = each(worded_charges)
  for game in whodunits(charge) {
    for (frame, meaning) in frames {
      line = with_harm(frame, charge)
      var one = copy game, other = copy game
      expect (line, one.respond(line)) == (line, other.respond(with_harm(meaning, charge)))
      for next in ["plot", "It's true", "That was a lie"] {
        expect (line, one.respond(next)) == (line, other.respond(next))
      }
    }
  }
}

test "to clear someone of a harm is to say that they didn't do it" {
  expect_meanings([
    ("Oswald is cleared of HARMING", "Oswald didn't HARM"),
    ("Oswald has been cleared entirely of HARMING", "Oswald didn't HARM"),
    ("Oswald is cleared by Viola of HARMING", "Oswald didn't HARM"),
    ("Oswald is cleared of HARMING by Viola", "Oswald didn't HARM"),
    ("Oswald is cleared, by the judge, of HARMING", "Oswald didn't HARM"),
    ("Viola clears Oswald of HARMING", "Oswald didn't HARM"),
    ("Viola manages to clear poor Oswald of HARMING", "Oswald didn't HARM"),
    ("The judge cleared Duke Oswald and Ada of HARMING", "Oswald and Ada didn't HARM"),
    ("Viola clears Oswald of HARMING and flees", "Oswald didn't HARM. Viola flees"),
    ("Viola is clearing Oswald of HARMING but flees", "Oswald didn't HARM. Viola flees"),
    ("Oswald is cleared of HARMING and flees", "Oswald didn't HARM. Oswald flees"),
    ("Oswald is cleared of HARMING but banished", "Oswald didn't HARM. Oswald is banished"),
    ("Oswald is arrested and cleared of HARMING", "Oswald is arrested. Oswald didn't HARM"),
    ("Viola says Oswald was cleared of HARMING", "Viola says Oswald didn't HARM"),
  ])
}

test "a clearing that's planned, denied or prevented changes nothing" {
  charge = each(worded_charges)
  for before in whodunits(charge) + [game_after([]), game_after(["They say Oswald {charge.1}"])] {
    for frame in [
      "Oswald will be cleared of HARMING",
      "Oswald is cleared of HARMING tomorrow",
      "If Oswald is cleared of HARMING",
      "Viola plans to hide and clear Oswald of HARMING",
      "Viola considers clearing Oswald of HARMING",
      "Viola hopes that Oswald and Ada are cleared of HARMING",
      "Oswald isn't cleared of HARMING",
      "Oswald isn't cleared of robbing Viola and HARMING",
      "Viola refuses to clear Oswald of HARMING",
      "Viola couldn't clear Oswald of HARMING",
      "Nothing clears Oswald of HARMING",
      "It's false that Oswald was cleared of HARMING",
      "Viola denies that Oswald was cleared of HARMING",
      "Ada stops Viola from clearing Oswald of HARMING",
      "Ada stops Viola from clearing Oswald of robbing Viola and HARMING",
      "Oswald is kept from being cleared of HARMING",
      "Viola clears the cook of HARMING",
    ] {
      line = with_harm(frame, charge)
      var game = copy before
      _ = game.respond(line)
      expect (line, game == before) == (line, true)
    }
  }
}

test "to blame or charge someone is only to accuse them" {
  expect_scenes("""
    > Felix dies
    [Felix is dead.]
    shrug_at_death / pity:Felix = 10/-15
    > Viola blames Bruno for killing Felix
    [Viola puts it about that Bruno may be guilty of wronging Felix.]
    idle_rumor / suspicion:Bruno = 10/-15
    > Oswald is charged with the murder of Felix
    [Rumor has it that Oswald may be guilty of wronging Felix.]
    fear:Oswald / fear:Oswald = 8/-15
    > Oswald blames Ada for the murder
    [Oswald puts it about that Ada may be guilty of wronging Felix.]
    hope:Ada / suspicion:Ada = 10/-15
    > plot
    So far: Felix is dead.
    Rumored: Bruno is guilty of wronging Felix. Oswald is guilty of wronging Felix. Ada is guilty
    of wronging Felix.
    = 10/-15
    > Bruno charges at Oswald and stabs him
    [Oswald is wounded. Bruno is guilty of wronging Oswald.]
    pity:Oswald + anger:Bruno / pity:Oswald + anger:Bruno = 8/-15
    """)
}

test "blaming someone for a harm, or charging them with it, goes just as accusing does" {
  expect_meanings([
    ("Viola blames Oswald for HARMING", "Viola says Oswald HARMED"),
    ("Viola has charged Oswald with HARMING", "Viola says Oswald HARMED"),
    ("Viola is blaming poor Oswald in public for HARMING", "Viola says Oswald HARMED"),
    ("Viola blames Oswald, not Bruno, for HARMING", "Viola says Oswald HARMED"),
    ("Viola meets Oswald and charges him with HARMING", "Viola says Oswald HARMED"),
    ("Ada blames Viola and Oswald for HARMING", "Ada says Viola and Oswald HARMED"),
    ("Oswald is blamed for HARMING", "They say Oswald HARMED"),
    ("Oswald is blamed by Viola for HARMING", "They say Oswald HARMED"),
    ("Oswald is charged with HARMING by Viola", "They say Oswald HARMED"),
    ("Oswald has been charged by the guards with HARMING", "They say Oswald HARMED"),
    ("Oswald is arrested and charged with HARMING", "Oswald is arrested and accused of HARMING"),
    ("Viola blames Oswald for HARMING and flees", "Viola accuses Oswald of HARMING and flees"),
    ("Viola doesn't blame Oswald for HARMING", "Viola doesn't accuse Oswald of HARMING"),
    ("Oswald will be charged with HARMING", "Oswald will be accused of HARMING"),
    (
      "Ada stops Viola from blaming Oswald for HARMING",
      "Ada stops Viola from accusing Oswald of HARMING",
    ),
    ("Viola blames the cook for HARMING", "Viola accuses the cook of HARMING"),
  ])
}

test "nobody becomes guilty by a blame, a charge or a clearing, however it's put" {
  before = game_after(["Felix dies", "Ada accuses Oswald"])
  for line in [
    "Viola blames someone for killing Felix",
    "Viola blames Bruno for lying and killing Felix",
    "Bruno is charged for killing Felix",
    "Bruno is charged with treason and killing Felix",
    "Bruno is charged with the murder and robbing Viola",
    "Bruno is charged with the robbery and the murder",
    "Oswald is cleared of treason and killing Felix",
    "Oswald is cleared of any part in killing Felix",
    "Oswald is cleared of all blame for killing Felix",
  ] {
    var game = copy before
    _ = game.respond(line)
    expect (line, game.performance.play.plot) == (line, before.performance.play.plot)
  }
}

test "a plea of innocence is only talk, and a plea of guilt is a confession" {
  expect_scenes("""
    > Felix dies
    [Felix is dead.]
    shrug_at_death / pity:Felix = 10/-15
    > Ada accuses Oswald
    [Ada puts it about that Oswald may be guilty of wronging Felix.]
    distrust:Ada / fear:Oswald = 10/-15
    > Oswald pleads not guilty
    [One rumor can't settle another. Say it as a fact.]
    old_news / old_news = 10/-15
    > Oswald pleads not guilty to killing Felix
    [One rumor can't settle another. Say it as a fact.]
    old_news / old_news = 10/-15
    > Oswald is found guilty
    [Oswald is guilty of wronging Felix.]
    shrug_at_scandal / pity:Oswald = 10/-15
    > Oswald pleads innocent
    [Oswald puts it about that Oswald may be innocent of wronging Felix.]
    idle_rumor / hope:Oswald = 10/-14
    > Bruno pleads guilty
    [Bruno is guilty of wronging Felix.]
    shrug_at_scandal / anger:Bruno = 10/-15
    > plot
    So far: Felix is dead. Oswald is guilty of wronging Felix. Bruno is guilty of wronging Felix.
    Rumored: Oswald is innocent of wronging Felix.
    = 10/-15
    """)
}

test "a plea goes just as a denial or a confession does" {
  expect_meanings([
    ("Oswald pleads not guilty", "Oswald says he didn't do it"),
    ("Oswald has pleaded innocent in court", "Oswald says he didn't do it"),
    (`Oswald pleads, "Not guilty!"`, "Oswald says he didn't do it"),
    ("Oswald and Ada plead innocent", "Oswald says Oswald and Ada didn't do it"),
    ("Oswald is jailed but pleads not guilty", "Oswald is jailed. Oswald says he didn't do it"),
    ("Oswald pled not guilty to HARMING", "Oswald says he didn't HARM"),
    ("Oswald is pleading innocent of HARMING", "Oswald says he didn't HARM"),
    ("Oswald pleads guilty", "Oswald confesses"),
    ("Oswald pleaded guilty and fled", "Oswald confesses and flees"),
    ("Oswald pleads guilty to HARMING", "Oswald HARMED"),
    ("Oswald and Viola plead guilty of HARMING", "Oswald and Viola HARMED"),
    ("Oswald will plead guilty to HARMING", "Oswald will confess to HARMING"),
    ("Oswald refuses to plead guilty to HARMING", "Oswald refuses to confess to HARMING"),
  ])
}

test "no plea clears anyone, however it's put" {
  story = ["Felix dies", each("Oswald is suspected", "Oswald did it")]
  for line in [
    "Oswald pleads that he is innocent",
    "Oswald pleads he didn't do it",
    "Oswald pleads with Viola that he didn't kill Felix",
    "Oswald pleads himself blameless",
    "Oswald pleads not guilty for killing Felix",
    "Oswald pleads not guilty to all charges",
    "Oswald enters a plea of not guilty",
    "Oswald refuses to plead not guilty",
    `Oswald pleads, "I didn't kill Felix"`,
  ] {
    (before, after) = (game_after(story).performance, game_after(story[..] + [line]).performance)
    expect (line, after.play.plot, after.casebook) == (line, before.play.plot, before.casebook)
  }
}
