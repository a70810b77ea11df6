import ./cast { Character, couple }
import ./playing {
  Chatter, Move, Scheme, Statement, account, expect_old_news, expect_old_news_of_each_harm,
  expect_same_play, game_after, harms, old_news, one_of, reply, unwrapped, whodunits, with_harm,
}
import ./plot { Fate, Plot }
import ./scenes { expect_scenes }
import ./wishes { Loyalties, deal }

test "a scene is what was understood, what each mask says, and their faces" {
  var game = game_after([])
  expect game.respond("Oswald murders the poet") == [
    "[Felix is dead. Oswald is guilty of wronging Felix.]",
    "COMEDY:  (pity) Not Felix! There's a joke in this somewhere. Give me a moment.",
    "         No.",
    "COMEDY:  (anger) Oswald is guilty of wronging Felix! That is not slapstick.",
    "         Slapstick has rules.",
    "TRAGEDY: All flesh is grass. That was not my lawn.",
    "  Comedy  (^_^) smiling   tears ======...............@...====== laughter",
    "  Tragedy (T_T) weeping   tears =====@...................====== laughter",
  ]
}

test "the player is told why nothing changed" {
  expect_old_news(game_after(["Felix dies"]), "Felix is dead")
  expect reply(["Ada may die", "They say Ada is alive"]).starts_with("[One rumor can't settle")
  expect reply(["Felix dies", "Felix marries Ada"])
    == "[Felix is dead, and would have to be brought back for that.]"
  expect reply(["Oswald says Ada is dead"]).contains("I wouldn't believe Oswald")
  expect reply(["That's a lie"]).starts_with("[Which news")
}

test "`out of` reverses a prison or a fortune, and not a deed done out of jealousy" {
  expect account([
    "Out of jealousy Bruno jails Felix",
    "Felix gets out of prison",
    "Viola is rich",
    "It turns out Viola has run out of money",
  ])
    == [
      "[Felix is in prison. Bruno is guilty of wronging Felix.] -/pity+anger",
      "[Felix is free.] -/gladness",
      "[Viola is rich.] gladness/-",
      "[Viola is not rich.] pity/-",
    ]
}

test "the plot lists facts and rumors" {
  expect reply(["Felix dies", "Ada may marry Bruno", "plot"])
    == "So far: Felix is dead. Rumored: Bruno is married to Ada."
}

test "looking and asking change nothing" {
  expect game_after([each("help", "?", "cast", "plot", "notes", "faces", "", "Is Felix dead?")])
    == game_after([])
}

const loose_words: List<Text> = "Felix Ada Bruno everyone he her they himself 's is not by and , . kills dies loves marries saves innocent wrongs jilts dead stabs crown throws in to says will rumor lie true why dog it turns found out of that be have takes taken the king queen prison then stop stopped kept from killing death orders considers today \" ' cries accuses accused suspects suspected confesses guilty murderer murder did do may could because his funeral mourns nobody knows how who lied mistake cancelled cleared a".words()
  .map(word => copy word)

test "words in any order get an answer" (lines: List<List<u8>>) {
  var game = game_after([])
  for picks in lines {
    line = picks.map(pick => loose_words[Int(pick) % loose_words.size]).join(" ")
    expect game.respond(line).is_empty() == picks.is_empty()
  }
}

test "any text gets an answer" (line: Text) {
  var game = game_after([])
  expect game.respond(line).is_empty() == line.is_blank()
}

test "to leave someone ruined is no jilting" {
  expect reply(["Bruno leaves Felix ruined"]).starts_with("[Felix is ruined. Bruno is guilty")
}

test "a suspect's denial settles nothing, and leaves the victim dead" {
  expect_scenes("""
    > Felix dies
    [Felix is dead.]
    shrug_at_death / pity:Felix = 10/-15
    > Ada accuses Oswald
    [Ada puts it about that Oswald may be guilty of wronging Felix.]
    distrust:Ada / fear:Oswald = 10/-15
    > Oswald denies killing Felix
    [One rumor can't settle another. Say it as a fact.]
    old_news / old_news = 10/-15
    > Viola doubts that Oswald killed Felix
    [One rumor can't settle another. Say it as a fact.]
    old_news / old_news = 10/-15
    > Oswald couldn't have killed Felix
    [One rumor can't settle another. Say it as a fact.]
    old_news / old_news = 10/-15
    > plot
    So far: Felix is dead.
    Rumored: Oswald is guilty of wronging Felix.
    = 10/-15
    > Bruno confesses
    [Bruno is guilty of wronging Felix. Oswald is innocent of wronging Felix.]
    shrug_at_scandal / anger:Bruno = 10/-15
    """)
}

test "hearsay that the culprit didn't do it is a rumor of his innocence" {
  expect_scenes("""
    > Bruno kills Felix
    [Felix is dead. Bruno is guilty of wronging Felix.]
    shrug_at_death / pity:Felix + anger:Bruno = 10/-15
    > Bruno swears he did not kill Felix
    [Bruno puts it about that Bruno may be innocent of wronging Felix.]
    idle_rumor / distrust:Bruno = 10/-15
    > Viola says Bruno didn't kill Felix
    [Viola puts it about that Bruno may be innocent of wronging Felix.]
    old_news / hope:Bruno = 10/-14
    > plot
    So far: Felix is dead. Bruno is guilty of wronging Felix.
    Rumored: Bruno is innocent of wronging Felix.
    = 10/-14
    > It's true
    [Bruno is innocent of wronging Felix.]
    idle_reversal / gladness:Felix = 10/-13
    """)
}

test "a denial is about its own deed, and doesn't change what the crime is" {
  expect_scenes("""
    > Bruno robs Viola
    [Viola is ruined. Bruno is guilty of wronging Viola.]
    pity:Viola + anger:Bruno / shrug_at_money = 7/-10
    > Viola is stabbed
    [Viola is wounded.]
    pity:Viola / shrug_at_ailment = 6/-10
    > Oswald says Bruno didn't stab Viola
    [Nothing changes: the masks have heard that already, or never thought otherwise.]
    old_news / old_news = 6/-10
    > Felix denies robbing Viola
    [Nothing changes: the masks have heard that already, or never thought otherwise.]
    old_news / old_news = 6/-10
    > Felix dies
    [Felix is dead.]
    shrug_at_death / pity:Felix = 6/-15
    > Oswald says Bruno didn't rob Viola
    [Oswald puts it about that Bruno may be innocent of wronging Viola.]
    hope:Bruno / idle_rumor = 7/-15
    > Ada confesses
    [Ada is guilty of wronging Felix.]
    shrug_at_scandal / anger:Ada = 7/-15
    > plot
    So far: Viola is ruined. Bruno is guilty of wronging Viola. Viola is wounded. Felix is dead.
    Ada is guilty of wronging Felix.
    Rumored: Bruno is innocent of wronging Viola.
    = 7/-15
    """)
}

test "talk that someone didn't do a harm goes just as `didn't do it` does" {
  harm = each(harms)
  games = whodunits(harm)
  for (frame, teller) in [
    ("Viola says Oswald didn't HARM", "Viola"),
    ("Viola doubts that Oswald HARMED", "Viola"),
    ("Viola doesn't think Oswald HARMED", "Viola"),
    ("Viola says it's false that Oswald HARMED", "Viola"),
    ("Viola says Oswald couldn't have HARMED", "Viola"),
    ("Oswald never HARMED, says Viola", "Viola"),
    (`"Oswald didn't HARM!" cries Viola`, "Viola"),
    ("Oswald swears he did not HARM", "Oswald"),
    ("Oswald claims not to have HARMED", "Oswald"),
    ("Oswald denies that he HARMED", "Oswald"),
    ("Oswald denies HARMING", "Oswald"),
    ("Oswald has denied HARMING", "Oswald"),
    ("Oswald denies ever having HARMED", "Oswald"),
    ("Oswald weeps and denies HARMING", "Oswald"),
    ("Bruno arrives and Oswald denies HARMING", "Oswald"),
    ("Viola meets Oswald, who denies HARMING", "Oswald"),
    ("Perhaps Oswald didn't HARM", "Someone"),
    ("Oswald couldn't have HARMED", "Someone"),
    ("Oswald could not possibly have HARMED", "Someone"),
    ("Oswald may not have HARMED", "Someone"),
    ("Oswald would never have HARMED", "Someone"),
    ("Oswald is said not to have HARMED", "Someone"),
  ] {
    line = with_harm(frame, harm)
    for game in games {
      var full = copy game, short = copy game
      expect (line, full.respond(line))
        == (line, short.respond("{teller} says Oswald didn't do it"))
      for next in ["plot", "That was a lie", "It's true"] {
        var one = copy full, other = copy short
        expect (line, one.respond(next)) == (line, other.respond(next))
      }
    }
  }
}

test "talk that a stranger or the victim didn't do a harm is old news" {
  before = game_after(["Oswald kills Felix"])
  for line in [
    "Viola says the cook didn't kill Felix",
    "Viola says the cook didn't order the death of Felix",
    "Viola says Felix wasn't killed by the cook",
    "Viola says Felix didn't kill himself",
    "Oswald arrives and the cook denies killing Felix",
    "The cook couldn't have killed Felix",
  ] {
    expect_old_news(before, line)
  }
}

test "a denial of the harm itself, or of a plan, is still a rumor against it" {
  for line in [
    "Viola denies that Felix is dead",
    "Viola denies the death of Felix",
    "Viola weeps and denies the death of Felix",
    "Viola denies Felix's death",
    "Viola denies saying Felix is dead",
    "Viola doubts the murder of Felix",
    "Viola says Felix wasn't killed",
    "Viola says nobody killed Felix",
    "Viola says that no one killed Felix",
    "Viola says it's a lie",
    "Felix couldn't have died",
    "Oswald won't kill Felix",
    "Viola says Oswald won't kill Felix",
    "Viola hopes that Oswald didn't kill Felix",
  ] {
    expect (line, reply(["Oswald kills Felix", line]).contains("Felix may be alive."))
      == (line, true)
  }
}

test "a suspect who's cleared of the deed is innocent" {
  expect_scenes("""
    > Felix dies
    [Felix is dead.]
    shrug_at_death / pity:Felix = 10/-15
    > Ada accuses Oswald
    [Ada puts it about that Oswald may be guilty of wronging Felix.]
    distrust:Ada / fear:Oswald = 10/-15
    > Viola accuses Ada
    [Viola puts it about that Ada may be guilty of wronging Felix.]
    hope:Ada / suspicion:Ada = 12/-15
    > Oswald is cleared of killing Felix
    [Oswald is innocent of wronging Felix.]
    old_news / relief:Oswald = 12/-7
    > Viola clears Ada of the murder
    [Ada is innocent of wronging Felix.]
    disappointment:Ada / wrong_suspect = 4/-7
    > Oswald is cleared of the murder of Felix
    [Nothing changes: the masks have heard that already, or never thought otherwise.]
    old_news / old_news = 4/-7
    > plot
    So far: Felix is dead.
    Rumored: Nothing.
    = 4/-7
    """)
}

// Each charge, and the deed that it stands for, as it's planned and done.
const charges: List<(Text, Text, Text)> = harms + [
  ("kill Felix", "killed Felix", "the murder of Felix"),
  ("kill Felix", "killed Felix", "the death of poor Felix"),
  ("kill Felix", "killed Felix", "Felix's murder"),
  ("kill Felix", "killed Felix", "having Felix killed"),
  ("rob Felix", "robbed Felix", "having robbed Felix"),
  ("betray Felix", "betrayed Felix", "the betrayal of Felix"),
  ("kill Felix", "killed Felix", "the murder"),
  ("rob Felix", "robbed Felix", "the crime"),
  ("stab Felix", "stabbed Felix", "it"),
]

// Each frame goes just as its meaning does, for each charge and whatever Oswald's part in it.
fn expect_meanings(frames: [(Str, Str)]) {
  charge = each(charges)
  for game in whodunits(charge) {
    for (frame, meaning) in frames {
      line = with_harm(frame, charge)
      var one = copy game, other = copy game
      expect (line, one.respond(line)) == (line, other.respond(with_harm(meaning, charge)))
      for next in ["plot", "It's true", "That was a lie"] {
        expect (line, one.respond(next)) == (line, other.respond(next))
      }
    }
  }
}

test "to clear someone of a harm is to say that they didn't do it" {
  expect_meanings([
    ("Oswald is cleared of HARMING", "Oswald didn't HARM"),
    ("Oswald has been cleared entirely of HARMING", "Oswald didn't HARM"),
    ("Oswald is cleared by Viola of HARMING", "Oswald didn't HARM"),
    ("Oswald is cleared of HARMING by Viola", "Oswald didn't HARM"),
    ("Oswald is cleared, by the judge, of HARMING", "Oswald didn't HARM"),
    ("Viola clears Oswald of HARMING", "Oswald didn't HARM"),
    ("Viola manages to clear poor Oswald of HARMING", "Oswald didn't HARM"),
    ("The judge cleared Duke Oswald and Ada of HARMING", "Oswald and Ada didn't HARM"),
    ("Viola clears Oswald of HARMING and flees", "Oswald didn't HARM. Viola flees"),
    ("Viola is clearing Oswald of HARMING but flees", "Oswald didn't HARM. Viola flees"),
    ("Oswald is cleared of HARMING and flees", "Oswald didn't HARM. Oswald flees"),
    ("Oswald is cleared of HARMING but banished", "Oswald didn't HARM. Oswald is banished"),
    ("Oswald is arrested and cleared of HARMING", "Oswald is arrested. Oswald didn't HARM"),
    ("Viola says Oswald was cleared of HARMING", "Viola says Oswald didn't HARM"),
  ])
}

test "a clearing that's planned, denied or prevented changes nothing" {
  charge = each(charges)
  for before in whodunits(charge) + [game_after([]), game_after(["They say Oswald {charge.1}"])] {
    for frame in [
      "Oswald will be cleared of HARMING",
      "Oswald is cleared of HARMING tomorrow",
      "If Oswald is cleared of HARMING",
      "Viola plans to hide and clear Oswald of HARMING",
      "Viola considers clearing Oswald of HARMING",
      "Viola hopes that Oswald and Ada are cleared of HARMING",
      "Oswald isn't cleared of HARMING",
      "Oswald isn't cleared of robbing Viola and HARMING",
      "Viola refuses to clear Oswald of HARMING",
      "Viola couldn't clear Oswald of HARMING",
      "Nothing clears Oswald of HARMING",
      "It's false that Oswald was cleared of HARMING",
      "Viola denies that Oswald was cleared of HARMING",
      "Ada stops Viola from clearing Oswald of HARMING",
      "Ada stops Viola from clearing Oswald of robbing Viola and HARMING",
      "Oswald is kept from being cleared of HARMING",
      "Viola clears the cook of HARMING",
    ] {
      line = with_harm(frame, charge)
      var game = copy before
      _ = game.respond(line)
      expect (line, game == before) == (line, true)
    }
  }
}

test "to blame or charge someone is only to accuse them" {
  expect_scenes("""
    > Felix dies
    [Felix is dead.]
    shrug_at_death / pity:Felix = 10/-15
    > Viola blames Bruno for killing Felix
    [Viola puts it about that Bruno may be guilty of wronging Felix.]
    idle_rumor / suspicion:Bruno = 10/-15
    > Oswald is charged with the murder of Felix
    [Rumor has it that Oswald may be guilty of wronging Felix.]
    fear:Oswald / fear:Oswald = 8/-15
    > Oswald blames Ada for the murder
    [Oswald puts it about that Ada may be guilty of wronging Felix.]
    hope:Ada / suspicion:Ada = 10/-15
    > plot
    So far: Felix is dead.
    Rumored: Bruno is guilty of wronging Felix. Oswald is guilty of wronging Felix. Ada is guilty
    of wronging Felix.
    = 10/-15
    > Bruno charges at Oswald and stabs him
    [Oswald is wounded. Bruno is guilty of wronging Oswald.]
    pity:Oswald + anger:Bruno / pity:Oswald + anger:Bruno = 8/-15
    """)
}

test "blaming someone for a harm, or charging them with it, goes just as accusing does" {
  expect_meanings([
    ("Viola blames Oswald for HARMING", "Viola says Oswald HARMED"),
    ("Viola has charged Oswald with HARMING", "Viola says Oswald HARMED"),
    ("Viola is blaming poor Oswald in public for HARMING", "Viola says Oswald HARMED"),
    ("Viola blames Oswald, not Bruno, for HARMING", "Viola says Oswald HARMED"),
    ("Viola meets Oswald and charges him with HARMING", "Viola says Oswald HARMED"),
    ("Ada blames Viola and Oswald for HARMING", "Ada says Viola and Oswald HARMED"),
    ("Oswald is blamed for HARMING", "They say Oswald HARMED"),
    ("Oswald is blamed by Viola for HARMING", "They say Oswald HARMED"),
    ("Oswald is charged with HARMING by Viola", "They say Oswald HARMED"),
    ("Oswald has been charged by the guards with HARMING", "They say Oswald HARMED"),
    ("Oswald is arrested and charged with HARMING", "Oswald is arrested and accused of HARMING"),
    ("Viola blames Oswald for HARMING and flees", "Viola accuses Oswald of HARMING and flees"),
    ("Viola doesn't blame Oswald for HARMING", "Viola doesn't accuse Oswald of HARMING"),
    ("Oswald will be charged with HARMING", "Oswald will be accused of HARMING"),
    (
      "Ada stops Viola from blaming Oswald for HARMING",
      "Ada stops Viola from accusing Oswald of HARMING",
    ),
    ("Viola blames the cook for HARMING", "Viola accuses the cook of HARMING"),
  ])
}

test "a plea of innocence is only talk, and a plea of guilt is a confession" {
  expect_scenes("""
    > Felix dies
    [Felix is dead.]
    shrug_at_death / pity:Felix = 10/-15
    > Ada accuses Oswald
    [Ada puts it about that Oswald may be guilty of wronging Felix.]
    distrust:Ada / fear:Oswald = 10/-15
    > Oswald pleads not guilty
    [One rumor can't settle another. Say it as a fact.]
    old_news / old_news = 10/-15
    > Oswald pleads not guilty to killing Felix
    [One rumor can't settle another. Say it as a fact.]
    old_news / old_news = 10/-15
    > Oswald is found guilty
    [Oswald is guilty of wronging Felix.]
    shrug_at_scandal / pity:Oswald = 10/-15
    > Oswald pleads innocent
    [Oswald puts it about that Oswald may be innocent of wronging Felix.]
    idle_rumor / hope:Oswald = 10/-14
    > Bruno pleads guilty
    [Bruno is guilty of wronging Felix.]
    shrug_at_scandal / anger:Bruno = 10/-15
    > plot
    So far: Felix is dead. Oswald is guilty of wronging Felix. Bruno is guilty of wronging Felix.
    Rumored: Oswald is innocent of wronging Felix.
    = 10/-15
    """)
}

test "a plea goes just as a denial or a confession does" {
  expect_meanings([
    ("Oswald pleads not guilty", "Oswald says he didn't do it"),
    ("Oswald has pleaded innocent in court", "Oswald says he didn't do it"),
    (`Oswald pleads, "Not guilty!"`, "Oswald says he didn't do it"),
    ("Oswald and Ada plead innocent", "Oswald says Oswald and Ada didn't do it"),
    ("Oswald is jailed but pleads not guilty", "Oswald is jailed. Oswald says he didn't do it"),
    ("Oswald pled not guilty to HARMING", "Oswald says he didn't HARM"),
    ("Oswald is pleading innocent of HARMING", "Oswald says he didn't HARM"),
    ("Oswald pleads guilty", "Oswald confesses"),
    ("Oswald pleaded guilty and fled", "Oswald confesses and flees"),
    ("Oswald pleads guilty to HARMING", "Oswald HARMED"),
    ("Oswald and Viola plead guilty of HARMING", "Oswald and Viola HARMED"),
    ("Oswald will plead guilty to HARMING", "Oswald will confess to HARMING"),
    ("Oswald refuses to plead guilty to HARMING", "Oswald refuses to confess to HARMING"),
  ])
}

test "no plea clears anyone, however it's put" {
  story = ["Felix dies", each("Oswald is suspected", "Oswald did it")]
  for line in [
    "Oswald pleads that he is innocent",
    "Oswald pleads he didn't do it",
    "Oswald pleads with Viola that he didn't kill Felix",
    "Oswald pleads himself blameless",
    "Oswald pleads not guilty for killing Felix",
    "Oswald pleads not guilty to all charges",
    "Oswald enters a plea of not guilty",
    "Oswald refuses to plead not guilty",
    `Oswald pleads, "I didn't kill Felix"`,
  ] {
    (before, after) = (game_after(story).performance, game_after(story[..] + [line]).performance)
    expect (line, after.play.plot, after.casebook) == (line, before.play.plot, before.casebook)
  }
}

test "an accusation of lying is a disgrace" {
  expect_scenes("""
    > Felix dies
    [Felix is dead.]
    shrug_at_death / pity:Felix = 10/-15
    > Ada accuses Oswald
    [Ada puts it about that Oswald may be guilty of wronging Felix.]
    distrust:Ada / fear:Oswald = 10/-15
    > Oswald accuses Ada of lying
    [Ada is in disgrace. Oswald is guilty of wronging Ada.]
    gloating:Ada / shrug_at_scandal = 12/-15
    > plot
    So far: Felix is dead. Ada is in disgrace. Oswald is guilty of wronging Ada.
    Rumored: Oswald is guilty of wronging Felix.
    = 12/-15
    """)
}

test "nobody becomes guilty by a blame, a charge or a clearing, however it's put" {
  before = game_after(["Felix dies", "Ada accuses Oswald"])
  for line in [
    "Viola blames someone for killing Felix",
    "Viola blames Bruno for lying and killing Felix",
    "Bruno is charged for killing Felix",
    "Bruno is charged with treason and killing Felix",
    "Bruno is charged with the murder and robbing Viola",
    "Bruno is charged with the robbery and the murder",
    "Oswald is cleared of treason and killing Felix",
    "Oswald is cleared of any part in killing Felix",
    "Oswald is cleared of all blame for killing Felix",
  ] {
    var game = copy before
    _ = game.respond(line)
    expect (line, game.performance.play.plot) == (line, before.performance.play.plot)
  }
}

test "a suspect of a different deed gets different replies to his two denials" {
  story = ["Felix is ruined", "Ada says Oswald robbed Felix", "Felix dies", "Ada accuses Bruno"]
  (line, start) = each(
    ("Oswald denies killing Felix", old_news),
    ("Oswald says he didn't do it", "[One rumor can't settle another"),
  )
  expect reply(story[..] + [line]).starts_with(start)
  expect game_after(story[..] + [line]) == game_after(story)
}

test "`can't have killed` is a plain denial" {
  expect reply(["Felix dies", "Ada accuses Oswald", "Oswald can't have killed Felix"])
    .starts_with("[Oswald is innocent of wronging Felix.]")
}

test "the king is whoever is on the throne when the line begins, even if he's dead" {
  expect_same_play([
    ("Felix takes the throne", "Felix takes the throne"),
    ("The king banishes Bruno", "Felix banishes Bruno"),
    ("The king says Ada is ill", "Felix says Ada is ill"),
    ("Bruno kills the king", "Bruno kills Felix"),
    ("why the king", "why Felix"),
    ("The king is alive after all", "Felix is alive after all"),
    ("Bruno takes the throne and banishes the king", "Bruno takes the throne and banishes Felix"),
    ("Oswald is the king", "Oswald takes the throne"),
    ("Felix may take the throne", "Felix may take the throne"),
    ("The king is ill", "Oswald is ill"),
  ])
}

test "a title comes by marriage too, and goes with it" {
  expect_same_play([
    ("Ada takes the throne", "Ada takes the throne"),
    ("Bruno marries the queen", "Bruno marries Ada"),
    ("Oswald steals the king's fortune", "Oswald steals Bruno's fortune"),
    ("Rumor has it that the queen is ill", "Rumor has it that Ada is ill"),
    ("The king dies", "Bruno dies"),
    ("The queen stabs Oswald and honors the king", "Ada stabs Oswald and honors Bruno"),
    ("The queen divorces the king", "Ada divorces Bruno"),
    ("The king is alive", "The cook is alive"),
    ("Felix takes the throne", "Felix takes the throne"),
    ("Oswald marries the king", "Oswald marries Felix"),
    ("Viola stabs the king", "Viola stabs Felix"),
    ("The queen dies", "The cook dies"),
  ])
}

test "with no king, he's a stranger" {
  expect account([
    "Bruno kills the king",
    "The king says Ada is ill",
    "Viola takes the throne",
    "The king banishes Bruno",
  ])
    == [
      "[To whom? It has to happen to Viola, Felix, Bruno, Ada or Oswald.] -/-",
      "[Rumor has it that Ada may be ill.] hope/-",
      "[Viola is on the throne.] gladness/sorrow",
      "[Bruno is in exile.] -/gloating",
    ]
}

// The line with a title for the monarch, and for a spouse of the other gender. It goes by the facts
// alone, so that it shares no mistake with court.stet.
fn with_titles(line: Str, plot: Plot) -> Text {
  monarch = Character.all.first_where(who => plot.facts.has(:fate(:crowned, who))) else return line
  var titled = copy line
  for who in Character.all {
    is_consort = couple(who, monarch) is some(pair) and plot.facts.has(:marriage(pair))
    if who == monarch or (is_consort and who.gender != monarch.gender) {
      titled = titled.replace(who.name, if who.gender == :man { "the king" } else { "the queen" })
    }
  }

  titled
}

test "in any play, the king and the queen do just what their names would" (
  seed: u8,
  first: Character,
  second: Character,
  moves: List<Move>,
) {
  var game = Game(deal(seed))
  _ = game.respond("{first} takes the throne")
  _ = game.respond("{first} marries {second}")
  for move in moves {
    var titled = copy game
    line = with_titles(move.line(), game.performance.play.plot)
    expect (line, titled.respond(line)) == (line, game.respond(move.line()))
    expect titled == game
  }
}

test "a title before a name crowns the first monarch, and nobody after" {
  expect_same_play([
    ("King Felix kills the cook", "Felix kills the cook"),
    ("why King Felix", "why Felix"),
    ("King Felix banishes Bruno", "Felix takes the throne. Felix banishes Bruno"),
    ("Ada robs King Felix", "Ada robs Felix"),
    ("Viola marries King Oswald", "Viola marries Oswald"),
    ("Queen Viola jails Ada", "Viola jails Ada"),
    ("King Bruno kills the king", "Bruno kills Felix"),
  ])
}

test "a title inside talk never changes what has happened" (talk: Chatter) {
  var game = game_after([each("", "Bruno takes the throne")])
  before = copy game.performance.play.plot

  // Viola makes any plan, and so is outside it.
  var line = talk.line(:viola, :felix).replace("felix", "King Felix")
  if talk is not :plan(_, _, _) { line = line.replace("viola", "Queen Viola") }
  _ = game.respond(line)
  expect (line, game.performance.play.plot) == (line, before)
}

test "a title in a bare accusation never crowns, whether that's talk or a disgrace" {
  expect_same_play([("Ada accuses King Bruno", "Ada accuses Bruno")])
  expect_same_play([
    ("King Bruno jails Viola and Ada accuses him", "Bruno jails Viola and Ada accuses him"),
  ])
  expect_same_play([("Ada suspects King Bruno", "Ada suspects Bruno")])
  expect_same_play([("Felix dies. Ada accuses King Bruno", "Felix dies. Ada accuses Bruno")])
  expect_same_play([("Felix dies", "Felix dies"), ("Ada accuses King Bruno", "Ada accuses Bruno")])
}

test "a title moves the throne only once" {
  expect account([
    "King Felix loves Queen Viola",
    "King Felix loves Queen Viola",
    "King Felix abdicates",
    "King Felix abdicates",
    "King Bruno banishes Ada",
  ])
    == [
      "[Felix is on the throne.] gladness/joy+gladness",
      "{old_news} -/-",
      "[Felix is not on the throne.] -/sorrow",
      "{old_news} -/-",
      "[Ada is in exile. Bruno is guilty of wronging Ada.] gloating/-",
    ]
}

test "a title crowns no victim, and restores nobody" {
  expect_same_play([
    ("Bruno kills King Felix", "Bruno kills Felix"),
    ("King Felix is honored", "Felix is honored"),
    ("King Oswald is stabbed by Queen Viola", "Viola takes the throne. Oswald is stabbed by Viola"),
    ("Bruno takes the throne", "Bruno takes the throne"),
    ("Bruno jails Queen Viola", "Bruno jails Viola"),
  ])
}

// The line with the title before the name of each of these people.
fn titled_line(line: Str, title: Str, people: [Character]) -> Text {
  var titled = copy line
  for who in people { titled = titled.replace(who.name, "{title} {who.name}") }
  titled
}

test "once anyone has been on the throne, a title before a name only names, in any play" (
  seed: u8,
  first: Character,
  spouse: Character?,
  stays: Bool,
  moves: List<Move>,
) {
  var game = Game(deal(seed))
  _ = game.respond("{first} takes the throne")
  if spouse is some(who) { _ = game.respond("{first} marries {who}") }
  if not stays { _ = game.respond("{first} abdicates") }
  for move in moves {
    before = copy game
    said = game.respond(move.line())
    groups: List<List<Character>> = [[move.one], [move.other], Character.all[..]]
    for people in groups {
      for title in ["King", "Queen"] {
        var titled = copy before
        line = titled_line(move.line(), title, people)
        expect (line, titled.respond(line)) == (line, said)
        expect titled == game
      }
    }
  }
}

// A stands for someone with a title, and B for another. Each line is listed with those who are
// titled outside talk, in order, and those who have a misfortune.
table Titling | text: Str                      | outside_talk: Str | unlucky: Str {
  loves       | "King A loves Queen B."        | "AB"              | ""
  stabs       | "King A stabs King B."         | "AB"              | "B"
  is_stabbed  | "King A is stabbed by King B." | "AB"              | "A"
  is_unhurt   | "King A isn't wounded."        | "A"               | ""
  says        | "King A says King B is rich."  | "A"               | ""
  is_said     | "King A is rich, says King B." | "B"               | ""
  says_ill    | "King A says B is ill."        | "A"               | "B"
  plans       | "A plans to banish King B."    | ""                | "B"
  untitled    | "A jails B."                   | ""                | "B"
}

test "until then, titles crown the first who's outside talk, alive and has no misfortune" (
  dead: Character,
  first: (Titling, Character, Character),
  second: (Titling, Character, Character),
) {
  var line = "", outside_talk = List<Character>(), unlucky: List<Character> = [dead]
  for (titling, a, b) in [first, second] {
    if a == b { return }
    line.add(titling.text.replace("B", b.name).replace("A", a.name) + " ")
    for letter in titling.outside_talk.chars {
      outside_talk.push(if letter == 'A' { a } else { b })
    }

    for letter in titling.unlucky.chars {
      unlucky.push(if letter == 'A' { a } else { b })
    }
  }

  crowning = outside_talk.first_where(who => not unlucky.has(who)).map(who => "{who} reigns. ")
  plain = (crowning else "") + line.replace("King ", "").replace("Queen ", "")
  expect_same_play([("{dead} dies"[..], "{dead} dies"[..]), (line[..], plain[..])])
}

test "an aside or a list of charges convicts nobody" {
  expect_same_play([
    ("Felix dies", "Felix dies"),
    ("Viola accuses Oswald, the duke, of killing Felix", "Viola accuses Oswald of killing Felix"),
    ("Oswald is cleared, after a long trial, of killing Felix", "Oswald didn't kill Felix"),
    ("Viola accuses Bruno of treason and killing Felix", "Viola accuses Bruno of killing Felix"),
    ("Ada is accused of robbing and killing Felix", "Ada is accused of killing Felix"),
    ("Bruno, jealous of Oswald, stabs Viola", "Bruno stabs Viola"),
  ])
}
