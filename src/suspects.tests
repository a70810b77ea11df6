// What the masks feel about a suspect, and when suspects are cleared.
import ./cast { Character }
import ./game { Game }
import ./playing { Move, account, old_news, unwrapped }
import ./plot { Matter }
import ./scenes { expect_scenes }
import ./wishes { deal }
import ./wording

test "a mask is sorry for the suspect that it saw hanged" {
  expect_scenes("""
    > Felix is found dead
    [Felix is dead.]
    shrug_at_death / pity:Felix = 10/-15
    > Viola says Ada killed Felix
    [Viola puts it about that Ada may be guilty of wronging Felix.]
    hope:Ada / suspicion:Ada = 12/-15
    > why
    COMEDY: I felt hope because I heard a rumor that Ada was guilty of wronging Felix. You see, I
    have always wished Ada ill.
    TRAGEDY: I felt suspicion because I heard a rumor that Ada was guilty of wronging Felix. You
    see, I love Felix and wish him well.
    = 12/-15
    > Ada is hanged
    [Ada is dead.]
    gloating:Ada / gloating:Ada = 15/-12
    > Bruno confesses
    [Bruno is guilty of wronging Felix. Ada is innocent of wronging Felix.]
    disappointment:Ada / anger:Bruno + remorse:Ada = 7/-15
    > why
    COMEDY: I felt disappointment because Ada was innocent of wronging Felix, when I had hoped that
    Ada was guilty of wronging Felix. You see, I have always wished Ada ill.
    TRAGEDY: I felt anger because Bruno was guilty of wronging Felix. You see, I love Felix and
    wish him well.
    TRAGEDY: I felt remorse because Ada was dead, just as I wanted, and yet Ada was innocent of
    wronging Felix. You see, I wished Ada ill for wronging someone I love.
    = 7/-15
    > Bruno confesses
    [Nothing changes: the masks have heard that already, or never thought otherwise.]
    old_news / old_news = 7/-15
    """)
}

test "a loved suspect's clearing is a relief, except to a mask that loves the victim" {
  expect_scenes("""
    > Felix dies
    [Felix is dead.]
    shrug_at_death / pity:Felix = 10/-15
    > Viola accuses Oswald of the murder
    [Viola puts it about that Oswald may be guilty of wronging Felix.]
    fear:Oswald / fear:Oswald = 8/-15
    > why
    COMEDY: I felt fear because I heard a rumor that Oswald was guilty of wronging Felix. You see,
    I love Oswald and wish him well.
    TRAGEDY: I felt fear because I heard a rumor that Oswald was guilty of wronging Felix. You see,
    I love Oswald and wish him well.
    = 8/-15
    > Viola accuses Oswald
    [Nothing changes: the masks have heard that already, or never thought otherwise.]
    old_news / old_news = 8/-15
    > plot
    So far: Felix is dead.
    Rumored: Oswald is guilty of wronging Felix.
    = 8/-15
    > Bruno confesses to killing Felix
    [Bruno is guilty of wronging Felix. Oswald is innocent of wronging Felix.]
    relief:Oswald / anger:Bruno = 15/-15
    > plot
    So far: Felix is dead. Bruno is guilty of wronging Felix.
    Rumored: Nothing.
    = 15/-15
    """)
}

test "a suspect's guilt brings pity, anger or gloating" {
  expect_scenes("""
    > Viola is robbed
    [Viola is ruined.]
    pity:Viola / shrug_at_money = 8/-10
    > Oswald is suspected
    [Rumor has it that Oswald may be guilty of wronging Viola.]
    fear:Oswald / fear:Oswald = 6/-12
    > It's true
    [Oswald is guilty of wronging Viola.]
    pity:Oswald / pity:Oswald = 4/-15
    > why
    COMEDY: I felt pity because Oswald was guilty of wronging Viola. You see, I love Oswald and
    wish him well.
    TRAGEDY: I felt pity because Oswald was guilty of wronging Viola. You see, I love Oswald and
    wish him well.
    = 4/-15
    > Felix suspects Bruno of robbing Viola
    [Felix puts it about that Bruno may be guilty of wronging Viola.]
    suspicion:Bruno / hope:Bruno = 2/-13
    > Bruno did it
    [Bruno is guilty of wronging Viola.]
    anger:Bruno / gloating:Bruno = 1/-11
    > plot
    So far: Viola is ruined. Oswald is guilty of wronging Viola. Bruno is guilty of wronging Viola.
    Rumored: Nothing.
    = 1/-11
    """)
}

test "a suspect is distrusted until they're cleared" {
  expect_scenes("""
    > Felix is stabbed
    [Felix is wounded.]
    shrug_at_ailment / pity:Felix = 10/-12
    > Bruno accuses Ada
    [Bruno puts it about that Ada may be guilty of wronging Felix.]
    hope:Ada / distrust:Bruno = 12/-12
    > Rumor has it that Viola stabbed Felix
    [Rumor has it that Viola may be guilty of wronging Felix.]
    fear:Viola / suspicion:Viola = 10/-14
    > Viola says Felix is rich
    [Viola puts it about that Felix may be rich.]
    idle_rumor / distrust:Viola = 10/-14
    > Viola didn't do it
    [Viola is innocent of wronging Felix.]
    relief:Viola / wrong_suspect = 15/-14
    > Viola says Felix is rich
    [Viola puts it about that Felix may be rich.]
    old_news / hope:Felix = 15/-12
    """)
}

test "a suspicion ends in a remark, or in remorse" {
  expect_scenes("""
    > Viola is betrayed
    [Viola is betrayed.]
    pity:Viola / shrug_at_scandal = 9/-10
    > Felix accuses Bruno
    [Felix puts it about that Bruno may be guilty of wronging Viola.]
    suspicion:Bruno / hope:Bruno = 7/-8
    > That was a lie
    [Bruno is innocent of wronging Viola.]
    wrong_suspect / disappointment:Bruno = 7/-15
    > Felix is accused of betraying Viola
    [Rumor has it that Felix may be guilty of wronging Viola.]
    suspicion:Felix / fear:Felix = 5/-15
    > Felix is arrested
    [Felix is in prison.]
    gloating:Felix / pity:Felix = 9/-15
    > Felix is innocent
    [Felix is innocent of wronging Viola.]
    remorse:Felix / relief:Felix = 1/-7
    > why
    COMEDY: I felt remorse because Felix was in prison, just as I wanted, and yet Felix was
    innocent of wronging Viola. You see, I wished Felix ill for wronging someone I love.
    TRAGEDY: I felt relief because Felix was innocent of wronging Viola, when I had feared that
    Felix was guilty of wronging Viola. You see, I love Felix and wish him well.
    = 1/-7
    """)
}

test "the other suspects are cleared after all the guilt, in the order accused" {
  expect account([
    "Felix dies",
    "They say Bruno killed Felix",
    "Ada says Oswald killed Felix",
    "They say Viola killed Felix",
    "They say Ada killed Felix",
    "They say Oswald killed Felix",
    "Bruno didn't kill Felix",
    "They say Bruno killed Felix",
    "Ada and Viola killed Felix",
  ])[8]
    == [
      "[Ada is guilty of wronging Felix. Viola is guilty of wronging Felix.",
      "Oswald is innocent of wronging Felix. Bruno is innocent of wronging Felix.]",
      "gloating+pity+relief/anger+anger",
    ].join(" ")
}

test "a mask that loves the victim is relieved by a denial, but not by another's guilt" {
  story = ["Felix dies", "They say Oswald killed Felix"]
  cleared = "Oswald is innocent of wronging Felix."
  expect account(story[..] + ["Oswald didn't kill Felix"])[2] == "[{cleared}] relief/relief"
  expect account(story[..] + ["Bruno killed Felix", "Oswald is innocent"])[2..]
    == ["[Bruno is guilty of wronging Felix. {cleared}] relief/anger", "{old_news} -/-"]
  expect account(["Bruno insults Felix"][..] + story[..] + ["Bruno killed Felix"])[3]
    == "[{cleared}] relief/-"
}

test "a deed clears its other suspects, even if its culprit was already guilty" {
  expect_scenes("""
    > Bruno insults Felix
    [Felix is in disgrace. Bruno is guilty of wronging Felix.]
    shrug_at_scandal / pity:Felix + anger:Bruno = 10/-14
    > Felix dies
    [Felix is dead.]
    shrug_at_death / pity:Felix = 10/-15
    > Viola accuses Bruno
    [Nothing changes: the masks have heard that already, or never thought otherwise.]
    old_news / old_news = 10/-15
    > Viola accuses Ada
    [Viola puts it about that Ada may be guilty of wronging Felix.]
    hope:Ada / suspicion:Ada = 12/-15
    > Ada didn't rob Felix
    [Nothing changes: the masks have heard that already, or never thought otherwise.]
    old_news / old_news = 12/-15
    > Oswald insults Felix
    [Oswald is guilty of wronging Felix.]
    shrug_at_scandal / anger:Oswald = 12/-15
    > Bruno is the murderer
    [Ada is innocent of wronging Felix.]
    disappointment:Ada / wrong_suspect = 4/-15
    > plot
    So far: Felix is in disgrace. Bruno is guilty of wronging Felix. Felix is dead. Oswald is
    guilty of wronging Felix.
    Rumored: Nothing.
    = 4/-15
    """)
}

test "a second culprit clears the suspects, and a repeated one doesn't" {
  expect_scenes("""
    > Ada couldn't stop Bruno from killing Felix
    [Felix is dead. Bruno is guilty of wronging Felix.]
    shrug_at_death / pity:Felix + anger:Bruno = 10/-15
    > Oswald accuses Viola
    [Oswald puts it about that Viola may be guilty of wronging Felix.]
    fear:Viola / suspicion:Viola = 8/-15
    > Oswald accuses Ada
    [Oswald puts it about that Ada may be guilty of wronging Felix.]
    hope:Ada / suspicion:Ada = 10/-15
    > Bruno killed Felix
    [Nothing changes: the masks have heard that already, or never thought otherwise.]
    old_news / old_news = 10/-15
    > Oswald confesses to the murder of Felix
    [Oswald is guilty of wronging Felix. Viola is innocent of wronging Felix. Ada is innocent of
    wronging Felix.]
    relief:Viola + disappointment:Ada / anger:Oswald = 7/-15
    > plot
    So far: Felix is dead. Bruno is guilty of wronging Felix. Oswald is guilty of wronging Felix.
    Rumored: Nothing.
    = 7/-15
    """)
}

test "no mask wishes ill to one it loves, or goes on accusing one who's cleared" (
  seed: u8,
  moves: List<Move>,
) {
  var game = Game(deal(seed))
  for move in moves {
    said = unwrapped(game.respond(move.line())).cut(']').0
    play = game.performance.play
    for mask in [play.comedy, play.tragedy] {
      for who in Character.all {
        expect not (mask.loyalties.loves(who) and mask.holds(:ill(who), play.plot))
        for victim in Character.all {
          blame = Matter.wrong(who, victim)
          if said.contains(wording.present(blame.denied())) {
            expect not (mask.rumors.has(blame)
              or mask.suspicions.has(blame)
              or mask.suspense.has(blame))
          }
        }
      }
    }

    held = play.rumors().filter(rumor => rumor.holds and rumor.matter is :wrong(_, _))
    expect Set.of(game.performance.casebook.accusations) == Set.of(held.map(rumor => rumor.matter))
  }
}
