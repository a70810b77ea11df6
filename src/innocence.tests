// Talk that someone didn't do a harm is about their guilt, and leaves the harm as it is.
import ./gists { gist }
import ./playing { expect_old_news, game_after, harms, old_news, reply, whodunits, with_harm }
import ./scenes { expect_scenes }

test "a charge that someone denies is their own" {
  for charge in ["the murder of Felix", "Felix's murder", "having Felix killed"] {
    expect gist("Oswald denied {charge}") == "oswald: not felix dead by oswald"
    expect gist("Ada and Bruno deny {charge}") == "ada: not felix dead by ada by bruno"
  }

  expect gist(
    "Oswald denies killing Felix {each("and robbing", "or robbing", "and the robbery of")} Ada"
  ) == "oswald: not felix dead by oswald; oswald: not ada ruined by oswald"
}

test "a suspect's denial settles nothing, and leaves the victim dead" {
  expect_scenes("""
    > Felix dies
    [Felix is dead.]
    shrug_at_death / pity:Felix = 10/-15
    > Ada accuses Oswald
    [Ada puts it about that Oswald may be guilty of wronging Felix.]
    distrust:Ada / fear:Oswald = 10/-15
    > Oswald denies killing Felix
    [One rumor can't settle another. Say it as a fact.]
    old_news / old_news = 10/-15
    > Viola doubts that Oswald killed Felix
    [One rumor can't settle another. Say it as a fact.]
    old_news / old_news = 10/-15
    > Oswald couldn't have killed Felix
    [One rumor can't settle another. Say it as a fact.]
    old_news / old_news = 10/-15
    > plot
    So far: Felix is dead.
    Rumored: Oswald is guilty of wronging Felix.
    = 10/-15
    > Bruno confesses
    [Bruno is guilty of wronging Felix. Oswald is innocent of wronging Felix.]
    shrug_at_scandal / anger:Bruno = 10/-15
    """)
}

test "hearsay that the culprit didn't do it is a rumor of his innocence" {
  expect_scenes("""
    > Bruno kills Felix
    [Felix is dead. Bruno is guilty of wronging Felix.]
    shrug_at_death / pity:Felix + anger:Bruno = 10/-15
    > Bruno swears he did not kill Felix
    [Bruno puts it about that Bruno may be innocent of wronging Felix.]
    idle_rumor / distrust:Bruno = 10/-15
    > Viola says Bruno didn't kill Felix
    [Viola puts it about that Bruno may be innocent of wronging Felix.]
    old_news / hope:Bruno = 10/-14
    > plot
    So far: Felix is dead. Bruno is guilty of wronging Felix.
    Rumored: Bruno is innocent of wronging Felix.
    = 10/-14
    > It's true
    [Bruno is innocent of wronging Felix.]
    idle_reversal / gladness:Felix = 10/-13
    """)
}

test "a denial is about its own deed, and doesn't change what the crime is" {
  expect_scenes("""
    > Bruno robs Viola
    [Viola is ruined. Bruno is guilty of wronging Viola.]
    pity:Viola + anger:Bruno / shrug_at_money = 7/-10
    > Viola is stabbed
    [Viola is wounded.]
    pity:Viola / shrug_at_ailment = 6/-10
    > Oswald says Bruno didn't stab Viola
    [Nothing changes: the masks have heard that already, or never thought otherwise.]
    old_news / old_news = 6/-10
    > Felix denies robbing Viola
    [Nothing changes: the masks have heard that already, or never thought otherwise.]
    old_news / old_news = 6/-10
    > Felix dies
    [Felix is dead.]
    shrug_at_death / pity:Felix = 6/-15
    > Oswald says Bruno didn't rob Viola
    [Oswald puts it about that Bruno may be innocent of wronging Viola.]
    hope:Bruno / idle_rumor = 7/-15
    > Ada confesses
    [Ada is guilty of wronging Felix.]
    shrug_at_scandal / anger:Ada = 7/-15
    > plot
    So far: Viola is ruined. Bruno is guilty of wronging Viola. Viola is wounded. Felix is dead.
    Ada is guilty of wronging Felix.
    Rumored: Bruno is innocent of wronging Viola.
    = 7/-15
    """)
}

test "talk that someone didn't do a harm goes just as `didn't do it` does" {
  harm = each(harms)
  games = whodunits(harm)
  for (frame, teller) in [
    ("Viola says Oswald didn't HARM", "Viola"),
    ("Viola doubts that Oswald HARMED", "Viola"),
    ("Viola doesn't think Oswald HARMED", "Viola"),
    ("Viola says it's false that Oswald HARMED", "Viola"),
    ("Viola says Oswald couldn't have HARMED", "Viola"),
    ("Oswald never HARMED, says Viola", "Viola"),
    (`"Oswald didn't HARM!" cries Viola`, "Viola"),
    ("Oswald swears he did not HARM", "Oswald"),
    ("Oswald claims not to have HARMED", "Oswald"),
    ("Oswald denies that he HARMED", "Oswald"),
    ("Oswald denies HARMING", "Oswald"),
    ("Oswald has denied HARMING", "Oswald"),
    ("Oswald denies ever having HARMED", "Oswald"),
    ("Oswald weeps and denies HARMING", "Oswald"),
    ("Bruno arrives and Oswald denies HARMING", "Oswald"),
    ("Viola meets Oswald, who denies HARMING", "Oswald"),
    ("Perhaps Oswald didn't HARM", "Someone"),
    ("Oswald couldn't have HARMED", "Someone"),
    ("Oswald could not possibly have HARMED", "Someone"),
    ("Oswald may not have HARMED", "Someone"),
    ("Oswald would never have HARMED", "Someone"),
    ("Oswald is said not to have HARMED", "Someone"),
  ] {
    line = with_harm(frame, harm)
    for game in games {
      var full = copy game, short = copy game
      expect (line, full.respond(line))
        == (line, short.respond("{teller} says Oswald didn't do it"))
      for next in ["plot", "That was a lie", "It's true"] {
        var one = copy full, other = copy short
        expect (line, one.respond(next)) == (line, other.respond(next))
      }
    }
  }
}

test "talk that a stranger or the victim didn't do a harm is old news" {
  before = game_after(["Oswald kills Felix"])
  for line in [
    "Viola says the cook didn't kill Felix",
    "Viola says the cook didn't order the death of Felix",
    "Viola says Felix wasn't killed by the cook",
    "Viola says Felix didn't kill himself",
    "Oswald arrives and the cook denies killing Felix",
    "The cook couldn't have killed Felix",
  ] {
    expect_old_news(before, line)
  }
}

test "a denial of the harm itself, or of a plan, is still a rumor against it" {
  for line in [
    "Viola denies that Felix is dead",
    "Viola denies the death of Felix",
    "Viola weeps and denies the death of Felix",
    "Viola denies Felix's death",
    "Viola denies saying Felix is dead",
    "Viola doubts the murder of Felix",
    "Viola says Felix wasn't killed",
    "Viola says nobody killed Felix",
    "Viola says that no one killed Felix",
    "Viola says it's a lie",
    "Felix couldn't have died",
    "Oswald won't kill Felix",
    "Viola says Oswald won't kill Felix",
    "Viola hopes that Oswald didn't kill Felix",
  ] {
    expect (line, reply(["Oswald kills Felix", line]).contains("Felix may be alive."))
      == (line, true)
  }
}

test "a suspect of a different deed gets different replies to his two denials" {
  story = ["Felix is ruined", "Ada says Oswald robbed Felix", "Felix dies", "Ada accuses Bruno"]
  (line, start) = each(
    ("Oswald denies killing Felix", old_news),
    ("Oswald says he didn't do it", "[One rumor can't settle another"),
  )
  expect reply(story[..] + [line]).starts_with(start)
  expect game_after(story[..] + [line]) == game_after(story)
}

test "`can't have killed` is a plain denial" {
  expect reply(["Felix dies", "Ada accuses Oswald", "Oswald can't have killed Felix"])
    .starts_with("[Oswald is innocent of wronging Felix.]")
}
