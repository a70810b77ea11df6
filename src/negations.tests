import ./gists { Casting, Deed, answer, gist }
import ./playing {
  account, expect_old_news, expect_old_news_of_each_harm, expect_same_play, game_after, harms,
  reply, with_harm,
}
import ./reading { read_line }
import ./wishes { deal }

test "a denial is read the same with any apostrophe, or none" {
  for plain in [
    "Felix isn't dead,Felix and Ada aren't ill,Felix wasn't robbed,Felix and Ada weren't robbed",
    "Bruno doesn't kill Felix,Bruno didn't kill Felix,Felix and Ada don't marry,Felix hasn't fled",
    "Felix won't die,Felix can't escape,Felix couldn't escape,Felix wouldn't die,It isn't true",
  ].join(",").split(',') {
    for mark in ["", "’", "‘", "`", "´"] {
      line = plain.replace("'", mark)
      expect (line, read_line(line)) == (line, read_line(plain))
    }
  }
}

test "a `not` that belongs to another word denies no deed" {
  parts = Casting { a: :oswald, b: :felix, c: :ada }
  frame = each(
    "C doesn't know that A X",
    "Nobody knows A X",
    "C never realizes that A X",
    "C doesn't find out that A X",
    "With no warning A X",
    "A not only X",
    "A almost certainly X",
  )
  for deed in Deed.all {
    line = parts.fill(frame.replace("X", deed.present))
    expect (line, answer(line)) == (line, parts.fill(deed.meaning))
  }

  for line in ["Felix is in no way dead", "It is not the case that Felix is dead"] {
    expect (line, gist(line)) == (line, "not felix dead")
  }
}

test "a denial isn't missed, or taken from another verb" {
  expect reply(["Felix may die", "Bruno doesnt kill Felix"]).starts_with("[Felix is alive.]")
  expect reply(["Bruno kills Felix", "Bruno is innocent of killing Felix"])
    .starts_with("[Bruno is innocent of wronging Felix.]")
  expect_old_news(game_after(["Felix dies"]), "Viola doesn't know that Felix is dead")
  expect reply(["With no warning Bruno kills Felix"]).starts_with("[Felix is dead.")
  expect reply(["Felix may die", "None of it is true"]).starts_with("[Felix is alive.]")
}

test "a not about something else leaves the dead as they are" {
  for line in [
    "Nobody knows how Felix died",
    "Viola doesn't yet know that Felix is dead",
    "Ada is not sorry that Felix is dead",
    "Viola doesn't mourn Felix's death",
    "Nobody comes to Felix's funeral",
    "The cook didn't kill Felix",
    "Viola doesn't know who killed Felix",
    "Ada knows who killed Felix",
    "Bruno doesn't regret killing Felix",
  ] {
    for before in ["Felix dies", "Bruno kills Felix"] {
      expect_old_news(game_after([before], deal(1)), line)
    }
  }
}

test "not knowing or mourning a death never undoes it, or changes who's guilty" {
  lead = each("Viola doesn't", "Viola does not yet", "Viola can't even", "Viola will never")
  games = [
    game_after(["Felix dies"]),
    game_after(["Bruno kills Felix", "Ada accuses Oswald"]),
    game_after(["Oswald kills Felix", "Viola weeps"]),
  ]
  var lines = List<Text>()
  for verb in ["know", "understand", "care", "guess", "see", "remember", "hear"] {
    for what in [
      "that Felix is dead",
      "how Felix died",
      "where Felix was killed",
      "whether Felix is dead",
      "who killed Felix",
      "what killed Felix",
      "about Felix's death",
      "of the murder of Felix",
    ] {
      lines.append(["{lead} {verb} {what}", "Nobody will {verb} {what}"])
    }
  }

  for verb in ["mourn", "weep at", "cry over", "come to", "investigate", "shed a tear for"] {
    for what in ["Felix's death", "the death of Felix", "Felix's funeral", "Felix's corpse"] {
      lines.append(["{lead} {verb} {what}", "No one can {verb} {what}"])
    }
  }

  lines.append([
    "Viola has no idea that Felix is dead",
    "Viola is not at all sorry Felix is dead",
    "Neither Viola nor Ada mourns Felix's death",
    "Felix is dead and nobody mourns his death",
    "Viola stops mourning Felix's death",
    "Ada keeps Viola from learning that Felix is dead",
    "Viola avoids Felix's funeral",
    "Felix's death surprises nobody",
    "Felix's death is not mourned by Viola",
    "Felix's death is mourned by no one",
    "Felix's death is known to no one",
    "Viola doesn't seem to know that Felix is dead",
    "Viola has no way of knowing that Felix is dead",
    "Viola doesn't want to mourn Felix's death",
    "Viola doesn't take the news that Felix is dead well",
    "Viola doesn't know, of course, who killed Felix",
    "It's not true that Viola mourns Felix's death",
  ])
  for before in games {
    for line in lines { expect_old_news(before, line) }
  }
}

test "what isn't known or mourned is still so" {
  for line in [
    "Viola doesn't yet know that Felix is dead",
    "Nobody knows how Felix died",
    "Viola is not sorry that Felix is dead",
    "Viola doesn't mourn Felix's death",
    "Viola doesn't know who killed Felix",
  ] {
    expect_same_play([(line, "Felix dies")])
  }

  expect_same_play([("Viola knows who killed Felix and flees", "Felix dies and Viola flees")])
}

test "a harm stands, and so does the blame, whoever doesn't regret it or asks who did it" {
  expect_old_news_of_each_harm([
    "Oswald doesn't regret HARMING",
    "Bruno never regretted having HARMED",
    "Oswald feels no remorse for HARMING",
    "Nobody is punished for HARMING",
    "Nobody saw Oswald HARM",
  ])

  harm = each(harms)
  before = game_after([with_harm("Oswald HARMED", harm)])
  for frame in [
    "The cook didn't HARM",
    "Hamlet never HARMED",
    "The cook is innocent of HARMING",
    "Viola knows who HARMED",
    "Viola asks Ada who HARMED",
    "Viola wonders who has HARMED",
    "Viola knows the man who HARMED",
  ] {
    var game = copy before
    _ = game.respond(with_harm(frame, harm))
    expect (frame, game == before) == (frame, true)
  }
}

test "a not that's about the death itself still denies it" {
  for line in [
    "Felix didn't die",
    "Felix is not quite dead",
    "Felix is in no way dead",
    "Felix isn't a corpse",
    "Felix didn't fall to his death",
    "Nobody killed Felix",
    "In fact no one ever killed Felix",
    "Felix wasn't killed by anyone",
    "Felix was killed by nobody",
    "It is not the case that Felix is dead",
    "Viola doesn't know that Felix isn't dead",
  ] {
    expect (line, account(["Felix dies", line])[1]) == (line, "[Felix is alive.] -/gladness")
  }

  for line in [
    "Bruno had no part in the death of Felix",
    "Bruno is not responsible for killing Felix",
  ] {
    expect_same_play([
      ("Bruno kills Felix", "Bruno kills Felix"),
      (line, "Bruno didn't kill Felix"),
    ])
  }

  for line in ["Felix doesn't remain a prisoner", "Bruno no longer holds Felix prisoner"] {
    expect (line, reply(["Bruno jails Felix", line]).starts_with("[Felix is free.]"))
      == (line, true)
  }

  expect account(["Felix may be dead", "The cook didn't kill Felix"])[1]
    == "[Felix is alive.] -/relief"
}

test "a not that's spent leaves its event a fact, and one that's only idle tells nothing" {
  for line in [
    "Felix not only dies",
    "With no warning Felix dies",
    "Viola doesn't know that Felix is dead",
    "Viola doesn't mourn the death of Felix",
  ] {
    expect_same_play([(line, "Felix dies")])
  }

  expect_old_news(game_after([]), "Nobody saw Felix die")
}
