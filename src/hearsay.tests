// Hearsay is a rumor, which may have a teller. Neither it nor a plan changes what has happened.
import ./fixtures { intents, tellings, unsourced }
import ./game { Game }
import ./gists { Casting, Deed, answer, gist }
import ./playing { Chatter, Move, Scheme, Statement, account, game_after, reply }
import ./reading { Confusion }
import ./wishes { deal }

test "rumors" {
  expect gist("Rumor has it that Felix is dead") == "rumor: felix dead"
  expect gist("rumor: Felix is free") == "rumor: not felix jailed"
  expect gist("Felix is said to be dead") == "rumor: felix dead"
  expect gist("Bruno plans to kill Felix and marry Viola")
    == "rumor: felix dead by bruno; rumor: viola weds bruno"
  expect gist("Oswald will jail Felix") == "rumor: felix jailed by oswald"
  expect gist("Ada says Felix is dead") == "ada: felix dead"
  expect gist("Ada tells Viola that Felix is dead") == "ada: felix dead"
  expect gist("According to Ada, Felix is dead") == "ada: felix dead"
  expect gist("Felix is dead, says Ada.") == "ada: felix dead"
  expect gist("Ada says she loves Bruno") == "ada: ada loves bruno"
  expect gist("They say Felix is ill. Bruno dies.") == "rumor: felix sick; bruno dead"
}

test "hearsay has its teller, in any form" {
  for telling in tellings.split(',') {
    for frame in ["Ada X that Felix is dead", "Ada X Felix died", "Felix is dead, Ada X"] {
      line = frame.replace("X", telling)
      expect (line, gist(line)) == (line, "ada: felix dead")
    }
  }

  expect gist("Ada arrives and says that Felix is dead") == "ada: felix dead"
  expect gist("Viola heard Ada say that Felix is dead") == "ada: felix dead"
  expect gist("According to Ada, Viola heard that Felix is dead") == "ada: felix dead"
  expect gist("Felix is dead, Ada says, and Viola is ill") == "ada: felix dead; ada: viola sick"
  expect gist("Felix is dead, Ada says, and Viola is ill, says Bruno")
    == "ada: felix dead; bruno: viola sick"
  expect gist("Ada claimed to be queen") == "ada: ada crowned"
  expect gist("Ada doesn't think that Felix is dead") == "ada: not felix dead"
}

test "what's only heard, or said in the passive, has no teller" {
  for opening in unsourced.split(',') {
    line = "{opening} that Felix is dead"
    expect (line, gist(line)) == (line, "rumor: felix dead")
  }

  for be in ["is", "was", "has been", "is often", ""] {
    for said in "said,claimed,reported,thought,suspected,feared,believed,rumored".split(',') {
      for state in ["dead", "to be dead", "to have died"] {
        line = "Felix {be} {said} {state}"
        if be != "" or state == "dead" { expect (line, gist(line)) == (line, "rumor: felix dead") }
      }
    }
  }

  expect gist("Ada hears that Hamlet is dead") fails Confusion.no_one_named
  expect gist("Ada is told that Hamlet is dead") fails Confusion.no_one_named
}

test "a fright isn't hearsay" {
  expect gist("Felix dies of fear") == "felix dead"
  expect gist("Viola lives in fear that Felix died") == "rumor: felix dead"
}

test "talk is talk, however it's punctuated or ordered" {
  parts = Casting { a: :oswald, b: :felix, c: :ada }
  (frame, source) = each(
    (`"X!" says C.`, "C"),
    (`“X.” C whispers`, "C"),
    (`"X!" says C, weeping.`, "C"),
    ("X; so says C", "C"),
    ("X. Or so they say.", "rumor"),
    ("X... perhaps", "rumor"),
    ("C says... X", "C"),
    ("C says that… X", "C"),
    ("Rumor has it... X", "rumor"),
    ("C says Mr. X", "C"),
    ("C says that at 9.30 X", "C"),
    ("C writes that X", "C"),
    ("C announced that X", "C"),
    ("C doesn't deny that X", "C"),
    ("X, C hopes", "rumor"),
    ("X, or so C plans.", "rumor"),
    ("C wishes that X", "rumor"),
    ("C hopes that it rains and that X", "rumor"),
  )
  for deed in Deed.all {
    line = parts.fill(frame.replace("X", "A {deed.present}"))
    expect (line, answer(line)) == (line, parts.fill("{source}: {deed.meaning}"))
  }
}

test "talk isn't made a fact by an `and` or a `who`" {
  for source in ["and Ada says so", "because Ada said so", ", and that is what Ada says"] {
    expect (source, gist("Felix is dead {source}")) == (source, "ada: felix dead")
  }

  expect gist("Viola hopes that Bruno stabs Felix, who dies").ends_with("; rumor: felix dead")
}

test "a fact stays one beside a plan or a telling" {
  expect gist(`Felix dies. Ada says, "Viola is ill"`) == "felix dead; ada: viola sick"
  expect gist("Felix dies. Ada says... Viola is ill") == "felix dead; ada: viola sick"
  expect gist("Felix is dead, Ada says... Viola is ill") == "ada: felix dead; viola sick"
  expect gist("Oswald may flee and Felix's dead") == "rumor: oswald banished; felix dead"
  for sequel in [". Ada can't believe it", ", as Ada planned", " while Ada plots"] {
    expect (sequel, gist("Felix dies{sequel}")) == (sequel, "felix dead")
  }
}

test "a deed stays a fact, whatever is then said or heard" {
  parts = Casting { a: :oswald, b: :felix, c: :ada }
  frame = each(
    "X and tells C",
    "X, then says nothing",
    "X and C swears revenge",
    "X and C cannot believe it, alas",
    "X when C hears the news",
    "X because C fears the worst",
    "Despite the rumors, X",
    "contrary to the rumor X",
  )
  for deed in Deed.all {
    line = parts.fill(frame.replace("X", "A {deed.present}"))
    expect (line, answer(line)) == (line, parts.fill(deed.meaning))
  }

  // A source at the end still covers it all.
  expect gist("Felix dies and Viola hears voices, says Ada") == "ada: felix dead"
  expect gist("Felix is dead, and that's only a rumor") == "rumor: felix dead"
  expect gist("Felix is dead, but only Ada says so") == "ada: felix dead"
}

test "hearsay is believed or not by who says it" {
  expect account([
    "Ada claimed that Oswald was dead",
    "Bruno is spreading a rumor that Felix is ill",
    "It is whispered that Viola is rich",
    "Ada hears that Viola is in prison",
    "Oswald is alive",
  ])
    == [
      "[Ada puts it about that Oswald may be dead.] -/fear",
      "[Bruno puts it about that Felix may be ill.] -/-",
      "[Rumor has it that Viola may be rich.] hope/-",
      "[Rumor has it that Viola may be in prison.] fear/-",
      "[Oswald is alive.] -/relief",
    ]
}

test "a quotation, a hope or a denial is only talk" {
  for line in [
    `"Felix is dead!" says Ada.`,
    "Rumor has it... Felix is dead",
    "Felix is dead, Viola hopes",
    "Bruno plots Ada's ruin and Felix's death",
    "Felix gets a death threat",
    "Ada writes that Felix is dead",
  ] {
    expect (line, reply([line, "plot"]).starts_with("So far: Nothing has happened."))
      == (line, true)
  }

  expect reply(["Felix dies", "Bruno denies that Felix is dead", "plot"])
    == "So far: Felix is dead. Rumored: Felix is alive."
}

test "a deed isn't made a rumor by what's said or heard of it afterward" {
  expect reply(["Bruno kills Felix and tells Ada"]).starts_with("[Felix is dead. Bruno is guilty")
  expect reply(["Viola dies when she hears the news"]).starts_with("[Viola is dead.]")
  expect reply(["Felix goes to debtors' prison"]).starts_with("[Felix is in prison.]")
  expect reply(["Felix may die", "Despite the rumors, Felix is alive"]).contains("(relief)")
}

test "talk never changes what has happened, or makes anyone guilty" (
  seed: u8,
  turns: List<(Move, Chatter)>,
) {
  var game = Game(deal(seed))
  for (move, talk) in turns {
    _ = game.respond(move.line())
    before = copy game.performance.play.plot
    line = talk.line(move.one, move.other)
    _ = game.respond(line)
    expect (line, game.performance.play.plot.facts.keys()) == (line, before.facts.keys())
  }
}

test "no wording of talk changes these plays" {
  game = game_after(
    each(
      ["Felix may marry Viola"][..],
      ["Viola loves Felix", "Viola marries Felix", "Viola jails Felix"][..],
      ["Felix kills Viola", "Viola kills Felix"][..],
    )
  )
  var talks = List<Chatter>()
  for pick in u8(0)..u8(max(intents.count(","), tellings.count(",")) + 1) {
    for deed in Scheme.all { talks += [:plan(pick, false, deed), :plan(pick, true, deed)] }
    for said in Statement.all {
      talks += [:told(pick, said), :told_after(pick, said), :heard(pick, said)]
    }
  }

  for talk in talks {
    var afterward = copy game
    line = talk.line(:viola, :felix)
    _ = afterward.respond(line)
    expect (line, afterward.performance.play.plot) == (line, game.performance.play.plot)
  }
}
