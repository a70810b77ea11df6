import ./playing { account, expect_old_news, game_after, reply }

test "a scene is what was understood, what each mask says, and their faces" {
  var game = game_after([])
  expect game.respond("Oswald murders the poet") == [
    "[Felix is dead. Oswald is guilty of wronging Felix.]",
    "COMEDY:  (pity) Not Felix! There's a joke in this somewhere. Give me a moment.",
    "         No.",
    "COMEDY:  (anger) Oswald is guilty of wronging Felix! That is not slapstick.",
    "         Slapstick has rules.",
    "TRAGEDY: All flesh is grass. That was not my lawn.",
    "  Comedy  (^_^) smiling   tears ======...............@...====== laughter",
    "  Tragedy (T_T) weeping   tears =====@...................====== laughter",
  ]
}

test "the player is told why nothing changed" {
  expect_old_news(game_after(["Felix dies"]), "Felix is dead")
  expect reply(["Ada may die", "They say Ada is alive"]).starts_with("[One rumor can't settle")
  expect reply(["Felix dies", "Felix marries Ada"])
    == "[Felix is dead, and would have to be brought back for that.]"
  expect reply(["Oswald says Ada is dead"]).contains("I wouldn't believe Oswald")
  expect reply(["That's a lie"]).starts_with("[Which news")
}

test "`out of` reverses a prison or a fortune, and not a deed done out of jealousy" {
  expect account([
    "Out of jealousy Bruno jails Felix",
    "Felix gets out of prison",
    "Viola is rich",
    "It turns out Viola has run out of money",
  ])
    == [
      "[Felix is in prison. Bruno is guilty of wronging Felix.] -/pity+anger",
      "[Felix is free.] -/gladness",
      "[Viola is rich.] gladness/-",
      "[Viola is not rich.] pity/-",
    ]
}

test "the plot lists facts and rumors" {
  expect reply(["Felix dies", "Ada may marry Bruno", "plot"])
    == "So far: Felix is dead. Rumored: Bruno is married to Ada."
}

test "looking and asking change nothing" {
  expect game_after([each("help", "?", "cast", "plot", "notes", "faces", "", "Is Felix dead?")])
    == game_after([])
}

const loose_words: List<Text> = "Felix Ada Bruno everyone he her they himself 's is not by and , . kills dies loves marries saves innocent wrongs jilts dead stabs crown throws in to says will rumor lie true why dog it turns found out of that be have takes taken the king queen prison then stop stopped kept from killing death orders considers today \" ' cries accuses accused suspects suspected confesses guilty murderer murder did do may could because his funeral mourns nobody knows how who lied mistake cancelled cleared a".words()
  .map(word => copy word)

test "words in any order get an answer" (lines: List<List<u8>>) {
  var game = game_after([])
  for picks in lines {
    line = picks.map(pick => loose_words[Int(pick) % loose_words.size]).join(" ")
    expect game.respond(line).is_empty() == picks.is_empty()
  }
}

test "any text gets an answer" (line: Text) {
  var game = game_after([])
  expect game.respond(line).is_empty() == line.is_blank()
}

test "to leave someone ruined is no jilting" {
  expect reply(["Bruno leaves Felix ruined"]).starts_with("[Felix is ruined. Bruno is guilty")
}
