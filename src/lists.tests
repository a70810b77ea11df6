import ./gists { Casting, Deed, answer, gist }
import ./playing { expect_same_play, reply }

test "a deed is its own doer's, whoever else is named" {
  parts = Casting { a: :oswald, b: :felix, c: :ada }
  (frame, lead) = each(
    ("C stabs A, who X", "A wounded by C; "),
    ("C meets A who X", ""),
    ("A, who loves C, X", "A loves C; "),
    ("Viola meets C and A X", ""),
    ("A, not C, X", ""),
    ("A and not C X", ""),
  )
  for deed in Deed.all {
    // Only a singular verb tells "meets Ada and Oswald dies" from "learns Ada and Oswald died".
    if frame.contains("C and A") and not deed.present.cut(' ').0.ends_with("s") { continue }

    line = parts.fill(frame.replace("X", deed.present))
    expect (line, answer(line)) == (line, parts.fill(lead + deed.meaning))
  }
}

test "a `who` between commas leaves the subject as it was" {
  expect gist("Bruno meets Felix, who flees and hangs himself").ends_with("felix dead by felix")
  expect gist("Bruno meets Felix, who flees, and hangs himself").ends_with("bruno dead by bruno")
  expect gist("Bruno stabs Felix, who falls ill") == "felix wounded by bruno; felix sick"
  expect gist("Bruno meets Felix, who staggers, falls ill and dies") == "felix sick; felix dead"
  expect gist("Bruno stabs Felix, who dies, and flees")
    == "felix wounded by bruno; felix dead; bruno banished"
  expect gist("Viola, who is loved by Felix, who is poor, dies").ends_with("; viola dead")
}

test "an exception is spared, and the rest aren't" {
  spared = each(Character.all)
  but = each("but", "except", "except for", "apart from", ", except")
  others = Character.all.filter(who => who != spared).map(who => "{who} sick").join(", ")
  expect gist("Everyone {but} {spared} falls ill") == others
  expect gist("The plague infects everyone {but} {spared}") == others
}

test "several may be excepted, but a new clause is no exception" {
  expect gist("Everyone but Felix, Ada and Viola dies") == "bruno dead, oswald dead"
  expect gist("Bruno warns everyone but Felix dies") == "felix dead"
  expect gist("Bruno robs everyone else") == gist("Bruno robs Viola, Felix, Ada and Oswald")
  expect gist("Meanwhile Felix and Ada die") == "felix dead, ada dead"
  expect gist("Viola weeps as Felix and Ada die") == "felix dead, ada dead"
}

test "an exception may come after the verb, and ends where a new clause begins" {
  for but in ["but", "except", ", except for"] {
    expect gist("Everyone falls ill {but} Felix and Ada")
      == gist("Viola, Bruno and Oswald fall ill")
  }

  expect gist("Bruno robs everyone except Ada today") == gist("Bruno robs everyone but Ada")
  expect gist("Bruno robs everyone but himself") == gist("Bruno robs everyone else")
  for rest in [" dies", " too dies", ", the poet, dies"] {
    expect gist("Everyone cheers but Felix{rest}") == "felix dead"
    expect gist("Bruno warns everyone but Felix{rest}") == "felix dead"
  }

  for die in ["die", "died"] {
    expect gist("Bruno warns everyone but Felix and Ada {die}") == "felix dead, ada dead"
  }

  expect gist("Bruno robs everyone but Felix and Ada flees")
    == gist("Bruno robs everyone but Felix. Ada flees")
}

test "a list of names means the same with any commas" (parts: Casting) {
  for frame in [
    "X die",
    "X, in tears, fall ill",
    "The cook stabs X",
    "The cook stabs X at dawn",
    "They say X are dead",
    "The cook says that X are dead",
    "The cook watches X die",
    "The cook throws X in prison",
    "X are cleared of the murder",
    "The cook accuses X of the murder",
  ] {
    plain = parts.fill(frame.replace("X", "A and B and C"))
    for names in ["A, B and C", "A, B, and C", "A, the {parts.a.role}, B, and C"] {
      line = parts.fill(frame.replace("X", names))
      expect (line, answer(line)) == (line, gist(plain))
    }
  }

  expect gist("Bruno stabs Felix, Ada, and Viola flees").ends_with("by bruno; viola banished")
  expect gist("Viola meets Felix, Ada, and Bruno dies") == "bruno dead"
}

test "an event befalls whoever it's told of" {
  expect reply(["Bruno stabs Felix, who dies", "plot"]).contains("Felix is dead.")
  expect reply(["Viola meets Felix and Ada dies"]).starts_with("[Ada is dead.]")
  expect reply(["Bruno, not Oswald, kills Felix"]).starts_with("[Felix is dead. Bruno is guilty")
  expect reply([each("Everyone but Felix dies", "Everyone except Felix dies")])
    .starts_with("[Viola is dead. Bruno is dead. Ada is dead. Oswald is dead.]")
}

test "a list of names is no aside" {
  expect_same_play([
    ("Felix, Ada, and Viola fall ill", "Felix and Ada and Viola fall ill"),
    ("Felix is not, in fact, dead", "Felix is not dead"),
    ("Bruno stabs Felix, Ada, and Viola", "Bruno stabs Felix and Ada and Viola"),
  ])
}
