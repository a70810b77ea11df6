import ./gists { answer, gist }
import ./playing { reply }

test "all that's in a quotation is its source's rumor, and what's around it isn't" {
  (frame, source) = each(
    ("Ada says <X.>", "ada"),
    ("Ada whispers, <X>.", "ada"),
    ("Ada tells Viola: <X!>", "ada"),
    ("Ada says to Viola <X.>", "ada"),
    ("Ada arrives and tells Viola, <X.>", "ada"),
    ("Viola meets Ada, who announces <X.>", "ada"),
    ("According to Ada, <X.>", "ada"),
    ("Ada: <X.>", "ada"),
    ("<X,> Ada and Oswald say.", "ada"),
    ("<X,> says Ada.", "ada"),
    ("<X> says Ada.", "ada"),
    ("<X.> Ada says.", "ada"),
    ("<X!> cries Ada.", "ada"),
    ("<X!> Ada tells Viola, weeping.", "ada"),
    ("<X>, according to Ada.", "ada"),
    ("<Alas,> says Ada, <X.>", "ada"),
    ("<Alas,> Ada shouts. <X.>", "ada"),
    ("Oswald says <Hush,> and Ada replies <X.>", "ada"),
    ("<Hush,> says Oswald. <X,> says Ada.", "ada"),
    ("Ada says <X.> Oswald swears.", "ada"),
    ("Viola hears <X.>", "rumor"),
    ("Rumor has it <X.>", "rumor"),
    ("<X,> the cook says.", "rumor"),
  )
  for (speech, meanings) in [
    ("Bruno kills Felix", "felix dead by bruno"),
    ("Bruno is dead. Felix is rich", "bruno dead,felix rich"),
    (
      "Listen! Bruno's dead... Felix isn't ill; he flees",
      "bruno dead,not felix sick,felix banished",
    ),
    ("Felix goes to debtors' prison. Bruno dies", "felix jailed,bruno dead"),
    ("Bruno is dead but it's true that Felix is rich", "bruno dead,felix rich"),
    ("Bruno says Felix is dead. I think Oswald is ill", "felix dead,oswald sick"),
    ("That was a lie. Felix is rich", "that is false,felix rich"),
  ] {
    said = meanings.split(',').map(meaning => "{source}: {meaning}").join("; ")
    for (open, close) in [(`"`, `"`), ("“", "”"), ("'", "'"), ("‘", "’")] {
      line = frame.replace("X", speech).replace("<", open).replace(">", close)
      expect (line, answer("{line} Viola falls ill.")) == (line, "{said}; viola sick")
      expect (line, answer("Viola falls ill. {line}").starts_with("viola sick; ")) == (line, true)
    }
  }
}

test "a quotation may be left open, or have another inside it" {
  expect gist(`Ada says "Bruno is dead. Felix is rich.`) == "ada: bruno dead; ada: felix rich"
  expect gist(`Ada says "Oswald says "Bruno is dead." Felix is rich."`)
    == "ada: bruno dead; ada: felix rich"
}

test "a deed stays a fact, whatever its doer then cries" {
  sequel = each(` and cries, "Victory!"`, `, shouting "Victory!"`, ` and Ada says, "Alas!"`)
  expect gist("Bruno stabs Viola{sequel}") == "viola wounded by bruno"
}

test "quotation marks change nothing without a source" {
  for line in [
    `"Bruno is dead. Felix is rich."`,
    `"Bruno is dead. Felix is rich." Ada says Viola is ill`,
    `"Bruno is dead. Felix is rich." Ada says, "Viola is ill"`,
    `Ada says Viola is ill. "Bruno is dead. Felix is rich."`,
    `"Bruno kills Felix" and tells Ada`,
    `The rumor "Felix is dead" is false`,
    `Felix turns out "ruined"`,
    "Ada says 'tis a pity. Felix is rich.",
  ] {
    expect (line, answer(line)) == (line, gist(line.replace(`"`, "").replace("'", "")))
  }
}

test "a quotation's second sentence is only talk too" {
  expect reply([`Ada says "Bruno is dead. Felix is rich." Viola falls ill.`, "plot"])
    == "So far: Viola is ill. Rumored: Bruno is dead. Felix is rich."
}
