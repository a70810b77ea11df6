import ./gists { answer, deed_links, gist }
import ./playing { game_after }
import ./vocabulary

test "a part with a subject from outside the cast is refused" {
  for stranger in [
    "the cook", "Hamlet", "his old dog", "the king", "the poor cook", "the catch",
    "fallen soldiers",
  ] {
    for deed in ["falls ill", "took the throne", "dies", "is dead"] {
      for link in deed_links {
        line = "Felix marries Viola{link} {stranger} {deed}"
        expect (line, answer(line)) == (line, "refused: no_one_named")
      }
    }
  }

  for line in [
    "Felix marries Viola and nobody takes the throne",
    "Felix marries Viola and the cook arrives and dies",
    "Felix marries Viola and guards arrive and fall ill",
    "Felix marries Viola and finds out that the cook is dead",
    "Felix marries Viola and finds the cook dead",
    "Felix found his old dog ill",
    "Felix marries Viola and both fall ill",
    "The cook kills Felix and takes the throne",
    "The cook meets Ada and falls ill",
    "Hamlet gives Ada a drink and falls ill",
    "The cook finds Felix dead and takes the throne",
    "Viola finds out that the cook arrived and fell ill",
    "The guards throw Felix in prison and flee",
    "Ada says the cook arrived and fell ill",
    "Oswald kills Felix. Takes the throne",
  ] {
    expect (line, answer(line)) == (line, "refused: no_one_named")
  }
}

test "what's done to a stranger is refused, for every verb and in every tense" {
  for entry in vocabulary.entries {
    verb = entry.verb
    if verb.grammar is :intransitive | :state or verb.is_promise { continue }
    for phrase in entry.phrases.split(',') {
      for form in vocabulary.inflections(phrase) {
        lead = if form.cut(' ').0.ends_with("ing") { "Felix is" } else { "Felix" }
        line = "{lead} {form} the cook"
        expect (line, answer(line).starts_with("refused")) == (line, true)
      }
    }
  }
}

test "what a stranger is seen or known to do is refused" {
  for stranger in ["the cook", "his old dog", "a guard"] {
    for (lead, events) in [
      ("sees", "die,drown,flee,dead,dying,fall ill"),
      ("watches", "die,escape"),
      ("lets", "die,escape"),
      ("makes", "rich,king"),
      ("learns that", "is dead,died,has fled,is rich"),
      ("knows", "is dead,died"),
    ] {
      for event in events.split(',') {
        line = "Felix {lead} {stranger} {event}"
        expect (line, answer(line)) == (line, "refused: no_one_named")
      }
    }
  }

  expect gist("Felix learns that the plague killed Ada") == "ada dead"
  expect gist("Felix makes a great fortune") == "felix rich"
}

test "a title is someone's only if they are or become it" {
  for title in ["the king", "the new queen", "a beggar", "a hero", "the traitor", "a prisoner"] {
    for lead in ["meets", "visited", "bows to", "dines with"] {
      expect (lead, title, answer("Felix {lead} {title}")) == (lead, title, "refused: no_event")
    }

    for lead in ["becomes", "ends up", "is named", "remains", "proves", "turns into"] {
      expect (lead, answer("Felix {lead} {title}")) == (lead, gist("Felix is {title}"))
    }
  }
}

test "a stranger's fate isn't given to the cast" {
  for line in [
    "Felix is murdering the cook",
    "Felix drowns the cat",
    "Felix sees the cook die",
    "Felix learns that the cook is dead",
    "Felix meets the king",
  ] {
    expect (line, game_after([line]) == game_after([])) == (line, true)
  }
}
