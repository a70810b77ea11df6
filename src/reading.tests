import ./gists { Casting, Deed, Frame, answer, gist, line_and_gist }
import ./wording { present }

test "events, in the active and the passive" {
  expect gist("Felix dies") == "felix dead"
  expect gist("At midnight, Bruno brutally murders the poet in the garden!")
    == "felix dead by bruno"
  expect gist("Felix is killed by Bruno") == "felix dead by bruno"
  expect gist("Felix was arrested") == "felix jailed"
  expect gist("Felix drowns") == "felix dead"
  expect gist("Ada drowns Felix") == "felix dead by ada"
  expect gist("The plague kills Felix") == "felix dead"
  expect gist("Felix falls ill") == "felix sick"
  expect gist("Bruno stabs Felix to death") == "felix dead by bruno"
  expect gist("Oswald throws Felix in prison") == "felix jailed by oswald"
  expect gist("Oswald has Felix killed") == "felix dead by oswald"
  expect gist("Viola learns that Felix is in prison") == "felix jailed"
  expect gist("Bruno steals Felix's money") == "felix ruined by bruno"
  expect gist("Bruno steals the crown") == "bruno crowned"
  expect gist("Ada gives Bruno the crown") == "bruno crowned"
  expect gist("Viola inherits a fortune") == "viola rich"
  expect gist("Felix wins the duel") == "felix honored"
  expect gist("Felix dies in a duel") == "felix dead"
  expect gist("Felix escapes from prison") == "not felix jailed"
}

test "a setting or a motive isn't taken for the event" {
  expect gist("In a duel Bruno kills Felix") == "felix dead by bruno"
  expect gist("After the wedding, Ada dies") == "ada dead"
  expect gist("At the funeral, Viola falls in love with Bruno") == "viola loves bruno"
  expect gist("Oswald is in prison for killing Felix") == "oswald jailed"
  expect gist("Ada takes Oswald's crown") == "ada crowned"
  expect gist("Oswald loses all his gold") == "oswald ruined"
  expect gist("Viola fears that Felix is dead") == "viola: felix dead"
}

test "love and marriage" {
  expect gist("Viola falls in love with Felix") == "viola loves felix"
  expect gist("Felix is loved by Viola") == "viola loves felix"
  expect gist("Viola and Felix are in love") == "viola loves felix, felix loves viola"
  expect gist("Felix marries Viola") == "viola weds felix"
  expect gist("Felix and Viola get married") == "viola weds felix"
  expect gist("Felix proposes to Viola") == "rumor: viola weds felix"
  expect gist("Viola jilts Felix") == "not viola weds felix, not viola loves felix"
}

test "reversals" {
  expect gist("No, Felix is alive after all!") == "not felix dead"
  expect gist("Felix isn't dead") == "not felix dead"
  expect gist("Felix won't die") == "not felix dead"
  expect gist("Felix does not survive") == "felix dead"
  expect gist("Felix's death was a hoax") == "not felix dead"
  expect gist("The rumor that Felix died is false") == "not felix dead"
  expect gist("The rumor that Felix died is true") == "felix dead"
  expect gist("The wedding of Viola and Felix is called off") == "not viola weds felix"
  expect gist("Viola no longer loves Felix") == "not viola loves felix"
  expect gist("Bruno did not kill Felix") == "not felix dead by bruno"
  expect gist("Ada saves Felix")
    == "not felix dead, not felix jailed, not felix sick, not felix wounded"
  expect gist("Bruno is innocent")
    == "not bruno wrongs viola, not bruno wrongs felix, not bruno wrongs ada, not bruno wrongs oswald"
}

test "`out` reverses nothing that isn't left behind" {
  for frame in [
    "Out of X Bruno Y",
    "Out of X, Bruno Y",
    "Bruno out of X Y",
    "Bruno Y out of X",
    "Out in the garden Bruno Y",
    "Bruno Y out in the garden",
    "Bruno Y out",
  ] {
    for motive in ["jealousy", "sheer spite", "fear", "shame", "love", "nowhere", "the blue"] {
      for deed in ["kills Felix", "kills Felix and Ada", "frees Ada", "marries Viola", "dies"] {
        line = frame.replace("X", motive).replace("Y", deed)
        expect (line, answer(line)) == (line, answer("Bruno {deed}"))
      }
    }
  }

  expect gist("Felix is stabbed and bleeds out") == "felix wounded; felix wounded"
  expect gist("Out of grief Viola falls ill") == "viola sick"
  expect gist("Out of love Viola falls ill") == "viola sick"
  expect gist("Felix falls out of the window to his death") == "felix dead"
  expect gist("Felix comes out of the war rich") == "felix rich"
  expect gist("Out of money Felix robs Viola") == "viola ruined by felix"
  expect gist("Viola, out of love for Felix, dies") == "viola loves felix; viola dead"
}

test "`out of` reverses what's left behind or lost" {
  for place in ["prison", "jail", "the dungeon", "the cold dark dungeon", "Oswald's prison"] {
    expect (place, gist("Felix gets out of {place}")) == (place, "not felix jailed")
  }

  expect gist("Felix comes out of exile") == "not felix banished"
  expect gist("Viola falls out of love with Felix") == "not viola loves felix"
  expect gist("Viola runs out of money") == "not viola rich"
  expect gist("Viola and Felix back out of the wedding") == "not viola weds felix"
  expect gist("Ada talks Bruno out of killing Felix") == "not felix dead by bruno"
  expect gist("Felix isn't out of prison") == "felix jailed"
  expect read_line("Felix won't get out of prison") == read_line("Felix won't escape")
  expect read_line("Ada talks Felix out of proposing to Viola").developments
    is [Development { is_denied_plan: true, .. }]
  expect gist("Felix is cast out") == "felix banished"
  expect gist("Felix breaks out") == "not felix jailed"
  expect gist("Felix breaks out of prison") == "not felix jailed"
}

test "a setting changes no deed, even if it sounds like a verdict or a culprit" {
  parts = Casting { a: :oswald, b: :felix, c: :ada }
  setting = each(
    "by mistake",
    "by the river",
    "in a false beard",
    "under false pretenses",
    "with true courage",
    "while lying on the sofa",
  )
  for deed in Deed.all {
    for frame in [Frame.bare, :gossip, :will] {
      (line, meaning) = line_and_gist(frame, [deed], "", parts) else continue
      expect (line, answer("{line} {setting}")) == (line, meaning)
    }
  }
}

test "what the game prints in brackets can be typed back" (outcome: Outcome) {
  if outcome.matter is :love(one, other) | :wrong(one, other) and one == other { return }
  expect read_line(present(outcome)).developments is [told]
    and told.source == :stage
    and told.outcomes.has(outcome)
}

test "whoever is left in some state is put in it, and isn't jilted" {
  for leaves in ["leaves", "left", "has left"] {
    for state in ["ruined", "penniless", "dead", "wounded", "disgraced", "rich", "a fortune"] {
      line = "Bruno {leaves} Felix {state}"
      expect (line, answer(line)) == (line, gist("Bruno makes Felix {state}"))
    }

    for sequel in ["", " for Ada", " at the altar"] {
      expect gist("Bruno {leaves} Viola{sequel}") == gist("Bruno jilts Viola")
    }
  }
}
