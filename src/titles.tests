import ./cast { Character }
import ./gists { reading_of }
import ./reading { Reading, read_line }

// Lines with a place for a name, which is X.
const places: List<Text> = [
  "X dies,X banishes Bruno,Bruno kills X,Bruno is killed by X,Bruno has X killed,X is not ill",
  "Ada loves X,X falls in love with Ada,X and Ada marry,The wedding of Ada and X is off",
  "Bruno steals X's fortune,Bruno takes X’s crown,X's dog dies,Bruno is X's prisoner",
  "Bruno orders the death of X,X's death is prevented,Ada stops X from killing Bruno",
  "Ada accuses X,Ada accuses X of killing Bruno,X is suspected,X confesses,X did it",
  "Ada blames X for the murder,Ada clears X of killing Bruno,X pleads not guilty,X lied",
  "X says Ada is ill,Ada says X is ill,Ada tells X Bruno is ill,Ada tells Bruno X is ill",
  "Word is X is dead,Word is X and Ada marry,The trouble is X is dead,It seems X is dead",
  "It was X who killed Bruno,It must be X who killed Bruno,The murderer is X,X is Ada's prisoner",
  "It turns out X is dead,X turns out to be rich,Ada finds out X is dead,Ada casts out X",
  "Bruno makes X rich,Bruno crowns X,Bruno crowned X,Bruno is crowning X,Bruno makes X king",
  "Bruno found X dead,Bruno gets X arrested,Bruno proves X did it,Bruno is killing X",
  "Bruno has met X,Bruno is as tall as X,Bruno flees as X weeps,Bruno is ill and made X angry",
  "Bruno is ill and so is X,Dead is X,Is X dead,After the wedding X dies,Ada tells the cook X is ill",
  "Ada weeps as X and Bruno die,It is declared X is dead,Bruno proves X and Ada did it",
  "Everyone but X dies,Bruno kills Ada and X,X robs Ada and flees,X robs Ada and he flees",
  "X is the king,X becomes the queen,Today X dies,Bruno kills X the next day,Long live X",
  `Ada cries "X is dead",Ada cries 'X is dead',"Ada is ill" says X,X: "Ada is ill",Ada kills "X"`,
].join(",")
  .split(',')
  .map(place => copy place)

test "a title is read as the name of whoever has it, wherever that can stand" {
  who = each(Character.all)
  (title, other) = if who.gender == :man { ("king", Character.ada) } else { ("queen", :oswald) }
  court = each(Court { monarch: who }, Court { monarch: other, consort: who })
  for place in places {
    for words in ["the {title}", "THE  {title.upper_ascii()}"] {
      line = place.replace("X", words)
      expect (line, reading_of(line, court)) == (line, reading_of(place.replace("X", who.title)))
    }
  }
}

test "a title that fits nobody is read as any stranger is" {
  court = each(Court {}, Court { monarch: :viola }, Court { monarch: :viola, consort: :ada })
  for place in places {
    line = place.replace("X", "the king")
    expect (line, reading_of(line, court)) == (line, reading_of(place.replace("X", "the butler")))
  }
}

const royal_pair = Court { monarch: :felix, consort: :viola }

test "a title that's said of someone still crowns them" {
  court = each(Court {}, royal_pair)
  for lead in [
    "Bruno is,Bruno's,Bruno is now,Bruno is at last,Bruno has been,Bruno alone is,Bruno is today",
    "Bruno becomes,Bruno has finally become,Bruno ends up,Bruno remains,Bruno proves",
    "Bruno turns into,Bruno turns out,Bruno turns out to be,It turns out Bruno is,Bruno rules as",
    "Bruno is named,Bruno was made,Bruno gets elected,Bruno is hailed as,Bruno is pardoned and made",
    "Ada makes Bruno,Ada names the captain,Bruno makes himself,Ada proclaims Duke Oswald",
    "Bruno is not,Bruno is no longer,Bruno will be,Bruno wants to be,Bruno claims to be,Bruno seems",
    "Bruno kills Ada and is,Ada stops Bruno from becoming,Ada says Bruno is,Ada loves Bruno who is",
    "Ada is the queen and Bruno",
  ].join(",").split(',') {
    for title in ["the king", "the queen", "king"] {
      line = "{lead} {title}"
      expect (line, with_names(line, court).line) == (line, line)
      expect read_line(line, court).developments.last() is some(told)
        and told.outcomes is [outcome]
        and outcome.matter is :fate(:crowned, :bruno | :oswald)
    }
  }

  for line in [
    "The king is Bruno",
    "Bruno is, it turns out, the king",
    "Bruno is the king of Spain",
  ] {
    expect (line, reading_of(line, court)) == (line, reading_of("Bruno takes the throne"))
  }
}

test "other kings and queens are left as they are" {
  for line in [
    "The old king dies",
    "Ada meets the new queen",
    "A king dies",
    "Ada is the kingpin",
  ] {
    expect with_names(line, royal_pair).line == line
  }
}

test "the king and queen may share an article" {
  expect reading_of("Bruno kills the king and queen", royal_pair)
    == reading_of("Bruno kills Felix and Viola")
  expect reading_of("Bruno kills the king and queen", Court { monarch: :felix })
    == reading_of("Bruno kills Felix and the cook")
}

test "a title adds nothing to a name, once anyone has been on the throne" {
  who = each(Character.all)
  other = if who == :ada { Character.viola } else { :ada }
  court = each(
    Court { monarch: who },
    Court { monarch: other, consort: who },
    Court { monarch: other },
    Court {},
  )
  for place in places {
    for title in ["King", "queen", "KING "] {
      line = place.replace("X", "{title} {who.title}")
      expect (line, reading_of(line, court))
        == (line, reading_of(place.replace("X", who.title), court))
    }
  }
}

test "a title doesn't go with a name that only happens to follow it" {
  for (line, named) in [
    ("Ada tells the king Bruno is dead", "Ada tells felix Bruno is dead"),
    ("Ada tells the king Bruno and Oswald are dead", "Ada tells felix Bruno and Oswald are dead"),
    ("Ada gives the queen Bruno's fortune", "Ada gives viola Bruno's fortune"),
    ("Ada tells the old king Bruno is dead", "Ada tells the old king Bruno is dead"),
    ("When Bruno becomes king Ada flees", "When Bruno becomes king Ada flees"),
    ("Bruno is king, Ada is ill", "Bruno is king, Ada is ill"),
    (`Ada tells the king "Bruno, alas, is dead"`, `Ada tells felix "Bruno, alas, is dead"`),
    ("The King Felix dies", "Felix dies"),
    ("Bruno stabs the king Felix again", "Bruno stabs Felix again"),
    ("Bruno kills the king Felix today", "Bruno kills Felix today"),
    ("Bruno kills the king and Queen Viola", "Bruno kills felix and Viola"),
  ] {
    expect with_names(line, royal_pair).line == named
  }
}

test "until then, a title crowns as if the line began by saying so" {
  for place in [
    "X",
    "X banishes Bruno",
    "Bruno honors X",
    "Bruno doesn't kill X",
    "Ada marries X",
    "X confesses",
    "Bruno saves X's fortune",
    "Ada takes X's crown",
    "Everyone but X dies",
    "X kills the cook",
    "Before he returns, X robs Ada",
    "Ada stops Bruno from killing X",
    "It's true. X is rich",
    "Ada may be ill but X is rich",
    "X is rich. Ada is ill, says Bruno",
    "X is rich and Bruno says he isn't rich",
    "Ada accuses Bruno of insulting Oswald. X is rich",
    "X is rich and Ada accuses him",
    "X is cleared of killing Ada",
    "X robs the queen",
    `X is "rich"`,

    // These take part in the talk, and aren't inside it.
    "X says Ada is ill",
    "X says Ada is ill and weeps",
    "Ada is ill, says X",
    `X cries "Ada is ill"`,
    `"Ada is ill!" X says.`,
    "X hears that Ada is ill",
    "Ada tells X that Bruno is ill",
    "Ada hears from X that Bruno is ill",
    "X accuses Ada",
    "X blames Ada for killing Bruno",
    "X denies killing Ada",
    "X plans to kill Ada",
    "X hopes Ada dies",
    "X plots the death of Ada",
    "X hires Bruno to kill Ada",
    "X proposes to Ada",
    "X wants revenge and kills Ada",
    "X plans to hide. Ada dies",
    "X stops Bruno from taking the throne",
  ] {
    for title in ["King", "QUEEN"] {
      line = place.replace("X", "{title} Felix")
      plain = "Felix takes the throne. {place.replace("X", "Felix")}"
      expect (line, reading_of(line)) == (line, reading_of(plain))
    }
  }
}

test "the crown is a fact even if the line opens with a source" {
  expect reading_of("According to King Felix, Ada is ill")
    == reading_of("Felix takes the throne. Felix says Ada is ill")
}

test "a title inside talk only names" {
  for place in [
    "Rumor has it that X is ill",
    "Ada says X is ill",
    "Ada says Bruno is ill and X is rich",
    "X is ill, says Ada",
    "X is ill says Ada",
    "X is ill. Or so they say.",
    "X, they say, is ill",
    `"X is ill," says Ada`,
    `Ada cries "X says Bruno is ill"`,
    "Ada says X says Bruno is ill",
    "X says Ada is ill, says Bruno",
    "Ada says Bruno took X's crown",
    "X is said to be dead",
    "If X dies, Ada is rich",
    "X may die",
    "X won't die",
    "X will kill Ada",
    "X is dying",
    "X is ill, Viola hopes",
    "Bruno plans to kill X",
    "Bruno plans to visit X",
    "Bruno challenges X",
    "Bruno plans to rob Ada and kill X",
    "X's death is planned",
    "Ada accuses X",
    "X is suspected",
    "Ada accuses X of killing Bruno",
    "X is blamed for the murder",
    "Ada stops X from being crowned",
  ] {
    line = place.replace("X", "King Felix")
    expect (line, reading_of(line)) == (line, reading_of(place.replace("X", "Felix")))
  }
}

test "a title never crowns someone who has a misfortune in the line" {
  for place in [
    "Bruno kills X",
    "Bruno steals X's fortune",
    "Before he flees, X robs Ada",
    "It's true. X dies",
    "Ada may be ill but X dies",
    "X dies. Ada is ill, says Bruno",
    "X dies and Bruno says he lives",
    "Ada accuses X of cowardice",
    `X is "ill"`,
    "X is rich. Ada says he is ill",
    "X plans to flee",
  ] {
    line = place.replace("X", "King Felix")
    expect (line, reading_of(line)) == (line, reading_of(place.replace("X", "Felix")))
  }
}

test "a title after a description or an `is` still only names" {
  for place in [
    "Now the new X is ill",
    "Ada knows the old X is ill",
    "At dawn the new X loves Ada",
    "Behind Bruno is X herself",
    "Behind Bruno is X dressed in black",
    "The former X is banished",
  ] {
    for name in ["Viola", "Maid Ada"] {
      line = place.replace("X", "Queen {name}")
      expect (line, reading_of(line, royal_pair)) == (line, reading_of(place.replace("X", name)))
    }
  }
}

test "a title that doesn't go with the name after it crowns nobody" {
  for line in ["When Bruno becomes king Ada is ill", `Queen "Ada" is ill`, "Queen-Ada is ill"] {
    expect (line, reading_of(line, royal_pair)) == (line, reading_of("Ada is ill"))
  }
}

test "of several titles, only one crowns" {
  expect reading_of("King Felix marries Queen Viola")
    == reading_of("Felix takes the throne. Felix marries Viola")
  expect reading_of("King Felix marries Queen Viola, and King Felix dies")
    == reading_of("Viola takes the throne. Felix marries Viola, and Felix dies")
  expect reading_of("King Felix says Queen Viola is ill")
    == reading_of("Felix takes the throne. Felix says Viola is ill")
}
