import ./cast { Character, couple }
import ./game { Game }
import ./gists { reading_of }
import ./playing { Move, account, expect_same_play }
import ./plot { Plot }
import ./reading { read_line }
import ./wishes { deal }

// Lines with a place for a name, which is X.
const places: List<Text> = [
  "X dies,X banishes Bruno,Bruno kills X,Bruno is killed by X,Bruno has X killed,X is not ill",
  "Ada loves X,X falls in love with Ada,X and Ada marry,The wedding of Ada and X is off",
  "Bruno steals X's fortune,Bruno takes X’s crown,X's dog dies,Bruno is X's prisoner",
  "Bruno orders the death of X,X's death is prevented,Ada stops X from killing Bruno",
  "Ada accuses X,Ada accuses X of killing Bruno,X is suspected,X confesses,X did it",
  "Ada blames X for the murder,Ada clears X of killing Bruno,X pleads not guilty,X lied",
  "X says Ada is ill,Ada says X is ill,Ada tells X Bruno is ill,Ada tells Bruno X is ill",
  "Word is X is dead,Word is X and Ada marry,The trouble is X is dead,It seems X is dead",
  "It was X who killed Bruno,It must be X who killed Bruno,The murderer is X,X is Ada's prisoner",
  "It turns out X is dead,X turns out to be rich,Ada finds out X is dead,Ada casts out X",
  "Bruno makes X rich,Bruno crowns X,Bruno crowned X,Bruno is crowning X,Bruno makes X king",
  "Bruno found X dead,Bruno gets X arrested,Bruno proves X did it,Bruno is killing X",
  "Bruno has met X,Bruno is as tall as X,Bruno flees as X weeps,Bruno is ill and made X angry",
  "Bruno is ill and so is X,Dead is X,Is X dead,After the wedding X dies,Ada tells the cook X is ill",
  "Ada weeps as X and Bruno die,It is declared X is dead,Bruno proves X and Ada did it",
  "Everyone but X dies,Bruno kills Ada and X,X robs Ada and flees,X robs Ada and he flees",
  "X is the king,X becomes the queen,Today X dies,Bruno kills X the next day,Long live X",
  `Ada cries "X is dead",Ada cries 'X is dead',"Ada is ill" says X,X: "Ada is ill",Ada kills "X"`,
].join(",")
  .split(',')
  .map(place => copy place)

test "a title is read as the name of whoever has it, wherever that can stand" {
  who = each(Character.all)
  (title, other) = if who.gender == :man { ("king", Character.ada) } else { ("queen", :oswald) }
  court = each(Court { monarch: who }, Court { monarch: other, consort: who })
  for place in places {
    for words in ["the {title}", "THE  {title.upper_ascii()}"] {
      line = place.replace("X", words)
      expect (line, reading_of(line, court)) == (line, reading_of(place.replace("X", who.title)))
    }
  }
}

test "a title that fits nobody is read as any stranger is" {
  court = each(Court {}, Court { monarch: :viola }, Court { monarch: :viola, consort: :ada })
  for place in places {
    line = place.replace("X", "the king")
    expect (line, reading_of(line, court)) == (line, reading_of(place.replace("X", "the butler")))
  }
}

const royal_pair = Court { monarch: :felix, consort: :viola }

test "a title that's said of someone still crowns them" {
  court = each(Court {}, royal_pair)
  for lead in [
    "Bruno is,Bruno's,Bruno is now,Bruno is at last,Bruno has been,Bruno alone is,Bruno is today",
    "Bruno becomes,Bruno has finally become,Bruno ends up,Bruno remains,Bruno proves",
    "Bruno turns into,Bruno turns out,Bruno turns out to be,It turns out Bruno is,Bruno rules as",
    "Bruno is named,Bruno was made,Bruno gets elected,Bruno is hailed as,Bruno is pardoned and made",
    "Ada makes Bruno,Ada names the captain,Bruno makes himself,Ada proclaims Duke Oswald",
    "Bruno is not,Bruno is no longer,Bruno will be,Bruno wants to be,Bruno claims to be,Bruno seems",
    "Bruno kills Ada and is,Ada stops Bruno from becoming,Ada says Bruno is,Ada loves Bruno who is",
    "Ada is the queen and Bruno",
  ].join(",").split(',') {
    for title in ["the king", "the queen", "king"] {
      line = "{lead} {title}"
      expect (line, with_names(line, court).line) == (line, line)
      expect read_line(line, court).developments.last() is some(told)
        and told.outcomes is [outcome]
        and outcome.matter is :fate(:crowned, :bruno | :oswald)
    }
  }

  for line in [
    "The king is Bruno",
    "Bruno is, it turns out, the king",
    "Bruno is the king of Spain",
  ] {
    expect (line, reading_of(line, court)) == (line, reading_of("Bruno takes the throne"))
  }
}

test "other kings and queens are left as they are" {
  for line in [
    "The old king dies",
    "Ada meets the new queen",
    "A king dies",
    "Ada is the kingpin",
  ] {
    expect with_names(line, royal_pair).line == line
  }
}

test "the king and queen may share an article" {
  expect reading_of("Bruno kills the king and queen", royal_pair)
    == reading_of("Bruno kills Felix and Viola")
  expect reading_of("Bruno kills the king and queen", Court { monarch: :felix })
    == reading_of("Bruno kills Felix and the cook")
}

test "a title adds nothing to a name, once anyone has been on the throne" {
  who = each(Character.all)
  other = if who == :ada { Character.viola } else { :ada }
  court = each(
    Court { monarch: who },
    Court { monarch: other, consort: who },
    Court { monarch: other },
    Court {},
  )
  for place in places {
    for title in ["King", "queen", "KING "] {
      line = place.replace("X", "{title} {who.title}")
      expect (line, reading_of(line, court))
        == (line, reading_of(place.replace("X", who.title), court))
    }
  }
}

test "a title doesn't go with a name that only happens to follow it" {
  for (line, named) in [
    ("Ada tells the king Bruno is dead", "Ada tells felix Bruno is dead"),
    ("Ada tells the king Bruno and Oswald are dead", "Ada tells felix Bruno and Oswald are dead"),
    ("Ada gives the queen Bruno's fortune", "Ada gives viola Bruno's fortune"),
    ("Ada tells the old king Bruno is dead", "Ada tells the old king Bruno is dead"),
    ("When Bruno becomes king Ada flees", "When Bruno becomes king Ada flees"),
    ("Bruno is king, Ada is ill", "Bruno is king, Ada is ill"),
    (`Ada tells the king "Bruno, alas, is dead"`, `Ada tells felix "Bruno, alas, is dead"`),
    ("The King Felix dies", "Felix dies"),
    ("Bruno stabs the king Felix again", "Bruno stabs Felix again"),
    ("Bruno kills the king Felix today", "Bruno kills Felix today"),
    ("Bruno kills the king and Queen Viola", "Bruno kills felix and Viola"),
  ] {
    expect with_names(line, royal_pair).line == named
  }
}

test "a title after a description or an `is` still only names" {
  for place in [
    "Now the new X is ill",
    "Ada knows the old X is ill",
    "At dawn the new X loves Ada",
    "Behind Bruno is X herself",
    "Behind Bruno is X dressed in black",
    "The former X is banished",
  ] {
    for name in ["Viola", "Maid Ada"] {
      line = place.replace("X", "Queen {name}")
      expect (line, reading_of(line, royal_pair)) == (line, reading_of(place.replace("X", name)))
    }
  }
}

test "a title that doesn't go with the name after it crowns nobody" {
  for line in ["When Bruno becomes king Ada is ill", `Queen "Ada" is ill`, "Queen-Ada is ill"] {
    expect (line, reading_of(line, royal_pair)) == (line, reading_of("Ada is ill"))
  }
}

test "the king is whoever is on the throne when the line begins, even if he's dead" {
  expect_same_play([
    ("Felix takes the throne", "Felix takes the throne"),
    ("The king banishes Bruno", "Felix banishes Bruno"),
    ("The king says Ada is ill", "Felix says Ada is ill"),
    ("Bruno kills the king", "Bruno kills Felix"),
    ("why the king", "why Felix"),
    ("The king is alive after all", "Felix is alive after all"),
    ("Bruno takes the throne and banishes the king", "Bruno takes the throne and banishes Felix"),
    ("Oswald is the king", "Oswald takes the throne"),
    ("Felix may take the throne", "Felix may take the throne"),
    ("The king is ill", "Oswald is ill"),
  ])
}

test "a title comes by marriage too, and goes with it" {
  expect_same_play([
    ("Ada takes the throne", "Ada takes the throne"),
    ("Bruno marries the queen", "Bruno marries Ada"),
    ("Oswald steals the king's fortune", "Oswald steals Bruno's fortune"),
    ("Rumor has it that the queen is ill", "Rumor has it that Ada is ill"),
    ("The king dies", "Bruno dies"),
    ("The queen stabs Oswald and honors the king", "Ada stabs Oswald and honors Bruno"),
    ("The queen divorces the king", "Ada divorces Bruno"),
    ("The king is alive", "The cook is alive"),
    ("Felix takes the throne", "Felix takes the throne"),
    ("Oswald marries the king", "Oswald marries Felix"),
    ("Viola stabs the king", "Viola stabs Felix"),
    ("The queen dies", "The cook dies"),
  ])
}

test "with no king, he's a stranger" {
  expect account([
    "Bruno kills the king",
    "The king says Ada is ill",
    "Viola takes the throne",
    "The king banishes Bruno",
  ])
    == [
      "[To whom? It has to happen to Viola, Felix, Bruno, Ada or Oswald.] -/-",
      "[Rumor has it that Ada may be ill.] hope/-",
      "[Viola is on the throne.] gladness/sorrow",
      "[Bruno is in exile.] -/gloating",
    ]
}

// The line with a title for the monarch, and for a spouse of the other gender. It goes by the facts
// alone, so that it shares no mistake with court.stet.
fn with_titles(line: Str, plot: Plot) -> Text {
  monarch = Character.all.first_where(who => plot.facts.has(:fate(:crowned, who))) else return line
  var titled = copy line
  for who in Character.all {
    is_consort = couple(who, monarch) is some(pair) and plot.facts.has(:marriage(pair))
    if who == monarch or (is_consort and who.gender != monarch.gender) {
      titled = titled.replace(who.name, if who.gender == :man { "the king" } else { "the queen" })
    }
  }

  titled
}

test "in any play, the king and the queen do just what their names would" (
  seed: u8,
  first: Character,
  second: Character,
  moves: List<Move>,
) {
  var game = Game(deal(seed))
  _ = game.respond("{first} takes the throne")
  _ = game.respond("{first} marries {second}")
  for move in moves {
    var titled = copy game
    line = with_titles(move.line(), game.performance.play.plot)
    expect (line, titled.respond(line)) == (line, game.respond(move.line()))
    expect titled == game
  }
}

// The line with the title before the name of each of these people.
fn titled_line(line: Str, title: Str, people: [Character]) -> Text {
  var titled = copy line
  for who in people { titled = titled.replace(who.name, "{title} {who.name}") }
  titled
}

test "once anyone has been on the throne, a title before a name only names, in any play" (
  seed: u8,
  first: Character,
  spouse: Character?,
  stays: Bool,
  moves: List<Move>,
) {
  var game = Game(deal(seed))
  _ = game.respond("{first} takes the throne")
  if spouse is some(who) { _ = game.respond("{first} marries {who}") }
  if not stays { _ = game.respond("{first} abdicates") }
  for move in moves {
    before = copy game
    said = game.respond(move.line())
    groups: List<List<Character>> = [[move.one], [move.other], Character.all[..]]
    for people in groups {
      for title in ["King", "Queen"] {
        var titled = copy before
        line = titled_line(move.line(), title, people)
        expect (line, titled.respond(line)) == (line, said)
        expect titled == game
      }
    }
  }
}
