// A plan or a threat is a rumor.
import ./fixtures { intents }
import ./gists { answer, gist }
import ./playing { account }

// Each deed of Oswald's, and its gist.
const deeds: List<(Text, Text)> = [
  ("kill Felix", "felix dead by oswald"),
  ("jail the poet", "felix jailed by oswald"),
  ("throw Felix in prison", "felix jailed"),
  ("have Felix drowned", "felix dead"),
  ("make Ada queen", "ada crowned"),
  ("marry Viola", "viola weds oswald"),
  ("seize the throne", "oswald crowned"),
  ("become king", "oswald crowned"),
  ("be king", "oswald crowned"),
  ("flee", "oswald banished"),
  ("live", "not oswald dead"),
  ("free Ada", "not ada jailed"),
]

test "a deed after `to` is a plan, whatever leads up to it" {
  for lead in intents.split(',') {
    for (deed, plain) in deeds {
      line = "Oswald {lead} to {deed}"
      expect (line, gist(line)) == (line, "rumor: {plain}")
    }
  }
}

test "what's managed is a fact, and what's failed at or refused is denied" {
  for lead in ["manage", "manages", "managed", "is managing"] {
    for (deed, plain) in deeds { expect gist("Oswald {lead} to {deed}") == plain }
  }

  for lead in "fail,fails,failed,is failing,refuse,refuses,refused,is refusing".split(',') {
    for (deed, _) in deeds {
      expect gist("Oswald {lead} to {deed}") == gist("Oswald does not {deed}")
    }
  }
}

test "a place or a result is no deed" {
  expect gist("Ada goes to prison") == "ada jailed"
  expect gist("Ada goes to jail") == "ada jailed"
  expect gist("Ada is sent to the royal dungeon") == "ada jailed"
  expect gist("Felix returns to life") == "not felix dead"
  expect gist("Felix starves to death") == "felix dead"
  expect gist("Felix falls to his untimely death") == "felix dead"
  expect gist("Felix ascends to the throne") == "felix crowned"
  expect gist("Felix goes to bed with a fever") == "felix sick"
  expect gist("Felix goes to Venice and dies") == "felix dead"
  expect gist("On the way to Venice Felix dies") == "felix dead"
  expect gist("The voyage to Venice kills Felix") == "felix dead"
  expect gist("Viola and Felix go to Venice and marry") == "viola weds felix"
  expect gist("Viola is married to Felix") == "viola weds felix"
}

test "a plan takes in all its deeds, and nothing else" {
  expect gist("Oswald plans to hide and kill Felix") == "rumor: felix dead by oswald"
  expect gist("Oswald schemes to find Viola and kiss her") == "rumor: oswald loves viola"
  expect gist("Oswald vows to kill Felix and make Ada queen")
    == "rumor: felix dead by oswald; rumor: ada crowned"
  expect gist("Oswald schemes to kill Felix, then seize the throne")
    == "rumor: felix dead by oswald; rumor: oswald crowned"
  expect gist("Oswald schemes to have Felix killed and get Ada arrested")
    == "rumor: felix dead; rumor: ada jailed"
  expect gist("Bruno kills Felix and schemes to marry Viola")
    == "felix dead by bruno; rumor: viola weds bruno"
  expect gist("A wedding is planned for Viola and Felix") == "rumor: viola weds felix"
  expect gist("Viola and Felix marry tomorrow") == "rumor: viola weds felix"
  expect gist("Oswald plans to flee and is arrested") == "rumor: oswald banished; oswald jailed"
  expect gist("Oswald plans to hide. Viola and Felix meet and marry") == "viola weds felix"
  expect gist("Felix tries the wine and dies") == "felix dead"
  expect gist("Bruno kills Felix to marry Viola") == "felix dead by bruno"
  expect gist("Bruno kills Felix as planned") == "felix dead by bruno"
}

test "a plan takes in each thing that it lists" {
  for (line, last) in [
    ("Bruno plots Ada's ruin and Felix's death", "felix dead"),
    ("Bruno plots Ada's ruin, Viola's death and Felix's exile", "felix banished"),
    ("Bruno threatens Ada with ruin and Felix with death", "felix dead"),
    ("Bruno wants Ada dead and Felix in prison", "felix jailed"),
    ("Bruno threatens to kill Ada and Felix with poison", "ada dead, felix dead by bruno"),
    ("Bruno makes threats of killing Felix", "felix dead by bruno"),
    ("Bruno must kill Felix", "felix dead by bruno"),
    ("Bruno is gonna kill Felix", "felix dead by bruno"),
  ] {
    told = answer(line).split(';').map(one => one.trim())
    expect (line, told.all(one => one.starts_with("rumor: "))) == (line, true)
    expect told.last() == "rumor: {last}"
  }
}

test "a plan raises a fear that can be lifted" {
  expect account([
    "Felix and Viola plan to elope",
    "That was a lie",
    "Oswald is plotting to kill Felix",
    "Bruno and Ada threatened to rob Viola",
  ])
    == [
      "[Rumor has it that Viola may be married to Felix.] fear/hope",
      "[Viola is not married to Felix.] relief/disappointment",
      "[Rumor has it that Felix may be dead.] -/fear",
      "[Rumor has it that Viola may be ruined.] fear/-",
    ]
}

test "a deed after `to` is a plan, unless it's managed or failed at" {
  expect account([
    "Oswald hires Bruno to kill Felix",
    "Oswald fails to kill Felix",
    "Felix schemes to seize the throne",
    "Bruno manages to rob Viola",
    "Ada goes to prison",
    "Bruno stabs Oswald to death",
  ])
    == [
      "[Rumor has it that Felix may be dead.] -/fear",
      "[Felix is alive.] -/relief",
      "[Rumor has it that Felix may be on the throne.] -/hope",
      "[Viola is ruined. Bruno is guilty of wronging Viola.] pity+anger/-",
      "[Ada is in prison.] gloating/-",
      "[Oswald is dead. Bruno is guilty of wronging Oswald.] pity+anger/pity+anger",
    ]
}
