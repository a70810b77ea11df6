import ./gists { answer, gist }
import ./playing { account }
import ./reading { Confusion }

// What may stand in "the X of Felix", and what then befalls him.
const harm_nouns: List<(Text, Text)> = [
  ("death,tragic death,murder,killing,poisoning,drowning,funeral,execution,assassination", "dead"),
  ("arrest,capture,kidnapping,imprisonment", "jailed"),
  ("exile,banishment", "banished"),
  ("ruin,robbing,robbery", "ruined"),
  ("illness", "sick"),
  ("stabbing,cold-blooded stabbing,cruel beating,wounds", "wounded"),
  ("betrayal,blackmail", "betrayed"),
  ("disgrace,shame", "disgraced"),
]

test "an event that's told as a noun is blamed only on whoever is said to bring it about" {
  (frame, culprit) = each(
    ("Viola mourns X", ""),
    ("Viola has witnessed X", ""),
    ("Viola celebrates X", ""),
    ("A fever causes X", ""),
    ("Viola and Ada weep over X", ""),
    ("Viola is shocked by X", ""),
    ("Viola learns the cause of X", ""),
    ("Viola makes light of X", ""),
    ("Viola orders wine at X", ""),
    ("Viola mourns X by the river", ""),
    ("Viola doesn't mourn X", ""),
    ("Nobody weeps over X", ""),
    ("X is mourned by Viola", ""),
    ("Viola mourns X by Bruno", " by bruno"),
    ("X was ordered by Bruno", " by bruno"),
    ("Bruno causes X", " by bruno"),
    ("Bruno is the cause of X", " by bruno"),
    ("Bruno has committed X", " by bruno"),
    ("Bruno carried out X", " by bruno"),
    ("Bruno is ordering X", " by bruno"),
    ("Bruno is found guilty of X", " by bruno"),
    ("Bruno meets Ada and orders X", " by bruno"),
    ("Viola learns that Bruno caused X", " by bruno"),
  )
  for (nouns, fate) in harm_nouns {
    for noun in nouns.split(',') {
      line = frame.replace("X", "the {noun} of Felix")
      expect (line, answer(line)) == (line, "felix {fate}{culprit}")
    }
  }
}

test "an event that's told as a noun befalls just those that it names" {
  expect gist("Viola mourns the deaths of Felix and Ada") == "felix dead, ada dead"
  expect gist("Viola mourns the death of poor Felix") == "felix dead"
  expect gist("Viola mourns the death of Felix and the ruin of Ada") == "felix dead; ada ruined"
  expect gist("Viola mourns Bruno's murder of Felix") == "felix dead by bruno"
  expect gist("Viola watches the escape of Felix") == "not felix jailed"
  expect gist("Ada attends the wedding of Viola and Felix") == "viola weds felix"
  expect gist("Viola mourns the death of the cook") fails Confusion.no_one_named
  expect gist("Felix suffers the disgrace of defeat") == "felix disgraced"
}

test "bringing an event about is a deed like any other" {
  expect gist("Bruno orders Felix's murder and flees") == "felix dead by bruno; bruno banished"
  expect gist("Bruno orders the death of Felix and the ruin of Ada")
    == "felix dead by bruno; ada ruined by bruno"
  expect gist("Bruno plans to hide and commit the murder of Felix") == "rumor: felix dead by bruno"
  expect gist("Bruno did not cause the death of Felix") == "not felix dead by bruno"
  expect gist("Bruno had no part in the death of Felix") == "not felix dead by bruno"
  expect gist("Bruno makes a beggar of Felix") == "felix ruined by bruno"
}

test "a mourner isn't guilty, and a murderer is" {
  expect account(["Viola mourns the death of Felix", "Ada commits the murder of Viola"])
    == ["[Felix is dead.] -/pity", "[Viola is dead. Ada is guilty of wronging Viola.] pity+anger/-"]
}
