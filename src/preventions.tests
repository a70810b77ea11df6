import ./gists { answer, gist }
import ./playing { account }
import ./reading { Confusion, read_line }

// Each deed of Oswald's, its gist, and the gist of its denial.
const gerunds: List<(Text, Text, Text)> = [
  ("killing Felix", "felix dead by oswald", "not felix dead by oswald"),
  ("hanging himself", "oswald dead by oswald", "not oswald dead by oswald"),
  ("robbing the poet", "felix ruined by oswald", "not felix ruined by oswald"),
  ("having Felix killed", "felix dead by oswald", "not felix dead by oswald"),
  ("throwing Felix in prison", "felix jailed by oswald", "not felix jailed by oswald"),
  ("ordering the death of Felix", "felix dead by oswald", "not felix dead by oswald"),
  ("being stabbed by Felix", "oswald wounded by felix", "not oswald wounded by felix"),
  ("getting robbed by Felix", "oswald ruined by felix", "not oswald ruined by felix"),
  ("dying", "oswald dead", "not oswald dead"),
  ("drowning", "oswald dead", "not oswald dead"),
  ("fleeing", "oswald banished", "not oswald banished"),
  ("going to prison", "oswald jailed", "not oswald jailed"),
  ("falling ill", "oswald sick", "not oswald sick"),
  ("taking the throne", "oswald crowned", "not oswald crowned"),
  ("marrying Viola", "viola weds oswald", "not viola weds oswald"),
  ("freeing Felix", "not felix jailed", "felix jailed"),
  ("getting out of prison", "not oswald jailed", "oswald jailed"),
]

test "a deed that's prevented is denied, however that's put" {
  frame = each(
    "Ada prevents Oswald from X",
    "Ada has prevented Oswald X",
    "Ada and Bruno stop Oswald from X",
    "Ada is stopping old Oswald X",
    "Ada kept the duke from ever X",
    "Ada manages to keep Oswald from X",
    "Ada never fails to stop Oswald from X",
    "Ada doesn't hesitate to stop Oswald from X",
    "Ada, not Bruno, stops Oswald from X",
    "Ada stops Oswald, her master, from X",
    "Ada stops Oswald who is angry from X",
    "Ada stops Oswald from X with a lie",
    "Ada's lie prevents Oswald from X",
    "Ada meets Bruno and keeps Oswald from X",
    "A fever prevents Oswald from X",
    "Oswald is prevented from X",
    "Oswald was stopped by Ada from X",
    "Oswald is kept from X by Ada",
    "Oswald keeps himself from X",
    "Oswald keeps from X",
    "Oswald stops X",
    "Bruno can't keep Ada from stopping Oswald from X",
  )
  for (deed, _, denial) in gerunds {
    line = frame.replace("X", deed)
    expect (line, answer(line)) == (line, denial)
  }
}

test "a deed that isn't prevented happens" {
  frame = each(
    "Ada fails to stop Oswald from X",
    "Ada tries and fails to keep Oswald from X",
    "Ada didn't prevent Oswald X",
    "Ada can't stop Oswald from X",
    "Ada couldn't stop Oswald from X",
    "Ada could not keep Oswald from X",
    "Oswald couldn't be prevented from X",
    "Ada doesn't manage to stop Oswald from X",
    "Ada is unable to stop Oswald from X",
    "Ada almost stopped Oswald from X",
    "Nobody stops Oswald from X",
    "Nothing can keep Oswald from X",
    "Neither Ada nor Bruno stops Oswald from X",
    "Oswald is not prevented from X by Ada",
    "Oswald cannot be stopped by Ada from X",
    "It is not true that Ada stopped Oswald from X",
    "Bruno keeps Ada from stopping Oswald from X",
  )
  for (deed, meaning, _) in gerunds {
    line = frame.replace("X", deed)
    expect (line, answer(line)) == (line, meaning)
  }
}

test "what couldn't be stopped happens, but what could be is only talk" {
  expect gist("The murder of Felix couldn't be prevented") == "felix dead"
  expect gist("Ada couldn't stop Bruno from robbing Felix and fleeing")
    == "felix ruined by bruno; bruno banished"
  expect read_line("Ada could stop Bruno from killing Felix").developments[0].is_denied_plan
  expect gist("Viola says Ada couldn't stop Bruno from killing Felix")
    == "viola: felix dead by bruno"
}

test "every deed in a list is prevented, or not, along with the first" {
  link = each(" and", ",", " and from", " or", " and then")
  for (first, first_meaning, first_denial) in gerunds {
    for (second, meaning, denial) in gerunds {
      for (lead, expected) in [
        ("stops", "{first_denial}; {denial}"),
        ("fails to stop", "{first_meaning}; {meaning}"),
        ("won't stop", "rumor: {first_meaning}; rumor: {meaning}"),
      ] {
        line = "Ada {lead} Oswald from {first}{link} {second}"
        expect (line, answer(line)) == (line, expected)
      }
    }
  }
}

test "a passive that's prevented takes in all that goes on with it" {
  expect gist("Ada keeps Felix from being stabbed, robbed and sent to prison")
    == "not felix wounded; not felix ruined; not felix jailed"
  expect gist("Felix is kept from being robbed and killed") == "not felix ruined; not felix dead"
  expect gist("Ada stops Oswald from having Felix arrested and hanged")
    == "not felix jailed by oswald; not felix dead"
  expect gist("Ada stopped Oswald from killing Felix and drowned")
    == "not felix dead by oswald; ada dead"
}

test "an event that's told as a noun may be prevented" {
  (frame, lead) = each(
    ("Ada prevents X", "not "),
    ("Ada puts a stop to X", "not "),
    ("Ada prevents, at last, X", "not "),
    ("X is prevented", "not "),
    ("X, thank heaven, is prevented", "not "),
    ("X has been stopped by Ada", "not "),
    ("Ada says X was prevented in time", "ada: not "),
    ("Ada fails to prevent X", ""),
    ("X was not stopped by Ada", ""),
    ("X may not be prevented", "rumor: "),
  )
  for (event, meaning) in [
    ("the murder of Felix", "felix dead"),
    ("the tragic death of Felix", "felix dead"),
    (
      "the murder of Felix and Viola",
      "felix dead, {lead.cut_text(": ").1 else lead}viola dead"[..],
    ),
    ("the murder of Felix by Oswald", "felix dead by oswald"),
    ("Felix's murder", "felix dead"),
    ("Oswald's murder of Felix", "felix dead by oswald"),
    ("the wedding of Viola and Felix", "viola weds felix"),
    ("Viola and Felix's wedding", "viola weds felix"),
    ("the murder of Felix and the arrest of Viola", "felix dead; {lead}viola jailed"[..]),
    ("Felix's death and Viola's ruin", "felix dead; {lead}viola ruined"[..]),
  ] {
    line = frame.replace("X", event)
    expect (line, answer(line)) == (line, lead + meaning)
  }
}

test "whoever prevents a deed has no part in it, and is the doer of the next" {
  expect gist("Ada stops Oswald from killing Felix and takes the throne")
    == "not felix dead by oswald; ada crowned"
  expect gist("Ada can't stop Oswald from killing Felix and hangs herself")
    == "felix dead by oswald; ada dead by ada"
  expect gist("Ada keeps Oswald from singing and flees") == "ada banished"
  expect gist("Ada keeps Oswald from hiding and killing Felix") == "not felix dead by oswald"
  expect gist("Bruno stops Oswald from killing him") == "not bruno dead by oswald"
  expect gist("Ada stops Oswald, Bruno and Viola from killing Felix")
    == "not felix dead by oswald by bruno by viola"
  expect gist("Ada stops Oswald from killing Felix and Bruno from robbing Viola")
    == "not felix dead by oswald; not viola ruined by bruno"
  expect gist("Ada stops Oswald from killing Felix but not from robbing Viola")
    == "not felix dead by oswald; viola ruined by oswald"
  expect gist("Ada stops Oswald before he kills Felix") == "not felix dead by oswald"
  for stranger in ["the cook", "the king", "guards", "the plague", "Oswald's men"] {
    expect gist("Ada fails to stop {stranger} from killing Felix") == "felix dead"
    expect gist("Ada fails to stop {stranger} from dying") fails Confusion.no_one_named
  }
}

test "stopping and keeping deny nothing but what's prevented" {
  for line in [
    "Bruno keeps robbing Felix",
    "Bruno keeps stealing from Felix",
    "Bruno keeps robbing Felix from morning to night",
    "Ada keeps it from Viola that Bruno robbed Felix",
    "Bruno stops at the inn and robs Felix",
    "At the next stop Bruno robs Felix",
    "Bruno prevents a war by robbing Felix",
    "Bruno robs Felix to prevent a scandal",
    "Bruno robs Felix to keep him from marrying Viola",
    "Bruno makes Felix poor to stop him from marrying Viola",
    "Ada stops Oswald from singing, and Bruno robs Felix",
  ] {
    expect (line, answer(line)) == (line, "felix ruined by bruno")
  }
}

test "what's considered is only a plan, with every deed in it" {
  lead = each("considers", "considered", "is considering", "will consider", "considers hiding and")
  for (deed, meaning, _) in gerunds {
    // As after "plans to", a deed that's done through others may lose its culprit.
    line = "Oswald {lead} {deed}"
    expect (line, answer(line).cut_text(" by ").0) == (line, "rumor: {meaning.cut_text(" by ").0}")
    expect gist("{line} and falls ill").ends_with("; oswald sick")
  }
}

test "a murder that's prevented, or only considered, kills nobody" {
  expect account([
    "Oswald considers killing Felix",
    "Ada prevents Oswald from killing Felix",
    "Felix proposes to Viola",
    "Bruno kept Felix from marrying Viola",
    "Ada fails to stop Oswald from killing Felix",
  ])
    == [
      "[Rumor has it that Felix may be dead.] -/fear",
      "[Felix is alive.] -/relief",
      "[Rumor has it that Viola may be married to Felix.] fear/hope",
      "[Viola is not married to Felix.] relief/disappointment",
      "[Felix is dead. Oswald is guilty of wronging Felix.] -/pity+anger",
    ]
}
