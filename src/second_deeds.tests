// A part of a sentence that names no subject has that of the part before it.
import ./game { Game }
import ./gists { Casting, Deed, Frame, answer, deed_links, gist, line_and_gist }
import ./playing { Move, one_of, reply }
import ./reading { Development, read_line }
import ./wishes { deal }

test "several things at once" {
  expect gist("Bruno kills Felix and marries Viola") == "felix dead by bruno; viola weds bruno"
  expect gist("Felix is robbed and banished") == "felix ruined; felix banished"
  expect gist("Felix is not dead but wounded") == "not felix dead; felix wounded"
  expect gist("Viola, mad with grief, poisons herself") == "viola dead by viola"
  expect gist("Felix and Ada kill each other") == "felix dead, ada dead by felix by ada"
  expect gist("Felix and Ada die") == "felix dead, ada dead"
}

// What Oswald may do first. In several of these, someone else is named just before the event.
const first_deeds: List<Text> = [
  "kills Felix,robs Felix and Ada,marries Viola,is stabbed,is robbed by Bruno,takes the throne",
  "arrives,throws Felix in prison,has Felix killed,makes Ada queen,finds Felix dead",
  "gives Bruno the crown,mourns Felix's death,plans to kill Felix,hires Bruno to kill Felix",
  "may die,proposes to Viola,does not kill Felix,turns out to be rich,finds out the truth",
  "wants Felix's money,wants Felix dead,threatens Felix,will rob Felix",
].join(",")
  .split(',')
  .map(deed => copy deed)

// Each has a tense, so that it's no part of a plan that comes before it.
const second_deeds: List<Text> = [
  "takes the throne,took the throne,has taken the throne,takes poison,took poison,is taken ill",
  "seizes the crown,seized the crown,becomes king,became the new king,has become rich",
  "goes to prison,went straight to prison,has gone to prison,falls ill,fell gravely ill",
  "has fallen ill,falls in love with Ada,fell in love with Ada,grows rich,grew very rich",
  "wins a great prize,won the duel,catches a terrible fever,caught the plague,finds a treasure",
  "found a hidden treasure,finds Bruno dead,ends up in prison,ended up dead,ends up killing Bruno",
  "never becomes king,will take the throne,soon falls ill,plans to seize the throne",
  "schemes to seize the throne,wants to be king,does not take the throne",
  "dies,marries Ada,kills himself,throws Bruno in prison,has Bruno killed,is the new king",
  "is back,is sent to the royal dungeon,gets out of prison,says Bruno is ill,turns out to be ill",
].join(",")
  .split(',')
  .map(deed => copy deed)

test "two deeds are read as if their doer were named before each" {
  for first in first_deeds {
    for second in second_deeds {
      expected = gist("Oswald {first}, and Oswald {second}")
      for link in deed_links {
        line = "Oswald {first}{link} {second}"
        expect (line, answer(line)) == (line, expected)
      }
    }
  }
}

test "each deed means what it says, alone or after any other" {
  frame = each(Frame.all)
  parts = Casting { a: :oswald, b: :felix, c: :ada }
  for last in Deed.all {
    var stories: List<List<Deed>> = [[last]]
    for first in Deed.all { stories.push([first, last]) }
    for told in stories {
      (line, meaning) = line_and_gist(frame, told, " and", parts) else continue
      expect (line, answer(line)) == (line, meaning)
    }
  }
}

test "a run of deeds means what it says, whoever does them and however they're joined" (
  frame: Frame,
  told: (Deed, Deed, Deed),
  pick: u8,
  parts: Casting,
) {
  link = deed_links[Int(pick) % deed_links.size]
  (line, meaning) = line_and_gist(frame, [told.0, told.1, told.2], link, parts) else return
  expect (line, answer(line)) == (line, meaning)
}

test "a second deed has the subject of the part before it" {
  for (first, subject) in [
    ("Felix and Viola marry", "Felix and Viola"),
    ("Felix, Bruno and Ada are robbed", "Felix, Bruno and Ada"),
    ("Felix and Viola throw Ada in prison", "Felix and Viola"),
    ("Viola loves Felix and they marry", "Viola and Felix"),
    ("Bruno stabs Felix and Ada flees", "Ada"),
    ("Bruno stabs Felix, weeps", "Bruno"),
    ("Bruno stabs Felix, runs to the hills", "Bruno"),
    ("Bruno has Felix arrested and sent to prison", "Bruno"),
    ("At midnight Bruno arrives", "Bruno"),
    ("Viola weeps as Bruno takes the throne", "Bruno"),
    ("Viola finds out that Bruno is king", "Bruno"),
    ("Ada says Bruno robbed Felix", "Bruno"),
    ("Ada tells Viola that Bruno is king", "Bruno"),
    ("Bruno robbed Felix, says Ada", "Bruno"),
    ("Ada hears the news", "Ada"),
    ("Ada tells Viola", "Ada"),
    ("Ada tells Viola the news", "Ada"),
    ("Ada says Bruno arrived", "Bruno"),
  ] {
    for second in ["grew rich", "fell ill", "went to prison", "died"] {
      line = "{first} and {second}"
      expect (line, answer(line)) == (line, gist("{first}, and {subject} {second}"))
    }
  }
}

test "`himself` in a second deed is its doer, and `him` is someone else" {
  expect gist("Ada says Oswald robbed Felix and killed himself")
    == "ada: felix ruined by oswald; ada: oswald dead by oswald"
  expect gist("Ada says Viola robbed her") == "ada: ada ruined by viola"
  expect gist("Ada tells Felix Bruno killed himself") == "ada: bruno dead by bruno"
  expect gist("Viola learns that Felix killed himself") == "felix dead by felix"
  expect gist("Bruno tells Oswald, then kills him") == "bruno: oswald dead by bruno"
  expect gist("Bruno tells Oswald a lie and kills him") == "bruno: oswald dead by bruno"
}

test "a passive goes on about its victim" {
  expect gist("Oswald has Felix arrested and hanged") == "felix jailed by oswald; felix dead"
  expect gist("Oswald has Felix robbed and taken to prison")
    == "felix ruined by oswald; felix jailed"
  expect gist("Felix is robbed and beaten") == "felix ruined; felix wounded"
  expect gist("Felix is seized and taken to the royal dungeon") == "felix jailed"
}

test "in a plan or hearsay, the second deed is a rumor like the first" {
  for (opening, teller, seconds) in [
    ("Oswald plans to rob Felix", "rumor", "take the throne,become the new king,win the crown"),
    ("Oswald will throw Felix in prison", "rumor", "seize the throne,end up king,be the new king"),
    ("Oswald may have robbed Felix", "rumor", "taken the throne,seized the crown,become king"),
    ("Oswald may have slipped away", "rumor", "taken the throne,won the crown,found a crown"),
    ("Oswald will be robbing Felix", "rumor", "taking the throne,becoming king,ending up king"),
    ("Oswald will be pardoned", "rumor", "crowned,made king,taken to the throne"),
    ("Ada hires Oswald to rob Felix", "rumor", "take the throne,become king"),
    ("Viola hopes that Oswald robs Felix", "rumor", "takes the throne,is crowned,becomes king"),
    ("Viola hopes Oswald is alive", "rumor", "takes the throne,is crowned,becomes king"),
    ("Viola hopes Oswald arrives", "rumor", "takes the throne,is crowned"),
    ("The plan is that Oswald robs Felix", "rumor", "takes the throne,is crowned"),
    ("Viola hopes one day Oswald robs Felix", "rumor", "takes the throne,is crowned"),
    ("In the plan Oswald robs Felix", "rumor", "takes the throne,is crowned"),
    ("Oswald might've robbed Felix", "rumor", "taken the throne,been crowned"),
    ("Oswald soon robs Felix", "rumor", "takes the throne,is crowned"),
    ("Oswald will be hiding", "rumor", "taking the throne"),
    ("They say Oswald robbed Felix", "rumor", "took the throne,became king"),
    ("Ada says Oswald robbed Felix", "ada", "took the throne,became king,is taking the throne"),
  ] {
    for second in seconds.split(',') {
      for link in deed_links {
        line = "{opening}{link} {second}"
        expect (line, answer(line).split(';').last()?.trim()) == (line, "{teller}: oswald crowned")
      }
    }
  }

  expect gist("Oswald will flee and catch a bad fever")
    == "rumor: oswald banished; rumor: oswald sick"
  expect gist("Oswald robbed Felix and took the throne, says Ada")
    == "ada: felix ruined by oswald; ada: oswald crowned"
  expect gist("Oswald may flee, but Felix and Viola marry and grow rich")
    == "rumor: oswald banished; viola weds felix; felix rich, viola rich"
  expect gist("Felix is caught trying to flee and sent to prison")
    == "rumor: felix banished; felix jailed"
  for plan in ["plans to kill", "may have killed"] {
    expect gist("Oswald {plan} Felix and Viola is robbed and sent to prison, then flees")
      == "rumor: felix dead by oswald; viola ruined; viola jailed; viola banished"
  }

  expect gist("Oswald will end up ruined and sent to prison")
    == "rumor: oswald ruined; rumor: oswald jailed"
  expect gist("Oswald may have fled but is arrested and sent to prison")
    == "rumor: oswald banished; oswald jailed; oswald jailed"
  expect read_line("Oswald will flee and not take the throne").developments
    is [_, Development { is_denied_plan: true, .. }]
}

test "a second deed is staged after the first" {
  expect reply(["Oswald kills Felix and takes the throne", "plot"])
    == "So far: Felix is dead. Oswald is guilty of wronging Felix. Oswald is on the throne. Rumored: Nothing."
  expect reply(["Bruno stabs Ada, then goes to prison", "plot"])
    == "So far: Ada is wounded. Bruno is guilty of wronging Ada. Bruno is in prison. Rumored: Nothing."
  expect reply(["Felix and Viola marry and grow rich", "Felix was stabbed but became king", "plot"])
    == "So far: Viola is married to Felix. Felix is rich. Viola is rich. Felix is wounded. Felix is on the throne. Rumored: Nothing."
  expect reply([
    "Ada says Oswald robbed Felix and took the throne",
    "Felix marries Viola and the cook falls ill",
    "plot",
  ]) == "So far: Nothing has happened. Rumored: Felix is ruined. Oswald is on the throne."
}

test "a play goes the same whether or not a second deed's doer is named" (
  seed: u8,
  moves: List<(Move, u8)>,
) {
  var named = Game(deal(seed)), joined = Game(deal(seed))
  for (move, pick) in moves {
    if move.statement is :lie | :truth { continue }
    deed = one_of("takes the throne,falls ill,grew rich,ends up in prison,has Ada killed", pick)
    expect joined.respond("{move.line()} and {deed}")
      == named.respond("{move.line()}, and {move.one.name} {deed}")
    expect joined == named
  }
}
