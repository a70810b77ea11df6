import ./game { Game }
import ./gists { answer, gist, plain_lines }
import ./playing { Move, account, old_news, one_of }
import ./reading { read_line }
import ./wishes { deal }

test "what turns out or is found out is told as it would be plainly" {
  for frame in [
    "It turns out that X",
    "It turned out X",
    "Turns out X",
    "It has turned out that X",
    "It's turning out that X",
    "As it turns out, X",
    "X it turns out",
    "X, as it turned out.",
    "Viola finds out that X",
    "Oswald found out X",
    "Viola and Ada find out that X",
    "Ada has found out that X",
    "Ada is finding out that X",
    "We find out that X",
    "It is found out that X",
  ] {
    for plain in plain_lines {
      line = frame.replace("X", plain)
      expect (line, answer(line)) == (line, answer(plain))
    }
  }
}

test "`it turns out` may stand between any two words" {
  for aside in ["it turns out", ", it turned out,", ", as it turns out,", ", Ada finds out,"] {
    for plain in plain_lines {
      words = plain.words().list()
      for at in 1..words.size {
        // Before a name, the commas could as well end a clause.
        if aside.has(',') and words[at] is "Felix" | "Viola" | "Ada" | "Bruno" { continue }
        if aside.contains("Ada") and words[at] is "and" | "but" { continue }
        line = "{words[..at].join(" ")} {aside} {words[at..].join(" ")}"
        expect (line, answer(line)) == (line, answer(plain))
      }
    }
  }
}

test "what someone turns out to be or do is no plan" {
  for turn in [
    "turns out",
    "turned out",
    "has turned out",
    "is found out",
    "was found out by Ada",
  ] {
    for (twist, plain) in [
      ("to be alive", "is alive"),
      ("to be well", "is well"),
      ("to be banished", "is banished"),
      ("after all to be king", "is king"),
      ("not to be dead", "is not dead"),
      ("to not be guilty", "is not guilty"),
      ("to love Viola", "loves Viola"),
      ("to have killed Felix", "has killed Felix"),
      ("never to have died", "has never died"),
      ("to have been framed", "was framed"),
      ("to have Felix killed", "has Felix killed"),
      ("to be planning to kill Felix", "is planning to kill Felix"),
    ] {
      for lead in ["Bruno", "Ada says Bruno", "Bruno is stabbed but"] {
        line = "{lead} {turn} {twist}"
        expect (line, answer(line)) == (line, answer("{lead} {plain}"))
      }
    }
  }
}

test "the rest of a twist keeps its force" {
  expect gist("Bruno doesn't turn out to be guilty") == gist("Bruno is not guilty")
  expect gist("Felix and Viola turn out to be well") == gist("Felix and Viola are well")
  expect gist("It may turn out that Felix is dead") == "rumor: felix dead"
  expect gist("Viola will find out that Felix is dead") == "rumor: felix dead"
  expect gist("Viola sneaks off to find out that Felix is dead") == "rumor: felix dead"
  expect gist("Ada says Viola found out that Felix is dead") == "ada: felix dead"
  expect gist("Ada schemes to turn out rich") == "rumor: ada rich"
  expect gist("Ada may flee and turn out to be rich") == "rumor: ada banished; rumor: ada rich"
  expect read_line("Ada may flee and not turn out to be rich")
    == read_line("Ada may flee and not be rich")
  expect gist("Ada may flee but turns out to be rich") == "rumor: ada banished; ada rich"
  expect gist("It turns out Felix wants to be king") == "rumor: felix crowned"
  expect gist("When Viola flees, it turns out, Felix dies") == "viola banished; felix dead"
  expect gist("Felix turns out not ruined") == "not felix ruined"
  expect gist("Felix proves to be alive") == "rumor: not felix dead"
}

test "whoever finds out is neither the victim nor the culprit" {
  expect gist("Bruno kills Felix and Viola finds out") == "felix dead by bruno"
  expect gist("Bruno kills Felix and everyone turns out") == "felix dead by bruno"
  expect gist("Viola finds out who killed Felix") == "felix dead"
  expect gist("Viola finds out that she is rich") == "viola rich"
  expect gist("Viola finds out that Bruno robbed her") == "viola ruined by bruno"
  expect gist("Viola finds out the truth and dies") == "viola dead"
}

test "a twist is staged as it's told" {
  expect account([
    "Rumor has it that Felix is dead",
    "It turns out that Felix is alive",
    "It turns out Felix isn't dead",
  ])[1..] == ["[Felix is alive.] -/relief", "{old_news} -/-"]
  expect account([
    "Ada says Felix is dead",
    "Turns out it was a lie",
    "Rumor has it that Viola is ill",
    "It turned out the rumor was true",
  ])[1..]
    == [
      "[Felix is alive.] -/relief",
      "[Rumor has it that Viola may be ill.] fear/-",
      "[Viola is ill.] pity/-",
    ]
  expect account([
    "Viola finds out that Bruno killed Felix",
    "Bruno turns out to be innocent",
    "Felix is alive it turns out",
    "Ada may turn out to be rich",
    "Ada says it turns out that Oswald is dead",
  ])
    == [
      "[Felix is dead. Bruno is guilty of wronging Felix.] -/pity+anger",
      "[Bruno is innocent of wronging Felix.] -/gladness",
      "[Felix is alive.] -/gladness",
      "[Rumor has it that Ada may be rich.] fear/-",
      "[Ada puts it about that Oswald may be dead.] -/fear",
    ]
}

test "a play of twists goes just as the plain one does" (seed: u8, moves: List<(Move, u8)>) {
  var plain = Game(deal(seed)), twisted = Game(deal(seed))
  for (move, pick) in moves {
    frame = one_of("It turns out that X,Turned out X,X it turns out,Viola finds out that X", pick)
    expect twisted.respond(frame.replace("X", move.line())) == plain.respond(move.line())
    expect twisted == plain
  }
}
