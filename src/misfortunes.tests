// A loved one's misfortune never pleases a mask, nor does anything that it ends.
import ./cast { Character }
import ./game { Game }
import ./mask { Muse }
import ./playing { Move, account, old_news, reply }
import ./wishes { deal }

test "a darling's death is no relief, then or later" {
  story = ["Viola proposes to Felix", "Viola dies", "Viola is not married to Felix"]
  expect account(story)[1..]
    == ["[Viola is dead. Viola is not married to Felix.] pity/disappointment", "{old_news} -/-"]
  expect account(["Oswald plans to seize the throne", "Oswald dies"])[1]
    == "[Oswald is dead. Oswald is not on the throne.] pity+disappointment/pity"
}

test "nor is it a relief when someone else dies first in the same breath" {
  expect account(["Viola proposes to Felix", "Felix and Viola die"])[1]
    == "[Felix is dead. Viola is not married to Felix. Viola is dead.] pity/pity+disappointment"
}

test "one wrong wedding is no joy for ending another" {
  expect account(["Viola marries Felix", "Viola marries Bruno"])[1]
    == "[Viola is married to Bruno. Viola is not married to Felix.] sorrow/resentment+pity"
}

test "a mask may still be pleased by a stranger's death, or a lost throne" {
  story = ["Viola proposes to Felix", "Felix dies", "Oswald takes the throne", "Oswald is deposed"]
  expect account(story)[1..] == [
    "[Felix is dead. Viola is not married to Felix.] relief/pity+disappointment",
    "[Oswald is on the throne.] gladness/sorrow",
    "[Oswald is not on the throne.] pity/joy",
  ]
}

// A stands for the culprit, and B for the victim.
table Misfortune | text: Str {
  dies           | "B dies"
  killed         | "A kills B"
  may_die        | "B may die"
  jailed         | "A jails B"
  banished       | "A banishes B"
  ruined         | "A robs B"
  ill            | "B falls ill"
  wounded        | "A stabs B"
  betrayed       | "A betrays B"
  disgraced      | "A shames B"
}

test "a loved one's misfortune never cheers a mask, whatever came before" (
  seed: u8,
  moves: List<Move>,
  culprit: Character,
) {
  var game = Game(deal(seed))
  for move in moves { _ = game.respond(move.line()) }
  for muse in Muse.all {
    before = game.performance.play.mask(muse)
    for victim in [before.loyalties.darling, before.loyalties.friend] {
      for misfortune in Misfortune.all {
        var afterward = copy game
        line = misfortune.text.replace("B", victim.name).replace("A", culprit.name)
        _ = afterward.respond(line)
        mask = afterward.performance.play.mask(muse)
        pleasures = mask.feelings[before.feelings.size..].filter(felt => felt.emotion.is_pleasant)
        expect (line, pleasures.size, mask.spirits <= before.spirits) == (line, 0, true)
      }
    }
  }
}

test "a misfortune never cheers a mask that loves its victim, whatever title they're given" {
  misfortune = each(Misfortune.all)
  var game = Game(deal(1))
  _ = game.respond(misfortune.text.replace("B", "King felix").replace("A", "bruno"))
  expect not game.performance.play.tragedy.feelings.any(felt => felt.emotion.is_pleasant)
}

test "the dead bring no relief by being well" {
  expect account(["Viola may be ill", "Viola dies", "Viola is not ill"])[1..]
    == ["[Viola is dead.] pity/-", "{old_news} -/-"]
}

test "a death drops the rumors of that person's troubles, unfelt and unsaid, and no others" {
  who = each(Character.all)
  trouble = each("ill", "wounded", "jailed", "banished", "ruined", "betrayed")
  others = "Everyone but {who} may be {trouble}. {who} may be disgraced"
  for (fact, rumor) in [
    ("", "{who} may be {trouble}"),
    ("", "Ada says {who} is {trouble}"),
    ("{who} is {trouble}"[..], "They say {who} is not {trouble}"),
  ] {
    expect account([others, fact, rumor, "{who} dies"])[3]
      == account([others, fact, "{who} dies"])[2]
    expect reply([others, fact, rumor, "{who} dies", "plot"])
      == reply([others, fact, "{who} dies", "plot"])
  }
}
