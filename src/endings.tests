// Winning the game, and the curtain.
import ./cast { Character, couple }
import ./fixtures { known_deal }
import ./game { Game }
import ./playing { reply, unwrapped }
import ./plot { Fate, Matter }
import ./wishes { Deal, Loyalties }
import ./wording

const winning_story: List<Text> = [
  "Felix proposes to Viola",
  "Viola jilts Felix",
  "Felix will be rich",
  "That's a lie",
  "Bruno is dying",
  "Bruno survives",
  "Bruno may be jailed",
  "The rumor is false",
  "Oswald plans to rob Bruno",
  "Oswald fails to rob Bruno",
]

test "the curtain falls once both faces have turned, and both masks review the play" {
  var game = Game(known_deal())
  for line in winning_story { _ = game.respond(line) }
  expect not game.is_over

  ending = unwrapped(game.respond("Felix is jailed"))
  expect game.is_over and ending.contains("The masks have traded faces")
  expect ending.contains("COMEDY'S REVIEW ****-") and ending.contains("TRAGEDY'S REVIEW ****-")
  expect ending.contains("my disappointment on hearing that Viola was not married to Felix")
  expect ending.contains("my relief on hearing that Bruno was alive")
  expect ending.contains(
    "I love Bruno and Ada, can't abide Oswald, and came hoping to see Bruno on the throne"
  )
}

test "a play that's cut short is reviewed too" {
  ending = reply([each("curtain", "quit")])
  expect ending.starts_with("[The curtain falls before")
  expect ending.contains("COMEDY'S REVIEW -----") and ending.contains("TRAGEDY'S REVIEW -----")
}

// A player who knows the loyalties dashes Comedy's hopes, and lifts Tragedy's fears.
fn can_be_won(dealt: Deal) -> Bool {
  adored = dealt.comedy.darling.title
  doomed = dealt.tragedy.darling.title
  var game = Game(dealt)
  rumors: List<Text> = [
    wording.present(dealt.comedy.dream.affirmed()),
    "{doomed} is dead",  // This relieves Comedy too, if its dream needs them, so it comes early.
    "{doomed} is jailed",
    "{doomed} is banished",
    "{doomed} is ruined",
    "{adored} is rich",
    "{adored} is crowned",
    "{adored} is honored",
  ]
  for rumor in rumors {
    for line in ["They say {rumor}", "That was a lie"] {
      _ = game.respond(line)
      if game.is_over { return game.performance.play.are_faces_traded() }
    }
  }

  false
}

fn every_matter() -> List<Matter> {
  var matters = List<Matter>()
  for one in Character.all {
    for fate in Fate.all { matters.push(:fate(fate, one)) }
    for other in Character.all {
      matters += [:love(one, other), :wrong(one, other)]
      if couple(one, other) is some(pair) { matters.push_unique(:marriage(pair)) }
    }
  }

  matters
}

fn every_loyalties(friend: Character) -> List<Loyalties> {
  dreams = every_matter().filter(matter => matter.worth() > 0)
  var found = List<Loyalties>()
  for darling in Character.all {
    for foe in Character.all {
      if Set.of([darling, friend, foe]).size < 3 { continue }
      for dream in dreams { found.push(Loyalties { darling, friend, foe, dream }) }
    }
  }

  found
}

// `deal` is proved to make only fair deals, so this covers every seed.
test "every deal can be won" {
  choices = every_loyalties(each(Character.all))
  var deals = List<Deal>()
  for comedy in choices {
    deals += choices.map(tragedy => Deal { comedy, tragedy }).filter(dealt => dealt.is_fair())
  }

  expect deals.size == 1296
  for dealt in deals { expect (dealt, can_be_won(dealt)) == (dealt, true) }
}
