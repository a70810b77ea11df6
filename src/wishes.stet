// What a mask wants, and how much an outcome matters to each thing that it wants.
import random
import ./cast { Character, couple }
import ./plot { Matter, Outcome, Plot }
import ./rules { has_wish, leaning }

pub type Wish =
  | well(Character)  // that things go well for someone it loves
  | ill(Character)   // that things go badly for someone
  | dream(Matter)    // that one particular thing comes about

const dream_worth = 8
const obstacle_worth = -5

// How far an outcome serves a wish, or thwarts it if it's negative.
pub type Stake = Int where -dream_worth <= it <= dream_worth

// Whether the dream can't come about while the matter holds.
pub fn is_obstacle(matter: Matter, dream: Matter) -> Bool {
  matter.excludes(dream) or (matter is :fate(:dead, who) and dream.needs_alive(who))
}

fn Wish.stake_in(self, matter: Matter) -> Stake {
  match self {
    :well(who) => if matter.involves(who) { matter.worth() } else { 0 }
    :ill(_) if matter is :wrong(_, _) => 0  // Spite enjoys the harm, whoever did it.
    :ill(who) => if matter.involves(who) { -matter.worth() } else { 0 }
    :dream(dream) if matter == dream => dream_worth
    :dream(dream) => if is_obstacle(matter, dream) { obstacle_worth } else { 0 }
  }
}

pub fn Wish.stake(self, outcome: Outcome) -> Stake {
  claim result.sign()
    == if outcome.holds { leaning(self, outcome.matter) } else { -leaning(self, outcome.matter) }

  if outcome.holds { @stake_in(outcome.matter) } else { -@stake_in(outcome.matter) }
}

// Whether the wish is for or against whoever the matter blames.
pub fn Wish.is_about_culprit(self, matter: Matter) -> Bool {
  matter is :wrong(culprit, _) and (self == :well(culprit) or self == :ill(culprit))
}

// The stake for a mask that has taken in any accusation behind the outcome. A suspect's guilt then
// matters as their jailing would.
pub fn Wish.awaited_stake(self, outcome: Outcome) -> Stake {
  claim result.sign() == match (self, outcome.matter) {
    (:well(who), :wrong(suspect, _)) if who == suspect => if outcome.holds { -1 } else { 1 }
    (:ill(who), :wrong(suspect, _)) if who == suspect => if outcome.holds { 1 } else { -1 }
    else => @stake(outcome).sign()
  }

  if outcome.matter is :wrong(suspect, _) and @is_about_culprit(outcome.matter) {
    @stake(Outcome { matter: :fate(:jailed, suspect), holds: outcome.holds })
  } else {
    @stake(outcome)
  }
}

// What a mask privately cares about when the curtain rises.
pub data Loyalties { darling: Character, friend: Character, foe: Character, dream: Matter }
  where darling != friend and foe != darling and foe != friend and dream.worth() > 0

pub fn Loyalties.loves(self, who: Character) -> Bool { who == @darling or who == @friend }

// Whether this character has wronged someone that the mask loves, or it suspects so.
pub fn Loyalties.blames(self, who: Character, plot: Plot, suspicions: Set<Matter>) -> Bool {
  plot.facts.has(:wrong(who, @darling))
    or plot.facts.has(:wrong(who, @friend))
    or suspicions.has(:wrong(who, @darling))
    or suspicions.has(:wrong(who, @friend))
}

// Besides its foe, a mask wishes ill to whoever it blames, unless it loves them too.
pub fn Loyalties.wishes_ill(self, who: Character, plot: Plot, suspicions: Set<Matter>) -> Bool {
  claim if result { who != @darling and who != @friend }

  who == @foe or (@blames(who, plot, suspicions) and not @loves(who))
}

pub fn Loyalties.holds(self, wish: Wish, plot: Plot, suspicions: Set<Matter>) -> Bool {
  claim result == has_wish(self, wish, plot, suspicions)

  match wish {
    :well(who) => @loves(who)
    :ill(who) => @wishes_ill(who, plot, suspicions)
    :dream(dream) => dream == @dream
  }
}

// The wish with the most at stake, or none if the mask doesn't care. In a tie, love comes before
// spite, and spite before the dream.
pub fn Loyalties.keenest_wish(
  self,
  outcome: Outcome,
  plot: Plot,
  suspicions: Set<Matter>,
) -> Wish? {
  claim if result is some(wish) { @holds(wish, plot, suspicions) and wish.stake(outcome) != 0 }
  claim every wish: Wish {
    if @holds(wish, plot, suspicions) and wish.stake(outcome) != 0 {
      result is some(found) and found.stake(outcome).abs() >= wish.stake(outcome).abs()
    }
  }

  var keenest = Wish.well(@darling)
  keenest = keener(keenest, :well(@friend), outcome)
  for who in Character.all {
    invariant @holds(keenest, plot, suspicions)

    if @wishes_ill(who, plot, suspicions) { keenest = keener(keenest, :ill(who), outcome) }
  }

  keenest = keener(keenest, :dream(@dream), outcome)
  if keenest.stake(outcome) == 0 { none } else { keenest }
}

fn keener(first: Wish, second: Wish, outcome: Outcome) -> Wish {
  if second.stake(outcome).abs() > first.stake(outcome).abs() { second } else { first }
}

pub data Deal { comedy: Loyalties, tragedy: Loyalties }

// The masks have one friend in common, and Tragedy's foe is nobody that Comedy loves. So the faces
// can't be traded just by tormenting one character. A test plays every such deal to a win.
pub fn Deal.is_fair(self) -> Bool {
  is_tragic_dream = match @tragedy.dream {
    :fate(:crowned | :honored, who) => not @comedy.loves(who)
    :love(lover, beloved) =>
      beloved == @tragedy.darling and lover != beloved and lover != @comedy.darling
    else => false
  }

  @comedy.friend == @tragedy.friend
    and @comedy.darling != @tragedy.darling
    and not @comedy.loves(@tragedy.foe)
    and @comedy.dream is :marriage(pair)
    and pair.has(@comedy.darling)
    and not pair.has(@comedy.foe)
    and is_tragic_dream
    and not @tragedy.dream.involves(@tragedy.foe)
}

pub fn deal(seed: Int) -> Deal {
  claim result.is_fair()

  var rng = random.new(seed), order = copy Character.all[..]
  rng.shuffle(edit order)
  [friend, comedy_darling, tragedy_darling, villain, bystander] = order else panic("a cast of five")

  comedy_foe = pick(edit rng, [tragedy_darling, villain, bystander])
  matches = order.filter(who => who != comedy_darling and who != comedy_foe)
  wedding = couple(comedy_darling, pick(edit rng, matches)) else panic("the darling was left out")

  tragedy_dream: Matter = match rng.below(3) {
    0 => :fate(:crowned, pick(edit rng, [tragedy_darling, bystander]))
    1 => :fate(:honored, pick(edit rng, [tragedy_darling, bystander]))
    else => :love(pick(edit rng, [friend, bystander]), tragedy_darling)
  }

  Deal {
    comedy: Loyalties {
      darling: comedy_darling,
      friend,
      foe: comedy_foe,
      dream: :marriage(wedding),
    },
    tragedy: Loyalties { darling: tragedy_darling, friend, foe: villain, dream: tragedy_dream },
  }
}

fn pick(edit rng: random.Rng, choices: [Character]) -> Character {
  rng.choice(choices) else panic("there is always someone to choose")
}
