// What can happen in the play, and what has happened so far.
import ./cast { Character, Couple }
import ./rules

// What can befall one character. `worth` is how good that is for them.
pub table Fate | worth: Int | can_befall_the_dead: Bool {
  dead         | -6         | true
  jailed       | -4         | false
  banished     | -4         | false
  ruined       | -4         | false
  sick         | -2         | false
  wounded      | -2         | false
  betrayed     | -2         | false
  disgraced    | -2         | true
  honored      | 2          | true
  rich         | 4          | false
  crowned      | 4          | false
}

// Whether the harm is one that becomes the crime just by happening.
pub fn Fate.is_crime(self) -> Bool { self is :dead | :wounded | :ruined | :betrayed }

const love_worth = 2
const marriage_worth = 4
const wrong_worth = -2

// Something that either is so or isn't.
pub type Matter =
  | fate(Fate, Character)
  | love(lover: Character, beloved: Character)
  | marriage(Couple)
  | wrong(culprit: Character, victim: Character)

// One of the two ways that a matter can stand.
pub data Outcome { matter: Matter, holds: Bool }

pub fn Matter.affirmed(self) -> Outcome { Outcome { matter: self, holds: true } }
pub fn Matter.denied(self) -> Outcome { Outcome { matter: self, holds: false } }
pub fn Outcome.opposite(self) -> Outcome { Outcome { matter: @matter, holds: not @holds } }

// If the outcome is that something bad befalls a character, returns who and what.
pub fn Outcome.misfortune(self) -> (Character, Fate)? {
  if @holds and @matter is :fate(fate, who) and fate.worth < 0 { (who, fate) } else { none }
}

// Whether the matter is good or bad for this character. A wrong only counts for its victim.
pub fn Matter.involves(self, who: Character) -> Bool {
  match self {
    :fate(_, subject) => subject == who
    :love(lover, beloved) => lover == who or beloved == who
    :marriage(pair) => pair.has(who)
    :wrong(_, victim) => victim == who
  }
}

// How good it is for those involved if the matter holds.
pub fn Matter.worth(self) -> Int {
  match self {
    :fate(fate, _) => fate.worth
    :love(_, _) => love_worth
    :marriage(_) => marriage_worth
    :wrong(_, _) => wrong_worth
  }
}

// Whether the matter can't come about while this character is dead. The dead can still be loved.
pub fn Matter.needs_alive(self, who: Character) -> Bool {
  claim result == (rules.is_prospect_of(self, who) or rules.is_hardship_of(self, who))

  match self {
    :fate(fate, subject) => subject == who and not fate.can_befall_the_dead
    :love(lover, _) => lover == who
    :marriage(pair) => pair.has(who)
    :wrong(_, _) => false
  }
}

// Whether the matter is a misfortune that this character can only suffer while alive.
pub fn Matter.is_trouble_of(self, who: Character) -> Bool {
  claim result == rules.is_hardship_of(self, who)

  @needs_alive(who) and @worth() < 0
}

table are_opposed(one: Fate, other: Fate) -> Bool {
  :rich      | :ruined    => true
  :ruined    | :rich      => true
  :honored   | :disgraced => true
  :disgraced | :honored   => true
  _          | _          => false
}

// Whether the two can't both hold: there's one throne, and nobody has two spouses.
pub fn Matter.excludes(self, other: Matter) -> Bool {
  claim result == rules.contradicts(self, other)

  match (self, other) {
    (:fate(:crowned, one), :fate(:crowned, rival)) => one != rival
    (:fate(fate, who), :fate(other_fate, other_who)) =>
      who == other_who and are_opposed(fate, other_fate)
    (:marriage(pair), :marriage(rival)) =>
      pair != rival and (rival.has(pair.first) or rival.has(pair.second))
    else => false
  }
}

// A rumor may have a teller. Anything else is shown on the stage, and can't be doubted.
pub type Source = stage | rumor(teller: Character?)

pub data News { outcome: Outcome, source: Source, is_plan: Bool = false }

// If the news is a rumor that one character has wronged another, returns the suspect and the
// victim.
pub fn News.accusation(self) -> (Character, Character)? {
  :wrong(suspect, victim) = @outcome.matter else return none
  if @outcome.holds and @source != :stage and not @is_plan { (suspect, victim) } else { none }
}

// What the stage has shown to be so. When the curtain rises, nothing holds.
pub type Plot {
  pub readonly facts: Set<Matter> = Set(),
  pub readonly has_had_monarch: Bool = false,
}
  claim every who: Character { @has_had_monarch or not @facts.has(:fate(:crowned, who)) }

pub fn Plot.new() -> Plot { Plot {} }

pub fn Plot.is_so(self, outcome: Outcome) -> Bool { @facts.has(outcome.matter) == outcome.holds }

pub fn Plot.is_dead(self, who: Character) -> Bool { @facts.has(:fate(:dead, who)) }

pub fn Plot.settle(edit self, outcome: Outcome) {
  claim @is_so(outcome)
  claim every other: Matter {
    other == outcome.matter or @facts.has(other) == (old @facts).has(other)
  }

  claim if (old self).is_so(outcome) { identical(self, old self) }

  // No later news, not even that it was a lie, makes the plot forget a crowning.
  claim @has_had_monarch
    == (old @has_had_monarch or (outcome.holds and outcome.matter is :fate(:crowned, _)))

  if outcome.holds and outcome.matter is :fate(:crowned, _) { @has_had_monarch = true }
  if outcome.holds { @facts.add(outcome.matter) } else { _ = @facts.swap_remove(outcome.matter) }
}
