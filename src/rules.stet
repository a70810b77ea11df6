// The terms that the claims are written in. They spell the rules out apart from the code's own
// tables and helpers, so that a slip in one of those can't change a claim along with the code.
import ./cast { Character }
import ./plot { Matter, Outcome, Plot }
import ./wishes { Loyalties }

// There's one throne and one spouse each, and nobody is both rich and ruined, or both honored and
// disgraced.
pub spec fn contradicts(one: Matter, other: Matter) -> Bool {
  match one {
    :fate(:crowned, who) => other is :fate(:crowned, rival) and rival != who
    :fate(:rich, who) => other == :fate(:ruined, who)
    :fate(:ruined, who) => other == :fate(:rich, who)
    :fate(:honored, who) => other == :fate(:disgraced, who)
    :fate(:disgraced, who) => other == :fate(:honored, who)
    :marriage(pair) => other is :marriage(rival)
      and rival != pair
      and (pair.first == rival.first
        or pair.first == rival.second
        or pair.second == rival.first
        or pair.second == rival.second)
    else => false
  }
}

pub spec fn is_consistent(plot: Plot) -> Bool {
  every one in plot.facts {
    every other in plot.facts { not contradicts(one, other) }
  }
}

// The dead can't grow rich, be crowned, fall in love or marry.
pub spec fn is_prospect_of(matter: Matter, who: Character) -> Bool {
  match matter {
    :fate(fate, subject) => subject == who and fate is :rich | :crowned
    :love(lover, _) => lover == who
    :marriage(pair) => pair.first == who or pair.second == who
    :wrong(_, _) => false
  }
}

// Nor can they suffer, except in their good name.
pub spec fn is_hardship_of(matter: Matter, who: Character) -> Bool {
  matter is :fate(:jailed | :banished | :ruined | :sick | :wounded | :betrayed, subject)
    and subject == who
}

// Whether the fact is the death of someone who'd have to be alive for this good thing.
pub spec fn cuts_short(fact: Outcome, matter: Matter) -> Bool {
  fact.holds and fact.matter is :fate(:dead, who) and is_prospect_of(matter, who)
}

// A new fact ends the facts and rumors that contradict it, and a death ends the rumors of good
// fortune. `plot` is how things stood before.
pub spec fn ends(fact: Outcome, matter: Matter, plot: Plot) -> Bool {
  (fact.holds and contradicts(fact.matter, matter))
    or (cuts_short(fact, matter) and not plot.facts.has(matter))
}

pub spec fn is_loved_ones_misfortune(outcome: Outcome, loyalties: Loyalties) -> Bool {
  outcome.holds
    and outcome.matter is :fate(fate, who)
    and fate is :dead | :jailed | :banished | :ruined | :sick | :wounded | :betrayed | :disgraced
    and (who == loyalties.darling or who == loyalties.friend)
}

// Whether the end of this matter comes of a loved one's misfortune: either the fact that ends it,
// or a death that's told alongside and would have ended it too.
pub spec fn is_mourned(
  ended: Matter,
  fact: Outcome,
  alongside: [Outcome],
  loyalties: Loyalties,
) -> Bool {
  is_loved_ones_misfortune(fact, loyalties) or any other in alongside {
    is_loved_ones_misfortune(other, loyalties)
      and other.matter is :fate(:dead, who)
      and (is_prospect_of(ended, who) or is_hardship_of(ended, who))
  }
}
