// The terms that the claims are written in. They spell the rules out apart from the code's own
// tables and helpers, so that a slip in one of those can't change a claim along with the code.
import ./cast { Character }
import ./feelings { Feeling }
import ./plot { Matter, Outcome, Plot }
import ./wishes { Loyalties, Wish }

// There's one throne and one spouse each, and nobody is both rich and ruined, or both honored and
// disgraced.
pub spec fn contradicts(one: Matter, other: Matter) -> Bool {
  match one {
    :fate(:crowned, who) => other is :fate(:crowned, rival) and rival != who
    :fate(:rich, who) => other == :fate(:ruined, who)
    :fate(:ruined, who) => other == :fate(:rich, who)
    :fate(:honored, who) => other == :fate(:disgraced, who)
    :fate(:disgraced, who) => other == :fate(:honored, who)
    :marriage(pair) => other is :marriage(rival)
      and rival != pair
      and (pair.first == rival.first
        or pair.first == rival.second
        or pair.second == rival.first
        or pair.second == rival.second)
    else => false
  }
}

pub spec fn is_consistent(plot: Plot) -> Bool {
  every one in plot.facts {
    every other in plot.facts { not contradicts(one, other) }
  }
}

// The dead can't grow rich, be crowned, fall in love or marry.
pub spec fn is_prospect_of(matter: Matter, who: Character) -> Bool {
  match matter {
    :fate(fate, subject) => subject == who and fate is :rich | :crowned
    :love(lover, _) => lover == who
    :marriage(pair) => pair.first == who or pair.second == who
    :wrong(_, _) => false
  }
}

// Nor can they suffer, except in their good name.
pub spec fn is_hardship_of(matter: Matter, who: Character) -> Bool {
  matter is :fate(:jailed | :banished | :ruined | :sick | :wounded | :betrayed, subject)
    and subject == who
}

// Whether the fact is the death of someone who'd have to be alive for this good thing.
pub spec fn cuts_short(fact: Outcome, matter: Matter) -> Bool {
  fact.holds and fact.matter is :fate(:dead, who) and is_prospect_of(matter, who)
}

// A new fact ends the facts and rumors that contradict it, and a death ends the rumors of good
// fortune. `plot` is how things stood before.
pub spec fn ends(fact: Outcome, matter: Matter, plot: Plot) -> Bool {
  (fact.holds and contradicts(fact.matter, matter))
    or (cuts_short(fact, matter) and not plot.facts.has(matter))
}

// A death drops the rumors of that person's troubles, and leaves the facts of them.
pub spec fn drops(fact: Outcome, matter: Matter) -> Bool {
  fact.holds and fact.matter is :fate(:dead, who) and is_hardship_of(matter, who)
}

// Whether the outcome is the end of something that the fact leaves no room for.
pub spec fn is_knock_on(outcome: Outcome, fact: Outcome) -> Bool {
  not outcome.holds
    and ((fact.holds and contradicts(fact.matter, outcome.matter))
      or cuts_short(fact, outcome.matter))
}

// A mask wishes well to its darling and its friend. It wishes ill to its foe, and to anyone else
// who has wronged one of those two, or whom it suspects of that.
pub spec fn has_wish(
  loyalties: Loyalties,
  wish: Wish,
  plot: Plot,
  suspicions: Set<Matter>,
) -> Bool {
  match wish {
    :well(who) => who == loyalties.darling or who == loyalties.friend
    :ill(who) => who != loyalties.darling
      and who != loyalties.friend
      and (who == loyalties.foe
        or plot.facts.has(:wrong(who, loyalties.darling))
        or plot.facts.has(:wrong(who, loyalties.friend))
        or suspicions.has(:wrong(who, loyalties.darling))
        or suspicions.has(:wrong(who, loyalties.friend)))
    :dream(dream) => dream == loyalties.dream
  }
}

// 1 if the matter is good for this character, -1 if it's bad, and 0 if it's nothing to them.
pub spec fn fortune(matter: Matter, who: Character) -> Int {
  match matter {
    :fate(:honored | :rich | :crowned, subject) => if subject == who { 1 } else { 0 }
    :fate(_, subject) | :wrong(_, subject) => if subject == who { -1 } else { 0 }
    :love(lover, beloved) => if lover == who or beloved == who { 1 } else { 0 }
    :marriage(pair) => if pair.first == who or pair.second == who { 1 } else { 0 }
  }
}

// 1 if the wish is served when the matter holds, -1 if it's thwarted, and 0 if it's untouched.
pub spec fn leaning(wish: Wish, matter: Matter) -> Int {
  match wish {
    :well(who) => fortune(matter, who)
    :ill(who) => if matter is :wrong(_, _) { 0 } else { -fortune(matter, who) }
    :dream(dream) => {
      is_in_the_way = contradicts(matter, dream)
        or (matter is :fate(:dead, who)
          and (is_prospect_of(dream, who) or is_hardship_of(dream, who)))
      if matter == dream { 1 } else if is_in_the_way { -1 } else { 0 }
    }
  }
}

pub spec fn is_loved_ones_misfortune(outcome: Outcome, loyalties: Loyalties) -> Bool {
  outcome.holds
    and outcome.matter is :fate(fate, who)
    and fate is :dead | :jailed | :banished | :ruined | :sick | :wounded | :betrayed | :disgraced
    and (who == loyalties.darling or who == loyalties.friend)
}

pub spec fn wrongs_loved_one(matter: Matter, loyalties: Loyalties) -> Bool {
  matter is :wrong(_, victim) and (victim == loyalties.darling or victim == loyalties.friend)
}

// Whether the end of this matter comes of a loved one's misfortune: either the fact that ends it,
// or a death that's told alongside and would have ended it too.
pub spec fn is_mourned(
  ended: Matter,
  fact: Outcome,
  alongside: [Outcome],
  loyalties: Loyalties,
) -> Bool {
  is_loved_ones_misfortune(fact, loyalties) or any other in alongside {
    is_loved_ones_misfortune(other, loyalties)
      and other.matter is :fate(:dead, who)
      and (is_prospect_of(ended, who) or is_hardship_of(ended, who))
  }
}

// Whether the feeling is about this event, or about something that it ends if it's a fact. A loved
// one's misfortune accounts for no pleasant feeling, and nor does anyone's guilt toward them.
pub spec fn comes_of(
  feeling: Feeling,
  event: Outcome,
  is_fact: Bool,
  alongside: [Outcome],
  loyalties: Loyalties,
) -> Bool {
  opaque
  is_pleasant = feeling.emotion.is_pleasant
  if feeling.outcome == event {
    is_guilt = event.holds and wrongs_loved_one(event.matter, loyalties)
    not (is_pleasant and (is_guilt or is_loved_ones_misfortune(event, loyalties)))
  } else {
    is_fact
      and is_knock_on(feeling.outcome, event)
      and not (is_pleasant and is_mourned(feeling.outcome.matter, event, alongside, loyalties))
  }
}
