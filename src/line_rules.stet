// The terms for claims about a whole line, with its blame and all that follows from it.
import ./plot { Matter, Outcome, Plot }
import ./reading { Development }
import ./rules { contradicts, cuts_short }

// Hearsay and plans are only talk, and so is a plan that's denied.
pub spec fn is_talk(told: Development) -> Bool { told.source != :stage or told.is_denied_plan }

// Whether the outcome is the blame for a deed that's told as a fact, or the clearing of its doer.
pub spec fn is_blame(outcome: Outcome, deed: Outcome, told: Development) -> Bool {
  not is_talk(told)
    and outcome.holds == deed.holds
    and outcome.matter is :wrong(culprit, victim)
    and deed.matter is :fate(_, who)
    and who == victim
    and culprit != victim
    and told.culprits.has(culprit)
}

// Whether the outcome is the end of something that the fact leaves no room for.
pub spec fn is_knock_on(outcome: Outcome, fact: Outcome) -> Bool {
  not outcome.holds
    and ((fact.holds and contradicts(fact.matter, outcome.matter))
      or cuts_short(fact, outcome.matter))
}

// Whether the clause shows this outcome on the stage: as it's told, as blame, or as a knock-on.
pub spec fn shows(told: Development, outcome: Outcome) -> Bool {
  not is_talk(told) and any stated in told.outcomes {
    outcome == stated or is_blame(outcome, stated, told) or is_knock_on(outcome, stated)
  }
}

// Whether each change in the facts is one that these clauses show.
pub spec fn are_changes_shown(before: Plot, after: Plot, clauses: [Development]) -> Bool {
  every matter: Matter {
    holds = after.facts.has(matter)
    holds == before.facts.has(matter)
      or any told in clauses { shows(told, Outcome { matter, holds }) }
  }
}

pub spec fn have_same_facts(one: Plot, other: Plot) -> Bool {
  every matter: Matter { one.facts.has(matter) == other.facts.has(matter) }
}
