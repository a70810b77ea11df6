// Puts outcomes and wishes into English.
import ./plot { Fate, Matter, News, Outcome }
import ./wishes { Loyalties, Wish }

table condition(fate: Fate, holds: Bool) -> Str {
  :dead      | true  => "dead"
  :dead      | false => "alive"
  :jailed    | true  => "in prison"
  :jailed    | false => "free"
  :banished  | true  => "in exile"
  :banished  | false => "home"
  :ruined    | true  => "ruined"
  :ruined    | false => "not ruined"
  :sick      | true  => "ill"
  :sick      | false => "well"
  :wounded   | true  => "wounded"
  :wounded   | false => "unhurt"
  :betrayed  | true  => "betrayed"
  :betrayed  | false => "not betrayed"
  :disgraced | true  => "in disgrace"
  :disgraced | false => "not in disgrace"
  :honored   | true  => "honored"
  :honored   | false => "not honored"
  :rich      | true  => "rich"
  :rich      | false => "not rich"
  :crowned   | true  => "on the throne"
  :crowned   | false => "not on the throne"
}

// The words on either side of the verb, as in ("Felix", "in prison").
fn halves(outcome: Outcome) -> (Text, Text) {
  negation = if outcome.holds { "" } else { "not " }
  match outcome.matter {
    :fate(fate, who) => (who.title, condition(fate, outcome.holds))
    :love(lover, beloved) => (lover.title, "{negation}in love with {beloved.title}")
    :marriage(pair) => (pair.first.title, "{negation}married to {pair.second.title}")
    :wrong(culprit, victim) => (
      culprit.title,
      "{if outcome.holds { "guilty" } else { "innocent" }} of wronging {victim.title}",
    )
  }
}

pub fn present(outcome: Outcome) -> Text {
  (subject, state) = halves(outcome)
  "{subject} is {state}"
}

pub fn past(outcome: Outcome) -> Text {
  (subject, state) = halves(outcome)
  "{subject} was {state}"
}

// As in "to see Ada on the throne".
pub fn to_see(matter: Matter) -> Text {
  (subject, state) = halves(matter.affirmed())
  "to see {subject} {state}"
}

// This suits both what's said to have happened and what's said to be coming.
fn doubtful(outcome: Outcome) -> Text {
  (subject, state) = halves(outcome)
  "{subject} may be {state}".replace("be not", "not be")
}

pub fn announcement(news: News) -> Text {
  match news.source {
    :stage => "{present(news.outcome)}."
    :rumor(none) => "Rumor has it that {doubtful(news.outcome)}."
    :rumor(some(teller)) => "{teller.title} puts it about that {doubtful(news.outcome)}."
  }
}

// The wish in its owner's words. A grudge is in the past tense, since it may have lifted.
pub fn confession(wish: Wish, loyalties: Loyalties) -> Text {
  match wish {
    :well(who) =>
      "I love {who.title} and wish {if who.gender == :man { "him" } else { "her" }} well"
    :ill(who) if who == loyalties.foe => "I have always wished {who.title} ill"
    :ill(who) => "I wished {who.title} ill for wronging someone I love"
    :dream(matter) => "my dearest wish is {to_see(matter)}"
  }
}

expect present(Matter.fate(:jailed, :felix).denied()) == "Felix is free"
expect past(Matter.love(:ada, :felix).denied()) == "Ada was not in love with Felix"
expect doubtful(Matter.fate(:rich, :ada).denied()) == "Ada may not be rich"
expect to_see(:fate(:crowned, :ada)) == "to see Ada on the throne"

test "no two outcomes read the same" (one: Outcome, other: Outcome) {
  expect (present(one) == present(other)) == (one == other)
}
