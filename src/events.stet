// Finds a clause's event, and reads it as a development: who does what, and to whom.
import ./cast { Character, couple }
import ./clauses {
  Part, ends_with_be, first_people, has, last_people, or_else, people_after, people_at,
}
import ./context { Context }
import ./plot { Fate, Matter, Outcome, Source }
import ./reading { Allegation, Confusion, Development }
import ./vocabulary { Sense, Verb }

// How likely a verb is to be its clause's main one. One that follows a preposition mostly gives the
// setting, as in "in a duel" or "for killing Felix". Some only lead up to a deed, as in "proposes
// to kill" or "would love to rob".
fn prominence(verb: Verb, before: Part?, after: Part?) -> Int {
  if after == :word(:infinitive) and (verb.is_promise or verb.sense is :love | :bond) { return 1 }

  // The event is the death in "celebrates the death of Felix" and "a fever causes the death of
  // Felix".
  is_opinion = verb.sense is :fate(:honored | :disgraced) and verb.grammar == :transitive
  if is_opinion and after is some(:word(:verb(next))) and next.is_noun { return 1 }
  if before is some(:word(:commits(_))) { return 3 }

  // What follows "is innocent" is only the charge.
  if verb.sense == :wrong and before is some(:word(:be) | :people(_)) { return 3 }
  if verb.grammar == :state {
    2
  } else if before is some(:word(:preposition | :out_of)) {
    1
  } else {
    3
  }
}

// The first of the most prominent verbs, and where it is.
pub fn main_verb(parts: [Part]) -> (Int, Verb)? {
  var best: (Int, Verb)? = none, highest = 0

  // What's prevented is the clause's news, unless that's only a motive, as in "to keep him from".
  var prevented_rank: Int? = none
  for at, part in parts {
    if part is :word(:prevents(_)) {
      prevented_rank = if parts.get(at - 1) == :word(:infinitive) { 1 } else { 3 }
    }

    :word(:verb(verb)) = part else continue
    rank = prevented_rank.take() else prominence(verb, parts.get(at - 1), parts.get(at + 1))
    if rank > highest {
      best = (at, verb)
      highest = rank
    }
  }

  best
}

// Who does a thing, and to whom. For "Felix dies", Felix is the target and there's no doer.
data Roles { doers: List<Character>, targets: List<Character> }

// The doer in "Bruno has Felix killed" or "Bruno has put Felix in prison".
fn causer(before: [Part]) -> List<Character> {
  at = before.find_last_where(part => part == :word(:cause)) else return []
  if people_at(before, at + 1).is_empty() { return [] }
  lead = before[..at].find_last_where(part => part is not :word(:cause | :commits(_) | :hearsay))
    else return []
  if before[lead] is :word(:prevents(_)) {
    last_people(before[..lead])
  } else {
    people_at(before, lead)
  }
}

// The subject has no part in "the death of Felix", unless it's said to have caused that, or not to.
fn noun_roles(noun: Verb, before: [Part], after: [Part], context: Context) -> Roles {
  // Ada is only the teller in "Ada weeps and denies the death of Felix".
  is_disowned = has(before, :negation)
    and not (has(before, :falsehood) or has(after, :falsehood))
    and not (context.is_reported and first_people(before).is_empty())
  subject = if context.is_committing or is_disowned { context.subject } else { [] }
  Roles {
    doers: if noun.sense == :marriage { [] } else { or_else(people_after(after, :by), subject) },
    targets: people_at(after, 0),
  }
}

fn roles(verb: Verb, before: [Part], after: [Part], context: Context) -> Roles {
  if verb.is_noun { return noun_roles(verb, before, after, context) }

  subject = context.subject
  if after.find(:word(:by)) is some(at) and verb.grammar != :intransitive {
    // It makes no passive of "kills Felix by the river".
    is_active = not or_else(first_people(after[..at]), causer(before)).is_empty()
    agents = people_at(after, at + 1)
    if not (is_active and agents.is_empty()) {
      return Roles { doers: agents, targets: or_else(people_at(after, 0), subject) }
    }
  }

  // A lover's object may follow a preposition, as in "is in love with Felix".
  object = if verb.sense is :love | :marriage | :bond {
    first_people(after)
  } else {
    people_at(after, 0)
  }

  if not object.is_empty() and verb.grammar != :intransitive {
    return Roles { doers: subject, targets: object }
  }

  doers = causer(before)
  if verb.grammar != :transitive or context.is_passive or not doers.is_empty() {
    return Roles {
      doers,
      targets: or_else(subject, if verb.grammar == :state { first_people(after) } else { [] }),
    }
  }

  Roles { doers: subject, targets: [] }
}

// Each lover with each beloved. "Ada and Felix are in love" goes both ways.
fn pairs(cast: Roles) -> List<(Character, Character)> {
  lovers = or_else(cast.doers, cast.targets)
  beloved = or_else(cast.targets, cast.doers)
  lovers.flat_map(lover => beloved.filter(who => who != lover).map(who => (lover, who)))
}

fn marriages(cast: Roles) -> List<Matter> {
  var found = List<Matter>()
  for (one, other) in pairs(cast) {
    found.push_unique(:marriage(couple(one, other) else panic("a pair is two people")))
  }

  found
}

fn loves(cast: Roles) -> List<Matter> {
  pairs(cast).map(((lover, beloved)) => Matter.love(lover, beloved))
}

fn matters(sense: Sense, holds: Bool, cast: Roles) -> List<Matter> {
  match sense {
    :fate(fate) => cast.targets.map(who => Matter.fate(fate, who))
    :peril(remedy) => {
      // "Felix isn't safe" doesn't say what's wrong with him.
      if holds { fail Confusion.no_event }
      cast.targets.flat_map(who => remedy.troubles().map(fate => Matter.fate(fate, who)))
    }
    :love => loves(cast)
    :marriage => {
      found = marriages(cast)
      if found.size > 1 { fail Confusion.needs_two }
      found
    }
    :bond => if holds { fail Confusion.no_event } else { marriages(cast) + loves(cast) }
    :wrong => wrongs(cast, holds)
    :crime => []
  }
}

fn wrongs(cast: Roles, holds: Bool) -> List<Matter> {
  if holds and cast.doers.is_empty() { fail Confusion.needs_two }
  if cast.targets.is_empty() { return [] }
  pairs(cast).map(((culprit, victim)) => Matter.wrong(culprit, victim))
}

// Whoever is declared innocent has wronged nobody, or not Felix if it's "of Felix's murder".
fn acquittal(take cast: Roles, after: [Part], context: Context) -> Roles {
  is_charge_next = after is [:people(_), :word(:be), :word(:verb(_)), ..]
  accused = if is_charge_next { context.subject } else { cast.targets }
  if accused.is_empty() { return Roles { doers: [], targets: [] } }

  charge = after[..after.find(:word(:by)) else after.size]
  named = last_people(charge).filter(who => not accused.has(who) and main_verb(charge) is not none)
  Roles { doers: accused, targets: or_else(named, Character.all) }
}

// Whether the clause says that it's false, and doesn't just tell of a lie.
fn is_called_false(parts: [Part]) -> Bool {
  at = parts.find(:word(:falsehood)) else return false
  ends_with_be(parts[..at]) and parts.get(at + 1) is none | some(:word(:that) | :people(_))
}

// Whether the event is told as someone's doing, in the cast or not, unlike "Felix wasn't killed".
fn is_someones_doing(verb: Verb, before: [Part], after: [Part], context: Context) -> Bool {
  is_active =
    verb.grammar != :intransitive and not verb.is_noun and not people_at(after, 0).is_empty()
  has_subject = before.any(
    part => part is :word(token) and (token is :other | :finds_out or token.is_someone())
  )
  has_doer =
    (is_active and has_subject) or (verb.grammar is :transitive | :either and has(after, :by))
  (has_doer and verb.denial != :total)
    or context.is_committing
    or not people_after(before, :cause).is_empty()
}

fn is_death(part: Part) -> Bool {
  part is :word(:verb(verb))
    and Verb { ..verb, tense: :plain, denial: :plain }
      == Verb { sense: :fate(:dead), holds: true, grammar: :state }
}

// Whether the words after a blow tell that it kills its victims. They don't in "at Ada's funeral".
fn tells_death_of(victims: [Character], after: [Part]) -> Bool {
  at = after.find_where(part => is_death(part)) else return false
  lead = after[..at]
  if lead is [.., :word(:preposition)] | [.., :word(:preposition), _, :word(:be)] { return false }
  lead.last() == :word(:to) or or_else(last_people(lead), victims) == victims
}

pub fn development(parts: [Part], at: Int, verb: Verb, context: Context) -> Development {
  before = parts[..at]
  after = parts[at + 1..]
  var cast = roles(verb, before, after, context)
  if verb.sense == :wrong and not verb.holds { cast = acquittal(cast, after, context) }

  is_left_behind = before.last() == :word(:out_of)
  is_negated = has(before, :negation) or after.last() == :word(:negation)
  is_denied = if context.is_cleared is not none {
    true
  } else if context.is_prevented {
    is_negated or not is_called_false(parts)
  } else {
    is_negated != has(parts, :falsehood)
  }

  holds = (verb.holds != is_left_behind) != is_denied
  if verb.sense == :wrong and holds and not verb.holds { fail Confusion.needs_two }

  // A blow is fatal in "shoots Felix dead" and "is stabbed to death".
  is_fatal = verb.sense == :fate(:wounded) and tells_death_of(cast.targets, after)
  sense = if is_fatal { Sense.fate(:dead) } else { verb.sense }
  harm: Fate? = if sense is :fate(fate) and fate.worth < 0 and verb.holds { fate } else { none }
  is_harm_denied = harm is not none and not holds

  // "Bruno didn't put Felix in prison" is about Bruno, as "didn't jail Felix" is.
  if is_harm_denied and not verb.is_noun {
    plain = before.filter(part => part == :word(:cause) or not part.is_little_word())
    cast = roles(verb, plain, after, context)
  }

  found = matters(sense, holds, cast)
  if found.is_empty() and sense != :crime {
    fail if sense is :fate(_) | :peril(_) { Confusion.no_one_named } else { Confusion.needs_two }
  }

  // "Felix won't die" is a denial, and whether it's a rumor depends on the plot. So is backing out
  // of an engagement, but "Felix will get out of prison" is a plan like any other.
  is_forecast = context.is_forecast or verb.is_promise
  is_called_off = is_denied != (verb.is_promise and is_left_behind)
  deed = if cast.doers.is_empty() { none } else { harm }
  told = Development {
    outcomes: found.map(matter => Outcome { matter, holds }),
    culprits: if deed is none { [] } else { cast.doers },
    deed,
    has_unknown_doer: is_harm_denied
      and deed is none
      and is_someones_doing(verb, before, after, context),
    source: context.source_of(is_forecast and not is_called_off),
    is_plan: (is_forecast and verb.tense != :surmised)
      or verb.is_promise
      or verb.tense == :foretold,
    is_denied_plan: is_forecast and is_called_off,
    is_pardon: sense == :peril(:pardon),
  }

  // A clearing that isn't made, or isn't of one of the cast, is only talk. So is a "not" that's
  // about something else.
  is_idle_clearing =
    context.is_cleared is some(is_made) and (not is_made or told.is_plan or told.has_unknown_doer)
  if is_idle_clearing or (is_harm_denied and verb.denial == :idle) {
    return Development { ..told.about_nobody(), source: context.source_of(is_forecast: true) }
  }

  if is_harm_denied and has(before, :commits(:unconfessed)) { told.about_nobody() } else { told }
}

// What the clause says about the crime, if it's a short form that isn't planned or prevented.
// `is_cited` is whether someone says it, as Bruno does in "Bruno says Ada accuses Oswald".
pub fn allegation(
  parts: [Part],
  at: Int,
  verb: Verb,
  context: Context,
  is_cited: Bool,
) -> Allegation? {
  if verb.sense != :crime and not verb.is_accusing { return none }
  cast = roles(verb, parts[..at], parts[at + 1..], context)
  holds = has(parts[..at], :negation) == has(parts, :falsehood) and not context.is_prevented
  is_plan = verb.tense == :foretold or (context.is_forecast and verb.tense != :surmised)
  if cast.targets.is_empty()
      or is_plan
      or (context.is_prevented and not context.is_committing)
      or context.is_cleared == false
      or (verb.is_accusing and not holds) {
    return none
  }

  source = if verb.is_accusing and not is_cited {
    Source.rumor(if context.is_passive { none } else { cast.doers.first() })
  } else {
    context.source_of(context.is_forecast)
  }

  Allegation { suspects: cast.targets, holds, source }
}
