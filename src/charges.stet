// Finds the charges after a verb such as "accuses" or "clears", and keeps a list of them together.
// One that names no harm or no victim is passed over, or the next would be taken for a deed of its
// own, as in "accuses Oswald of treason and killing Felix".
//
// `with_plain_charges` is the general rule, and decides such a list after any of these verbs. The
// pass for trials then asks `harm_at` where a blame, a charge or a clearing names its harm. That
// looks in more places, and so may meet a list that the general rule didn't, as in "is cleared of
// any part in treason and killing Felix". Only then does `first_harm` pass over a charge.
import ./accusations {
  Scope, accusing_verbs, charge_part, charged_harm, confessing_verbs, is_charge,
}
import ./lexicon { is_denying }
import ./phrases { Phrase, has_tense, is_gerund, is_someone, names_size }
import ./short_forms { crime_size }
import ./vocabulary { form_of, forms_of, inflections }

// How far the charges may be from their verb or its suspects, as in "clears Oswald in open court of
// killing Felix".
const max_words_between = 8

const acquitting_verbs: Set<Text> = forms_of("acquit exonerate")

// Each verb, and the word that leads from its suspects to their harm.
pub const trial_links: Map<Text, Text> = Map.of_pairs(
  [("clear", "of"), ("blame", "for"), ("charge", "with")].flat_map(
    ((verb, link)) => inflections(verb).map(form => (copy form, copy link))
  )
)

pub fn is_clearing(verb: Phrase) -> Bool { verb.word.starts_with("clear") }

pub fn is_pleading(word: Str) -> Bool {
  word is "plead" | "pleads" | "pleaded" | "pled" | "pleading" | "plea"
}

// Whether charges may follow this word.
pub fn is_charging(word: Str) -> Bool {
  accusing_verbs.has(word)
    or confessing_verbs.has(word)
    or acquitting_verbs.has(word)
    or trial_links.has(word)
    or is_pleading(word)
    or is_denying(word)
    or word is "deny" | "guilty" | "innocent" | "blameless" | "framed"
}

pub fn is_acquitting(phrase: Phrase) -> Bool {
  phrase.token is :verb(verb) and verb.sense == :wrong and not verb.holds
}

// Whether the verb only accuses, as "blames" does and "clears" doesn't.
fn is_accusing(verb: Phrase) -> Bool {
  accusing_verbs.has(verb.word) or trial_links.get(verb.word) is some("for" | "with")
}

// Where the charges begin in the phrases after a verb.
fn charges_at(verb: Phrase, rest: [Phrase]) -> Int? {
  if verb.precedes_of or is_denying(verb.word) { return 0 }
  link = trial_links.get(verb.word) else if accusing_verbs.has(verb.word) { "of" } else { "to" }
  for at, phrase in rest.first_items(max_words_between) {
    if phrase.precedes_of or phrase.word == link or phrase.word == "for" { return at + 1 }
    if phrase.token.is_break() and not is_someone(rest.get(at + 1)) { break }
  }

  none
}

// How many phrases join one charge to the next, as ", and then" does.
fn charge_joiner_size(rest: [Phrase]) -> Int {
  comma = if rest.first()?.word == "," { 1 } else { 0 }
  words = rest[comma..].first_items(2)
  comma
    + (words.find_where(phrase => phrase.word is not "and" | "or" | "but" | "then") else words.size)
}

// The phrases as far as the next link, leaving a list of victims whole.
fn first_charge(rest: [Phrase]) -> [Phrase] {
  part = charge_part(rest)
  size = part.find_where(phrase => phrase.word == "or") else part.size
  if size == 0 or not is_someone(part[size - 1]) { return part[..size] }
  more = names_size(rest[size - 1..]) - 1
  has_more = rest.get(size + more) is some(next) and not next.token.is_break()
  rest[..if has_more { size } else { size + more }]
}

// Whether the phrases could be a charge, and aren't a clause or a deed like "Ada dies" or "flees".
fn may_be_charge(phrases: [Phrase]) -> Bool {
  first = phrases.first() else return false
  if is_someone(first) and phrases.get(1)?.word != "'s" or first.token == :negation { return false }
  for at, phrase in phrases {
    is_tensed = has_tense(phrase) and not phrase.is_noun and phrase.word != "'s"
    is_verb = phrase.token is :be | :cause | :forecast | :says
      or (at == 0 and phrase.token != :other)
      or (at > 0 and form_of(phrase.word) == :present and phrases[at - 1].token != :other)
    if is_charging(phrase.word) or (is_tensed and is_verb) { return false }
  }

  true
}

// What a charge tells. It only stands for the crime in "the murder".
type Told = harm | crime | other_event

// A charge that tells something: where its link begins, where it does, and where it ends.
data Charge { told: Told, link_at: Int, start: Int, end: Int }

fn told_by(charge: [Phrase]) -> Told? {
  if not is_gerund(charge[0]) and crime_size(charge) is not none { return :crime }
  if charged_harm(charge) is not none { return :harm }
  if is_charge(charge) { :other_event } else { none }
}

// Those that tell something, in the list of charges that the phrases begin with.
fn charges_in(rest: [Phrase]) -> List<Charge> {
  var charges = List<Charge>(), link_at = 0, start = 0
  loop {
    charge = first_charge(rest[start..])

    // It's no charge in "accuses Oswald of treason, ruining him".
    is_result = start == link_at + 1
      and rest[link_at].word == ","
      and charge.last()?.token is some(:object_pronoun(_))
    if is_result or not may_be_charge(charge) { return charges }

    end = start + charge.size
    if told_by(charge) is some(told) { charges.push(Charge { told, link_at, start, end }) }
    link_at = end
    start = end + charge_joiner_size(rest[end..])
    if start == end { return charges }
  }
}

// Whether a list can go on from this charge, and still be read as this verb's. That of an
// accusation can't go on from "the murder", or at all if it isn't made.
fn can_go_on(verb: Phrase, is_done: Bool, told: Told, first: Phrase) -> Bool {
  if is_accusing(verb) and not is_done { return false }
  match told {
    :harm => true
    :crime => first.is_noun and not is_accusing(verb) and not is_denying(verb.word)
    :other_event => accusing_verbs.has(verb.word) or confessing_verbs.has(verb.word)
  }
}

// Adds the charges that can be read after the verb that `plain` ends with, and returns how many
// phrases that stands for.
fn add_charges(edit plain: List<Phrase>, rest: [Phrase], is_done: Bool) -> Int {
  verb = copy plain[plain.size - 1]
  start = charges_at(verb, rest) else return 0
  charges = rest[start..]
  if charges is [Phrase { word: "having", .. }, _, link, deed, ..]
      and link.token == :and_
      and form_of(deed.word) == :past {
    plain.extend(rest[..=start])
    return start + 3  // as in "having robbed and killed Felix"
  }

  all = charges_in(charges)
  last = all.last() else return 0

  // A comma alone makes no list of "clears the room of guests, killing Ada".
  is_listed = charges.first_items(last.end + 2).any(phrase => phrase.word is "and" | "or" | "but")
  if not is_listed and not accusing_verbs.has(verb.word) { return 0 }
  kept = all.filter(one => one == last or can_go_on(verb, is_done, one.told, charges[one.start]))

  // An acquittal only denies the deed after it, but a clearing takes in a whole list.
  is_plea = plain.get(plain.size - 2) is some(lead) and is_pleading(lead.word)
  if is_acquitting(verb) and kept.size > 1 and not is_plea {
    word = if start == 0 or rest[0].token == :by { "cleared" } else { "clears" }
    plain[plain.size - 1] = Phrase { ..verb, token: :other, word }
  }

  plain.extend(rest[..start])
  for place, one in kept {
    plain.extend(charges[if place == 0 { one.start } else { one.link_at }..one.end])
  }

  start + last.end
}

pub fn with_plain_charges(phrases: [Phrase]) -> List<Phrase> {
  var plain = List<Phrase>(), scope = Scope {}, at = 0
  var accusing: Phrase? = none  // the last such verb in this sentence
  while at < phrases.size {
    (phrase, rest) = (phrases[at], phrases[at + 1..])

    // The verb is left out in "accuses Oswald of treason and Bruno of killing Felix".
    is_accused = plain.last()?.token == :and_ and is_someone(phrase) and phrase.precedes_of
    if is_accused and accusing is some(verb) and charged_harm(rest) is not none { plain.push(verb) }

    plain.push(phrase)
    is_done = scope.allows(phrase)
    scope = scope.after(phrases[at..])
    at += 1
    if phrase.token == :stop { accusing = none }
    if is_charging(phrase.word) or is_acquitting(phrase) {
      size = add_charges(edit plain, rest, is_done)
      is_open = size == 0 and accusing_verbs.has(phrase.word) and is_someone(rest.first())
      accusing = if is_open { phrase } else { none }
      at += size
    }
  }

  plain
}

pub fn is_harm(rest: [Phrase]) -> Bool {
  charged_harm(rest) is not none or crime_size(rest) is not none
}

// Whether the phrase can't stand between a verb and its harm, since it tells something else.
fn ends_case(phrase: Phrase) -> Bool {
  is_verb = phrase.token is :verb(_) or (has_tense(phrase) and not is_someone(phrase))
  phrase.token is :stop | :pause(:link | :who) or (is_verb and not phrase.is_noun)
}

// Where the harm begins in charges that `with_plain_charges` may have missed. It's past the first
// in "treason and killing Felix". Only a clearing can go on from "the murder".
fn first_harm(verb: Phrase, charges: [Phrase]) -> Int? {
  if charges is [_, Phrase { token: :and_, .. }, next, ..] {
    goes_on = is_clearing(verb) and is_harm(charges)
    is_deed = is_gerund(next) and is_harm(charges[2..])
    if crime_size(charges[2..]) is not none or (is_deed and not goes_on) { return 2 }
  }

  if is_harm(charges) { 0 } else { none }
}

// The place just past a trial verb's link, if that may be at this position in the phrases after it.
// It allows more than `charges_at`, which takes the first link that it finds, since this one only
// counts if a harm follows.
fn past_link(verb: Phrase, rest: [Phrase], at: Int) -> Int? {
  link = try trial_links.get(verb.word)
  word = rest[at].word
  if word == link or word == "for" or (link == "of" and word == "in") { return at + 1 }

  // An "of" is no phrase, and an adverb hides it in "is cleared entirely of killing Felix".
  lead = rest.get(at - 1) else verb
  follows_of = lead.precedes_of or at == 0 or (is_someone(lead) and word != "'s")
  if link == "of" and follows_of { at } else { none }
}

// Where the harm begins in the phrases after a verb, if its link is at or just past `start`.
pub fn harm_at(verb: Phrase, rest: [Phrase], start: Int) -> Int? {
  for at in start..min(start + max_words_between, rest.size) {
    if past_link(verb, rest, at) is some(first)
        and first_harm(verb, rest[first..]) is some(skipped) {
      return first + skipped
    }

    if ends_case(rest[at]) { break }
  }

  none
}
