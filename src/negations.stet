// Works out what a "not" is about, so that it denies no death in "Viola doesn't know how Felix
// died" or "Nobody comes to Felix's funeral". A "not" is decided by the first of these to take it.
//
// 1. `without_emphasis` drops that of "not only".
// 2. `is_spent_at_once` leaves it to the next words, as in "doesn't know" or "with no warning".
// 3. `spend_on_mourning` does so in "doesn't mourn Felix's death". It has to wait for the pass that
//    finds such nouns.
// 4. `with_denials_placed` is the general rule for any that's left.
//
// After 1 to 3 the event is told as a fact, so those lines kill a living Felix. The general rule
// can't stand in for them, since it only makes a line like "Nobody saw Felix die" change nothing.
// "Bruno, not Oswald," and "fails to stop" aren't stray, and belong to lists and preventions.
import ./phrases { Phrase, is_gerund, is_someone, last_part }
import ./vocabulary { Denial, Verb, forms_of }
import ./words { is_onlooking, knowing_verbs, max_words_near, mourning_verbs }

// What follows one of these and "that" is so, with or without a "not".
const feeling_words: Set<Text> =
  forms_of("care mind understand remember forget matter aware idea secret sorry glad sad happy")

const burial_words: Set<Text> = forms_of("funeral corpse bury")

// To deny one of these is to deny the event, as in "not the case that" or "had no part in".
const partaking_words: Set<Text> = forms_of(
  [
    "case way mean time fact truth chance danger risk sign intention attempt capable responsible",
    "let allow hold part share hand role involve behind arrange succeed go end",
  ].join(" ")
)

// The words without the first of "not only" or "almost certainly", which denies nothing.
pub fn without_emphasis(words: [Text]) -> List<Text> {
  var kept = List<Text>()
  for at, word in words {
    if words[at..] is not ["not", "only" | "merely", ..] | ["almost", "certainly" | "surely", ..] {
      kept.push(word)
    }
  }

  kept
}

// Whether a "not" passes over this phrase to the next, as it does "yet" and "be".
fn is_passed_over(phrase: Phrase) -> Bool {
  phrase.token is :be | :helper
    or phrase.word is "yet" | "ever" | "quite" | "at" | "can" | "will" | "'ll" | "would" | "has"
      | "had" | "take"
}

// Whether the phrases after a "not" are like "yet know how Felix died" or "sorry that he's dead".
fn takes_for_granted(rest: [Phrase]) -> Bool {
  at = rest.first_items(max_words_near).find_where(phrase => not is_passed_over(phrase))
    else return false
  verb = rest[at]
  after = rest[at + if rest.get(at + 1)?.word == "yet" { 2 } else { 1 }..]
  next = after.first() else return false
  if verb.token == :finds_out { return true }
  if not knowing_verbs.has(verb.word) {
    return next.word == "that" and (feeling_words.has(verb.word) or mourning_verbs.has(verb.word))
  }

  next.word is "that" | "about"
    or is_someone(next)
    or (next.word is "how" | "where" | "who" | "what" and after.get(1)?.token != :to)
}

// Whether the "not" at this position is only about the words just after it.
pub fn is_spent_at_once(phrases: [Phrase], at: Int) -> Bool {
  is_manner = phrases[at].word is "no" | "nobody"
    and phrases.get(at - 1)?.word is some("with" | "for")
    and phrases.get(at + 1)?.token == :other
  is_manner or takes_for_granted(phrases[at + 1..])
}

// Leaves the "not" to its verb, if the phrases before an event end like "doesn't weep over".
pub fn spend_on_mourning(edit before: List<Phrase>) {
  for at in max(before.size - 2, 1)..before.size {
    is_granting = mourning_verbs.has(before[at].word) or knowing_verbs.has(before[at].word)
    if is_granting and before[at - 1].token == :negation { before[at - 1].token = :helper }
  }
}

fn is_event_noun(phrase: Phrase) -> Bool { phrase.token is :verb(verb) and verb.is_noun }

// Whether the phrases go on to a subject of their own, as "that Felix is dead" and "killing Felix"
// do, and "Felix to prison" doesn't. They end with the event.
fn has_inner_clause(rest: [Phrase]) -> Bool {
  for at, phrase in rest {
    next = rest.get(at + 1) else return is_event_noun(phrase) or is_gerund(phrase)
    if phrase.token == :to and not is_someone(next) and not next.is_noun { break }
    if is_gerund(phrase) or (is_someone(phrase) and next.token is not :preposition | :to) {
      return true
    }
  }

  false
}

// Whether a "not" is about something else, if these phrases come between it and the event.
fn is_about_other(between: [Phrase], event: Phrase) -> Bool {
  // It's only a death in "Felix isn't a corpse".
  is_burial = burial_words.has(event.word) and (event.determiner != "a" or is_event_noun(event))
  if is_burial or between.any(phrase => phrase.token == :finds_out) { return true }

  at = between.find_where(phrase => {
    not (is_passed_over(phrase) or is_someone(phrase) or phrase.token == :preposition)
      and phrase.word is not "nor" | "or" | "that"
  }) else return false

  head = between[at]
  if head.token is not :other | :hears { return false }
  is_owned = between.last()?.word == "'s" and event.word != "dead"
  is_owned or (not partaking_words.has(head.word) and has_inner_clause(between[at + 1..] + [event]))
}

fn denial_of(before: [Phrase], event: Phrase, after: [Phrase]) -> Denial {
  if after
      is [Phrase { token: :by, .. }, Phrase { word: "nobody" | "anybody" | "anyone", .. }, ..] {
    return :total
  }

  // A "not" reaches across a list of names, as in "Nobody saw Felix and Ada die".
  lead = last_part(before.last_items(max_words_near), :and_or_comma)
  at = lead.find_last_where(phrase => phrase.token is :negation | :falsehood | :prevents(true))
    else return :plain
  between = lead[at + 1..]

  // As in "stops mourning Felix's death" or "doesn't seem to know that he's dead".
  seen_at = between.find_last_where(phrase => is_onlooking(phrase.word))
  if seen_at is some(seen) and has_inner_clause(between[seen + 1..] + [event]) { return :idle }
  if lead[at].token != :negation { return :plain }
  if is_about_other(between, event) { return :idle }
  if lead[at].word == "nobody" and between.first()?.word != "else" { :total } else { :plain }
}

// Whether the phrase here is like the end of "Felix's death surprises nobody".
fn is_idle_nobody(phrases: [Phrase], at: Int) -> Bool {
  phrases[at].word == "nobody"
    and phrases.get(at + 1)?.token is none | some(:and_ | :but | :pause(_) | :stop)
    and phrases.get(at - 1) is some(lead)
    and (lead.token == :other
      or (lead.word is "by" | "to" and is_onlooking(phrases.get(at - 2)?.word else "")))
    and phrases[..at].last_items(max_words_near).any(phrase => phrase.token is :verb(_))
}

// The phrases with each event marked by what a "not" beside it is about.
pub fn with_denials_placed(take phrases: List<Phrase>) -> List<Phrase> {
  for at in 0..phrases.size {
    if is_idle_nobody(phrases, at) { phrases[at].token = :other }
    if phrases[at].token is :verb(verb) and not verb.is_promise {
      denial = denial_of(phrases[..at], phrases[at], phrases[at + 1..])
      phrases[at].token = :verb(Verb { ..verb, denial })
    }
  }

  phrases
}
