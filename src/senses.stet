// Settles the words that have a second sense. Nothing is judged or denied in "a false beard" or
// "doesn't know that Felix is dead", and nobody is jilted in "leaves Felix ruined".
import ./negations { opens_question, takes_for_granted }
import ./phrases { Phrase, has_tense, is_someone }
import ./tokens { Token }
import ./vocabulary { form_of, forms_of }

// Whether the word is as in "wears a false beard" or "finds true love", and not "a false alarm".
fn describes_thing(before: [Phrase], phrase: Phrase, next: Phrase) -> Bool {
  if next.token is not :other | :verb(_) { return false }
  if next.word is "that" | "alarm" | "news" | "story" | "tale" | "accusation" | "charge" {
    return false
  }

  lead = before.last() else return phrase.is_noun
  is_object = lead.token == :other
    and lead.word is not "proves" | "proved" | "comes" | "came"
    and (has_tense(lead) or is_someone(before.get(before.size - 2)))
  phrase.is_noun or is_object or lead.token is :preposition | :verb(_) | :cause
}

fn is_posture(phrase: Phrase, next: Phrase) -> Bool {
  not phrase.is_noun
    and not next.is_noun
    and (next.token is :preposition | :verb(_)
      or next.word is "down" | "there" | "awake" | "asleep")
}

// The words without the first of "not only" or "almost certainly", which denies nothing.
pub fn without_emphasis(words: [Text]) -> List<Text> {
  var kept = List<Text>()
  for at, word in words {
    if words[at..] is not ["not", "only" | "merely", ..] | ["almost", "certainly" | "surely", ..] {
      kept.push(word)
    }
  }

  kept
}

// Whether the phrases begin like "innocent of killing" or "acquitted of killing".
fn clears_of_deed(rest: [Phrase]) -> Bool {
  [first, ..] = rest else return false
  deed = rest.get(if rest.get(1)?.word == "for" { 2 } else { 1 }) else return false
  first.token is :verb(verb)
    and verb.sense == :wrong
    and not verb.holds
    and deed.token is :verb(_)
    and form_of(deed.word) == :progressive
}

fn is_state(phrase: Phrase) -> Bool {
  phrase.token is :verb(verb) and (verb.grammar == :state or form_of(phrase.word) == :past)
}

// The token that the phrase at this position stands for.
fn token_in_place(phrases: [Phrase], at: Int) -> Token {
  (before, phrase) = (phrases[..at], phrases[at])
  if phrase.word == "mistake" and before.last()?.token is some(:by | :cause) { return :other }

  // Oswald denies no deed in "Oswald no longer has Felix in prison".
  if phrase.token == :cause and before is [.., who, Phrase { word: "no", .. }] and is_someone(who) {
    return :helper
  }

  next = phrases.get(at + 1) else return phrase.token
  is_leaving = phrase.word is "leave" | "leaves" | "leaving" | "left" and is_someone(next)
  if is_leaving and phrases.get(at + 2) is some(state) and is_state(state) { return :cause }
  if opens_question(phrases, at) { return :finds_out }
  if clears_of_deed(phrases[at..]) { return :negation }
  if phrase.token == :negation {
    is_manner = phrase.word is "no" | "nobody"
      and before.last()?.word is some("with" | "for")
      and next.token == :other
    return if is_manner or takes_for_granted(phrases[at + 1..]) { :helper } else { :negation }
  }

  if phrase.token is :falsehood | :other and phrase.word is "lie" | "lies" | "lay" | "lying" {
    return if is_posture(phrase, next) { :be } else { phrase.token }
  }

  is_everyday = phrase.token is :falsehood | :truth and match phrase.word {
    "true" | "false" => describes_thing(before, phrase, next)
    "is" => next.token == :to  // "is off to Venice"
    "cancel" | "cancels" | "canceled" | "cancelled" | "calls" | "called" =>
      next.token == :other and next.is_noun
    else => false
  }

  if is_everyday { :other } else { phrase.token }
}

pub fn with_second_senses(take phrases: List<Phrase>) -> List<Phrase> {
  for at in 0..phrases.size { phrases[at].token = token_in_place(phrases, at) }
  phrases
}
