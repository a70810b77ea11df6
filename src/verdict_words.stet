// Tells a verdict's words from their everyday senses, as in "a false beard" or "is lying dead".
import ./phrases { Phrase, has_tense, is_someone }
import ./scanner { Token }

// Whether the word is as in "wears a false beard" or "finds true love", and not "a false alarm".
fn describes_thing(before: [Phrase], phrase: Phrase, next: Phrase) -> Bool {
  if next.token is not :other | :verb(_) { return false }
  if next.word is "that" | "alarm" | "news" | "story" | "tale" { return false }
  lead = before.last() else return phrase.is_noun
  is_object = lead.token == :other
    and not lead.word.starts_with("prove")
    and (has_tense(lead) or is_someone(before.get(before.size - 2)))
  phrase.is_noun or is_object or lead.token is :preposition | :verb(_) | :cause
}

fn is_posture(phrase: Phrase, next: Phrase) -> Bool {
  not phrase.is_noun
    and not next.is_noun
    and (next.token is :preposition | :verb(_)
      or next.word is "down" | "there" | "awake" | "asleep")
}

// The token that the phrase at this position stands for.
pub fn everyday_token(phrases: [Phrase], at: Int) -> Token {
  (before, phrase) = (phrases[..at], phrases[at])
  if phrase.word == "mistake" and before.last()?.token is some(:by | :cause) { return :other }

  next = phrases.get(at + 1) else return phrase.token
  if phrase.token is :falsehood | :other and phrase.word is "lie" | "lies" | "lay" | "lying" {
    return if is_posture(phrase, next) { :be } else { phrase.token }
  }

  is_everyday = phrase.token is :falsehood | :truth and match phrase.word {
    "true" | "false" => describes_thing(before, phrase, next)
    "is" => next.token == :to  // "is off to Venice"
    "cancel" | "cancels" | "canceled" | "cancelled" | "calls" | "called" =>
      next.token == :other and next.is_noun
    else => false
  }

  if is_everyday { :other } else { phrase.token }
}
