// Gives a word its second sense, where the words beside it call for that. Nobody is jilted in
// "leaves Felix ruined", and nobody lies in "lies dead".
import ./charges { is_acquitting }
import ./negations { is_spent_at_once }
import ./phrases { Phrase, is_someone }
import ./tokens { Token }
import ./verdicts { has_everyday_sense }
import ./vocabulary { form_of, forms_of }
import ./words { is_onlooking }

const asking_verbs: Set<Text> =
  forms_of("ask wonder guess care understand remember forget reveal investigate idea")

// Whether the phrase here is like the "who" of "Viola knows who killed Felix", which isn't Viola.
fn opens_question(phrases: [Phrase], at: Int) -> Bool {
  [asking, next, ..] = phrases[at..] else return false
  if asking.word is not "who" | "what" or is_someone(next) { return false }
  before = phrases[..at].last_items(3)
  if before is [.., verb, hearer] and is_someone(hearer) {
    return verb.word is "ask" | "asks" | "asked" | "tell" | "tells" | "told"
  }

  // Any verb will do just after its subject or its "not".
  if before is [.., lead, Phrase { token: :other, is_noun: false, word, .. }]
      and word != "alone"
      and (is_someone(lead) or lead.token is :negation | :helper) {
    return true
  }

  start = 1 + (before.find_last_where(one => is_someone(one) or one.token.is_break()) else -1)
  before[start..].any(
    one => is_onlooking(one.word) or asking_verbs.has(one.word) or one.token is :says | :hears
  )
}

// Whether the phrases begin like "lies dead" or "lying down".
fn is_posture(rest: [Phrase]) -> Bool {
  rest is [verb, next, ..]
    and verb.word is "lie" | "lies" | "lay" | "lying"
    and not verb.is_noun
    and not next.is_noun
    and (next.token is :preposition | :verb(_)
      or next.word is "down" | "there" | "awake" | "asleep")
}

// Whether the phrases begin like "innocent of killing" or "acquitted of killing".
fn clears_of_deed(rest: [Phrase]) -> Bool {
  is_acquitting(rest[0])
    and rest.get(if rest.get(1)?.word == "for" { 2 } else { 1 }) is some(deed)
    and deed.token is :verb(_)
    and form_of(deed.word) == :progressive
}

// Whether the phrases begin like "leaves Felix ruined".
fn leaves_in_state(rest: [Phrase]) -> Bool {
  rest is [leaving, who, state, ..]
    and leaving.word is "leave" | "leaves" | "leaving" | "left"
    and is_someone(who)
    and state.token is :verb(verb)
    and (verb.grammar == :state or form_of(state.word) == :past)
}

// Whether the phrases end like "Oswald no longer", who denies no deed in "has Felix in prison".
fn ends_with_no_longer(before: [Phrase]) -> Bool {
  before is [.., who, Phrase { word: "no", .. }] and is_someone(who)
}

fn second_sense(phrases: [Phrase], at: Int) -> Token? {
  match phrases[at].token {
    :verb(_) if leaves_in_state(phrases[at..]) => Token.cause
    :verb(_) if clears_of_deed(phrases[at..]) => Token.negation
    :cause if ends_with_no_longer(phrases[..at]) => Token.helper
    :negation if is_spent_at_once(phrases, at) => Token.helper
    :pause(:who) | :other if opens_question(phrases, at) => Token.finds_out
    :falsehood | :other if is_posture(phrases[at..]) => Token.be
    :falsehood | :truth if has_everyday_sense(phrases, at) => Token.other
    else => none
  }
}

// These share one pass because each goes by the settled sense of the words before it, and the first
// sense of those after it.
pub fn with_second_senses(take phrases: List<Phrase>) -> List<Phrase> {
  for at in 0..phrases.size {
    if second_sense(phrases, at) is some(token) { phrases[at].token = token }
  }

  phrases
}
