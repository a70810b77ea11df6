// Settles the tokens whose meaning depends on their neighbors, as "feared" in "Ada feared that
// Felix was dead" and "Felix is feared dead", or "to" in "schemes to flee" and "goes to prison".
import ./openings { Plan, linking_verb_size }
import ./phrases { Phrase, begins_with_verb, has_tense, is_deed, is_someone }
import ./tokens { Token }
import ./vocabulary { form_of }

// Whether the phrase is like "the claim" or "Ada's claim", and unlike "Ada's claiming".
fn is_noun(phrases: [Phrase], at: Int) -> Bool {
  is_owned = phrases.get(at - 1)?.word == "'s" and form_of(phrases[at].word) is :plain | :present
  phrases[at].is_noun or is_owned
}

// Whether the verb is as in "is often said", or "Felix feared dead".
fn is_passive(phrases: [Phrase], at: Int) -> Bool {
  if form_of(phrases[at].word) != :past { return false }
  before = phrases[..at].last_where(phrase => phrase.token is not :helper | :negation)
  if before?.token == :be { return true }
  phrases.get(at + 1) is some(next) and next.token is :verb(_) and not next.is_noun
}

// Whether a rumor is being passed on, as in "there is a rumor", "a rumor is spread" or "Rumor:",
// and not judged, as in "the rumor is true".
fn is_passed_on(phrases: [Phrase], at: Int) -> Bool {
  next = phrases[at + 1..].first_where(phrase => phrase.token != :be) else return false
  phrases.get(at - 2)?.word == "there"
    or next.word is "spread" | "spreads" | "spreading" | "starts" | "started"
    or (next.token is :pause(_) and at == 0 and not phrases[at].is_noun)
}

// Whether the phrase only describes a noun that follows, as in "Oswald's" or "the cold dark".
fn is_modifier(phrases: [Phrase], at: Int) -> Bool {
  phrase = phrases[at]
  if phrase.word == "'s" or phrases.get(at + 1)?.word == "'s" { return true }
  if at == 0 {
    phrase.is_noun or phrase.token == :other
  } else {
    phrase.token == :other and not phrase.is_noun and not has_tense(phrase)
  }
}

// Where the phrases after an "out of" name what's left behind or lost. Returns none for a motive,
// or for anything else that's no part of the plot, as in "out of spite" or "out of the window".
fn left_behind_at(rest: [Phrase]) -> Int? {
  for at, phrase in rest.first_items(3) {
    is_described = at > 0 and not phrase.is_noun and not begins_with_verb(rest[at..])
    if is_described
        and phrase.word is "prison" | "jail" | "dungeon" | "exile" | "money" | "gold" | "marriage"
          | "wedding" {
      return at
    }

    if not is_modifier(rest, at) { break }
  }

  first = try rest.first()
  :verb(verb) = first.token else return none
  if first.word == "love" {
    return if rest.get(1)?.word == "for" { none } else { 0 }
  }

  if verb.grammar == :state or first.is_noun or form_of(first.word) == :progressive {
    0
  } else {
    none
  }
}

// Whether the phrases begin like "that Felix is dead" or "as Felix dies".
fn opens_inner_clause(rest: [Phrase]) -> Bool {
  rest is [first, second, third, ..]
    and first.word is "that" | "as" | "until" | "since"
    and is_someone(second)
    and (first.word == "that" or not third.token.is_break())
}

// Whether the phrase is the "that" of "says that nobody killed Felix", and so names no stranger.
fn is_said_of_nobody(phrases: [Phrase], at: Int) -> Bool {
  phrases[at].word == "that"
    and phrases.get(at - 1)?.token is some(:says | :hears | :hearsay)
    and phrases.get(at + 1)?.word is some("nobody" | "no")
}

// Whether the phrase at this position is like "tells" in "Ada tells Viola", who only listens.
fn is_addressed(phrases: [Phrase], at: Int) -> Bool {
  is_someone(phrases.get(at - 1))
    and phrases[at].word is "tell" | "tells" | "told"
    and phrases[at + 1..] is [hearer, next, ..]
    and is_someone(hearer)
    and (next.token.is_break() or next.is_noun)
}

fn token_at(phrases: [Phrase], at: Int, has_subject: Bool) -> Token {
  match phrases[at].token {
    :rumor if is_passed_on(phrases, at) => :hearsay
    :says if is_noun(phrases, at) => if is_passed_on(phrases, at) { :hearsay } else { :rumor }
    :says if is_passive(phrases, at) => if phrases[at].word == "told" { :hears } else { :hearsay }
    :forecast if is_noun(phrases, at) => :plan
    :to if is_deed(phrases[at + 1..], has_subject) => :infinitive
    :preposition if phrases[at].word == "out" and left_behind_at(phrases[at + 1..]) is not none =>
      :out_of
    :other if opens_inner_clause(phrases[at..]) or is_said_of_nobody(phrases, at) => :that
    else => phrases[at].token
  }
}

pub fn tokens_of(phrases: [Phrase]) -> List<Token> {
  var tokens = List<Token>(), has_subject = false, plan = Plan.absent  // in this sentence
  var resume_at = 0, passage = 0
  for at, phrase in phrases {
    while passage < phrase.passage {
      tokens.push(:quotation_mark)
      passage += 1
    }

    for who in phrase.mentioned { tokens.push(:mention(who)) }

    // A lone "out", as in "bleeds out", says nothing.
    if at < resume_at or (phrase.word == "out" and phrase.token == :other) { continue }

    var token = token_at(phrases, at, has_subject)
    if token == :out_of and left_behind_at(phrases[at + 1..]) is some(left) {
      resume_at = at + 1 + left
    }

    if linking_verb_size(phrases[at..]) is some(size) {
      token = :be
      resume_at = at + size
    }

    tokens.append(plan.implied_tokens(phrases, at))

    // The unknown words in "schemes to seize" are verbs, so neither is a new subject.
    if token == :infinitive and tokens.last() == :other { _ = tokens.pop() }
    if token != :other or tokens.last() != :infinitive { tokens.push(token) }

    if token == :says and is_addressed(phrases, at) { tokens.push(:to) }

    has_subject = token != :stop and (has_subject or is_someone(phrase))
    plan = plan.after(token, phrases[at..])
  }

  tokens
}
