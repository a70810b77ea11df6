// Finds people and things from outside the cast, so that their fate isn't taken for anyone's in it.
import ./phrases { Phrase, is_someone }
import ./tokens { Token }
import ./vocabulary { Verb, form_of, forms_of, linking_verbs }
import ./words { knowing_verbs }

// Verbs whose object may have an event of its own, as in "sees the cook die".
const witness_verbs: Set<Text> = forms_of("find see saw seen watch let make made")

// Whether the phrases begin like "the cook die" or "his dog is dead", and unlike "a hidden
// treasure".
fn is_stranger_event(rest: [Phrase]) -> Bool {
  at = rest.find_where(phrase => phrase.token != :other) else return false
  event = rest[at]
  if at == 0 or not rest[0].is_noun or event.is_noun { return false }
  match event.token {
    :be | :cause => true
    :verb(verb) => verb.grammar is :intransitive | :either
      or event.word is "dead" | "alive" | "dying" | "ill" | "sick" | "unwell" | "unhurt"
        | "unharmed"
      or (event.word is "rich" | "poor" | "king" | "queen" and at == rest.size - 1)
    else => false
  }
}

// Whether a stranger's own clause begins here, as after "sees", "finds" or "learns that".
pub fn opens_stranger_clause(phrases: [Phrase], at: Int) -> Bool {
  lead = phrases.get(at - 1) else return false
  before = phrases.get(at - 2)?.word else ""
  if lead.word == "that" {
    return knowing_verbs.has(before) and phrases[at].token is :other | :verb(_)
  }

  (witness_verbs.has(lead.word) or knowing_verbs.has(lead.word))
    and before is not "is" | "are" | "was" | "were" | "be" | "been"
    and is_stranger_event(phrases[at..].first_items(4))
}

// Whether the title here is someone else's, as in "meets the king" or "bows to the new queen".
fn is_strangers_title(phrases: [Phrase], at: Int) -> Bool {
  if phrases[at].word is not "king" | "queen" | "knight" | "hero" | "heroine" | "prisoner"
      | "beggar" | "traitor" | "coward" {
    return false
  }

  start = if phrases[at].is_noun { at } else { at - 1 }
  lead = phrases.get(start - 1) else return false
  if not phrases[start].is_noun or (start < at and phrases[start].token != :other) { return false }
  if lead.token is :preposition | :to { return lead.word != "into" }

  lead.token == :other
    and is_someone(phrases.get(start - 2))
    and not linking_verbs.has(lead.word)
    and not ["prove", "remain", "stay", "turn", "look"].any(verb => lead.word.starts_with(verb))
}

// Whether the title here is just before a name. It's no event, even where it may not be theirs.
fn precedes_name(phrases: [Phrase], at: Int) -> Bool {
  phrases[at..] is [title, next, ..]
    and title.word is "king" | "queen"
    and next.token is :person(_)
    and next.passage == title.passage
}

// Whether the phrases after "is" are like "murdering", which makes no passive.
fn is_doing(rest: [Phrase]) -> Bool {
  rest.first_items(3).first_where(phrase => phrase.token is not :negation | :helper) is some(deed)
    and deed.token is :verb(verb)
    and verb.grammar is :transitive | :either
    and not verb.is_promise
    and not deed.is_noun
    and form_of(deed.word) == :progressive
}

// Whether the word is a verb here, as "jail" is in "will jail the cook", and not in "goes to jail".
fn is_state_used_as_verb(phrases: [Phrase], at: Int) -> Bool {
  before = phrases.get(at - if phrases.get(at - 1)?.token == :to { 2 } else { 1 })
  phrases[at].word is "jail" | "free" | "exile" | "ruin" | "bankrupt" | "disgrace" | "knight"
      | "crown"
    and not phrases[at].is_noun
    and (is_someone(before) or before?.token is some(:forecast | :negation))
}

// The token at this position, changed if it would put one of the cast in a stranger's place.
fn token_beside_stranger(phrases: [Phrase], at: Int) -> Token {
  has_noun_next = phrases.get(at + 1)?.is_noun == true
  match phrases[at].token {
    :be if phrases[at].word != "'s" and is_doing(phrases[at + 1..]) => :helper
    :verb(_) if is_strangers_title(phrases, at) or precedes_name(phrases, at) => :other

    // "Drowns the cat" isn't "drowns".
    :verb(verb)
      if has_noun_next and (verb.grammar == :either or is_state_used_as_verb(phrases, at)) =>
        :verb(Verb { ..verb, grammar: :transitive })
    else => phrases[at].token
  }
}

pub fn with_strangers(take phrases: List<Phrase>) -> List<Phrase> {
  for at in 0..phrases.size { phrases[at].token = token_beside_stranger(phrases, at) }
  phrases
}
