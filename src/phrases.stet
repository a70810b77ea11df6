// A phrase is a word or a few that stand for one token. These are the small questions about phrases
// that several passes ask, and words.stet has those about words.
import ./cast { Character }
import ./lexicon { token_of }
import ./tokens { Token }
import ./vocabulary { form_of }
import ./words { max_epithets }

// A token, the first word that it was made from, and what the little words around it showed.
pub data Phrase {
  token: Token,
  word: Text,
  is_noun: Bool = false,            // by its article or its owner
  determiner: Text = "",            // the article or possessive that was dropped before it
  mentioned: List<Character> = [],  // in words that were taken out before it
  precedes_of: Bool = false,
  passage: Int = 0,  // how many quotation marks come before it, if it was typed
}

pub fn is_someone(phrase: Phrase?) -> Bool { phrase is some(it) and it.token.is_someone() }

// Whether the word looks like a verb with a tense, which a deed that's only planned doesn't have.
pub fn has_tense(phrase: Phrase?) -> Bool {
  phrase is some(it) and form_of(it.word) is :present | :past
}

pub fn is_gerund(phrase: Phrase) -> Bool {
  not phrase.is_noun
    and form_of(phrase.word) == :progressive
    and phrase.word is not "king" | "wedding" | "morning" | "evening" | "during"
    and not phrase.word.ends_with("thing")
}

// The phrase as a deed, since "dying" is elsewhere only a danger, and "going to" a plan.
pub fn as_deed(phrase: Phrase) -> Phrase {
  word = match phrase.word {
    "dying" => "dies"
    "fleeing" => "flees"
    "freeing" => "frees"
    "going" => "goes"
    "getting" if phrase.token == :other => "gets"
    "having" | "making" | "sending" | "putting" | "throwing" => "makes"
    else => return phrase
  }

  Phrase { ..phrase, token: token_of(word) }
}

// Whether the phrases begin with a verb that the game knows. A word like "jail" is one only if it's
// done to someone.
pub fn begins_with_verb(phrases: [Phrase]) -> Bool {
  first = phrases.first() else return false
  match first.token {
    _ if first.is_noun => false
    :verb(verb) => verb.grammar != :state or first.word == "live" or is_someone(phrases.get(1))
    :be | :cause | :helper | :negation | :falsehood | :hearsay | :says | :hears | :forecast => true
    :finds_out | :commits(_) | :prevents(_) => true
    else => false
  }
}

// Whether the phrases after a "to" are a deed, and not a place or a result. An unknown word is
// taken for a deed, unless the sentence goes on without it, as in "the voyage to Venice kills
// Felix".
pub fn is_deed(rest: [Phrase], has_subject: Bool) -> Bool {
  [Phrase { token: :other, is_noun: false, .. }, next, ..] = rest else return begins_with_verb(rest)
  if is_someone(next) { return has_subject or not has_tense(rest.get(2)) }
  not (next.token.is_break()
    or next.word == "where"
    or (begins_with_verb(rest[1..]) and has_tense(next)))
}

// Where the name is, if the phrases begin like "Felix" or "poor old Felix".
pub fn name_at(rest: [Phrase]) -> Int? {
  at = try rest.first_items(max_epithets + 1).find_where(phrase => is_someone(phrase))
  is_described = rest[..at].all(phrase => {
    phrase.word is "poor" | "beloved" | "king" | "queen"
      or (phrase.token == :other and not has_tense(phrase))
  })

  if is_described { at } else { none }
}

pub fn is_between_names(phrases: [Phrase], at: Int) -> Bool {
  is_someone(phrases.get(at - 1)) and is_someone(phrases.get(at + 1))
}

pub fn joins_names(phrases: [Phrase], at: Int) -> Bool {
  is_between_names(phrases, at) and phrases[at].token is :and_ | :pause(:comma)
}

// How many of these phrases are a list of names, as in "Felix, Ada and Viola".
pub fn names_size(rest: [Phrase]) -> Int {
  if not is_someone(rest.first()) { return 0 }
  var size = 1
  while joins_names(rest, size) { size += 2 }
  size
}

// Which of the breaks between two names are taken for part of a list, and so end no clause. The
// words alone can't always tell, so each pass takes the view that suits what it's looking for.
pub type Joiners = no_break | and_or_comma | all_but_stop

pub fn is_clause_edge(phrases: [Phrase], at: Int, joiners: Joiners) -> Bool {
  phrases[at].token.is_break() and match joiners {
    :no_break => true
    :and_or_comma => not joins_names(phrases, at)
    :all_but_stop => phrases[at].token == :stop or not is_between_names(phrases, at)
  }
}

// The phrases as far as the end of their first clause.
pub fn first_part(rest: [Phrase], joiners: Joiners) -> [Phrase] {
  for at in 0..rest.size {
    if is_clause_edge(rest, at, joiners) { return rest[..at] }
  }

  rest
}

// The phrases since the start of their last clause.
pub fn last_part(before: [Phrase], joiners: Joiners) -> [Phrase] {
  for at in reverse 0..before.size {
    if is_clause_edge(before, at, joiners) { return before[at + 1..] }
  }

  before
}
