// Settles the tokens whose meaning depends on their neighbors, as "feared" in "Ada feared that
// Felix was dead" and "Felix is feared dead".
import ./scanner { Token }
import ./vocabulary { form_of }

// A token, the first word that it was made from, and whether an article or an owner marks it as a
// noun.
pub data Phrase { token: Token, word: Text, is_noun: Bool }

// Whether the phrase is like "the claim" or "Ada's claim", and unlike "Ada's claiming".
fn is_noun(phrases: [Phrase], at: Int) -> Bool {
  is_owned = phrases.get(at - 1)?.word == "'s" and form_of(phrases[at].word) is :plain | :present
  phrases[at].is_noun or is_owned
}

// Whether the verb is as in "is often said", or "Felix feared dead".
fn is_passive(phrases: [Phrase], at: Int) -> Bool {
  if form_of(phrases[at].word) != :past { return false }
  before = phrases[..at].last_where(phrase => phrase.token is not :helper | :negation)
  if before?.token == :be { return true }
  phrases.get(at + 1) is some(next) and next.token is :verb(_) and not next.is_noun
}

fn token_at(phrases: [Phrase], at: Int) -> Token {
  match phrases[at].token {
    :says if is_noun(phrases, at) => :rumor
    :says if is_passive(phrases, at) => if phrases[at].word == "told" { :hears } else { :hearsay }
    else => phrases[at].token
  }
}

pub fn tokens_of(phrases: [Phrase]) -> List<Token> {
  List.filled_by(phrases.size, at => token_at(phrases, at))
}
