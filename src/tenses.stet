// Tells a guess at what has been done, as in "may have killed", from talk of what's to come, as in
// "kills Felix tomorrow". Both are rumors, but only the first can accuse anyone.
import ./phrases { Phrase, is_someone }
import ./vocabulary { Tense, Verb }

// How far a "tomorrow" may be from the verb before it.
const max_words_after = 12

// Whether the phrases begin like "have killed" or "not be guilty", and unlike "have Felix killed".
fn looks_back(rest: [Phrase]) -> Bool {
  match if rest.first()?.word is some("well" | "even") { rest[1..] } else { rest } {
    [Phrase { token: :negation, .. }, next, ..] => looks_back(
      rest[if next.token == :hearsay or next.word == "ever" { 2 } else { 1 }..].first_items(3)
    )
    [Phrase { word: "have" | "ve", .. }, next, ..] => not (is_someone(next) or next.is_noun)
    [Phrase { word: "be", .. }, next, ..] => next.word is "guilty" | "innocent"
      or next.token is :verb(Verb { sense: :crime, is_accusing: false, .. })
    else => false
  }
}

// Whether the word that marks a plan here only marks a guess, as in "is said to have killed".
fn opens_surmise(phrases: [Phrase], at: Int) -> Bool {
  is_guessing = phrases[at].word is "may" | "might" | "must" | "could"
    or (phrases[at].word == "would" and phrases.get(at + 1)?.token == :negation)
    or (phrases[at].token == :to and phrases.get(at - 1)?.token != :forecast)
  is_guessing and looks_back(phrases[at + 1..])
}

fn is_for_tomorrow(rest: [Phrase]) -> Bool {
  rest.first_items(max_words_after)
      .first_where(phrase => phrase.word == "tomorrow" or phrase.token.is_break())?.word
    == "tomorrow"
}

// The phrases with each verb's tense marked.
pub fn with_tenses(take phrases: List<Phrase>) -> List<Phrase> {
  var tense = Tense.plain
  for at in 0..phrases.size {
    match phrases[at].token {
      :stop => tense = :plain
      :hearsay if phrases[at].word is "tomorrow" | "if" | "unless" => tense = :foretold
      :forecast | :plan | :to if tense != :foretold => tense = if opens_surmise(phrases, at) {
        :surmised
      } else {
        :plain
      }
      :verb(verb) => {
        own = if is_for_tomorrow(phrases[at..]) { Tense.foretold } else { tense }
        phrases[at].token = :verb(Verb { ..verb, tense: own })
      }
      else => {}
    }
  }

  phrases
}
