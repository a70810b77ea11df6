// Keeps what's said together with who says it, where the wording or punctuation would part them.
import ./phrases { Phrase }
import ./scanner { Token }

// The words with "does not say" for "denies", since a denial is only somebody's word.
pub fn with_denials_said(words: [Text]) -> List<Text> {
  var said = List<Text>()
  for word in words {
    verb = match word {
      "deny" | "denies" | "doubts" => "says"
      "doubt" if said.last() is some("i" | "we" | "they" | "not") => "says"
      "denied" | "doubted" => "said"
      "denying" | "doubting" => "saying"
      else => {
        said.push(word)
        continue
      }
    }

    if said.last() == "not" { _ = said.pop() } else { said.push("not") }
    said.push(verb)
  }

  said
}

// The phrases without the stops in "Ada says... Felix is dead".
pub fn without_hesitation(phrases: [Phrase]) -> List<Phrase> {
  var kept = List<Phrase>(), has_event = false, is_opening = false  // in this sentence
  for at, phrase in phrases {
    token = phrase.token
    is_ellipsis = token == :stop
      and (phrases.get(at - 1)?.token == :stop or phrases.get(at + 1)?.token == :stop)
    if is_ellipsis and is_opening and not has_event { continue }

    kept.push(phrase)
    has_event = token is :verb(_) or (has_event and token != :stop)
    is_opening =
      token is :says | :hears | :hearsay | :forecast or (is_opening and phrase.word == "that")
  }

  kept
}

// Whether the tokens begin with a sentence like "says Ada", "Ada whispers" or "Or so they say".
fn opens_with_attribution(tokens: [Token]) -> Bool {
  match if tokens.first() == :other { tokens[1..] } else { tokens } {
    [:says, who] | [who, :says] | [who, :says, :stop, ..] => who.is_someone()
    [:says, who, next, ..] => who.is_someone() and next.is_break()
    [:hearsay] | [:hearsay, :stop, ..] => true
    else => false
  }
}

// The tokens with a comma for the stop in `"Felix is dead!" says Ada`.
pub fn with_tellers_joined(tokens: [Token]) -> List<Token> {
  var joined = List<Token>()
  for at, token in tokens {
    if token == :stop and opens_with_attribution(tokens[at + 1..]) {
      while joined.last() == :stop { _ = joined.pop() }
      joined.push(:pause(:comma))
    } else {
      joined.push(token)
    }
  }

  joined
}
