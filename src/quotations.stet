// Keeps what's said together with who says it, where the wording or punctuation would part them.
import ./lexicon { is_denying }
import ./passages { is_quoted }
import ./phrases { Phrase, is_someone }
import ./tokens { Token }
import ./vocabulary { forms_of }

// The words with a "not" and a verb of saying for "denies" or "doubts", since a denial is only
// somebody's word.
pub fn with_denials_said(words: [Text]) -> List<Text> {
  var said = List<Text>()
  for word in words {
    verb = match word {
      "deny" => "denies"
      _ if is_denying(word) => word[..]
      "doubts" => "says"
      "doubt" if said.last() is some("i" | "we" | "they" | "not") => "says"
      "doubted" => "said"
      "doubting" => "saying"
      else => {
        said.push(word)
        continue
      }
    }

    if said.last() == "not" { _ = said.pop() } else { said.push("not") }
    said.push(verb)
  }

  said
}

// The phrases without the stops in "Ada says... Felix is dead".
pub fn without_hesitation(phrases: [Phrase]) -> List<Phrase> {
  var kept = List<Phrase>(), has_event = false, is_opening = false  // in this sentence
  for at, phrase in phrases {
    token = phrase.token
    is_ellipsis = token == :stop
      and (phrases.get(at - 1)?.token == :stop or phrases.get(at + 1)?.token == :stop)
    if is_ellipsis and is_opening and not has_event { continue }

    kept.push(phrase)
    has_event = token is :verb(_) or (has_event and token != :stop)
    is_opening =
      token is :says | :hears | :hearsay | :forecast or (is_opening and phrase.word == "that")
  }

  kept
}

// Whether the tokens begin with a sentence like "says Ada", "Ada whispers" or "Or so they say".
fn opens_with_attribution(rest: [Token]) -> Bool {
  // `According to Ada, "Alas!"` is the source of what follows.
  if rest is [:says, _, :pause(:comma), :quotation_mark, ..] { return false }

  tokens = rest.first_items(6).filter(token => token is not :quotation_mark | :mention(_))[..]
  match if tokens.first() == :other { tokens[1..] } else { tokens } {
    [:says, who] | [who, :says] | [who, :says, :stop, ..] => who.is_someone()
    [:says, who, next, ..] => who.is_someone() and next.is_break()
    [:hearsay] | [:hearsay, :stop, ..] => true
    else => false
  }
}

// The tokens with a comma for the stop in `"Felix is dead!" says Ada`.
pub fn with_tellers_joined(tokens: [Token]) -> List<Token> {
  var joined = List<Token>()
  for at, token in tokens {
    if token == :stop and opens_with_attribution(tokens[at + 1..]) {
      while joined.last() == :stop { _ = joined.pop() }
      joined.push(:pause(:comma))
    } else {
      joined.push(token)
    }
  }

  joined
}

// These tell something only beside a quotation.
const quoting_verbs: Set<Text> =
  forms_of("write announce declare insist allege cry shout exclaim reply answer add plead")

// Whether a quotation begins after this position, with at most its hearer between.
fn precedes_quotation(phrases: [Phrase], at: Int) -> Bool {
  next = phrases[at + 1..].first_items(4).first_where(phrase => {
    is_quoted(phrase.passage)
      or not (is_someone(phrase) or phrase.word is "," | "to" | "at" | "out")
  })

  next is some(phrase) and is_quoted(phrase.passage)
}

// Whether the verb at this position is as in `"Alas!" cries Ada` or `"Alas," Ada cries`.
fn follows_quotation(phrases: [Phrase], at: Int) -> Bool {
  near = phrases[..at].last_items(4)
  end = near.find_last_where(phrase => is_quoted(phrase.passage)) else return false
  match near[end + 1..].map(phrase => phrase.token)[..] {
    [] | [:stop | :pause(:comma)] => is_someone(phrases.get(at + 1))
    [who] | [:pause(:comma), who] => who.is_someone()
    [:stop, who] => who.is_someone() and phrases.get(at + 1)?.token is none | some(:stop)
    else => false
  }
}

// Whether the phrases begin with a clause that only gives a source, as "says Ada" does.
fn is_bare_source(rest: [Phrase]) -> Bool {
  end = rest.find_where(phrase => phrase.token.is_break() or is_quoted(phrase.passage))
  clause = rest[..end else rest.size]
  clause.any(phrase => phrase.token is :says | :hears | :hearsay | :rumor)
    and not clause.any(phrase => phrase.token is :verb(_) | :falsehood | :truth)
}

// The phrases with a plain "says" beside each quotation that someone utters, and a comma between a
// quotation and the source after it.
pub fn with_speakers(take phrases: List<Phrase>) -> List<Phrase> {
  if not phrases.any(phrase => is_quoted(phrase.passage)) { return phrases }
  var plain = List<Phrase>()
  for at, phrase in phrases {
    plain.push(phrase)
    if is_quoted(phrase.passage) { continue }

    is_leading = precedes_quotation(phrases, at)
    is_heading = phrase.word == ","  // as in `Ada: "Alas!"`
      and is_someone(phrases.get(at - 1))
      and phrases.get(at - 2)?.token is none | some(:stop)
    is_uttering = quoting_verbs.has(phrase.word) and (is_leading or follows_quotation(phrases, at))
    if is_uttering or (is_heading and is_leading) { plain[plain.size - 1].token = :says }

    // Viola is no speaker in `and tells Viola, "Alas!"`, as she is in "says Viola".
    if is_leading and phrase.word is "tell" | "tells" | "told" | "telling" {
      plain.push(Phrase { token: :preposition, word: "to" })
    }
  }

  var parted = List<Phrase>()
  for at, phrase in plain {
    is_past_quotation =
      at > 0 and is_quoted(plain[at - 1].passage) and not is_quoted(phrase.passage)
    if is_past_quotation and is_bare_source(plain[at..]) {
      parted.push(Phrase { token: :pause(:comma), word: ",", passage: phrase.passage })
    }

    parted.push(phrase)
  }

  parted
}
