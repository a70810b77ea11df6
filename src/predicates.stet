// Tells a title that's said of someone, as in "Bruno is the king", from one that stands for
// someone, as in "Bruno kills the king".
import ./asides { closes_empty_aside, marked_by, without_asides }
import ./lexicon { token_of }
import ./times { without_times }
import ./twists { without_twists }
import ./vocabulary { form_of, forms_of }
import ./words { is_be, is_empty_word, is_name, max_words_near }

const becoming_verbs: Set<Text> = forms_of("become remain stay")
const seeming_verbs: Set<Text> = forms_of("prove seem")

const making_verbs: Set<Text> = forms_of(
  "make made crown name call proclaim declare appoint anoint elect choose chose chosen hail"
)

fn is_boundary(word: Text?) -> Bool { word is none or token_of(word else "").is_break() }

// Whether a clause may begin after this word. What follows "tells" is whoever listens.
pub fn opens_clause(word: Text?) -> Bool {
  if word is some("tell" | "tells" | "told" | "telling") { return false }
  is_boundary(word) or word == "that" or token_of(word else "") is :says | :hears | :hearsay
}

// The words without those that change nothing about who is what, as in "is no longer the king".
fn bare(words: [Text]) -> List<Text> {
  var kept = List<Text>()
  for word in without_twists(without_asides(without_times(words))) {
    is_idle = is_empty_word(word)
      or marked_by(word) is not none
      or word is "not" | "never" | "no" | "longer" | "once" | "more" | "always" | "already" | "soon"
        | "even" | "indeed" | "perhaps" | "maybe" | "probably" | "apparently" | "supposedly"
    if word is "last" | "fact" and kept.last() is some("at" | "in") {
      _ = kept.pop()
    } else if word == "all" and kept.last() == "after" {
      _ = kept.pop()
    } else if closes_empty_aside(kept, word) {
      _ = kept.pop()
    } else if not is_idle {
      kept.push(word)
    }
  }

  kept
}

// Whether the words after a title are like "dies" or "guilty", and so tell something of its holder.
fn tells_more(after: [Text]) -> Bool {
  after.first() is some(next)
    and (next == "guilty" or token_of(next) is :verb(_) | :be | :cause | :forecast)
}

// Whether the words after a title end its clause, which a list or an aside doesn't.
fn is_clause_end(after: [Text]) -> Bool {
  if after is ["and" | ",", next, ..] {
    return not (is_name(next) or next is "king" | "queen" or token_of(next) == :other)
  }

  is_boundary(after.first())
}

fn is_be_or_helper(word: Str) -> Bool { token_of(word) is :be | :cause | :helper | :forecast }

// Whether the subject before an "is" could be made king, unlike those of "it was the king" and
// "word is the king is dead".
fn can_be_crowned(before: [Text], after: [Text]) -> Bool {
  subject = before.last_where(word => not is_be_or_helper(word)) else return false
  if is_name(subject) or subject == "who" { return true }
  not tells_more(after)
    and not is_name(after.first())
    and token_of(subject) is not :verb(_) | :rumor
    and subject is not "it" | "there" | "here" | "why" | "word" | "news" | "truth" | "murderer"
      | "killer" | "culprit"
}

// Whether the words end like "is named" or "makes Viola", and unlike "Bruno crowned".
fn ends_with_making(before: [Text], ends_clause: Bool) -> Bool {
  at = before.find_last_where(word => making_verbs.has(word)) else return false
  object = before[at + 1..]
  if not object.is_empty() {
    return is_name(object.last()) and object.all(word => is_name(word) or word == "and")
  }

  // The passive goes on in "is pardoned and crowned".
  lead = before[..at].last_items(if ends_clause and before.get(at - 1) == "and" { at } else { 1 })
  (form_of(before[at]) == :past or before[at] is "made" | "chosen")
    and lead.any(word => token_of(word) == :be)
    and can_be_crowned(before[..at], [])
}

// Whether the words end like "becomes", "ends up", "rules as" or "makes Viola".
fn ends_with_becoming(before: [Text], ends_clause: Bool) -> Bool {
  match before {
    [.., verb, "up"] => verb.starts_with("end")
    [.., verb, "into"] => verb.starts_with("turn")
    [.., "as", _, "as"] | [.., "same", "as"] => false
    [.., "as"] => ends_clause or ends_with_making(before[..before.size - 1], ends_clause)
    [.., verb] if seeming_verbs.has(verb) => ends_clause
    [.., verb] => becoming_verbs.has(verb) or ends_with_making(before, ends_clause)
    [] => false
  }
}

// Whether the words after a title are like "is Bruno" or "will be the poet".
fn names_holder(after: [Text]) -> Bool {
  at = after.find_where(word => not is_be_or_helper(word)) else return false
  at > 0 and is_be(after[at - 1]) and is_name(after[at]) and after.get(at + 1) != "'s"
}

// Whether "the king" or "the queen" between these words says what someone is or becomes.
pub fn is_predicate(words_before: [Text], words_after: [Text]) -> Bool {
  is_inverted = words_before is [.., "so" | "nor" | "neither", "is" | "was"]
  if is_inverted or words_after.first() == "'s" { return false }

  // A twist such as "turns out to be" is only known by what follows it.
  with_title = bare(words_before + ["the", "king"])
  before = with_title[..with_title.size - 1]
  after = bare(["the", "king"] + words_after.first_items(max_words_near))[1..]
  ends_clause = is_clause_end(after)
  if ends_with_becoming(before, ends_clause) { return not tells_more(after) }
  if opens_clause(before.last()) { return names_holder(after) }
  last = before[before.size - 1]
  if is_be(last) or last == "'s" { return can_be_crowned(before, after) }

  // No verb is left in "Bruno turns out the king", or "Felix is the king and Viola the queen".
  lacks_verb = words_before.last() == "out"
    or before is [.., "king" | "queen", "and" | ",", _] | [.., "king" | "queen", ",", "and", _]
  lacks_verb and is_name(last) and ends_clause
}
