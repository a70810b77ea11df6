// Rewrites a twist as the plain statement that it makes, so that "Felix turns out to be well" is
// read as "Felix is well". "Viola finds out" is left for the scanner, since "she" may mean her.
import ./asides { twist_aside_start }
import ./lexicon { token_of }
import ./vocabulary { form_of, inflections }
import ./words { begins_with_subject, is_be, is_empty_word, is_link }

const turns: List<Text> = inflections("turn")
const finds: List<Text> = inflections("find")

fn is_denial(word: Str) -> Bool { word is "not" | "never" | "no" | "longer" }

// Where the verb's own little words begin, as "has" does in "has finally turned out".
fn lead_start(before: [Text], verb: Str) -> Size {
  has_auxiliaries = form_of(verb) is :past | :progressive
  last_other = before.find_last_where(word => {
    is_be_or_have = is_be(word) or word is "has" | "have" | "had" | "'s"
    not (is_empty_word(word) or word == "later" or (has_auxiliaries and is_be_or_have))
  })

  1 + (last_other else return 0)
}

// Where the twist's own "to" is, as in "turns out, after all, not to be" or "found out by Ada to".
fn own_to(after: [Text]) -> Int? {
  start = if after is ["by", "the", _, ..] { 3 } else if after is ["by", _, ..] { 2 } else { 0 }
  at = start + try after[start..].find_where(word => {
    not (is_empty_word(word)
      or is_denial(word)
      or word is "," | "after" | "in" | "fact" | "end" | "later")
  })

  if after[at] == "to" and after[..at].count(word => word == ",") % 2 == 0 { at } else { none }
}

// Adds "is not" for "not to be", and the like. Returns how many of the words that stands for.
fn add_plain_verb(edit plain: List<Text>, has_tense: Bool, after: [Text], to: Int) -> Int {
  rest = after[to + 1..]
  verb_at =
    to + 1 + (rest.find_where(word => not (is_empty_word(word) or is_denial(word))) else rest.size)
  var denials = after[..verb_at].filter(word => is_denial(word))
  if plain.last() == "not" { denials.push(plain.pop() else panic("it has a last word")) }

  (verb, size) = match after[verb_at..] {
    ["have", "been", ..] if has_tense => ("was", 2)
    ["have", ..] if has_tense => ("has", 1)
    ["be", ..] if has_tense => ("is", 1)
    else => ("", 0)
  }

  if size > 0 { plain.push(verb) }
  plain.append(denials)
  verb_at + size
}

// Whether the words after "turns out" are like "rich", "not ruined" or "a traitor", and unlike "the
// king is dead".
fn is_bare_state(words: [Text]) -> Bool {
  at = words.find_where(word => not is_denial(word) and word is not "a" | "very") else return false
  token_of(words[at]) is :verb(verb)
    and (verb.grammar == :state or form_of(words[at]) == :past)
    and not (words.get(at + 1) is some(next) and token_of(next).is_someone())
}

// If `rest` begins with a twist, mends the end of `plain`, and returns how many words to pass over.
fn remove_twist(edit plain: List<Text>, rest: [Text]) -> Int? {
  [verb, "out", ..] = rest else return none
  after = rest[2..]
  is_finding = finds.has(verb)
  if not (is_finding or turns.has(verb)) or after.first() == "of" { return none }

  start = lead_start(plain, verb)
  if twist_aside_start(plain[..start], is_finding, after) is some(comma) {
    plain.truncate(comma)
    return if begins_with_subject(after[1..]) and not is_link(plain.last()) { 2 } else { 3 }
  }

  is_impersonal = plain.get(start - 1) == "it"
  is_passive = verb == "found" and (is_impersonal or plain[start..].any(word => is_be(word)))
  if is_finding and not is_passive { return none }

  // The "to" in "Oswald schemes it turns out to kill Felix" is Oswald's.
  opens_clause = is_link(plain.get(start - 2)) or plain.get(start - 2) == "that"
  if (opens_clause or not is_impersonal) and own_to(after) is some(to) {
    plain.truncate(start)

    // It has no tense in "may flee and turn out to be rich".
    lead = plain.get(plain.size - if plain.last() == "not" { 2 } else { 1 })
    is_bare = verb == "turn" and (is_link(lead) or lead == "to")
    return 2 + add_plain_verb(edit plain, not is_bare, after, to)
  }

  // "Felix turns out ruined" needs a verb in the twist's place.
  if not is_impersonal and start > 0 and is_bare_state(after) {
    plain.truncate(start)
    plain.push(if verb == "turn" { "be" } else { "is" })
    return 2
  }

  // Nothing turns out to be so in "everyone turns out", and "schemes to turn out the king" is a
  // plan.
  if not is_impersonal and (is_link(after.first()) or plain.last() == "to") { return none }

  plain.truncate(if is_impersonal { start - 1 } else { start })
  if is_impersonal and plain.last() == "as" { _ = plain.pop() }
  if plain.last() == "," and after.first() is none | some(".") { _ = plain.pop() }
  if after.first() == "that" { 3 } else { 2 }
}

pub fn without_twists(take words: List<Text>) -> List<Text> {
  if not words.has("out") { return words }
  var plain = List<Text>(), at = 0
  while at < words.size {
    if remove_twist(edit plain, words[at..]) is some(size) {
      at += size
    } else {
      plain.push(words[at])
      at += 1
    }
  }

  plain
}
