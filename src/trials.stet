// Puts the talk of a trial in words that the reader already knows.
import ./accusations { add_charge, charged_harm, suspects_size }
import ./nouns { name_at }
import ./phrases { Phrase, has_tense, is_someone }
import ./preventions { spend_denials }
import ./scanner { Commission, token_of }
import ./short_forms { crime_size, is_guilty }
import ./vocabulary { form_of, inflections }

// How far a harm may be from its suspects, as in "clears Oswald in open court of killing Felix".
const max_words_between = 8

// Each verb, and the word that leads from its suspects to their harm.
const links: Map<Text, Text> = Map.of_pairs(
  [("clear", "of"), ("blame", "for"), ("charge", "with")].flat_map(
    ((verb, link)) => inflections(verb).map(form => (copy form, copy link))
  )
)

fn is_harm(rest: [Phrase]) -> Bool {
  charged_harm(rest) is not none or crime_size(rest) is not none
}

// What follows a verb such as "clears". A passive has no `suspects` there, and they're empty for a
// stranger.
data Case { suspects: List<Phrase>?, harm_at: Int }

// Whether the phrase can't stand between a verb and its harm, since it tells something else.
fn ends_case(phrase: Phrase) -> Bool {
  is_verb = phrase.token is :verb(_) or (has_tense(phrase) and not is_someone(phrase))
  phrase.token is :stop | :pause(:link | :who) or (is_verb and not phrase.is_noun)
}

// Where the harm begins in the phrases after a verb, if its link is at or just past `start`.
fn harm_at(verb: Phrase, rest: [Phrase], start: Int) -> Int? {
  link = try links.get(verb.word)
  for at in start..min(start + max_words_between, rest.size) {
    if rest[at].word == link and is_harm(rest[at + 1..]) { return at + 1 }

    // An "of" is no phrase, and an adverb hides it in "is cleared entirely of killing Felix".
    lead = rest.get(at - 1) else verb
    follows_of = lead.precedes_of or (at == start and not lead.is_noun and rest[at].word != "'s")
    if link == "of" and follows_of and is_harm(rest[at..]) { return at }
    if ends_case(rest[at]) { break }
  }

  none
}

fn case_after(before: [Phrase], verb: Phrase, rest: [Phrase]) -> Case? {
  first = try rest.first()
  if verb.is_noun or not links.has(verb.word) { return none }
  follows_be =
    before.last_items(3).last_where(phrase => phrase.token is not :helper | :negation)?.token == :be
  if form_of(verb.word) == :past
      and (follows_be or verb.precedes_of or first.word is "by" | "for" | "with") {
    return Case { suspects: none, harm_at: try harm_at(verb, rest, 0) }
  }

  if verb.precedes_of { return none }
  if name_at(rest) is some(start) and not rest[..start].any(phrase => phrase.precedes_of) {
    end = start + suspects_size(rest[start..])
    return Case { suspects: copy rest[start..end], harm_at: try harm_at(verb, rest, end) }
  }

  if not first.is_noun and first.token != :negation { return none }
  Case { suspects: List<Phrase>(), harm_at: try harm_at(verb, rest, 1) }
}

// Adds the harm that these phrases begin with, and returns how many of them that stands for.
fn add_harm(edit plain: List<Phrase>, harm: [Phrase], commission: Commission) -> Int {
  size = crime_size(harm)
  crime = Phrase { token: is_guilty, word: "culpable", passage: harm[0].passage }
  add_charge(edit plain, if size is none { harm[0] } else { crime }, commission)
  size else 1
}

// A clearing is read as a prevention, which also denies a deed and may be denied in turn. Returns
// how many of `rest` have been added.
fn add_clearing(edit plain: List<Phrase>, verb: Phrase, found: Case, rest: [Phrase]) -> Int {
  is_done = spend_denials(edit plain)
  plain.push(Phrase { ..verb, token: :prevents(is_done) })
  if found.suspects is some(names) {
    plain.push(Phrase { token: :that, word: "" })
    plain.extend(names)
  }

  found.harm_at + add_harm(edit plain, rest[found.harm_at..], :cleared)
}

// The verb in the same form as this phrase. Its present must end in "es".
fn in_place_of(phrase: Phrase, verb: Str) -> Phrase {
  stem = verb.trim_suffix("e")
  word: Text = match form_of(phrase.word) {
    :plain => verb
    :present => "{stem}es"
    :past => "{stem}ed"
    :progressive => "{stem}ing"
  }

  Phrase { ..phrase, token: token_of(word), word }
}

// Adds "accuses Bruno of" for "blames Bruno for", and returns how many of `rest` that stands for.
fn add_accusing(edit plain: List<Phrase>, verb: Phrase, found: Case, rest: [Phrase]) -> Int {
  plain.push(in_place_of(verb, "accuse"))
  match found.suspects {
    some([]) => plain.push(Phrase { ..rest[0], token: :other })
    some(names) => plain.extend(names)
    none => if rest[0].token == :by { plain.extend(rest[..1 + suspects_size(rest[1..])]) }
  }

  plain[plain.size - 1].precedes_of = true
  found.harm_at
}

pub fn with_trials(take phrases: List<Phrase>) -> List<Phrase> {
  if not phrases.any(phrase => links.has(phrase.word)) { return phrases }
  var plain = List<Phrase>(), at = 0
  while at < phrases.size {
    (phrase, rest) = (phrases[at], phrases[at + 1..])
    at += 1
    match case_after(plain, phrase, rest) {
      none => plain.push(phrase)
      some(found) if phrase.word.starts_with("clear") =>
        at += add_clearing(edit plain, phrase, found, rest)
      some(found) => at += add_accusing(edit plain, phrase, found, rest)
    }
  }

  plain
}
