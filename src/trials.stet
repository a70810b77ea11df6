// Puts the talk of a trial in words that the reader already knows. To blame or charge is to accuse,
// to clear is to deny the deed, and to plead is to deny it or confess.
import ./accusations { add_charge, add_denying, charge_part, suspects_size }
import ./charges { harm_at, is_acquitting, is_clearing, is_harm, is_pleading, trial_links }
import ./lexicon { token_of }
import ./phrases { Phrase, is_someone, name_at }
import ./preventions { spend_denials }
import ./short_forms { crime_size, is_guilty }
import ./tokens { Commission, Token }
import ./vocabulary { form_of }

// What follows a verb such as "clears". A passive has no `suspects` there, and they're empty for a
// stranger.
data Case { suspects: List<Phrase>?, harm_at: Int }

fn case_after(before: [Phrase], verb: Phrase, rest: [Phrase]) -> Case? {
  first = try rest.first()
  if verb.is_noun or not trial_links.has(verb.word) { return none }
  follows_be =
    before.last_items(3).last_where(phrase => phrase.token is not :helper | :negation)?.token == :be
  if form_of(verb.word) == :past
      and (follows_be or verb.precedes_of or first.word is "by" | "for" | "with") {
    return Case { suspects: none, harm_at: try harm_at(verb, rest, 0) }
  }

  if verb.precedes_of { return none }
  if name_at(rest) is some(start) and not rest[..start].any(phrase => phrase.precedes_of) {
    end = start + suspects_size(rest[start..])
    return Case { suspects: copy rest[start..end], harm_at: try harm_at(verb, rest, end) }
  }

  if not first.is_noun and first.token is not :other | :negation { return none }
  Case { suspects: List<Phrase>(), harm_at: try harm_at(verb, rest, 1) }
}

// Adds "did it", beside this phrase.
fn add_crime(edit plain: List<Phrase>, beside: Phrase, commission: Commission) {
  add_charge(
    edit plain,
    Phrase { token: is_guilty, word: "it", passage: beside.passage },
    commission,
  )
}

// Adds the harm that these phrases begin with, and returns how many of them that stands for.
fn add_harm(edit plain: List<Phrase>, harm: [Phrase], commission: Commission) -> Int {
  if crime_size(harm) is some(size) {
    add_crime(edit plain, harm[0], commission)
    return size
  }

  add_charge(edit plain, harm[0], commission)
  1
}

// A clearing is read as a prevention, which also denies a deed and may be denied in turn. Returns
// how many of `rest` have been added.
fn add_clearing(edit plain: List<Phrase>, verb: Phrase, found: Case, rest: [Phrase]) -> Int {
  is_done = spend_denials(edit plain)
  plain.push(Phrase { ..verb, token: :prevents(is_done) })
  if found.suspects is some(names) {
    plain.push(Phrase { token: :that, word: "" })
    plain.extend(names)
  }

  found.harm_at + add_harm(edit plain, rest[found.harm_at..], :cleared)
}

// The verb in the same form as this phrase. Its present must end in "es".
fn in_place_of(phrase: Phrase, verb: Str) -> Phrase {
  stem = verb.trim_suffix("e")
  word: Text = match form_of(phrase.word) {
    :plain => verb
    :present => "{stem}es"
    :past => "{stem}ed"
    :progressive => "{stem}ing"
  }

  Phrase { ..phrase, token: token_of(word), word }
}

// Adds "accuses Bruno of" for "blames Bruno for", and returns how many of `rest` that stands for.
fn add_accusing(edit plain: List<Phrase>, verb: Phrase, found: Case, rest: [Phrase]) -> Int {
  plain.push(in_place_of(verb, "accuse"))
  match found.suspects {
    some([]) => plain.push(Phrase { ..rest[0], token: :other })
    some(names) => plain.extend(names)
    none => if rest[0].token == :by { plain.extend(rest[..1 + suspects_size(rest[1..])]) }
  }

  plain[plain.size - 1].precedes_of = true
  found.harm_at
}

// The token for any other pleading. One like "pleads that he's innocent" is only talk.
fn other_plea(plea: Phrase, rest: [Phrase]) -> Token {
  part = charge_part(rest)
  if not part.any(phrase => is_acquitting(phrase) or phrase.token == :negation) {
    return plea.token
  }

  if plea.word == "plea" { return :hearsay }
  if is_someone(part[0]) or part.any(phrase => phrase.word == "that") { :says } else { plea.token }
}

// Adds a plea of guilty or not guilty, if `rest` begins with one, and returns how many phrases that
// stands for.
fn add_plea(edit plain: List<Phrase>, verb: Phrase, rest: [Phrase]) -> Int? {
  if verb.word == "plea" { return none }
  end = if rest.first()?.word == "," { 2 } else { 1 }
  plea = try rest.get(end - 1)
  if plea.word == "guilty" {
    plain.push(in_place_of(verb, "confess"))
    if plea.precedes_of {
      plain.push(Phrase { token: :to, word: "to", passage: verb.passage })
    }

    return end
  }

  // By now, the "innocent" of "innocent of killing Felix" is a plain denial.
  start = end + if rest.get(end)?.word is some("to" | "for") { 1 } else { 0 }
  has_harm = is_harm(rest[start..])
  if not is_acquitting(plea) and not (plea.token == :negation and has_harm) { return none }

  add_denying(edit plain, verb)
  if has_harm { return start + add_harm(edit plain, rest[start..], :done) }
  add_crime(edit plain, verb, :done)
  end
}

pub fn with_trials(take phrases: List<Phrase>) -> List<Phrase> {
  if not phrases.any(phrase => trial_links.has(phrase.word) or is_pleading(phrase.word)) {
    return phrases
  }

  var plain = List<Phrase>(), at = 0
  while at < phrases.size {
    (phrase, rest) = (phrases[at], phrases[at + 1..])
    at += 1
    if case_after(plain, phrase, rest) is some(found) {
      at += if is_clearing(phrase) {
        add_clearing(edit plain, phrase, found, rest)
      } else {
        add_accusing(edit plain, phrase, found, rest)
      }
    } else if not is_pleading(phrase.word) {
      plain.push(phrase)
    } else if add_plea(edit plain, phrase, rest) is some(size) {
      at += size
    } else {
      plain.push(Phrase { ..phrase, token: other_plea(phrase, rest) })
    }
  }

  plain
}
