// Marks each deed that's prevented or only considered, as both are in "stops Oswald from killing
// Felix and robbing Ada".
import ./asides { kept_aside_size, kept_aside_start }
import ./phrases {
  Phrase, as_deed, has_tense, is_between_names, is_clause_edge, is_gerund, is_someone, joins_names,
  names_size,
}
import ./tokens { Token }
import ./vocabulary { form_of, forms_of }
import ./words { max_words_near }

const stopping_verbs: Set<Text> = forms_of("prevent prevention stop")
const keeping_verbs: Set<Text> = forms_of("keep kept")
const considering_verbs: Set<Text> = forms_of("consider")

pub fn may_prevent(phrase: Phrase) -> Bool {
  phrase.token != :to and (stopping_verbs.has(phrase.word) or keeping_verbs.has(phrase.word))
}

// Whether the phrase is like "dies" or "is", and so has a subject of its own.
fn is_finite(phrase: Phrase) -> Bool {
  match phrase.token {
    :be => phrase.word != "'s"
    :verb(verb) => verb.grammar != :state and has_tense(phrase) and not phrase.is_noun
    else => false
  }
}

// Whether the phrases begin like "being killed".
fn is_suffered(deed: [Phrase]) -> Bool {
  deed is [first, second, ..] and as_deed(first).token == :be and second.token is :verb(_)
}

// The phrases in which to look for one deed. A list of names stays whole, as in "stops Oswald and
// Bruno from". The next word that may prevent something ends them, since any deed after it is its
// own.
fn deed_part(rest: [Phrase]) -> [Phrase] {
  for at, phrase in rest {
    if may_prevent(phrase) { return rest[..at + 1] }
    if is_clause_edge(rest, at, :and_or_comma) { return rest[..at] }
  }

  rest
}

// What follows a verb of preventing: who's held back, and where the deed begins. With no
// `hindered`, the deed is the subject's own, as in "Viola stops loving Felix".
data Prevented { hindered: List<Phrase>?, deed_at: Int }

// Just the names among these phrases, which are none for a stranger.
fn hindered_in(between: [Phrase]) -> List<Phrase>? {
  if between.all(phrase => phrase.word is "away" | "back" | "short") { return none }
  first = between.find_where(phrase => is_someone(phrase)) else return List<Phrase>()
  copy between[first..first + names_size(between[first..])]
}

// Where the "from" is in this part, or just past an aside or a "who".
fn from_at(rest: [Phrase], part: [Phrase]) -> Int? {
  if part.find_where(phrase => phrase.word == "from") is some(at) { return at }
  after = rest[part.size..]
  at = match after {
    [Phrase { word: "who", .. }, ..] =>
      1 + try deed_part(after[1..]).find_where(phrase => phrase.word == "from")
    [Phrase { word: ",", .. }, Phrase { word: "from", .. }, ..] => 1
    else => kept_aside_size(after)
  }

  if after.get(at)?.word == "from" { part.size + at } else { none }
}

// As in "Oswald from killing Felix" or "Felix from the throne".
fn deed_after_from(rest: [Phrase]) -> Prevented? {
  part = deed_part(rest)
  from = try from_at(rest, part)
  between = part.first_items(from)

  // The "from" is another verb's in "keeps robbing Felix from morning to night".
  if between.any(phrase => is_finite(phrase) or (is_gerund(phrase) and phrase.token != :other)) {
    return none
  }

  deed_at = from + if rest.get(from + 1)?.word is some("ever" | "even") { 2 } else { 1 }
  deed = try rest.get(deed_at)
  hindered = hindered_in(between)
  is_event =
    deed.token is :verb(_) or (deed.is_noun and rest.get(deed_at + 1)?.token is some(:verb(_)))
  if is_gerund(deed) or (is_event and hindered is not some([])) {
    Prevented { hindered, deed_at }
  } else {
    none
  }
}

// As in "Oswald killing Felix", "Oswald before he kills Felix" or "the murder of Felix".
fn deed_without_from(rest: [Phrase]) -> Prevented? {
  part = deed_part(rest)
  end = part.find_where(phrase => {
    is_gerund(phrase) or is_finite(phrase) or phrase.token is :by | :preposition
  }) else part.size

  object = part[..end]
  match part[end..] {
    [deed, ..] if is_gerund(deed) => Prevented { hindered: hindered_in(object), deed_at: end }
    [Phrase { word: "before", .. }, next, ..]
      if is_gerund(next) or next.token is :subject_pronoun(_) | :they => Prevented {
        hindered: hindered_in(object),
        deed_at: end + 1,
      }
    else => {
      event = try object.find_where(phrase => phrase.token is :verb(_))

      // It's a plan in "they stop the coach to rob Felix".
      if object[..event].any(phrase => phrase.token == :to) { return none }

      // Ada has no part in a death that she prevents, but Viola may stop her own wedding.
      is_own = object[event].token is :verb(verb)
        and verb.sense == :marriage
        and not object[..event].any(phrase => is_someone(phrase))
      Prevented { hindered: if is_own { none } else { List<Phrase>() }, deed_at: 0 }
    }
  }
}

// The deed in these phrases, with or without a "from", leaving out the first few.
fn deed_past(skipped: Int, rest: [Phrase]) -> Prevented? {
  found = try (deed_after_from(rest[skipped..]) else deed_without_from(rest[skipped..]))
  Prevented { ..found, deed_at: skipped + found.deed_at }
}

// What the verb prevents in the phrases after it, if anything.
fn prevented_by(verb: Phrase, rest: [Phrase]) -> Prevented? {
  if not may_prevent(verb) { return none }
  if keeping_verbs.has(verb.word) { return deed_after_from(rest) }

  // Ada may put a stop to a murder, or stop to commit one.
  if rest.first()?.token == :to {
    return if verb.is_noun { deed_past(1, rest) } else { none }
  }

  if rest is [Phrase { word: "that", .. }, who, ..] and is_someone(who) {
    return Prevented { hindered: List<Phrase>(), deed_at: 1 }
  }

  // One may simply stop, but one has to prevent something.
  deed_past(if verb.word.starts_with("prevent") { kept_aside_size(rest) } else { 0 }, rest)
}

// One more deed in the same list, as in "robbing Ada", "Bruno from fleeing" or "Ada's ruin".
fn further_deed(rest: [Phrase]) -> Prevented? {
  found = try deed_past(0, rest)
  part = deed_part(rest)
  deed = rest[found.deed_at]
  if is_gerund(deed) or found.deed_at > 0 {
    has_verb = part.first_items(found.deed_at).any(phrase => {
      phrase.token is :helper | :forecast | :negation | :says | :hears | :to
        or phrase.word == "up"
        or (has_tense(phrase) and not phrase.is_noun)
    })

    is_aside = part.any(phrase => is_finite(phrase) and form_of(phrase.word) == :present)
    return if has_verb or is_aside { none } else { found }
  }

  is_event = (deed.is_noun or part.get(1)?.word == "'s")
    and not part[1..].any(phrase => has_tense(phrase) and phrase.word != "'s")
  if is_event { Prevented { hindered: none, deed_at: 0 } } else { none }
}

// Where the little words begin that the phrases end with, as "has not been able to" are.
fn auxiliaries_start(before: [Phrase]) -> Size {
  if before is [.., Phrase { word: "neither", .. }, _, Phrase { word: "nor", .. }, _] {
    return before.size - 4
  }

  start = max(before.size - max_words_near, 0)
  last_other = before[start..].find_last_where(phrase => {
    phrase.token is not :be | :cause | :helper | :negation | :forecast | :to
      and phrase.word is not "can" | "ever" | "able" | "unable" | "nothing" | "without"
  })

  start + 1 + (last_other else return start)
}

// Whether a prevention succeeds after these phrases. Their denials are spent on it, so that "fails
// to stop" doesn't deny the deed as well. "Couldn't stop" is "didn't stop", and no plan.
pub fn spend_denials(edit before: List<Phrase>) -> Bool {
  var is_done = true
  for at in auxiliaries_start(before)..before.size {
    if before[at].token == :negation or before[at].word is "unable" | "nothing" | "without" {
      is_done = not is_done
      before[at].token = :helper
    } else if before[at].word == "could" and before.get(at + 1)?.word == "not" {
      before[at].token = :helper
    } else if before[at].token == :to
        and before.get(at - 1)?.word is some("able" | "unable" | "nothing") {
      before[at].token = :helper
    }
  }

  is_done
}

// Where the event begins that the phrases end with, as in "Felix's death" or "the murder of Felix".
fn event_start(before: [Phrase]) -> Int? {
  for at, phrase in reverse before {
    if phrase.token is :verb(verb) {
      if before.get(at - 1)?.word != "'s" or not is_someone(before.get(at - 2)) {
        return if phrase.is_noun or is_gerund(phrase) or before.get(at - 1)?.token == :to {
          at
        } else {
          none
        }
      }

      return if verb.sense == :marriage and joins_names(before, at - 3) { at - 4 } else { at - 2 }
    }

    is_within = is_someone(phrase) or phrase.token is :other | :to | :by | :preposition
    if not is_within and not (phrase.word is "," | "and" and is_between_names(before, at)) { break }
  }

  none
}

// Where each event begins, if the phrases end like "Felix's death and the ruin of Ada". The last
// comes first.
fn event_starts(before: [Phrase]) -> List<Int> {
  var start = event_start(before) else return []
  var starts: List<Int> = [start]
  while before.get(start - 1)?.token is some(:and_ | :pause(:comma)) {
    start = event_start(before[..start - 1]) else break

    // In "Viola mourns the death of Felix and Ada's ruin is prevented", only the last is.
    if before.get(start - 1) is some(lead)
        and not (lead.token.is_break() or lead.token is :says | :hearsay or lead.word == "that") {
      break
    }

    starts.push(start)
  }

  starts
}

// If the verb is like the last of "the murder of Felix was not prevented", marks the event as the
// active would, and returns true.
fn mark_passive(edit before: List<Phrase>, verb: Phrase) -> Bool {
  if not stopping_verbs.has(verb.word) or form_of(verb.word) != :past { return false }
  var end = auxiliaries_start(before)
  if not before[end..].any(phrase => phrase.token == :be) { return false }
  if before.get(end - 1)?.word == "," { end = kept_aside_start(before[..end]) else return false }

  var starts = event_starts(before[..end])
  first = starts.last() else return false

  is_done = spend_denials(edit before)
  var marks = before[end..].filter(phrase => phrase.token == :forecast)
  marks.push(Phrase { token: :prevents(is_done), word: verb.word })
  before.truncate(end)

  for at, phrase in before.split_off(first) {
    if starts.last() == first + at {
      before.extend(marks)
      _ = starts.pop()
    }

    // With the verb gone, "Felix and Viola is" begins no new clause.
    before.push(if phrase.word == "and" { Phrase { ..phrase, token: :and_ } } else { phrase })
  }

  true
}

// Adds what governs a deed, whoever is held back, and the deed's first word. Returns how many of
// `rest` that stands for.
fn add_deed(edit plain: List<Phrase>, governor: Phrase, found: Prevented, rest: [Phrase]) -> Int {
  plain.push(governor)
  if found.hindered is some(names) {
    plain.push(Phrase { token: :that, word: "" })
    plain.extend(names)
  }

  // In "keeps Ada from stopping Oswald", the deed is itself a prevention.
  deed = rest[found.deed_at]
  if may_prevent(deed) { return found.deed_at }
  plain.push(as_deed(deed))

  // The "and" in "Viola and Felix's wedding" begins no further deed.
  end = found.deed_at + max(names_size(rest[found.deed_at..]), 1)
  plain.extend(rest[found.deed_at + 1..end])
  end
}

// How many phrases join one deed of a list to the next, as "and then" or ", but not" do.
fn deed_joiner_size(rest: [Phrase]) -> Int {
  links = rest.first_items(3)
  size = links.find_where(phrase => phrase.word is not "," | "and" | "or" | "then" | "but")
    else links.size
  if size > 0 and rest.get(size)?.word == "not" { size + 1 } else { size }
}

// If `rest` goes on with the list of deeds that this token governs, adds the start of the next, and
// returns how many phrases that stands for.
fn add_further_deed(edit plain: List<Phrase>, governor: Token, rest: [Phrase]) -> Int? {
  size = deed_joiner_size(rest)
  if size == 0 { return none }
  found = try further_deed(rest[size..].first_items(max_words_near))
  plain.push(Phrase { token: :and_, word: "and" })
  var token = governor
  if rest[size - 1].word == "not" {
    if governor is :prevents(is_done) {
      token = :prevents(not is_done)
    } else {
      plain.push(rest[size - 1])
    }
  }

  // As a gerund, it goes on with any plan that the list is part of.
  size + add_deed(edit plain, Phrase { token, word: "preventing" }, found, rest[size..])
}

pub fn with_preventions(phrases: [Phrase]) -> List<Phrase> {
  var plain = List<Phrase>(), at = 0
  var governor: Token? = none  // what stands before each deed of the list that we're in
  var is_by_preventer = false  // as in "Oswald is kept from killing Felix by Ada"
  while at < phrases.size {
    (phrase, rest) = (phrases[at], phrases[at + 1..])
    if prevented_by(phrase, rest) is some(found) {
      is_passive = form_of(phrase.word) != :progressive
        and not is_someone(rest.first())
        and plain.last_where(one => one.token is not :negation | :helper)?.token == :be
      token = Token.prevents(spend_denials(edit plain))
      governor = token
      is_by_preventer = is_passive and not is_suffered(rest[found.deed_at..])
      deed = if is_passive { Prevented { ..found, hindered: none } } else { found }
      at += 1 + add_deed(edit plain, Phrase { token, word: phrase.word }, deed, rest)
    } else if phrase.token is :prevents(_) {
      governor = phrase.token  // as in "denies killing Felix and robbing Ada"
      is_by_preventer = rest.first()?.token == :commits(:cleared)
      plain.push(phrase)
      at += 1
    } else if considering_verbs.has(phrase.word) and rest is [deed, ..] and is_gerund(deed) {
      governor = :to
      plain.append([phrase, Phrase { token: :to, word: "to" }, as_deed(deed)])
      at += 2
    } else if governor is some(token)
        and add_further_deed(edit plain, token, phrases[at..]) is some(size) {
      at += size
    } else if mark_passive(edit plain, phrase) {
      is_by_preventer = true
      at += 1
    } else if phrase.token == :by and is_by_preventer {
      plain.push(Phrase { ..phrase, token: :preposition })
      at += 1 + names_size(rest)
    } else {
      if is_clause_edge(phrases, at, :and_or_comma) {
        governor = none
        is_by_preventer = false
      }

      plain.push(phrase)
      at += 1
    }
  }

  plain
}
