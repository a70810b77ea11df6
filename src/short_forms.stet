// Marks the accusations and confessions that name no deed, as "Ada accuses Oswald" and "Bruno did
// it" don't. They're about whatever the crime is when they're staged.
import ./accusations { Scope, accused_by, accusing_verbs, confessing_verbs }
import ./phrases { Phrase, is_someone, names_size }
import ./tokens { Token }
import ./vocabulary { Verb }

// How many little words may come between a subject and its verb.
const max_auxiliaries = 8

pub const is_guilty = Token.verb(Verb { sense: :crime, holds: true, grammar: :intransitive })

const suspects =
  Token.verb(Verb { sense: :crime, holds: true, grammar: :transitive, is_accusing: true })

// The words with "is the culprit" for "did it", since the scanner drops a "did".
pub fn with_culprits(take words: List<Text>) -> List<Text> {
  if not words.has("it") { return words }
  var plain = List<Text>()
  for word in words {
    (size, verb) = match plain[..] {
      _ if word != "it" => (0, "")
      [.., "did", "not", "do"] => (3, "is not")
      [.., "did"] => (1, "is")
      [.., "done"] => (1, "been")
      else => (0, "")
    }

    plain.truncate(plain.size - size)
    if size == 0 {
      plain.push(word)
    } else {
      plain.append("{verb} the culprit".words().map(one => copy one))
    }
  }

  plain
}

// Whether the phrases add nothing to the verb before them but a setting or a source.
fn is_bare(rest: [Phrase]) -> Bool {
  next = rest.first() else return true
  next.token.is_break()
    or next.token is :preposition | :says | :hearsay | :oneself
    or next.word is "too" | "instead" | "anyway" | "along"
}

fn is_culprit(phrase: Phrase) -> Bool {
  phrase.is_noun and phrase.word is "murderer" | "killer" | "culprit"
}

// How many phrases stand for the crime, if they're like "the murder" or "doing it", and unlike "the
// murder of Felix".
pub fn crime_size(rest: [Phrase]) -> Int? {
  size = if rest.first()?.word is some("being" | "doing") { 2 } else { 1 }
  last = try rest.get(size - 1)
  is_crime = is_culprit(last)
    or last.word is "murder" | "killing" | "poisoning" | "stabbing" | "attack" | "robbery" | "theft"
      | "betrayal" | "crime" | "deed" | "it" | "everything"
  is_whole = is_bare(rest[size..]) or (rest[size].token == :by and is_someone(rest.get(size + 1)))
  if is_crime and not last.precedes_of and is_whole { size } else { none }
}

// Whether the phrases before a verb end with one of the cast, or leave its subject to an earlier
// part. "Nobody" and "the cook" are neither.
fn has_subject(before: [Phrase]) -> Bool {
  near = before.last_items(max_auxiliaries)
  at = near.find_last_where(phrase => {
    phrase.token is not :be | :cause | :helper | :hearsay | :says | :forecast | :to
      and phrase.word is not "not" | "never" | "did"
  }) else return false

  match near[at].token {
    :pause(:who) => is_someone(near[..at].last_where(phrase => phrase.word != ","))
    :and_ | :but | :pause(_) => true
    else => is_someone(near[at])
  }
}

// A short form's verb, how many phrases after it are kept, and how many after those only stand for
// the crime.
data ShortForm { token: Token, kept: Int = 0, dropped: Int = 0 }

fn short_accusation(before: [Phrase], verb: Phrase, rest: [Phrase]) -> ShortForm? {
  accused = try accused_by(verb, rest)
  if accused.is_passive and not has_subject(before) { return none }
  after = rest[accused.size..]
  dropped = if accused.has_of { try crime_size(after) } else { 0 }

  // It's still a disgrace if there turns out to be no crime.
  if verb.token is :verb(disgraces) {
    return ShortForm {
      token: :verb(Verb { ..disgraces, is_accusing: true }),
      kept: accused.size,
      dropped,
    }
  }

  // Ada is only the teller in "Felix is dead, suspects Ada".
  is_led = if accused.is_passive {
    before.last_where(phrase => phrase.token != :helper)?.token is some(:be | :and_)
  } else {
    before.last()?.token is not none | some(:stop | :pause(:comma))
  }

  if is_led and is_bare(after[dropped..]) {
    ShortForm { token: suspects, kept: accused.size, dropped }
  } else {
    none
  }
}

fn short_confession(rest: [Phrase]) -> ShortForm? {
  to = if rest.first()?.token == :to { 1 } else { 0 }
  if crime_size(rest[to..]) is some(size) {
    return ShortForm { token: is_guilty, dropped: to + size }
  }

  // It doesn't matter who hears it.
  dropped = if to == 1 and is_someone(rest.get(1)) { 1 + names_size(rest[1..]) } else { 0 }
  if is_bare(rest[dropped..]) { ShortForm { token: is_guilty, dropped } } else { none }
}

// As in "is guilty" or "is not the murderer".
fn short_verdict(before: [Phrase], phrase: Phrase, rest: [Phrase]) -> ShortForm? {
  if not is_culprit(phrase) and phrase.word != "guilty" { return none }
  verb = before.last_items(max_auxiliaries).last_where(one => one.token is not :negation | :helper)
  dropped = if phrase.precedes_of { try crime_size(rest) } else { 0 }
  if verb?.token != :be or not is_bare(rest[dropped..]) or not has_subject(before) { return none }
  ShortForm { token: is_guilty, dropped }
}

fn short_form_at(phrases: [Phrase], at: Int, scope: Scope) -> ShortForm? {
  (before, phrase, rest) = (phrases[..at], phrases[at], phrases[at + 1..])
  if accusing_verbs.has(phrase.word) and scope.allows(phrase) {
    short_accusation(before, phrase, rest)
  } else if confessing_verbs.has(phrase.word) and scope.allows(phrase) and has_subject(before) {
    short_confession(rest)
  } else {
    short_verdict(before, phrase, rest)
  }
}

fn may_be_short_form(phrase: Phrase) -> Bool {
  accusing_verbs.has(phrase.word)
    or confessing_verbs.has(phrase.word)
    or phrase.word == "guilty"
    or is_culprit(phrase)
}

pub fn with_short_forms(take phrases: List<Phrase>) -> List<Phrase> {
  if not phrases.any(phrase => may_be_short_form(phrase)) { return phrases }
  var plain = List<Phrase>(), scope = Scope {}, at = 0
  while at < phrases.size {
    form = short_form_at(phrases, at, scope) else ShortForm { token: phrases[at].token }
    scope = scope.after(phrases[at..])
    plain.push(Phrase {
      ..phrases[at],
      token: form.token,
      precedes_of: phrases[at].precedes_of and form.dropped == 0,
    })

    plain.extend(phrases[at + 1..at + 1 + form.kept])
    at += 1 + form.kept + form.dropped
  }

  plain
}
