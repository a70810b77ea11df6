// Settles who is in a list of people, as in "everyone but Felix" or "Bruno, not Oswald".
import ./cast { Character }
import ./phrases { Phrase, has_tense, is_someone, names_size }
import ./tokens { Token }
import ./vocabulary { form_of }
import ./words { is_onlooking, watching_verbs }

// How far an exception may be from its "everyone", as in "everyone is thrown in prison but Felix".
const max_words_to_exception = 6

// How many phrases stand for "except" at the start of these.
fn except_size(rest: [Phrase]) -> Int? {
  words = rest.first_items(3).map(phrase => phrase.word)
  comma = if words.first() == "," and words.get(1) != "but" { 1 } else { 0 }
  match words[comma..] {
    ["except", "for", ..] | ["apart", "from", ..] | ["other", "than", ..] => comma + 2
    ["except" | "but", ..] => comma + 1
    else => none
  }
}

// Whether something is done to whoever is named after this phrase.
fn takes_object(lead: Phrase) -> Bool {
  lead.token is :verb(_) | :cause | :preposition | :to or (lead.token == :other and has_tense(lead))
}

// Whether the names before these phrases have no deed of their own in them.
fn ends_names(rest: [Phrase]) -> Bool {
  next = rest.first_items(2).first_where(phrase => phrase.word != ",") else return true
  next.token is :stop | :and_ | :but | :pause(:link) | :preposition
}

// Whom an "everyone" leaves out, and which phrases say so.
data Exception { spared: List<Character>, start: Int, end: Int }

// The exception to an "everyone" at this position, as in "everyone but Felix dies" or "everyone
// dies but Felix".
fn exception(phrases: [Phrase], at: Int) -> Exception? {
  if phrases[at].token != :everyone { return none }
  var start = at + 1
  while start < at + max_words_to_exception and except_size(phrases[start..]) is none {
    if (try phrases.get(start)).token.is_break() { return none }
    start += 1
  }

  var names = List<(Character, Int)>(), next = start + try except_size(phrases[start..])
  while named_at(phrases, next, at) is some(who) {
    names.push((who, next + 1))
    if phrases.get(next + 1)?.word is not some("," | "and") { break }
    next += if phrases.get(next + 2)?.word == "and" { 3 } else { 2 }
  }

  // A verb after the names is their own in "warns everyone but Felix and Ada die". It's only Ada's
  // in "robs everyone but Felix and Ada flees".
  is_subject = start == at + 1 and not (phrases.get(at - 1) is some(lead) and takes_object(lead))
  after = phrases[(try names.last()).1..]
  if not is_subject and not ends_names(after) {
    if form_of(after[0].word) == :present {
      _ = names.pop()
    } else if phrases[start].token == :but {
      return none
    }
  }

  Exception { spared: names.map(name => name.0), start, end: (try names.last()).1 }
}

// Who's named at this position. "Himself" is the doer in "Bruno robs everyone but himself".
fn named_at(phrases: [Phrase], at: Int, everyone_at: Int) -> Character? {
  place = if phrases.get(at)?.token == :oneself { everyone_at - 2 } else { at }
  if phrases.get(place)?.token is some(:person(who) | :titled(who)) { who } else { none }
}

// Whether the phrases begin like the ", not Oswald" of "Bruno, not Oswald, kills Felix".
fn is_contrast(before: [Phrase], rest: [Phrase]) -> Bool {
  rest is [link, denial, who, ..]
    and is_someone(before.last())
    and link.word is "," | "and"
    and denial.word == "not"
    and is_someone(who)
    and rest.get(3)?.word != "'s"
}

// Whether the "and" here begins a clause, as the singular verb shows in "Viola meets Felix and Ada
// dies".
fn parts_names(before: [Phrase], rest: [Phrase]) -> Bool {
  [link, who, verb, ..] = rest else return false
  [.., lead, last] = before else return false

  // It's the wedding that's singular in "the wedding of Ada and Felix is off".
  is_called_off = rest.get(if verb.token == :be { 3 } else { 2 })?.token == :falsehood
  link.token == :and_
    and is_someone(last)
    and is_someone(who)
    and takes_object(lead)
    and verb.word != "'s"
    and form_of(verb.word) == :present
    and not is_called_off
}

// Whether the link here begins a clause with several subjects, as the plural verb shows in "Bruno
// kills Felix and Viola and Ada watch".
fn parts_lists(before: [Phrase], rest: [Phrase]) -> Bool {
  [.., lead, last] = before else return false
  is_object = lead.token is :verb(_) | :by | :preposition and not lead.is_noun and is_someone(last)
  if not is_object or rest[0].token is not :and_ | :but | :pause(:comma) { return false }

  size = names_size(rest[1..])
  verb = rest.get(1 + size) else return false
  if size < 3 or rest[size - 1].token != :and_ or verb.is_noun { return false }
  is_plural = verb.token is :verb(deed) and deed.grammar != :state and form_of(verb.word) == :plain
  is_plural
    or verb.word is "are" | "were"
    or is_onlooking(verb.word)
    or (rest[0].token == :but and verb.token == :other)
}

// Whether the comma here is in a list of those who are seen, as in "watches Felix, Ada and Viola".
fn joins_sights(before: [Phrase], rest: [Phrase]) -> Bool {
  [.., lead, last] = before else return false
  rest[0].word == ","
    and is_someone(last)
    and (watching_verbs.has(lead.word) or (lead.word == "," and lead.token == :and_))
    and names_size(rest[1..].first_items(3)) == 3
}

// The link that `rest` begins with, as one that either joins two names or parts them.
fn link_between(before: [Phrase], rest: [Phrase]) -> Token {
  if parts_names(before, rest) or parts_lists(before, rest) { return :pause(:link) }
  if joins_sights(before, rest) { return :and_ }

  // Unlike "while" or "because", "then" may go on with a list.
  is_listed = rest[0].word == "then" and is_someone(before.last()) and is_someone(rest.get(1))
  if is_listed { :pause(:comma) } else { rest[0].token }
}

// The phrases with just those people in each list who belong there.
pub fn with_plain_lists(phrases: [Phrase]) -> List<Phrase> {
  var plain = List<Phrase>(), at = 0
  while at < phrases.size {
    if exception(phrases, at) is some(Exception { spared, start, end }) {
      plain.push(Phrase { ..phrases[at], token: :everyone_but(spared) })
      plain.extend(phrases[at + 1..start])
      at = end
    } else if is_contrast(phrases[..at], phrases[at..]) {
      at += 3
    } else {
      plain.push(Phrase { ..phrases[at], token: link_between(plain, phrases[at..]) })
      at += 1
    }
  }

  plain
}
