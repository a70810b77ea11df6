// Settles whose a death is, so that it never falls to whoever finds, watches or mourns it.
import ./lexicon { token_of }
import ./nouns { event_token }
import ./phrases { Phrase, is_someone, last_part, name_at }
import ./tokens { Token }
import ./vocabulary { Verb, form_of, forms_of, linking_verbs }
import ./words { is_determiner, is_onlooking, max_epithets, watching_verbs }

// How far back from a death to look for whoever sees it.
const max_words_to_onlooker = 12

// These lead up to the subject's own death, as in "meets his death".
const meeting_verbs: Set<Text> =
  forms_of("meet met suffer face await approach risk catch avoid join")

// So does a "to", as in "falls to his death", except after one of these.
const reacting_verbs: Set<Text> =
  forms_of("react respond drink drank toast witness confess admit due owing thanks indifferent")

fn is_death_noun(word: Str) -> Bool { word is "death" | "deaths" | "corpse" | "funeral" }

fn is_epithet(word: Str) -> Bool {
  token_of(word) == :other
    and word is not "own" | "of"
    and not is_determiner(word)
    and (form_of(word) != :present or word.ends_with("ous") or word.ends_with("less"))
}

// The words with each death next to its owner, as it isn't in "Felix's tragic death".
pub fn with_plain_deaths(words: [Text]) -> List<Text> {
  var plain = List<Text>()
  for word in words {
    is_corpse = word is "body" | "bodies" and plain.last() == "dead"
    if is_corpse { _ = plain.pop() }
    noun = if is_corpse { "corpse" } else { word[..] }
    if is_death_noun(noun) {
      near = plain.last_items(max_epithets + 1)
      if near.find_last_where(one => not is_epithet(one)) is some(at)
          and (near[at] is "'s" | "his" | "her" | "their" | "a" | "an" | "the") {
        plain.truncate(plain.size - near.size + at + 1)
      }
    }

    plain.push(noun)
  }

  plain
}

// Whether the word could be the noun that "dead" describes, as "father" could and "upstairs" can't.
fn may_be_described(word: Text?) -> Bool {
  word is some(it)
    and token_of(it) is :other | :verb(_) | :person(_)
    and not is_determiner(it)
    and not it.ends_with("ly")
    and it is not "too" | "also" | "again" | "there" | "here" | "outside" | "inside" | "upstairs"
      | "downstairs" | "beside" | "behind" | "beneath" | "below" | "among" | "next" | "upon" | "of"
      | "as" | "instead" | "alone" | "away" | "off" | "up" | "out" | "down"
}

// Whether the "her" here is as in "finds her dead" or "watches her die", and not "her dead father".
pub fn is_object_her(words: [Text], at: Int) -> Bool {
  if words[at + 1..] is [_, "and", "dead", ..] { return true }
  word = words.get(at + 1) else return false
  :verb(verb) = token_of(word) else return false
  is_seen = words.get(at - 1) is some(lead) and (watching_verbs.has(lead) or lead is "let" | "lets")
  is_state = form_of(word) == :past
    or word is "dead" | "alive" | "dying" | "ill" | "sick" | "unwell" | "unhurt" | "unharmed"
      | "penniless" | "slain" | "shot"
  if is_state { return not may_be_described(words.get(at + 2)) }
  is_seen and verb.grammar is :intransitive | :either
}

// The event, if the phrase tells that someone is dead or dying.
fn death_in(phrase: Phrase) -> Verb? {
  :verb(verb) = event_token(phrase) else return none
  is_death = verb.sense == :fate(:dead) and verb.holds
  if is_death and (not verb.is_promise or phrase.word == "dying") { verb } else { none }
}

// Whether a death after these phrases is their subject's own, as in "falls to his death" or "is a
// corpse".
fn is_own(before: [Phrase], death: Phrase) -> Bool {
  if death.determiner == "own" { return true }
  if before.last()?.word == "not" {
    return is_own(before[..before.size - 1].last_items(2), death)
  }

  lead = before.last() else return false
  earlier = before.get(before.size - 2)?.word else ""
  is_linked = (lead.token == :be and lead.word != "found" and earlier != "there")
    or linking_verbs.has(lead.word)
    or lead.word is "up" | "into"
  if is_linked and death.determiner == "a" { return true }
  if death.word is "corpse" | "funeral" { return false }
  meeting_verbs.has(lead.word)
    or lead.word == (if death.word == "dead" { "among" } else { "near" })
    or (lead.token == :to and not reacting_verbs.has(earlier))
}

// The phrases that lead up to a death. They begin at any break, or they'd take in the killing in
// "Bruno kills Felix and Viola finds him cold and dead".
fn lead_up(before: [Phrase]) -> [Phrase] {
  last_part(before.last_items(max_words_to_onlooker), :no_break)
}

// Where the phrases have someone find, watch or mourn something, as "is found" and "who watches"
// don't.
fn onlooking_at(part: [Phrase]) -> Int? {
  at = try part.find_last_where(phrase => {
    is_onlooking(phrase.word) and not phrase.is_noun and phrase.token is :other | :be
  })

  has_be = part[..at].last_items(2).any(phrase => phrase.token == :be)
  is_active = match form_of(part[at].word) {
    :progressive => has_be
    :present => true
    :past | :plain => not has_be
  }

  if is_active { at } else { none }
}

// Whether the phrases before a death end like "watches Hamlet" or "finds the cook in the garden".
fn ends_with_stranger(before: [Phrase]) -> Bool {
  part = lead_up(before)
  at = onlooking_at(part) else return false
  if at == 0 and before.get(before.size - part.size - 1)?.token == :pause(:who) { return false }
  seen = part[at + 1..]
  not seen.any(phrase => is_someone(phrase) or phrase.token is :verb(_))
    and seen.last()?.token is not some(:preposition | :to)
}

// Whether the death opens a sentence like "A funeral is held for Felix" or "The corpse is Felix",
// or a part like "but the death is a hoax". Neither names anyone else that it could fall to.
fn is_explained(before: [Phrase], after: [Phrase]) -> Bool {
  if not lead_up(before).is_empty() { return false }
  if after is [Phrase { token: :be, .. }, Phrase { token: :falsehood | :negation, .. }, ..] {
    return true
  }

  at = after.first_items(4).find_where(phrase => is_someone(phrase)) else return false
  before.last()?.token is none | some(:stop)
    and at > 0
    and (after[at - 1].token == :be or after[at - 1].word == "for")
}

// Whether the death only sets the scene, as in "Before his death, Felix marries".
fn sets_scene(before: [Phrase], after: [Phrase]) -> Bool {
  lead_up(before).all(phrase => phrase.token == :preposition)
    and (is_someone(after.first()) or after.first()?.word == ",")
}

// Whose a death is. It's as written if the rest of its clause can be left to say.
type Whose = as_written | named_next | owner(Token) | unknown

// The pronoun for whoever is meant by "his", "her" or "their".
table owner_for(determiner: Str) -> Token? {
  "his"   => Token.owner(:man)
  "her"   => Token.owner(:woman)
  "their" => Token.owner(none)
  else    => none
}

fn whose(before: [Phrase], death: Phrase, after: [Phrase]) -> Whose {
  verb = death_in(death) else return :as_written
  is_described = death.word is "dead" | "deceased" | "dying" | "drowned"
  has_name = if death.precedes_of {
    name_at(after) is not none
  } else {
    verb.grammar != :intransitive and is_someone(after.first()) and after[0].token != :oneself
  }

  is_seen = before.last() is some(lead) and is_onlooking(lead.word)
  if is_described and has_name and (death.is_noun or is_seen) { return :named_next }
  if has_name and not (is_death_noun(death.word) and not death.precedes_of) { return :as_written }
  if before is [.., owner, Phrase { word: "'s", .. }] {
    is_strangers = owner.token == :other
      or (is_described
        and may_be_described(after.first()?.word)
        and onlooking_at(lead_up(before)) is not none)
    return if is_strangers { :unknown } else { :as_written }
  }

  is_thing =
    death.word is "corpse" | "funeral" or (death.is_noun and (verb.grammar is :state | :either))
  if not is_thing {
    return if ends_with_stranger(before) { :unknown } else { :as_written }
  }

  if is_own(before, death) { return :as_written }
  if owner_for(death.determiner) is some(owner) {
    return if is_described or death.precedes_of or sets_scene(before, after) {
      :unknown
    } else {
      :owner(owner)
    }
  }

  if is_explained(before, after) { :as_written } else { :unknown }
}

// Whether the break here parts "dead" from whoever is found so, as in "finds Felix cold and dead".
fn parts_sight(before: [Phrase], rest: [Phrase]) -> Bool {
  rest is [link, state, ..]
    and link.word is "," | "and"
    and state.word is "dead" | "dying"
    and not state.is_noun
    and onlooking_at(lead_up(before)) is not none
    and not lead_up(before).any(phrase => phrase.token is :verb(_))
}

pub fn with_death_owners(phrases: [Phrase]) -> List<Phrase> {
  var plain = List<Phrase>()
  for at, phrase in phrases {
    if parts_sight(plain, phrases[at..]) { continue }
    if phrase.word == "them" and plain.last() is some(lead) and is_onlooking(lead.word) {
      plain.push(Phrase { ..phrase, token: :object_pronoun(none) })
      continue
    }

    match whose(plain, phrase, phrases[at + 1..]) {
      :as_written => plain.push(phrase)
      :named_next => plain.push(Phrase { ..phrase, precedes_of: true })
      :unknown => plain.push(Phrase { ..phrase, token: :unowned_death })
      :owner(owner) => plain.append([
        Phrase { ..phrase, token: owner, word: phrase.determiner, is_noun: false },
        Phrase { token: :be, word: "'s", passage: phrase.passage },
        Phrase { token: event_token(phrase), word: phrase.word, passage: phrase.passage },
      ])
    }
  }

  plain
}
