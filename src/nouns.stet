// Settles an event that's told as a noun, as in "the death of Felix". The subject of its clause may
// have ordered that, or may only mourn it.
import ./lexicon { token_of }
import ./negations { spend_on_mourning }
import ./phrases { Phrase, is_someone, name_at }
import ./tokens { Token }
import ./vocabulary { Verb, form_of, forms_of }
import ./words { max_epithets, mourning_verbs }

const committing_verbs: Set<Text> = forms_of("cause commit order")
const carrying_verbs: Set<Text> = forms_of("carry")

// Nouns that the vocabulary only has the verb for.
table verb_for(noun: Str) -> Str? {
  "deaths"                       => "death"
  "execution" or "assassination" => "kill"
  "imprisonment"                 => "imprison"
  "robbery"                      => "rob"
  "betrayal"                     => "betray"
  else                           => none
}

// The phrase's token, even if it's one of those nouns.
pub fn event_token(phrase: Phrase) -> Token {
  if verb_for(phrase.word) is some(word) { token_of(word) } else { phrase.token }
}

// The event, if the phrase at this position is like "death" in "the death of Felix".
pub fn noun_before_of(phrases: [Phrase], at: Int) -> Verb? {
  phrase = phrases[at]

  // "Bruno's murder of Felix" has a subject of its own, as a verb does.
  if not phrase.precedes_of or phrases.get(at - 1)?.word == "'s" { return none }
  :verb(verb) = event_token(phrase) else return none
  is_event = verb.sense != :love
    and form_of(phrase.word) != :past
    and (phrase.is_noun or verb.grammar != :intransitive)
    and phrase.word is not "beggar" | "prisoner" | "coward" | "traitor"

  // "The disgrace of defeat" is the subject's own, but "the death of the cook" isn't.
  is_anothers =
    name_at(phrases[at + 1..]) is not none or phrase.word is "death" | "funeral" | "corpse"
  if is_event and is_anothers { Verb { ..verb, is_noun: true } } else { none }
}

// Whether the phrases begin like "Felix's murder".
fn is_owned_harm(rest: [Phrase]) -> Bool {
  rest is [who, Phrase { word: "'s", .. }, noun, ..]
    and is_someone(who)
    and noun.token is :verb(Verb { sense: :fate(_), .. })
    and not is_someone(rest.get(3))
}

// Removes the words between an event and its article, as in "the cold-blooded murder".
fn remove_epithets(edit before: List<Phrase>) {
  for at in reverse max(before.size - max_epithets, 0)..before.size {
    if before[at].token != :other or form_of(before[at].word) == :present { return }
    if before[at].is_noun {
      before.truncate(at)
      return
    }
  }
}

// If the phrases before an event end like "orders" or "is guilty of", marks that and returns true.
fn mark_committing(edit before: List<Phrase>) -> Bool {
  is_carried_out =
    before is [.., verb, Phrase { word: "out", .. }] and carrying_verbs.has(verb.word)
  if is_carried_out { _ = before.pop() }
  lead = before.last() else return false
  if lead.token is :commits(_) { return true }

  // Bruno may be "the cause", but Viola only "learns the cause".
  is_subjects = not lead.is_noun or before.get(before.size - 2)?.token == :be
  is_committing = is_carried_out or lead.word == "guilty" or committing_verbs.has(lead.word)
  if not (is_committing and is_subjects) { return false }
  before[before.size - 1].token = :commits(:done)
  true
}

pub fn with_event_nouns(phrases: [Phrase]) -> List<Phrase> {
  var plain = List<Phrase>(), at = 0
  while at < phrases.size {
    phrase = phrases[at]
    if noun_before_of(phrases, at) is some(noun) {
      if not phrase.is_noun { remove_epithets(edit plain) }
      if not mark_committing(edit plain) { spend_on_mourning(edit plain) }
      plain.push(Phrase { ..phrase, token: :verb(noun), is_noun: true })
      at += 1 + (name_at(phrases[at + 1..]) else 0)
    } else if is_owned_harm(phrases[at..]) and mark_committing(edit plain) {
      plain.append([Phrase { ..phrases[at + 2], is_noun: true }, phrase])
      at += 3
    } else {
      if is_owned_harm(phrases[at..]) { spend_on_mourning(edit plain) }

      // "The death of Felix is mourned by Viola" names no culprit.
      is_mourners = phrase.token == :by and mourning_verbs.has(plain.last()?.word else "")
      plain.push(if is_mourners { Phrase { ..phrase, token: :preposition } } else { phrase })
      at += 1
    }
  }

  plain
}
