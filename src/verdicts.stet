// Tells a verdict on the news, as in "the story is false", from other talk in the same words, as in
// "the ball is cancelled". That's done in two steps.
//
// 1. `has_everyday_sense` goes by the words on either side, as in "a false beard". It alone reaches
//    into a clause with an event, where the word would otherwise deny that event.
// 2. `with_plain_verdicts` goes by what the word is said of, in a clause with no event.
import ./phrases { Phrase, first_part, has_tense, is_someone }
import ./vocabulary { form_of, forms_of }

// How far to look on either side of the word for a verdict.
const max_words_around_verdict = 12

const news_nouns: Set<Text> = forms_of(
  [
    "rumor rumour gossip news story tale report account word claim statement announcement alarm",
    "letter message prophecy warning threat plan plot scheme proposal engagement execution",
    "accusation allegation charge suspicion confession testimony verdict sentence crime",
    "information headline line bit part one above thing affair",
  ].join(" ")
)

const acting_verbs: Set<Text> = forms_of("cancel call annul confirm")
const appearing_verbs: Set<Text> = forms_of("prove come turn ring sound look remain stay")

// Whether the word is as in "wears a false beard" or "finds true love", and not "a false alarm".
fn describes_thing(before: [Phrase], phrase: Phrase, next: Phrase) -> Bool {
  if next.token is not :other | :verb(_) { return false }
  if next.word is "that" | "alarm" | "news" | "story" | "tale" | "accusation" | "charge" {
    return false
  }

  lead = before.last() else return phrase.is_noun
  is_object = lead.token == :other
    and lead.word is not "proves" | "proved" | "comes" | "came"
    and (has_tense(lead) or is_someone(before.get(before.size - 2)))
  phrase.is_noun or is_object or lead.token is :preposition | :verb(_) | :cause
}

// Whether the word for a verdict at this position is plainly used of something else.
pub fn has_everyday_sense(phrases: [Phrase], at: Int) -> Bool {
  (before, phrase) = (phrases[..at], phrases[at])
  if phrase.word == "mistake" { return before.last()?.token is some(:by | :cause) }
  next = phrases.get(at + 1) else return false
  match phrase.word {
    "true" | "false" => describes_thing(before, phrase, next)
    "is" => next.token == :to  // "is off to Venice"
    "cancel" | "cancels" | "canceled" | "cancelled" | "calls" | "called" =>
      next.token == :other and next.is_noun
    else => false
  }
}

fn is_verdict_word(phrase: Phrase) -> Bool { phrase.token is :falsehood | :truth }

fn is_news_noun(phrase: Phrase) -> Bool {
  news_nouns.has(phrase.word) and phrase.token != :hearsay and form_of(phrase.word) != :past
}

fn is_news(phrase: Phrase) -> Bool {
  is_news_noun(phrase)
    or phrase.word is "it" | "that" | "this" | "these" | "those" | "which" | "what" | "everything"
      | "there" | "i" | "we"
}

// Whether the phrase may come between a subject and what's said of it, as "is said to be" does.
fn is_linking(phrase: Phrase) -> Bool {
  not phrase.is_noun
    and (phrase.token is :be | :cause | :helper | :negation | :forecast | :hearsay | :to
      or (phrase.token == :says and form_of(phrase.word) == :past)
      or phrase.word is "can" | "yet" | "out" | "m" | "am"
      or appearing_verbs.has(phrase.word))
}

// The phrases before a verdict, as far as the end of its subject. That's "it" in "it was a cruel".
fn subject_in(before: [Phrase]) -> [Phrase] {
  is_owned = before is [.., Phrase { token: :be, .. }, owner, Phrase { word: "'s", .. }]
    and is_someone(owner)
  var lead = if is_owned { before[..before.size - 2] } else { before }
  last = lead.find_last_where(
    phrase => is_linking(phrase) or is_someone(phrase) or (is_news(phrase) and phrase.word != "one")
  )
  if last is some(at) and is_linking(lead[at]) { lead = lead[..at] }
  lead[..1 + (lead.find_last_where(phrase => not is_linking(phrase)) else -1)]
}

// Whether the subject is like "the rumor about Ada" or "what Ada said".
fn is_described_news(subject: [Phrase]) -> Bool {
  for at, phrase in subject {
    rest = subject[at + 1..]
    next = rest.first() else break
    is_described = phrase.precedes_of
      or next.token == :preposition
      or next.word == "about"
      or is_someone(next)
      or (next.word == "that" and rest.any(one => one.token is :be | :says or is_someone(one)))
    is_noun = is_news_noun(phrase) and (phrase.is_noun or not is_someone(subject.get(at - 1)))
    if is_described and (is_noun or phrase.word is "what" | "everything") { return true }
  }

  false
}

// Whether the words before a verdict only lead up to it, as "sorry my" and "a cruel" do.
fn is_opening(before: [Phrase]) -> Bool {
  before.all(phrase => {
    is_subject = is_someone(phrase) or (phrase.is_noun and phrase.determiner != "a")
    not (is_subject or has_tense(phrase) or phrase.token == :be)
      or phrase.word is "yes" | "alas" | "oops" | "indeed" | "perhaps"
  })
}

// Whether the verdict has no subject, as in "Quite true" or `Ada says "False"`.
fn lacks_subject(subject: [Phrase], links: [Phrase], verdict: Phrase) -> Bool {
  last = subject.last() else return true
  is_said = last.token is :says | :hears and not (verdict.is_noun and links.is_empty())
  needs_subject = acting_verbs.has(verdict.word) or verdict.word is "is" | "are" | "was"
  is_said or last.passage != verdict.passage or (not needs_subject and is_opening(subject + links))
}

// Whether the phrases after "confirms" or "cancels" are like "it" or "Ada's story".
fn is_news_object(after: [Phrase]) -> Bool {
  after.first_items(4).any(phrase => is_news_noun(phrase))
    or (after is [first, ..] and is_news(first) and (first.word != "that" or after.size <= 2))
}

// What a word for a verdict is about. Only the liar's own rumor is meant in "Ada lied to Viola".
type Topic = news | own_rumor | other

fn topic_of_lying(subject: [Phrase], after: [Phrase]) -> Topic {
  is_named = subject.last() is none | some(Phrase { word: "you" | "someone" | "somebody", .. })
    or is_someone(subject.last())
  is_of_news = subject.last() is some(last) and is_news(last) or is_described_news(subject)
  if is_of_news or (is_named and after.is_empty()) { :news } else { :own_rumor }
}

// Whether what follows a verdict turns it to something else, as in "true to Felix", "a mistake to
// go" or "true that Ada juggles".
fn is_diverted(verdict: Phrase, after: [Phrase]) -> Bool {
  verdict.word is not "lie" | "hoax"
    and after is [Phrase { token: :to, .. }, ..] | [Phrase { word: "that", .. }, _, _, ..]
}

// `may_be_bare` is whether a verdict with no subject could be about the news.
fn topic_of(before: [Phrase], verdict: Phrase, after: [Phrase], may_be_bare: Bool) -> Topic {
  subject = subject_in(before)
  links = before[subject.size..]
  is_noun = verdict.word is "mistake" | "hoax"
    or (verdict.word == "lie" and links.last()?.token is not some(:negation | :forecast | :to))
  is_lying = verdict.word is "lie" | "lied" | "lying"
    or (verdict.word == "kidding" and not is_opening(before))
  if is_lying and not is_noun { return topic_of_lying(subject, after) }

  is_said_of_news = subject.last() is some(last) and is_news(last)
  is_deed = acting_verbs.has(verdict.word)
  is_active =
    is_deed and not links.any(phrase => phrase.token == :be) and after.first()?.token != :by
  is_judged = if is_active and not after.is_empty() {
    is_news_object(after)
  } else if verdict.word == "confirmed" and links.any(phrase => phrase.token == :negation) {
    false
  } else if is_diverted(verdict, after) {
    false
  } else if is_said_of_news {
    // "That" is no subject in "regrets that mistake".
    not (is_noun and not verdict.is_noun and before.last()?.word is some("that" | "this" | "one"))
  } else if lacks_subject(subject, links, verdict) {
    // It's a subject itself in "a lie spreads", but still a verdict in "the lie is revealed".
    is_subject =
      is_noun and has_tense(after.first()) and (verdict.word == "mistake" or after[0].token != :be)
    may_be_bare and not is_subject
  } else {
    is_described_news(subject) or verdict.word == "confirms"
  }

  if is_judged { :news } else { :other }
}

// Adds a clause that has no event, with just those of its verdicts that are about the news.
fn add_talk(edit plain: List<Phrase>, clause: [Phrase], may_be_bare: Bool) {
  for at, phrase in clause {
    topic: Topic = if is_verdict_word(phrase) {
      before = clause[..at].last_items(max_words_around_verdict)
      topic_of(before, phrase, clause[at + 1..].first_items(max_words_around_verdict), may_be_bare)
    } else {
      :news
    }

    plain.push(if topic == :other { Phrase { ..phrase, token: :other } } else { phrase })
    if topic == :own_rumor { plain.push(Phrase { token: :own_rumor, word: "" }) }
  }
}

pub fn with_plain_verdicts(phrases: [Phrase]) -> List<Phrase> {
  var plain = List<Phrase>(), at = 0
  var has_news = false, has_subject = false  // in this sentence so far
  while at < phrases.size {
    // clauses.stet may join two names across a "but" too. A verdict after them then stays with the
    // event before them, as in "Bruno kills Felix but Ada cancels it".
    clause = first_part(phrases[at..], :all_but_stop)

    // Nothing is judged in "Viola is kind and true".
    is_joined = plain.last()?.token is some(:and_ | :but | :pause(:link))
      or phrases.get(at + clause.size)?.token == :and_
    goes_on = has_subject and (is_joined or clause.first()?.token == :be)
    if clause.any(phrase => phrase.token is :verb(_)) {
      plain.extend(clause)
    } else {
      add_talk(edit plain, clause, may_be_bare: has_news or not goes_on)
    }

    end = phrases.get(at + clause.size) else break
    plain.push(end)
    has_news = end.token != :stop and (has_news or clause.any(phrase => is_news(phrase)))
    has_subject = end.token != :stop and (has_subject or not is_opening(clause))
    at += clause.size + 1
  }

  plain
}
