// Turns a line of English into the tokens that matter to the plot.
import ./accusations { with_accusations }
import ./asides { marked_by, without_asides }
import ./cast { Character, Gender }
import ./charges { with_plain_charges }
import ./deaths { is_object_her, with_death_owners, with_plain_deaths }
import ./lexicon { dictionary, first_token, is_denying }
import ./lists { with_plain_lists }
import ./negations { with_denials_placed }
import ./neighbors { tokens_of }
import ./nouns { with_event_nouns }
import ./passages { is_quoted, passages_of }
import ./phrases { Phrase }
import ./preventions { with_preventions }
import ./quotations { with_denials_said, with_speakers, with_tellers_joined, without_hesitation }
import ./senses { token_in_place, without_emphasis }
import ./short_forms { with_culprits, with_short_forms }
import ./spelling { words_of }
import ./strangers { token_beside_stranger }
import ./tenses { with_tenses }
import ./times { without_times }
import ./tokens { Token }
import ./trials { with_trials }
import ./twists { without_twists }
import ./verdicts { with_plain_verdicts }
import ./vocabulary { Verb, entries, inflections, light_verbs }
import ./words { fillers, is_determiner, is_empty_word }

// Whether "her" is as in "loses her fortune", and not "marries her" or "makes her queen".
fn is_possessive_her(words: [Text], at: Int) -> Bool {
  if words[at] != "her" { return false }
  if words.get(at - 1) is some(before) and dictionary.get(before) == :cause { return false }
  after = words.get(at + 1) else return false
  if is_object_her(words, at) { return false }
  if fillers.has(after) { return after == "own" }
  dictionary.get(after) is none | some(:verb(_))
}

// Whose crown it was doesn't matter in "Ada takes Oswald's crown", since there's only one.
fn names_crown_owner(words: [Text], at: Int) -> Bool {
  apostrophe = if words[at] == "'s" { at } else { at + 1 }
  words.get(apostrophe) == "'s" and words.get(apostrophe + 1) is some("crown" | "throne")
}

// Whether "fear" is as in "dies of fear", and reports nothing.
fn is_fright(words: [Text], at: Int) -> Bool {
  words[at] == "fear"
    and words.get(at - 1) is some("of" | "in" | "with" | "from" | "without")
    and words.get(at + 1) != "that"
}

// Whether "both" is a subject, as in "Felix marries Viola and both grow rich". The game can't tell
// who's meant.
fn is_vague_subject(words: [Text], at: Int) -> Bool {
  words[at] is "both" | "all"
    and words.get(at - 1) is some("and" | "but" | "then" | ",")
    and words.get(at + 1) is some(next)
    and light_verbs.has(next)
    and not dictionary.has(next)
}

// Whether the word is the period in "Mr. Felix" or "9.30", which ends no sentence.
fn is_inner_period(words: [Text], at: Int) -> Bool {
  if words[at] != "." { return false }
  before = words.get(at - 1) else return false
  before is "mr" | "mrs" | "ms" | "dr" | "st"
    or (before.to_int() is not none and words.get(at + 1)?.to_int() is not none)
}

fn is_filler(words: [Text], at: Int) -> Bool {
  word = words[at]
  if word is "do" | "does" | "did" and words.get(at + 1) == "not" { return false }
  if is_vague_subject(words, at) { return false }
  if word == "of" and words.get(at - 1) == "out" { return false }
  is_exclamation =
    word == "no" and (at == 0 or words[at - 1] == "oh") and words.get(at + 1) != "one"
  is_empty_word(word)
    or is_exclamation
    or is_possessive_her(words, at)
    or names_crown_owner(words, at)
    or is_fright(words, at)
    or is_inner_period(words, at)
}

fn is_unknown_possession(words: [Text]) -> Bool {
  words.size >= 2 and words[0] == "'s" and first_token(words[1..]).0 == :other
}

// The line's words, put plainly, the passage that each is in, and who's mentioned before any.
fn plain_words(line: Str) -> (List<Text>, List<Int>, Map<Int, List<Character>>) {
  var words = List<Text>(), passages = List<Int>(), mentions = Map<Int, List<Character>>()
  for passage, text in passages_of(line) {
    bare = with_plain_deaths(without_times(words_of(text)))
    said = with_denials_said(without_emphasis(without_asides(bare)))
    var more = List<Text>()
    for word in with_culprits(without_twists(said)) {
      if marked_by(word) is some(who) {
        mentions.get_or_insert(words.size + more.size, []).push(who)
      } else {
        more.push(word)
      }
    }

    // The punctuation that ends a quotation belongs to the sentence around it.
    last = more.find_last_where(word => word is not "." | ",") else 0
    for at in 0..more.size {
      passages.push(if is_quoted(passage) and at > last { passage + 1 } else { passage })
    }

    words.append(more)
  }

  (words, passages, mentions)
}

pub fn scan(line: Str) -> List<Token> {
  (all_words, passages, mentions) = plain_words(line)
  var words = List<Text>(), places = List<Int>()  // where each is in all_words
  for at, word in all_words {
    if is_filler(all_words, at) { continue }
    words.push(word)
    places.push(at)
  }

  var phrases = List<Phrase>(), at = 0, first_unread = 0  // in all_words
  while at < words.size {
    (token, size) = first_token(words[at..])

    // "Felix's dog" isn't Felix.
    is_owner = token is :person(_) | :titled(_) and is_unknown_possession(words[at + size..])
    is_dropped = places[at] > 0 and places.get(at - 1) != places[at] - 1
    lead = if is_dropped { all_words[places[at] - 1][..] } else { "" }
    var mentioned = List<Character>()
    for place in first_unread..=places[at] {
      if mentions.get(place) is some(people) { mentioned.extend(people) }
    }

    first_unread = places[at] + 1
    phrases.push(Phrase {
      token: if is_owner { :other } else { token },
      word: if words[at..at + size] is ["no", "one"] { "nobody" } else { words[at] },
      is_noun: is_owner or is_determiner(lead),
      determiner: if is_determiner(lead) { lead } else { "" },
      mentioned,
      precedes_of: all_words.get(places[at + size - 1] + 1) == "of",
      passage: passages[places[at]],
    })

    at += if is_owner { size + 1 } else { size }
  }

  phrases = with_plain_charges(phrases)
  for place in 0..phrases.size { phrases[place].token = token_in_place(phrases, place) }
  phrases = with_trials(with_death_owners(phrases))
  for place in 0..phrases.size { phrases[place].token = token_beside_stranger(phrases, place) }
  said = without_hesitation(with_speakers(phrases))
  charged = with_short_forms(with_accusations(said))
  plain = with_preventions(with_plain_lists(with_event_nouns(charged)))
  with_tellers_joined(tokens_of(with_tenses(with_plain_verdicts(with_denials_placed(plain)))))
}
