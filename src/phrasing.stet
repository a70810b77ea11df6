// Turns a line's words into phrases. The fillers are dropped, and the rest are looked up in the
// dictionary. What a filler showed is kept in the phrase beside it.
import ./asides { marked_by }
import ./cast { Character }
import ./deaths { is_object_her }
import ./lexicon { dictionary, first_token }
import ./passages { is_quoted }
import ./phrases { Phrase }
import ./vocabulary { light_verbs }
import ./words { fillers, is_determiner, is_empty_word }

// A line's words, once they've been put plainly.
pub type PlainLine {
  words: List<Text> = [],
  passages: List<Int> = [],                     // that each word is in
  mentions: Map<Int, List<Character>> = Map(),  // who was named in an aside before a word
}

pub fn PlainLine.new() -> PlainLine { PlainLine {} }

pub fn PlainLine.add_passage(edit self, passage: Int, take words: List<Text>) {
  start = @words.size
  for word in take words {
    if marked_by(word) is some(who) {
      @mentions.get_or_insert(@words.size, []).push(who)
    } else {
      @words.push(word)
    }
  }

  // The punctuation that ends a quotation belongs to the sentence around it.
  last = @words[start..].find_last_where(word => word is not "." | ",") else 0
  for at in 0..@words.size - start {
    @passages.push(if is_quoted(passage) and at > last { passage + 1 } else { passage })
  }
}

// Whether "her" is as in "loses her fortune", and not "marries her" or "makes her queen".
fn is_possessive_her(words: [Text], at: Int) -> Bool {
  if words[at] != "her" { return false }
  if words.get(at - 1) is some(before) and dictionary.get(before) == :cause { return false }
  after = words.get(at + 1) else return false
  if is_object_her(words, at) { return false }
  if fillers.has(after) { return after == "own" }
  dictionary.get(after) is none | some(:verb(_))
}

// Whose crown it was doesn't matter in "Ada takes Oswald's crown", since there's only one.
fn names_crown_owner(words: [Text], at: Int) -> Bool {
  apostrophe = if words[at] == "'s" { at } else { at + 1 }
  words.get(apostrophe) == "'s" and words.get(apostrophe + 1) is some("crown" | "throne")
}

// Whether "fear" is as in "dies of fear", and reports nothing.
fn is_fright(words: [Text], at: Int) -> Bool {
  words[at] == "fear"
    and words.get(at - 1) is some("of" | "in" | "with" | "from" | "without")
    and words.get(at + 1) != "that"
}

// Whether "both" is a subject, as in "Felix marries Viola and both grow rich". The game can't tell
// who's meant.
fn is_vague_subject(words: [Text], at: Int) -> Bool {
  words[at] is "both" | "all"
    and words.get(at - 1) is some("and" | "but" | "then" | ",")
    and words.get(at + 1) is some(next)
    and light_verbs.has(next)
    and not dictionary.has(next)
}

// Whether the word is the period in "Mr. Felix" or "9.30", which ends no sentence.
fn is_inner_period(words: [Text], at: Int) -> Bool {
  if words[at] != "." { return false }
  before = words.get(at - 1) else return false
  before is "mr" | "mrs" | "ms" | "dr" | "st"
    or (before.to_int() is not none and words.get(at + 1)?.to_int() is not none)
}

fn is_filler(words: [Text], at: Int) -> Bool {
  word = words[at]
  if word is "do" | "does" | "did" and words.get(at + 1) == "not" { return false }
  if is_vague_subject(words, at) { return false }
  if word == "of" and words.get(at - 1) == "out" { return false }
  is_exclamation =
    word == "no" and (at == 0 or words[at - 1] == "oh") and words.get(at + 1) != "one"
  is_empty_word(word)
    or is_exclamation
    or is_possessive_her(words, at)
    or names_crown_owner(words, at)
    or is_fright(words, at)
    or is_inner_period(words, at)
}

fn is_unknown_possession(words: [Text]) -> Bool {
  words.size >= 2 and words[0] == "'s" and first_token(words[1..]).0 == :other
}

pub fn PlainLine.phrases(self) -> List<Phrase> {
  var words = List<Text>(), places = List<Int>()  // where each is in @words
  for at, word in @words {
    if is_filler(@words, at) { continue }
    words.push(word)
    places.push(at)
  }

  var phrases = List<Phrase>(), at = 0, first_unread = 0  // in @words
  while at < words.size {
    (token, size) = first_token(words[at..])

    // "Felix's dog" isn't Felix.
    is_owner = token is :person(_) | :titled(_) and is_unknown_possession(words[at + size..])
    is_dropped = places[at] > 0 and places.get(at - 1) != places[at] - 1
    lead = if is_dropped { @words[places[at] - 1][..] } else { "" }
    var mentioned = List<Character>()
    for place in first_unread..=places[at] {
      if @mentions.get(place) is some(people) { mentioned.extend(people) }
    }

    first_unread = places[at] + 1
    phrases.push(Phrase {
      token: if is_owner { :other } else { token },
      word: if words[at..at + size] is ["no", "one"] { "nobody" } else { words[at] },
      is_noun: is_owner or is_determiner(lead),
      determiner: if is_determiner(lead) { lead } else { "" },
      mentioned,
      precedes_of: @words.get(places[at + size - 1] + 1) == "of",
      passage: @passages[places[at]],
    })

    at += if is_owner { size + 1 } else { size }
  }

  phrases
}
