// Turns a line of English into the tokens that matter to the plot.
import ./accusations { with_accusations }
import ./asides { marked_by, without_asides }
import ./cast { Character, Gender }
import ./charges { with_plain_charges }
import ./deaths { is_determiner, is_object_her, with_death_owners, with_plain_deaths }
import ./lists { with_plain_lists }
import ./negations { with_denials_placed }
import ./nouns { with_event_nouns }
import ./openings { Role }
import ./passages { is_quoted, passages_of }
import ./phrases { Phrase, tokens_of }
import ./preventions { with_preventions }
import ./quotations {
  is_denying, with_denials_said, with_speakers, with_tellers_joined, without_hesitation,
}
import ./senses { token_in_place, without_emphasis }
import ./short_forms { with_culprits, with_short_forms }
import ./strangers { token_beside_stranger }
import ./tenses { with_tenses }
import ./times { without_times }
import ./trials { with_trials }
import ./twists { without_twists }
import ./verdicts { with_plain_verdicts }
import ./vocabulary { Verb, entries, inflections, light_verbs }

pub type Token =
  | person(Character)
  | titled(Character)  // one whose title may crown them, as in "King Felix"
  | everyone
  | everyone_but(List<Character>)
  | everyone_else
  | subject_pronoun(Gender)
  | object_pronoun(Gender?)
  | owner(Gender?)  // the "his", "her" or "their" of a death
  | they
  | oneself
  | unnamed(Role)  // the subject that's left out after "and", as in "and takes the throne"
  | stranger       // comes before a subject who isn't in the cast, as in "the cook arrives"
  | verb(Verb)
  | unowned_death        // of nobody who's named, as in "the corpse"
  | be                   // makes the next verb passive
  | cause                // as in "throws Felix in prison"
  | commits(Commission)  // as in "orders the death of Felix"
  | helper               // may come between a verb and its subject, as in "Ada keeps saying"
  | that                 // before a subject, as in "learns that Felix is dead"
  | by
  | preposition
  | out_of  // before what's left behind or lost, as in "out of prison"
  | to
  | infinitive  // the "to" before a deed
  | negation
  | prevents(is_done: Bool)  // before a deed that someone stops, or fails to
  | falsehood                // as in "it was a lie"
  | truth
  | own_rumor  // follows a falsehood that must be the liar's own, as in "Ada lied to Viola"
  | rumor      // the thing itself, which may be called true or false
  | hearsay    // as in "perhaps" or "it is said"
  | says
  | hears
  | finds_out  // what follows is a fact, with a subject of its own
  | forecast   // as in "will" or "plans to"
  | plan       // as in "the plot", which may be called off
  | and_
  | but
  | pause(Pause)  // any other break between clauses
  | stop          // the end of a sentence
  | quotation_mark
  | mention(Character)  // in words that were taken out, for a pronoun to reach back to
  | other

// What's said of someone and a deed. It's unconfessed in "doesn't confess to killing Felix".
pub type Commission = done | unconfessed | cleared

// A link is a word such as "then" or "because".
pub type Pause = comma | link | who

pub fn Token.is_break(self) -> Bool { self is :and_ | :but | :pause(_) | :stop }

pub fn Token.is_someone(self) -> Bool {
  self is :person(_)
    | :titled(_)
    | :everyone
    | :everyone_but(_)
    | :everyone_else
    | :subject_pronoun(_)
    | :object_pronoun(_)
    | :owner(_)
    | :they
    | :oneself
}

// Phrases are spelled as in the vocabulary, but aren't inflected.
const grammar_words: List<(Token, Text)> = [
  (:everyone, "everyone,everybody"),
  (:everyone_else, "everyone else,everybody else"),
  (:subject_pronoun(:man), "he"),
  (:subject_pronoun(:woman), "she"),
  (:object_pronoun(:man), "him"),
  (:object_pronoun(:woman), "her"),
  (:they, "they,them,each other,one another"),
  (:oneself, "himself,herself,themselves"),
  (:be, "is,are,was,were,be,been,being,'s,get,gets,got,found"),
  (:cause, "has,had,make,makes,made,send,sends,sent,put,puts,throw,throws,threw,sets,drives,locks"),
  (:helper, "have,having,become,keep,keeps,kept,begin,begins,began,start,starts,started"),
  (:helper, "always,often,once,even,already,very"),
  (:by, "by"),
  (:preposition, "in,into,at,on,for,from,with,before,during,over,near,under,out of"),
  (:to, "to,out to,stops to,stopped to"),
  (:preposition, "to bed,to town,to church,to school,to market,to hospital,to sea,to war"),
  (:preposition, "to debtors,to debtor,to debtor 's"),
  (:negation, "not,no,never,cannot,no longer,no more,no one,nobody,none,neither,nearly,almost"),
  (:negation, "do not,does not,did not,stops,stopped,avoids"),
  (:falsehood, "false,untrue,not true,lie,lied,lying,is lies,are lies,was lies,hoax,mistake"),
  (:falsehood, "is off,called off,calls off,cancel,cancels,canceled,cancelled,annulled,kidding"),
  (:truth, "true,confirmed,confirms"),
  (:rumor, "rumor,rumour,rumors,rumours,gossip"),
  (:hearsay, "rumored,rumoured,rumor has it,rumour has it,rumor had it,rumour had it"),
  (:hearsay, "word is,word was,word has it,word had it,i hear,i heard,they say,if"),
  (:hearsay, "perhaps,maybe,supposedly,reportedly,allegedly,apparently,probably,possibly,tomorrow"),
  (:hearsay, "unless,whether"),
  (:other, "despite rumor,despite rumors,contrary to rumor,contrary to rumors"),
  (:other, "despite rumour,despite rumours,contrary to rumour,contrary to rumours"),
  (:says, "according to,afraid"),
  (:forecast, "will,'ll,shall,may,might,could,would,must,should,going to,gonna,about to,soon"),
  (:plan, "threat,threats,death threat,death threats"),
  (:forecast, "wo,sha"),  // what's left of won't and shan't
  (:and_, "and"),
  (:but, "but"),
  (:pause(:link), "then,while,because,after,when"),
  (:pause(:who), "who"),
]

// These count in each of their forms, except one that's listed above.
const grammar_verbs: List<(Token, Text)> = [
  (:negation, "fail to,refuse to"),
  (:helper, "manage to"),
  (:hearsay, "seem,pretend"),
  (:says, "say,claim,whisper,swear,tell,report,gossip,think,suspect,fear,dream,believe"),
  (:says, "spread rumor,spread rumour,spread rumors,spread rumours"),
  (:says, "start rumor,start rumour,start rumors,start rumours"),
  (:says, "write that,announce that,declare that,explain that,insist that,allege that"),
  (:hears, "hear"),
  (:finds_out, "find out,find out that,find out who"),
  (:forecast, "plan,plot,want,hope,try,threaten,vow,intend,promise,swear to,sentence,condemn,ask"),
  (:forecast, "wish,consider"),
]

// These are dropped before phrases are matched. "ca" is what's left of can't.
const fillers: Set<Text> = Set.of(
  "a an the his their own of all both so still now also just again do does did ca mr mrs ms dr".words()
    .map(word => copy word)
)

const longest_phrase = 4

// This is joined to a name in place of its title, so that the two are read as one word.
pub const title_mark = "titled"

fn make_dictionary() -> Map<Text, Token> {
  var known = Map<Text, Token>()
  for who in Character.all {
    known[who.name] = :person(who)
    known[who.role] = :person(who)
    known[title_mark + who.name] = :titled(who)
    known[title_mark + who.role] = :titled(who)
  }

  for entry in entries {
    for phrase in entry.phrases.split(',') {
      forms: List<Text> = if entry.verb.grammar == :state { [phrase] } else { inflections(phrase) }
      for form in forms { known[form] = :verb(entry.verb) }
    }
  }

  for (token, verbs) in grammar_verbs {
    for verb in verbs.split(',') {
      for form in inflections(verb) { known[form] = token }
    }
  }

  for (token, phrases) in grammar_words {
    for phrase in phrases.split(',') { known[phrase] = token }
  }

  known["."] = :stop
  known[","] = :pause(:comma)
  known
}

const dictionary: Map<Text, Token> = make_dictionary()

// The first word of each phrase that has several.
const phrase_openers: Set<Text> =
  Set.of(dictionary.keys().filter(phrase => phrase.has(' ')).map(phrase => copy phrase.cut(' ').0))

// By now "denies" has been given its "not", and only says.
pub fn token_of(word: Str) -> Token {
  dictionary.get(word) else if is_denying(word) { :says } else { :other }
}

// The line's words in lower case, with "." for each end of a sentence and "," for each pause.
pub fn words_of(line: Str) -> List<Text> {
  var spaced = ""
  var plain = line.lower_ascii()
  for mark in ["’", "‘", "`", "´"] {
    if plain.contains(mark) { plain = plain.replace(mark, "'") }
  }

  for letter in plain.replace("n't", " not").chars {
    match letter {
      'a'..='z' | '0'..='9' => spaced.push_char(letter)
      '\'' => spaced.add(" '")
      '.' | '!' | '?' | ';' => spaced.add(" . ")
      '…' => spaced.add(" . . . ")
      ',' | ':' | '—' => spaced.add(" , ")
      else => spaced.add(" ")
    }
  }

  // Any other apostrophe is a quotation mark.
  bare = spaced.words()
    .map(word => if word == "'s" or word == "'ll" { word } else { word.trim_prefix("'") })
  var words = List<Text>()
  for word in bare {
    if word.strip_suffix("nt") is some(verb) and takes_not(verb) {
      words.append([copy verb, "not"])
    } else if not word.is_empty() {
      words.push(word)
    }
  }

  words
}

// Whether the word is what's left of "isnt", "doesnt" or the like, typed without its apostrophe.
fn takes_not(word: Str) -> Bool {
  word is "is" | "are" | "was" | "were" | "do" | "does" | "did" | "has" | "have" | "had" | "ca"
    | "wo" | "could" | "would" | "should" | "must"
}

// Whether "her" is as in "loses her fortune", and not "marries her" or "makes her queen".
fn is_possessive_her(words: [Text], at: Int) -> Bool {
  if words[at] != "her" { return false }
  if words.get(at - 1) is some(before) and dictionary.get(before) == :cause { return false }
  after = words.get(at + 1) else return false
  if is_object_her(words, at) { return false }
  if fillers.has(after) { return after == "own" }
  dictionary.get(after) is none | some(:verb(_))
}

// Whose crown it was doesn't matter in "Ada takes Oswald's crown", since there's only one.
fn names_crown_owner(words: [Text], at: Int) -> Bool {
  apostrophe = if words[at] == "'s" { at } else { at + 1 }
  words.get(apostrophe) == "'s" and words.get(apostrophe + 1) is some("crown" | "throne")
}

// Whether "fear" is as in "dies of fear", and reports nothing.
fn is_fright(words: [Text], at: Int) -> Bool {
  words[at] == "fear"
    and words.get(at - 1) is some("of" | "in" | "with" | "from" | "without")
    and words.get(at + 1) != "that"
}

// Whether the word adds nothing to the plot wherever it stands, as "the" and "brutally" don't.
pub fn is_empty_word(word: Str) -> Bool {
  fillers.has(word) or (word.ends_with("ly") and not dictionary.has(word))
}

// Whether "both" is a subject, as in "Felix marries Viola and both grow rich". The game can't tell
// who's meant.
fn is_vague_subject(words: [Text], at: Int) -> Bool {
  words[at] is "both" | "all"
    and words.get(at - 1) is some("and" | "but" | "then" | ",")
    and words.get(at + 1) is some(next)
    and light_verbs.has(next)
    and not dictionary.has(next)
}

// Whether the word is the period in "Mr. Felix" or "9.30", which ends no sentence.
fn is_inner_period(words: [Text], at: Int) -> Bool {
  if words[at] != "." { return false }
  before = words.get(at - 1) else return false
  before is "mr" | "mrs" | "ms" | "dr" | "st"
    or (before.to_int() is not none and words.get(at + 1)?.to_int() is not none)
}

fn is_filler(words: [Text], at: Int) -> Bool {
  word = words[at]
  if word is "do" | "does" | "did" and words.get(at + 1) == "not" { return false }
  if is_vague_subject(words, at) { return false }
  if word == "of" and words.get(at - 1) == "out" { return false }
  is_exclamation =
    word == "no" and (at == 0 or words[at - 1] == "oh") and words.get(at + 1) != "one"
  is_empty_word(word)
    or is_exclamation
    or is_possessive_her(words, at)
    or names_crown_owner(words, at)
    or is_fright(words, at)
    or is_inner_period(words, at)
}

// The token for the longest phrase that the words begin with, and how many words that is.
fn first_token(words: [Text]) -> (Token, Int) {
  // It doesn't matter what kind of rumor is spread, as in "spreads a nasty rumor".
  if words is [verb, _, noun, ..] and dictionary.get(noun) == :rumor {
    if dictionary.get("{verb} {noun}") == :says { return (:says, 3) }
  }

  if not phrase_openers.has(words[0]) { return (token_of(words[0]), 1) }
  for size in reverse 1..=min(longest_phrase, words.size) {
    if dictionary.get(words[..size].join(" ")) is some(token) { return (token, size) }
  }

  (:other, 1)
}

fn is_unknown_possession(words: [Text]) -> Bool {
  words.size >= 2 and words[0] == "'s" and first_token(words[1..]).0 == :other
}

// The line's words, put plainly, the passage that each is in, and who's mentioned before any.
fn plain_words(line: Str) -> (List<Text>, List<Int>, Map<Int, List<Character>>) {
  var words = List<Text>(), passages = List<Int>(), mentions = Map<Int, List<Character>>()
  for passage, text in passages_of(line) {
    bare = with_plain_deaths(without_times(words_of(text)))
    said = with_denials_said(without_emphasis(without_asides(bare)))
    var more = List<Text>()
    for word in with_culprits(without_twists(said)) {
      if marked_by(word) is some(who) {
        mentions.get_or_insert(words.size + more.size, []).push(who)
      } else {
        more.push(word)
      }
    }

    // The punctuation that ends a quotation belongs to the sentence around it.
    last = more.find_last_where(word => word is not "." | ",") else 0
    for at in 0..more.size {
      passages.push(if is_quoted(passage) and at > last { passage + 1 } else { passage })
    }

    words.append(more)
  }

  (words, passages, mentions)
}

pub fn scan(line: Str) -> List<Token> {
  (all_words, passages, mentions) = plain_words(line)
  var words = List<Text>(), places = List<Int>()  // where each is in all_words
  for at, word in all_words {
    if is_filler(all_words, at) { continue }
    words.push(word)
    places.push(at)
  }

  var phrases = List<Phrase>(), at = 0, first_unread = 0  // in all_words
  while at < words.size {
    (token, size) = first_token(words[at..])

    // "Felix's dog" isn't Felix.
    is_owner = token is :person(_) | :titled(_) and is_unknown_possession(words[at + size..])
    is_dropped = places[at] > 0 and places.get(at - 1) != places[at] - 1
    lead = if is_dropped { all_words[places[at] - 1][..] } else { "" }
    var mentioned = List<Character>()
    for place in first_unread..=places[at] {
      if mentions.get(place) is some(people) { mentioned.extend(people) }
    }

    first_unread = places[at] + 1
    phrases.push(Phrase {
      token: if is_owner { :other } else { token },
      word: if words[at..at + size] is ["no", "one"] { "nobody" } else { words[at] },
      is_noun: is_owner or is_determiner(lead),
      determiner: if is_determiner(lead) { lead } else { "" },
      mentioned,
      precedes_of: all_words.get(places[at + size - 1] + 1) == "of",
      passage: passages[places[at]],
    })

    at += if is_owner { size + 1 } else { size }
  }

  phrases = with_plain_charges(phrases)
  for place in 0..phrases.size { phrases[place].token = token_in_place(phrases, place) }
  phrases = with_trials(with_death_owners(phrases))
  for place in 0..phrases.size { phrases[place].token = token_beside_stranger(phrases, place) }
  said = without_hesitation(with_speakers(phrases))
  charged = with_short_forms(with_accusations(said))
  plain = with_preventions(with_plain_lists(with_event_nouns(charged)))
  with_tellers_joined(tokens_of(with_tenses(with_plain_verdicts(with_denials_placed(plain)))))
}
