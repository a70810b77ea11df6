// Gives the token for each word or phrase that the game knows: the cast's names, the vocabulary's
// events, and the words of grammar that are listed here.
import ./cast { Character }
import ./tokens { Token }
import ./vocabulary { entries, inflections }

// Phrases are spelled as in the vocabulary, but aren't inflected.
const grammar_words: List<(Token, Text)> = [
  (:everyone, "everyone,everybody"),
  (:everyone_else, "everyone else,everybody else"),
  (:subject_pronoun(:man), "he"),
  (:subject_pronoun(:woman), "she"),
  (:object_pronoun(:man), "him"),
  (:object_pronoun(:woman), "her"),
  (:they, "they,them,each other,one another"),
  (:oneself, "himself,herself,themselves"),
  (:be, "is,are,was,were,be,been,being,'s,get,gets,got,found"),
  (:cause, "has,had,make,makes,made,send,sends,sent,put,puts,throw,throws,threw,sets,drives,locks"),
  (:helper, "have,having,become,keep,keeps,kept,begin,begins,began,start,starts,started"),
  (:helper, "always,often,once,even,already,very"),
  (:by, "by"),
  (:preposition, "in,into,at,on,for,from,with,before,during,over,near,under,out of"),
  (:to, "to,out to,stops to,stopped to"),
  (:preposition, "to bed,to town,to church,to school,to market,to hospital,to sea,to war"),
  (:preposition, "to debtors,to debtor,to debtor 's"),
  (:negation, "not,no,never,cannot,no longer,no more,no one,nobody,none,neither,nearly,almost"),
  (:negation, "do not,does not,did not,stops,stopped,avoids"),
  (:falsehood, "false,untrue,not true,lie,lied,lying,is lies,are lies,was lies,hoax,mistake"),
  (:falsehood, "is off,called off,calls off,cancel,cancels,canceled,cancelled,annulled,kidding"),
  (:truth, "true,confirmed,confirms"),
  (:rumor, "rumor,rumour,rumors,rumours,gossip"),
  (:hearsay, "rumored,rumoured,rumor has it,rumour has it,rumor had it,rumour had it"),
  (:hearsay, "word is,word was,word has it,word had it,i hear,i heard,they say,if"),
  (:hearsay, "perhaps,maybe,supposedly,reportedly,allegedly,apparently,probably,possibly,tomorrow"),
  (:hearsay, "unless,whether"),
  (:other, "despite rumor,despite rumors,contrary to rumor,contrary to rumors"),
  (:other, "despite rumour,despite rumours,contrary to rumour,contrary to rumours"),
  (:says, "according to,afraid"),
  (:forecast, "will,'ll,shall,may,might,could,would,must,should,going to,gonna,about to,soon"),
  (:plan, "threat,threats,death threat,death threats"),
  (:forecast, "wo,sha"),  // what's left of won't and shan't
  (:and_, "and"),
  (:but, "but"),
  (:pause(:link), "then,while,because,after,when"),
  (:pause(:who), "who"),
]

// These count in each of their forms, except one that's listed above.
const grammar_verbs: List<(Token, Text)> = [
  (:negation, "fail to,refuse to"),
  (:helper, "manage to"),
  (:hearsay, "seem,pretend"),
  (:says, "say,claim,whisper,swear,tell,report,gossip,think,suspect,fear,dream,believe"),
  (:says, "spread rumor,spread rumour,spread rumors,spread rumours"),
  (:says, "start rumor,start rumour,start rumors,start rumours"),
  (:says, "write that,announce that,declare that,explain that,insist that,allege that"),
  (:hears, "hear"),
  (:finds_out, "find out,find out that,find out who"),
  (:forecast, "plan,plot,want,hope,try,threaten,vow,intend,promise,swear to,sentence,condemn,ask"),
  (:forecast, "wish,consider"),
]

const longest_phrase = 4

// This is joined to a name in place of its title, so that the two are read as one word.
pub const title_mark = "titled"

fn make_dictionary() -> Map<Text, Token> {
  var known = Map<Text, Token>()
  for who in Character.all {
    known[who.name] = :person(who)
    known[who.role] = :person(who)
    known[title_mark + who.name] = :titled(who)
    known[title_mark + who.role] = :titled(who)
  }

  for entry in entries {
    for phrase in entry.phrases.split(',') {
      forms: List<Text> = if entry.verb.grammar == :state { [phrase] } else { inflections(phrase) }
      for form in forms { known[form] = :verb(entry.verb) }
    }
  }

  for (token, verbs) in grammar_verbs {
    for verb in verbs.split(',') {
      for form in inflections(verb) { known[form] = token }
    }
  }

  for (token, phrases) in grammar_words {
    for phrase in phrases.split(',') { known[phrase] = token }
  }

  known["."] = :stop
  known[","] = :pause(:comma)
  known
}

pub const dictionary: Map<Text, Token> = make_dictionary()

// The first word of each phrase that has several.
const phrase_openers: Set<Text> =
  Set.of(dictionary.keys().filter(phrase => phrase.has(' ')).map(phrase => copy phrase.cut(' ').0))

pub fn is_denying(word: Str) -> Bool { word is "denies" | "denied" | "denying" }

// By now "denies" has been given its "not", and only says.
pub fn token_of(word: Str) -> Token {
  dictionary.get(word) else if is_denying(word) { :says } else { :other }
}

// The token for the longest phrase that the words begin with, and how many words that is.
pub fn first_token(words: [Text]) -> (Token, Int) {
  // It doesn't matter what kind of rumor is spread, as in "spreads a nasty rumor".
  if words is [verb, _, noun, ..] and dictionary.get(noun) == :rumor {
    if dictionary.get("{verb} {noun}") == :says { return (:says, 3) }
  }

  if not phrase_openers.has(words[0]) { return (token_of(words[0]), 1) }
  for size in reverse 1..=min(longest_phrase, words.size) {
    if dictionary.get(words[..size].join(" ")) is some(token) { return (token, size) }
  }

  (:other, 1)
}
