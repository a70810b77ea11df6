// The small questions about words that several passes ask. phrases.stet has those about phrases.
import ./lexicon { dictionary, token_of }
import ./vocabulary { form_of, forms_of }

// How far a pass looks to either side, so that a very long line takes no more time for each word. A
// pass that looks less far, or further, names its own limit. Each is part of how a long clause is
// read, so making them alike would change some answers.
pub const max_words_near = 16

// How many words may describe an event or a person, as in "the cold cruel death of poor old Felix".
pub const max_epithets = 2

// These are dropped before phrases are matched. "ca" is what's left of can't.
pub const fillers: Set<Text> = Set.of(
  "a an the his their own of all both so still now also just again do does did ca mr mrs ms dr".words()
    .map(word => copy word)
)

// Whether the word adds nothing to the plot wherever it stands, as "the" and "brutally" don't.
pub fn is_empty_word(word: Str) -> Bool {
  fillers.has(word) or (word.ends_with("ly") and not dictionary.has(word))
}

pub fn is_name(word: Text?) -> Bool { word is some(it) and token_of(it).is_someone() }

pub fn is_determiner(word: Str) -> Bool {
  word is "a" | "an" | "the" | "his" | "her" | "their" | "own"
}

pub fn is_be(word: Str) -> Bool {
  word is "is" | "are" | "was" | "were" | "be" | "been" | "being"
}

pub fn is_transitive(word: Str) -> Bool {
  token_of(word) is :verb(verb) and verb.grammar == :transitive
}

// Whether the word parts two clauses.
pub fn is_break(word: Str) -> Bool { token_of(word).is_break() }

// Whether the word is a break that a list or a second deed may go on from, as "because" and "who"
// aren't. Either end of a sentence counts too.
pub fn is_link(word: Text?) -> Bool { word is none | some("." | "," | "and" | "but" | "then") }

// Whether the words begin like "Felix dies".
pub fn begins_with_subject(words: [Text]) -> Bool {
  words is [first, second, ..] and token_of(first).is_someone() and not is_link(second)
}

// Whether whoever the words begin with goes on to a verb, as in "Felix and Viola marry", and not
// "Viola and flees" or "Oswald from killing".
pub fn is_subject(words: [Text]) -> Bool {
  var at = 1
  while is_link(words.get(at)) and is_name(words.get(at + 1)) { at += 2 }
  verb = words.get(at) else return false
  not is_link(verb)
    and verb != "'s"
    and form_of(verb) != :progressive
    and token_of(verb) is not :preposition | :to
}

// What's known or noticed is so, whoever doesn't know it.
pub const knowing_verbs: Set<Text> =
  forms_of("know knew known realize realise notice discover learn")

// What's mourned has happened, whoever mourns it or doesn't.
pub const mourning_verbs: Set<Text> =
  forms_of("mourn lament grieve weep wept regret avenge forgive forgave forgiven witness attend")

pub const watching_verbs: Set<Text> = forms_of("find see saw seen watch witness observe spot")

pub fn is_onlooking(word: Str) -> Bool {
  watching_verbs.has(word) or mourning_verbs.has(word) or knowing_verbs.has(word)
}
