// Settles who is in a list of people, as in "everyone but Felix" or "Bruno, not Oswald".
import ./cast { Character }
import ./phrases { Phrase, has_tense, is_someone }
import ./vocabulary { form_of }

// How many phrases stand for "except" at the start of these.
fn except_size(rest: [Phrase]) -> Int? {
  words = rest.first_items(3).map(phrase => phrase.word)
  comma = if words.first() == "," and words.get(1) != "but" { 1 } else { 0 }
  match words[comma..] {
    ["except", "for", ..] | ["apart", "from", ..] | ["other", "than", ..] => comma + 2
    ["except" | "but", ..] => comma + 1
    else => none
  }
}

// Whether something is done to whoever is named after this phrase.
fn takes_object(lead: Phrase) -> Bool {
  lead.token is :verb(_) | :cause | :preposition | :to or (lead.token == :other and has_tense(lead))
}

// If "everyone but Felix" begins at this position, who's left out, and where that ends.
fn exceptions(phrases: [Phrase], at: Int) -> (List<Character>, Int)? {
  if phrases[at].token != :everyone { return none }
  is_object = phrases.get(at - 1) is some(lead) and takes_object(lead)
  var spared = List<Character>(), end = at, next = at + 1 + try except_size(phrases[at + 1..])
  while phrases.get(next)?.token is some(:person(who)) {
    // Felix begins a clause of his own in "Bruno warns everyone but Felix dies".
    after = phrases.get(next + 1)
    if is_object and has_tense(after) and phrases[next - 1].token.is_break() { break }

    spared.push(who)
    end = next + 1
    if after?.word is not some("," | "and") { break }
    next += if phrases.get(next + 2)?.word == "and" { 3 } else { 2 }
  }

  if spared.is_empty() { none } else { (spared, end) }
}

// Whether the phrases begin like the ", not Oswald" of "Bruno, not Oswald, kills Felix".
fn is_contrast(before: [Phrase], rest: [Phrase]) -> Bool {
  rest is [link, denial, who, ..]
    and is_someone(before.last())
    and link.word is "," | "and"
    and denial.word == "not"
    and is_someone(who)
    and rest.get(3)?.word != "'s"
}

// Whether the "and" here begins a clause, as the singular verb shows in "Viola meets Felix and Ada
// dies".
fn parts_names(before: [Phrase], rest: [Phrase]) -> Bool {
  [link, who, verb, ..] = rest else return false
  [.., lead, last] = before else return false
  link.token == :and_
    and is_someone(last)
    and is_someone(who)
    and takes_object(lead)
    and verb.word != "'s"
    and form_of(verb.word) == :present
}

// The phrases with just those people in each list who belong there.
pub fn with_plain_lists(phrases: [Phrase]) -> List<Phrase> {
  var plain = List<Phrase>(), at = 0
  while at < phrases.size {
    if exceptions(phrases, at) is some((spared, end)) {
      for place, who in Character.all.filter(one => not spared.has(one)) {
        if place > 0 {
          plain.push(Phrase { token: :and_, word: "and", is_noun: false })
        }

        plain.push(Phrase { token: :person(who), word: who.name, is_noun: false })
      }

      at = end
    } else if is_contrast(phrases[..at], phrases[at..]) {
      at += 3
    } else {
      is_new_clause = parts_names(phrases[..at], phrases[at..])
      plain.push(
        if is_new_clause { Phrase { ..phrases[at], token: :pause(:link) } } else { phrases[at] }
      )
      at += 1
    }
  }

  plain
}
