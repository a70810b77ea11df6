// Takes out the words that only mention someone, as "because of Viola" does. A later pronoun may
// still mean that person, so a mark for each is left before the next name or pronoun.
import ./cast { Character }
import ./scanner { token_of }
import ./times { is_name }
import ./twists { is_link }
import ./vocabulary { form_of }

// This is joined to a name to make its mark.
const mention_mark = "mentioned "

pub fn marked_by(word: Str) -> Character? {
  Character.from_name(try word.strip_prefix(mention_mark))
}

// The marks for those whom the words name. "Felix's sword" doesn't name him.
fn marks_for(words: [Text]) -> List<Text> {
  var marks = List<Text>()
  for at, word in words {
    if token_of(word) is :person(who) | :titled(who) and words.get(at + 1) != "'s" {
      marks.push(mention_mark + who.name)
    }
  }

  marks
}

// How many of the words are a name, as "Viola" and "the duke" are.
fn name_size(words: [Text]) -> Int? {
  size = if words.first() == "the" { 2 } else { 1 }
  if is_name(words.get(size - 1)) and words.get(size) != "'s" { size } else { none }
}

// How many of the words are like "because of Viola and Ada". Ada isn't part of that if "flees"
// comes next.
fn motive_size(words: [Text]) -> Int? {
  ["because", "of", ..] = words else return none
  var size = 2 + try name_size(words[2..])
  while words.get(size) == "and" and name_size(words[size + 1..]) is some(more) {
    if words.get(size + 1 + more) is some(next) and form_of(next) is :present | :past { break }
    size += 1 + more
  }

  // The name is needed in "because of Viola, who flees", and is no name in "because of her beauty".
  rest = words[size..]
  is_needed = rest is ["who", ..] | [",", "who", ..]
    or (words[size - 1] == "her" and not is_link(rest.first()))
  if is_needed { none } else { size }
}

fn may_refer(words: [Text]) -> Bool { name_size(words) is not none or words[0] is "his" | "their" }

pub fn without_asides(words: [Text]) -> List<Text> {
  var kept = List<Text>(), marks = List<Text>(), at = 0
  while at < words.size {
    if motive_size(words[at..]) is some(size) {
      marks.append(marks_for(words[at..at + size]))
      at += size
    } else {
      if may_refer(words[at..]) { kept.append(replace(edit marks, [])) }
      kept.push(words[at])
      at += 1
    }
  }

  kept + marks
}
