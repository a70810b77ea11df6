// Settles the words that only interrupt a clause: an aside between two commas, or a motive such as
// "because of Viola". An aside is decided by the first of these that takes it. Each decides some
// lines that no other does, and asides.tests has one for each.
//
// 1. A time is taken out before any other pass, since it needs no commas. If it has them,
//    `joints.needs_comma_for_time` says whether one stays.
// 2. `without_asides` is the general rule. It takes out an aside with no event or talk, where
//    `joints.joint_between` finds that its clause goes on, and any that parts a charge from its
//    verb.
// 3. `twist_aside_start` finds an "it turns out" that the general rule has left.
// 4. `kept_aside_size` and `kept_aside_start` let a prevention reach across any other that's left.
// 5. What's still there is read as a clause, and `is_aside_clause` says that the sentence then goes
//    back to its subject.
//
// Titles are settled before the line is scanned, on a copy of the words around each. That goes
// through 1 to 3, and then `closes_empty_aside`.
import ./cast { Character }
import ./charges { is_charging }
import ./clauses { Clause }
import ./joints {
  begins_with_own_verb, has_verb, is_inflected, joint_between, last_clause, list_start,
}
import ./lexicon { token_of }
import ./phrases { Phrase }
import ./scanner { scan }
import ./tokens { Token }
import ./vocabulary { form_of }
import ./words { begins_with_subject, is_be, is_link, is_name }

// How far to look on either side of a comma.
const max_words_around_comma = 24

// This is joined to a name to make its mark.
const mention_mark = "mentioned "

pub fn marked_by(word: Str) -> Character? {
  Character.from_name(try word.strip_prefix(mention_mark))
}

// The marks for those whom the words name. "Felix's sword" doesn't name him.
fn marks_for(words: [Text]) -> List<Text> {
  var marks = List<Text>()
  for at, word in words {
    if token_of(word) is :person(who) | :titled(who) and words.get(at + 1) != "'s" {
      marks.push(mention_mark + who.name)
    }
  }

  marks
}

// How many of the words are a name, as "Viola" and "the duke" are.
fn name_size(words: [Text]) -> Int? {
  size = if words.first() == "the" { 2 } else { 1 }
  if is_name(words.get(size - 1)) and words.get(size) != "'s" { size } else { none }
}

// How many of the words are like "because of Viola and Ada". Ada isn't part of that if "flees"
// comes next.
fn motive_size(words: [Text]) -> Int? {
  ["because", "of", ..] = words else return none
  var size = 2 + try name_size(words[2..])
  while words.get(size) == "and" and name_size(words[size + 1..]) is some(more) {
    if words.get(size + 1 + more) is some(next) and form_of(next) is :present | :past { break }
    size += 1 + more
  }

  // The name is needed in "because of Viola, who flees", and is no name in "because of her beauty".
  rest = words[size..]
  is_needed = rest is ["who", ..] | [",", "who", ..]
    or (words[size - 1] == "her" and not is_link(rest.first()))
  if is_needed { none } else { size }
}

// What the words between two commas have to tell. They tell nothing if they're only names.
type Content = names | nothing | event | talk

// This scans the words, though it's called from inside `scan`, because only the later passes can
// tell that "at the funeral" has no event and "by mistake" no verdict. It goes no deeper, since the
// words of a gap have no comma, and so no gap of their own.
fn content_of(words: [Text]) -> Content {
  if words.all(word => is_name(word) or word is "the" | "and") { return :names }
  tokens = scan(words.join(" "))
  if tokens.any(token => token is :verb(_)) { return :event }
  is_talk = tokens.any(
    token => token is :says | :hears | :hearsay | :rumor | :forecast | :plan | :falsehood | :truth
  )

  if is_talk { :talk } else { :nothing }
}

// Whether the words couldn't be the sentence's next clause or deed, as "jealous of Felix", "hands
// shaking", "who is old" and "while Ada sleeps" couldn't.
fn is_phrase(words: [Text]) -> Bool {
  if words[0] is "and" | "but" | "then" | "or" | "so" { return false }
  if words.get(1) == "of" or (words is [_, state] and form_of(state) == :progressive) {
    return true
  }

  if begins_with_own_verb(words) { return false }

  head = words[
    ..words.find_where(word => word == "of" or token_of(word) == :preposition) else words.size
  ]
  token_of(words[0]) is :by | :to | :pause(_)
    or words[0] is "as" | "though" | "although" | "which" | "it" | "i"
    or form_of(words[0]) is :past | :progressive
    or not has_verb(head)
}

// The words between two commas, by where the second is. Further asides may run on from there, as in
// "Bruno, the captain, jealous of Felix, kills Viola".
data Gap { end: Int, run_end: Int, content: Content }

// Whether the gap after this comma only adds to an aside before it. Names do if they end its list,
// as in "jealous of Felix, Ada and Oswald".
fn adds_to_aside(words: [Text], at: Int, gap: Gap) -> Bool {
  inside = words[at + 1..gap.end]
  if gap.content == :names {
    return is_name(words.get(at - 1)) and words[at..gap.run_end].last_items(3).has("and")
  }

  gap.content == :nothing
    and is_phrase(inside)
    and inside[0] is not "of" | "for" | "from"
    and not inside.any(word => is_charging(word))
}

// Each gap, by where its first comma is.
fn gaps_in(words: [Text]) -> Map<Int, Gap> {
  var gaps = Map<Int, Gap>(), close: Int? = none
  for at, word in reverse words {
    if word == "," and close is some(end) and end > at + 1 {
      next = gaps.get(end)
      run_end = if next is some(gap) and adds_to_aside(words, end, gap) { gap.run_end } else { end }
      gaps[at] = Gap { end, run_end, content: content_of(words[at + 1..end]) }
    }

    if word is "," | "." {
      close = if word == "," { at } else { none }
    }
  }

  gaps
}

// Whether the words say again who was just named, as in "Oswald, the duke".
fn is_apposition(before: [Text], words: [Text]) -> Bool {
  named = marks_for(before.last_items(1))
  not named.is_empty() and marks_for(words).all(mark => named.has(mark)) and not words.has("and")
}

// Whether the words go on with a list of names, or take some out of one.
fn is_listing(before: [Text], words: [Text]) -> Bool {
  if words[0] is "except" | "but" | "apart" | "other" {
    return last_clause(before).any(word => token_of(word) == :everyone)
  }

  is_name(before.last()) and name_size(words) is some(size) and words.get(size) == "and"
}

// Whether the words on either side are like "accuses Oswald" and "of killing Felix". A charge
// that's parted from its verb would be taken for a deed.
fn parts_charge(before: [Text], after: [Text]) -> Bool {
  [link, first, ..] = after else return false
  near = after.first_items(max_words_around_comma)
  (link == "of" or (link is "for" | "with" | "to" and not is_name(first)))
    and last_clause(before).any(word => is_charging(word))
    and near[..near.find(".") else near.size].any(word => token_of(word) is :verb(_))
}

// Where the charge begins, if only asides part it from its verb at the comma here. An aside may
// look like one, as "of course" does.
fn charge_at(before: [Text], words: [Text], gaps: Map<Int, Gap>, at: Int) -> Int? {
  var comma = at, found: Int? = none
  while comma < at + max_words_around_comma {
    if parts_charge(before, words[comma + 1..]) { found = comma + 1 }
    gap = gaps.get(comma) else return found
    is_aside = gap.content is :names | :talk or is_phrase(words[comma + 1..gap.end])
    if not is_aside or (found is not none and gap.content != :nothing) { break }
    comma = gap.end
  }

  found
}

// Whether the comma after these names can go, as the last can in "Felix, Ada, and Viola die". It
// can't in "Viola meets Felix, Ada, and Bruno dies".
fn list_goes_on(before: [Text], after: [Text]) -> Bool {
  is_bare = not has_verb(last_clause(before))
  if after.first() != "and" {
    return parts_charge(before, after) or (is_bare and begins_with_own_verb(after))
  }

  size = name_size(after[1..]) else return false
  verb = after.get(1 + size) else return true
  if is_bare or not is_inflected(verb) { return true }

  // All three are meant in "says Felix, Ada, and Viola died" and "has Felix, Ada, and Viola
  // hanged".
  is_caused = token_of(before.get(list_start(before) - 1) else "") == :cause
  form_of(verb) == :past and (is_caused or joint_between(before, [verb]) != :absent)
}

// A line as it's put plainly, with the marks and the talk that have yet to find a place in it.
data Plain { words: List<Text> = [], marks: List<Text> = [], talk: List<Text> = [] }

// Adds the first of these words.
fn Plain.add(edit self, rest: [Text]) {
  if name_size(rest) is not none or rest[0] is "his" | "their" {
    @words.append(replace(edit @marks, []))
  }

  if rest[0] == "." { @words.append(replace(edit @talk, [])) }
  @words.push(rest[0])
}

// The words just before the place that has been reached.
fn Plain.latest(self) -> List<Text> {
  @words.last_items(max_words_around_comma).filter(word => marked_by(word) is none)
}

// Adds names that stand between two commas of a list, so that the list stays whole.
fn Plain.add_names(edit self, names: [Text], after: [Text]) {
  // With a comma before its "and", a list is of three at least, even after "Meanwhile Felix".
  before = @latest()
  is_second = after[0] == "and" and list_start(before) == before.size - 1
  if names[0] != "and" {
    @words.push(if is_second { "and" } else { "," })
  }

  for at in 0..names.size { @add(names[at..]) }
}

// Mends what follows the comma at this position, and returns where to go on from, if that's
// further.
fn Plain.read_comma(edit self, words: [Text], gaps: Map<Int, Gap>, at: Int) -> Int? {
  before = @latest()
  gap = gaps.get(at) else return charge_at(before, words, gaps, at)
  (inside, after) = (words[at + 1..gap.end], words[gap.end + 1..])
  is_names = gap.content == :names and not is_apposition(before, inside)
  if is_names and is_name(before.last()) {
    if not list_goes_on(before, after) { return none }
    @add_names(inside, after)
    return gap.end + 1
  }

  if is_listing(before, inside) { return none }
  if charge_at(before, words, gaps, at) is some(charge) and charge > gap.end {
    if gap.content == :talk and inside[0] != "who" { @talk.extend(words[at..gap.end]) }
    @marks.append(marks_for(words[at..charge]))
    return charge
  }

  if is_names or gap.content is :event | :talk { return charge_at(before, words, gaps, at) }

  // With nobody named yet, the first of a run may be the subject, as in "At dawn, old Bruno,
  // angry,".
  is_unnamed = not last_clause(before).any(word => is_name(word))
  if is_unnamed and gap.end < gap.run_end and inside.any(word => is_name(word)) { return none }

  joint = joint_between(before, words[gap.run_end + 1..])
  if joint == :absent or (joint != :tight and not is_phrase(inside)) { return none }
  @marks.append(marks_for(words[at..gap.run_end]))
  if joint == :paused { gap.run_end } else { gap.run_end + 1 }
}

// The general rule. A later pronoun may still mean someone in what's taken out, so a mark for each
// person is left before the next name or pronoun.
pub fn without_asides(words: [Text]) -> List<Text> {
  gaps = gaps_in(words)
  var plain = Plain {}, at = 0
  while at < words.size {
    if words[at] == "," and plain.read_comma(words, gaps, at) is some(next) {
      at = next
    } else if motive_size(words[at..]) is some(size) {
      plain.marks.append(marks_for(words[at..at + size]))
      at += size
    } else {
      plain.add(words[at..])
      at += 1
    }
  }

  plain.words + plain.talk + plain.marks
}

// Where the comma is that opens a twist, as in ", as it turns out," or ", Viola finds out,". The
// general rule leaves one that could be a clause of its own.
pub fn twist_aside_start(before: [Text], is_finding: Bool, after: [Text]) -> Int? {
  if after.first() != "," { return none }
  if is_finding and (is_link(after.get(1)) or begins_with_subject(after[1..])) { return none }
  if before.last() == "," { return before.size - 1 }
  subject = try before.last()
  if subject != "it" and (not is_finding or is_link(subject) or subject == "who") { return none }
  at = if before.get(before.size - 2) == "as" { before.size - 3 } else { before.size - 2 }
  if before.get(at) == "," { at } else { none }
}

// How long the aside is that these phrases begin with, as in ", they say,".
pub fn kept_aside_size(rest: [Phrase]) -> Int {
  if rest.first()?.word != "," { return 0 }
  end = 1 + (rest[1..].find_where(phrase => phrase.word is "," | ".") else return 0)
  if rest[end].word == "," { end + 1 } else { 0 }
}

// Where the aside begins that's closed by the comma at the end of these phrases.
pub fn kept_aside_start(before: [Phrase]) -> Size? {
  at = try before[..before.size - 1].find_last_where(phrase => phrase.word is "," | ".")
  if before[at].word == "," { at } else { none }
}

// Whether the clause is like the middle of "Bruno, mourning Felix's death, kills Viola".
pub fn is_aside_clause(opening: Token, clause: Clause, rest: [Clause]) -> Bool {
  clause.end == :pause(:comma)
    and (opening == :pause(:link) or clause.parts.first() is not some(:people(_)))
    and clause.parts.first() != :word(:unnamed(:doer))
    and rest[0].parts.first() == :word(:unnamed(:doer))
}

// Whether the word is the second comma of "is, perhaps, the king", once "perhaps" has been dropped.
// The general rule keeps that as talk, but it doesn't change whose title this is.
pub fn closes_empty_aside(before: [Text], word: Str) -> Bool {
  word == "," and before is [.., verb, ","] and is_be(verb)
}
