// Tells whether the words on either side of an aside are one clause, as "Bruno" and "kills Felix"
// are, or two, as "Bruno stabs Felix" and "Ada flees" are.
import ./lexicon { token_of }
import ./phrases { Phrase, is_gerund }
import ./vocabulary { form_of, light_verbs }
import ./words {
  is_break, is_determiner, is_empty_word, is_link, is_name, is_onlooking, is_subject, is_transitive,
  knowing_verbs, max_words_near,
}

// How far to look on either side of a time that's between commas.
const max_words_around_time = 6

pub type Joint =
  | tight   // the clause can't end there, so whatever comes between is an aside
  | loose   // it goes on there, unless what comes between could be a clause itself
  | paused  // the same, but it needs one of the commas, as a list does
  | absent

// Whether the word is a verb by its ending, which "jealous" and "alas" aren't.
pub fn is_inflected(word: Str) -> Bool {
  form_of(word) is :present | :past
    and not (word.ends_with("ous") or word.ends_with("ss") or word.ends_with("wards"))
    and word is not "'s" | "as" | "alas" | "always" | "besides" | "his" | "this" | "thanks" | "thus"
      | "yes" | "indeed" | "perhaps"
}

fn is_auxiliary(word: Str) -> Bool {
  word is "do" | "does" | "did" | "have" | "can" | "ca"
    or (word != "'s" and token_of(word) is :be | :cause | :forecast)
}

// Whether the word at this position is a verb. One that follows a name mostly is, known or not.
fn is_verb_at(words: [Text], at: Int) -> Bool {
  (lead, word) = (words.get(at - 1) else "", words[at])
  if is_determiner(lead) or lead == "'s" { return false }
  is_auxiliary(word)
    or is_inflected(word)
    or token_of(word) == :says
    or (is_name(lead)
      and token_of(word) is :other | :verb(_) | :negation
      and not is_empty_word(word)
      and word is not "too" | "alone")
}

pub fn has_verb(words: [Text]) -> Bool {
  for at in 0..words.size {
    if is_verb_at(words, at) { return true }
  }

  false
}

fn has_event(words: [Text]) -> Bool { words.any(word => token_of(word) is :verb(_)) }

// Where the list of names begins that the words end with, as in "Felix, the maid and Viola".
pub fn list_start(words: [Text]) -> Size {
  var start = words.size
  for at in reverse 0..words.size {
    if is_name(words[at]) {
      start = at
    } else if start == words.size or words[at] is not "the" | "," | "and" {
      break
    }
  }

  start
}

// The clause that the words end with, which takes in a list of names whole.
pub fn last_clause(before: [Text]) -> [Text] {
  near = before.last_items(max_words_near)
  near[1 + (near[..list_start(near)].find_last_where(word => is_break(word)) else -1)..]
}

// The clause that the words begin with.
fn first_clause(after: [Text]) -> [Text] {
  near = after.first_items(max_words_near)
  near[..near.find_where(word => is_break(word)) else near.size]
}

// Whether the words begin like "kills", "is", "never dies" or "blamed Oswald", and unlike "angered
// by Ada".
pub fn begins_with_own_verb(words: [Text]) -> Bool {
  at = words.find_where(word => is_auxiliary(word) or not is_empty_word(word)) else return false
  (word, next) = (words[at], words.get(at + 1))
  if words[..at].any(lead => is_determiner(lead)) { return false }
  if is_auxiliary(word) or word is "never" | "fail" | "refuse" | "manage" { return true }
  if word == "no" { return next == "longer" }
  match (form_of(word), token_of(word)) {
    (:progressive, _) => false
    (:present, _) => is_inflected(word)
    (_, :says | :hears | :falsehood) => true
    (_, :verb(verb)) => verb.grammar is :intransitive | :either or is_name(next) or word == "marry"
    (:past, _) => light_verbs.has(word) or is_name(next) or next == "the"
    else => light_verbs.has(word)
  }
}

// Whether more has to follow the word, as it does "is", "not" and "to".
fn is_unfinished(word: Str) -> Bool {
  is_auxiliary(word)
    or is_determiner(word) and word != "her"
    or word is "of" | "that" | "not" | "never" | "longer" | "for" | "from" | "with" | "into"
    or token_of(word) is :be | :helper | :to | :by
}

// The joint between a clause and a verb, which is that clause's own if it has had none.
fn joint_before_verb(clause: [Text], verb: Str) -> Joint {
  if not has_verb(clause) {
    is_setting = token_of(clause[0]) == :preposition and not is_name(clause.last())
    is_subject_known = clause.any(word => is_name(word)) or is_determiner(clause[0])
    return if is_setting { :absent } else if is_subject_known { :tight } else { :loose }
  }

  // The names at its end may be a subject too, as in "says that Bruno" or "kills Felix and Ada".
  start = list_start(clause)
  if start == clause.size { return :absent }
  lead = clause[..start].last_where(word => word != "the") else return :absent
  is_inner = lead is "that" | "as" | "out" | "it" | "is"
    or token_of(lead) is :says | :hears | :hearsay | :forecast
    or knowing_verbs.has(lead)
    or clause[start..].has("and")
    or (form_of(verb) != :present and (is_onlooking(lead) or lead is "let" | "lets"))
  if is_inner { :loose } else { :absent }
}

// The joint between a clause and a name, which may be its object or the subject of the next.
fn joint_before_name(clause: [Text], coming: [Text]) -> Joint {
  last = clause[clause.size - 1]
  if is_name(last) { return :paused }
  is_active = is_transitive(last) and token_of(clause.get(clause.size - 2) else "") != :be
  is_object = is_active
    or not is_subject(coming)
    or coming.get(1) == "of"
    or is_onlooking(last)
    or token_of(last) is :negation | :preposition
  if is_object and has_verb(clause) { :loose } else { :absent }
}

// The joint after an "and" or a "but", as in "Felix and, alas, Viola marry".
fn joint_after_link(before: [Text], coming: [Text]) -> Joint {
  earlier = last_clause(before[..before.size - 1])
  is_inside = if is_name(coming[0]) {
    is_name(earlier.last()) and not (has_verb(earlier) and is_subject(coming))
  } else {
    begins_with_own_verb(coming) or token_of(coming[0]) is :verb(_)
  }

  if is_inside { :loose } else { :absent }
}

// The joint before an "and" or a "but". The comma stays in "Viola met Felix, and Ada died".
fn joint_before_link(clause: [Text], coming: [Text]) -> Joint {
  if coming[0] == "who" and knowing_verbs.has(clause.last() else "") { return :loose }
  if coming[0] is "," | "." | "who" { return :absent }
  has_subject = is_name(coming.get(1)) and is_subject(coming[1..])
  if has_verb(clause) and has_subject { :paused } else { :loose }
}

// Whether the words after a clause that has had its verb bring a subject or an event of their own.
fn is_new_clause(clause: [Text], more: [Text]) -> Bool {
  next = more.first() else return true
  if next is "that" | "not" | "out" { return false }
  if token_of(next) is :preposition | :to | :by {
    return more.find_last_where(word => is_name(word)) is some(at)
      and begins_with_own_verb(more[at + 1..])
  }

  // As in "leaves Viola ruined" and "considers killing", but not "stabs Felix, killing him".
  if is_name(clause.last()) and more.size == 1 { return false }
  if is_gerund(Phrase { token: token_of(next), word: next }) { return is_name(clause.last()) }

  subject_size = if next == "the" and more.size > 1 { 2 } else { 1 }
  (has_event(clause) and has_event(more)) or begins_with_own_verb(more[subject_size..])
}

pub fn joint_between(before: [Text], after: [Text]) -> Joint {
  clause = last_clause(before)
  coming = after.first_items(max_words_near).filter(word => word != "the")
  next = coming.first() else return :absent
  last = clause.last_where(word => is_unfinished(word) or not is_empty_word(word)) else {
    is_linked = before.last() is some(link) and is_break(link) and link is not "," | "."
    return if is_linked { joint_after_link(before, coming) } else { :absent }
  }

  // Nothing has begun with "Meanwhile" or "At dawn".
  is_begun = has_verb(clause) or clause.any(word => is_name(word))
  if is_break(next) {
    return if is_begun { joint_before_link(clause, coming) } else { :absent }
  }

  if is_unfinished(last) {
    return if is_name(next) and is_subject(coming) { :loose } else { :tight }
  }

  if next == "of" and is_begun { return :tight }
  if is_name(next) { return joint_before_name(clause, coming) }
  if begins_with_own_verb(after) { return joint_before_verb(clause, next) }
  if not has_verb(clause) {
    return if is_begun { :tight } else { :absent }
  }

  if is_new_clause(clause, first_clause(after)) { :absent } else { :loose }
}

// Whether the words end with a clause that has its verb, as "Felix's death" doesn't.
fn has_own_verb(before: [Text]) -> Bool {
  for at, word in reverse before {
    if is_link(word) { break }
    if word is "are" | "were" { return true }
    if form_of(word) is :present | :past and word != "'s" and not is_empty_word(word) {
      return true
    }

    if token_of(word) is :verb(_) and is_name(before.get(at - 1)) { return true }
  }

  false
}

// Whether the words on either side of a time would have a comma between them anyway, as "Bruno
// stabs Felix" and "Ada flees" would, and "Felix is" and "killed" wouldn't. `joint_between` can't
// stand in for this. In doubt it leaves the words alone, since they may be a clause, whereas a time
// always goes, and may stand between any two words.
pub fn needs_comma_for_time(before: [Text], after: [Text]) -> Bool {
  last = before.last() else return false
  coming = after.first_items(max_words_around_time).filter(word => not is_empty_word(word))
  next = coming.first() else return false
  is_unfinished = last is "that" | "up" | "out"
    or is_empty_word(last)
    or token_of(last).is_break()
    or token_of(last) is :be | :cause | :helper | :negation | :forecast | :to | :by | :preposition
  if is_unfinished or after[0] == "of" { return false }

  // A new subject follows, unless it's the object of the last word.
  if is_name(next) or (after[0] == "the" and token_of(next) == :other) {
    is_object = if token_of(last) is :other | :says {
      not is_subject(coming)
    } else {
      is_transitive(last) and token_of(before.get(before.size - 2) else "") != :be
    }

    return not is_object
  }

  // It's all one clause in "the rumor that Felix died is false" and "the wedding is off".
  if coming.get(1) is some(word)
      and (word is "off" | "called" or token_of(word) is :falsehood | :truth) {
    return false
  }

  is_new_deed = match form_of(next) {
    :past => not is_transitive(next) or token_of(last) is :verb(_) or is_name(coming.get(1))
    :present | :progressive => true
    :plain => token_of(next) is :be | :forecast | :negation
  }

  is_new_deed and has_own_verb(before.last_items(max_words_around_time))
}
