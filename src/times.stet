// Takes the times out of a line, since they change nothing about it. "Tomorrow" stays, as the mark
// of what's still to come.
import ./lexicon { token_of }
import ./vocabulary { form_of }
import ./words { is_empty_word, is_link, is_name, is_subject, is_transitive }

// How far to look on either side of a time that's between commas.
const max_words_around_time = 6

fn is_span(word: Str) -> Bool {
  word.trim_suffix("s") is "day" | "night" | "morning" | "afternoon" | "evening" | "moment"
    | "minute" | "hour" | "week" | "month" | "year"
}

fn is_count(word: Str) -> Bool {
  word is "a" | "an" | "one" | "two" | "three" | "four" | "five" | "six" | "seven" | "eight"
      | "nine" | "ten" | "some" | "several" | "many"
    or word.to_int() is not none
}

// How many of the words are a time, if they begin with one.
fn bare_time_size(words: [Text]) -> Int? {
  match words {
    ["yesterday", span, ..] if is_span(span) => 2
    ["today" | "tonight" | "yesterday", ..] => 1
    ["the" | "that", "very", "next" | "same", span, ..] if is_span(span) => 4
    ["the" | "that", "next" | "same" | "following" | "very", span, ..] if is_span(span) => 3
    ["next" | "last" | "that" | "this", span, ..] if is_span(span) => 2
    ["a", "few", span, "later", ..] if is_span(span) => 4
    [count, span, "later", ..] if is_count(count) and is_span(span) => 3
    [span, "later", ..] if is_span(span) => 2
    else => none
  }
}

// The same, with any word that leads up to it, as in "on the same day" or "later today".
fn time_size(words: [Text]) -> Int? {
  if words[0] is "on" | "by" | "since" | "until" | "early" | "earlier" | "late" | "later" {
    size = 1 + try bare_time_size(words[1..])
    names_doer = words[0] == "by" and is_name(words.get(size))
    if names_doer { none } else { size }
  } else {
    bare_time_size(words)
  }
}

// Whether the words end with a clause that has its verb, as "Felix's death" doesn't.
fn has_own_verb(before: [Text]) -> Bool {
  for at, word in reverse before {
    if is_link(word) { break }
    if word is "are" | "were" { return true }
    if form_of(word) is :present | :past and word != "'s" and not is_empty_word(word) {
      return true
    }

    if token_of(word) is :verb(_) and is_name(before.get(at - 1)) { return true }
  }

  false
}

// Whether the words on either side of an aside would have a comma between them anyway, as "Bruno
// stabs Felix" and "Ada flees" would, and "Felix is" and "killed" wouldn't.
fn needs_comma(before: [Text], after: [Text]) -> Bool {
  last = before.last() else return false
  coming = after.first_items(max_words_around_time).filter(word => not is_empty_word(word))
  next = coming.first() else return false
  is_unfinished = last is "that" | "up" | "out"
    or is_empty_word(last)
    or token_of(last).is_break()
    or token_of(last) is :be | :cause | :helper | :negation | :forecast | :to | :by | :preposition
  if is_unfinished or after[0] == "of" { return false }

  // A new subject follows, unless it's the object of the last word.
  if is_name(next) or (after[0] == "the" and token_of(next) == :other) {
    is_object = if token_of(last) is :other | :says {
      not is_subject(coming)
    } else {
      is_transitive(last) and token_of(before.get(before.size - 2) else "") != :be
    }

    return not is_object
  }

  // It's all one clause in "the rumor that Felix died is false" and "the wedding is off".
  if coming.get(1) is some(word)
      and (word is "off" | "called" or token_of(word) is :falsehood | :truth) {
    return false
  }

  is_new_deed = match form_of(next) {
    :past => not is_transitive(next) or token_of(last) is :verb(_) or is_name(coming.get(1))
    :present | :progressive => true
    :plain => token_of(next) is :be | :forecast | :negation
  }

  is_new_deed and has_own_verb(before.last_items(max_words_around_time))
}

pub fn without_times(words: [Text]) -> List<Text> {
  var kept = List<Text>(), at = 0
  while at < words.size {
    size = time_size(words[at..]) else {
      kept.push(words[at])
      at += 1
      continue
    }

    at += size
    match words.get(at) {
      some("'s") => {
        kept.push("the")  // as in "yesterday's rumor"
        at += 1
      }
      some(",") if is_link(kept.last()) => {
        at += 1
        if kept.last() == "," and not needs_comma(kept[..kept.size - 1], words[at..]) {
          _ = kept.pop()
        }
      }
      none | some(".") if kept.last() == "," => _ = kept.pop()
      else => {}
    }
  }

  kept
}
