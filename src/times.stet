// Takes the times out of a line, since they change nothing about it. "Tomorrow" stays, as the mark
// of what's still to come.
import ./joints { needs_comma_for_time }
import ./words { is_link, is_name }

fn is_span(word: Str) -> Bool {
  word.trim_suffix("s") is "day" | "night" | "morning" | "afternoon" | "evening" | "moment"
    | "minute" | "hour" | "week" | "month" | "year"
}

fn is_count(word: Str) -> Bool {
  word is "a" | "an" | "one" | "two" | "three" | "four" | "five" | "six" | "seven" | "eight"
      | "nine" | "ten" | "some" | "several" | "many"
    or word.to_int() is not none
}

// How many of the words are a time, if they begin with one.
fn bare_time_size(words: [Text]) -> Int? {
  match words {
    ["yesterday", span, ..] if is_span(span) => 2
    ["today" | "tonight" | "yesterday", ..] => 1
    ["the" | "that", "very", "next" | "same", span, ..] if is_span(span) => 4
    ["the" | "that", "next" | "same" | "following" | "very", span, ..] if is_span(span) => 3
    ["next" | "last" | "that" | "this", span, ..] if is_span(span) => 2
    ["a", "few", span, "later", ..] if is_span(span) => 4
    [count, span, "later", ..] if is_count(count) and is_span(span) => 3
    [span, "later", ..] if is_span(span) => 2
    else => none
  }
}

// The same, with any word that leads up to it, as in "on the same day" or "later today".
fn time_size(words: [Text]) -> Int? {
  if words[0] is "on" | "by" | "since" | "until" | "early" | "earlier" | "late" | "later" {
    size = 1 + try bare_time_size(words[1..])
    names_doer = words[0] == "by" and is_name(words.get(size))
    if names_doer { none } else { size }
  } else {
    bare_time_size(words)
  }
}

pub fn without_times(words: [Text]) -> List<Text> {
  var kept = List<Text>(), at = 0
  while at < words.size {
    size = time_size(words[at..]) else {
      kept.push(words[at])
      at += 1
      continue
    }

    at += size
    match words.get(at) {
      some("'s") => {
        kept.push("the")  // as in "yesterday's rumor"
        at += 1
      }
      some(",") if is_link(kept.last()) => {
        at += 1
        if kept.last() == "," and not needs_comma_for_time(kept[..kept.size - 1], words[at..]) {
          _ = kept.pop()
        }
      }
      none | some(".") if kept.last() == "," => _ = kept.pop()
      else => {}
    }
  }

  kept
}
