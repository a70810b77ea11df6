// Divides a line at its quotation marks.
import ./lexicon { token_of }
import ./spelling { words_of }

data Mark { at: Int, is_double: Bool, opens: Bool }

fn is_in_word(letter: Char?) -> Bool { letter is some('a'..='z' | 'A'..='Z' | '0'..='9') }

// All that may be quotation marks, which the apostrophe in "isn't" can't.
fn marks_in(letters: [Char]) -> List<Mark> {
  var marks = List<Mark>()
  for at, letter in letters {
    is_double = letter is '"' | '“' | '”'
    if not is_double and letter is not '\'' | '‘' | '’' { continue }
    (follows_word, opens) = (is_in_word(letters.get(at - 1)), is_in_word(letters.get(at + 1)))
    if is_double or not (follows_word and opens) { marks.push(Mark { at, is_double, opens }) }
  }

  marks
}

// Where each quotation's marks are. One that's left open runs to the end of the line, and one
// that's inside another is just part of it.
fn quotations_in(letters: [Char]) -> List<(Int, Int)> {
  marks = marks_in(letters)
  var found = List<(Int, Int)>(), open = List<Mark>()
  for place, mark in marks {
    // This tells "'tis" and "debtors' prison" from the two ends of a quotation.
    is_closed_next = marks.get(place + 1) is some(next) and (next.is_double or not next.opens)
    if open.is_empty() {
      if mark.is_double or (mark.opens and is_closed_next) { open.push(mark) }
    } else if mark.is_double != open[0].is_double {
      continue
    } else if mark.opens and letters[mark.at - 1].is_space() {
      open.push(mark)
    } else if mark.is_double
        or not (is_closed_next and letters[mark.at - 1..] is ['s', _, ' ', ..]) {
      if open.size == 1 { found.push((open[0].at, mark.at)) }
      _ = open.pop()
    }
  }

  if open.first() is some(mark) and mark.is_double { found.push((mark.at, letters.size)) }
  found
}

// Whether the quoted text could be a speech, and isn't just a word in `Felix is "ill"`.
fn is_speech(text: Str) -> Bool {
  tokens = words_of(text).map(word => token_of(word))
  tokens.size > 1
    and tokens.any(
      token => token.is_someone() or token is :falsehood | :truth | :stop | :pause(:comma)
    )
}

// The text outside and inside the line's quotations, by turns. It begins and ends outside.
pub fn passages_of(line: Str) -> List<Text> {
  letters = line.char_list()
  quotations = quotations_in(letters)
  if quotations.is_empty() { return [line] }

  var passages = List<Text>(), start = 0
  for (open, close) in quotations {
    quoted = text_of(letters[open + 1..close])
    if not is_speech(quoted) { continue }
    passages.append([text_of(letters[start..open]), quoted])
    start = close
  }

  passages + [text_of(letters[start..])]
}

fn text_of(letters: [Char]) -> Text {
  var text = ""
  for letter in letters { text.push_char(letter) }
  text
}

pub fn is_quoted(passage: Int) -> Bool { passage % 2 == 1 }
