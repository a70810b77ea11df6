// Splits a line into words, however they're capitalized and punctuated.

// The line's words in lower case, with "." for each end of a sentence and "," for each pause.
pub fn words_of(line: Str) -> List<Text> {
  var spaced = ""
  var plain = line.lower_ascii()
  for mark in ["’", "‘", "`", "´"] {
    if plain.contains(mark) { plain = plain.replace(mark, "'") }
  }

  for letter in plain.replace("n't", " not").chars {
    match letter {
      'a'..='z' | '0'..='9' => spaced.push_char(letter)
      '\'' => spaced.add(" '")
      '.' | '!' | '?' | ';' => spaced.add(" . ")
      '…' => spaced.add(" . . . ")
      ',' | ':' | '—' => spaced.add(" , ")
      else => spaced.add(" ")
    }
  }

  // Any other apostrophe is a quotation mark.
  bare = spaced.words()
    .map(word => if word == "'s" or word == "'ll" { word } else { word.trim_prefix("'") })
  var words = List<Text>()
  for word in bare {
    if word.strip_suffix("nt") is some(verb) and takes_not(verb) {
      words.append([copy verb, "not"])
    } else if not word.is_empty() {
      words.push(word)
    }
  }

  words
}

// Whether the word is what's left of "isnt", "doesnt" or the like, typed without its apostrophe.
fn takes_not(word: Str) -> Bool {
  word is "is" | "are" | "was" | "were" | "do" | "does" | "did" | "has" | "have" | "had" | "ca"
    | "wo" | "could" | "would" | "should" | "must"
}

expect words_of("“Felix’s dead,” 'they' say!") == ["felix", "'s", "dead", ",", "they", "say", "."]
