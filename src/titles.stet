// Puts a name in the place of "the king" or "the queen". That's done to the line as it was typed,
// so that nothing which reads it later can treat the two differently.
import ./cast { Gender }
import ./court { Court }
import ./predicates { is_predicate, max_words_near }
import ./scanner { words_of }

table Title | gender: Gender {
  king      | :man
  queen     | :woman
}

// What a title is called if it fits nobody. Any word that the game doesn't know would do.
const stranger = "cook"

// A title, and the byte of the line that it begins at.
data Mention { title: Title, at: Int }

fn Mention.end(self) -> Int { @at + @title.name.size }

fn is_in_word(byte: u8?) -> Bool { byte is some(it) and (it.is_letter() or it.is_digit()) }

fn mentions_in(line: Str) -> List<Mention> {
  var mentions = List<Mention>(), start = 0
  for end in 0..=line.size {
    if is_in_word(line.get(end)) { continue }
    for title in Title.all {
      if line.bytes[start..end].equals_no_case_ascii(title.name) {
        mentions.push(Mention { title, at: start })
      }
    }

    start = end + 1
  }

  mentions
}

// The text without its last word, which is "the". Any quotation mark beside that stays.
fn without_article(text: Str) -> Text {
  end = 1 + (text.bytes.find_last_where(byte => is_in_word(byte)) else panic("it has a word"))
  text[..end - "the".size] + text[end..].trim_start()
}

pub fn with_names(line: Str, court: Court) -> Text {
  mentions = mentions_in(line)
  var named = "", before = List<Text>(), start = 0
  var is_after_person = false  // whether the last title stood for someone
  for place, mention in mentions {
    lead = line[start..mention.at]
    between = words_of(lead)
    before.extend(between)
    after = words_of(line[mention.end()..mentions.get(place + 1)?.end() else line.size])

    // The queen shares the king's article in "the king and queen".
    has_article = between.last() == "the"
    is_person = if has_article {
      not is_predicate(before[..before.size - 1].last_items(max_words_near), after)
    } else {
      is_after_person and between is ["and" | "or" | "nor"]
    }

    holder = court.holder(mention.title.gender)
    if not is_person {
      named.add(line[start..mention.end()])
    } else if holder is some(who) {
      named.add(if has_article { without_article(lead) + who.name } else { lead + who.name })
    } else {
      named.add(if has_article { lead + stranger } else { "{lead}the {stranger}" })
    }

    before.push(if is_person and holder is some(who) { who.name } else { mention.title.name })
    is_after_person = is_person
    start = mention.end()
  }

  named + line[start..]
}
