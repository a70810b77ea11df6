// Puts a name in the place of "the king" or "King Felix". That's done to the line as it was typed,
// so that nothing which reads it later can treat the two differently.
import ./cast { Character, Gender }
import ./court { Court }
import ./lexicon { title_mark, token_of }
import ./predicates { is_predicate, opens_clause }
import ./spelling { words_of }
import ./times { without_times }
import ./words { is_empty_word, is_subject, max_words_near }

table Title | gender: Gender {
  king      | :man
  queen     | :woman
}

// What a title is called if it fits nobody. Any word that the game doesn't know would do.
const stranger = "cook"

// A title, and the byte of the line that it begins at.
data Mention { title: Title, at: Int }

fn Mention.end(self) -> Int { @at + @title.name.size }

fn is_in_word(byte: u8?) -> Bool { byte is some(it) and (it.is_letter() or it.is_digit()) }

fn mentions_in(line: Str) -> List<Mention> {
  var mentions = List<Mention>(), start = 0
  for end in 0..=line.size {
    if is_in_word(line.get(end)) { continue }
    for title in Title.all {
      if line.bytes[start..end].equals_no_case_ascii(title.name) {
        mentions.push(Mention { title, at: start })
      }
    }

    start = end + 1
  }

  mentions
}

// The text without its last word, which is "the". Any quotation mark beside that stays.
fn without_article(text: Str) -> Text {
  end = 1 + (text.bytes.find_last_where(byte => is_in_word(byte)) else panic("it has a word"))
  text[..end - "the".size] + text[end..].trim_start()
}

// Whether the title between these words belongs to the name after it. It doesn't in "Ada tells the
// king Bruno is dead", or "when Bruno becomes king Ada flees".
fn goes_with_name(before: [Text], after: [Text]) -> Bool {
  has_own_verb = is_subject(without_times(after).filter(word => not is_empty_word(word)))
  match before {
    [.., lead, "the" | "a"] | [.., lead, "the" | "a", "old" | "new"] if not opens_clause(lead) =>
      not has_own_verb and after.get(1) != "'s"
    [.., "the" | "a"] => true
    else => not (has_own_verb and is_predicate(before, after))
  }
}

// As in "King Felix", "the king dies", the end of "the king and queen", and "becomes king".
type Use = before_name(Character) | alone | in_pair | other

// `is_paired` is whether just an "and" parts this title from one that stood for someone, and
// `is_adjoined` whether just spaces part it from the next word.
fn use_between(before: [Text], after: [Text], is_paired: Bool, is_adjoined: Bool) -> Use {
  if is_adjoined
      and after is [next, ..]
      and token_of(next) is :person(who)
      and goes_with_name(before, after) {
    return :before_name(who)
  }

  if is_paired { return :in_pair }
  if before.last() != "the" or is_predicate(before[..before.size - 1], after) {
    :other
  } else {
    :alone
  }
}

// A line without its titles. The pretenders are the heirs who were given one, in the order
// named, and each of those names is marked.
pub data Named { line: Text, pretenders: List<Character> }

pub fn with_names(line: Str, court: Court) -> Named {
  claim every who in result.pretenders { court.heirs.has(who) }

  mentions = mentions_in(line)
  var named = "", before = List<Text>(), start = 0, last_use = Use.other
  var pretenders = List<Character>()
  for place, mention in mentions {
    lead = line[start..mention.at]
    between = words_of(lead)
    before.extend(between)
    rest = line[mention.end()..mentions.get(place + 1)?.end() else line.size]
    after = words_of(rest)
    use = use_between(
      before.last_items(max_words_near),
      after.first_items(max_words_near),
      is_paired: last_use == :alone and between is ["and" | "or" | "nor"],
      is_adjoined: is_in_word(rest.trim_start().get(0)),
    )

    bare_lead = if between.last() == "the" { without_article(lead) } else { copy lead }
    start = mention.end()
    last_use = use
    match (use, court.holder(mention.title.gender)) {
      (:before_name(who), _) => {
        named.add(bare_lead)
        start += rest.size - rest.trim_start().size
        if court.heirs.has(who) {
          pretenders.push_unique(who)
          named.add(title_mark)
        }
      }
      (:alone | :in_pair, some(who)) => {
        named.add(bare_lead + who.name)
        before.push(who.name)
      }
      (:alone | :in_pair, none) => {
        named.add("{bare_lead}the {stranger}")
        before.push(stranger)
      }
      (:other, _) => {
        named.add(line[mention.at - lead.size..start])
        before.push(mention.title.name)
      }
    }
  }

  Named { line: named + line[start..], pretenders }
}
