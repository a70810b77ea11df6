// Reads a question such as "why?" or "Tragedy, why did you pity Ada?", and finds what it's about.
import ./cast { Character }
import ./court { Court }
import ./feelings { Emotion, Feeling }
import ./mask { Mask, Muse }
import ./scanner { scan }
import ./spelling { words_of }
import ./titles { with_names }

// Each part narrows the question. With no emotions, it's about any.
pub data Question { muse: Muse?, emotions: List<Emotion>, about: Character? }

fn emotions_named(word: Str) -> List<Emotion> {
  if Emotion.from_name(word) is some(emotion) { return [emotion] }
  match word {
    "glad" => [:gladness]
    "gloat" | "gloated" => [:gloating]
    "resent" | "resentful" => [:resentment]
    "angry" => [:anger]
    "sorry" | "remorseful" => [:remorse]
    "hopeful" | "hoping" => [:hope]
    "afraid" | "scared" => [:fear]
    "suspicious" | "suspect" => [:suspicion]
    "relieved" => [:relief]
    "disappointed" => [:disappointment]
    "happy" | "laugh" | "laughing" | "smiling" => Emotion.all.filter(emotion => emotion.is_pleasant)
    "sad" | "cry" | "crying" | "weeping" | "tears" =>
      Emotion.all.filter(emotion => not emotion.is_pleasant)
    else => []
  }
}

// Returns none unless the line asks for an explanation.
pub fn read_question(line: Str, court: Court = Court {}) -> Question? {
  words = words_of(line)
  if not words.any(word => word == "why" or word == "explain") { return none }
  muses = Muse.all.filter(muse => words.has(muse.name))
  people = scan(with_names(line, court).line)
    .filter_map(token => if token is :person(who) | :titled(who) { who } else { none })
  Question {
    muse: if muses.size == 1 { muses[0] } else { none },
    emotions: words.flat_map(word => emotions_named(word)),
    about: people.first(),
  }
}

fn Question.fits(self, feeling: Feeling) -> Bool {
  is_right_emotion = @emotions.is_empty() or @emotions.has(feeling.emotion)
  who = @about else return is_right_emotion
  is_right_emotion
    and (feeling.outcome.matter.involves(who)
      or feeling.wish == :ill(who)
      or feeling.outcome.matter is :wrong(culprit, _) and culprit == who)
}

// The feelings that the mask should explain. A bare "why" is about all that it has just felt, which
// begin at `recent`. Any other question is about the latest feeling that fits.
pub fn Question.feelings_in(self, mask: Mask, recent: Size) -> List<Feeling> {
  is_bare = @emotions.is_empty() and @about is none
  if is_bare and (recent < mask.feelings.size or @muse is none) {
    return copy mask.feelings[recent..]
  }

  if mask.feelings.last_where(feeling => @fits(feeling)) is some(found) { [found] } else { [] }
}

expect read_question("Felix dies") is none
expect read_question("Why?") == Question { muse: none, emotions: [], about: none }

expect read_question("Tragedy, why were you afraid for the maid?")
  == Question { muse: :tragedy, emotions: [:fear], about: :ada }
