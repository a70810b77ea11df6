// Chooses what a mask says to the news, and how it explains itself.
import ./cast { Character }
import ./feelings { Emotion, Feeling }
import ./mask { Mask, Muse }
import ./plot { Matter, News }
import ./script { aside, lines_for, shrug, theme_of }
import ./wording { confession, past, present }

// Remembers the lines that have been used, so that a mask goes through them all before it repeats.
pub type Voice { times_spoken: Map<(Muse, Emotion), Int> = Map() }

pub fn Voice.new() -> Voice { Voice {} }

pub fn Voice.express(edit self, muse: Muse, feeling: Feeling) -> Text {
  lines = lines_for(muse, feeling.emotion)
  edit times = @times_spoken.get_or_insert((muse, feeling.emotion), 0)
  line = lines[times % lines.size].replace("NEWS", present(feeling.outcome))
  times += 1
  match feeling.wish {
    :well(who) | :ill(who) => line.replace("NAME", who.title)
    :dream(_) => line
  }
}

fn is_same_kind(one: Matter, other: Matter) -> Bool {
  match (one, other) {
    (:fate(fate, _), :fate(other_fate, _)) => fate == other_fate
    (:love(_, _), :love(_, _)) | (:marriage(_), :marriage(_)) => true
    else => false
  }
}

// What a mask says when it feels nothing. If the news comes near its dream, it lets that slip.
pub fn indifference(mask: Mask, news: News) -> Text {
  matter = news.outcome.matter
  dream = mask.loyalties.dream
  if not news.outcome.holds and news.source == :stage { return aside(mask.muse, :idle_reversal) }
  if news.outcome.holds and is_same_kind(matter, dream) { return aside(mask.muse, :right_kind) }
  if Character.all.first_where(who => matter.involves(who) and dream.involves(who)) is some(who) {
    return aside(mask.muse, :right_person).replace("NAME", who.title)
  }

  if news.source == :stage {
    shrug(mask.muse, theme_of(matter))
  } else {
    aside(mask.muse, :idle_rumor)
  }
}

pub fn distrust(muse: Muse, teller: Character) -> Text {
  aside(muse, :distrust).replace("NAME", teller.title)
}

// Names the feeling, the event and the wish.
pub fn explanation(mask: Mask, feeling: Feeling) -> Text {
  event = past(feeling.outcome)
  rumor = past(feeling.outcome.opposite())
  cause = match feeling.emotion {
    :hope | :fear | :suspicion => "I heard a rumor that {event}"
    :relief => "{event}, when I had feared that {rumor}"
    :disappointment => "{event}, when I had hoped that {rumor}"
    :remorse => {
      regret = feeling.regret else panic("remorse has a regret")
      "{past(Matter.fate(regret.fate, regret.victim).affirmed())}, just as I wanted, and yet {past(regret.reason)}"
    }
    :joy | :sorrow | :gladness | :pity | :gloating | :resentment | :anger => event
  }

  opening = if feeling.emotion == :gloating { "I gloated" } else { "I felt {feeling.emotion.name}" }
  "{opening} because {cause}. You see, {confession(feeling.wish, mask.loyalties)}."
}
