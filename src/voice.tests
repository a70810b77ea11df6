import ./feelings { Regret }
import ./fixtures { known_deal, wedding }
import ./plot { Fate }
import ./reading { read_line }
import ./wishes { Wish }

fn comedy() -> Mask { Mask(:comedy, known_deal().comedy) }
fn seen(matter: Matter) -> News { News { outcome: matter.affirmed(), source: :stage } }

const death = Matter.fate(:dead, :felix)

test "a mask uses all its lines before it repeats one, and fills in their blanks" {
  muse = each(Muse.all)
  emotion = each(Emotion.all)
  feeling = Feeling {
    emotion,
    outcome: death.affirmed(),
    wish: if emotion is :gladness | :pity | :gloating | :resentment | :remorse {
      :well(:felix)
    } else {
      :dream(death)
    },
    force: 1,
  }

  var voice = Voice(), spoken = Set<Text>()
  for _ in lines_for(muse, emotion) {
    line = voice.express(muse, feeling)
    expect line.contains("Felix") and not line.contains("NAME") and not line.contains("NEWS")
    expect spoken.add(line)
  }
}

test "indifference hints at the dream" {
  expect indifference(comedy(), seen(:fate(:jailed, :viola))).contains("keep Viola handy")
  expect indifference(comedy(), seen(wedding(:bruno, :oswald))).contains("Wrong people")
  expect indifference(comedy(), seen(:fate(:jailed, :bruno))).contains("false beard")
}

test "an explanation names the event and the wish" {
  relief = Feeling { emotion: :relief, outcome: death.denied(), wish: :well(:felix), force: 12 }
  expect explanation(comedy(), relief)
    == "I felt relief because Felix was alive, when I had feared that Felix was dead. You see, I love Felix and wish him well."

  cleared = Matter.wrong(:bruno, :ada).denied()
  regret = Regret { victim: :bruno, fate: :jailed, reason: cleared }
  remorse = Feeling { emotion: :remorse, outcome: cleared, wish: :ill(:bruno), force: 8, regret }
  expect explanation(comedy(), remorse)
    == "I felt remorse because Bruno was in prison, just as I wanted, and yet Bruno was innocent of wronging Ada. You see, I wished Bruno ill for wronging someone I love."
}

// How each wish is confessed by Comedy, who loves Felix and Ada and hates Oswald.
const confessions: List<(Wish, Text)> = [
  (:well(:ada), "I love Ada and wish her well"),
  (:ill(:oswald), "I have always wished Oswald ill"),
  (:ill(:bruno), "I wished Bruno ill for wronging someone I love"),
  (:dream(wedding(:felix, :viola)), "my dearest wish is to see Viola married to Felix"),
]

test "every emotion is explained by its own event and its own wish" {
  (emotion, cause) = each(
    (Emotion.joy, "I felt joy because Felix was dead"),
    (:sorrow, "I felt sorrow because Felix was dead"),
    (:gladness, "I felt gladness because Felix was dead"),
    (:pity, "I felt pity because Felix was dead"),
    (:gloating, "I gloated because Felix was dead"),
    (:resentment, "I felt resentment because Felix was dead"),
    (:anger, "I felt anger because Felix was dead"),
    (:hope, "I felt hope because I heard a rumor that Felix was dead"),
    (:fear, "I felt fear because I heard a rumor that Felix was dead"),
    (:suspicion, "I felt suspicion because I heard a rumor that Felix was dead"),
    (:relief, "I felt relief because Felix was dead, when I had feared that Felix was alive"),
    (
      :disappointment,
      "I felt disappointment because Felix was dead, when I had hoped that Felix was alive",
    ),
  )
  for (wish, confessed) in confessions {
    feeling = Feeling { emotion, outcome: death.affirmed(), wish, force: 1 }
    expect explanation(comedy(), feeling) == "{cause}. You see, {confessed}."
  }
}

// The words that a mask uses and the words that the game reads are listed apart, so each checks the
// other.
test "an event that a mask names is read back as that event" {
  matters = Fate.all.map(fate => Matter.fate(fate, :ada))
    + [:love(:ada, :felix), wedding(:ada, :felix), :wrong(:ada, :felix)]
  matter = each(matters)
  outcome = each(matter.affirmed(), matter.denied())
  expect read_line(present(outcome)).developments is [told] and told.outcomes.has(outcome)
  expect past(outcome) == present(outcome).replace(" is ", " was ")
}
