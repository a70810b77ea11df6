import ./feelings { Regret }
import ./fixtures { known_deal, wedding }
import ./plot { Outcome }

fn comedy() -> Mask { Mask(:comedy, known_deal().comedy) }
fn seen(matter: Matter) -> News { News { outcome: matter.affirmed(), source: :stage } }

const death = Matter.fate(:dead, :felix)

test "a mask uses all its lines before it repeats one, and fills in their blanks" {
  muse = each(Muse.all)
  emotion = each(Emotion.all)
  feeling = Feeling {
    emotion,
    outcome: death.affirmed(),
    wish: if emotion is :gladness | :pity | :gloating | :resentment | :remorse {
      :well(:felix)
    } else {
      :dream(death)
    },
    force: 1,
  }

  var voice = Voice(), spoken = Set<Text>()
  for _ in lines_for(muse, emotion) {
    line = voice.express(muse, feeling)
    expect line.contains("Felix") and not line.contains("NAME") and not line.contains("NEWS")
    expect spoken.add(line)
  }
}

test "indifference hints at the dream" {
  expect indifference(comedy(), seen(:fate(:jailed, :viola))).contains("keep Viola handy")
  expect indifference(comedy(), seen(wedding(:bruno, :oswald))).contains("Wrong people")
  expect indifference(comedy(), seen(:fate(:jailed, :bruno))).contains("false beard")
}

test "an explanation names the event and the wish" {
  relief = Feeling { emotion: :relief, outcome: death.denied(), wish: :well(:felix), force: 12 }
  expect explanation(comedy(), relief)
    == "I felt relief because Felix was alive, when I had feared that Felix was dead. You see, I love Felix and wish him well."

  cleared = Matter.wrong(:bruno, :ada).denied()
  regret = Regret { victim: :bruno, fate: :jailed, reason: cleared }
  remorse = Feeling { emotion: :remorse, outcome: cleared, wish: :ill(:bruno), force: 8, regret }
  expect explanation(comedy(), remorse)
    == "I felt remorse because Bruno was in prison, just as I wanted, and yet Bruno was innocent of wronging Ada. You see, I wished Bruno ill for wronging someone I love."
}
