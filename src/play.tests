import ./cast
import ./fixtures { known_deal, wedding }
import ./plot { Source }
import ./wishes { deal }

fn fact(matter: Matter) -> News { News { outcome: matter.affirmed(), source: :stage } }
fn rumor(matter: Matter) -> News { News { outcome: matter.affirmed(), source: :rumor(none) } }

// What Comedy and Tragedy felt at each beat, as in "pity/-".
fn emotions(reception: Reception) -> Text {
  :heard(beats) = reception else return "not heard"
  beats.map(beat => "{emotion(beat.comedy)}/{emotion(beat.tragedy)}").join(" ")
}

fn emotion(response: Response) -> Text {
  if response is :felt(feeling) { feeling.emotion.name } else { "-" }
}

test "a death dashes the hope of a wedding" {
  var play = Play(known_deal())
  expect emotions(play.tell(rumor(wedding(:felix, :viola)))) == "hope/-"
  expect emotions(play.tell(fact(:fate(:dead, :viola)))) == "sorrow/- disappointment/-"
  expect play.rumors().is_empty()
  expect play.tell(fact(wedding(:felix, :viola))) == :impossible(:viola)
}

test "a coronation unseats the last ruler, and ends the talk of another" {
  var play = Play(known_deal())
  expect emotions(play.tell(fact(:fate(:crowned, :felix)))) == "gladness/sorrow"
  expect emotions(play.tell(rumor(:fate(:crowned, :oswald)))) == "fear/fear"
  expect emotions(play.tell(fact(:fate(:crowned, :bruno)))) == "-/joy pity/joy relief/relief"
  expect play.plot.facts.keys() == [:fate(:crowned, :bruno)]
}

test "the masks begin with their own faces, and can trade them" {
  var play = Play(known_deal())
  expect face_of(play.comedy.spirits) == :laughing and face_of(play.tragedy.spirits) == :weeping
  for matter in [
    wedding(:felix, :viola),
    :fate(:rich, :felix),
    :fate(:dead, :bruno),
    :fate(:jailed, :bruno),
    :fate(:ruined, :bruno),
    :fate(:banished, :bruno),
  ] {
    _ = play.tell(rumor(matter))
    _ = play.tell(News { outcome: matter.denied(), source: :stage })
  }

  expect (play.comedy.spirits, play.tragedy.spirits) == (-8, 15)
  expect not play.are_faces_traded()
  _ = play.tell(fact(:fate(:jailed, :felix)))
  expect play.are_faces_traded()
}

// Only a few matters, so that generated news often comes back to the same one.
const matters: List<Matter> = [
  :fate(:dead, :felix),
  :fate(:jailed, :bruno),
  :fate(:crowned, :bruno),
  :fate(:crowned, :ada),
  :wrong(:bruno, :felix),
  :love(:ada, :bruno),
  :marriage(cast.Couple { first: :viola, second: :felix }),
  :marriage(cast.Couple { first: :felix, second: :ada }),
]

type Topic = Int where 0 <= it < 8
type Telling { topic: Topic, holds: Bool, source: Source }

fn Telling.news(self) -> News {
  News { outcome: Outcome { matter: matters[@topic], holds: @holds }, source: @source }
}

test "saying anything twice is the same as saying it once" (seed: u8, tellings: List<Telling>) {
  var play = Play(deal(seed))
  for telling in tellings {
    _ = play.tell(telling.news())
    once = copy play
    _ = play.tell(telling.news())
    expect play == once
  }
}

test "the plot never contradicts itself" (seed: u8, tellings: List<Telling>) {
  var play = Play(deal(seed))
  for telling in tellings {
    _ = play.tell(telling.news())
    expect play.plot.facts.all(one => play.plot.facts.all(other => not one.excludes(other)))
  }
}

test "a reversal directly follows its own hope or fear" (seed: u8, tellings: List<Telling>) {
  var play = Play(deal(seed))
  for telling in tellings { _ = play.tell(telling.news()) }
  for muse in Muse.all {
    felt = play.mask(muse).feelings
    for at, feeling in felt {
      if feeling.emotion is not :relief | :disappointment { continue }
      before = felt[..at].last_where(earlier => earlier.outcome.matter == feeling.outcome.matter)
      expect before?.outcome == feeling.outcome.opposite()
      expect before?.emotion == if feeling.emotion == :relief { :fear } else { :hope }
    }
  }
}
