import ./cast { Character }
import ./plot { Fate }

// A mask that loves Viola and Felix, hates Oswald, and wants Ada on the throne.
type Listener { mask: Mask, plot: Plot }

fn listener(muse: Muse) -> Listener {
  loyalties = Loyalties {
    darling: :viola,
    friend: :felix,
    foe: :oswald,
    dream: :fate(:crowned, :ada),
  }

  Listener { mask: Mask(muse, loyalties), plot: Plot() }
}

fn now(who: Character, fate: Fate) -> Outcome { Matter.fate(fate, who).affirmed() }
fn not_now(who: Character, fate: Fate) -> Outcome { Matter.fate(fate, who).denied() }

// The emotion's name and how far it lifts the face, as in "pity -3".
fn summary(felt: Feeling?) -> Text {
  feeling = felt else return "nothing"
  "{feeling.emotion.name} {feeling.lift()}"
}

fn Listener.sees(edit self, outcome: Outcome) -> Text {
  felt = @mask.hear(News { outcome, source: :stage }, @plot)
  @plot.settle(outcome)
  summary(felt)
}

fn Listener.hears(edit self, outcome: Outcome, teller: Character? = none) -> Text {
  summary(@mask.hear(News { outcome, source: :rumor(teller) }, @plot))
}

test "feelings follow from love, spite and dreams" {
  var comedy = listener(:comedy)
  expect comedy.sees(now(:viola, :rich)) == "gladness 4"
  expect comedy.sees(now(:felix, :jailed)) == "pity -2"
  expect comedy.sees(now(:oswald, :banished)) == "gloating 4"
  expect comedy.sees(now(:oswald, :rich)) == "resentment -2"
  expect comedy.sees(now(:ada, :crowned)) == "joy 8"
  expect comedy.sees(now(:ada, :dead)) == "sorrow -3"
  expect comedy.sees(now(:bruno, :dead)) == "nothing"
}

test "Tragedy takes bad news in full, and good news by half" {
  var tragedy = listener(:tragedy)
  expect tragedy.sees(now(:viola, :rich)) == "gladness 2"
  expect tragedy.sees(now(:felix, :jailed)) == "pity -4"
  expect tragedy.mask.spirits == -12
}

test "the wish with the most at stake decides" {
  var comedy = listener(:comedy)
  expect comedy.sees(now(:viola, :crowned)) == "sorrow -3"
}

test "old news is nothing, and a twist wears thin" {
  var tragedy = listener(:tragedy)
  expect tragedy.sees(not_now(:viola, :dead)) == "nothing"
  for expected in ["pity -6", "pity -3", "pity -2", "pity -1", "pity -1"] {
    expect tragedy.sees(now(:viola, :dead)) == expected
    expect tragedy.sees(now(:viola, :dead)) == "nothing"
    _ = tragedy.sees(not_now(:viola, :dead))
  }
}

test "a fear that proves false is a relief, once" {
  var tragedy = listener(:tragedy)
  expect tragedy.hears(now(:viola, :dead)) == "fear -3"
  expect tragedy.hears(now(:viola, :dead)) == "nothing"
  expect tragedy.sees(not_now(:viola, :dead)) == "relief 12"
  expect tragedy.sees(not_now(:viola, :dead)) == "nothing"
}

test "a hope that proves false is a disappointment" {
  var comedy = listener(:comedy)
  expect comedy.sees(now(:viola, :jailed)) == "pity -2"
  expect comedy.hears(not_now(:viola, :jailed)) == "hope 2"
  expect comedy.sees(now(:viola, :jailed)) == "disappointment -8"
}

test "a fear that came true is over, so good news afterward isn't relief" {
  var tragedy = listener(:tragedy)
  expect tragedy.hears(now(:viola, :dead)) == "fear -3"
  expect tragedy.sees(now(:viola, :dead)) == "pity -6"
  expect tragedy.sees(not_now(:viola, :dead)) == "gladness 3"
}

test "one rumor doesn't settle another" {
  var tragedy = listener(:tragedy)
  expect tragedy.hears(now(:viola, :dead)) == "fear -3"
  expect tragedy.hears(not_now(:viola, :dead)) == "nothing"
  expect tragedy.sees(not_now(:viola, :dead)) == "relief 12"
}

test "a foe's rumor isn't believed, so its denial is no relief" {
  var tragedy = listener(:tragedy)
  expect tragedy.hears(now(:viola, :dead), teller: :oswald) == "nothing"
  expect tragedy.sees(not_now(:viola, :dead)) == "nothing"
  expect tragedy.hears(now(:viola, :dead), teller: :bruno) == "fear -3"
}
