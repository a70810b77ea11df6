import ./cast { Character }
import ./plot { Fate }

// A mask that loves Viola and Felix, hates Oswald, and wants Ada on the throne.
type Listener { mask: Mask, plot: Plot }

fn listener(muse: Muse) -> Listener {
  loyalties = Loyalties {
    darling: :viola,
    friend: :felix,
    foe: :oswald,
    dream: :fate(:crowned, :ada),
  }

  Listener { mask: Mask(muse, loyalties), plot: Plot() }
}

fn now(who: Character, fate: Fate) -> Outcome { Matter.fate(fate, who).affirmed() }
fn not_now(who: Character, fate: Fate) -> Outcome { Matter.fate(fate, who).denied() }

// The emotion's name and how far it lifts the face, as in "pity -3".
fn summary(felt: Feeling?) -> Text {
  feeling = felt else return "nothing"
  "{feeling.emotion.name} {feeling.lift()}"
}

fn Listener.sees(edit self, outcome: Outcome) -> Text {
  felt = @mask.hear(News { outcome, source: :stage }, @plot)
  @plot.settle(outcome)
  summary(felt)
}

fn Listener.hears(edit self, outcome: Outcome, teller: Character? = none) -> Text {
  summary(@mask.hear(News { outcome, source: :rumor(teller) }, @plot))
}

test "feelings follow from love, spite and dreams" {
  var comedy = listener(:comedy)
  expect comedy.sees(now(:viola, :rich)) == "gladness 4"
  expect comedy.sees(now(:felix, :jailed)) == "pity -2"
  expect comedy.sees(now(:oswald, :banished)) == "gloating 4"
  expect comedy.sees(now(:oswald, :rich)) == "resentment -2"
  expect comedy.sees(now(:ada, :crowned)) == "joy 8"
  expect comedy.sees(now(:ada, :dead)) == "sorrow -3"
  expect comedy.sees(now(:bruno, :dead)) == "nothing"
}

test "Tragedy takes bad news in full, and good news by half" {
  var tragedy = listener(:tragedy)
  expect tragedy.sees(now(:viola, :rich)) == "gladness 2"
  expect tragedy.sees(now(:felix, :jailed)) == "pity -4"
  expect tragedy.mask.spirits == -12
}

test "the wish with the most at stake decides" {
  var comedy = listener(:comedy)
  expect comedy.sees(now(:viola, :crowned)) == "sorrow -3"
}

test "old news is nothing, and a twist wears thin" {
  var tragedy = listener(:tragedy)
  expect tragedy.sees(not_now(:viola, :dead)) == "nothing"
  for expected in ["pity -6", "pity -3", "pity -2", "pity -1", "pity -1"] {
    expect tragedy.sees(now(:viola, :dead)) == expected
    expect tragedy.sees(now(:viola, :dead)) == "nothing"
    _ = tragedy.sees(not_now(:viola, :dead))
  }
}

test "a fear that proves false is a relief, once" {
  var tragedy = listener(:tragedy)
  expect tragedy.hears(now(:viola, :dead)) == "fear -3"
  expect tragedy.hears(now(:viola, :dead)) == "nothing"
  expect tragedy.sees(not_now(:viola, :dead)) == "relief 12"
  expect tragedy.sees(not_now(:viola, :dead)) == "nothing"
}

test "a hope that proves false is a disappointment" {
  var comedy = listener(:comedy)
  expect comedy.sees(now(:viola, :jailed)) == "pity -2"
  expect comedy.hears(not_now(:viola, :jailed)) == "hope 2"
  expect comedy.sees(now(:viola, :jailed)) == "disappointment -8"
}

test "a fear that came true is over, so good news afterward isn't relief" {
  var tragedy = listener(:tragedy)
  expect tragedy.hears(now(:viola, :dead)) == "fear -3"
  expect tragedy.sees(now(:viola, :dead)) == "pity -6"
  expect tragedy.sees(not_now(:viola, :dead)) == "gladness 3"
}

test "one rumor doesn't settle another" {
  var tragedy = listener(:tragedy)
  expect tragedy.hears(now(:viola, :dead)) == "fear -3"
  expect tragedy.hears(not_now(:viola, :dead)) == "nothing"
  expect tragedy.sees(not_now(:viola, :dead)) == "relief 12"
}

test "a foe's rumor isn't believed, so its denial is no relief" {
  var tragedy = listener(:tragedy)
  expect tragedy.hears(now(:viola, :dead), teller: :oswald) == "nothing"
  expect tragedy.sees(not_now(:viola, :dead)) == "nothing"
  expect tragedy.hears(now(:viola, :dead), teller: :bruno) == "fear -3"
}

test "a wrong to someone it loves makes a grudge, which lifts with the blame" {
  var tragedy = listener(:tragedy)
  expect tragedy.sees(Matter.wrong(:bruno, :ada).affirmed()) == "nothing"
  expect tragedy.sees(now(:bruno, :sick)) == "nothing"
  expect tragedy.sees(Matter.wrong(:bruno, :viola).affirmed()) == "anger -2"
  expect tragedy.hears(now(:viola, :dead), teller: :bruno) == "nothing"
  expect tragedy.hears(now(:bruno, :jailed)) == "hope 2"
  expect tragedy.sees(Matter.wrong(:bruno, :viola).denied()) == "gladness 1"
  expect tragedy.sees(not_now(:bruno, :jailed)) == "nothing"
}

test "it holds no grudge against someone it loves" {
  var tragedy = listener(:tragedy)
  expect tragedy.sees(Matter.wrong(:felix, :viola).affirmed()) == "anger -2"
  expect tragedy.sees(now(:felix, :jailed)) == "pity -4"
}

test "remorse comes of gloating over the innocent" {
  var comedy = listener(:comedy)
  expect comedy.sees(Matter.wrong(:bruno, :viola).affirmed()) == "anger -1"
  expect comedy.sees(Matter.wrong(:bruno, :felix).affirmed()) == "anger -1"
  expect comedy.sees(now(:bruno, :dead)) == "gloating 6"
  expect comedy.sees(Matter.wrong(:bruno, :felix).denied()) == "gladness 2"
  expect comedy.sees(Matter.wrong(:bruno, :viola).denied()) == "remorse -12"
}

test "remorse comes of learning that its darling loves the one it mocked, once" {
  var comedy = listener(:comedy)
  expect comedy.sees(now(:oswald, :jailed)) == "gloating 4"
  expect comedy.sees(Matter.love(:viola, :oswald).affirmed()) == "remorse -8"
  expect comedy.sees(Matter.love(:felix, :oswald).affirmed()) == "gladness 2"
}

test "remorse comes of a spiteful wish that's granted at its darling's cost" {
  var comedy = listener(:comedy)
  expect comedy.sees(Matter.love(:viola, :oswald).affirmed()) == "gladness 2"
  expect comedy.hears(now(:oswald, :dead)) == "hope 3"
  expect comedy.sees(now(:oswald, :dead)) == "remorse -12"
}

test "there's no remorse over a misfortune that's past, or that it never wished" {
  var comedy = listener(:comedy)
  expect comedy.sees(now(:oswald, :jailed)) == "gloating 4"
  expect comedy.sees(not_now(:oswald, :jailed)) == "resentment -2"
  expect comedy.sees(Matter.love(:viola, :oswald).affirmed()) == "gladness 2"
  expect comedy.sees(Matter.love(:viola, :bruno).affirmed()) == "gladness 2"
  expect comedy.sees(now(:bruno, :dead)) == "nothing"
}

test "even a lifelong foe can be wronged, but only by gloating that followed the charge" {
  var comedy = listener(:comedy)
  expect comedy.sees(now(:oswald, :sick)) == "gloating 2"
  expect comedy.sees(Matter.wrong(:oswald, :viola).affirmed()) == "anger -1"
  expect comedy.sees(Matter.wrong(:oswald, :viola).denied()) == "gladness 2"
  expect comedy.sees(Matter.wrong(:oswald, :felix).affirmed()) == "anger -1"
  expect comedy.sees(now(:oswald, :dead)) == "gloating 6"
  expect comedy.sees(Matter.wrong(:oswald, :felix).denied()) == "remorse -12"
}

fn guilty(suspect: Character, victim: Character) -> Outcome {
  Matter.wrong(suspect, victim).affirmed()
}

test "an accusation brings the first feeling that fits, and its settling the one that answers it" {
  (suspect, victim, at_first, if_cleared, if_guilty) = each(
    (Character.viola, Character.felix, "fear -2", "relief 8", "pity -4"),
    (:viola, :oswald, "fear -2", "relief 8", "pity -4"),
    (:bruno, :felix, "suspicion -2", "nothing", "anger -2"),
    (:oswald, :felix, "suspicion -2", "nothing", "anger -2"),
    (:oswald, :bruno, "hope 2", "disappointment -8", "gloating 2"),
    (:bruno, :oswald, "nothing", "nothing", "nothing"),
  )
  var tragedy = listener(:tragedy)
  expect tragedy.hears(guilty(suspect, victim)) == at_first
  expect tragedy.hears(guilty(suspect, victim)) == "nothing"
  var convinced = copy tragedy
  expect convinced.sees(guilty(suspect, victim)) == if_guilty
  expect tragedy.sees(guilty(suspect, victim).opposite()) == if_cleared
  expect tragedy.mask.rumors.is_empty() and tragedy.mask.suspicions.is_empty()
}

test "guilt that it didn't await is only anger for a victim that it loves" {
  var tragedy = listener(:tragedy)
  expect tragedy.hears(guilty(:viola, :felix), teller: :oswald) == "nothing"
  expect tragedy.sees(guilty(:viola, :felix)) == "anger -2"
  expect tragedy.sees(guilty(:viola, :bruno)) == "nothing"
  expect tragedy.sees(guilty(:oswald, :bruno)) == "nothing"
}

test "a suspect is wished ill and distrusted, until they're cleared" {
  var comedy = listener(:comedy)
  expect comedy.hears(guilty(:bruno, :felix)) == "suspicion -2"
  expect comedy.hears(now(:viola, :dead), teller: :bruno) == "nothing"
  expect comedy.sees(now(:bruno, :rich)) == "resentment -2"
  expect comedy.hears(guilty(:bruno, :ada)) == "hope 2"
  expect comedy.sees(guilty(:bruno, :felix).opposite()) == "nothing"
  expect comedy.sees(each(guilty(:bruno, :ada), guilty(:bruno, :ada).opposite())) == "nothing"
  expect comedy.hears(now(:viola, :dead), teller: :bruno) == "fear -3"
}

test "remorse comes when the last charge against a mocked suspect is dropped" {
  var comedy = listener(:comedy)
  expect comedy.sees(guilty(:bruno, :viola)) == "anger -1"
  expect comedy.hears(guilty(:bruno, :felix)) == "suspicion -2"
  expect comedy.sees(now(:bruno, :dead)) == "gloating 6"
  expect comedy.sees(guilty(:bruno, :viola).opposite()) == "gladness 2"
  if each(true, false) { expect comedy.sees(guilty(:bruno, :felix)) == "anger -1" }
  expect comedy.sees(guilty(:bruno, :felix).opposite()) == "remorse -12"
}

test "there's no remorse for gloating that came before the accusation" {
  var comedy = listener(:comedy)
  expect comedy.sees(now(:oswald, :dead)) == "gloating 6"
  expect comedy.hears(guilty(:oswald, :felix)) == "suspicion -2"
  expect comedy.sees(guilty(:oswald, :felix).opposite()) == "nothing"
}
