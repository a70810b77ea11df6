// What each mask writes about the play once the curtain is down.
import ./cast { Character }
import ./feelings { Face, face_of }
import ./layout { hanging }
import ./mask { Mask, Muse }
import ./performance { Performance }
import ./play { Play }
import ./wording { past, to_see }

const max_stars = 5
const wide_range = 5  // different emotions
const brisk_scenes = 20

fn range_of(mask: Mask) -> Int { Set.of(mask.feelings.map(feeling => feeling.emotion)).size }

fn wears_other_face(mask: Mask) -> Bool {
  face_of(mask.spirits) == if mask.muse.is_cheerful { :weeping } else { :laughing }
}

// A star each for moving the mask at all, for a range of emotions, for turning its face, for
// turning both faces, and for doing that briskly.
fn stars(mask: Mask, performance: Performance) -> Int {
  is_won = performance.play.are_faces_traded()
  merits = [
    not mask.feelings.is_empty(),
    range_of(mask) >= wide_range,
    wears_other_face(mask),
    is_won,
    is_won and performance.scene_count <= brisk_scenes,
  ]
  merits.count(is_earned => is_earned)
}

table opening(muse: Muse, face: Face) -> Str {
  :comedy  | :weeping  => "I came for the custard pies, and I am writing this through a wet mustache of my own paint. Nobody told me that it could matter."
  :comedy  | :downcast => "I left with a lump in my throat, and I haven't got a throat. One more blow would have done it."
  :comedy  | :wavering => "I didn't know whether to laugh or cry, so I hung there."
  :comedy  | :smiling  => "A pleasant evening, with a few clouds that came to nothing."
  :comedy  | :laughing => "I laughed, but then I arrived laughing. The author can't take the credit."
  :tragedy | :laughing => "I have sat through the fall of Troy without a twitch, and tonight I snorted. I am told that there was also a hoot."
  :tragedy | :smiling  => "One corner of my mouth rose. A bolder author would have had the other."
  :tragedy | :wavering => "I was suspended between grief and something else, and also from a nail."
  :tragedy | :downcast => "The gloom thinned in places, but it held."
  :tragedy | :weeping  => "I wept, as I do at everything, including the fire notice."
}

fn high_point(mask: Mask) -> Text {
  is_turning = mask.feelings.any(feeling => feeling.emotion.is_pleasant != mask.muse.is_cheerful)
  candidates = mask.feelings.filter(
    feeling => not is_turning or feeling.emotion.is_pleasant != mask.muse.is_cheerful
  )
  peak =
    candidates.max_by(feeling => feeling.force) else return "Nothing in it concerned me at all."
  "I shall not forget my {peak.emotion.name} on hearing that {past(peak.outcome)}."
}

// Comedy counts the weddings, and Tragedy the dead.
fn tally(muse: Muse, play: Play) -> Text {
  match muse {
    :comedy => match play.plot.facts.count(fact => fact is :marriage(_)) {
      0 => "It ends without a wedding, which I had thought was illegal."
      1 => "It does end with a wedding."
      else => "Two weddings, so the caterers did well."
    }
    :tragedy => match Character.all.count(who => play.plot.is_dead(who)) {
      0 => "Nobody is dead at the end, a daring experiment."
      1 => "One corpse at the curtain: modest, but correct."
      2 => "A pair of corpses at the curtain, as is traditional."
      else => "The stage is heaped with dead, so somebody has read the classics."
    }
  }
}

fn craft(mask: Mask, scene_count: Int) -> Text {
  range = range_of(mask)
  advice = if range < wide_range {
    "I have more in me than that."
  } else if not wears_other_face(mask) {
    "It wants a last act."
  } else if scene_count > brisk_scenes {
    "It could do with cutting."
  } else {
    "Not a line wasted."
  }

  "It drew {range.with_noun("emotion", "emotions")} from me in {scene_count.with_noun("scene", "scenes")}. {advice}"
}

fn disclosure(mask: Mask, play: Play) -> Text {
  loyalties = mask.loyalties
  ending = if play.plot.facts.has(loyalties.dream) {
    "I got it, too."
  } else {
    "Another night, perhaps."
  }

  "I should declare that I love {loyalties.darling.title} and {loyalties.friend.title}, can't abide {loyalties.foe.title}, and came hoping {to_see(loyalties.dream)}. {ending}"
}

pub fn review(muse: Muse, performance: Performance) -> List<Text> {
  play = performance.play
  mask = play.mask(muse)
  earned = stars(mask, performance)
  rating = "*".repeat(earned) + "-".repeat(max_stars - earned)
  remarks: List<Text> = [
    opening(muse, face_of(mask.spirits)),
    high_point(mask),
    tally(muse, play),
    craft(mask, performance.scene_count),
  ]
  var out: List<Text> = ["{muse.title.upper_ascii()}'S REVIEW  {rating}"]
  out + hanging("  ", remarks.join(" ")) + hanging("  ", disclosure(mask, play))
}
