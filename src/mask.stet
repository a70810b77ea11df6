// One mask's mind: what it makes of each piece of news, and all that it has felt.
import ./feelings { Emotion, Feeling, Spirits, extreme_spirits, full_force, moved, reaction, worn }
import ./plot { Matter, Outcome, Plot }
import ./wishes { Loyalties, Wish }

pub table Muse | title: Str | is_cheerful: Bool {
  comedy       | "Comedy"   | true
  tragedy      | "Tragedy"  | false
}

pub type Mask {
  pub readonly muse: Muse,
  pub readonly loyalties: Loyalties,
  pub readonly spirits: Spirits,
  pub readonly feelings: List<Feeling> = [],  // oldest first
  times_felt: Map<(Emotion, Matter), Int> = Map(),
}

pub fn Mask.new(muse: Muse, loyalties: Loyalties) -> Mask {
  Mask {
    muse,
    loyalties,
    spirits: if muse.is_cheerful { extreme_spirits } else { -extreme_spirits },
  }
}

// The wish with the most at stake, or none if the mask doesn't care. The first wins a tie.
fn Mask.keenest_wish(self, outcome: Outcome) -> Wish? {
  wish = try @loyalties.wishes().max_by(each_wish => each_wish.stake(outcome).abs())
  if wish.stake(outcome) == 0 { none } else { wish }
}

fn Mask.feeling(self, emotion: Emotion, outcome: Outcome, wish: Wish) -> Feeling {
  force = full_force(emotion, wish.stake(outcome), @muse.is_cheerful)
  times_felt = @times_felt.get((emotion, outcome.matter)) else 0
  Feeling { emotion, outcome, wish, force: worn(force, times_felt) }
}

fn Mask.appraise(self, outcome: Outcome) -> Feeling? {
  wish = try @keenest_wish(outcome)
  @feeling(reaction(wish, wish.stake(outcome) > 0), outcome, wish)
}

// Takes in the news, and returns what it feels. `plot` is how things stood before.
pub fn Mask.hear(edit self, outcome: Outcome, plot: Plot) -> Feeling? {
  if plot.is_so(outcome) { return none }

  feeling = try @appraise(outcome)
  @feelings.push(feeling)
  @spirits = moved(@spirits, feeling)
  @times_felt.increment((feeling.emotion, outcome.matter))
  feeling
}
