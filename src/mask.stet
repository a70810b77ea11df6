// One mask's mind: what it makes of each piece of news, and all that it has felt.
import ./feelings { Emotion, Feeling, Spirits, extreme_spirits, full_force, moved, reaction, worn }
import ./plot { Matter, News, Outcome, Plot }
import ./wishes { Loyalties, Wish }

pub table Muse | title: Str | is_cheerful: Bool {
  comedy       | "Comedy"   | true
  tragedy      | "Tragedy"  | false
}

pub type Mask {
  pub readonly muse: Muse,
  pub readonly loyalties: Loyalties,
  pub readonly spirits: Spirits,
  pub readonly feelings: List<Feeling> = [],            // oldest first
  pub readonly rumors: Set<Matter> = Set(),             // what it has heard will change, and awaits
  pub readonly suspense: Map<Matter, Feeling> = Map(),  // the hopes and fears that those stirred
  times_felt: Map<(Emotion, Matter), Int> = Map(),
}

pub fn Mask.new(muse: Muse, loyalties: Loyalties) -> Mask {
  Mask {
    muse,
    loyalties,
    spirits: if muse.is_cheerful { extreme_spirits } else { -extreme_spirits },
  }
}

// Whether the news would tell the mask nothing. While it awaits the truth of a rumor, more talk
// either way is nothing new, and a fact either way is.
pub fn Mask.already_believes(self, news: News, plot: Plot) -> Bool {
  is_awaited = @rumors.has(news.outcome.matter)
  match news.source {
    :stage => plot.is_so(news.outcome) and not is_awaited
    :rumor(_) => plot.is_so(news.outcome) or is_awaited
  }
}

// A mask won't take the word of someone it wishes ill.
pub fn Mask.distrusts(self, news: News) -> Bool {
  news.source is :rumor(some(teller)) and @loyalties.wishes().has(:ill(teller))
}

// The wish with the most at stake, or none if the mask doesn't care. The first wins a tie.
fn Mask.keenest_wish(self, outcome: Outcome) -> Wish? {
  wish = try @loyalties.wishes().max_by(each_wish => each_wish.stake(outcome).abs())
  if wish.stake(outcome) == 0 { none } else { wish }
}

fn Mask.feeling(self, emotion: Emotion, outcome: Outcome, wish: Wish) -> Feeling {
  force = full_force(emotion, wish.stake(outcome), @muse.is_cheerful)
  times_felt = @times_felt.get((emotion, outcome.matter)) else 0
  Feeling { emotion, outcome, wish, force: worn(force, times_felt) }
}

fn Mask.anticipate(self, outcome: Outcome) -> Feeling? {
  wish = try @keenest_wish(outcome)
  @feeling(if wish.stake(outcome) > 0 { :hope } else { :fear }, outcome, wish)
}

// What it feels when a rumor proves false, and `outcome` is the truth.
fn Mask.reconsider(self, outcome: Outcome) -> Feeling? {
  awaited = try @suspense.get(outcome.matter)
  if awaited.outcome != outcome.opposite() { return none }
  @feeling(if awaited.emotion == :fear { :relief } else { :disappointment }, outcome, awaited.wish)
}

fn Mask.react(self, outcome: Outcome) -> Feeling? {
  wish = try @keenest_wish(outcome)
  @feeling(reaction(wish, wish.stake(outcome) > 0), outcome, wish)
}

fn Mask.appraise(self, news: News, plot: Plot) -> Feeling? {
  if news.source != :stage { return @anticipate(news.outcome) }
  if plot.is_so(news.outcome) { @reconsider(news.outcome) } else { @react(news.outcome) }
}

// Takes in the news, and returns what it feels. `plot` is how things stood before.
pub fn Mask.hear(edit self, news: News, plot: Plot) -> Feeling? {
  if @already_believes(news, plot) or @distrusts(news) { return none }

  felt = @appraise(news, plot)
  matter = news.outcome.matter
  if news.source == :stage {
    @rumors.swap_remove(matter)
    @suspense.swap_remove(matter)
  } else {
    @rumors.add(matter)
  }

  feeling = try felt
  @feelings.push(feeling)
  @spirits = moved(@spirits, feeling)
  @times_felt.increment((feeling.emotion, matter))
  if news.source != :stage { @suspense[matter] = feeling }
  feeling
}
