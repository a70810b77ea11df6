// The play as a whole: one plot, and two masks that hear the same news of it.
import ./cast { Character }
import ./feelings { Feeling, face_of }
import ./mask { Mask, Muse }
import ./plot { Matter, News, Outcome, Plot }
import ./rules {
  is_knock_on, comes_of, has_wish, drops, ends, is_consistent, is_hardship_of,
  is_loved_ones_misfortune, is_mourned, is_prospect_of,
}
import ./wishes { Deal, Loyalties, Wish }

pub type Response =
  | felt(Feeling)
  | unmoved
  | dropped_suspicion  // with nothing to be sorry for
  | already_believed
  | distrusted(teller: Character)

// One piece of news, and how each mask took it.
pub data Beat { news: News, comedy: Response, tragedy: Response }

pub fn Beat.response(self, muse: Muse) -> Response {
  match muse {
    :comedy => @comedy
    :tragedy => @tragedy
  }
}

pub fn Beat.is_taken_in(self) -> Bool {
  [@comedy, @tragedy].any(response => response is :felt(_) | :unmoved | :dropped_suspicion)
}

pub type Reception =
  | old_news
  | impossible(dead: Character)
  | heard(List<Beat>)  // the news itself, and then whatever follows from it

pub type Play { pub readonly plot: Plot, pub readonly comedy: Mask, pub readonly tragedy: Mask }
  claim @comedy.is_in_step(@plot) and @tragedy.is_in_step(@plot)

pub fn Play.new(deal: Deal) -> Play {
  Play { plot: Plot(), comedy: Mask(:comedy, deal.comedy), tragedy: Mask(:tragedy, deal.tragedy) }
}

pub fn Play.mask(self, muse: Muse) -> read Mask {
  match muse {
    :comedy => @comedy
    :tragedy => @tragedy
  }
}

pub fn Play.are_faces_traded(self) -> Bool {
  face_of(@tragedy.spirits) == :laughing and face_of(@comedy.spirits) == :weeping
}

pub spec fn Play.awaits(self, matter: Matter) -> Bool {
  @comedy.rumors.has(matter) or @tragedy.rumors.has(matter)
}

// Whether each mask that awaits the truth of this matter already did so then.
pub spec fn Play.doubts_no_more(self, matter: Matter, before: Play) -> Bool {
  (before.comedy.rumors.has(matter) or not @comedy.rumors.has(matter))
    and (before.tragedy.rumors.has(matter) or not @tragedy.rumors.has(matter))
}

// Whether neither mask awaits, hopes or fears any change in the troubles of the dead.
pub spec fn Play.lets_the_dead_rest(self) -> Bool {
  every who: Character {
    every matter: Matter {
      if @plot.facts.has(:fate(:dead, who)) and is_hardship_of(matter, who) {
        not @awaits(matter)
          and not @comedy.suspense.has(matter)
          and not @tragedy.suspense.has(matter)
      }
    }
  }
}

// The rumors that either mask awaits the truth of, each as it was told.
pub fn Play.rumors(self) -> List<Outcome> {
  claim every rumor in result { @awaits(rumor.matter) and not @plot.is_so(rumor) }
  claim every matter: Matter {
    if @awaits(matter) {
      result.has(Outcome { matter, holds: not @plot.facts.has(matter) })
    }
  }

  awaited = @comedy.rumors.union(@tragedy.rumors)
  awaited.map(matter => Outcome { matter, holds: not @plot.facts.has(matter) })
}

pub fn Play.is_old_news(self, news: News) -> Bool {
  @comedy.already_believes(news, @plot) and @tragedy.already_believes(news, @plot)
}

// The dead can lose what they had, but they can't gain anything, suffer more, or recover.
pub spec fn Play.is_too_late_for(self, who: Character, outcome: Outcome) -> Bool {
  @plot.facts.has(:fate(:dead, who))
    and @plot.facts.has(outcome.matter) != outcome.holds
    and (is_hardship_of(outcome.matter, who)
      or (outcome.holds and is_prospect_of(outcome.matter, who)))
}

fn Play.dead_in_the_way(self, outcome: Outcome) -> Character? {
  claim if result is some(who) { @is_too_late_for(who, outcome) }
  claim every who: Character {
    if @is_too_late_for(who, outcome) { result is not none }
  }

  if @plot.is_so(outcome) or (not outcome.holds and outcome.matter.worth() > 0) { return none }
  Character.all.first_where(who => @plot.is_dead(who) and outcome.matter.needs_alive(who))
}

// The facts and rumors that can't be so once this matter is. A wedding ends other marriages, for
// example, and a death ends the talk of a wedding.
fn Play.ruled_out_by(self, matter: Matter) -> List<Matter> {
  claim every other: Matter {
    result.has(other)
      == (ends(matter.affirmed(), other, @plot) and (@plot.facts.has(other) or @awaits(other)))
  }

  var ruled_out = @plot.facts.keys().filter(fact => matter.excludes(fact))
  rumors = @rumors()
  for done, rumor in rumors {
    invariant every other: Matter {
      ruled_out.has(other)
        == (ends(matter.affirmed(), other, @plot)
          and (@plot.facts.has(other) or rumors[..done].has(other.affirmed())))
    }

    is_too_late =
      matter is :fate(:dead, who) and rumor.matter.needs_alive(who) and rumor.matter.worth() > 0
    if rumor.holds and (is_too_late or matter.excludes(rumor.matter)) {
      ruled_out.push(rumor.matter)
    }
  }

  ruled_out
}

// Whether the mask grieves over what ends this matter: either the news that it gave this response
// to, or a death that's told along with it, as in "Felix and Viola die".
fn grieves(
  mask: Mask,
  response: Response,
  cause: Outcome,
  alongside: [Outcome],
  ended: Matter,
) -> Bool {
  claim result
    == (is_pity_or_sorrow(response) or is_mourned(ended, cause, alongside, mask.loyalties))

  (response is :felt(feeling) and feeling.emotion is :pity | :sorrow)
    or (cause.misfortune() is some((victim, _)) and mask.loyalties.loves(victim))
    or alongside.any(
      other => other.misfortune() is some((who, :dead))
        and mask.loyalties.loves(who)
        and ended.needs_alive(who)
    )
}

fn respond(edit mask: Mask, news: News, plot: Plot, is_grieving: Bool) -> Response {
  proved require mask.is_in_step(plot)

  if mask.already_believes(news, plot) { return :already_believed }
  if mask.distrusts(news, plot) and news.source is :rumor(some(teller)) {
    return :distrusted(teller)
  }

  was_suspicious = mask.suspicions.has(news.outcome.matter)
  if mask.hear(news, plot, is_grieving) is some(feeling) { return :felt(feeling) }
  if was_suspicious { :dropped_suspicion } else { :unmoved }
}

fn Play.announce(
  edit self,
  news: News,
  comedy_grieves: Bool = false,
  tragedy_grieves: Bool = false,
) -> Beat {
  claim result.news == news
  claim comedy_grieves or tragedy_grieves or (old self).feels_news(result)
  claim every muse: Muse { @has_felt_only(muse, news, [], old self) }
  claim every other: Matter { other == news.outcome.matter or @agrees_on(other, old self) }
  claim if news.source == :stage {
    @plot.is_so(news.outcome) and not @awaits(news.outcome.matter)
  }

  claim if news.source != :stage { identical(@plot, old @plot) }

  comedy = respond(edit @comedy, news, @plot, comedy_grieves)
  tragedy = respond(edit @tragedy, news, @plot, tragedy_grieves)
  if news.source == :stage { @plot.settle(news.outcome) }
  Beat { news, comedy, tragedy }
}

// Whether the matter stands as it did, as a fact, as a rumor, and as a hope, a fear or a suspicion.
spec fn Play.agrees_on(self, matter: Matter, before: Play) -> Bool {
  @plot.facts.has(matter) == before.plot.facts.has(matter)
    and @comedy.rumors.has(matter) == before.comedy.rumors.has(matter)
    and @tragedy.rumors.has(matter) == before.tragedy.rumors.has(matter)
    and @comedy.suspense.get(matter) == before.comedy.suspense.get(matter)
    and @tragedy.suspense.get(matter) == before.tragedy.suspense.get(matter)
    and @comedy.suspicions.has(matter) == before.comedy.suspicions.has(matter)
    and @tragedy.suspicions.has(matter) == before.tragedy.suspicions.has(matter)
}

spec fn is_pity_or_sorrow(response: Response) -> Bool {
  response is :felt(feeling) and feeling.emotion is :pity | :sorrow
}

// Whether the mask has felt nothing pleasant since then, and its face is no nearer to laughter.
spec fn is_uncheered(mask: Mask, before: Mask) -> Bool {
  mask.spirits <= before.spirits
    and mask.feelings.count(felt => felt.emotion.is_pleasant)
      == before.feelings.count(felt => felt.emotion.is_pleasant)
}

// A mask has two causes to grieve over what the first beat ends: the pity or sorrow that it felt at
// that beat, and a loved one's misfortune.
spec fn has_cause_to_grieve(
  muse: Muse,
  loyalties: Loyalties,
  ended: Matter,
  first: Beat,
  alongside: [Outcome],
) -> Bool {
  opaque
  is_pity_or_sorrow(first.response(muse))
    or is_mourned(ended, first.news.outcome, alongside, loyalties)
}

// Whether the mask should feel something when this matter is shown not to be so: it's a fact that
// touches the wish, or a rumor that it hoped or feared was true. Grief never spares it the loss of
// a hope.
spec fn is_stirred(mask: Mask, wish: Wish, ended: Matter, plot: Plot, is_grieving: Bool) -> Bool {
  mask.holds(wish, plot)
    and if plot.facts.has(ended) {
      wish.stake(ended.denied()) != 0 and not is_grieving
    } else {
      mask.suspense.get(ended) is some(awaited)
        and awaited.wish == wish
        and (awaited.emotion == :hope or not is_grieving)
    }
}

spec fn is_felt_in(beats: [Beat], muse: Muse, outcome: Outcome) -> Bool {
  any beat in beats {
    beat.response(muse) is :felt(feeling) and feeling.outcome == outcome
  }
}

// Whether all that the mask has felt since then comes of this news, and of a wish that it had.
pub spec fn Play.has_felt_only(
  self,
  muse: Muse,
  news: News,
  alongside: [Outcome],
  before: Play,
) -> Bool {
  was = before.mask(muse)
  now = @mask(muse)
  now.continues(was) and every at in was.feelings.size..now.feelings.size {
    comes_of(now.feelings[at], news.outcome, news.source == :stage, alongside, was.loyalties)
      and has_wish(was.loyalties, now.feelings[at].wish, before.plot, was.suspicions)
  }
}

// Whether the mask suspects nobody new since then, except as this news accuses them.
pub spec fn Play.suspects_only(self, muse: Muse, news: News, before: Play) -> Bool {
  every blame in @mask(muse).suspicions {
    before.mask(muse).suspicions.has(blame)
      or (blame == news.outcome.matter and news.accusation() is not none)
  }
}

// Shows that a matter isn't so, since the news of the first beat has ruled it out.
fn Play.end(edit self, ended: Matter, first: Beat, alongside: [Outcome]) -> Beat {
  proved require first.news.source == :stage and is_knock_on(ended.denied(), first.news.outcome)
  claim every other: Matter { other == ended or @agrees_on(other, old self) }
  claim not @plot.facts.has(ended) and not @awaits(ended)
  claim every muse: Muse { @has_felt_only(muse, first.news, alongside, old self) }
  claim every muse: Muse {
    mask = (old self).mask(muse)
    is_grieving = has_cause_to_grieve(muse, mask.loyalties, ended, first, alongside)
    every wish: Wish {
      if is_stirred(mask, wish, ended, old @plot, is_grieving) {
        result.response(muse) is :felt(feeling) and feeling.outcome == ended.denied()
      }
    }
  }

  claim every muse: Muse {
    if has_cause_to_grieve(muse, @mask(muse).loyalties, ended, first, alongside) {
      is_uncheered(@mask(muse), (old self).mask(muse))
    }
  }

  comedy_grieves = grieves(@comedy, first.comedy, first.news.outcome, alongside, ended)
  tragedy_grieves = grieves(@tragedy, first.tragedy, first.news.outcome, alongside, ended)
  @announce(News { outcome: ended.denied(), source: :stage }, comedy_grieves, tragedy_grieves)
}

// Whether just the facts and rumors that this fact rules out or drops are gone, leaving its own
// matter aside.
spec fn Play.has_ended(self, fact: Outcome, before: Play) -> Bool {
  every other: Matter {
    other == fact.matter
      or if ends(fact, other, before.plot) {
        not @plot.facts.has(other) and not @awaits(other)
      } else if drops(fact, other) {
        @plot.facts.has(other) == before.plot.facts.has(other) and not @awaits(other)
      } else {
        @agrees_on(other, before)
      }
  }
}

proof fn stays_consistent(before: Play, after: Play, fact: Outcome) {
  claim if is_consistent(before.plot) and after.plot.is_so(fact) and after.has_ended(fact, before) {
    is_consistent(after.plot)
  }
}

// Whether the mask feels, in these beats, the end of this matter if it has any reason to.
spec fn Play.feels_end(
  self,
  muse: Muse,
  ended: Matter,
  first: Beat,
  alongside: [Outcome],
  beats: [Beat],
) -> Bool {
  mask = @mask(muse)
  is_grieving = has_cause_to_grieve(muse, mask.loyalties, ended, first, alongside)
  every wish: Wish {
    if is_stirred(mask, wish, ended, @plot, is_grieving) { is_felt_in(beats, muse, ended.denied()) }
  }
}

// Returns the first beat, which has shown a fact, and then one for each thing that the fact ends.
fn Play.follow(edit self, first: Beat, alongside: [Outcome]) -> List<Beat> {
  proved require first.news.source == :stage and first.news.outcome.holds
  claim result.first() == first
  claim if first.news.outcome.matter is :wrong(_, _) { identical(self, old self) }
  claim every muse: Muse { @has_felt_only(muse, first.news, alongside, old self) }
  claim @has_ended(first.news.outcome, old self)
  claim @agrees_on(first.news.outcome.matter, old self)
  claim every muse: Muse {
    every ended: Matter {
      if ends(first.news.outcome, ended, old @plot) {
        (old self).feels_end(muse, ended, first, alongside, result)
      }
    }
  }

  claim every muse: Muse {
    if is_pity_or_sorrow(first.response(muse))
        or is_loved_ones_misfortune(first.news.outcome, @mask(muse).loyalties) {
      is_uncheered(@mask(muse), (old self).mask(muse))
    }
  }

  var beats: List<Beat> = [first]
  ruled_out = @ruled_out_by(first.news.outcome.matter)
  for done, ended in ruled_out {
    invariant every muse: Muse { @has_felt_only(muse, first.news, alongside, old self) }
    invariant every other: Matter {
      if ruled_out[..done].has(other) {
        not @plot.facts.has(other) and not @awaits(other)
      } else {
        @agrees_on(other, old self)
      }
    }

    invariant every muse: Muse {
      every other in ruled_out[..done] {
        (old self).feels_end(muse, other, first, alongside, beats)
      }
    }

    prove every muse: Muse {
      every wish: Wish {
        @mask(muse).holds(wish, @plot) == (old self).mask(muse).holds(wish, old @plot)
      }
    }

    beats.push(@end(ended, first, alongside))
  }

  if first.news.outcome.matter is :fate(:dead, who) {
    @comedy.forget_troubles(who)
    @tragedy.forget_troubles(who)
  }

  beats
}

// Whether the mask should feel something at the news, for this wish: it's a change that the mask
// takes in and that touches the wish, or a fact that denies what it hoped or feared.
spec fn is_touched(mask: Mask, wish: Wish, news: News, plot: Plot) -> Bool {
  has_wish(mask.loyalties, wish, plot, mask.suspicions)
    and if plot.is_so(news.outcome) {
      news.source == :stage and mask.suspense.get(news.outcome.matter)?.wish == wish
    } else {
      wish.stake(news.outcome) != 0
        and not mask.already_believes(news, plot)
        and not mask.distrusts(news, plot)
    }
}

spec fn Play.feels_news(self, beat: Beat) -> Bool {
  every muse: Muse {
    every wish: Wish {
      if is_touched(@mask(muse), wish, beat.news, @plot) { beat.response(muse) is :felt(_) }
    }
  }
}

// Clears a suspect, since the deed has been shown to be another's. That's no relief to a mask that
// loves the victim.
pub fn Play.clear(edit self, suspect: Character, victim: Character) -> Beat {
  proved require not @plot.facts.has(:wrong(suspect, victim))
  claim result.news == News { outcome: Matter.wrong(suspect, victim).denied(), source: :stage }
  claim identical(@plot, old @plot) and not @awaits(:wrong(suspect, victim))
  claim every other: Matter {
    other == :wrong(suspect, victim) or @agrees_on(other, old self)
  }

  claim every muse: Muse {
    @has_felt_only(muse, result.news, [], old self) and @suspects_only(muse, result.news, old self)
  }

  claim every muse: Muse {
    if @mask(muse).loyalties.loves(victim) { @mask(muse).is_joyless_since((old self).mask(muse)) }
  }

  innocence = Matter.wrong(suspect, victim).denied()
  @announce(
    News { outcome: innocence, source: :stage },
    @comedy.loyalties.loves(victim),
    @tragedy.loyalties.loves(victim),
  )
}

// `alongside` is all that the same clause tells.
pub fn Play.tell(edit self, news: News, alongside: [Outcome] = []) -> Reception {
  // News that both masks believe changes nothing, and no other news is taken for old.
  claim (result == :old_news) == (old self).is_old_news(news)
  claim if result is :old_news | :impossible(_) { identical(self, old self) }

  // Any other news is heard, unless it comes too late for someone who's dead.
  claim if result is :impossible(who) { @is_too_late_for(who, news.outcome) }
  claim every who: Character {
    if result is :heard(_) { not (old self).is_too_late_for(who, news.outcome) }
  }

  // A fact that's heard is so, and it ends just the facts and rumors that it rules out or drops.
  claim if result is :heard(_) and news.source == :stage {
    @plot.is_so(news.outcome) and @has_ended(news.outcome, old self)
  }

  claim if is_consistent(old @plot) { is_consistent(@plot) } by {
    stays_consistent(old self, self, news.outcome)
  }

  claim if (old self).lets_the_dead_rest() { @lets_the_dead_rest() }

  // A rumor never changes what has really happened.
  claim if news.source != :stage { identical(@plot, old @plot) }

  // Nothing is put in doubt but by a rumor against it.
  claim every matter: Matter {
    @doubts_no_more(matter, old self)
      or (matter == news.outcome.matter and news.source != :stage and not @plot.is_so(news.outcome))
  }

  claim every muse: Muse { @suspects_only(muse, news, old self) }

  // A fact that has been heard is believed, so to repeat it is old news.
  claim if result is :heard(_) and news.source == :stage { @is_old_news(news) }

  // So is a rumor, by each mask that trusts its teller.
  claim if result is :heard(_) and news.source != :stage {
    (@comedy.already_believes(news, @plot) or @comedy.distrusts(news, @plot))
      and (@tragedy.already_believes(news, @plot) or @tragedy.distrusts(news, @plot))
  }

  // Each feeling comes of this news or of what it ends, and of a wish that the mask had.
  claim every muse: Muse { @has_felt_only(muse, news, alongside, old self) }

  // A misfortune of someone that a mask loves never cheers it, and nor does anything that follows.
  claim if is_loved_ones_misfortune(news.outcome, @comedy.loyalties) {
    is_uncheered(@comedy, old @comedy)
  }

  claim if is_loved_ones_misfortune(news.outcome, @tragedy.loyalties) {
    is_uncheered(@tragedy, old @tragedy)
  }

  // Nor does anything that follows from a fact that brings it pity or sorrow.
  claim if result is :heard([first, ..]) {
    (if is_pity_or_sorrow(first.comedy) { is_uncheered(@comedy, old @comedy) })
      and (if is_pity_or_sorrow(first.tragedy) { is_uncheered(@tragedy, old @tragedy) })
  }

  // Grief never dulls it to the news itself.
  claim if result is :heard([first, ..]) { (old self).feels_news(first) }

  // A mask grieves only with cause. Without one, it feels the end of all that it cares about.
  claim if result is :heard(beats) and news.source == :stage {
    beats.first() is some(first) and first.news == news and every muse: Muse {
      every ended: Matter {
        if ends(news.outcome, ended, old @plot) {
          (old self).feels_end(muse, ended, first, alongside, beats)
        }
      }
    }
  }

  if @is_old_news(news) { return :old_news }
  if @dead_in_the_way(news.outcome) is some(who) { return :impossible(who) }

  first = @announce(news)
  prove every muse: Muse { @has_felt_only(muse, news, alongside, old self) }
  if news.source != :stage or not news.outcome.holds { return :heard([first]) }

  prove every muse: Muse {
    every wish: Wish {
      news.outcome.matter is :wrong(_, _)
        or @mask(muse).holds(wish, @plot) == (old self).mask(muse).holds(wish, old @plot)
    }
  }

  :heard(@follow(first, alongside))
}
