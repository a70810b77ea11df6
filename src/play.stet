// The play as a whole: one plot, and two masks that hear the same news of it.
import ./cast { Character }
import ./feelings { Feeling, face_of }
import ./mask { Mask, Muse }
import ./plot { Matter, News, Outcome, Plot }
import ./rules { ends, is_consistent, is_hardship_of, is_prospect_of }
import ./wishes { Deal }

pub type Response = felt(Feeling) | unmoved | already_believed | distrusted(teller: Character)

// One piece of news, and how each mask took it.
pub data Beat { news: News, comedy: Response, tragedy: Response }

pub fn Beat.response(self, muse: Muse) -> Response {
  match muse {
    :comedy => @comedy
    :tragedy => @tragedy
  }
}

pub type Reception =
  | old_news
  | impossible(dead: Character)
  | heard(List<Beat>)  // the news itself, and then whatever follows from it

pub type Play { pub readonly plot: Plot, pub readonly comedy: Mask, pub readonly tragedy: Mask }
  claim @comedy.is_in_step(@plot) and @tragedy.is_in_step(@plot)

pub fn Play.new(deal: Deal) -> Play {
  Play { plot: Plot(), comedy: Mask(:comedy, deal.comedy), tragedy: Mask(:tragedy, deal.tragedy) }
}

pub fn Play.mask(self, muse: Muse) -> read Mask {
  match muse {
    :comedy => @comedy
    :tragedy => @tragedy
  }
}

pub fn Play.are_faces_traded(self) -> Bool {
  face_of(@tragedy.spirits) == :laughing and face_of(@comedy.spirits) == :weeping
}

pub spec fn Play.awaits(self, matter: Matter) -> Bool {
  @comedy.rumors.has(matter) or @tragedy.rumors.has(matter)
}

// The rumors that either mask awaits the truth of, each as it was told.
pub fn Play.rumors(self) -> List<Outcome> {
  claim every rumor in result { @awaits(rumor.matter) and not @plot.is_so(rumor) }
  claim every matter: Matter {
    if @awaits(matter) {
      result.has(Outcome { matter, holds: not @plot.facts.has(matter) })
    }
  }

  awaited = @comedy.rumors.union(@tragedy.rumors)
  awaited.map(matter => Outcome { matter, holds: not @plot.facts.has(matter) })
}

pub fn Play.is_old_news(self, news: News) -> Bool {
  @comedy.already_believes(news, @plot) and @tragedy.already_believes(news, @plot)
}

// The dead can lose what they had, but they can't gain anything, suffer more, or recover.
pub spec fn Play.is_too_late_for(self, who: Character, outcome: Outcome) -> Bool {
  @plot.facts.has(:fate(:dead, who))
    and @plot.facts.has(outcome.matter) != outcome.holds
    and (is_hardship_of(outcome.matter, who)
      or (outcome.holds and is_prospect_of(outcome.matter, who)))
}

fn Play.dead_in_the_way(self, outcome: Outcome) -> Character? {
  claim if result is some(who) { @is_too_late_for(who, outcome) }
  claim every who: Character {
    if @is_too_late_for(who, outcome) { result is not none }
  }

  if @plot.is_so(outcome) or (not outcome.holds and outcome.matter.worth() > 0) { return none }
  Character.all.first_where(who => @plot.is_dead(who) and outcome.matter.needs_alive(who))
}

// The facts and rumors that can't be so once this matter is. A wedding ends other marriages, for
// example, and a death ends the talk of a wedding.
fn Play.ruled_out_by(self, matter: Matter) -> List<Matter> {
  claim every other: Matter {
    result.has(other)
      == (ends(matter.affirmed(), other, @plot) and (@plot.facts.has(other) or @awaits(other)))
  }

  var ruled_out = @plot.facts.keys().filter(fact => matter.excludes(fact))
  rumors = @rumors()
  for done, rumor in rumors {
    invariant every other: Matter {
      ruled_out.has(other)
        == (ends(matter.affirmed(), other, @plot)
          and (@plot.facts.has(other) or rumors[..done].has(other.affirmed())))
    }

    is_too_late =
      matter is :fate(:dead, who) and rumor.matter.needs_alive(who) and rumor.matter.worth() > 0
    if rumor.holds and (is_too_late or matter.excludes(rumor.matter)) {
      ruled_out.push(rumor.matter)
    }
  }

  ruled_out
}

// Whether the mask grieves over what ends this matter: either the news that it gave this response
// to, or a death that's told along with it, as in "Felix and Viola die".
fn grieves(
  mask: Mask,
  response: Response,
  cause: Outcome,
  alongside: [Outcome],
  ended: Matter,
) -> Bool {
  (response is :felt(feeling) and feeling.emotion is :pity | :sorrow)
    or (cause.misfortune() is some((victim, _)) and mask.loyalties.loves(victim))
    or alongside.any(
      other => other.misfortune() is some((who, :dead))
        and mask.loyalties.loves(who)
        and ended.needs_alive(who)
    )
}

fn respond(edit mask: Mask, news: News, plot: Plot, is_grieving: Bool) -> Response {
  proved require mask.is_in_step(plot)

  if mask.already_believes(news, plot) { return :already_believed }
  if mask.distrusts(news, plot) and news.source is :rumor(some(teller)) {
    return :distrusted(teller)
  }

  if mask.hear(news, plot, is_grieving) is some(feeling) { :felt(feeling) } else { :unmoved }
}

fn Play.announce(
  edit self,
  news: News,
  comedy_grieves: Bool = false,
  tragedy_grieves: Bool = false,
) -> Beat {
  claim every other: Matter { other == news.outcome.matter or @agrees_on(other, old self) }
  claim if news.source == :stage {
    @plot.is_so(news.outcome) and not @awaits(news.outcome.matter)
  }

  comedy = respond(edit @comedy, news, @plot, comedy_grieves)
  tragedy = respond(edit @tragedy, news, @plot, tragedy_grieves)
  if news.source == :stage { @plot.settle(news.outcome) }
  Beat { news, comedy, tragedy }
}

spec fn is_loved_ones_misfortune(outcome: Outcome, mask: Mask) -> Bool {
  outcome.holds
    and outcome.matter is :fate(fate, who)
    and fate is :dead | :jailed | :banished | :ruined | :sick | :wounded | :betrayed | :disgraced
    and (who == mask.loyalties.darling or who == mask.loyalties.friend)
}

spec fn is_pity_or_sorrow(response: Response) -> Bool {
  response is :felt(feeling) and feeling.emotion is :pity | :sorrow
}

// Whether the mask has felt nothing pleasant since then, and its face is no nearer to laughter.
spec fn is_uncheered(mask: Mask, before: Mask) -> Bool {
  mask.spirits <= before.spirits
    and mask.feelings.count(felt => felt.emotion.is_pleasant)
      == before.feelings.count(felt => felt.emotion.is_pleasant)
}

// Whether the matter stands as it did, both as a fact and as a rumor.
spec fn Play.agrees_on(self, matter: Matter, before: Play) -> Bool {
  @plot.facts.has(matter) == before.plot.facts.has(matter)
    and @comedy.rumors.has(matter) == before.comedy.rumors.has(matter)
    and @tragedy.rumors.has(matter) == before.tragedy.rumors.has(matter)
}

// `alongside` is all that the same clause tells.
pub fn Play.tell(edit self, news: News, alongside: [Outcome] = []) -> Reception {
  // News that both masks believe changes nothing, and no other news is taken for old.
  claim (result == :old_news) == (old self).is_old_news(news)
  claim if result is :old_news | :impossible(_) { identical(self, old self) }

  // Any other news is heard, unless it comes too late for someone who's dead.
  claim if result is :impossible(who) { @is_too_late_for(who, news.outcome) }
  claim every who: Character {
    if result is :heard(_) { not (old self).is_too_late_for(who, news.outcome) }
  }

  // A fact that's heard is so, and it ends just the facts and rumors that it rules out.
  claim if result is :heard(_) and news.source == :stage {
    @plot.is_so(news.outcome) and every other: Matter {
      other == news.outcome.matter
        or if ends(news.outcome, other, old @plot) {
          not @plot.facts.has(other) and not @awaits(other)
        } else {
          @agrees_on(other, old self)
        }
    }
  }

  claim if is_consistent(old @plot) { is_consistent(@plot) }

  // A rumor never changes what has really happened.
  claim if news.source != :stage { identical(@plot, old @plot) }

  // A fact that has been heard is believed, so to repeat it is old news.
  claim if result is :heard(_) and news.source == :stage { @is_old_news(news) }

  // So is a rumor, by each mask that trusts its teller.
  claim if result is :heard(_) and news.source != :stage {
    (@comedy.already_believes(news, @plot) or @comedy.distrusts(news, @plot))
      and (@tragedy.already_believes(news, @plot) or @tragedy.distrusts(news, @plot))
  }

  // A misfortune of someone that a mask loves never cheers it, and nor does anything that follows.
  claim if is_loved_ones_misfortune(news.outcome, @comedy) { is_uncheered(@comedy, old @comedy) }
  claim if is_loved_ones_misfortune(news.outcome, @tragedy) { is_uncheered(@tragedy, old @tragedy) }

  // Nor does anything that follows from a fact that brings it pity or sorrow.
  claim if result is :heard([first, ..]) {
    (if is_pity_or_sorrow(first.comedy) { is_uncheered(@comedy, old @comedy) })
      and (if is_pity_or_sorrow(first.tragedy) { is_uncheered(@tragedy, old @tragedy) })
  }

  if @is_old_news(news) { return :old_news }
  if @dead_in_the_way(news.outcome) is some(who) { return :impossible(who) }

  first = @announce(news)
  var beats: List<Beat> = [first]
  if news.source == :stage and news.outcome.holds {
    ruled_out = @ruled_out_by(news.outcome.matter)
    for done, matter in ruled_out {
      invariant @is_old_news(news)
      invariant every other: Matter {
        other == news.outcome.matter
          or if ruled_out[..done].has(other) {
            not @plot.facts.has(other) and not @awaits(other)
          } else {
            @agrees_on(other, old self)
          }
      }

      comedy_grieves = grieves(@comedy, first.comedy, news.outcome, alongside, matter)
      tragedy_grieves = grieves(@tragedy, first.tragedy, news.outcome, alongside, matter)
      ending = News { outcome: matter.denied(), source: :stage }
      beats.push(@announce(ending, comedy_grieves, tragedy_grieves))
    }
  }

  :heard(beats)
}
