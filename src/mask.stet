// One mask's mind: what it makes of each piece of news, and all that it has felt.
import ./cast { Character }
import ./feelings {
  Emotion, Feeling, Force, Regret, Spirits, extreme_spirits, full_force, max_spirits, moved,
  reaction, worn,
}
import ./plot { Fate, Matter, News, Outcome, Plot }
import ./rules { has_wish, is_hardship_of, wrongs_loved_one }
import ./wishes { Loyalties, Stake, Wish }

pub table Muse | title: Str | is_cheerful: Bool {
  comedy       | "Comedy"   | true
  tragedy      | "Tragedy"  | false
}

pub type Mask {
  pub readonly muse: Muse,
  pub readonly loyalties: Loyalties,
  pub readonly spirits: Spirits,
  pub readonly feelings: List<Feeling> = [],            // oldest first
  pub readonly rumors: Set<Matter> = Set(),             // what it has heard will change, and awaits
  pub readonly suspense: Map<Matter, Feeling> = Map(),  // the hopes and fears that those stirred
  pub readonly suspicions: Set<Matter> = Set(),         // the accusations that stirred suspicion
  // the latest misfortune that it gloated over, until it repents
  mocked: Map<Character, Fate> = Map(),
  times_felt: Map<(Emotion, Matter), Int> = Map(),
}
  // Relief comes only after a fear, and disappointment only after a hope.
  claim every at, feeling in @feelings {
    if feeling.emotion is :relief | :disappointment {
      any earlier in @feelings[..at] { answers(feeling, earlier) }
    }
  }

  // Its face is where its feelings have taken it, so nothing else ever moves it.
  claim @spirits == spirits_after(@feelings, @muse)

  claim every _, awaited in @suspense {
    @feelings.has(awaited) and awaited.emotion is :hope | :fear and suits_its_wish(awaited)
  }
  claim every matter, _ in @suspense { @rumors.has(matter) }

  // It suspects only on a rumor that it still awaits, and never hopes that its own were wronged.
  claim every matter in @suspicions {
    wrongs_loved_one(matter, @loyalties) and @rumors.has(matter) and not @suspense.has(matter)
  }
  claim every _, awaited in @suspense {
    if wrongs_loved_one(awaited.outcome.matter, @loyalties) {
      (awaited.emotion == :fear) == awaited.outcome.holds
    }
  }

  claim every victim, fate in @mocked {
    not @loyalties.loves(victim) and fate.worth < 0 and any felt in @feelings {
      felt.emotion == :gloating and felt.outcome == Matter.fate(fate, victim).affirmed()
    }
  }

// Comedy begins laughing and Tragedy weeping. Each feeling moves the face its own way by its force,
// as far as the scale goes.
spec fn spirits_after(feelings: [Feeling], muse: Muse) -> Int {
  claim -15 <= result <= 15

  latest = feelings.last() else return if muse == :comedy { 10 } else { -10 }
  before = spirits_after(feelings[..feelings.size - 1], muse)
  if latest.emotion is :joy | :gladness | :gloating | :hope | :relief {
    min(before + latest.force, 15)
  } else {
    max(before - latest.force, -15)
  }
}

// Whether the mask has felt nothing pleasant since then.
pub spec fn Mask.is_joyless_since(self, before: Mask) -> Bool {
  @continues(before)
    and every at in before.feelings.size..@feelings.size { not @feelings[at].emotion.is_pleasant }
}

pub proof fn only_pleasure_lifts(before: Mask, after: Mask) {
  claim if after.is_joyless_since(before) { after.spirits <= before.spirits }
}

// Whether the later feeling is relief from the earlier fear, or the disappointment of the earlier
// hope: the same wish, and the same matter turning out the other way.
spec fn answers(later: Feeling, earlier: Feeling) -> Bool {
  is_pair = (later.emotion == :relief and earlier.emotion == :fear)
    or (later.emotion == :disappointment and earlier.emotion == :hope)
  is_pair
    and later.wish == earlier.wish
    and later.outcome.matter == earlier.outcome.matter
    and later.outcome.holds != earlier.outcome.holds
}

// A pleasant feeling is of an outcome that serves its wish, and any other of one that thwarts it.
spec fn suits_its_wish(feeling: Feeling) -> Bool {
  stake = feeling.wish.awaited_stake(feeling.outcome)
  if feeling.emotion.is_pleasant { stake > 0 } else { stake < 0 }
}

// Whether the mask has followed the plot: it still wishes ill to everyone it has gloated over and
// not repented of, and what it hopes, fears or suspects hasn't happened.
pub spec fn Mask.is_in_step(self, plot: Plot) -> Bool {
  (every victim, _ in @mocked { @wishes_ill(victim, plot) })
    and (every matter in @suspicions { not plot.facts.has(matter) })
    and every matter, awaited in @suspense {
      awaited.outcome.matter == matter and not plot.is_so(awaited.outcome)
    }
}

// Whether the outcome takes back the only wrong to the mask's loved ones that this character has
// done, or that it suspects them of.
spec fn Mask.acquits(self, outcome: Outcome, who: Character, plot: Plot) -> Bool {
  :wrong(culprit, wronged) = outcome.matter else return false
  other = Matter.wrong(
    who,
    if wronged == @loyalties.darling { @loyalties.friend } else { @loyalties.darling },
  )
  not outcome.holds
    and culprit == who
    and @loyalties.loves(wronged)
    and (plot.facts.has(outcome.matter) or @suspicions.has(outcome.matter))
    and not (plot.facts.has(other) or @suspicions.has(other))
}

spec fn holds_after(matter: Matter, news: News, plot: Plot) -> Bool {
  if news.source == :stage and matter == news.outcome.matter {
    news.outcome.holds
  } else {
    plot.facts.has(matter)
  }
}

spec fn Mask.blames_after(self, blame: Matter, news: News, plot: Plot) -> Bool {
  holds_after(blame, news, plot) or @suspicions.has(blame)
}

// Whether the mask will be in step once the plot has taken any turn that the news shows.
pub spec fn Mask.is_ready_for(self, news: News, plot: Plot) -> Bool {
  (every victim, _ in @mocked {
    victim == @loyalties.foe
      or @blames_after(:wrong(victim, @loyalties.darling), news, plot)
      or @blames_after(:wrong(victim, @loyalties.friend), news, plot)
  })
    and (every matter in @suspicions { not holds_after(matter, news, plot) })
    and every matter, awaited in @suspense {
      awaited.outcome.matter == matter and holds_after(matter, news, plot) != awaited.outcome.holds
    }
}

// Whether the reason is one for sparing the victim: they're innocent of a wrong to someone that the
// mask loves, or such a person loves them or is married to them.
spec fn speaks_for(reason: Outcome, victim: Character, loyalties: Loyalties) -> Bool {
  match reason.matter {
    :wrong(culprit, wronged) => not reason.holds and culprit == victim and loyalties.loves(wronged)
    :love(lover, beloved) => reason.holds and beloved == victim and loyalties.loves(lover)
    :marriage(pair) => reason.holds
      and ((pair.first == victim and loyalties.loves(pair.second))
        or (pair.second == victim and loyalties.loves(pair.first)))
    :fate(_, _) => false
  }
}

// Remorse is for a misfortune that it wished on someone. Either it gloated over that and the
// outcome speaks for them, or the outcome is that misfortune and a fact already spoke for them.
spec fn Mask.has_cause_to_regret(self, regret: Regret, outcome: Outcome, plot: Plot) -> Bool {
  regret.fate.worth < 0
    and @wishes_ill(regret.victim, plot)
    and speaks_for(regret.reason, regret.victim, @loyalties)
    and if regret.reason == outcome {
      @mocked.get(regret.victim) == regret.fate
    } else {
      outcome == Matter.fate(regret.fate, regret.victim).affirmed() and plot.is_so(regret.reason)
    }
}

// Whether this new fact shows that its spite has cost someone it loves.
spec fn Mask.hurts_loved_one(self, fact: Outcome, plot: Plot) -> Bool {
  is_learned = any victim, fate in @mocked {
    plot.facts.has(:fate(fate, victim)) and speaks_for(fact, victim, @loyalties)
  }

  is_known = fact.matter is :fate(fate, victim)
    and fate.worth < 0
    and @wishes_ill(victim, plot)
    and any bond in plot.facts { speaks_for(bond.affirmed(), victim, @loyalties) }
  is_learned or is_known
}

// Whether it has felt just what it had before, and perhaps more since.
pub spec fn Mask.continues(self, before: Mask) -> Bool {
  @muse == before.muse
    and @loyalties == before.loyalties
    and before.feelings.is_prefix_of(@feelings)
}

pub fn Mask.new(muse: Muse, loyalties: Loyalties) -> Mask {
  Mask {
    muse,
    loyalties,
    spirits: if muse.is_cheerful { extreme_spirits } else { -extreme_spirits },
  }
}

pub fn Mask.holds(self, wish: Wish, plot: Plot) -> Bool {
  @loyalties.holds(wish, plot, @suspicions)
}

fn Mask.wishes_ill(self, who: Character, plot: Plot) -> Bool {
  @loyalties.wishes_ill(who, plot, @suspicions)
}

// Whether the news would tell the mask nothing. While it awaits the truth of a rumor, more talk
// either way is nothing new, and a fact either way is.
pub fn Mask.already_believes(self, news: News, plot: Plot) -> Bool {
  is_awaited = @rumors.has(news.outcome.matter)
  match news.source {
    :stage => plot.is_so(news.outcome) and not is_awaited
    :rumor(_) => plot.is_so(news.outcome) or is_awaited
  }
}

// A mask won't take the word of someone it wishes ill.
pub fn Mask.distrusts(self, news: News, plot: Plot) -> Bool {
  news.source is :rumor(some(teller)) and @wishes_ill(teller, plot)
}

fn Mask.force(self, emotion: Emotion, matter: Matter, stake: Stake) -> Force {
  times_felt = @times_felt.get((emotion, matter)) else 0
  worn(full_force(emotion, stake, @muse.is_cheerful), times_felt)
}

fn Mask.feeling(self, emotion: Emotion, outcome: Outcome, wish: Wish) -> Feeling {
  stake = if emotion == :suspicion { Fate.jailed.worth } else { wish.awaited_stake(outcome) }
  Feeling { emotion, outcome, wish, force: @force(emotion, outcome.matter, stake) }
}

fn Mask.remorse(self, outcome: Outcome, regret: Regret) -> Feeling {
  force = @force(:remorse, outcome.matter, regret.fate.worth)
  Feeling { emotion: :remorse, outcome, wish: :ill(regret.victim), force, regret }
}

fn Mask.anticipate(self, outcome: Outcome, plot: Plot) -> Feeling? {
  wish = try @loyalties.keenest_wish(outcome, plot, @suspicions)
  @feeling(if wish.stake(outcome) > 0 { :hope } else { :fear }, outcome, wish)
}

fn Mask.weigh_accusation(self, suspect: Character, victim: Character, plot: Plot) -> Feeling? {
  guilt = Matter.wrong(suspect, victim).affirmed()
  if @loyalties.loves(suspect) { return @feeling(:fear, guilt, :well(suspect)) }
  if @loyalties.loves(victim) { return @feeling(:suspicion, guilt, :well(victim)) }
  if @wishes_ill(suspect, plot) { @feeling(:hope, guilt, :ill(suspect)) } else { none }
}

// What it feels for a suspect whose guilt it hoped or feared, when that's shown.
fn Mask.see_convicted(self, outcome: Outcome, plot: Plot) -> Feeling? {
  wish = (try @suspense.get(outcome.matter)).wish
  if not (outcome.holds and wish.is_about_culprit(outcome.matter) and @holds(wish, plot)) {
    return none
  }

  @feeling(reaction(wish, wish.awaited_stake(outcome) > 0), outcome, wish)
}

// What it feels when a rumor proves false, and `outcome` is the truth. If a grudge has lifted since
// the rumor came, it no longer cares.
fn Mask.reconsider(self, outcome: Outcome, plot: Plot) -> Feeling? {
  awaited = try @suspense.get(outcome.matter)
  if awaited.outcome != outcome.opposite() or not @holds(awaited.wish, plot) { return none }

  @feeling(if awaited.emotion == :fear { :relief } else { :disappointment }, outcome, awaited.wish)
}

// Whether the matter is that someone the mask loves is in love with this character, or married to
// them.
fn Mask.is_bond(self, matter: Matter, who: Character) -> Bool {
  match matter {
    :love(lover, beloved) => beloved == who and @loyalties.loves(lover)
    :marriage(pair) =>
      pair.has(who) and (pair.has(@loyalties.darling) or pair.has(@loyalties.friend))
    :fate(_, _) | :wrong(_, _) => false
  }
}

// Whether the outcome clears this character of the last thing that the mask blames them for.
fn Mask.is_acquittal(self, outcome: Outcome, who: Character, plot: Plot) -> Bool {
  claim result == @acquits(outcome, who, plot)

  if outcome.holds or outcome.matter is not :wrong(_, _) { return false }
  var afterward = copy plot
  afterward.settle(outcome)
  remaining = @suspicions.filter(matter => matter != outcome.matter)
  @loyalties.blames(who, plot, @suspicions) and not @loyalties.blames(who, afterward, remaining)
}

// Finds a misfortune that it once gloated over, and that the outcome puts in a new light.
fn Mask.second_thoughts(self, outcome: Outcome, plot: Plot) -> Regret? {
  claim if result is some(regret) and @is_in_step(plot) {
    @has_cause_to_regret(regret, outcome, plot)
  }

  claim every victim, fate in @mocked {
    is_dear = outcome.holds and speaks_for(outcome, victim, @loyalties)
    (if @acquits(outcome, victim, plot) { result?.victim == victim })
      and (if is_dear and plot.facts.has(:fate(fate, victim)) { result is not none })
  }

  for victim, fate in @mocked {
    is_suffering = plot.facts.has(:fate(fate, victim))
    is_newly_dear = outcome.holds and @is_bond(outcome.matter, victim)
    if (is_suffering and is_newly_dear) or @is_acquittal(outcome, victim, plot) {
      return Regret { victim, fate, reason: outcome }
    }
  }

  none
}

// A foe's misfortune is no pleasure if someone that the mask loves will grieve over it.
fn Mask.scruple(self, outcome: Outcome, plot: Plot) -> Regret? {
  claim if result is some(regret) { @has_cause_to_regret(regret, outcome, plot) }
  claim if outcome.misfortune() is some((victim, _)) and @wishes_ill(victim, plot) {
    every bond in plot.facts {
      if speaks_for(bond.affirmed(), victim, @loyalties) { result is not none }
    }
  }

  (victim, fate) = try outcome.misfortune()
  if not @wishes_ill(victim, plot) { return none }
  for matter in plot.facts {
    if @is_bond(matter, victim) { return Regret { victim, fate, reason: matter.affirmed() } }
  }

  none
}

fn Mask.react(self, outcome: Outcome, plot: Plot) -> Feeling? {
  regret = @second_thoughts(outcome, plot) else @scruple(outcome, plot)
  if regret is some(found) { return @remorse(outcome, found) }

  wish = try @loyalties.keenest_wish(outcome, plot, @suspicions)
  is_wrong = outcome.holds and outcome.matter is :wrong(_, _)
  @feeling(if is_wrong { :anger } else { reaction(wish, wish.stake(outcome) > 0) }, outcome, wish)
}

fn Mask.appraise(self, news: News, plot: Plot) -> Feeling? {
  outcome = news.outcome
  if news.accusation() is some((suspect, victim)) {
    return @weigh_accusation(suspect, victim, plot)
  }

  if news.source != :stage { return @anticipate(outcome, plot) }
  if not plot.is_so(outcome) {
    return @see_convicted(outcome, plot) else @react(outcome, plot)
  }

  if not @suspicions.has(outcome.matter) { return @reconsider(outcome, plot) }
  @remorse(outcome, try @second_thoughts(outcome, plot))
}

// Stops awaiting any news of this character's troubles, and feels nothing about it.
pub fn Mask.forget_troubles(edit self, who: Character) {
  claim identical(self, Mask { ..old self, rumors: @rumors, suspense: @suspense })
  claim every matter: Matter {
    if is_hardship_of(matter, who) {
      not @rumors.has(matter) and not @suspense.has(matter)
    } else {
      @rumors.has(matter) == (old @rumors).has(matter)
        and @suspense.get(matter) == (old @suspense).get(matter)
    }
  }

  @suspense.retain((matter, _) => not matter.is_trouble_of(who))
  @rumors.retain(matter => not matter.is_trouble_of(who))
}

// Takes in the news, and returns what it feels. `plot` is how things stood before. While it's
// grieving over what brought the news about, it takes the news in without any pleasure.
pub fn Mask.hear(edit self, news: News, plot: Plot, is_grieving: Bool = false) -> Feeling? {
  proved require @is_in_step(plot)

  // It's in step with the plot as the news leaves it.
  claim @is_ready_for(news, plot)

  claim if (old self).already_believes(news, plot) or (old self).distrusts(news, plot) {
    result is none and identical(self, old self)
  }

  claim @loyalties == old @loyalties and @muse == old @muse

  // A feeling is remembered, is about this news, and comes of a wish that the mask has.
  claim @feelings == if result is some(felt) { old @feelings + [felt] } else { old @feelings }
  claim if result is some(felt) {
    felt.outcome == news.outcome
      and (old self).holds(felt.wish, plot)
      and (felt.emotion == :remorse or suits_its_wish(felt))
  }

  claim if result is some(felt) and felt.emotion == :remorse {
    news.source == :stage
      and felt.regret is some(regret)
      and felt.wish == :ill(regret.victim)
      and (old self).has_cause_to_regret(regret, news.outcome, plot)
  }

  // It always repents when someone it gloated over is cleared.
  claim if news.source == :stage {
    every victim, _ in old @mocked {
      if (old self).acquits(news.outcome, victim, plot) {
        result is some(felt) and felt.emotion == :remorse and felt.wish == :ill(victim)
      }
    }
  }

  // It also repents on learning that someone who still suffers what it gloated over is dear to one
  // it loves, and at a misfortune that it wished on someone it knew was.
  claim if news.source == :stage and news.outcome.holds and not plot.is_so(news.outcome) {
    if (old self).hurts_loved_one(news.outcome, plot) { result?.emotion == :remorse }
  }

  // Pity is for those it loves. Gloating and remorse are over those it doesn't.
  claim if result is some(felt) and felt.emotion is :pity | :gladness | :anger | :suspicion {
    felt.wish is :well(who) and @loyalties.loves(who)
  }

  claim if result is some(felt) and felt.emotion is :gloating | :resentment | :remorse {
    felt.wish is :ill(who) and not @loyalties.loves(who)
  }

  claim if is_grieving and result is some(felt) { not felt.emotion.is_pleasant }

  // It isn't made of stone. Any change that it believes, and that touches a wish, is felt, unless
  // it's grieving and the change is welcome.
  claim if not plot.is_so(news.outcome)
      and not (old self).already_believes(news, plot)
      and not (old self).distrusts(news, plot) {
    every wish: Wish {
      if (old self).holds(wish, plot) and wish.stake(news.outcome) != 0 {
        result is not none
          or (is_grieving
            and @loyalties.keenest_wish(news.outcome, plot, old @suspicions) is some(keenest)
            and keenest.stake(news.outcome) > 0)
      }
    }
  }

  // So is the denial of a rumor that it hoped or feared was true, while it still has that wish.
  claim if (old @suspense).get(news.outcome.matter) is some(awaited) and news.source == :stage {
    if plot.is_so(news.outcome)
        and awaited.outcome == news.outcome.opposite()
        and (old self).holds(awaited.wish, plot)
        and not (is_grieving and awaited.emotion == :fear) {
      result is some(felt) and answers(felt, awaited)
    }
  }

  // An accusation that it takes in brings fear for a suspect it loves, or else suspicion for a
  // victim it loves, or else hope against a suspect it wishes ill.
  claim if news.outcome.matter is :wrong(suspect, victim)
      and news.outcome.holds
      and news.source != :stage
      and not news.is_plan
      and not (old self).already_believes(news, plot)
      and not (old self).distrusts(news, plot)
      and not is_grieving {
    if has_wish(@loyalties, :well(suspect), plot, old @suspicions) {
      result is some(felt) and felt.emotion == :fear and felt.wish == :well(suspect)
    } else if has_wish(@loyalties, :well(victim), plot, old @suspicions) {
      result?.emotion == :suspicion and has_wish(@loyalties, :ill(suspect), plot, @suspicions)
    } else if has_wish(@loyalties, :ill(suspect), plot, old @suspicions) {
      result is some(felt) and felt.emotion == :hope and felt.wish == :ill(suspect)
    } else {
      result is none
    }
  }

  // The suspect's guilt then brings pity, anger or gloating. The end of a suspicion brings remorse
  // or nothing.
  claim if news.outcome.matter is :wrong(suspect, _) and news.source == :stage and not is_grieving {
    wish = (old @suspense).get(news.outcome.matter)?.wish
    if (old @suspicions).has(news.outcome.matter) {
      if news.outcome.holds {
        result?.emotion == :anger
      } else {
        result?.emotion is none | some(:remorse)
      }
    } else if news.outcome.holds and not plot.is_so(news.outcome) {
      (if wish == :well(suspect) and @loyalties.loves(suspect) { result?.emotion == :pity })
        and if wish == :ill(suspect) and (old self).wishes_ill(suspect, plot) {
          result?.emotion == :gloating
        }
    }
  }

  claim if result is some(felt) and felt.emotion is :hope | :fear {
    @suspense.get(news.outcome.matter) == felt
  }

  // It never enjoys a misfortune of someone it loves, whether that's a fact or a rumor.
  claim if result is some(felt) and news.outcome.matter is :fate(fate, who) {
    not (news.outcome.holds
      and fate.worth < 0
      and @loyalties.loves(who)
      and felt.emotion.is_pleasant)
  }

  // Nor does it enjoy anyone's guilt toward them.
  claim if result is some(felt)
      and news.outcome.holds
      and wrongs_loved_one(news.outcome.matter, @loyalties) {
    not felt.emotion.is_pleasant
  }

  // The face moves only by a feeling, and always its way, unless it can go no further.
  claim match result {
    none => @spirits == old @spirits
    some(felt) if felt.emotion.is_pleasant => @spirits > old @spirits or @spirits == max_spirits
    some(_) => @spirits < old @spirits or @spirits == -max_spirits
  }

  // It awaits the truth of each rumor that it takes in, until a fact settles that very matter.
  claim every other: Matter {
    other == news.outcome.matter
      or (@rumors.has(other) == (old @rumors).has(other)
        and @suspense.get(other) == (old @suspense).get(other)
        and @suspicions.has(other) == (old @suspicions).has(other))
  }

  claim if news.source == :stage {
    not @rumors.has(news.outcome.matter) and not @suspicions.has(news.outcome.matter)
  }

  // Only an accusation makes it suspect anyone.
  claim if @suspicions.has(news.outcome.matter) {
    (old @suspicions).has(news.outcome.matter) or news.accusation() is not none
  }

  // A fact ends the suspense, so each fear is relieved at most once, and not after it has come
  // true.
  claim if news.source == :stage and not (old self).already_believes(news, plot) {
    not @suspense.has(news.outcome.matter)
  }

  claim if result is some(felt) and felt.emotion is :relief | :disappointment {
    news.source == :stage
      and (old @suspense).get(news.outcome.matter) is some(awaited)
      and answers(felt, awaited)
  }

  if @already_believes(news, plot) or @distrusts(news, plot) { return none }

  felt = @appraise(news, plot)

  matter = news.outcome.matter
  was_suspected = @suspicions.has(matter)
  if news.source == :stage {
    @suspicions.swap_remove(matter)
    @rumors.swap_remove(matter)
    @suspense.swap_remove(matter)
  } else {
    @rumors.add(matter)
  }

  feeling = try felt
  if is_grieving and feeling.emotion.is_pleasant { return none }

  @feelings.push(feeling)
  @spirits = moved(@spirits, feeling)
  @times_felt.increment((feeling.emotion, matter))
  if feeling.emotion == :suspicion {
    @suspicions.add(matter)
  } else if news.source != :stage {
    @suspense[matter] = feeling
  }

  if feeling.regret is some(regret) { @mocked.swap_remove(regret.victim) }

  // Clearing someone of a new charge won't make it sorry for what it enjoyed before.
  is_new_charge = feeling.emotion is :anger | :suspicion and not was_suspected
  if is_new_charge and matter is :wrong(culprit, _) { @mocked.swap_remove(culprit) }
  if feeling.emotion == :gloating and news.outcome.misfortune() is some((victim, fate)) {
    @mocked[victim] = fate
  }

  feeling
}
