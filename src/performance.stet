// Stages what the player says, a scene for each development.
import ./casebook { Casebook, Crime, convictions }
import ./cast { Character }
import ./feelings { Feeling }
import ./line_rules {
  are_events_believed, crowns_several, disproves, doubts_no_fate, explain_clearing, explain_news,
  explain_next, have_same_facts, is_blame, is_explained, is_explained_by, is_old_news,
  is_rumored_blame, is_talk_of_doer, only_denies_guilt,
}
import ./mask { Muse }
import ./plot { Fate, Matter, News, Outcome, Plot, Source }
import ./play { Beat, Play }
import ./reading { Development, Reading, Verdict }
import ./rules { is_consistent }
import ./wishes { Deal }

// A scene with no beats and nobody in the way was old news.
pub data Scene {
  development: Development,
  beats: List<Beat> = [],
  dead_in_the_way: Character? = none,
}

pub fn Scene.is_idle(self) -> Bool { @beats.is_empty() and @dead_in_the_way is none }

// A development, and those of its outcomes that were news at the time.
data Told { development: Development, news: List<Outcome> }

// Whether this character told it or did it, or it's about them.
fn Told.has_part(self, who: Character) -> Bool {
  @development.source == :rumor(who)
    or @development.culprits.has(who)
    or @news.any(
      outcome => outcome.matter.involves(who)
        or (outcome.matter is :wrong(culprit, _) and culprit == who)
    )
}

pub type Performance {
  pub readonly play: Play,
  pub readonly scene_count: Int = 0,  // only those that changed something
  latest: Told? = none,               // what "that" means
  latest_rumor: Told? = none,         // what "the rumor" means
  pub readonly casebook: Casebook,
}
  claim is_consistent(@play.plot)
  claim @play.lets_the_dead_rest()

pub fn Performance.new(deal: Deal) -> Performance {
  Performance { play: Play(deal), casebook: Casebook() }
}

// The outcome, followed by the blame for it. Hearsay only blames or excuses anyone for a harm
// that's already so.
pub fn Performance.with_blame(self, outcome: Outcome, development: Development) -> List<Outcome> {
  proved require development.source != :stage or not development.is_denied_plan
  claim every found in result {
    found == outcome
      or is_blame(found, outcome, development)
      or (is_rumored_blame(found, outcome, development) and @play.plot.facts.has(outcome.matter))
  }

  spec is_beside_the_charge = outcome.matter is :wrong(_, _)
    and not outcome.holds
    and @casebook.is_for_other_deeds(outcome.matter, development.deed, @play.plot)
  claim if development.culprits.is_empty()
      and not is_talk_of_doer(development)
      and not (development.source == :stage and development.has_unknown_doer)
      and not is_beside_the_charge {
    result == [outcome]
  }

  claim result.has(outcome)
    == not (only_denies_guilt(outcome, development, @play.plot) or is_beside_the_charge)
  claim every blame: Outcome {
    if is_blame(blame, outcome, development) and outcome.matter is :fate(deed, _) {
      result.has(blame)
        == (outcome.holds or not @casebook.is_for_other_deeds(blame.matter, deed, @play.plot))
    }
  }

  claim every blame: Outcome {
    if is_rumored_blame(blame, outcome, development) and outcome.matter is :fate(deed, _) {
      result.has(blame)
        == (@play.plot.facts.has(outcome.matter)
          and (outcome.holds or not @casebook.is_for_other_deeds(blame.matter, deed, @play.plot)))
    }
  }

  // "Bruno didn't do it" says nothing about his other deeds.
  if outcome.matter is :wrong(_, _)
      and not outcome.holds
      and @casebook.is_for_other_deeds(outcome.matter, development.deed, @play.plot) {
    return []
  }

  :fate(deed, victim) = outcome.matter else return [outcome]
  culprits = development.culprits.filter(who => who != victim)
  is_about_guilt = if development.source == :stage {
    development.has_unknown_doer or not culprits.is_empty()
  } else {
    development.has_doer() and not development.is_plan and @play.plot.facts.has(outcome.matter)
  }

  if not is_about_guilt { return [outcome] }

  // "Bruno fails to kill Felix" doesn't clear him of a stabbing.
  blame = culprits
    .filter(
      culprit => outcome.holds
        or not @casebook.is_for_other_deeds(:wrong(culprit, victim), deed, @play.plot)
    )
    .map(culprit => Outcome { matter: :wrong(culprit, victim), holds: outcome.holds })

  // "Bruno didn't kill Felix" clears Bruno and ends a rumor, but doesn't raise the dead.
  if outcome.holds or @play.plot.is_so(outcome) { [outcome] + blame } else { blame }
}

spec fn is_already_so(development: Development, plot: Plot) -> Bool {
  development.culprits.is_empty() and every outcome in development.outcomes { plot.is_so(outcome) }
}

// Tells each event and its blame. Returns the scene so far, and the outcomes that were news.
fn Performance.tell_events(edit self, development: Development) -> (Scene, List<Outcome>) {
  proved require development.source != :stage or not development.is_denied_plan

  // Every clause is staged here, so none ever crowns more than one person.
  proved require not crowns_several(development)
  claim is_explained_by(old @play, @play, [development])
  claim if is_already_so(development, old @play.plot) {
    have_same_facts(old @play.plot, @play.plot)
  }

  spec casts_no_doubt = is_talk_of_doer(development) or development.source == :stage
  claim if casts_no_doubt { doubts_no_fate(old @play, @play) }

  claim if are_events_believed(development, old @play) { result.0.is_idle() }
  claim if result.0.is_idle() { result.1.is_empty() and identical(self, old self) }

  claim identical(@casebook, old @casebook)

  // Only this clause's own deaths can give a mask cause to grieve.
  claim before Play.tell(_, _, alongside) { alongside == development.outcomes }

  var scene = Scene { development }, news = List<Outcome>()
  for stated in development.outcomes {
    invariant is_explained_by(old @play, @play, [development])
    invariant if casts_no_doubt { doubts_no_fate(old @play, @play) }
    invariant if are_events_believed(development, old @play) { scene.is_idle() }
    invariant if scene.is_idle() { news.is_empty() and identical(self, old self) }
    invariant if is_already_so(development, old @play.plot) {
      have_same_facts(old @play.plot, @play.plot)
    }

    if development.is_pardon and stated.matter is :fate(:dead, who) and @play.plot.is_dead(who) {
      scene.dead_in_the_way = who
      continue
    }

    for outcome in @with_blame(stated, development) {
      invariant is_explained_by(old @play, @play, [development])
      invariant if casts_no_doubt { doubts_no_fate(old @play, @play) }
      invariant if are_events_believed(development, old @play) { scene.is_idle() }
      invariant if scene.is_idle() { news.is_empty() and identical(self, old self) }
      invariant if is_already_so(development, old @play.plot) {
        have_same_facts(old @play.plot, @play.plot)
      }

      item = News { outcome, source: development.source, is_plan: development.is_plan }
      spec earlier = @play
      reception = @play.tell(item, development.outcomes)
      proof explain_news(earlier, @play, development, stated, item)
      proof explain_next(old @play, earlier, @play, [development], development)
      match reception {
        :old_news => {}
        :impossible(who) => {
          scene.dead_in_the_way = who
          break  // Nobody is to blame for what can't happen.
        }
        :heard(beats) => {
          scene.beats.append(beats)
          news.push(outcome)
        }
      }
    }
  }

  (scene, news)
}

// Clears the other suspects of any deed that the clause has newly shown to be someone's. `before`
// is the plot as the clause found it.
fn Performance.clear_others(edit self, development: Development, before: Plot) -> List<Beat> {
  proved require development.source != :stage or not development.is_denied_plan
  claim identical(self, Performance { ..old self, play: @play })
    and identical(@play.plot, old @play.plot)
  claim is_explained_by(old @play, @play, [development])
  claim if result.is_empty() { identical(self, old self) }
  claim every matter: Matter { @play.doubts_no_more(matter, old @play) }

  // Just those suspects are cleared, and neither mask goes on accusing them.
  claim every accusation: Matter {
    if disproves(development, accusation, @casebook, before, @play.plot) {
      not @play.awaits(accusation)
    }
  }

  claim every beat in result {
    not beat.news.outcome.holds
      and disproves(development, beat.news.outcome.matter, @casebook, before, @play.plot)
  }

  var beats = List<Beat>()
  disproved = @casebook.disproved_by(development, before, @play.plot)
  for done, accusation in disproved {
    invariant identical(self, Performance { ..old self, play: @play })
      and identical(@play.plot, old @play.plot)
    invariant every cleared in disproved[..done] { not @play.awaits(cleared) }

    // The clause explains each clearing so far.
    invariant is_explained_by(old @play, @play, [development])

    :wrong(suspect, victim) = accusation else panic("an accusation is of a wrong")
    spec earlier = @play
    beats.push(@play.clear(suspect, victim))
    proof explain_clearing(earlier, @play, development, suspect, victim)
    proof explain_next(old @play, earlier, @play, [development], development)
  }

  beats
}

// Returns the scene, and the outcomes that were news.
fn Performance.enact(edit self, development: Development) -> (Scene, List<Outcome>) {
  proved require development.source != :stage or not development.is_denied_plan
  proved require not crowns_several(development)
  claim is_explained_by(old @play, @play, [development])
  claim if is_already_so(development, old @play.plot) {
    have_same_facts(old @play.plot, @play.plot)
  }

  claim if is_talk_of_doer(development) or development.source == :stage {
    doubts_no_fate(old @play, @play)
  }

  claim if is_old_news(development, old @play, old @casebook) { result.0.is_idle() }
  claim if result.0.is_idle() { result.1.is_empty() and identical(self, old self) }

  before = copy @play.plot
  var (scene, news) = @tell_events(development)
  spec after_events = @play
  scene.beats.append(@clear_others(development, before))

  // The clause explains both its events and the clearing that follows them.
  proof explain_next(old @play, after_events, @play, [development], development)
  if scene.beats.is_empty() { return (scene, news) }

  @casebook.note_charges(convictions(development, @play.plot), development, before)
  @casebook.note_crime(scene.beats, development, before)
  @casebook.note_accusations(scene.beats, development)
  if scene.beats.any(beat => beat.is_taken_in()) { @scene_count += 1 }
  (scene, news)
}

// What a short form says in full. With no crime, or of its victim, it only has its own outcomes.
pub fn Performance.in_full(self, told: Development) -> Development {
  claim if crowns_several(result) { crowns_several(told) }

  alleged = told.allegation else return told
  Crime { deed, victim } = @casebook.crime else return told
  culprits = alleged.suspects.filter(who => who != victim)
  if culprits.is_empty() { return told }

  // A harm that has been undone isn't staged again.
  harm = Matter.fate(deed, victim).affirmed()
  outcomes: List<Outcome> = if alleged.holds and @play.plot.is_so(harm) {
    [harm]
  } else {
    culprits.map(culprit => Outcome { matter: :wrong(culprit, victim), holds: alleged.holds })
  }

  Development { outcomes, culprits, deed, source: alleged.source, is_plan: told.is_plan }
}

// "Felix won't die" ends a rumor of his death. But if he's dead, it's only talk, and it never
// clears anyone. A guess such as "Bruno couldn't have killed Felix" is then hearsay about Bruno.
fn Performance.as_staged(self, told: Development) -> Development {
  claim if crowns_several(result) { crowns_several(told) }

  if not told.is_denied_plan or told.source != :stage { return told }
  is_so = told.outcomes.all(outcome => @play.plot.is_so(outcome))
  source: Source = if is_so { :stage } else { :rumor(none) }
  if not is_so and not told.is_plan { return Development { ..told, source, is_denied_plan: false } }
  Development { ..told, culprits: [], deed: none, source, is_denied_plan: false }
}

pub fn Performance.stage(edit self, told: Development) -> Scene {
  proved require not crowns_several(told)
  claim is_explained_by(old @play, @play, [(old self).in_full(told)])

  // Talk of who did a harm, or didn't, never puts one that has happened in doubt.
  claim if is_talk_of_doer((old self).in_full(told)) { doubts_no_fate(old @play, @play) }

  // What both masks believe is taken for old news, and whatever is taken for that changes nothing.
  claim if is_old_news((old self).in_full(told), old @play, old @casebook) { result.is_idle() }
  claim if result.is_idle() { identical(self, old self) }

  full = @in_full(told)
  development = @as_staged(full)
  prove if is_old_news(full, @play, @casebook) { is_old_news(development, @play, @casebook) }
  (scene, news) = @enact(development)
  prove every feeling: Feeling {
    every muse: Muse {
      mask = (old @play).mask(muse)
      if is_explained(feeling, mask, old @play.plot, [development]) {
        is_explained(feeling, mask, old @play.plot, [full])
      }
    }
  }

  @remember(scene, news)
  scene
}

// Makes the scene what "that" means, and what "the rumor" does if it's talk.
fn Performance.remember(edit self, scene: Scene, news: [Outcome]) {
  claim identical(@play, old @play)
  claim if scene.is_idle() and news.is_empty() { identical(self, old self) }

  development = scene.development
  is_rumor = development.source != :stage
  if not news.is_empty() {
    @latest = Told { development, news }
    if is_rumor { @latest_rumor = @latest }
    return
  }

  // Old news changes nothing, not even what "that" means.
  if scene.is_idle() { return }

  // Without this, calling the impossible a lie would undo something from further back. So it would
  // after a confession that only cleared others.
  if @latest?.development != development { @latest = none }
  if is_rumor and @latest_rumor?.development != development { @latest_rumor = none }
}

// The news that the verdict is about.
fn Performance.subject_of(self, verdict: Verdict) -> Told? {
  told = try (if verdict.is_of_rumor { @latest_rumor } else { @latest })
  source = told.development.source
  is_theirs = if not verdict.is_of_own_rumor {
    verdict.named.all(who => told.has_part(who))
  } else if verdict.named.is_empty() {
    source == :rumor(none)
  } else {
    verdict.named.all(who => source == :rumor(who))
  }

  if is_theirs { told } else { none }
}

// What the verdict says in full. Returns none if there's nothing for it to be about.
fn Performance.spell_out(self, verdict: Verdict) -> Development? {
  // A verdict that's only somebody's word is hearsay, whatever it's about.
  claim if result is some(meant) { meant.source == verdict.source }

  told = try @subject_of(verdict)
  if verdict.is_true {
    Development {
      ..told.development,
      outcomes: told.news,
      source: verdict.source,
      is_denied_plan: false,
    }
  } else {
    Development {
      outcomes: told.news.map(outcome => outcome.opposite()),
      deed: told.development.deed,
      source: verdict.source,
      is_retraction: true,
    }
  }
}

// The clause that the verdict would tell if it were typed now, if any.
pub spec fn Performance.meaning_of(self, verdict: Verdict) -> [Development] {
  if @spell_out(verdict) is some(meant) { [meant] } else { [] }
}

// How things would stand after these verdicts, since each may change what the next is about.
pub spec fn Performance.after_verdicts(self, verdicts: [Verdict]) -> Performance {
  last = verdicts.last() else return self
  before = @after_verdicts(verdicts[..verdicts.size - 1])
  if before.meaning_of(last).is_empty() { before } else { rehearsed(before, last) }
}

pub spec fn Performance.meanings_of(self, verdicts: [Verdict]) -> [Development] {
  last = verdicts.last() else return []
  earlier = verdicts[..verdicts.size - 1]
  @meanings_of(earlier) + @after_verdicts(earlier).meaning_of(last)
}

// What any one of the verdicts means in its turn is among the meanings of them all.
pub proof fn is_meant(performance: Performance, verdicts: [Verdict], at: Int) {
  require 0 <= at < verdicts.size
  claim every told in performance.after_verdicts(verdicts[..at]).meaning_of(verdicts[at]) {
    performance.meanings_of(verdicts).has(told)
  }

  if at < verdicts.size - 1 { is_meant(performance, verdicts[..verdicts.size - 1], at) }
}

// The clauses that a line would tell if it were typed now.
pub spec fn Performance.clauses_of(self, reading: Reading) -> [Development] {
  @meanings_of(reading.verdicts) + reading.developments
}

// How things would stand after these clauses, since each may change what the crime is.
pub spec fn Performance.after_clauses(self, clauses: [Development]) -> Performance {
  last = clauses.last() else return self
  staged(@after_clauses(clauses[..clauses.size - 1]), last)
}

fn staged(take performance: Performance, told: Development) -> Performance {
  if not crowds_throne(told) { _ = performance.stage(told) }
  performance
}

pub spec fn Performance.each_in_full(self, clauses: [Development]) -> [Development] {
  last = clauses.last() else return []
  earlier = clauses[..clauses.size - 1]
  @each_in_full(earlier) + [@after_clauses(earlier).in_full(last)]
}

// What any one of the clauses says in its turn is among what they all say.
pub proof fn is_said(performance: Performance, clauses: [Development], at: Int) {
  require 0 <= at < clauses.size
  claim performance.each_in_full(clauses)
    .has(performance.after_clauses(clauses[..at]).in_full(clauses[at]))

  if at < clauses.size - 1 { is_said(performance, clauses[..clauses.size - 1], at) }
}

// The same as `clauses_of`, with each short form put in full.
pub spec fn Performance.full_clauses_of(self, reading: Reading) -> [Development] {
  @meanings_of(reading.verdicts)
    + @after_verdicts(reading.verdicts).each_in_full(reading.developments)
}

// Verdicts that are each about nothing leave nothing for one another to be about.
proof fn mean_nothing(performance: Performance, verdicts: [Verdict]) {
  claim performance.meanings_of(verdicts).is_empty()
    == every verdict in verdicts { performance.meaning_of(verdict).is_empty() }
  claim if performance.meanings_of(verdicts).is_empty() {
    identical(performance.after_verdicts(verdicts), performance)
  }

  if not verdicts.is_empty() { mean_nothing(performance, verdicts[..verdicts.size - 1]) }
}

// Whether the line tells no event, and has no verdict with anything to be about.
pub fn Performance.finds_nothing_in(self, reading: Reading) -> Bool {
  claim result == @clauses_of(reading).is_empty() by { mean_nothing(self, reading.verdicts) }

  reading.developments.is_empty() and reading.verdicts.all(verdict => @spell_out(verdict) is none)
}

fn crowds_throne(told: Development) -> Bool {
  claim result == crowns_several(told)

  if told.source != :stage or told.is_denied_plan { return false }
  first = told.outcomes.first_where(outcome => is_crowning(outcome)) else return false
  told.outcomes.any(outcome => is_crowning(outcome) and outcome != first)
}

fn is_crowning(outcome: Outcome) -> Bool { outcome.holds and outcome.matter is :fate(:crowned, _) }

fn Performance.is_crowded_by(self, verdict: Verdict) -> Bool {
  claim result == @meaning_of(verdict).any(told => crowns_several(told))

  @spell_out(verdict) is some(meant) and crowds_throne(meant)
}

// The performance as it would be after the verdict.
fn rehearsed(take performance: Performance, verdict: Verdict) -> Performance {
  if not performance.is_crowded_by(verdict) { _ = performance.judge(verdict) }
  performance
}

// Whether the line would put several people on the throne at once.
pub fn Performance.would_crowd_throne(self, reading: Reading) -> Bool {
  claim result == @clauses_of(reading).any(told => crowns_several(told))

  if reading.developments.any(told => crowds_throne(told)) { return true }
  match reading.verdicts {
    [] => false
    [only] => @is_crowded_by(only)
    else => rehearse(self, reading.verdicts)
  }
}

// Whether any of the verdicts would crowd the throne. Each may change what the next is about.
fn rehearse(performance: Performance, verdicts: [Verdict]) -> Bool {
  claim result == performance.meanings_of(verdicts).any(told => crowns_several(told))

  var rehearsal = copy performance, is_crowded = false
  for done, verdict in verdicts {
    invariant identical(rehearsal, performance.after_verdicts(verdicts[..done]))
    invariant is_crowded
      == performance.meanings_of(verdicts[..done]).any(told => crowns_several(told))

    if rehearsal.is_crowded_by(verdict) { is_crowded = true }
    rehearsal = rehearsed(rehearsal, verdict)
  }

  is_crowded
}

// Confirms or takes back earlier news. Returns none if there's nothing for the verdict to be about.
pub fn Performance.judge(edit self, verdict: Verdict) -> Scene? {
  proved require not @meaning_of(verdict).any(told => crowns_several(told))
  claim is_explained_by(old @play, @play, (old self).meaning_of(verdict))
  claim (result is none) == (old self).meaning_of(verdict).is_empty()
  claim if result is none { identical(self, old self) }
  claim if result is some(scene)
      and (old self).meaning_of(verdict).all(told => is_old_news(told, old @play, old @casebook)) {
    scene.is_idle() and identical(self, old self)
  }

  judged = try @subject_of(verdict)
  (scene, news) = @enact(try @spell_out(verdict))
  if scene.beats.is_empty() and scene.dead_in_the_way is none { return scene }

  if verdict.source == :stage and not verdict.is_true {
    // "That" is the lie, and not its denial, so calling it a lie again is old news.
    @latest = judged
  } else if not news.is_empty() or @latest != judged {
    @remember(scene, news)
  }

  // A rumor that has come true includes the blame for it.
  if verdict.is_true and @latest_rumor == judged and edit @latest_rumor is some(rumor) {
    for outcome in news { rumor.news.push_unique(outcome) }
  }

  scene
}
