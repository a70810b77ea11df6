// The terms for claims about a whole line, with its blame and all that follows from it.
import ./casebook { Casebook }
import ./cast { Character }
import ./feelings { Feeling }
import ./mask { Mask, Muse }
import ./play { Play }
import ./plot { Matter, News, Outcome, Plot }
import ./reading { Development }
import ./rules { comes_of, has_wish, is_knock_on, is_loved_ones_misfortune, wrongs_loved_one }
import ./wishes { Loyalties, Wish }

// Hearsay and plans are only talk, and so is a plan that's denied.
pub spec fn is_talk(told: Development) -> Bool { told.source != :stage or told.is_denied_plan }

// Whether the clause is hearsay or a guess about what someone did or didn't do, and no plan.
pub spec fn is_talk_of_doer(told: Development) -> Bool {
  is_talk(told) and not told.is_plan and (told.has_unknown_doer or not told.culprits.is_empty())
}

// Whether nothing that had befallen anyone has since been put in doubt, for either mask.
pub spec fn doubts_no_fate(before: Play, after: Play) -> Bool {
  every matter in before.plot.facts {
    if matter is :fate(_, _) { after.doubts_no_more(matter, before) }
  }
}

// Whether the clause tells, as a fact, that two different people are on the throne.
pub spec fn crowns_several(told: Development) -> Bool {
  not is_talk(told) and any one in told.outcomes {
    one.holds and one.matter is :fate(:crowned, who) and any other in told.outcomes {
      other.holds and other.matter is :fate(:crowned, rival) and rival != who
    }
  }
}

// Whether the outcome is the blame for a deed that's told as a fact, or the clearing of its doer.
pub spec fn is_blame(outcome: Outcome, deed: Outcome, told: Development) -> Bool {
  not is_talk(told)
    and outcome.holds == deed.holds
    and outcome.matter is :wrong(culprit, victim)
    and deed.matter is :fate(_, who)
    and who == victim
    and culprit != victim
    and told.culprits.has(culprit)
}

// Whether the outcome is the guilt for a deed that's told as hearsay, or the innocence of one
// that's so denied. Either only counts if the harm has happened.
pub spec fn is_rumored_blame(outcome: Outcome, deed: Outcome, told: Development) -> Bool {
  is_talk(told)
    and not told.is_plan
    and outcome.holds == deed.holds
    and outcome.matter is :wrong(culprit, victim)
    and deed.matter is :fate(_, who)
    and who == victim
    and culprit != victim
    and told.culprits.has(culprit)
}

// Whether the clause tells this wrong as a fact, outright or by a deed that's so, and it stands.
pub spec fn convicts(told: Development, blame: Matter, plot: Plot) -> Bool {
  told.source == :stage
    and plot.facts.has(blame)
    and blame is :wrong(culprit, victim)
    and any event in told.outcomes {
      is_deed = event.matter is :fate(deed, who)
        and who == victim
        and told.deed == deed
        and told.culprits.has(culprit)
        and plot.facts.has(event.matter)
      event.holds and (event.matter == blame or is_deed)
    }
}

// Whether the clause shows this outcome on the stage: as it's told, as blame, or as a knock-on.
pub spec fn shows(told: Development, outcome: Outcome) -> Bool {
  not is_talk(told) and any stated in told.outcomes {
    outcome == stated or is_blame(outcome, stated, told) or is_knock_on(outcome, stated)
  }
}

// Whether each change in the facts is one that these clauses show.
pub spec fn are_changes_shown(before: Plot, after: Plot, clauses: [Development]) -> Bool {
  every matter: Matter {
    holds = after.facts.has(matter)
    holds == before.facts.has(matter)
      or any told in clauses { shows(told, Outcome { matter, holds }) }
  }
}

pub spec fn have_same_facts(one: Plot, other: Plot) -> Bool {
  every matter: Matter { one.facts.has(matter) == other.facts.has(matter) }
}

// Whether the outcome clears someone of wronging the victim of an event that's told as a fact.
spec fn is_clearing(outcome: Outcome, event: Outcome, told: Development) -> Bool {
  not is_talk(told)
    and told.deed is not none
    and event.holds
    and not outcome.holds
    and outcome.matter is :wrong(_, victim)
    and event.matter is :fate(_, who) | :wrong(_, who)
    and who == victim
}

// Whether the feeling comes of an event that the clause tells, or is about the blame for one or the
// clearing of its other suspects. Neither pleases a mask that loves the victim.
pub spec fn accounts_for(told: Development, feeling: Feeling, loyalties: Loyalties) -> Bool {
  any event in told.outcomes {
    comes_of(feeling, event, told.source == :stage, told.outcomes, loyalties)
      or ((is_blame(feeling.outcome, event, told)
          or is_rumored_blame(feeling.outcome, event, told)
          or is_clearing(feeling.outcome, event, told))
        and not (event.holds
          and feeling.emotion.is_pleasant
          and wrongs_loved_one(feeling.outcome.matter, loyalties)))
  }
}

// Whether the clause is hearsay that this wrong was done.
pub spec fn accuses(told: Development, blame: Matter) -> Bool {
  is_talk(told) and not told.is_plan and any event in told.outcomes {
    event == blame.affirmed() or is_rumored_blame(blame.affirmed(), event, told)
  }
}

// Whether the wish is a grudge against someone whom the clause shows or says to have wronged a
// loved one.
pub spec fn starts_grudge(told: Development, wish: Wish, loyalties: Loyalties) -> Bool {
  wish is :ill(who)
    and who != loyalties.darling
    and who != loyalties.friend
    and (shows(told, Matter.wrong(who, loyalties.darling).affirmed())
      or shows(told, Matter.wrong(who, loyalties.friend).affirmed())
      or accuses(told, :wrong(who, loyalties.darling))
      or accuses(told, :wrong(who, loyalties.friend)))
}

// Whether the feeling comes of an event in these clauses, and of a wish that the mask either had in
// the plot before them, or that they gave it.
pub spec fn is_explained(feeling: Feeling, mask: Mask, plot: Plot, clauses: [Development]) -> Bool {
  loyalties = mask.loyalties
  clauses.any(told => accounts_for(told, feeling, loyalties))
    and (has_wish(loyalties, feeling.wish, plot, mask.suspicions)
      or clauses.any(told => starts_grudge(told, feeling.wish, loyalties)))
}

pub spec fn are_feelings_explained(
  before: Mask,
  after: Mask,
  plot: Plot,
  clauses: [Development],
) -> Bool {
  are_suspicions_told = every blame in after.suspicions {
    before.suspicions.has(blame) or clauses.any(told => accuses(told, blame))
  }

  after.continues(before)
    and are_suspicions_told
    and every at in before.feelings.size..after.feelings.size {
      is_explained(after.feelings[at], before, plot, clauses)
    }
}

// Whether these clauses account for all that has changed in the facts, and all that's been felt.
pub spec fn is_explained_by(before: Play, after: Play, clauses: [Development]) -> Bool {
  are_changes_shown(before.plot, after.plot, clauses)
    and are_feelings_explained(before.comedy, after.comedy, before.plot, clauses)
    and are_feelings_explained(before.tragedy, after.tragedy, before.plot, clauses)
}

// What one clause of a line explains, the line does.
pub proof fn explain_next(
  first: Play,
  middle: Play,
  last: Play,
  clauses: [Development],
  told: Development,
) {
  require is_explained_by(first, middle, clauses),
    is_explained_by(middle, last, [told]),
    clauses.has(told)
  claim is_explained_by(first, last, clauses)
}

// A clause explains what's felt at one of its events, or at the blame for that.
pub proof fn explain_news(
  before: Play,
  after: Play,
  told: Development,
  event: Outcome,
  news: News,
) {
  require told.outcomes.has(event), news.source == told.source, news.is_plan == told.is_plan
  require news.outcome == event
    or is_blame(news.outcome, event, told)
    or is_rumored_blame(news.outcome, event, told)
  require every muse: Muse {
    after.has_felt_only(muse, news, told.outcomes, before)
      and after.suspects_only(muse, news, before)
  }

  claim are_feelings_explained(before.comedy, after.comedy, before.plot, [told])
  claim are_feelings_explained(before.tragedy, after.tragedy, before.plot, [told])

  prove after.has_felt_only(:comedy, news, told.outcomes, before)
    and after.suspects_only(:comedy, news, before)
}

// It also explains what's felt when it clears another suspect.
pub proof fn explain_clearing(
  before: Play,
  after: Play,
  told: Development,
  suspect: Character,
  victim: Character,
) {
  spec news = News { outcome: Matter.wrong(suspect, victim).denied(), source: :stage }

  require any event in told.outcomes { is_clearing(news.outcome, event, told) }
  require every muse: Muse {
    mask = after.mask(muse)
    after.has_felt_only(muse, news, [], before)
      and after.suspects_only(muse, news, before)
      and if mask.loyalties.loves(victim) { mask.is_joyless_since(before.mask(muse)) }
  }

  claim are_feelings_explained(before.comedy, after.comedy, before.plot, [told])
  claim are_feelings_explained(before.tragedy, after.tragedy, before.plot, [told])
}

pub spec fn tells_only_misfortunes(clauses: [Development], loyalties: Loyalties) -> Bool {
  every told in clauses {
    every event in told.outcomes { is_loved_ones_misfortune(event, loyalties) }
  }
}

// Both masks believe a fact that's so, unless a rumor has put it in doubt. They've no use for a
// rumor of what's so, or for more talk of a matter that they both await the truth of.
pub spec fn is_believed(outcome: Outcome, is_fact: Bool, play: Play) -> Bool {
  is_so = play.plot.facts.has(outcome.matter) == outcome.holds
  in_comedy = play.comedy.rumors.has(outcome.matter)
  in_tragedy = play.tragedy.rumors.has(outcome.matter)
  if is_fact {
    is_so and not in_comedy and not in_tragedy
  } else {
    is_so or (in_comedy and in_tragedy)
  }
}

// "Bruno didn't kill Felix" is only about Bruno, if Felix is dead. It's the same for "the cook".
pub spec fn only_denies_guilt(event: Outcome, told: Development, plot: Plot) -> Bool {
  not event.holds
    and plot.facts.has(event.matter)
    and event.matter is :fate(_, victim)
    and if is_talk(told) {
      is_talk_of_doer(told)
    } else {
      told.has_unknown_doer or told.culprits.any(who => who != victim)
    }
}

// Whether the event is a pardon for someone who's dead, which is never believed.
spec fn pardons_the_dead(event: Outcome, told: Development, plot: Plot) -> Bool {
  told.is_pardon and event.matter is :fate(:dead, _) and plot.facts.has(event.matter)
}

// Whether both masks already believe all that the clause tells, blame included. A denied plan
// counts as a fact if it agrees with the facts.
pub spec fn are_events_believed(told: Development, play: Play) -> Bool {
  is_fact = told.source == :stage
    and (not told.is_denied_plan or told.outcomes.all(event => play.plot.is_so(event)))
  every event in told.outcomes {
    (is_believed(event, is_fact, play) or only_denies_guilt(event, told, play.plot))
      and not pardons_the_dead(event, told, play.plot)
      and every blame: Outcome {
        (if is_blame(blame, event, told) { is_believed(blame, true, play) })
          and if is_rumored_blame(blame, event, told) and play.plot.facts.has(event.matter) {
            is_believed(blame, false, play)
          }
      }
  }
}

// Whether the clause's deed is one that this suspect is accused of, and is newly shown to be the
// culprit's, who isn't the same. `before` and `after` are the plot on either side of the clause.
pub spec fn disproves(
  told: Development,
  accusation: Matter,
  casebook: Casebook,
  before: Plot,
  after: Plot,
) -> Bool {
  told.deed is some(deed)
    and accusation is :wrong(_, victim)
    and casebook.accusations.has(accusation)
    and casebook.is_charged(accusation, deed)
    and not after.facts.has(accusation)
    and any blame in after.facts {
      blame is :wrong(_, wronged)
        and wronged == victim
        and convicts(told, blame, after)
        and not (before.facts.has(blame) and casebook.is_charged(blame, deed))
    }
}

// A deed by someone who's already guilty is still news if it clears another.
pub spec fn is_old_news(told: Development, play: Play, casebook: Casebook) -> Bool {
  are_events_believed(told, play) and every accusation in casebook.accusations {
    not disproves(told, accusation, casebook, play.plot, play.plot)
  }
}

// Tragedy is laughing, and Comedy is in tears.
pub spec fn is_won(play: Play) -> Bool { play.tragedy.spirits >= 10 and play.comedy.spirits <= -10 }
