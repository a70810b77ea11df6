// Remembers which deeds lie behind each wrong, done or suspected, since the plot only says who has
// wronged whom.
import ./cast { Character }
import ./line_rules { convicts, disproves }
import ./play { Beat }
import ./plot { Fate, Matter, Plot }
import ./reading { Development }

// The harm that a short form such as "Bruno confesses" is about.
pub data Crime { deed: Fate, victim: Character }

pub type Casebook {
  // For each wrong, what its culprit was last shown or said to have done. That's kept after a
  // clearing, which may yet be called a lie.
  charges: Map<Matter, Set<Fate>> = Map(),
  pub readonly accusations: List<Matter> = [],  // those that a mask holds, in the order made
  pub readonly crime: Crime? = none,
}

pub fn Casebook.new() -> Casebook { Casebook {} }

pub fn Casebook.is_charged(self, blame: Matter, deed: Fate) -> Bool {
  @charges.get(blame) is some(deeds) and deeds.has(deed)
}

// Whether the blame is for particular deeds that don't include this one.
pub fn Casebook.is_for_other_deeds(self, blame: Matter, deed: Fate?, plot: Plot) -> Bool {
  denied = deed else return false
  deeds = @charges.get(blame) else return false
  (plot.facts.has(blame) or @accusations.has(blame))
    and not deeds.is_empty()
    and not deeds.has(denied)
}

// The wrongs that the clause has shown to be so. `plot` is how things stand after it.
pub fn convictions(told: Development, plot: Plot) -> List<Matter> {
  claim every blame: Matter { result.has(blame) == convicts(told, blame, plot) }

  if told.source != :stage { return [] }
  plot.facts.keys().filter(blame => {
    :wrong(culprit, victim) = blame else return false
    told.outcomes.has(blame.affirmed())
      or (told.deed is some(deed)
        and told.culprits.has(culprit)
        and told.outcomes.has(Matter.fate(deed, victim).affirmed())
        and plot.facts.has(:fate(deed, victim)))
  })
}

// The accusations that the clause disproves, by newly showing the same deed to be another's.
// `before` and `after` are the plot on either side of it.
pub fn Casebook.disproved_by(self, told: Development, before: Plot, after: Plot) -> List<Matter> {
  claim every accusation: Matter {
    result.has(accusation) == disproves(told, accusation, self, before, after)
  }

  if @accusations.is_empty() { return [] }
  shown = told.deed else return []
  blames = convictions(told, after)
    .filter(blame => not (before.facts.has(blame) and @is_charged(blame, shown)))
  @accusations.filter(
    accusation => accusation is :wrong(_, victim)
      and @is_charged(accusation, shown)
      and not after.facts.has(accusation)
      and blames.any(blame => blame is :wrong(_, wronged) and wronged == victim)
  )
}

fn Casebook.charge(edit self, blame: Matter, deed: Fate?, is_fresh: Bool) {
  claim identical(self, Casebook { ..old self, charges: @charges })
  claim every other: Matter {
    other == blame or identical(@charges.get(other), (old @charges).get(other))
  }

  claim every other: Fate {
    @is_charged(blame, other)
      == (deed == other or ((old self).is_charged(blame, other) and not is_fresh))
  }

  edit deeds = @charges.get_or_insert(blame, Set())
  if is_fresh { deeds.clear() }
  if deed is some(named) { deeds.add(named) }
}

// Whether the only new charges are the clause's deed, for these wrongs. All of those are made, and
// no old one is forgotten, unless the blame itself is new.
spec fn Casebook.has_charged(
  self,
  blames: [Matter],
  told: Development,
  plot: Plot,
  before: Casebook,
) -> Bool {
  every blame: Matter {
    every deed: Fate {
      is_kept = not blames.has(blame) or plot.facts.has(blame) or told.is_retraction
      @is_charged(blame, deed)
        == ((blames.has(blame) and told.deed == deed)
          or (before.is_charged(blame, deed) and is_kept))
    }
  }
}

// Notes what the clause's culprits are blamed for. `plot` is how things stood before it.
pub fn Casebook.note_charges(edit self, blames: [Matter], told: Development, plot: Plot) {
  claim @has_charged(blames, told, plot, old self)
  claim @accusations == old @accusations

  for done, blame in blames {
    invariant @has_charged(blames[..done], told, plot, old self)

    @charge(blame, told.deed, not plot.facts.has(blame) and not told.is_retraction)
  }
}

// Notes the clause's last harm that's named in an accusation, or that happens with nobody
// suspected. `plot` is how things stood before it.
pub fn Casebook.note_crime(edit self, beats: [Beat], told: Development, plot: Plot) {
  for beat in beats {
    outcome = beat.news.outcome
    if beat.news.accusation() is some((_, victim)) and told.deed is some(deed) {
      @crime = Crime { deed, victim }
    } else if outcome.misfortune() is some((victim, deed)) and deed.is_crime() {
      has_happened = beat.news.source == :stage and not plot.is_so(outcome)
      if has_happened and @accusations.is_empty() { @crime = Crime { deed, victim } }
    }
  }
}

// Notes each accusation that a mask took in during the clause, and drops those that it settled.
pub fn Casebook.note_accusations(edit self, beats: [Beat], told: Development) {
  for beat in beats {
    blame = beat.news.outcome.matter
    if beat.news.source == :stage {
      @accusations.retain(accusation => accusation != blame)
    } else if beat.news.accusation() is not none and beat.is_taken_in() {
      @charge(blame, told.deed, not @accusations.has(blame) and not told.is_retraction)
      @accusations.push_unique(blame)
    }
  }
}
