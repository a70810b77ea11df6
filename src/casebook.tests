// Plays whodunits against a plain model of who's guilty, who's suspected, and what the crime is.
import ./fixtures { known_deal }
import ./performance { Performance }
import ./reading { read_line }

table Harm | fate: Fate | verb: Str | undone: Str    | is_crime: Bool {
  stabbing | :wounded   | "stab"    | "is unhurt"    | true
  robbery  | :ruined    | "rob"     | "isn't ruined" | true
  jailing  | :jailed    | "jail"    | "is free"      | false
}

table Victim | who: Character {
  felix      | :felix
  viola      | :viola
}

type Act = accuse | convict | clear | deny

type Step =
  | happen(Harm, Victim)
  | undo(Harm, Victim)
  | full(Act, Character, Harm, Victim)
  | short(Act, Character)

fn Step.line(self) -> Text {
  match self {
    :happen(harm, victim) => "Someone {harm.verb}s {victim}"
    :undo(harm, victim) => "{victim} {harm.undone}"
    :full(:accuse, who, harm, victim) => "{who} is accused of {harm.verb}ing {victim}"
    :full(:convict, who, harm, victim) => "{who} confesses to {harm.verb}ing {victim}"
    :full(:clear, who, harm, victim) => "{who} didn't {harm.verb} {victim}"
    :full(:deny, who, harm, victim) => "{who} denies {harm.verb}ing {victim}"
    :short(:accuse, who) => "{who} is suspected"
    :short(:convict, who) => "{who} confesses"
    :short(:clear, who) => "{who} didn't do it"
    :short(:deny, who) => "{who} couldn't have done it"
  }
}

data Charge { who: Character, harm: Harm, victim: Victim }

fn Charge.blame(self) -> Matter { :wrong(@who, @victim.who) }

data Model {
  harms: Set<(Harm, Victim)> = Set(),
  guilty: List<Charge> = [],
  suspected: List<Charge> = [],
  doubted: Set<Matter> = Set(),  // the guilt that a rumor denies
  crime: (Harm, Victim)? = none,
}

// Returns whether that's new.
fn Model.happen(edit self, harm: Harm, victim: Victim) -> Bool {
  is_new = @harms.add((harm, victim))
  if is_new and harm.is_crime and @suspected.is_empty() { @crime = (harm, victim) }
  is_new
}

fn Model.act(edit self, act: Act, charge: Charge, is_harm_new: Bool) {
  blame = charge.blame()
  match act {
    :accuse => if not (@guilty + @suspected).any(one => one.blame() == blame) {
      @suspected.push(charge)
      @crime = (charge.harm, charge.victim)
    }
    :deny => if @guilty.has(charge) { @doubted.add(blame) }
    :clear => if (@guilty + @suspected).has(charge) {
      _ = @doubted.swap_remove(blame)
      @guilty.retain(one => one.blame() != blame)
      @suspected.retain(one => one.blame() != blame)
    }
    :convict => if not @guilty.has(charge) {
      before = @suspected.size
      @suspected.retain(
        one => one.blame() != blame and (one.harm, one.victim) != (charge.harm, charge.victim)
      )

      // Old news is forgotten.
      is_settling = @suspected.size < before or @doubted.has(blame)
      if is_harm_new or is_settling or not @guilty.any(one => one.blame() == blame) {
        @guilty.push(charge)
      }
    }
  }

  if act == :convict { _ = @doubted.swap_remove(blame) }
}

fn Model.follow(edit self, step: Step) {
  match step {
    :happen(harm, victim) => _ = @happen(harm, victim)
    :undo(harm, victim) => _ = @harms.swap_remove((harm, victim))
    :full(:clear, who, harm, victim) if who == victim.who => _ = @harms.swap_remove((harm, victim))
    :full(:deny, :oswald, _, _) => {}  // Neither mask takes his word.
    :full(act, who, harm, victim) => {
      is_harm_new = act == :convict and @happen(harm, victim)
      if who != victim.who and (act is not :accuse | :deny or @harms.has((harm, victim))) {
        @act(act, Charge { who, harm, victim }, is_harm_new)
      }
    }
    :short(act, who) => if @crime is some((harm, victim)) and who != victim.who {
      @act(act, Charge { who, harm, victim }, false)
    }
  }
}

test "a whodunit goes as the model's does" (steps: List<Step>) {
  var performance = Performance(known_deal()), model = Model {}
  for step in steps {
    _ = performance.stage(read_line(step.line()).developments[0])
    model.follow(step)
    facts = model.harms.map(((harm, victim)) => Matter.fate(harm.fate, victim.who))
      + model.guilty.map(charge => charge.blame())
    expect performance.play.plot.facts == Set.of(facts)
    doubts = performance.play.rumors().filter(rumor => not rumor.holds)
    expect Set.of(doubts.map(rumor => rumor.matter)) == model.doubted
    expect performance.casebook.accusations == model.suspected.map(charge => charge.blame())
    expect performance.casebook.crime
      == model.crime.map(((harm, victim)) => Crime { deed: harm.fate, victim: victim.who })
  }
}
