// Who has a right to a title: whoever is on the throne, and whoever is married to them.
import ./cast { Character, Gender, couple }
import ./plot { Plot }
import ./rules

pub data Court { monarch: Character? = none, consort: Character? = none }

spec fn reigns(who: Character, plot: Plot) -> Bool { plot.facts.has(:fate(:crowned, who)) }

spec fn is_consort(who: Character, plot: Plot) -> Bool {
  any matter in plot.facts {
    matter is :marriage(pair)
      and ((pair.first == who and reigns(pair.second, plot))
        or (pair.second == who and reigns(pair.first, plot)))
  }
}

pub fn court_of(plot: Plot) -> Court {
  proved require rules.is_consistent(plot)

  // Only the facts count, and it doesn't matter who's dead.
  claim every who: Character { (result.monarch == who) == reigns(who, plot) }
  claim every who: Character { (result.consort == who) == is_consort(who, plot) }

  monarch = Character.all.first_where(who => plot.facts.has(:fate(:crowned, who)))
    else return Court {}
  consort = Character.all.first_where(
    who => couple(who, monarch) is some(pair) and plot.facts.has(:marriage(pair))
  )

  Court { monarch, consort }
}

pub fn Court.has(self, who: Character) -> Bool { @monarch == who or @consort == who }

// Who "the king" is, for a man, or "the queen", for a woman.
pub fn Court.holder(self, gender: Gender) -> Character? {
  claim every who: Character {
    (result == who)
      == (who.gender == gender
        and (@monarch == who or (@consort == who and @monarch?.gender != gender)))
  }

  if @monarch?.gender == gender { return @monarch }
  if @consort?.gender == gender { @consort } else { none }
}
