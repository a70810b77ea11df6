// Who has a right to a title: whoever is on the throne, and whoever is married to them.
import ./cast { Character, Gender, couple }
import ./plot { Plot }
import ./rules

// The heirs are those whom a title may crown.
pub data Court {
  monarch: Character? = none,
  consort: Character? = none,
  heirs: List<Character> = [],
}

spec fn reigns(who: Character, plot: Plot) -> Bool { plot.facts.has(:fate(:crowned, who)) }

spec fn is_consort(who: Character, plot: Plot) -> Bool {
  any matter in plot.facts {
    matter is :marriage(pair)
      and ((pair.first == who and reigns(pair.second, plot))
        or (pair.second == who and reigns(pair.first, plot)))
  }
}

pub fn court_of(plot: Plot) -> Court {
  proved require rules.is_consistent(plot)

  // Only the facts count, and it doesn't matter who's dead.
  claim every who: Character { (result.monarch == who) == reigns(who, plot) }
  claim every who: Character { (result.consort == who) == is_consort(who, plot) }

  // A title can only crown the living, and only until anyone has been on the throne.
  claim every who: Character {
    result.heirs.has(who) == (not plot.has_had_monarch and not plot.facts.has(:fate(:dead, who)))
  }

  if not plot.has_had_monarch {
    return Court { heirs: Character.all.filter(who => not plot.is_dead(who)) }
  }

  monarch = Character.all.first_where(who => plot.facts.has(:fate(:crowned, who)))
    else return Court {}
  consort = Character.all.first_where(
    who => couple(who, monarch) is some(pair) and plot.facts.has(:marriage(pair))
  )

  Court { monarch, consort }
}

// Who "the king" is, for a man, or "the queen", for a woman.
pub fn Court.holder(self, gender: Gender) -> Character? {
  claim every who: Character {
    (result == who)
      == (who.gender == gender
        and (@monarch == who or (@consort == who and @monarch?.gender != gender)))
  }

  if @monarch?.gender == gender { return @monarch }
  if @consort?.gender == gender { @consort } else { none }
}
