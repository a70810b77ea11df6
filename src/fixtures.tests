// What the tests of several modules share.
import ./cast { Character, couple }
import ./plot { Matter }
import ./wishes { Deal, Loyalties }

pub fn wedding(one: Character, other: Character) -> Matter {
  :marriage(couple(one, other) else panic("two characters"))
}

// Both masks love Ada and hate Oswald. Comedy loves Felix, and wants him to marry Viola. Tragedy
// loves Bruno, and wants him crowned.
pub fn known_deal() -> Deal {
  Deal {
    comedy: Loyalties {
      darling: :felix,
      friend: :ada,
      foe: :oswald,
      dream: wedding(:felix, :viola),
    },
    tragedy: Loyalties {
      darling: :bruno,
      friend: :ada,
      foe: :oswald,
      dream: :fate(:crowned, :bruno),
    },
  }
}
