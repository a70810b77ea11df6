// The characters of the play below the masks.

pub type Gender = woman | man

pub table Character | title: Str | role: Str | gender: Gender | sketch: Str {
  viola             | "Viola"    | "heiress" | :woman         | "who has read too many novels"
  felix             | "Felix"    | "poet"    | :man           | "who owes money in three cities"
  bruno             | "Bruno"    | "captain" | :man           | "who has never lost a duel, or fought one"
  ada               | "Ada"      | "maid"    | :woman         | "who has a key to every door"
  oswald            | "Oswald"   | "duke"    | :man           | "who smiles more than he needs to"
}

// Two different characters, in the cast's order, so that each pair has only one spelling.
pub data Couple { first: Character, second: Character } where Int(first) < Int(second)

// Returns none if both are the same character.
pub fn couple(one: Character, other: Character) -> Couple? {
  if Int(one) < Int(other) { return Couple { first: one, second: other } }
  if Int(other) < Int(one) { return Couple { first: other, second: one } }
  none
}

pub fn Couple.has(self, who: Character) -> Bool { @first == who or @second == who }

test "a couple is the same in either order, and takes two" (one: Character, other: Character) {
  expect couple(one, other) == couple(other, one)
  expect (couple(one, other) is none) == (one == other)
}
