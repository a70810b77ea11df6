import ./lexicon { dictionary }
import ./vocabulary { Verb }

const dies = Token.verb(Verb { sense: :fate(:dead), holds: true, grammar: :intransitive })
const is_ruined = Token.verb(Verb { sense: :fate(:ruined), holds: true, grammar: :intransitive })

expect scan("The POET suddenly died.") == [:person(:felix), dies, :stop]
expect scan("Felix doesn't die") == [:person(:felix), :negation, dies]
expect scan("No, Felix dies") == [:pause(:comma), :person(:felix), dies]
expect scan("Viola loses all her money") == [:person(:viola), is_ruined]
expect scan("Felix's dog dies") == [:stranger, :other, :other, dies]
expect scan("Felix's") == [:person(:felix), :be]

test "every phrase in the dictionary can be typed" {
  for phrase, token in dictionary {
    // These two are only events when they're somebody's.
    if phrase is "corpse" | "funeral" {
      expect scan("Felix's {phrase}") == [:person(:felix), :be, token]
    } else {
      lead = if token is :falsehood | :truth { "it" } else { "x" }
      expect (phrase, scan("{lead} {phrase}")) == (phrase, [:other, token])
    }
  }
}
