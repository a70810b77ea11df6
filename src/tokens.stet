// What the scanner makes of a line: just the things in it that matter to the plot.
import ./cast { Character, Gender }
import ./openings { Role }
import ./vocabulary { Verb }

pub type Token =
  | person(Character)
  | titled(Character)  // one whose title may crown them, as in "King Felix"
  | everyone
  | everyone_but(List<Character>)
  | everyone_else
  | subject_pronoun(Gender)
  | object_pronoun(Gender?)
  | owner(Gender?)  // the "his", "her" or "their" of a death
  | they
  | oneself
  | unnamed(Role)  // the subject that's left out after "and", as in "and takes the throne"
  | stranger       // comes before a subject who isn't in the cast, as in "the cook arrives"
  | verb(Verb)
  | unowned_death        // of nobody who's named, as in "the corpse"
  | be                   // makes the next verb passive
  | cause                // as in "throws Felix in prison"
  | commits(Commission)  // as in "orders the death of Felix"
  | helper               // may come between a verb and its subject, as in "Ada keeps saying"
  | that                 // before a subject, as in "learns that Felix is dead"
  | by
  | preposition
  | out_of  // before what's left behind or lost, as in "out of prison"
  | to
  | infinitive  // the "to" before a deed
  | negation
  | prevents(is_done: Bool)  // before a deed that someone stops, or fails to
  | falsehood                // as in "it was a lie"
  | truth
  | own_rumor  // follows a falsehood that must be the liar's own, as in "Ada lied to Viola"
  | rumor      // the thing itself, which may be called true or false
  | hearsay    // as in "perhaps" or "it is said"
  | says
  | hears
  | finds_out  // what follows is a fact, with a subject of its own
  | forecast   // as in "will" or "plans to"
  | plan       // as in "the plot", which may be called off
  | and_
  | but
  | pause(Pause)  // any other break between clauses
  | stop          // the end of a sentence
  | quotation_mark
  | mention(Character)  // in words that were taken out, for a pronoun to reach back to
  | other

// What's said of someone and a deed. It's unconfessed in "doesn't confess to killing Felix".
pub type Commission = done | unconfessed | cleared

// A link is a word such as "then" or "because".
pub type Pause = comma | link | who

pub fn Token.is_break(self) -> Bool { self is :and_ | :but | :pause(_) | :stop }

pub fn Token.is_someone(self) -> Bool {
  self is :person(_)
    | :titled(_)
    | :everyone
    | :everyone_but(_)
    | :everyone_else
    | :subject_pronoun(_)
    | :object_pronoun(_)
    | :owner(_)
    | :they
    | :oneself
}

// Whether the token may stand for someone who was mentioned before it.
pub fn Token.is_pronoun(self) -> Bool { @is_someone() and self is not :person(_) | :titled(_) }
