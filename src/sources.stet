// Finds whose word each quotation is, from what's said before or after it.
import ./cast { Character }
import ./clauses { Clause, Part }
import ./plot { Source }

fn has_event(parts: [Part]) -> Bool { parts.any(part => part is :word(:verb(_))) }

fn has_verdict(parts: [Part]) -> Bool { parts.any(part => part is :word(:falsehood | :truth)) }

fn first_named(part: Part?) -> Character? {
  if part is some(:people(people)) { people.first() } else { none }
}

// The source that the clause gives outside any quotation. `subject` is who speaks in "and says".
fn source_in(clause: Clause, subject: Character?) -> Source? {
  parts = clause.narration()
  if parts.find(:word(:says)) is some(at) {
    speaker =
      parts[..at].last_where(part => not part.is_little_word() and part is not :word(:unnamed(_)))
    return :rumor(
      if speaker is none {
        first_named(parts.get(at + 1)) else subject
      } else {
        first_named(speaker)
      }
    )
  }

  is_passed_on = parts.has(:word(:rumor)) and not has_verdict(clause.parts)
  if is_passed_on or parts.any(part => part is :word(:hears | :hearsay)) {
    :rumor(none)
  } else {
    none
  }
}

// The source that the clause gives, if that's all it does.
fn bare_source(clause: Clause) -> Source? {
  if clause.quotation is none and not has_event(clause.parts) {
    source_in(clause, none)
  } else {
    none
  }
}

// The clause like "says Ada" that follows the quotation which begins here, and its source.
fn tag_of(clauses: [Clause], start: Int) -> (Int, Source)? {
  at = start + try clauses[start..].find_where(clause => {
    clause.quotation != clauses[start].quotation and not clause.parts.is_empty()
  })

  (opening, tag) = (clauses[at - 1].end, clauses[at])

  // After a stop, `Ada says, "Viola is ill"` is the source of something else.
  leads_on = tag.quotation is not none
    or (tag.end == :pause(:comma)
      and (clauses[at + 1].quotation is not none or has_event(clauses[at + 1].parts)))
  is_tag = match opening {
    :and_ | :pause(:link) => tag.parts.last() == :word(:says) and not leads_on
    _ if tag.parts[0] == :word(:says) => true
    :pause(:comma) if tag.parts is [:people(_), :word(:says), ..] => true
    else => not (has_event(tag.narration())
      or has_verdict(tag.narration())
      or (opening == :stop and leads_on))
  }

  if is_tag { (at, try source_in(tag, none)) } else { none }
}

// What a sentence has said so far, outside its quotations.
data Narration {
  subject: Character? = none,
  announced: Source? = none,  // by an "Ada says" that has yet to say anything
  latest: Source? = none,     // of whatever was said last
}

// For each clause, the source of the quotation that it's in, if it's in one that has a source.
pub fn quoted_sources(clauses: [Clause]) -> List<Source?> {
  var sources = List<Source?>(), sentence = Narration {}, tag: (Int, Source)? = none
  for at, clause in clauses {
    narration = clause.narration()
    if tag?.0 != at and source_in(clause, sentence.subject) is some(source) {
      if has_event(narration) { sentence.latest = source } else { sentence.announced = source }
    }

    if narration.first() is some(:people(_)) or sentence.subject is none {
      sentence.subject = first_named(narration.first_where(part => part is :people(_)))
    }

    if clause.quotation is not none and clause.quotation != clauses.get(at - 1)?.quotation {
      // Ada goes on in `"Alas," says Ada. "Felix is dead."`
      resumed = if clauses.get(at - 1) is some(last) { bare_source(last) } else { none }
      tag = if sentence.announced is none { tag_of(clauses, at) } else { none }
      sentence.latest = sentence.announced.take() else tag?.1 else sentence.latest else resumed
    }

    sources.push(if clause.quotation is none { none } else { sentence.latest })
    goes_on = clause.quotation is not none and clause.quotation == clauses.get(at + 1)?.quotation
    if clause.end == :stop and not goes_on { sentence = Narration {} }
  }

  sources
}
