// Follows a sentence from clause to clause: whose word it is, who acts, and what's only planned.
import ./cast { Character }
import ./clauses { Part, ends_with_be, first_people, has, innermost, last_people, people_at }
import ./events { main_verb }
import ./openings { Role }
import ./plot { Source }
import ./reading { Verdict }
import ./tokens { Token }
import ./vocabulary { Verb }

// What a clause inherits from those before it in its sentence.
pub data Context {
  subject: List<Character> = [],  // whoever was named last before the event

  // Who acts, and who's to carry out a plan. Each is empty for someone who isn't in the cast, and
  // none if there's no telling.
  doers: List<Character>? = none,
  agents: List<Character>? = none,
  source: Source = :stage,
  is_reported: Bool = false,  // so that even "it's true" is only somebody's word
  is_passive: Bool = false,
  is_prevented: Bool = false,  // as in "keeps Felix from being robbed and killed"
  is_committing: Bool = false,  // as in "orders the death of Felix and the ruin of Ada"
  is_cleared: Bool? = none,  // if the clause tells of a clearing, which may be denied or prevented
  is_forecast: Bool = false,
  is_sourced: Bool = false,  // whether a clause may give the source of those before it
  verdict: Verdict? = none,
  verdict_quoted: Source? = none,  // the source of the quotation that the verdict is in
}

// What's only forecast is a rumor, even if nobody is quoted.
pub fn Context.source_of(self, is_forecast: Bool) -> Source {
  if is_forecast and @source == :stage { :rumor(none) } else { @source }
}

// Whoever does the saying at this position.
fn speakers(parts: [Part], at: Int, context: Context) -> List<Character> {
  if at > 0 {
    return people_at(
      parts,
      parts[..at].find_last_where(part => not part.is_little_word()) else return [],
    )
  }

  // The clause is like "says Ada", or else like "and says that Felix is dead".
  if main_verb(parts) is none { return people_at(parts, 1) }
  if parts.get(1) is some(:people(_) | :word(:other | :that)) { context.subject } else { [] }
}

// The clause without the "Ada says" or "Ada hears" whose verb is at this position.
fn what_is_said(parts: [Part], at: Int, tellers: [Character] = []) -> List<Part> {
  if main_verb(parts[..at]) is not none { return copy parts }

  // In "Ada claims to be queen", it's said of Ada.
  if parts.get(at + 1) == :word(:infinitive) { return copy parts }

  // "Ada doesn't think that he's dead" is her word that he isn't.
  negation = parts[..at].last_items(1).filter(part => part == :word(:negation))
  is_teller_next = at == 0 and main_verb(parts) is none and parts.get(1) is some(:people(_))
  said = parts[at + if is_teller_next { 2 } else { 1 }..]

  // She speaks of herself in "denies killing Felix" and "claims not to have killed Felix".
  is_own = said is [:word(:prevents(_)), :word(:commits(_)), ..]
    | [:word(:negation), :word(:infinitive), :word(:helper), ..]
  if not is_own { return negation + said }
  subject: Part = if tellers.is_empty() { :word(:other) } else { :people(tellers) }
  [subject] + negation + said
}

// Notes whose word the clause is, and returns what it says.
pub fn Context.read_source(edit self, parts: [Part]) -> List<Part> {
  if parts.find(:word(:says)) is some(at) {
    tellers = speakers(parts, at, self)
    @source = :rumor(tellers.first())
    @is_reported = true
    return what_is_said(parts, at, tellers)
  }

  if has(parts, :hears) or has(parts, :hearsay) { @is_reported = true }
  if (has(parts, :falsehood) or has(parts, :truth)) and not @is_reported {
    @source = :stage
  } else if (@is_reported or has(parts, :rumor)) and @source == :stage {
    @source = :rumor(none)
  }

  if parts.find(:word(:hears)) is some(at) { what_is_said(parts, at) } else { copy parts }
}

// The clause with its subject named, if it leaves that out and we can tell who's meant.
pub fn Context.with_subject(self, take parts: List<Part>) -> List<Part> {
  some(:word(:unnamed(role))) = parts.first() else return parts
  meant = match role {
    :doer => @doers
    :agent => @agents
    :victim => @subject
  }

  match meant {
    none => _ = parts.remove(0)
    some([]) => parts[0] = :word(:other)
    some(people) => parts[0] = :people(people)
  }

  parts
}

// The names that could be a subject, which Felix's can't in "has Felix killed" or "tells Felix Ada
// is ill".
fn subjects(parts: [Part]) -> List<List<Character>> {
  var found = List<List<Character>>()
  for at, part in parts {
    :people(people) = part else continue
    if parts.get(at - 1) != :word(:cause) and parts.get(at + 1) is not some(:people(_)) {
      found.push(people)
    }
  }

  found
}

// Notes who acts in a clause with an event. Before a state or a plan it's whoever is named first,
// as in "Oswald finds Felix dead" or "Oswald hires Bruno to kill Felix".
pub fn Context.read_doers(edit self, before: [Part], verb: Verb) {
  // It's still Viola after "Viola knows who killed Felix".
  inner = innermost(before)
  is_asked = inner.first() == :word(:finds_out) and inner[1..].all(part => part.is_little_word())
  own = if is_asked { before } else { inner }
  if first_people(own).is_empty() and not @subject.is_empty() { return }
  plan_at = own.find(:word(:infinitive))
  named = subjects(own)
  @doers = if named.is_empty() {
    []
  } else if verb.grammar != :state and plan_at is none {
    named.last()
  } else if has(own, :stranger) {
    none
  } else {
    named.first()
  }

  agents = last_people(own[..plan_at else 0])
  @agents = if agents.is_empty() { @doers } else { agents }
}

// Notes who acts in a clause with no event. `said` is the clause without its "Ada says".
pub fn Context.read_idle_doers(edit self, whole: [Part], said: [Part], end: Token) {
  own = if first_people(innermost(said)).is_empty() { said } else { innermost(said) }
  is_only_talk =
    said is [:word(_)] | [:word(:to), :people(_), ..] or (said.is_empty() and end is not :pause(_))
  if is_only_talk and whole.first() is some(:people(people)) {
    @doers = people  // as in "Ada hears the news" or "Ada tells Viola a lie"
  } else if has(own, :stranger) {
    // Between commas, it may only be an aside, as in "Bruno, his sword raised, kills Felix".
    @doers = if end is not :pause(_) and first_people(own).is_empty() { [] } else { none }
  } else if own.find_where(part => part is :people(_)) is some(at) {
    // Ada may be the subject of "meanwhile Ada", but she isn't of "meets Ada".
    is_unclear = at == own.size - 1
      and own.get(at - 1) is some(:word(token))
      and token is not :that | :finds_out
    @doers = if is_unclear { none } else { subjects(own).first() }
  } else if own is [:word(:other), :word(:other | :be), ..] {
    @doers = none  // There's no telling "guards arrive" from "drinks wine".
  } else {
    return
  }

  @agents = @doers
}

// In "Ada stops Oswald from killing Felix", Ada acts, and any further deed that's stopped is
// Oswald's. `outer` is the context before the clause.
pub fn Context.read_preventer(edit self, parts: [Part], outer: Context, goes_on: Bool) {
  at = parts.find_where(part => part is :word(:prevents(_))) else return

  // The passive goes on in "Oswald is cleared of killing Felix and released".
  if @is_cleared is not none and ends_with_be(parts[..at]) and parts[at + 1] != :word(:that) {
    @subject = last_people(parts[..at])
    @is_passive = true
    @is_prevented = false
    return
  }

  is_suffered = @is_passive or has(parts[at..], :cause)
  if not is_suffered { @is_prevented = false }

  is_motive = main_verb(parts) is some((event, _)) and event < at
  if is_motive or parts.get(at + 1) != :word(:that) { return }
  @doers = if goes_on { outer.doers } else { first_people(innermost(parts[..at])) }
  @agents = people_at(parts, at + 2)
  if not is_suffered { @subject = @doers else [] }
}

// Whether the last to be named is a pronoun that stands for nobody, as in "Viola finds him dead".
// That's no subject in "makes her fortune" or "for her".
fn ends_with_nobody(before: [Part]) -> Bool {
  at = before.find_last_where(
    part => part is :people(_) or (part is :word(token) and token.is_someone())
  ) else return false
  before[at] is :word(_)
    and before.get(at - 1) is not some(:word(:cause | :preposition | :to | :by))
}

// Whether the words before a verb are as in "schemes to have Felix killed".
fn is_arranged(before: [Part]) -> Bool {
  before.last_items(3) is [:word(:infinitive), :word(:helper | :be | :cause), :people(_)]
}

// Whether the words after an event are like "is planned", and unlike "as planned".
fn is_called_planned(after: [Part]) -> Bool {
  after.find(:word(:forecast)) is some(at) and ends_with_be(after[..at])
}

// Whether the words before a verb prevent it. Stopping someone from stopping it doesn't.
fn is_prevented(before: [Part]) -> Bool {
  own = before[before.find_last_where(part => part is :word(:verb(_))) else 0..]
  own.count(part => part == :word(:prevents(true))) % 2 == 1
}

// A clause with no subject of its own shares the last one, as in "Felix is robbed and banished".
pub fn Context.read_subject(edit self, before: [Part], after: [Part], unnamed: Role?) {
  is_nobody = ends_with_nobody(before)
  named = if is_nobody { [] } else { last_people(innermost(before)) }
  is_shared = named.is_empty()
    and not is_nobody
    and not before.any(part => part is :word(:other | :stranger | :that | :finds_out))
  if not is_shared { @subject = named }
  @is_passive = ends_with_be(before)
    or is_arranged(before)
    or (before is [] | [:word(:infinitive)] and @is_passive)
  @is_prevented = is_prevented(before)
    or ((before is [] | [:word(:infinitive)] or unnamed == :victim) and @is_prevented)

  // As in "denies killing Felix and robbing Ada".
  is_listed = unnamed == :agent and before.any(part => part is :word(:prevents(_)))
  @is_committing = before.any(part => part is :word(:commits(_)))
    or ((before.is_empty() or is_listed) and @is_committing)
  @is_cleared = if has(before, :commits(:cleared)) {
    @is_prevented
      and not (has(before, :negation) or has(before, :falsehood) or has(after, :falsehood))
  } else if is_listed {
    @is_cleared.map(is_made => is_made and @is_prevented)
  } else {
    none
  }

  @is_forecast = has(before, :forecast)
    or has(before, :plan)
    or has(before, :infinitive)
    or is_called_planned(after)
    or ((before.is_empty() or unnamed == :agent) and @is_forecast)
}

// Goes back to the people that the sentence was about before a "who" or an aside.
pub fn Context.resume(edit self, outer: Context) {
  @subject = outer.subject
  @doers = outer.doers
  @agents = outer.agents
}
