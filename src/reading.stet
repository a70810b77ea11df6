// Reads a line as developments in the plot. Of what has happened so far, it only knows who has
// which title or may gain one, and whether there's a crime.
import ./asides { is_aside_clause }
import ./cast { Character, couple }
import ./clauses {
  Clause, Part, ends_with_be, first_people, has, innermost, last_people, latest, listed, mention,
  or_else, people_after, people_at,
}
import ./context { Context }
import ./court { Court }
import ./crownings { Crownings, Talk, is_idle_talk }
import ./events { allegation, development, main_verb }
import ./plot { Fate, Matter, Outcome, Source }
import ./scanner { scan }
import ./sources { quoted_sources }
import ./titles { with_names }
import ./tokens { Token }
import ./vocabulary { Sense, Verb }

// What a short form such as "Ada accuses Oswald" or "Bruno didn't do it" says about the crime.
pub data Allegation { suspects: List<Character>, holds: Bool, source: Source }

// What one clause says. The culprits are those who did the harm, or who are said not to have.
pub data Development {
  outcomes: List<Outcome>,
  culprits: List<Character> = [],
  deed: Fate? = none,              // the harm that any blame is for
  has_unknown_doer: Bool = false,  // as in "the cook didn't kill Felix"
  source: Source,
  is_plan: Bool = false,           // or a threat, and so no accusation
  is_denied_plan: Bool = false,    // as in "Felix won't die" or "Felix may not survive"
  is_pardon: Bool = false,         // which may save a life, but can't restore one
  is_retraction: Bool = false,     // what "that was a lie" stands for
  allegation: Allegation? = none,  // which takes the place of any outcomes, if there's a crime
}

pub fn Development.has_doer(self) -> Bool { @has_unknown_doer or not @culprits.is_empty() }

// The denial as one that touches neither anyone's guilt, nor a harm that has happened.
pub fn Development.about_nobody(self) -> Development {
  Development { ..self, culprits: [], deed: none, has_unknown_doer: true, is_plan: false }
}

fn Development.attribute_to(edit self, source: Source) {
  @source = source
  if edit @allegation is some(alleged) { alleged.source = source }
}

// A judgment on earlier news, as in "that was a lie" or "the rumor is true".
pub data Verdict {
  is_true: Bool,
  is_of_rumor: Bool,
  source: Source,
  named: List<Character> = [],    // who must have a part in that news, as Ada must in "Ada lied"
  is_of_own_rumor: Bool = false,  // so that they must have started it, as in "Ada lied to Viola"
}

// The verdicts are staged first.
pub data Reading { verdicts: List<Verdict>, developments: List<Development> }

pub type Confusion = no_event | no_one_named | needs_two

// Whether the clause is like "at the funeral" or "in a duel", when nobody has been named yet.
fn is_setting(parts: [Part], context: Context) -> Bool {
  is_bare = parts.size == 1 or (parts.size == 2 and parts[0] is :word(:preposition | :out_of))
  is_bare and context.subject.is_empty()
}

// The clause's parts, where "his death" is that of whoever the line has told of as dead, if anyone.
// The last man named may only be the killer.
fn with_deceased(clause: Clause, dead: [Character]) -> List<Part> {
  (gender, at) = clause.owner else return clause.parts
  var parts = copy clause.parts
  owners = if gender is none { copy dead } else { latest(dead, gender) }
  if not owners.is_empty() {
    parts[at] = :people(owners)
  } else if parts[at] is :word(_) and parts[at + 1..] is [:word(:be), :word(:verb(_)), ..] {
    parts.remove_range(at, at + 2)
    parts[at] = :word(:unowned_death)
  }

  parts
}

// Whether the clause is about a death without saying whose, as "Viola finds the corpse" is. That
// only sets the scene in "at the funeral", or after another event.
fn is_about_unowned_death(parts: [Part]) -> Bool {
  at = parts.find(:word(:unowned_death)) else return false
  if parts.size == 1 or parts[..at] is [:word(:preposition)] { return false }
  (event, _) = main_verb(parts) else return true
  at < event and not first_people(parts[..at]).is_empty() and parts[at - 1] != :word(:preposition)
}

// Who's named in "Ada lied", "Ada was lying", "Ada's rumor" or "the rumor about Ada".
fn named_in_verdict(parts: [Part]) -> List<Character> {
  if parts.find(:word(:own_rumor)) is some(at) { return last_people(parts[..at]) }
  own = innermost(parts)
  match if own.first() is some(:word(:that | :finds_out)) { own[1..] } else { own } {
    [:people(people), .., :word(:falsehood)] if not has(own, :other) => people
    [:people(people), :word(:be), :word(:falsehood | :rumor), ..] => people
    [:word(:rumor), :word(:other | :preposition), :people(people), ..] => people
    else => []
  }
}

fn verdict_in(parts: [Part], context: Context) -> Verdict? {
  at = try parts.find_where(part => part is :word(:falsehood | :truth))
  is_true = has(parts, :falsehood) == has(parts, :negation)

  // "It may be true" and "Ada schemes to cancel it" settle nothing.
  is_forecast = has(parts[..at], :forecast)
    or parts[..at].last_where(part => part != :word(:negation)) == :word(:infinitive)
  Verdict {
    is_true,
    is_of_rumor: has(parts, :rumor),
    source: context.source_of(is_forecast),
    named: named_in_verdict(parts),
    is_of_own_rumor: has(parts, :own_rumor),
  }
}

// Whether the clause is like "Viola hopes" or "or so he plans", and unlike "as he planned".
fn is_bare_hope(parts: [Part]) -> Bool {
  parts is [:people(_), :word(:forecast)] | [:word(:other), :people(_), :word(:forecast)]
}

// Whether the clause is like ", says Ada", and unlike "and tells Ada" or "when she hears the news",
// which only say what happens next. `opening` is the break before it.
fn gives_source(parts: [Part], opening: Token) -> Bool {
  if parts.last() == :word(:says) { return true }  // "and Ada says so"
  if has(parts, :says) or has(parts, :hears) { return opening is not :and_ | :pause(:link) }
  has(parts, :hearsay) or has(parts, :rumor)
}

// Whether the clauses begin like `and Ada cries, "Alas!"` or `crying "Alas!"`, which give no source
// for what came before.
fn only_quotes(rest: [Clause], opening: Token) -> Bool {
  rest.first_items(2).any(clause => clause.quotation is not none)
    and (rest[0].quotation is not none or rest[0].end != :stop)
    and has(rest[0].narration(), :says)
    and (opening is :and_ | :pause(:link) or first_people(rest[0].narration()).is_empty())
}

// Whether the sentence goes back to its subject, as it does after "Bruno stabs Felix, who dies,"
// with "and flees".
fn resumes(rest: [Clause]) -> Bool {
  rest.first() is some(next) and next.parts.is_empty() and next.end is :and_ | :but | :pause(:link)
}

// Whether a title in the clause would be part of what's only talked of, or of a crowning that's
// prevented.
fn is_unreal(told: Development, verb: Verb, context: Context, is_alleged: Bool) -> Bool {
  told.source != :stage
    or told.is_denied_plan
    or (is_alleged and told.allegation is some(alleged) and alleged.source != :stage)
    or (context.is_prevented and verb.sense == :fate(:crowned))
}

fn killed_in(told: Development) -> List<Character> {
  told.outcomes.filter_map(outcome => if outcome.misfortune() is some((who, :dead)) {
    who
  } else {
    none
  })
}

fn tells_crime(told: Development) -> Bool {
  told.source == :stage
    and told.outcomes.any(outcome => outcome.misfortune() is some((_, harm)) and harm.is_crime())
}

// Reads a line whose titles have been taken out, and finds which of those may crown someone.
fn read_named(line: Str, has_crime: Bool) -> (Reading, Crownings) {
  var developments = List<Development>(), verdicts = List<Verdict>()
  var context = Context {}, first_untagged = 0, is_after_event = false
  var opening = Token.stop  // the break before the clause
  var awaits_verb = false   // as "Viola" does before ", who is poor, dies"
  var follows_name = false  // and its comma, with no event yet
  var crownings = Crownings(), may_have_crime = has_crime
  var dead = List<Character>()  // in this line, even by rumor, with the latest last
  all = clauses.split(scan(line))
  quoted = quoted_sources(all)

  // A quotation's source has the last word, whatever is said inside it or after it.
  var quoted_events = List<(Int, Source)>(), quoted_verdict: Source? = none
  for place, clause in all {
    outer = copy context

    // A part such as "and taking the throne" goes on with the last one, and has no doer of its own.
    unnamed = if clause.parts.first() is some(:word(:unnamed(role))) { role } else { none }
    goes_on = unnamed is some(:agent | :victim)
    whole = context.with_subject(with_deceased(clause, dead))
    parts = context.read_source(whole)
    if is_about_unowned_death(parts) { fail Confusion.no_one_named }
    if gives_source(whole, opening) and not only_quotes(all[place..], opening) {
      context.is_sourced = true
    }

    // The name is part of what's said in "King Felix, they say, is dead".
    if awaits_verb
        and context.source != :stage
        and clause.end == :pause(:comma)
        and opening == :pause(:comma) {
      crownings.attribute_to(context.source)
    }

    var is_talk = context.source != :stage
    event = if is_setting(parts, context) { none } else { main_verb(parts) }
    if event is some((at, verb)) {
      context.read_subject(parts[..at], parts[at + 1..], unnamed)
      if not goes_on { context.read_doers(parts[..at], verb) }
      var told = development(parts, at, verb, context)
      told.allegation = allegation(parts, at, verb, context, is_cited: has(whole, :says))

      // With no crime, "Ada accuses Oswald" is no talk, but a disgrace.
      is_alleged = told.allegation is not none and (may_have_crime or told.outcomes.is_empty())
      if is_unreal(told, verb, context, is_alleged) { is_talk = true }
      if not is_alleged { crownings.read_misfortunes(told.outcomes) }
      mention(edit dead, killed_in(told))
      if tells_crime(told) { may_have_crime = true }
      if not told.outcomes.is_empty() or told.allegation is not none {
        if quoted[place] is some(source) { quoted_events.push((developments.size, source)) }
        developments.push(told)
      }
    } else {
      if is_idle_talk(parts) { is_talk = true }
      named = or_else(first_people(innermost(parts)), first_people(parts))
      context.subject = or_else(people_after(parts, :cause), or_else(named, context.subject))
      if not goes_on { context.read_idle_doers(whole, parts, clause.end) }
      if verdict_in(parts, context) is some(verdict) {
        context.verdict = verdict
        quoted_verdict = quoted[place]
      }

      if opening == :pause(:comma) and clause.end == :stop and is_bare_hope(parts) {
        for edit earlier in developments[first_untagged..] { earlier.is_plan = true }
        context.source = context.source_of(is_forecast: true)
        context.is_sourced = true
      }

      // "Felix is dead, says Ada" makes a rumor of all that came before.
      is_tag =
        clause.end == :stop or (is_after_event and parts.all(part => part == :word(:hearsay)))
      if is_tag and context.is_sourced and context.source != :stage {
        for edit earlier in developments[first_untagged..] {
          if earlier.source != context.source { earlier.attribute_to(context.source) }
        }

        first_untagged = developments.size
        crownings.attribute_to(context.source)
        if context.is_reported and edit context.verdict is some(earlier) {
          earlier.source = context.source
        }
      }
    }

    talk: Talk = if not is_talk {
      :absent
    } else if outer.source == :stage {
      :begun
    } else {
      :continued
    }

    crownings.read(clause, talk, is_spoken: quoted[place] is not none, source: context.source)
    context.read_preventer(parts, outer, goes_on)
    if opening != :pause(:who) {
      if follows_name and is_aside_clause(opening, clause, all[place + 1..]) {
        context.resume(outer)
      }

      if not clause.parts.is_empty() {
        awaits_verb = clause.parts is [:people(_)]
        follows_name =
          event is none and clause.parts is [.., :people(_)] and clause.end == :pause(:comma)
      }
    } else if clause.end == :pause(:comma) and (awaits_verb or resumes(all[place + 1..])) {
      context.resume(outer)
    }

    is_after_event = event is not none and clause.end is :pause(_)
    opening = clause.end
    if clause.end == :but { context.is_reported = false }
    if clause.end == :stop {
      if developments.is_empty() and context.verdict is some(verdict) {
        verdicts.push(Verdict { ..verdict, source: quoted_verdict else verdict.source })
      }

      context = Context {}
      crownings.end_sentence()
      first_untagged = developments.size
    }
  }

  for (at, source) in quoted_events { developments[at].attribute_to(source) }
  if not developments.is_empty() { return (Reading { verdicts, developments }, crownings) }

  // With no event, the last word stands, as in "It's true. No, it's a lie."
  (Reading { verdicts: [verdicts.last() else fail Confusion.no_event], developments }, crownings)
}

// The idle sentence keeps a line like "According to Felix, ..." from being taken for the source of
// the crownings too.
fn after_crowning(crowned: [Character], line: Str) -> Text {
  if crowned.is_empty() { return line }
  crowned.map(who => "{who.name} takes the throne. ").join("") + "Meanwhile. {line}"
}

pub fn read_line(line: Str, court: Court = Court {}, has_crime: Bool = false) -> Reading {
  named = with_names(line, court)
  (reading, crownings) = read_named(after_crowning(named.pretenders, named.line), has_crime)
  if named.pretenders.is_empty() { return reading }

  // Only reading the line shows which titles are inside talk, and who has a misfortune.
  crowned = listed(crownings.choose(named.pretenders))
  if crowned == named.pretenders {
    reading
  } else {
    read_named(after_crowning(crowned, named.line), has_crime).0
  }
}
