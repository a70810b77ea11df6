// Reads a line as developments in the plot. Of what has happened so far, it only knows who has
// which title or may gain one, and whether there's a crime.
import ./asides { is_aside_clause }
import ./cast { Character }
import ./clauses {
  Clause, Part, first_people, has, innermost, last_people, latest, mention, or_else, people_after,
}
import ./context { Context }
import ./court { Court }
import ./crownings { Crownings, is_idle_talk, talk_of }
import ./events { allegation, development, main_verb }
import ./findings { Findings }
import ./plot { Fate, Matter, Outcome, Source }
import ./scanner { scan }
import ./sources { quoted_sources }
import ./titles { Named, with_names }
import ./tokens { Token }
import ./vocabulary { Verb }

// What a short form such as "Ada accuses Oswald" or "Bruno didn't do it" says about the crime.
pub data Allegation { suspects: List<Character>, holds: Bool, source: Source }

// What one clause says. The culprits are those who did the harm, or who are said not to have.
pub data Development {
  outcomes: List<Outcome>,
  culprits: List<Character> = [],
  deed: Fate? = none,              // the harm that any blame is for
  has_unknown_doer: Bool = false,  // as in "the cook didn't kill Felix"
  source: Source,
  is_plan: Bool = false,           // or a threat, and so no accusation
  is_denied_plan: Bool = false,    // as in "Felix won't die" or "Felix may not survive"
  is_pardon: Bool = false,         // which may save a life, but can't restore one
  is_retraction: Bool = false,     // what "that was a lie" stands for
  allegation: Allegation? = none,  // which takes the place of any outcomes, if there's a crime
}

pub fn Development.has_doer(self) -> Bool { @has_unknown_doer or not @culprits.is_empty() }

// The denial as one that touches neither anyone's guilt, nor a harm that has happened.
pub fn Development.about_nobody(self) -> Development {
  Development { ..self, culprits: [], deed: none, has_unknown_doer: true, is_plan: false }
}

pub fn Development.attribute_to(edit self, source: Source) {
  @source = source
  if edit @allegation is some(alleged) { alleged.source = source }
}

// A judgment on earlier news, as in "that was a lie" or "the rumor is true".
pub data Verdict {
  is_true: Bool,
  is_of_rumor: Bool,
  source: Source,
  named: List<Character> = [],    // who must have a part in that news, as Ada must in "Ada lied"
  is_of_own_rumor: Bool = false,  // so that they must have started it, as in "Ada lied to Viola"
}

// The verdicts are staged first.
pub data Reading { verdicts: List<Verdict>, developments: List<Development> }

pub type Confusion = no_event | no_one_named | needs_two

// Whether the clause is like "at the funeral" or "in a duel", when nobody has been named yet.
fn is_setting(parts: [Part], context: Context) -> Bool {
  is_bare = parts.size == 1 or (parts.size == 2 and parts[0] is :word(:preposition | :out_of))
  is_bare and context.subject.is_empty()
}

// The clause's parts, where "his death" is that of whoever the line has told of as dead, if anyone.
// The last man named may only be the killer.
fn with_deceased(clause: Clause, dead: [Character]) -> List<Part> {
  (gender, at) = clause.owner else return clause.parts
  var parts = copy clause.parts
  owners = if gender is none { copy dead } else { latest(dead, gender) }
  if not owners.is_empty() {
    parts[at] = :people(owners)
  } else if parts[at] is :word(_) and parts[at + 1..] is [:word(:be), :word(:verb(_)), ..] {
    parts.remove_range(at, at + 2)
    parts[at] = :word(:unowned_death)
  }

  parts
}

// Whether the clause is about a death without saying whose, as "Viola finds the corpse" is. That
// only sets the scene in "at the funeral", or after another event.
fn is_about_unowned_death(parts: [Part]) -> Bool {
  at = parts.find(:word(:unowned_death)) else return false
  if parts.size == 1 or parts[..at] is [:word(:preposition)] { return false }
  (event, _) = main_verb(parts) else return true
  at < event and not first_people(parts[..at]).is_empty() and parts[at - 1] != :word(:preposition)
}

// Who's named in "Ada lied", "Ada was lying", "Ada's rumor" or "the rumor about Ada".
fn named_in_verdict(parts: [Part]) -> List<Character> {
  if parts.find(:word(:own_rumor)) is some(at) { return last_people(parts[..at]) }
  own = innermost(parts)
  match if own.first() is some(:word(:that | :finds_out)) { own[1..] } else { own } {
    [:people(people), .., :word(:falsehood)] if not has(own, :other) => people
    [:people(people), :word(:be), :word(:falsehood | :rumor), ..] => people
    [:word(:rumor), :word(:other | :preposition), :people(people), ..] => people
    else => []
  }
}

fn verdict_in(parts: [Part], context: Context) -> Verdict? {
  at = try parts.find_where(part => part is :word(:falsehood | :truth))
  is_true = has(parts, :falsehood) == has(parts, :negation)

  // "It may be true" and "Ada schemes to cancel it" settle nothing.
  is_forecast = has(parts[..at], :forecast)
    or parts[..at].last_where(part => part != :word(:negation)) == :word(:infinitive)
  Verdict {
    is_true,
    is_of_rumor: has(parts, :rumor),
    source: context.source_of(is_forecast),
    named: named_in_verdict(parts),
    is_of_own_rumor: has(parts, :own_rumor),
  }
}

// Whether the clause is like "Viola hopes" or "or so he plans", and unlike "as he planned".
fn is_bare_hope(parts: [Part]) -> Bool {
  parts is [:people(_), :word(:forecast)] | [:word(:other), :people(_), :word(:forecast)]
}

// Whether the clause is like ", says Ada", and unlike "and tells Ada" or "when she hears the news",
// which only say what happens next. `opening` is the break before it.
fn gives_source(parts: [Part], opening: Token) -> Bool {
  if parts.last() == :word(:says) { return true }  // "and Ada says so"
  if has(parts, :says) or has(parts, :hears) { return opening is not :and_ | :pause(:link) }
  has(parts, :hearsay) or has(parts, :rumor)
}

// Whether the clauses begin like `and Ada cries, "Alas!"` or `crying "Alas!"`, which give no source
// for what came before.
fn only_quotes(rest: [Clause], opening: Token) -> Bool {
  rest.first_items(2).any(clause => clause.quotation is not none)
    and (rest[0].quotation is not none or rest[0].end != :stop)
    and has(rest[0].narration(), :says)
    and (opening is :and_ | :pause(:link) or first_people(rest[0].narration()).is_empty())
}

// Whether the sentence goes back to its subject, as it does after "Bruno stabs Felix, who dies,"
// with "and flees".
fn resumes(rest: [Clause]) -> Bool {
  rest.first() is some(next) and next.parts.is_empty() and next.end is :and_ | :but | :pause(:link)
}

fn killed_in(told: Development) -> List<Character> {
  told.outcomes.filter_map(outcome => if outcome.misfortune() is some((who, :dead)) {
    who
  } else {
    none
  })
}

// How the clauses before this one left off.
type Lead {
  link: Token = :stop,           // the break before the clause
  is_after_event: Bool = false,  // and a pause
  awaits_verb: Bool = false,     // as "Viola" does before ", who is poor, dies"
  follows_name: Bool = false,    // and its comma, with no event yet
}

fn Lead.pass(edit self, clause: Clause, has_event: Bool) {
  if @link is not :pause(:who) and not clause.parts.is_empty() {
    @awaits_verb = clause.parts is [:people(_)]
    @follows_name =
      not has_event and clause.parts is [.., :people(_)] and clause.end is :pause(:comma)
  }

  @is_after_event = has_event and clause.end is :pause(_)
  @link = clause.end
}

// Whether the clause only interrupts its sentence, which then goes back to its subject.
fn Lead.is_interrupted_by(self, clause: Clause, rest: [Clause]) -> Bool {
  if @link is :pause(:who) {
    clause.end is :pause(:comma) and (@awaits_verb or resumes(rest))
  } else {
    @follows_name and is_aside_clause(@link, clause, rest)
  }
}

// A clause, as it stands in its sentence.
type Statement {
  clause: read Clause,
  whole: List<Part>,  // with its subject, even if it leaves that out
  parts: List<Part>,  // the same, without any "Ada says"
  quoted: Source?,    // the source of the quotation that it's in
}

// Reads a line, a clause at a time.
type Reader {
  context: Context = Context {},  // of this sentence
  lead: Lead = Lead {},
  dead: List<Character> = [],  // in this line, even by rumor, with the latest last
  findings: Findings,
  crownings: Crownings,
}

// Notes whose word the first of these clauses is, and returns what it says.
fn Reader.read_source(edit self, rest: [Clause], whole: [Part]) -> List<Part> {
  parts = @context.read_source(whole)
  if gives_source(whole, @lead.link) and not only_quotes(rest, @lead.link) {
    @context.is_sourced = true
  }

  // The name is part of what's said in "King Felix, they say, is dead".
  is_between_commas = @lead.link is :pause(:comma) and rest[0].end is :pause(:comma)
  if @lead.awaits_verb and is_between_commas and @context.source != :stage {
    @crownings.attribute_to(@context.source)
  }

  parts
}

// Reads a clause whose event is the verb at this position. Returns whether a title in it would be
// part of what's only talked of, or of a crowning that's prevented.
fn Reader.read_event(edit self, said: Statement, at: Int, verb: Verb) -> Bool {
  parts = said.parts
  @context.read_subject(parts[..at], parts[at + 1..], said.clause.unnamed())
  if not said.clause.goes_on() { @context.read_doers(parts[..at], verb) }
  var told = development(parts, at, verb, @context)
  told.allegation = allegation(parts, at, verb, @context, is_cited: has(said.whole, :says))

  is_talk = @crownings.read_event(told)
  mention(edit @dead, killed_in(told))
  @findings.add(told, said.quoted)
  is_talk or (@context.is_prevented and verb.sense == :fate(:crowned))
}

// Reads a clause with no event, which may still name a subject, or give a verdict or a source.
fn Reader.read_remark(edit self, said: Statement) {
  parts = said.parts
  named = or_else(first_people(innermost(parts)), first_people(parts))
  @context.subject = or_else(people_after(parts, :cause), or_else(named, @context.subject))
  if not said.clause.goes_on() { @context.read_idle_doers(said.whole, parts, said.clause.end) }
  if verdict_in(parts, @context) is some(verdict) {
    @context.verdict = verdict
    @context.verdict_quoted = said.quoted
  }

  @read_tag(parts, said.clause.end)
}

// A closing "says Ada" makes a rumor of all that came before, and a "Viola hopes" makes a plan.
fn Reader.read_tag(edit self, parts: [Part], end: Token) {
  if @lead.link is :pause(:comma) and end is :stop and is_bare_hope(parts) {
    @findings.mark_planned()
    @context.source = @context.source_of(is_forecast: true)
    @context.is_sourced = true
  }

  is_tag = end is :stop or (@lead.is_after_event and parts.all(part => part == :word(:hearsay)))
  source = @context.source
  if is_tag and @context.is_sourced and source != :stage {
    @findings.attribute_to(source)
    @crownings.attribute_to(source)
    if @context.is_reported and edit @context.verdict is some(earlier) { earlier.source = source }
  }
}

fn Reader.end_sentence(edit self) {
  var verdict = @context.verdict.take()
  if @context.verdict_quoted is some(source) and edit verdict is some(given) {
    given.source = source
  }

  @findings.end_sentence(verdict)
  @crownings.end_sentence()
  @context = Context {}
}

// Reads the first of these clauses.
fn Reader.read_clause(edit self, rest: [Clause], quoted: Source?) {
  clause = rest[0]
  outer = copy @context
  whole = @context.with_subject(with_deceased(clause, @dead))
  parts = @read_source(rest, whole)
  if is_about_unowned_death(parts) { fail Confusion.no_one_named }
  said = Statement { clause, whole, parts, quoted }

  var is_talk = @context.source != :stage
  event = if is_setting(said.parts, @context) { none } else { main_verb(said.parts) }
  if event is some((at, verb)) {
    if @read_event(said, at, verb) { is_talk = true }
  } else {
    @read_remark(said)
    if is_idle_talk(said.parts) { is_talk = true }
  }

  talk = talk_of(is_talk, was_talk: outer.source != :stage)
  @crownings.read(clause, talk, is_spoken: quoted is not none, source: @context.source)
  @context.read_preventer(said.parts, outer, clause.goes_on())
  if @lead.is_interrupted_by(clause, rest[1..]) { @context.resume(outer) }
  @lead.pass(clause, has_event: event is not none)
  if clause.end is :but { @context.is_reported = false }
  if clause.end is :stop { @end_sentence() }
}

fn read_tokens(tokens: [Token], has_crime: Bool, introduced: [Character] = []) -> Reader {
  var reader = Reader { findings: Findings(), crownings: Crownings(has_crime) }
  all = clauses.split(tokens, introduced)
  for at, quoted in quoted_sources(all) { reader.read_clause(all[at..], quoted) }
  reader
}

// The tokens that a line has after a crowning, whoever's that is. They may not be those it has
// alone, since a few words, such as "No" and "Rumor:", have a sense of their own at its very start.
// The idle sentence is there to take an opening "says Ada", which would join the one before it.
fn scan_after_crowning(line: Str) -> List<Token> {
  var tokens = scan("Someone takes the throne. Meanwhile. {line}")
  tokens.remove_range(0, 1 + (tokens.find(:stop) else panic("the crowning is a sentence")))
  tokens
}

// The line as the crowning of one pretender and what follows it, or none if its titles crown
// nobody.
fn read_crowning(named: Named, has_crime: Bool) -> Reading? {
  if named.pretenders.is_empty() { return none }

  // Only reading the line shows which titles are inside talk, and who has a misfortune.
  tokens = scan_after_crowning(named.line)
  var reader = read_tokens(tokens, has_crime, named.pretenders)
  heir = try reader.crownings.choose(named.pretenders)

  // Until now, a pronoun could mean any pretender before they were named. Now it's only the heir.
  if named.pretenders.size > 1 and tokens.any(token => token.is_pronoun()) {
    reader = read_tokens(tokens, has_crime, [heir])
  }

  crowning = Development { outcomes: [Matter.fate(:crowned, heir).affirmed()], source: :stage }
  var developments = reader.findings.into_developments()
  developments.insert(0, crowning)
  Reading { verdicts: [], developments }
}

pub fn read_line(line: Str, court: Court = Court {}, has_crime: Bool = false) -> Reading {
  named = with_names(line, court)
  read_crowning(named, has_crime)
    else read_tokens(scan(named.line), has_crime).findings.into_reading()
}
