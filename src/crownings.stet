// Works out which of a line's titles crowns someone. One inside hearsay or a plan doesn't, since
// talk never changes what has happened. Nor does a victim's, since that would make good news of a
// misfortune.
import ./cast { Character }
import ./clauses { Clause, Part }
import ./plot { Source }
import ./reading { Development }

fn marks_talk(part: Part) -> Bool {
  part is :word(:says | :hears | :hearsay | :rumor | :forecast | :plan | :infinitive)
}

fn is_event(part: Part) -> Bool { part is :word(:verb(_)) }

// Whether the parts after a name have that person say, hear, accuse, plan or prevent something.
// They don't in "is said to be ill", "is accused" or "may die".
fn starts_talk(after: [Part]) -> Bool {
  at = after.find_where(part => marks_talk(part) or part is :word(:verb(_) | :prevents(_)))
    else return false
  match after[at..] {
    [:word(:says | :hears), ..] => after[..at].all(part => part.is_little_word())
    [:word(:forecast), :word(:verb(aim)), ..] => aim.is_noun

    // Nothing is foretold of him in "wants revenge".
    [:word(:forecast), :word(:other | :to), ..] => not after.any(part => is_event(part))
    [:word(:forecast)] | [:word(:forecast), :word(:infinitive | :that) | :people(_), ..] => true
    [:word(:infinitive), ..] | [:word(:prevents(_)), :word(:that), ..] => true
    [:word(:verb(verb)), ..] =>
      (verb.is_accusing or verb.is_promise) and not after[..at].has(:word(:be))
    else => false
  }
}

// Whether whoever is named at this position takes part in the clause's talk, and isn't just talked
// of.
fn is_party(parts: [Part], at: Int) -> Bool {
  (before, after) = (parts[..at], parts[at + 1..])
  mark = before.find_where(part => marks_talk(part))
    else return not before.any(part => is_event(part)) and starts_talk(after)

  // As in "says Felix", "tells Felix Ada is ill" and "hears from Felix that Ada is ill".
  is_whole = after.first() is none | some(:word(:that) | :people(_))
  match before[mark..] {
    [:word(:says)] =>
      is_whole and (not after.is_empty() or mark == 0 or before.any(part => is_event(part)))
    [:word(:says | :hears), :word(:to | :preposition | :by)] => is_whole
    else => false
  }
}

// How much of a clause is talk. All of it is, if it only goes on with an earlier clause's.
pub type Talk = absent | begun | continued

pub table talk_of(is_talk: Bool, was_talk: Bool) -> Talk {
  false | _     => :absent
  true  | false => :begun
  true  | true  => :continued
}

// A title that was given outside any talk, and whose word its sentence was at that point.
data Given { who: Character, source: Source }

pub type Crownings {
  given: List<Given> = [],
  settled: Size = 0,  // how many of them are past being called somebody's word
  has_talk: Bool = false,
  has_crime: Bool,                  // in the play, or in the line so far
  victims: Set<Character> = Set(),  // of any misfortune in the line, even a rumored one
}

pub fn Crownings.new(has_crime: Bool) -> Crownings { Crownings { has_crime } }

// Notes the clause's titles. `is_spoken` is whether a quotation in it has a source.
pub fn Crownings.read(edit self, clause: Clause, talk: Talk, is_spoken: Bool, source: Source) {
  if talk != :absent or is_spoken { @has_talk = true }
  for (who, at) in clause.titles {
    is_quoted = is_spoken and at >= clause.narration_size
    if not is_quoted and (talk == :absent or (talk == :begun and is_party(clause.parts, at))) {
      @given.push(Given { who, source })
    }
  }
}

// The sentence so far turns out to be this source's word, as in "King Felix is dead, says Ada".
pub fn Crownings.attribute_to(edit self, source: Source) {
  unsettled = @given.split_off(@settled)
  @given.append(unsettled.filter(one => one.source == source))
  @has_talk = true
  @end_sentence()
}

pub fn Crownings.end_sentence(edit self) { @settled = @given.size }

fn tells_crime(told: Development) -> Bool {
  told.source == :stage
    and told.outcomes.any(outcome => outcome.misfortune() is some((_, harm)) and harm.is_crime())
}

// Notes the event's victims, and returns whether it's only talk.
pub fn Crownings.read_event(edit self, told: Development) -> Bool {
  // With no crime, "Ada accuses Oswald" is no talk, but a disgrace.
  is_alleged = told.allegation is not none and (@has_crime or told.outcomes.is_empty())
  if not is_alleged {
    for outcome in told.outcomes {
      if outcome.misfortune() is some((victim, _)) { @victims.add(victim) }
    }
  }

  if tells_crime(told) { @has_crime = true }
  told.source != :stage or told.is_denied_plan or (is_alleged and told.allegation?.source != :stage)
}

// Which of the pretenders is crowned, if any. The scanner drops some names, as in "King Felix's
// dog", and those are only known to be outside talk if the line has none.
pub fn Crownings.choose(self, pretenders: [Character]) -> Character? {
  outside_talk = if @has_talk { @given.map(one => one.who) } else { copy pretenders }
  outside_talk.first_where(who => not @victims.has(who))
}

// Whether a clause with no event is talk, as "Ada plans to visit Felix" is.
pub fn is_idle_talk(parts: [Part]) -> Bool { parts.any(part => marks_talk(part)) }
