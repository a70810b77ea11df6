// Splits tokens into clauses, and works out whom each name and pronoun stands for.
import ./cast { Character, Gender }
import ./openings { Role }
import ./passages { is_quoted }
import ./tokens { Token }

pub type Part = people(List<Character>) | word(Token)

pub fn Part.is_little_word(self) -> Bool {
  self is :word(:be | :cause | :helper | :forecast | :infinitive | :negation)
}

pub fn has(parts: [Part], token: Token) -> Bool { parts.has(:word(token)) }

pub fn people_at(parts: [Part], at: Int) -> List<Character> {
  if parts.get(at) is some(:people(people)) { people } else { [] }
}

pub fn first_people(parts: [Part]) -> List<Character> {
  people_at(parts, parts.find_where(part => part is :people(_)) else return [])
}

pub fn last_people(parts: [Part]) -> List<Character> {
  people_at(parts, parts.find_last_where(part => part is :people(_)) else return [])
}

pub fn people_after(parts: [Part], token: Token) -> List<Character> {
  people_at(parts, 1 + (parts.find(:word(token)) else return []))
}

// Whether the words before a verb make it passive, as "is", "is not" and "is rumored" do.
pub fn ends_with_be(before: [Part]) -> Bool {
  before.last_where(part => part is not :word(:negation | :hearsay)) == :word(:be)
}

// The parts without a "Viola learns that" or "Viola finds out", since what follows has its own
// subject.
pub fn innermost(parts: [Part]) -> [Part] {
  parts[parts.find_last_where(part => part is :word(:that | :finds_out)) else 0..]
}

pub data Clause {
  parts: List<Part>,
  end: Token,       // the break that follows it
  quotation: Int?,  // which passage of the line it's quoted in, wholly or partly
  narration_size: Size,
  titles: List<(Character, Int)>,  // who has a title that may crown them, and in which part
  owner: (Gender?, Int)?,          // the pronoun for whose death it tells of, and in which part
}

// The parts that come before any quotation.
pub fn Clause.narration(self) -> [Part] { @parts[..@narration_size] }

// Whom the clause leaves unnamed, if it opens like "and takes the throne".
pub fn Clause.unnamed(self) -> Role? {
  if @parts.first() is some(:word(:unnamed(role))) { role } else { none }
}

// Whether it only goes on with the last clause's deed, as "and taking the throne" does.
pub fn Clause.goes_on(self) -> Bool { @unnamed() is some(:agent | :victim) }

pub fn or_else(first: [Character], second: [Character]) -> List<Character> {
  if first.is_empty() { copy second } else { copy first }
}

// Whether the tokens after a pronoun are like "dead", "die" or the "death" of "his death".
fn is_dying(rest: [Token]) -> Bool {
  rest.first_items(3).first_where(token => token is not :be | :other) is some(:verb(verb))
    and verb.sense == :fate(:dead)
    and verb.grammar != :transitive
}

// Makes these people the latest of those mentioned.
pub fn mention(edit mentioned: List<Character>, people: [Character]) {
  for who in people {
    mentioned.retain(other => other != who)
    mentioned.push(who)
  }
}

// The last of these people who has this gender, or the last two for a plural.
pub fn latest(people: [Character], gender: Gender?) -> List<Character> {
  if gender is none { return copy people.last_items(2) }
  listed(people.last_where(who => who.gender == gender))
}

// Whether the name is like Ada's in "Viola and Ada watch", and unlike hers in "Bruno stabbed Viola
// and Ada watched".
fn goes_on_subjects(tokens: [Token], at: Int) -> Bool {
  var start = at
  while at - start < 2 * Character.all.size
      and tokens[..start] is [.., name, :and_ | :pause(:comma)]
      and name.is_someone() {
    start -= 2
  }

  start < at and tokens[..start].last() is none | some(:and_ | :but | :pause(_) | :stop)
}

// Who has yet to have a verb, if the parts end like "Bruno, mourning Felix's death,".
fn waiting_subject(before: [Part]) -> Character? {
  [.., :word(:pause(:comma))] = before else return none
  aside =
    try before[..before.size - 1].find_last_where(part => part is :word(token) and token.is_break())
  [.., :people(people), :word(:pause(:comma))] = before[..=aside] else return none
  is_subject = before[..aside - 1] is not [.., :people(_), :word(:and_ | :pause(:comma))]
    and before.get(aside - 2) is none
      | some(:word(:stop | :that | :says | :and_ | :but | :pause(_)))
  if is_subject { people.first() } else { none }
}

// Where a token stands in its clause, which shows whether a name there is a subject.
type Position {
  is_clause_start: Bool = true,
  is_said_next: Bool = false,  // as Bruno is in "Ada says Bruno flees"
  is_in_speech: Bool = false,  // and nobody has been named in it yet
}

// The position after this token. `is_named` is whether it stood for anyone.
fn Position.after(self, tokens: [Token], at: Int, is_named: Bool) -> Position {
  token = tokens[at]
  is_begun = is_named or token is :verb(_) | :unnamed(_) or is_relative(tokens, at)
  Position {
    is_clause_start: not is_begun and (@is_clause_start or token.is_break() or token is :finds_out),

    // It's Bruno in "Ada tells Felix Bruno flees" too.
    is_said_next: token is :says | :hears | :that or (@is_said_next and token.is_someone()),
    is_in_speech: token is :says | :hears or (@is_in_speech and token is :other | :preposition),
  }
}

// Those whom a pronoun could mean, at some point in a line.
type Referents {
  mentioned: List<Character>,  // the latest last
  subjects: List<Character>,   // any who acts is last
  doer: Character?,
  outer_doer: Character? = none,  // the doer from before a "who"
  hindered: Character? = none,    // in "stops Oswald from fleeing and hanging himself"
  culprit: Character? = none,     // in "is stabbed by Bruno", who isn't the one to be found dead
}

// Whom the token stands for, if anyone.
fn Referents.meant_by(self, tokens: [Token], at: Int, position: Position) -> List<Character> {
  match tokens[at] {
    :person(who) | :titled(who) => [who]
    :everyone => copy Character.all[..]
    :everyone_but(spared) => Character.all.filter(who => not spared.has(who))
    :everyone_else if not @mentioned.is_empty() =>
      Character.all.filter(who => not @mentioned.has(who))
    :they => latest(@mentioned, none)
    :oneself => listed(@subjects.last())
    :subject_pronoun(gender) => latest(@mentioned, gender)
    :object_pronoun(gender) | :owner(gender) => {
      is_owner = tokens[at] is :owner(_)
      is_subject = is_owner and position.is_clause_start
      others = @mentioned.filter(who => is_subject or not @subjects.has(who))
      victims = others.filter(who => who != @culprit or not is_dying(tokens[at + 1..]))
      is_own_plan = is_owner and tokens.get(at - 1) == :forecast
      or_else(
        latest(victims, gender),
        latest(if is_own_plan { @mentioned } else { others }, gender),
      )
    }
    else => []
  }
}

// Notes who acts in a part that leaves its subject out, which `rest` begins with.
fn Referents.read_unnamed(edit self, before: [Part], rest: [Token]) {
  if waiting_subject(before) is some(who) { @doer = who }
  is_still_hindered = rest is [:unnamed(:agent), :prevents(_), ..]
  @subjects = listed(if is_still_hindered { @hindered else @doer } else { @doer })
}

// Notes what part someone has in their clause, by where they're named.
fn Referents.read_name(edit self, who: Character, tokens: [Token], at: Int, position: Position) {
  // It's Bruno in "Ada says that at dawn Bruno flees" too.
  is_said =
    position.is_said_next or (position.is_in_speech and tokens.get(at + 1) is some(:verb(_)))

  // Bruno acts in "Viola watches Bruno hang himself", and neither of them is "him" or "her".
  is_seen = tokens[at + 1..] is [:verb(_), :oneself | :object_pronoun(_), ..]
  if position.is_clause_start or is_said {
    if not goes_on_subjects(tokens, at) { @subjects.clear() }
    mention(edit @subjects, [who])
  } else if is_seen {
    mention(edit @subjects, [who])
  }

  if tokens.get(at - 1) == :by { @culprit = who }
  if is_hindered(tokens, at) { @hindered = who }
  if (is_said and not is_hindered(tokens, at))
      or (position.is_clause_start and not ends_list(tokens, at)) {
    @doer = who
  }
}

// A "who" makes the last person named the doer, and a later ", and" goes back to the one before.
fn Referents.read_break(edit self, tokens: [Token], at: Int) {
  if is_relative(tokens, at) {
    @outer_doer = @doer
    @doer = @mentioned.last()
    @subjects = listed(@doer)
  } else if @outer_doer.take() is some(who)
      and tokens[at..] is [:pause(:comma), :and_ | :but | :pause(:link), ..] {
    @doer = who
  }
}

// Replaces each name and pronoun by the people it means. A pronoun only reaches back within its own
// line, so that a line means the same whenever it's typed.
fn with_people(
  tokens: [Token],
  mentions: [List<Character>],
  introduced: [Character],
) -> List<Part> {
  doer = introduced.last()
  var referents = Referents { mentioned: introduced, subjects: listed(doer), doer }
  var parts = List<Part>(), position = Position {}
  for at, token in tokens {
    mention(edit referents.mentioned, mentions[at])
    if token is :unnamed(_) { referents.read_unnamed(parts, tokens[at..]) }
    if token.is_break() { referents.read_break(tokens, at) }

    people = referents.meant_by(tokens, at, position)
    if people.first() is some(who) { referents.read_name(who, tokens, at, position) }
    mention(edit referents.mentioned, people)
    position = position.after(tokens, at, is_named: not people.is_empty())
    parts.push(if people.is_empty() { :word(token) } else { :people(people) })
  }

  parts
}

// Whether the token is a "who" that's a subject, and stands for whoever was just named.
fn is_relative(tokens: [Token], at: Int) -> Bool {
  tokens[at] == :pause(:who)
    and tokens[..at].last_where(token => token != :pause(:comma)) is some(named)
    and named.is_someone()
    and tokens.get(at + 1) is some(next)
    and not next.is_someone()
}

// Whether the name is like Oswald's in "Ada stops Oswald from killing Felix".
fn is_hindered(tokens: [Token], at: Int) -> Bool { tokens[..at] is [.., :prevents(_), :that] }

// Whether the name is like Ada's in "Bruno kills Felix and Ada, and hangs himself".
fn ends_list(tokens: [Token], at: Int) -> Bool {
  tokens[..at].last_items(2) is [first, :and_]
    and first.is_someone()
    and tokens[at + 1..].first_where(token => not token.is_break()) is some(:unnamed(_))
}

pub fn listed(who: Character?) -> List<Character> {
  if who is some(one) { [one] } else { [] }
}

// Whether the people who come after `link` belong with those before it, as in "Bruno kills Felix
// and Ada", or begin a clause of their own, as in "Bruno kills Felix and Ada flees".
fn continues_list(link: Token, is_first_part: Bool, has_verb: Bool, next: Part?) -> Bool {
  if link is :stop | :pause(:link | :who) { return false }
  if not has_verb { return link == :and_ or is_first_part }
  match next {
    none => true
    some(:word(:preposition | :out_of | :to | :infinitive)) => link == :and_
    some(:word(token)) => token.is_break()
    some(:people(_)) => false
  }
}

// Whether the parts end with a name that may be the first of several subjects, as in "Ada says
// Felix" or "Ada has Felix", and unlike "to spite Felix" or "according to Felix".
fn opens_list(parts: [Part]) -> Bool {
  parts is [.., :word(:that | :hearsay | :hears | :cause), _] | [.., _, :word(:says), _]
}

// The part at this position, unless the clause only goes on to deny itself, as in "the wedding of
// Ada and Felix is called off".
fn next_part(parts: [Part], at: Int) -> Part? {
  after_be = if parts.get(at) == :word(:be) { at + 1 } else { at }
  if parts.get(after_be) == :word(:falsehood) { none } else { parts.get(at) }
}

fn last_named(clauses: [Clause]) -> Part {
  clause = clauses.last_where(one => not one.parts.is_empty()) else panic("someone was named")
  clause.parts[clause.parts.size - 1]
}

// The tokens without their marks, the passage that each is in, and who's mentioned before it.
fn without_marks(marked: [Token]) -> (List<Token>, List<Int>, List<List<Character>>) {
  var tokens = List<Token>(), passages = List<Int>(), mentions = List<List<Character>>()
  var passage = 0, mentioned = List<Character>()
  for token in marked {
    match token {
      :quotation_mark => passage += 1
      :mention(who) => mentioned.push(who)
      else => {
        tokens.push(token)
        passages.push(passage)
        mentions.push(replace(edit mentioned, []))
      }
    }
  }

  (tokens, passages, mentions)
}

// A pronoun may mean those who are `introduced`, as if each had been the subject of a sentence.
pub fn split(marked: [Token], introduced: [Character] = []) -> List<Clause> {
  (tokens, passages, mentions) = without_marks(marked)
  all_parts = with_people(tokens, mentions, introduced)
  var clauses = List<Clause>(), parts = List<Part>(), has_verb = false, at = 0
  var quotation: Int? = none, narration_size: Size = 0, titles = List<(Character, Int)>()
  var owner: (Gender?, Int)? = none
  while at < all_parts.size {
    part = all_parts[at]
    if is_quoted(passages[at]) { quotation = passages[at] }
    at += 1
    match part {
      :people(_) => if parts.last() != part { parts.push(part) }  // "Duke Oswald" is one man.
      :word(token) if token.is_break() => {
        next = next_part(all_parts, at + 1)
        is_first_part = parts.size == 1
          or parts.get(parts.size - 2) == :word(:finds_out)
          or parts is [.., :word(:prevents(_)), :word(:that), _]
          or (opens_list(parts) and next is some(:word(:and_ | :pause(:comma))))
        if all_parts.get(at) is some(:people(more))
            and parts.last() is some(:people(so_far))
            and not (token == :pause(:comma)
              and quotation is some(inside)
              and passages[at] != inside)
            and continues_list(token, is_first_part, has_verb, next) {
          joined = so_far + more.filter(who => not so_far.has(who))
          parts[parts.size - 1] = :people(joined)
          at += 1
        } else {
          clauses.push(Clause {
            parts: replace(edit parts, []),
            end: token,
            quotation: quotation.take(),
            narration_size,
            titles: replace(edit titles, []),
            owner: owner.take(),
          })

          has_verb = false
          if is_relative(tokens, at - 1) { parts.push(last_named(clauses)) }
        }
      }
      :word(token) => {
        if token is :verb(_) { has_verb = true }
        parts.push(part)
      }
    }

    if tokens[at - 1] is :titled(who) { titles.push((who, parts.size - 1)) }
    if tokens[at - 1] is :owner(gender) and not has_verb { owner = (gender, parts.size - 1) }
    if quotation is none { narration_size = parts.size }
  }

  clauses.push(Clause { parts, end: :stop, quotation, narration_size, titles, owner })
  clauses
}
