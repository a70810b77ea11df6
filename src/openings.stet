// Works out, from how a part of a sentence opens, whose deed it tells if it names nobody, and
// whether it goes on with a plan.
import ./phrases { Phrase, begins_with_verb, first_part, has_tense, is_deed, is_someone }
import ./strangers { opens_stranger_clause }
import ./tokens { Token }
import ./vocabulary { form_of, light_verbs, linking_verbs }

// Whom a part leaves unnamed. In "Oswald hires Bruno to have Felix killed", Oswald is the doer,
// Bruno the agent and Felix the victim.
pub type Role = doer | agent | victim

// How far a plan reaches. It takes in "sent to prison" after "will be arrested", and "taken the
// throne" after "may have fled". After "hopes that Oswald wins", it takes in any verb.
pub type Plan = absent | active | passive | perfect | tensed

// The plan once the first of these phrases has been read as this token.
pub fn Plan.after(self, token: Token, rest: [Phrase]) -> Plan {
  if token == :stop { return :absent }
  if rest[0].word == (if self == :absent { "soon" } else { "that" }) { return :tensed }
  if self == :absent {
    return if token is :forecast | :plan | :infinitive { :active } else { self }
  }

  // "ve" is what's left of "might've".
  if self != :tensed and rest[0].word is "have" | "ve" and not has_object(rest) { return :perfect }
  is_passive = rest[0].word is "be" | "get" | "have" or linking_verb_size(rest) is not none
  if self == :active and is_passive { :passive } else { self }
}

fn has_object(rest: [Phrase]) -> Bool { is_someone(rest.get(1)) or rest.get(1)?.is_noun == true }

fn is_light_verb(rest: [Phrase]) -> Bool {
  [first, ..] = rest else return false
  light_verbs.has(first.word)
    and not first.is_noun
    and (not first.word.starts_with("end") or rest.get(1)?.word == "up")
}

// Whether the phrase may stand before its part's verb, as "never", "will" and "perhaps" may.
fn leads_to_verb(phrase: Phrase) -> Bool {
  match phrase.token {
    _ if phrase.is_noun => false
    :negation => phrase.word is not "no" | "nobody" | "neither"
    :helper => phrase.word is "always" | "often" | "once" | "even" | "already" | "very"
    :forecast | :hearsay | :to => true
    else => false
  }
}

pub fn opens_with_verb(part: [Phrase]) -> Bool {
  at = part.find_where(phrase => not leads_to_verb(phrase)) else return false
  rest = part[at..]
  first = rest[0]
  match first.token {
    _ if first.is_noun => false
    :be | :cause | :helper | :commits(_) | :prevents(_) => true
    :verb(_) => begins_with_verb(rest) or first.word is "is" | "are" | "was" | "lives" | "lived"

    // The teller comes last in "says Ada".
    :says => (rest.get(1)?.token is some(:other | :to | :prevents(_)) or is_someone(rest.get(1)))
      and rest.any(phrase => phrase.token is :verb(_))
    :other if rest.get(1)?.token == :to and is_deed(rest[2..], true) => true  // "schemes to flee"
    else => is_light_verb(rest)
  }
}

// Whether the part is like "hanged" or "taken to prison", and so may go on with a passive.
fn is_participle(part: [Phrase]) -> Bool {
  first = part[0]
  :verb(verb) =
    first.token else return first.word is "sent" | "put" | "made" | "taken" and not has_object(part)

  // Some of them look plain, as "shot" does.
  is_past = match form_of(first.word) {
    :past => true
    :plain => verb.sense is :fate(_) | :peril(_)
    else => false
  }

  is_past and verb.grammar is :transitive | :either and not is_someone(part.get(1))
}

// If the phrases are like "ends up ruined" or "falls wounded", how many of them stand for "is".
pub fn linking_verb_size(rest: [Phrase]) -> Int? {
  if not is_light_verb(rest) or not linking_verbs.has(rest[0].word) { return none }
  size = if rest.get(1)?.word == "up" { 2 } else { 1 }
  state = try rest.get(size)
  if state.token is :verb(_) and not state.is_noun and is_participle(rest[size..]) {
    size
  } else {
    none
  }
}

// Whether the part is another deed of the same plan, as "kill Felix" is in "plans to hide and kill
// Felix", and "kills Felix" wouldn't be.
fn is_further_deed(part: [Phrase]) -> Bool {
  rest = if part[0].word is "not" | "never" { part[1..] } else { part }
  [first, ..] = rest else return false
  if first.is_noun or form_of(first.word) != :plain { return false }
  match first.token {
    :verb(_) | :finds_out | :commits(_) | :prevents(_) => begins_with_verb(rest)
    :be | :cause | :helper =>
      first.word is "be" | "get" | "make" | "send" | "put" | "have" | "become" | "throw"
    :other if is_light_verb(rest) => true
    :other if is_someone(rest.get(1)) => not has_tense(rest.get(2))
    :other => rest.get(1)?.token is some(:verb(verb)) and verb.grammar == :state
    else => false
  }
}

// Whether the part is one more thing that's planned, as in "hopes that it rains and that Ada dies",
// "plots Felix's ruin and Ada's death" or "wants Felix dead and Ada in prison".
fn is_further_aim(before: [Phrase], part: [Phrase]) -> Bool {
  if part[0].word == "that" { return is_someone(part.get(1)) }
  if not is_someone(part[0]) or is_someone(before.get(before.size - 2)) { return false }
  match part[1..] {
    [Phrase { word: "'s", .. }, aim] =>
      aim.word is "death" | "murder" | "ruin" | "exile" | "banishment" | "disgrace" | "coronation"
    [aim] | [Phrase { token: :preposition, .. }, aim] =>
      aim.token is :verb(verb) and verb.grammar == :state and not opens_with_verb([aim])
    else => false
  }
}

// Whether the part is like "Felix dies" or "Felix and Viola marry", and not the end of a list.
fn names_subject(before: [Phrase], part: [Phrase]) -> Bool {
  is_singular = part.get(1) is some(verb) and verb.word != "'s" and form_of(verb.word) == :present
  is_listed =
    is_someone(before.get(before.size - 2)) and before.last()?.token != :but and not is_singular
  is_someone(part.first()) and not is_listed and (part.size == 1 or opens_with_verb(part[1..]))
}

// Whether the phrases after "hopes" are like "Oswald wins", and unlike "Oswald to win" or "Oswald
// hanged".
fn is_statement(rest: [Phrase]) -> Bool {
  at = rest.find_where(phrase => not phrase.token.is_someone() and phrase.token != :and_)
    else return false
  if not is_someone(rest[0]) or not is_someone(rest[at - 1]) or rest[at].word is "to" | "'s" {
    return false
  }

  (opens_with_verb(rest[at..]) or has_tense(rest[at])) and not is_participle(rest[at..])
}

// Words for events that may also begin the name of someone outside the cast.
const titles: Set<Text> = Set.of(
  "king queen knight hero heroine prisoner beggar traitor coward poor rich wealthy famous".words()
    .map(word => copy word)
)

// Whether the part is like "the cook arrives", "the king dies", "fallen soldiers die" or "Hamlet
// meets Ada".
fn names_stranger(part: [Phrase]) -> Bool {
  [first, second, ..] = part else return false
  if first.token != :other and not (first.is_noun and titles.has(first.word)) { return false }
  is_adjective = is_light_verb(part) and (first.word.ends_with("ing") or first.word == "fallen")
  if not first.is_noun and not is_adjective {
    return not has_tense(first)
      and not is_light_verb(part)
      and has_tense(second)
      and is_someone(part.get(2))
  }

  for at in 1..min(part.size, 4) {
    phrase = part[at]
    if phrase.is_noun or phrase.word is "'s" | "to" | "up" { return false }
    is_verb = opens_with_verb(part[at..])
      or (first.is_noun and phrase.token == :other and has_tense(phrase))
    if is_verb { return first.is_noun or at > 1 }
    if phrase.token != :other { return false }
  }

  false
}

// The tokens that are left unsaid before this position, if a part of a sentence begins there.
pub fn Plan.implied_tokens(edit self, phrases: [Phrase], at: Int) -> List<Token> {
  link = phrases.get(at - 1)?.token else Token.stop
  rest = phrases[at..]
  is_inside_plan =
    link == :forecast or (self != :absent and not link.is_break() and rest.get(1)?.token != :and_)
  if is_inside_plan and link != :that and is_statement(rest.first_items(6)) {
    self = :tensed
    if link == :forecast { return [:that] }
  }

  if opens_stranger_clause(phrases, at) { return [:that, :stranger] }
  if not link.is_break() and link != :finds_out { return [] }
  if names_stranger(rest.first_items(6)) { return [:stranger] }
  if link is :stop | :finds_out { return [] }

  part = first_part(rest, :no_break)
  if part.is_empty() { return [] }

  is_further = self != :absent and is_further_deed(part)
  if phrases[at - 1].word is not "and" | "but" | "then" | "," {
    is_hoped_too = self == :tensed and link == :pause(:who)
    return if is_further or is_hoped_too { [:infinitive] } else { [] }
  }

  if self != :absent and is_further_aim(phrases[..at], part) { return [:infinitive] }

  is_passive_plan = self is :passive | :perfect | :tensed
  if is_participle(part) and (is_passive_plan or not is_further) {
    // With no token, a verb such as "hanged" is passive if the last one was.
    implied: List<Token> = if part[0].token is :verb(_) { [] } else { [:unnamed(:victim)] }
    return if is_passive_plan { implied + [:infinitive] } else { implied }
  }

  if is_further { return [:unnamed(:agent), :infinitive] }
  if not opens_with_verb(part) {
    if names_subject(phrases[..at], part) { self = :absent }
    return []
  }

  form = form_of(part[0].word)
  is_planned = match self {
    :absent | :active => false
    :passive => form == :progressive
    :perfect => form != :present and part[0].word is not "are" | "were"
    :tensed => true
  }

  if is_planned { return [:unnamed(:agent), :infinitive] }
  if form == :progressive or part[0].token == :to { return [:unnamed(:agent)] }

  self = :absent
  [:unnamed(:doer)]
}
