// Puts accusations, denials and confessions plainly. "Ada accuses Oswald of killing Felix" is her
// word that he did, "Oswald denies killing Felix" is his that he didn't, and "Bruno confesses to
// killing Felix" says that he did.
import ./lexicon { is_denying }
import ./nouns { event_token, noun_before_of }
import ./openings { opens_with_verb }
import ./phrases {
  Phrase, as_deed, first_part, has_tense, is_deed, is_gerund, is_someone, names_size,
}
import ./preventions { may_prevent }
import ./tokens { Commission }
import ./vocabulary { Verb, form_of, forms_of }
import ./words { max_words_near }

pub const accusing_verbs: Set<Text> = forms_of("accuse suspect")
pub const confessing_verbs: Set<Text> = forms_of("confess")

// What the sentence has said so far that may keep a verb from being done.
pub data Scope {
  is_denied: Bool = false,    // in this part of it
  is_planned: Bool = false,   // in this part of it
  is_governed: Bool = false,  // by a plan or a prevention, which takes in any verb with no tense
}

// The scope once the first of these phrases has been read.
pub fn Scope.after(self, rest: [Phrase]) -> Scope {
  token = rest[0].token
  if token.is_break() {
    return Scope { is_governed: @is_governed and token != :stop }
  }

  is_plan = token == :forecast or (token == :to and is_deed(rest[1..], true))
  Scope {
    is_denied: @is_denied or token == :negation,
    is_planned: @is_planned or is_plan,
    is_governed: @is_governed or is_plan or may_prevent(rest[0]),
  }
}

pub fn Scope.allows(self, verb: Phrase) -> Bool {
  not (verb.is_noun or @is_denied or (@is_governed and not has_tense(verb)))
}

// The phrases that one charge may take in. It ends at any break, or the next clause would be part
// of it in "denies killing Felix and Ada is ill".
pub fn charge_part(rest: [Phrase]) -> [Phrase] {
  first_part(rest.first_items(max_words_near), :no_break)
}

// Whether the phrases begin like "killing Felix", "the murder of Felix" or "Felix's murder".
pub fn is_charge(rest: [Phrase]) -> Bool {
  part = charge_part(rest)
  for at, phrase in part {
    if phrase.token is :preposition | :by or phrase.word == "that" { return false }
    if noun_before_of(part, at) is not none or (at > 0 and part[at - 1].word == "'s") {
      return phrase.token is :verb(_) or phrase.precedes_of
    }

    if is_gerund(phrase) {
      return part.any(one => one.token is :verb(_)) and part.any(one => is_someone(one))
    }
  }

  false
}

// The harm, if the phrases begin with a charge of one, which "marrying Ada" isn't.
pub fn charged_harm(rest: [Phrase]) -> Verb? {
  if not is_charge(rest) { return none }
  for phrase in charge_part(rest) {
    :verb(verb) = event_token(as_deed(phrase)) else continue
    is_harm = verb.sense == :wrong or (verb.sense is :fate(fate) and fate.worth < 0)
    return if is_harm and verb.holds { verb } else { none }
  }

  none
}

// Whether the phrases after "denies" are like "killing Felix" or "the murder of Felix", and unlike
// "the death of Felix" or "saying Felix is dead".
fn is_own_deed(rest: [Phrase]) -> Bool {
  harm = charged_harm(rest) else return false
  if charge_part(rest).any(phrase => phrase.token == :be and phrase.word != "'s") { return false }
  first = rest[if rest[0].word == "ever" { 1 } else { 0 }]
  is_noun = first.is_noun
    or (rest is [_, Phrase { word: "'s", .. }, noun, ..] and form_of(noun.word) == :plain)
  (is_gerund(first) and first.word != "confessing") or (is_noun and harm.grammar == :transitive)
}

// How many of these phrases name suspects, as in "Duke Oswald and Ada" or "everyone but Felix".
pub fn suspects_size(rest: [Phrase]) -> Int {
  var size = 0
  while is_someone(rest.get(size)) {
    size += 1
    if rest[size - 1].precedes_of { break }
    is_joined = rest.get(size) is some(link)
      and (link.word is "and" | ","
        or (link.word is "but" | "except" and rest[size - 1].token == :everyone))

    // Bruno is no suspect in "accuses Oswald and Bruno flees".
    has_own_verb = rest.get(size + 2) is some(verb)
      and (form_of(verb.word) == :present or verb.token == :says)
      and not rest[size + 1].precedes_of
    if is_joined and is_someone(rest.get(size + 1)) and not has_own_verb { size += 1 }
  }

  size
}

// What follows a verb of accusing: its suspects, or else the "by Ada" of a passive.
pub data Accused { size: Int, is_passive: Bool, has_of: Bool }

pub fn accused_by(verb: Phrase, rest: [Phrase]) -> Accused? {
  is_passive = verb.precedes_of or not is_someone(rest.first())
  if is_passive and form_of(verb.word) != :past { return none }
  skipped = if rest.first()?.token == :by { 1 } else { 0 }
  size = if verb.precedes_of { 0 } else { skipped + suspects_size(rest[skipped..]) }
  Accused {
    size,
    is_passive,
    has_of: if size == 0 { verb.precedes_of } else { rest[size - 1].precedes_of },
  }
}

// How many phrases the charge takes, if it's like "telling a lie" or "lying about Felix's murder".
fn lying_size(rest: [Phrase]) -> Int? {
  part = charge_part(rest)
  lie = try part.find_where(phrase => phrase.token == :falsehood or phrase.word == "lies")
  is_led_up_to = part[..lie].all(phrase => {
    phrase.token is :other | :says or is_someone(phrase) or phrase.word is "having" | "being"
  })

  if not is_led_up_to { return none }
  topic = part[lie + 1..]
  end = topic.find_where(phrase => {
    phrase.token is not :other | :to | :verb(_) and not is_someone(phrase) and phrase.word != "'s"
  })

  lie + 1 + (end else topic.size)
}

// Where the charge begins and ends, if the verb and what follows are like "accuses Ada of lying".
fn charge_of_lying(verb: Phrase, rest: [Phrase]) -> (Int, Int)? {
  if verb.token is not :verb(_) or not accusing_verbs.has(verb.word) { return none }
  Accused { size, has_of: true, .. } = accused_by(verb, rest) else return none
  (size, size + try lying_size(rest[size..]))
}

// The names that the sentence's latest part, or else the sentence, begins with.
fn subject_of(before: [Phrase]) -> List<Phrase> {
  near = before.last_items(max_words_near)
  named = near.last_where(phrase => phrase.token is not :be | :cause | :helper)
  if named is some(who) and is_someone(who) {
    var start = near.find_last_where(phrase => is_someone(phrase)) else panic("someone is named")
    while start >= 2 and near[start - 1].token == :and_ and is_someone(near[start - 2]) {
      start -= 2
    }

    return copy near[start..start + names_size(near[start..])]
  }

  sentence = near[1 + (near.find_last_where(phrase => phrase.token == :stop) else -1)..]
  copy sentence[..names_size(sentence)]
}

// Whether the phrases after an "and" are like "flees", which is the accuser's deed and no charge.
fn is_second_deed(rest: [Phrase]) -> Bool {
  [verb, ..] = rest else return false
  if verb.token == :negation and rest.get(1) is some(next) and is_denying(next.word) {
    return has_tense(next)
  }

  is_known = accusing_verbs.has(verb.word) or confessing_verbs.has(verb.word)
  has_tense(verb) and (is_known or opens_with_verb(charge_part(rest)))
}

// Adds the first word of a charge, as the deed of whoever was just named.
pub fn add_charge(edit plain: List<Phrase>, first: Phrase, commission: Commission = :done) {
  plain.push(Phrase { token: :commits(commission), word: "commits", passage: first.passage })
  plain.push(as_deed(first))
}

// Adds "says he didn't". That's read as a prevention, since a "not" would only deny the first of a
// list of charges.
pub fn add_denying(edit plain: List<Phrase>, verb: Phrase) {
  plain.push(Phrase { token: :says, word: "says", passage: verb.passage })
  plain.push(Phrase { token: :prevents(true), word: "not", passage: verb.passage })
}

pub fn with_accusations(take phrases: List<Phrase>) -> List<Phrase> {
  if not phrases.any(
    phrase => accusing_verbs.has(phrase.word)
      or confessing_verbs.has(phrase.word)
      or is_denying(phrase.word)
  ) {
    return phrases
  }

  var plain = List<Phrase>(), scope = Scope {}, at = 0
  var accusers = List<Phrase>()  // of the charge that we're in
  var is_by_accuser = false      // as in "Oswald is accused of killing Felix by Ada"
  while at < phrases.size {
    (phrase, rest) = (phrases[at], phrases[at + 1..])
    is_done = scope.allows(phrase)
    is_accusing = accusing_verbs.has(phrase.word) and is_done and not scope.is_planned
    accused = if is_accusing { accused_by(phrase, rest) } else { none }
    scope = scope.after(phrases[at..])
    if charge_of_lying(phrase, rest) is some((start, end)) {
      // The lie is only the charge, and doesn't make the accusing false.
      plain.extend(phrases[at..at + 1 + start])
      plain.push(Phrase { token: :other, word: "deceit", passage: rest[start].passage })
      at += 1 + end
    } else if accused is some(found) and found.has_of and is_charge(rest[found.size..]) {
      if found.is_passive {
        while plain.last()?.token == :be { _ = plain.pop() }
        plain.push(Phrase { ..phrase, token: :hearsay, word: "allegedly" })
        is_by_accuser = rest[found.size].token != :be
      } else {
        accusers = subject_of(plain)
        plain.push(Phrase { ..phrase, token: :says })
        plain.extend(rest[..found.size])
      }

      add_charge(edit plain, rest[found.size])
      at += found.size + 2
    } else if confessing_verbs.has(phrase.word)
        and rest.first()?.token == :to
        and is_charge(rest[1..]) {
      // With its "to" left in, the deed is only talk, and so "doesn't confess" clears nobody.
      if not is_done { plain.append([phrase, rest[0]]) }
      add_charge(edit plain, rest[1], if is_done { :done } else { :unconfessed })
      at += 3
    } else if is_denying(phrase.word) and plain.last()?.token == :negation and is_own_deed(rest) {
      _ = plain.pop()
      add_denying(edit plain, phrase)
      at += if rest[0].word == "ever" { 3 } else { 2 }
      add_charge(edit plain, phrases[at - 1])
    } else if phrase.token == :by and is_by_accuser and is_someone(rest.first()) {
      at += 1 + suspects_size(rest)
    } else {
      plain.push(phrase)
      if phrase.token.is_break() { is_by_accuser = false }
      if phrase.word is "and" | "but" | "then" | ","
          and not accusers.is_empty()
          and is_second_deed(rest) {
        plain.extend(accusers.map(name => Phrase { ..name, passage: phrase.passage }))
        accusers.clear()
      }

      if phrase.token is :stop | :pause(:who) or (is_someone(phrase) and is_second_deed(rest)) {
        accusers.clear()
      }

      at += 1
    }
  }

  plain
}
