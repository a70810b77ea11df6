// Turns a line of English into the tokens that matter to the plot. This file only gives the order
// of the passes. They work on the words of each passage, then on the phrases of the whole line, and
// last on its tokens. A pass's comment says why it stands where it does.
import ./accusations { with_accusations }
import ./asides { without_asides }
import ./charges { with_plain_charges }
import ./deaths { with_death_owners, with_plain_deaths }
import ./lists { with_plain_lists }
import ./negations { with_denials_placed, without_emphasis }
import ./neighbors { tokens_of }
import ./nouns { with_event_nouns }
import ./passages { passages_of }
import ./phrases { Phrase }
import ./phrasing { PlainLine }
import ./preventions { with_preventions }
import ./quotations { with_denials_said, with_speakers, with_tellers_joined, without_hesitation }
import ./senses { with_second_senses }
import ./short_forms { with_culprits, with_short_forms }
import ./spelling { words_of }
import ./strangers { with_strangers }
import ./tenses { with_tenses }
import ./times { without_times }
import ./tokens { Token }
import ./trials { with_trials }
import ./twists { without_twists }
import ./verdicts { with_plain_verdicts }

// The words of one passage, put plainly. These passes need the articles, which phrases don't have.
fn plain_words(passage: Str) -> List<Text> {
  var words = words_of(passage)

  // First, so that no other pass meets a time.
  words = without_times(words)

  // No other pass here waits on this one. It's for `with_death_owners`, below.
  words = with_plain_deaths(words)

  // Before the rest, which match words that an aside may part.
  words = without_asides(words)

  // These two could go in either order. One drops a "not", and the other gives one to "denies".
  words = without_emphasis(words)
  words = with_denials_said(words)

  // Before "did it" is looked for, since the "it" of "it turns out" may follow a "did".
  words = without_twists(words)
  with_culprits(words)
}

// Settles what each phrase stands for, and puts the talk of a trial in plainer words.
fn with_senses_settled(take typed: List<Phrase>) -> List<Phrase> {
  // First, since the passes below look for a harm just after its "accuses" or "innocent".
  var phrases = with_plain_charges(typed)

  // Before all that go by a token, so that "lies dead" is "is dead" to them, and no lie.
  phrases = with_second_senses(phrases)

  // Before trials and accusations, so that the charge of "his death" names its victim.
  phrases = with_death_owners(phrases)

  // Before strangers, accusations, short forms and preventions, which read the "accuses",
  // "confesses" and clearings that it writes.
  phrases = with_trials(phrases)

  // Before the passes that look for an event, since "meets a beggar" has none.
  phrases = with_strangers(phrases)

  // Before verdicts and tokens, which go by the "says" that a speaker is given here.
  phrases = with_speakers(phrases)
  without_hesitation(phrases)
}

// Marks who does each deed, and whether it's done, denied or only talked of.
fn with_deeds_marked(take settled: List<Phrase>) -> List<Phrase> {
  // A short form is any accusing or confessing that's left once the full ones have been read.
  var phrases = with_accusations(settled)
  phrases = with_short_forms(phrases)

  // After accusations, which mark the suspect as the one who commits "the murder of Felix".
  phrases = with_event_nouns(phrases)

  // Before preventions and denials, which need to know whether an "and" ends a clause.
  phrases = with_plain_lists(phrases)

  // After event nouns, which may be what's prevented.
  phrases = with_preventions(phrases)

  // After preventions, since "stops mourning Felix's death" has a stray denial too.
  phrases = with_denials_placed(phrases)

  // After every pass that makes or unmakes an event, since it leaves a clause with one alone.
  phrases = with_plain_verdicts(phrases)

  // After short forms and preventions, which write verbs that need a tense too.
  with_tenses(phrases)
}

// The pass for asides calls this again, one level deep. See `content_of` there.
pub fn scan(line: Str) -> List<Token> {
  var plain = PlainLine()
  for passage, text in passages_of(line) { plain.add_passage(passage, plain_words(text)) }
  settled = with_senses_settled(plain.phrases())
  marked = with_deeds_marked(settled)
  tokens = tokens_of(marked)

  // Last, since only the tokens tell the verb in "Ada claims" from the noun in "Ada's claims".
  with_tellers_joined(tokens)
}
