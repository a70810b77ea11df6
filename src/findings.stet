// Collects what a line tells. Whose word that is may only come out later, as it does in "Felix is
// dead, says Ada".
import ./plot { Source }
import ./reading { Confusion, Development, Reading, Verdict }

pub type Findings {
  developments: List<Development> = [],
  verdicts: List<Verdict> = [],
  settled: Size = 0,                 // how many developments are past being called somebody's word
  quoted: List<(Int, Source)> = [],  // which are in a quotation, and whose that is
}

pub fn Findings.new() -> Findings { Findings {} }

// `quoted` is the source of the quotation that it's in, if there is one.
pub fn Findings.add(edit self, take told: Development, quoted: Source?) {
  if told.outcomes.is_empty() and told.allegation is none { return }
  if quoted is some(source) { @quoted.push((@developments.size, source)) }
  @developments.push(told)
}

// The sentence so far turns out to be a plan, as in "Felix is dead, Viola hopes".
pub fn Findings.mark_planned(edit self) {
  for edit earlier in @developments[@settled..] { earlier.is_plan = true }
}

// The sentence so far turns out to be this source's word.
pub fn Findings.attribute_to(edit self, source: Source) {
  for edit earlier in @developments[@settled..] {
    if earlier.source != source { earlier.attribute_to(source) }
  }

  @settled = @developments.size
}

// A sentence's verdict only counts before the line's first event.
pub fn Findings.end_sentence(edit self, take verdict: Verdict?) {
  if @developments.is_empty() and take verdict is some(given) { @verdicts.push(given) }
  @settled = @developments.size
}

pub fn Findings.into_developments(take self) -> List<Development> {
  // A quotation's source has the last word, whatever is said inside it or after it.
  for (at, source) in @quoted { @developments[at].attribute_to(source) }
  @developments
}

pub fn Findings.into_reading(take self) -> Reading {
  // With no event, the last word stands, as in "It's true. No, it's a lie."
  if @developments.is_empty() {
    return Reading { verdicts: [@verdicts.pop() else fail Confusion.no_event], developments: [] }
  }

  verdicts = replace(edit @verdicts, [])
  Reading { verdicts, developments: @into_developments() }
}
