// What the tests of how a line is read share.
import ./cast { Character }
import ./court { Court }
import ./plot { Outcome, Source }
import ./reading { Reading, read_line }

// As the curtain rises, a title may crown anyone.
const opening_court = Court { heirs: copy Character.all[..] }

// What the line is read as, or none if it's refused, once there's a crime.
pub fn reading_of(line: Str, court: Court = opening_court) -> Reading? {
  read_line(line, court, has_crime: true) catch _ { none }
}

fn brief(outcome: Outcome) -> Text {
  matter = match outcome.matter {
    :fate(fate, who) => "{who} {fate}"
    :love(lover, beloved) => "{lover} loves {beloved}"
    :marriage(pair) => "{pair.first} weds {pair.second}"
    :wrong(culprit, victim) => "{culprit} wrongs {victim}"
  }

  if outcome.holds { matter } else { "not {matter}" }
}

fn heading(source: Source) -> Text {
  match source {
    :stage => ""
    :rumor(none) => "rumor: "
    :rumor(some(teller)) => "{teller}: "
  }
}

// What the line was understood to say, as in "rumor: felix dead by bruno".
pub fn gist(line: Str) -> Text {
  said = read_line(line)
  verdicts = said.verdicts.map(
    it => "{heading(it.source)}{if it.is_of_rumor { "rumor" } else { "that" }} is {it.is_true}"
  )
  events = said.developments.map(one => {
    by = one.culprits.map(who => " by {who}").join("")
    told = heading(one.source) + one.outcomes.map(outcome => brief(outcome)).join(", ") + by
    alleged = one.allegation else return told
    verb = if alleged.holds { "did" } else { "didn't" }
    short = "{heading(alleged.source)}{alleged.suspects.map(who => who.name).join(", ")} {verb}"
    if one.outcomes.is_empty() { short } else { "{short}, or else {told}" }
  })

  (verdicts + events).join("; ")
}

// Lines of every kind, some of which are refused.
pub const plain_lines: List<Text> = [
  "Felix is dead,Felix is alive,Felix is not dead,Felix is well,Bruno is not guilty",
  "Bruno killed Felix,Bruno did not kill Felix,Felix was killed by Bruno,Bruno killed himself",
  "Oswald has Felix killed,Felix and Viola are married,Viola no longer loves Felix",
  "Felix is out of prison,Felix may be ill,Oswald plans to kill Felix and marry Viola",
  "Ada says Felix is dead,Felix is dead but Ada says Viola is ill,Felix's death was a hoax",
  "Felix is robbed and banished,the wedding of Viola and Felix is off,it was a lie",
  "the rumor is true,the rumor is not true,the cook is dead,the king is dead,Felix juggles",
].join(",")
    .split(',')
    .map(line => copy line)
  + ["Felix, Bruno and Ada die"]

// What the line was understood to say, or why it wasn't.
pub fn answer(line: Str) -> Text {
  gist(line) catch confusion { "refused: {confusion}" }
}

pub const deed_links: List<Text> = [" and", " but", " then", ",", ", and", ", then", " and then"]

// What someone may do, and its gist, written out by hand. A is the doer, and B someone else. The
// tests above compare one wording with another, and so can't see when both are misread.
pub table Deed     | present: Str               | plain: Str                | meaning: Str {
  kill             | "kills B"                  | "kill B"                  | "B dead by A"
  rob              | "robs B"                   | "rob B"                   | "B ruined by A"
  jail             | "throws B in prison"       | ""                        | "B jailed by A"
  have_killed      | "has B killed"             | ""                        | "B dead by A"
  free             | "frees B"                  | "free B"                  | "not B jailed"
  make_king        | "makes B king"             | "make B king"             | "B crowned"
  love             | "falls in love with B"     | "fall in love with B"     | "A loves B"
  cool             | "falls out of love with B" | "fall out of love with B" | "not A loves B"
  find_dead        | "finds B dead"             | "find B dead"             | "B dead"
  end_up_killing   | "ends up killing B"        | "end up killing B"        | "B dead by A"
  die              | "dies"                     | "die"                     | "A dead"
  kill_self        | "poisons himself"          | "poison himself"          | "A dead by A"
  survive          | "survives"                 | "survive"                 | "not A dead"
  flee             | "flees"                    | "flee"                    | "A banished"
  take             | "takes the throne"         | "take the throne"         | "A crowned"
  seize            | "seized the crown"         | "seize the crown"         | "A crowned"
  become           | "becomes king"             | "become king"             | "A crowned"
  go               | "goes to prison"           | "go to prison"            | "A jailed"
  get_out          | "gets out of prison"       | "get out of prison"       | "not A jailed"
  fall             | "fell ill"                 | "fall ill"                | "A sick"
  grow             | "grows rich"               | "grow rich"               | "A rich"
  win              | "wins the duel"            | "win the duel"            | "A honored"
  catch_fever      | "catches a fever"          | "catch a fever"           | "A sick"
  find             | "finds a hidden treasure"  | "find a hidden treasure"  | "A rich"
  be_ruined        | "is ruined"                | "be ruined"               | "A ruined"
  be_robbed        | "is robbed by B"           | "be robbed by B"          | "A ruined by B"
  end_up_poor      | "ends up poor"             | "end up poor"             | "A ruined"
  end_up_in_jail   | "ended up in jail"         | "end up in jail"          | "A jailed"
  end_up_ruined    | "ends up ruined"           | "end up ruined"           | "A ruined"
  end_up_shot      | "has ended up shot"        | "end up shot"             | "A wounded"
  end_up_robbed    | "ends up robbed by B"      | "end up robbed by B"      | "A ruined by B"
  end_up_crowned   | "ended up crowned"         | "end up crowned"          | "A crowned"
  become_disgraced | "became disgraced"         | "become disgraced"        | "A disgraced"
  fall_wounded     | "falls wounded"            | "fall wounded"            | "A wounded"
  turn_out_rich    | "turns out rich"           | "turn out rich"           | "A rich"
  turn_out_alive   | "turns out to be alive"    | "turn out to be alive"    | "not A dead"
  turn_out_ruined  | "turns out ruined"         | "turn out ruined"         | "A ruined"
  turn_out_traitor | "turns out a traitor"      | "turn out a traitor"      | "A disgraced"
}

// How deeds may be told, and what their gists then begin with. X stands for the deeds, and C for a
// third person. A plan takes their plain forms.
pub table Frame    | text: Str                          | heading: Str | is_plan: Bool {
  bare             | "A X"                              | ""           | false
  turns_out        | "It turns out that A X"            | ""           | false
  as_it_turned_out | "A X, as it turned out"            | ""           | false
  aside            | "A, it turns out, X"               | ""           | false
  found_out        | "C finds out that A X"             | ""           | false
  gossip           | "They say A X"                     | "rumor: "    | false
  heard            | "C hears that A X"                 | "rumor: "    | false
  said             | "C says A X"                       | "C: "        | false
  said_of_twist    | "C claimed it turned out that A X" | "C: "        | false
  twist_of_said    | "It turns out that C says A X"     | "C: "        | false
  tagged           | "A X, says C"                      | "C: "        | false
  will             | "A will X"                         | "rumor: "    | true
  twist_of_may     | "It turns out A may X"             | "rumor: "    | true
  plans            | "A plans to X"                     | "rumor: "    | true
}

pub data Casting { a: Character, b: Character, c: Character } where a != b and b != c and c != a

pub fn Casting.fill(self, text: Str) -> Text {
  text.replace("A", @a.name).replace("B", @b.name).replace("C", @c.name)
}

// The line that tells the deeds, and the gist that it should have. A deed with no plain form is
// left out of a plan.
pub fn line_and_gist(frame: Frame, told: [Deed], link: Str, parts: Casting) -> (Text, Text)? {
  wordings = told.map(deed => if frame.is_plan { deed.plain } else { deed.present })
  if wordings.has("") { return none }
  line = frame.text.replace("X", wordings.join("{link} "))
  (parts.fill(line), parts.fill(told.map(deed => "{frame.heading}{deed.meaning}").join("; ")))
}
