// What the tests that play a game share.
import ./cast { Character }
import ./fixtures { intents, known_deal, tellings, unsourced }
import ./game { Game }
import ./mask { Muse }
import ./wishes { Deal, deal }

// A reply as one line of text.
pub fn unwrapped(rows: [Text]) -> Text { rows.join(" ").words().list().join(" ") }

pub fn game_after(lines: [Str], dealt: Deal = known_deal()) -> Game {
  var game = Game(dealt)
  for line in lines { _ = game.respond(line) }
  game
}

pub const old_news =
  "[Nothing changes: the masks have heard that already, or never thought otherwise.]"

// Checks that the line is called old news, and leaves the game just as it was.
pub fn expect_old_news(before: Game, line: Str) {
  var game = copy before
  is_called_old = unwrapped(game.respond(line)).starts_with(old_news)
  expect (line, is_called_old, game == before) == (line, true, true)
}

// The reply to the last of the lines, unwrapped.
pub fn reply(lines: [Str]) -> Text {
  var game = game_after(lines[..lines.size - 1])
  unwrapped(game.respond(lines[lines.size - 1]))
}

fn emotions_since(before: Game, now: Game, muse: Muse) -> Text {
  known = before.performance.play.mask(muse).feelings.size
  felt = now.performance.play.mask(muse).feelings[known..].map(feeling => feeling.emotion.name)
  if felt.is_empty() { "-" } else { felt.join("+") }
}

// For each line of the game of `--seed 1`, what was staged and what Comedy and Tragedy felt. Comedy
// loves Viola and Oswald, hates Ada, and wants Viola to marry Oswald. Tragedy loves Felix and
// Oswald, hates Bruno, and wants Felix crowned.
pub fn account(lines: [Str]) -> List<Text> {
  var game = Game(deal(1)), scenes = List<Text>()
  for line in lines {
    before = copy game
    said = unwrapped(game.respond(line))
    felt = Muse.all.map(muse => emotions_since(before, game, muse)).join("/")
    scenes.push("{said.cut(']').0}] {felt}")
  }

  scenes
}

pub table Preface | text: Str {
  plain           | ""
  gossip          | "They say "
  from_ada        | "Ada says "
}

// A and B stand for characters.
pub table Statement | text: Str {
  kills             | "A kills B"
  did_not_kill      | "A didn't kill B"
  alive             | "A is alive"
  jails             | "A jails B"
  saves             | "A saves B"
  loves             | "A loves B"
  marries           | "A marries B"
  jilts             | "A jilts B"
  crowned           | "A takes the throne"
  innocent          | "A is innocent"
  accuses           | "A accuses B"
  suspected         | "A is suspected of killing B"
  confesses         | "A confesses"
  did_not_do_it     | "A didn't do it"
  lie               | "it was a lie"
  truth             | "it is true"
}

pub data Move { preface: Preface, statement: Statement, one: Character, other: Character }

pub fn Move.line(self) -> Text {
  @preface.text + @statement.text.replace("B", @other.name).replace("A", @one.name)
}

// A and B stand for characters.
pub table Scheme | text: Str {
  kill           | "kill B"
  jail           | "throw B in prison"
  free           | "free B"
  resurrect      | "resurrect B"
  survive        | "survive"
  marry          | "marry B"
  jilt           | "jilt B"
  seize          | "seize the throne"
  cancel         | "cancel the wedding"
  call_off       | "cancel the wedding of A and B"
  waylay         | "lie in wait and kill B"
  king_making    | "kill B and make A king"
  usurping       | "rob B, then take the throne and end up in prison"
  twist          | "turn out to be dead"
}

// A line that's only talk. Each u8 picks the words that make it so.
pub type Chatter =
  | plan(u8, is_negated: Bool, Scheme)
  | told(u8, Statement)
  | told_after(u8, Statement)
  | heard(u8, Statement)

pub fn one_of(phrases: Str, pick: u8) -> Text {
  all = phrases.split(',').list()
  all[Int(pick) % all.size]
}

pub fn Chatter.line(self, one: Character, other: Character) -> Text {
  text = match self {
    :plan(pick, is_negated, deed) =>
      "A {one_of(intents, pick)} to {if is_negated { "not " } else { "" }}{deed.text}"
    :told(pick, statement) => "ada {one_of(tellings, pick)} that {statement.text}"
    :told_after(pick, statement) => "{statement.text}, ada {one_of(tellings, pick)}"
    :heard(pick, statement) => "{one_of(unsourced, pick).lower_ascii()} that {statement.text}"
  }

  text.replace("B", other.name).replace("A", one.name)
}

// Each harm, as it's planned, done and being done.
pub const harms: List<(Text, Text, Text)> = [
  ("kill Felix", "killed Felix", "killing Felix"),
  ("stab Felix to death", "stabbed Felix to death", "stabbing Felix to death"),
  ("order the death of Felix", "ordered the death of Felix", "ordering the death of Felix"),
  ("jail Felix", "jailed Felix", "jailing Felix"),
  ("put Felix in prison", "put Felix in prison", "putting Felix in prison"),
  ("banish Felix", "banished Felix", "banishing Felix"),
  ("rob Felix", "robbed Felix", "robbing Felix"),
  ("infect Felix", "infected Felix", "infecting Felix"),
  ("stab Felix", "stabbed Felix", "stabbing Felix"),
  ("betray Felix", "betrayed Felix", "betraying Felix"),
  ("shame Felix", "shamed Felix", "shaming Felix"),
]

pub fn with_harm(frame: Str, harm: (Text, Text, Text)) -> Text {
  frame.replace("HARMING", harm.2).replace("HARMED", harm.1).replace("HARM", harm.0)
}

// The harm is the crime, and Oswald is a bystander, a suspect, its culprit or another harm's.
pub fn whodunits(harm: (Text, Text, Text)) -> List<Game> {
  crime = ["Bruno {harm.1}", "They say Ada {harm.1}"]
  other = if harm.0 == "shame Felix" { "Oswald robs Felix" } else { "Oswald shames Felix" }
  ["", "Oswald is suspected", "Oswald did it", other].map(since => game_after([
    crime[0],
    crime[1],
    since,
  ]))
}

// Each frame is old news of each harm, whatever Oswald's part in it.
pub fn expect_old_news_of_each_harm(frames: [Str]) {
  harm = each(harms)
  for before in whodunits(harm) {
    for frame in frames { expect_old_news(before, with_harm(frame, harm)) }
  }
}

// Checks that each line does all that the plain one beside it does, in the game of `--seed 1`.
pub fn expect_same_play(lines: [(Str, Str)]) {
  var game = Game(deal(1)), plain = Game(deal(1))
  for (line, plain_line) in lines {
    expect (line, game.respond(line)) == (line, plain.respond(plain_line))
    expect game == plain
  }
}
