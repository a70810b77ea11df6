import ./fixtures { known_deal }
import ./plot { Plot }

fn Performance.say(edit self, line: Str) -> Scene? {
  said = reading.read_line(line)
  if said.verdicts is [verdict] { @judge(verdict) } else { @stage(said.developments[0]) }
}

fn after(lines: [Str]) -> Performance {
  var performance = Performance(known_deal())
  for line in lines { _ = performance.say(line) }
  performance
}

fn facts_after(lines: [Str]) -> List<Matter> { after(lines).play.plot.facts.keys() }

const death = Matter.fate(:dead, :felix)
const blame = Matter.wrong(:bruno, :felix)

test "a deed is blamed on its doer, once it's a fact" {
  expect facts_after(["Bruno kills Felix"]) == [death, blame]
  expect facts_after(["Felix kills himself"]) == [death]
  expect after(["Bruno will kill Felix"]).play.rumors() == [death.affirmed()]
  expect facts_after(["Bruno will kill Felix", "It's true"]) == [death, blame]
  expect facts_after(["Felix dies", "Bruno jails Felix"]) == [death]
}

test "clearing the doer ends a rumor, but doesn't undo a fact" {
  expect facts_after(["Bruno kills Felix", "Bruno didn't kill Felix", "Bruno didn't kill Felix"])
    == [death]
  expect after(["Bruno will kill Felix", "Bruno doesn't kill Felix"]).play.rumors() == []
}

test "nor does clearing whoever brought it about" {
  jailing = "Bruno puts Felix in prison"
  expect facts_after([jailing, "Bruno didn't put Felix in prison"]) == [:fate(:jailed, :felix)]
  expect facts_after([jailing, "Bruno no longer has Felix in prison"]) == [blame]
}

test "what won't happen may end a rumor, but changes no fact" {
  expect after(["Felix may die", "Felix won't die"]).play.rumors() == []
  expect facts_after(["Bruno kills Felix", "Felix won't die"]) == [death, blame]
  expect facts_after(["Felix dies", "Felix is dying to lie in wait"]) == [death]
  expect facts_after(["Bruno robs Felix", "Bruno doesn't plan to kill Felix"]).has(blame)

  performance = after([each("Felix may not survive", "Ada threatens not to spare Felix")])
  expect performance.play.rumors() == [death.affirmed()] and performance.play.plot == Plot()
}

test "a lie is taken back whole, however often it's said" {
  expect facts_after(["Bruno kills Felix", "That was a lie"]) == []
  expect facts_after(["Bruno kills Felix", "Bruno kills Felix", "A lie", "A lie"]) == []
  expect facts_after(["Felix dies", "Ada saves Felix", "That was a lie"]) == [death]
}

test "`the rumor` reaches past other news, and `that` doesn't" {
  performance = after(["Ada may die", "Felix dies", "The rumor is false"])
  expect performance.play.rumors() == [] and performance.play.plot.facts.keys() == [death]
  expect facts_after(["Felix dies", "Ada is ill", "That's a lie"]) == [death]
}

test "`that` reaches past old news, but not past what can't happen" {
  expect facts_after(["Felix dies", "Ada is alive", "That's a lie"]) == []
  expect facts_after(["Felix dies", "Felix is jailed", "That's a lie"]) == [death]
}

test "only news that's taken in makes a scene" {
  expect after([
    "Felix dies",
    "Felix dies",
    "Felix is jailed",
    "Oswald says Ada is ill",
  ]).scene_count == 1
}

test "`the rumor` doesn't reach past a rumor that came to nothing" {
  performance = after(["Ada may die", "Felix dies", "Felix may be jailed", "The rumor is false"])
  expect performance.play.rumors() == [Matter.fate(:dead, :ada).affirmed()]
}

test "after a verdict, `that` means the news that was judged" {
  riches = Matter.fate(:rich, :viola)
  expect facts_after(["Felix may die", "Viola is rich", "The rumor is true", "That was a lie"])
    == [riches]
  expect facts_after(["Felix may die", "Viola is rich", "The rumor is false", "That was a lie"])
    == [riches]
  expect facts_after(["Felix may be jailed", "Felix dies", "The rumor is true", "That was a lie"])
    == [death]
}

test "a confirmed plan is taken back with its blame" {
  retraction = each("That was a lie", "The rumor is false")
  expect facts_after(["Bruno will kill Felix", "It's true", retraction]) == []
}

test "a verdict that's somebody's word is the latest rumor" {
  story = ["Viola may be ill", "Felix dies", "Ada says that's a lie"]
  expect facts_after(story[..] + [each("The rumor is true", "It's true")]) == []
  expect facts_after(story[..] + [each("The rumor is false", "That's a lie")]) == [death]
}

// A few lines, so that drawn plays often judge one piece of news after another.
table Line     | text: Str {
  killing      | "Bruno kills Felix"
  plot         | "Bruno will kill Felix"
  riches       | "Viola is rich"
  illness      | "Oswald says Viola is ill"
  arrest       | "Felix may be jailed"
  lie          | "That was a lie"
  truth        | "It's true"
  false_rumor  | "The rumor is false"
  true_rumor   | "The rumor is true"
  called_a_lie | "Ada says that's a lie"
}

// The matters that a scene is about: those that it tells, and those that it shows.
fn Scene.matters(self) -> List<Matter> {
  @development.outcomes.map(outcome => outcome.matter)
    + @beats.map(beat => beat.news.outcome.matter)
}

fn Performance.meant_by(self, line: Str) -> List<Matter> {
  var tried = copy self
  scene = tried.say(line) else return []
  scene.development.outcomes.map(outcome => outcome.matter)
}

test "`that` is the last scene that wasn't old news, and `the rumor` the last such talk" (
  lines: List<Line>,
) {
  var performance = Performance(known_deal())
  for line in lines {
    scene = performance.say(line.text) else continue
    if scene.beats.is_empty() and scene.dead_in_the_way is none { continue }

    meant = performance.meant_by("That was a lie")
    expect meant.all(matter => scene.matters().has(matter))
    expect scene.beats.all(
      beat => meant.has(beat.news.outcome.matter) or not beat.news.outcome.holds
    )
    if scene.development.source != :stage {
      rumored = performance.meant_by("The rumor is false")
      expect rumored.all(matter => scene.matters().has(matter))
      expect rumored == meant or scene.beats.is_empty()
    }
  }
}

test "denying one deed doesn't clear its doer of another" {
  denial = each("Bruno fails to kill Felix", "Bruno almost kills Felix", "Bruno didn't kill Felix")
  expect facts_after(["Bruno stabs Felix", denial]) == [:fate(:wounded, :felix), blame]
  expect facts_after(["Bruno robs Felix", "Oswald kills Felix", denial]).has(blame)
}

const harms: List<Text> = ["kill", "jail", "banish", "rob", "infect", "stab", "betray", "shame"]

test "a denial clears its doer just when it denies what they're blamed for" {
  (done, denied) = (each(harms), each(harms))
  openings: List<List<Text>> = [
    [],
    ["Bruno will {denied} Felix"],
    ["Bruno {denied}s Ada"],
    ["Bruno {denied}s Felix", "That was a lie"],
  ]
  for before in openings {
    for since in ["Ada is rich", "Ada saves Felix", "Oswald {denied}s Felix"] {
      story = before + ["Bruno {done}s Felix", since, "Bruno didn't {denied} Felix"]
      expect (story, facts_after(story.map(line => line[..])).has(blame)) == (story, done != denied)
    }
  }
}

test "a verdict that names someone is taken just when they have a part in the news" {
  (teller, victim, named) = (each(Character.all), each(Character.all), each(Character.all))
  story = ["Oswald may be rich", "{teller} says Bruno jailed {victim}"[..]]
  for frame in [
    "X lied",
    "X was lying",
    "X's rumor is false",
    "X's claim was true",
    "The rumor about X is false",
    "It turns out the report about X is true",
  ] {
    var performance = after(story)
    line = frame.replace("X", named.name)
    has_part = named == teller or named == victim or named == :bruno
    expect (line, performance.say(line) is not none) == (line, has_part)
  }

  // Anyone may vouch for it.
  for frame in ["X confirms the rumor", "X learns it was a lie", "X says it's true"] {
    var performance = after(story)
    expect performance.say(frame.replace("X", named.name)) is not none
  }
}

test "a culprit is blamed for each deed that was shown, and for none that was refused or rumored" {
  for (since, denial, is_cleared) in [
    (["Bruno robs Felix"][..], "Bruno did not stab Felix", true),
    (["Felix dies", "Bruno robs Felix and Viola"][..], "Bruno did not rob Felix", false),
    (
      ["Felix is ruined", "Ada says Bruno robbed Felix and Viola"][..],
      "Bruno did not rob Felix",
      false,
    ),
  ] {
    story = ["Bruno stabs Felix"][..] + since + [denial]
    expect (story, facts_after(story).has(blame)) == (story, not is_cleared)
  }
}

test "any denial clears someone who's blamed for no deed in particular, whatever they once did" {
  past = each("Ada is rich", "Bruno stabs Felix")
  story = [past, "Bruno is innocent", "Bruno wrongs Felix", "Bruno didn't {each(harms)} Felix"[..]]
  expect not facts_after(story).has(blame)
}

test "a culprit's deeds outlast a doubt, or a clearing that's called a lie" {
  for since in [
    ["Bruno robs Felix", "Bruno is innocent", "That was a lie"],
    ["Bruno robs Felix", "Bruno didn't rob Felix", "That was a lie"],
    ["Ada is rich", "Ada says Bruno is innocent", "Bruno robs Felix"],
  ] {
    story = ["Bruno stabs Felix"][..] + since[..]
    expect (story, facts_after(story + ["Bruno didn't kill Felix"]).has(blame)) == (story, true)
    expect (story, facts_after(story + ["Bruno didn't stab Felix"]).has(blame)) == (story, false)
  }
}

fn suspects_after(lines: [Str]) -> List<Character> {
  after(lines).play
    .rumors()
    .filter_map(rumor => if rumor.matter is :wrong(who, _) { who } else { none })
    .sorted_by(who => Int(who))
}

test "a denial clears a suspect just when it would clear a culprit" {
  (done, denied) = (each(harms), each(harms))
  for since in ["Ada is rich", "Ada saves Felix", "Someone {denied}s Felix"] {
    story = [
      "Someone {done}s Felix",
      "They say Bruno {done}s Felix",
      since,
      "Bruno didn't {denied} Felix",
    ]
    expect (story, suspects_after(story.map(line => line[..])) == []) == (story, done == denied)
  }

  expect suspects_after(["They say Bruno wronged Felix", "Bruno didn't {denied} Felix"]) == []
}

const accused: [Str] = ["Felix dies", "They say Viola killed Felix", "They say Bruno killed Felix"]

test "a deed clears only its own other suspects, and only when it's newly shown" {
  expect suspects_after(accused + ["Oswald killed Felix"]) == []
  expect suspects_after(
    accused + [each("Oswald shames Felix", "Oswald kills Ada", "Oswald wrongs Felix")]
  ) == [:viola, :bruno]
  expect suspects_after(accused + ["Bruno shames Felix"]) == [:viola]
  expect suspects_after(["Oswald kills Felix"][..] + accused + ["Oswald killed Felix"])
    == [:viola, :bruno]
  expect suspects_after(["They say Viola wronged Felix", "Oswald kills Felix"]) == [:viola]
}

test "a verdict on an accusation convicts of its deed or clears of it, and leaves the harm alone" {
  expect facts_after(accused + ["Felix is alive", "The rumor is true"]) == [blame]
  expect suspects_after(accused + ["It's true"]) == []
  expect facts_after(accused + ["It's true", "Bruno didn't rob Felix"]) == [death, blame]
  expect suspects_after(accused + ["That was a lie"]) == [:viola]
  expect facts_after(accused + ["That was a lie"]) == [death]
  expect facts_after(accused + ["Bruno shames Felix", "The rumor is false"]).has(blame)
}

test "taking a confession back makes none of the cleared guilty" {
  expect facts_after(accused + ["Bruno killed Felix", "That was a lie"]) == [death]

  // Here the clearing is all that's new.
  var performance = after(["Oswald shames Felix"][..] + accused + ["Oswald killed Felix"])
  expect performance.play.rumors() == []
  expect performance.say(each("That was a lie", "It's true")) is none
}

test "a confession that ends a rumor of innocence is news, so its deed is remembered" {
  story = [
    "Felix is robbed",
    "Bruno stabs Felix",
    "Bruno denies stabbing Felix",
    "Bruno robbed Felix",
  ]
  expect not facts_after(story[..] + ["Bruno didn't rob Felix"]).has(blame)
}
