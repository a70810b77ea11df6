import ./cast { Character }
import ./gists { Casting, Deed, answer, gist }
import ./playing { account, expect_same_play, reply }
import ./plot { Matter }
import ./reading { read_line }

// Whom the line kills, even in a rumor, or none if it's refused.
fn killed_by(line: Str) -> Set<Character>? {
  told = read_line(line) catch _ { return none }
  outcomes = told.developments.flat_map(one => copy one.outcomes)
  Set.of(Character.all.filter(who => outcomes.has(Matter.fate(:dead, who).affirmed())))
}

// What an onlooker may do. X is whoever has died, and X's is their name or pronoun as an owner.
const onlookings: List<Text> = [
  "finds X dead,finds X dead in the garden,finds X lying dead,finds X drowned,finds X cold and dead",
  "discovers X dead upstairs,watches X die,sees X drown,sees X dying,watched X perish",
  "mourns X's death,mourns X's tragic death,weeps at X's funeral,comes to X's funeral",
  "finds X's corpse,finds X's dead body,avenges X's death,laughs at X's death,drinks to X's death",
  "is saddened by X's death,witnesses X's drowning",
].join(",")
  .split(',')
  .map(one => copy one)

fn onlooking(frame: Str, object: Str, owner: Str) -> Text {
  frame.replace("X's", owner).replace("X", object)
}

test "whoever finds, watches or mourns a death kills just the one who died" (parts: Casting) {
  pronouns = if parts.b.gender == :man { ("him", "his") } else { ("her", "her") }
  for frame in onlookings {
    for (object, owner) in [pronouns, (parts.b.name, "{parts.b}'s"[..])] {
      for lead in [
        "B dies and A",
        "B is ill. A",
        "A visits B and",
        "C kills B and A",
        "B is killed by A, and C",
        "B dies and A and C",
      ] {
        line = parts.fill("{lead} {onlooking(frame, object, owner)}")
        expect (line, killed_by(line)) == (line, Set.of([parts.b]))
      }
    }
  }
}

test "so does whoever finds, watches or mourns several" {
  for frame in ["finds them dead", "watches them die", "mourns their deaths"] {
    line = "Felix and Ada are ill and Viola {frame}"
    expect (line, killed_by(line)) == (line, Set.of([Character.felix, :ada]))
  }
}

test "the death of nobody in the cast is refused, whoever looks on" {
  who = each("Viola", "Bruno", "Viola and Bruno", "Felix dies. Felix is alive. Ada")
  for frame in onlookings {
    for (object, owner) in [
      ("the cook", "the cook's"),
      ("Hamlet", "Hamlet's"),
      ("someone", "the"),
      ("her old father", "a"),
      ("her", "her"),
    ] {
      line = "{who} {onlooking(frame, object, owner)}"
      expect (line, answer(line)) == (line, "refused: no_one_named")
    }
  }

  for sight in ["a dead cat", "her dead father", "the dead", "Oswald's dead dog"] {
    expect (sight, answer("{who} mourns {sight}")) == (sight, "refused: no_one_named")
  }
}

test "a death may still be one's own" {
  for deed in [
    "meets his death",
    "falls to his death",
    "chases Bruno and falls to his death",
    "meets a gruesome death",
    "causes his own death",
    "is a corpse",
    "is a dead man",
  ] {
    expect (deed, killed_by("Felix {deed}")) == (deed, Set.of([Character.felix]))
  }

  expect gist("Bruno pushes Felix to his death") == "felix dead"
  expect gist("A funeral is held for Felix") == "felix dead"
  expect gist("Bruno stabs Felix causing his death") == "felix dead by bruno"
}

test "a funeral, a motive or an audience changes no deed" {
  parts = Casting { a: :oswald, b: :felix, c: :ada }
  frame = each(
    "X at the funeral",
    "X, at the funeral",
    "At the funeral X",
    "X beside the corpse",
    "X because of C",
    "X because of Viola and C",
    "X while Viola and C watch",
    "X when Viola, Bruno and C arrive",
    "X and Viola and C watch",
    "X but Viola and C watch",
  )
  for deed in Deed.all {
    line = parts.fill(frame.replace("X", "A {deed.present}"))
    expect (line, answer(line)) == (line, parts.fill(deed.meaning))
  }

  for place in ["at the funeral", "at Ada's funeral", "over Ada's death", "near a dead horse"] {
    expect (place, gist("Bruno stabs Felix {place}")) == (place, "felix wounded by bruno")
  }

  expect gist("Bruno kills Felix because of Viola and flees")
    == "felix dead by bruno; bruno banished"
  expect gist("Bruno kills Felix then Ada") == "felix dead, ada dead by bruno"
}

const to_whom = "[To whom? It has to happen to Viola, Felix, Bruno, Ada or Oswald.]"

test "whoever finds, mourns or attends a death lives on" {
  story = [
    "Bruno visits Viola and finds her dead",
    "Felix dies and Ada mourns his death",
    "Ada finds the corpse",
    "Oswald attends the funeral",
    "Bruno stabs Oswald at the funeral",
  ]
  expect account(story) == [
    "[Viola is dead.] pity/-",
    "[Felix is dead.] -/pity",
    "{to_whom} -/-",
    "{to_whom} -/-",
    "[Oswald is wounded. Bruno is guilty of wronging Oswald.] pity+anger/pity+anger",
  ]
  expect reply(story[..] + ["plot"])
    == "So far: Viola is dead. Felix is dead. Oswald is wounded. Bruno is guilty of wronging Oswald. Rumored: Nothing."
}

test "a motive or an audience is no victim" {
  expect_same_play([
    ("Bruno kills Felix because of Viola", "Bruno kills Felix"),
    ("Oswald kills Bruno while Viola and Ada watch", "Oswald kills Bruno"),
    ("Ada is ill and Oswald watches her die", "Ada is ill. Ada dies"),
    ("Oswald falls to his death", "Oswald dies"),
  ])
}
