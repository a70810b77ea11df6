import ./fixtures { known_deal }
import ./reading { read_line }

// Each clause is a scene.
fn performed(story: Str) -> Performance {
  var performance = Performance(known_deal())
  clauses = read_line(story).developments
  for clause in clauses { _ = performance.stage(clause) }
  performance
}

// Comedy's stars and Tragedy's, as they're printed.
fn ratings(story: Str) -> (Int, Int) {
  performance = performed(story)
  (review(:comedy, performance)[0].count("*"), review(:tragedy, performance)[0].count("*"))
}

fn remarks(muse: Muse, story: Str) -> Text {
  review(muse, performed(story))[1..].join(" ").words().list().join(" ")
}

// Each turns one face with fewer than five emotions, and leaves the other mask alone.
const comedy_dashed = "Felix may marry Viola. Felix is not married to Viola. Felix may be rich. Felix is not rich. Felix is jailed. Felix is banished."
const tragedy_relieved = "Bruno may die. Bruno is alive. Bruno may be jailed. Bruno is free. Bruno may be ruined. Bruno is not ruined. Bruno may flee. Bruno is home."

test "a star for moving a mask, and another for five different emotions" {
  expect ratings("Viola is ill") == (0, 0)
  expect ratings("Felix is ill") == (1, 0)

  four = "Felix is ill. Felix is rich. Oswald is ill. Oswald is rich."
  expect ratings(four) == (1, 1)
  expect ratings("{four} Felix may die.") == (2, 1)
}

test "a star for turning its own face, and two more for a win within 20 scenes" {
  expect ratings(comedy_dashed) == (2, 0)
  expect ratings(tragedy_relieved) == (0, 2)

  // Neither mask cares whether Viola is in prison.
  in_twenty = "{comedy_dashed} {tragedy_relieved}" + " Viola is jailed. Viola is free.".repeat(3)
  expect performed(in_twenty).scene_count == 20
  expect ratings(in_twenty) == (4, 4)
  expect ratings("{in_twenty} Viola is jailed.") == (3, 3)
}

test "each mask reviews the play from behind its own face" {
  expect remarks(:comedy, comedy_dashed).starts_with("I came for the custard pies")
  expect remarks(:tragedy, comedy_dashed).starts_with("I wept, as I do at everything")
  expect remarks(:tragedy, "Viola is ill").starts_with("I wept, as I do at everything")
  expect remarks(:comedy, tragedy_relieved).starts_with("I laughed, but then I arrived laughing")
  expect remarks(:tragedy, tragedy_relieved).starts_with("I have sat through the fall of Troy")
}

test "a review counts the weddings or the dead, and says whether the dream came true" {
  story = "Felix marries Viola. Ada dies."
  expect remarks(:comedy, story).contains("It does end with a wedding.")
  expect remarks(:comedy, story).ends_with("to see Viola married to Felix. I got it, too.")
  expect remarks(:tragedy, story).contains("One corpse at the curtain")
  expect remarks(:tragedy, story).ends_with("to see Bruno on the throne. Another night, perhaps.")
  expect remarks(:comedy, "Ada dies").contains("It ends without a wedding")
  expect remarks(:tragedy, "Ada is ill").contains("Nobody is dead at the end")
}
