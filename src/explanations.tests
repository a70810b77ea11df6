// What the masks say that they feel, how they explain it, and the notes that follow.
import ./game { Game }
import ./layout { speech }
import ./mask { Muse }
import ./playing { Move, game_after, reply, unwrapped }
import ./voice { explanation }
import ./wishes { deal }
import ./wording

test "a bare `why` explains all that was just felt" {
  expect reply(["Bruno dies", "Oswald robs Felix", "Oswald robs Felix", "why"])
    == [
      "COMEDY: I felt pity because Felix was ruined. You see, I love Felix and wish him well.",
      "COMEDY: I felt anger because Oswald was guilty of wronging Felix.",
      "You see, I love Felix and wish him well.",
      "TRAGEDY: There is nothing to explain. I was not moved.",
    ].join(" ")
}

test "a question can pick out a mask, an emotion or a character" {
  story = ["Bruno takes the throne", "Oswald may die", "Oswald survives", "Felix is ill"]
  expect reply(story[..] + ["Tragedy, why are you happy?"])
    .contains("hope because I heard a rumor that Oswald was dead")
  expect reply(story[..] + ["why tragedy"]).contains("when I had hoped that Oswald was dead")
  expect reply(story[..] + ["Explain Bruno"])
    .contains("my dearest wish is to see Bruno on the throne")
  expect reply(story[..] + ["why comedy relief"]) == "COMEDY: Me? I didn't feel a thing."
}

test "any feeling can be explained, and the game ends just when the faces are traded" (
  seed: u8,
  moves: List<Move>,
) {
  var game = Game(deal(seed))
  for move in moves {
    expect game.respond(move.line()).all(row => row.size <= 78)
    play = copy game.performance.play
    expect game.is_over == (play.comedy.spirits <= -10 and play.tragedy.spirits >= 10)
    if game.is_over { return }

    for muse in Muse.all {
      feeling = play.mask(muse).feelings.last() else continue
      answer = unwrapped(game.respond("why {muse.name} {feeling.emotion.name}"))
      expect answer.contains(wording.past(feeling.outcome))
      expect answer.contains(wording.confession(feeling.wish, play.mask(muse).loyalties))
    }
  }
}

// The emotions in the speeches of this mask, as in "COMEDY:  (pity) Not Felix!".
fn spoken_by(muse: Muse, rows: [Text]) -> List<Text> {
  rows.filter_map(row => {
    speech = try row.strip_prefix("{muse.title.upper_ascii()}:")
    copy (try speech.trim().strip_prefix("(")).cut(')').0
  })
}

test "a mask speaks just what it feels in a line, and `why` then explains all of it" (
  seed: u8,
  lines: List<(Move, Move)>,
) {
  var game = Game(deal(seed))
  for (first, second) in lines {
    before = copy game.performance.play
    said = game.respond("{first.line()}. {second.line()}")
    if game.is_over { return }

    for muse in Muse.all {
      mask = copy game.performance.play.mask(muse)
      felt = mask.feelings[before.mask(muse).feelings.size..]
      expect spoken_by(muse, said) == felt.map(feeling => copy feeling.emotion.name)
      if felt.is_empty() { continue }
      expect game.respond("why {muse.name}")
        == felt.flat_map(feeling => speech(muse, explanation(mask, feeling)))
    }
  }
}

test "a long run of feelings is spoken to the end" {
  var game = game_after([])
  expect spoken_by(:comedy, game.respond("Bruno and Viola kill everyone"))
    == ["sorrow", "pity", "anger", "anger", "gloating", "pity", "anger", "anger", "gloating"]
}

test "the notes have only what the masks have admitted, and drop a grudge that has lifted" {
  expect reply(["Felix dies", "notes"]).count("Nothing yet") == 2
  story = ["Viola stabs Felix", "why", "Viola is jailed", "why"]
  expect reply(story[..] + ["Notes"])
    .starts_with("Comedy: Loves Felix. Wishes Viola ill. Tragedy: Nothing")
  expect reply(story[..] + ["Viola is innocent", "notes"])
    .starts_with("Comedy: Loves Felix. Tragedy:")
}

test "a suspicion is noted as a grudge, and ends in a remark" {
  story = ["They say Viola wronged Felix", "Viola is rich", "why"]
  expect reply(story[..] + ["notes"]).starts_with("Comedy: Wishes Viola ill.")
  expect reply(story[..] + ["Viola is innocent"]).contains("COMEDY: Innocent? I never thought")
  expect reply(story[..] + ["Viola is innocent", "notes"]).starts_with("Comedy: Nothing yet.")
}

test "the notes keep each mask's wishes apart" {
  expect reply(["Bruno is crowned", "why", "Felix is jailed", "why", "notes"])
    == "Comedy: Loves Felix. Tragedy: Longs to see Bruno on the throne."
}
