import ./fixtures { wedding }
import ./plot { Fate }

test "what each event is worth to a mask that loves the one it befalls" {
  love = Wish.well(:ada)
  for (fates, worth) in [
    ("dead", -6),
    ("jailed banished ruined", -4),
    ("sick wounded betrayed disgraced", -2),
    ("honored", 2),
    ("rich crowned", 4),
  ] {
    for name in fates.words() {
      fate = Fate.from_name(name) else panic("no such fate")
      expect (fate, love.stake(Matter.fate(fate, :ada).affirmed())) == (fate, worth)
    }
  }

  expect love.stake(Matter.love(:felix, :ada).affirmed()) == 2
  expect love.stake(wedding(:felix, :ada).affirmed()) == 4
  expect love.stake(Matter.wrong(:felix, :ada).affirmed()) == -2
}

test "a misfortune thwarts love, serves spite, and is nothing to a stranger" {
  jailed = Matter.fate(:jailed, :felix).affirmed()
  expect Wish.well(:felix).stake(jailed) == -4
  expect Wish.ill(:felix).stake(jailed) == 4
  expect Wish.well(:ada).stake(jailed) == 0
}

test "a reversal is worth the opposite" (wish: Wish, outcome: Outcome) {
  expect wish.stake(outcome.opposite()) == -wish.stake(outcome)
}

test "a dream is thwarted by a rival or a death" {
  dream = Wish.dream(:fate(:crowned, :ada))
  expect dream.stake(Matter.fate(:crowned, :ada).affirmed()) == 8
  expect dream.stake(Matter.fate(:crowned, :bruno).affirmed()) == -5
  expect dream.stake(Matter.fate(:dead, :ada).affirmed()) == -5
  expect dream.stake(Matter.fate(:jailed, :ada).affirmed()) == 0
}

test "the masks share one friend, and neither dreams of its foe" (seed: Int) {
  Deal { comedy, tragedy } = deal(seed)
  expect Character.all.count(who => comedy.loves(who) and tragedy.loves(who)) == 1
  expect not comedy.loves(tragedy.foe)
  expect not comedy.dream.involves(comedy.foe) and not tragedy.dream.involves(tragedy.foe)
}

test "anyone may be loved or hated" {
  deals = List.filled_by(100, seed => deal(seed))
  for who in Character.all {
    expect deals.any(dealt => dealt.comedy.darling == who)
    expect deals.any(dealt => dealt.tragedy.foe == who)
  }
}
