import ./fixtures { wedding }

test "the latest word on a matter stands" (outcomes: List<Outcome>, matter: Matter) {
  var plot = Plot()
  for outcome in outcomes { plot.settle(outcome) }
  latest = outcomes.last_where(outcome => outcome.matter == matter)
  expect plot.is_so(matter.affirmed()) == (latest?.holds else false)
}

test "matters exclude each other both ways, and never themselves" (one: Matter, other: Matter) {
  expect one.excludes(other) == other.excludes(one)
  expect not one.excludes(one)
}

test "there is one throne, and one spouse each" {
  expect Matter.fate(:crowned, :ada).excludes(:fate(:crowned, :bruno))
  expect wedding(:ada, :felix).excludes(wedding(:felix, :viola))
  expect not wedding(:ada, :felix).excludes(wedding(:bruno, :viola))
  expect Matter.fate(:rich, :ada).excludes(:fate(:ruined, :ada))
  expect not Matter.fate(:rich, :ada).excludes(:fate(:ruined, :bruno))
}

test "the dead can be loved and honored, but can't love or marry" {
  expect not Matter.love(:ada, :felix).needs_alive(:felix)
  expect not Matter.fate(:honored, :felix).needs_alive(:felix)
  expect Matter.love(:ada, :felix).needs_alive(:ada)
  expect wedding(:ada, :felix).needs_alive(:felix)
}
