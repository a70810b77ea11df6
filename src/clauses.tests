import ./scanner { scan }

// The people in each clause, as in "bruno felix+ada / viola".
fn people_in(line: Str) -> Text {
  clauses = split(scan(line)).map(clause => clause.parts.filter_map(part => names(part)).join(" "))
  clauses.join(" / ")
}

fn names(part: Part) -> Text? {
  :people(people) = part else return none
  people.map(who => who.name).join("+")
}

test "`and` joins names or clauses" {
  expect people_in("Felix and Viola marry") == "felix+viola"
  expect people_in("Felix, Bruno and Ada die") == "felix+bruno+ada"
  expect people_in("Bruno kills Felix and Ada") == "bruno felix+ada"
  expect people_in("Bruno kills Felix and Ada at dawn") == "bruno felix+ada"
  expect people_in("Bruno kills Felix and Ada weeps") == "bruno felix / ada"
  expect people_in("To spite Viola, Bruno kills Felix") == "viola / bruno felix"
  expect people_in("The wedding of Ada and Felix is off") == "ada+felix"
}

test "a title beside a name is one person" {
  expect people_in("Duke Oswald dies") == "oswald"
  expect people_in("Bruno, the captain, dies") == "bruno"
}

test "pronouns reach back" {
  expect people_in("Bruno stabs Felix and he dies") == "bruno felix / felix"
  expect people_in("Felix insults Bruno and Bruno kills him") == "felix bruno / bruno felix"
  expect people_in("Ada finds Viola and poisons her") == "ada viola / viola"
  expect people_in("Viola loves Felix and they marry") == "viola felix / viola+felix"
  expect people_in("Ada poisons herself") == "ada ada"
  expect people_in("She dies") == ""
}
