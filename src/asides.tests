import ./gists { Casting, Deed, answer, gist, reading_of }

test "an aside or an object is no new subject" {
  expect gist("Bruno, his sword raised, kills Felix") == "felix dead by bruno"
  expect gist("Felix, the old fool, drinks wine and dies") == "felix dead"
  expect gist("Felix takes the throne and a fortune") == "felix crowned; felix rich"
  expect gist("Felix is ill but the fever is cured") == "felix sick; not felix sick"
}

// Lines of one clause, each with a slash wherever an aside may stand.
const single_clauses: List<Text> = [
  "Viola / accuses / Oswald / of / killing / Felix,Oswald / is / accused / by Ada / of killing Felix",
  "Oswald / is / cleared / of / the murder / of Felix,Viola / clears / Oswald / of killing Felix",
  "Viola / blames / Oswald / for / killing Felix,Oswald / is / charged / with / the murder",
  "Oswald / is / not / guilty / of killing Felix,Oswald / is acquitted / of killing Felix",
  "Oswald / confesses / to / killing Felix,Oswald / pleads / not guilty,Oswald / did / it",
  "Oswald / denies / killing Felix,Oswald / considers / killing Felix,Oswald / does not / die",
  "Ada / stops / Oswald / from / killing Felix,Oswald / plans / the murder of Felix",
  "Oswald / hires / Felix / to / kill Ada,Felix / is / killed / by / Oswald,Felix / and / Viola / marry",
  "Ada / says / that / Oswald / kills / Felix,Ada says Oswald / kills Felix,Ada knows Felix / is dead",
  "Ada watches Felix / die,Ada watches as Felix / dies,At dawn Oswald / kills Felix",
  "The cook / kills Felix,Hamlet / kills Felix,Oswald / visits Viola and / kills Felix",
  "Oswald kills Felix / and flees,Oswald kills Felix / and Ada,Oswald stabs Felix / to death",
  "Oswald / is / the king,The king / is Oswald,The rumor / is / true,It / was / a lie,Ada / lied",
  "The wedding of Viola and Felix / is off,Felix's death / was a hoax,Everyone / dies",
].join(",")
  .split(',')
  .map(line => copy line)

const idle_asides: List<Text> = [
  "alas,in fact,after a long trial,her uncle,the old fool,jealous of Bruno,a friend of the captain",
  "with Bruno at his side,watching Bruno,not surprisingly,to Bruno's horror,by mistake,no doubt",
  "while Bruno sleeps,at the funeral,because of Bruno,in a false beard",
].join(",")
  .split(',')
  .map(aside => copy aside)

test "an aside with no event or talk changes nothing, wherever it stands in a clause" {
  aside = each(idle_asides)
  parts = Casting { a: :oswald, b: :felix, c: :ada }
  deeds_told = Deed.all.map(deed => parts.fill("A {deed.present}").replace(" ", " / "))
  for clause in single_clauses + deeds_told {
    pieces = clause.split_text(" / ").list()
    plain = pieces.join(" ")
    for at in 1..pieces.size {
      line = "{pieces[..at].join(" ")}, {aside}, {pieces[at..].join(" ")}"
      expect (line, answer(line), reading_of(line)) == (line, answer(plain), reading_of(plain))
    }
  }
}

test "a deed is its subject's, whatever aside comes between them" (deed: Deed, parts: Casting) {
  for (aside, meaning) in [
    ("jealous of C", ""),
    ("jealous of C, in tears", ""),
    ("who is jealous of C", ""),
    ("as C watches", ""),
    ("the {parts.a.role}"[..], ""),
    ("hoping to please C", ""),
    ("mourning C's death", "C dead; "),
    ("in love with C", "A loves C; "),
  ] {
    line = parts.fill("A, {aside}, {deed.present}")
    expect (line, answer(line)) == (line, parts.fill(meaning + deed.meaning))
  }
}

test "a pronoun may mean someone in an aside" {
  expect gist("Bruno, jealous of Felix, kills him") == "felix dead by bruno"
  expect gist("Bruno, jealous of Felix, plots his death") == "rumor: felix dead"
}

test "what's between two commas is no aside if it's a clause or a subject of its own" {
  for (line, meaning) in [
    ("At midnight, Bruno arrives, and dies", "bruno dead"),
    ("Suddenly, Bruno arrives, and dies", "bruno dead"),
    ("Felix walks in, Ada screams, and dies", "ada dead"),
    ("At dawn, old Bruno, angry, kills Felix", "felix dead by bruno"),
    ("When Felix dies, old Bruno, in tears, flees", "felix dead; bruno banished"),
    (
      "Felix and Ada rob Bruno, laugh, flee",
      "bruno ruined by felix by ada; felix banished, ada banished",
    ),
    (
      "Bruno robs Felix and Ada, laughs, flees",
      "felix ruined, ada ruined by bruno; bruno banished",
    ),
    ("Felix is robbed, alas, banished", "felix ruined; felix banished"),
    ("Felix dies, alas, at dawn Ada flees", "felix dead; ada banished"),
    ("Felix arrives, alas, Hamlet dies", "refused: no_one_named"),
    ("Ada is ill. No, alas, Felix is dead", "ada sick; felix dead"),
    ("Everyone, except Felix, dies", "viola dead, bruno dead, ada dead, oswald dead"),
  ] {
    expect (line, answer(line)) == (line, meaning)
  }
}

// In the order of the list at the top of asides.stet.
test "each way of settling an aside decides a line that no other does" {
  for (line, meaning) in [
    ("Felix is, the next day, killed", "felix dead"),
    ("Bruno stabs Felix, the next day, Ada flees", "felix wounded by bruno; ada banished"),
    ("Felix is, alas, killed", "felix dead"),
    ("Bruno kills, Viola finds out, Felix", "felix dead by bruno"),
    ("Ada stops Oswald, who is rich, from killing Felix", "not felix dead by oswald"),
    ("The murder of Felix, who is rich, is prevented", "not felix dead"),
    ("Bruno, while Ada dies, flees", "ada dead; bruno banished"),
    ("Bruno is, perhaps, the king", "rumor: bruno crowned"),
  ] {
    expect (line, answer(line)) == (line, meaning)
  }
}
