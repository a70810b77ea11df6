import ./gists { Casting, Deed, answer, plain_lines }
import ./playing { reply }

const times: List<Text> = [
  "today,tonight,yesterday,later today,yesterday morning,last night,that night",
  "the next day,the next night,the next morning,the same day,the same night,the same morning",
  "on the very same day,the following evening,a week later,two days later,a few years later",
].join(",")
  .split(',')
  .map(time => copy time)

test "a time changes nothing about a line, wherever it stands" {
  time = each(times)
  parts = Casting { a: :oswald, b: :felix, c: :ada }
  more: List<Text> = [
    "Felix drowns",
    "Bruno robs Felix and Ada",
    "Bruno stabs Felix, Ada flees",
    "Bruno stabs Felix, flees and drowns",
    "Ada finds Viola and poisons her",
    "Ada fails to stop Oswald from killing Felix",
    "Bruno orders the murder of Felix",
    "Felix turns out to be alive",
    "Felix is dead, says Ada",
    "Everyone but Felix dies",
    "Oswald throws Felix in prison, Ada dies",
    "Ada dies, Felix and Viola marry",
    "Felix is robbed, the cook falls ill",
    "It was a lie, Felix is alive",
    "The murder of Ada is prevented",
    "Ada prevents Oswald from killing Viola, robbing Bruno",
    "The rumor that Felix died is false",
    "Ada is ill, according to Bruno",
    "Ada lied",
    "No, Felix is alive",
    "The rumor is false. Ada is rich",
    `Ada says "Bruno is dead. Felix is rich."`,
    `"Bruno is dead. Felix is rich," cried Ada`,
  ]
  for plain in plain_lines + more + Deed.all.map(deed => parts.fill("A {deed.present}")) {
    expected = answer(plain)
    words = plain.words().list()
    for at in 0..=words.size {
      for aside in [time, ", {time},"] {
        line =
          "{words[..at].join(" ")} {aside} {words[at..].join(" ")}".trim_chars(" ").trim_chars(",")
        expect (line, answer(line)) == (line, expected)
      }
    }
  }
}

test "a time is no victim, and ends no list" {
  expect reply(["Felix drowns the next day"]).starts_with("[Felix is dead.]")
  expect reply(["Bruno robs Felix and Ada today"]).contains("Ada is ruined.")
}
