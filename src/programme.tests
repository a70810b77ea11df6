import ./questions { read_question }
import ./reading { Reading, read_line }

test "every example in the help is understood" {
  for (_, lines) in examples {
    for line in lines {
      expect read_question(line) is not none
        or read_line(line) != Reading { verdicts: [], developments: [] }
    }
  }
}
