test "each emotion can be asked about by its name, or by how it feels" {
  for emotion in Emotion.all {
    expect read_question("why {emotion.name}")?.emotions == [emotion]
  }

  for (words, emotion) in [
    ("glad", Emotion.gladness),
    ("gloat gloated", :gloating),
    ("resent resentful", :resentment),
    ("angry", :anger),
    ("sorry remorseful", :remorse),
    ("hopeful hoping", :hope),
    ("afraid scared", :fear),
    ("suspicious suspect", :suspicion),
    ("relieved", :relief),
    ("disappointed", :disappointment),
  ] {
    for word in words.words() {
      expect read_question("Why so {word}?")?.emotions == [emotion]
    }
  }

  expect read_question("Why so happy?")?.emotions == [:joy, :gladness, :gloating, :hope, :relief]
  expect read_question("Why so sad?")?.emotions
    == [:sorrow, :pity, :resentment, :anger, :remorse, :fear, :suspicion, :disappointment]
}
