test "the first hint's times enclose the whole of her moment" (seed: Int) {
  day = Morning(seed)
  words = hints(day)[0].replace(".", "").words().list().map(word => "{word}")
  spills_at = day.chain.spills_at(day.witness)
  expect words[4] <= clock.reading(spills_at + cues.rises) and clock.reading(spills_at) < words[6]
}
