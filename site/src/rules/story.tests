test "the story has no straight apostrophes or quotes" (seed: Int, pot: Pot) {
  for clause in sentence(Morning(seed), pot) {
    expect not clause.words.contains("'") and not clause.words.contains(`"`)
  }
}
