fn after(text: Str, words: Str) -> Text {
  (_, rest) = text.cut_text(words)
  rest else panic("there's no “{words}” in “{text}”")
}

// This reads the names back out of the label, and looks for each in its own line of the story.
test "a label names the family, the animal and the bystander as the story does" (
  seed: Int,
  pot: Pot,
) {
  day = Morning(seed)
  lines = story.sentence(day, pot).map(clause => clause.words)
  words = of_moment(day, day.chain.spills_at(pot))
  (family, _) = after(words, " a.m.: ").cut(',')
  (animal, bystander) = after(words, ", thanks to ").cut_text(" and ")
  if bystander is some(upset) {
    expect lines[0].ends_with(" draws {animal},") and lines[1].ends_with(" {upset},")
    expect lines[2].ends_with(" {family}’ yard,")
  } else {
    expect pot == 0 and animal == "the astrologer"
    expect lines[2] == "to warn {family} not to look away,"
  }
}
