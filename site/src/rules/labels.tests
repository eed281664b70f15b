fn after(text: Str, words: Str) -> Text {
  (_, rest) = text.cut_text(words)
  rest else panic("there's no “{words}” in “{text}”")
}

// This reads the names back out of the label, and looks for each in its own line of the story.
test "a label names the family, the animal and the bystander as the story does" (
  seed: Int,
  pot: Pot,
) {
  day = Morning(seed)
  lines = story.sentence(day, pot).map(clause => clause.words)
  words = of_moment(day, day.chain.spills_at(pot), none)
  (family, _) = after(words, " a.m.: ").cut(',')
  (animal, bystander) = after(words, ", thanks to ").cut_text(" and ")
  if bystander is some(upset) {
    expect lines[0].ends_with(" draws {animal},") and lines[1].ends_with(" {upset},")
    expect lines[2].ends_with(" {family}’ yard,")
  } else {
    expect pot == 0 and animal == "the astrologer"
    expect lines[2] == "to warn {family} not to look away,"
  }
}

test "all through an inquiry, the labels name just the pairs that have been caught" (
  seed: Int,
  from: Time,
) {
  day = Morning(seed)
  var open = Inquiry(day, from)
  var caught = List<Pot>()
  for pot in day.chain.trace(open.began_with) {
    spills_at = day.chain.spills_at(pot)
    if pot != open.began_with { expect open.pick(day, :pot(pot), spills_at) == :caught }
    expect_named(day, open, caught)
    if pot == 0 { break }
    expect open.pick(day, :bystander(pot), spills_at - 200) == :caught
    expect open.pick(day, :animal(pot), spills_at) == :too_late
    expect_named(day, open, caught)
    expect open.pick(day, :animal(pot), spills_at - 200) == :caught
    caught.push(pot)
    expect_named(day, open, caught)
  }
}

fn expect_named(day: Morning, open: Inquiry, caught: [Pot]) {
  for pot in 0..plots.count {
    whole = of_moment(day, day.chain.spills_at(pot), none)
    expect of_moment(day, day.chain.spills_at(pot), open)
      == if caught.has(pot) { whole[..] } else { whole.cut(',').0 }
  }
}
