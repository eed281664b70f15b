test "the first spill draws the cat, which trips the drummer" (seed: Int) {
  expect Morning(seed).mishap(1) == Mishap { cause: 0, animal: :cat, bystander: :drummer }
}

test "the spill that the drum causes starts something else" {
  day = Morning(each(33, 84, 103))
  expect List.filled_by(12, pot => day.mishap(pot)?.cause).has(1)
}

test "nobody is cast twice" (seed: Int) {
  day = Morning(seed)
  for family in Family.all {
    expect day.households.count(home => home.family == family) == 1
  }

  for animal in Animal.all { expect day.animals.count(other => other == animal) == 1 }
  for person in Bystander.all { expect day.bystanders.count(other => other == person) == 1 }
}

test "the seed reshuffles the cast and hides the child somewhere else" {
  days = List.filled_by(200, seed => Morning(seed))
  expect Set.of(days.map(day => day.witness)).size == 9
  expect Set.of(days.map(day => day.chain.plot(day.witness))).size == 12
  expect Set.of(days.map(day => day.households[0].family)).size == 12
  expect Set.of(days.map(day => day.animals[1])).size == 10
  expect Set.of(days.map(day => day.bystanders[1])).size == 10
}
