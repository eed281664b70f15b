import random

fn dealt(seed: Int) -> Chain {
  var rng = random.new(seed)
  Chain(edit rng)
}

test "the chain reaches every plot" (seed: Int) {
  expect dealt(seed).links.map(link => Int(link.plot)).sorted() == List.filled_by(12, plot => plot)
}

test "a seed always gives the same chain, and the next seed gives another" {
  for seed in 0..200 {
    expect dealt(seed) == dealt(seed)
    expect dealt(seed).links.map(link => link.plot) != dealt(seed + 1).links.map(link => link.plot)
  }
}

test "a trace follows its own branch, and leaves out the others" {
  chain = Chain {
    links: [
      Link { plot: 1, cause: none },
      Link { plot: 0, cause: 0 },
      Link { plot: 4, cause: 1 },
      Link { plot: 2, cause: 0 },
      Link { plot: 3, cause: 3 },
      Link { plot: 5, cause: 2 },
      Link { plot: 7, cause: 4 },
      Link { plot: 6, cause: 5 },
      Link { plot: 8, cause: 2 },
      Link { plot: 9, cause: 8 },
      Link { plot: 10, cause: 9 },
      Link { plot: 11, cause: 6 },
    ],
  }

  expect chain.trace(0) == [0]
  expect chain.trace(11) == [11, 6, 4, 3, 0]
  expect chain.trace(9) == [9, 8, 2, 1, 0]
}

test "no seed that a shuffle can pick runs out of neighbors" {
  set_time_limit(120s)
  for seed in 1..=9999 { expect dealt(seed).links.size == 12 }
}
