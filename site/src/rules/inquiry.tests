fn suspect(inquiry: Inquiry, day: Morning, called: Str) -> Figure {
  inquiry.suspects(day).first_where(figure => name(day, figure) == called)
    else panic("{called} can't be picked")
}

test "an inquiry is into the pot that last boiled over, or the last of all if none has" {
  (time, opens_at, family) = each(
    (5400, 4759, "Fernandos"),
    (0, 4759, "Fernandos"),
    (329, 4759, "Fernandos"),
    (330, 342, "Weerasinghes"),
    (2800, 2743, "Gamages"),
  )

  day = Morning(1)
  inquiry = Inquiry(day, time)
  expect inquiry.opens_at(day) == opens_at and inquiry.words(day) == "Who distracted the {family}?"
}

test "each answer is caught from the first second of its act to the last, and at no other" {
  day = Morning(1)
  var inquiry = Inquiry(day, 5400)
  for (called, first, last, next) in [
    ("the egg lady", 4542, 4746, "What upset the egg lady?"),
    ("the peacock", 4457, 4581, "Whose milk drew the peacock?"),
    ("the Bandaras’ pot", 4300, 4439, "Who distracted the Bandaras?"),
  ] {
    figure = suspect(inquiry, day, called)
    expect inquiry.pick(day, figure, first - 1) == :too_soon
    expect inquiry.pick(day, figure, last + 1) == :too_late and inquiry.solved == []
    expect inquiry.pick(day, figure, each(first, last)) == :caught and inquiry.words(day) == next
  }

  expect inquiry.solved == [11] and inquiry.wrong_picks == 0
}

test "the astrologer is caught from when he sets out until the first pot goes" {
  day = Morning(1)
  var inquiry = Inquiry(day, 330)
  expect inquiry.pick(day, :astrologer, 124) == :too_soon
  expect inquiry.pick(day, :astrologer, 330) == :too_late
  expect inquiry.pick(day, :astrologer, each(125, 329)) == :caught
  expect inquiry.words(day) == "The astrologer started it. He only meant to help."
}

test "a wrong pick counts each time, and leaves the question as it was" {
  day = Morning(1)
  var inquiry = Inquiry(day, 5400)
  for called in ["the postman", "the postman", "the astrologer", "somebody’s uncle"] {
    figure = suspect(inquiry, day, called)
    expect reply(day, figure, inquiry.pick(day, figure, 4674)) == "Not {called}."
  }

  expect inquiry.tally() == "4 wrong picks."
    and inquiry.words(day) == "Who distracted the Fernandos?"
}

fn line_up(day: Morning, latest: Figure) -> Text {
  Inquiry { began_with: 11, latest }.suspects(day).map(figure => name(day, figure)).join(", ")
}

test "the suspects have the same names in the same order, whatever the answer is" (
  seed: Int,
  pot: LaterPot,
) {
  day = Morning(seed)
  expect line_up(day, :pot(pot - 1))
    == "somebody’s uncle, the astrologer, the balloon seller, the carter, the coconut seller, "
      + "the dancer, the drummer, the egg lady, the headman, the postman, the schoolboy, "
      + "the visiting aunt"
  expect line_up(day, :bystander(pot))
    == "the baby elephant, the buffalo calf, the cat, the dog, the goat, the mongoose, "
      + "the monitor lizard, the monkey, the peacock, the porcupine, the wild piglet"
  expect line_up(day, :animal(pot)) == line_up(Morning(1), :animal(1))
}

// This player knows nothing, so tries every suspect at each stop.
test "stepping back solves any inquiry, and no words name an answer before it's caught" (
  seed: Int,
  from: Time,
) {
  day = Morning(seed)
  var inquiry = Inquiry(day, from)
  var time = inquiry.opens_at(day)
  while inquiry.latest != :astrologer {
    expect time > 0
    sentences = inquiry.solved.flat_map(pot => story.sentence(day, pot).map(line => line.words))
    told = (sentences.join(" ") + inquiry.words(day)).replace(" a ", " the ").replace("The", "the")
    answer = inquiry.suspects(day)
      .first_where(figure => { judge(day, inquiry.latest, figure, time) == :caught })

    if answer is some(figure) {
      expect not told.contains(name(day, figure).replace("’ pot", ""))
      _ = inquiry.pick(day, figure, time)
    } else {
      time = story.stop_before(day, time)
    }
  }

  expect inquiry.solved + [0] == day.chain.trace(inquiry.began_with)
}
