# Reviews

Bugs 1 to 5 below are fixed, and README.md has the owner's answers to the questions.

## 2027-01-08, of b37eea0

I drove the built site in Chromium, with a mouse, keys and touch. Bare numbers are the timeline's seconds since 6:30.

- In 12 mornings, including the largest and smallest seeds, I compared every tip and screen reader's label with the story, checked the first hint and the one winning girl, solved an inquiry by stepping back, and reached three moments from both directions. No proved rule failed.
- In 25 mornings, I compared each answer's drawing with what a press there would pick, at both of the stops where it's in the act.
- I tried tips and an inquiry's first question in 33 windows, from 320 by 200 to 3840 by 2160.
- I also tried 14 odd seeds, double presses, Back, dragging off the timeline, and keys and tips while the prize is open.

I found three bugs, all in the inquiry, and none in the timeline's labels. No other browser or real screen reader was tried.

### Bugs

**1. Pressing the right animal's tail counts as a wrong pick.**

- *Input:* morning 11 at 1280 by 800, with the whole village showing. Go to 1200, press "Who started it?", press J, and pick the schoolboy. Press J twice, to 873, where the peacock has just woken and has its ring. Press the outer half of its green tail, at (205, 274) in the window.
- *Right answer:* "Whose milk drew the peacock?". The press is on the peacock, with nothing drawn over it, and it's in the act. README.md says that an inquiry accepts the true cause, caught in the act.
- *What it did:* it said "Not the wild piglet.", which counts as a wrong pick. Of the peacock's 695 visible pixels, 162 pick the piglet that's asleep behind it.
- Morning 1 has it too. Start from 1600, pick the balloon seller, and at 1274 press the mongoose's tail, at (552, 427). It says "Not the buffalo calf." Some of an answer's drawing went to another animal in 5 of the 25 mornings: 1, 3, 9, 11 and 807.

**2. In a short window, an inquiry's reply is out of sight, and sometimes its question.**

- *Input:* morning 1 on a touch screen of 375 by 553, which is about what a small phone has left with its browser's bars showing. Tap "Who started it?", and then the egg lady.
- *Right answer:* "Yes, but catch them in the act. Go earlier." can be seen. README.md says that the picture, the timeline, the question and the reply are in sight together, and its only limit is a window of 320 by 200.
- *What it did:* the reply lies from 553 to 592, wholly below the window, and nothing says that it's there. So the tap seems to have done nothing. A wrong pick's reply goes in the same place.
- At 640 by 480, which is 1280 by 960 zoomed to 200%, the question is below the window too, from 515 to 538. So it is at 700 by 480, 600 by 450, 450 by 300, 427 by 267 and 320 by 200.
- At 575 by 400 the picture alone is 479 tall, and the timeline is out of sight as well. At 1093 by 530, 1024 by 520 and 900 by 500, the window cuts off the foot of the timeline and its buttons.

**3. A double press on a right answer zooms in, and ends following.**

- *Input:* morning 1, following, at 1280 by 800 with a mouse or at 390 by 800 by touch. Start an inquiry from 0, and pick the egg lady at 4674. At 4554, press the peacock twice quickly.
- *Right answer:* the next question, with the picture as it was. README.md says "Two quick presses on figures that can be picked don't zoom in", and a double press on the egg lady doesn't.
- *What it did:* the next question came, but the picture doubled in size and "Follow closely" went off, so the picture no longer goes to the next answer. A double click on the right pot or on the astrologer does the same.

### For the owner to decide

- **Should a girl take a press on a bystander who's drawn in front of her?** In morning 8 at 2176, about an eighth of what can be seen of the tumbling postman picks Dilini Fernando. It isn't a wrong pick, but it doesn't catch him. Most of the 25 mornings have such a spot.
- **May a tip cover the picture in a small sideways window?** README.md names this gap. At 450 by 300, the ninth pot's tip in morning 1 hides the picture's foot and half of a zoom button, until the pointer moves off.

## 2027-01-08, of 62aba55

The code is the same as in the review above, so I looked at the rest of the page: traces, the hunt for the girl, and going from one morning to another. I drove the built site in Chromium, with a mouse, keys and touch.

- I pointed at pots in eight upright windows, and pressed or looked under a trace's sign in eleven windows. I checked the room left for a trace, with both hints and an inquiry's conclusion showing, in eleven.
- I found the girl in 40 mornings. I tried a double click on her where the prize's buttons open under the pointer, Space and Enter on her, and Back and Forward around the prize.
- Ten mornings that were reached by "Another morning", after a trace, a hint and sometimes an inquiry, had the same markup as when loaded afresh. In one, I measured the pixels of a moment reached by scrubbing back and by playing, and they differed too faintly to see.
- 1,100 random presses, keys, drags and scrolls on five screens gave no error, and left no trace stuck. The page didn't pile up elements or listeners over 400 traces and 60 mornings, and a whole morning played in 90 seconds.
- I also tried high contrast, a larger default font, less motion, leaving the page and coming back, and focusing a pot that's outside the picture, as a screen reader might.

I found two more bugs, both in traces. I didn't try bugs 1 to 3 again. No other browser or real screen reader was tried.

### Bugs

**4. In a tall window, pointing at a pot can make the whole picture flash.**

- *Input:* morning 1 at 1080 by 1800, which is an upright monitor, with a mouse and scroll bars that take up room. Go to 5400, and rest the pointer on the right side of the Fernandos' pot, at (913, 316) in the window.
- *Right answer:* the Fernandos' trace shows, and stays while the pointer is still. SPEC.md says that pointing at a pot traces its chain.
- *What it did:* the trace, its veil and the page's scroll bar went on and off, and the picture shook sideways. The trace came or went 155 times in ten seconds, and didn't settle. It can't be read, and so large and fast a flash could harm someone who's sensitive to flashing.
- About the right third of that pot does it. So it does at 960 by 1300, which is half of a large monitor, at (810, 296). In that window, two of morning 308's pots do it too. I also saw it at 1200 by 1800, 900 by 1400, 768 by 1200 and 600 by 1300, but not in the two windows where the page already had a scroll bar.

**5. Pressing "More of the trace below" jumps the morning to another time.**

- *Input:* morning 1 at 1366 by 650. Go to 5400, press the Kandiahs' pot, and then press the middle of the sign, which has an arrow and looks like a button.
- *Right answer:* more of the trace, or nothing. The time stays at 8:00, since the press wasn't on the timeline or on any line that can be seen.
- *What it did:* the morning jumped to 7:22 (3162), as if the line that's hidden behind the sign had been pressed.
- By touch at 390 by 800, keep the Heraths' trace at 2366 and tap the sign. The morning jumps to 1059.
- At 844 by 390 the sign lies over the timeline. A tap on it at (380, 372) jumps from 2366 to 1238. So does swiping up from there to see the rest, and the page doesn't scroll. At 320 by 568 it lies over Play and "Next event", and a tap on its left end sets the morning playing.

### For the owner to decide

- **Should J, K and L work with a Sinhala or Tamil keyboard?** The L key did nothing when I had it send a Sinhala letter. The buttons do the same jobs.
