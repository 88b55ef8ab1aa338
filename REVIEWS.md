# Reviews

## 2027-01-09, of 24d1fa6

Two bugs, both in how a lesson is judged. I found none in the brief's three rules, in Undo or in what's kept.

Places are in the world's units. Each case starts just after a Reset that forgets the lessons, with the rain off unless it says otherwise.

### Bugs

**1. Lesson 1 says "The bump won" when the toe's bump lost, or never came, if any later touch is felt first.**

- Input: Strip along (984, 570), (1008, 450), (1038, 330), (1040, 230). Insulate along (128, 798), (160, 788), (290, 764), (440, 724), (610, 706), (770, 660), (900, 598), (950, 530), (982, 440), (1016, 330), (1020, 240), (1004, 168). Tap the toe at (146, 803), whose ache now takes 1.0 s and whose bump takes 2.3 s. Half a second later, tap the scalp at (1056, 53).
- Right answer: lesson 1 isn't met, since README.md says that "the toe's bump has to beat its ache". It isn't met if the scalp is left alone.
- What it did: it met lesson 1, and said "The bump won."
- Another input: tap (984, 570) twice with Cut, so that the toe's bump can't reach the brain at all. Tap the toe, and a second later the scalp or the front foot at (1646, 944). Lesson 1 is met, and with the scalp I saw that it's still met after a reload. The rain can stand in for the second tap: with it falling, one tap on that toe met the lesson at 15 of 26 moments, a second apart.

**2. Lesson 2, "Rub it better", is met by a rub in the empty sky.**

- Input: Insulate along (128, 798), (160, 788), (290, 764), (440, 724), (610, 706), (770, 660). The toe's own bump now blocks its ache, as lesson 3 suggests. Tap the toe. Half a second later, drag with Touch from (1300, 100) to (1400, 100) for 0.2 s, which stirs no ending. Wait 7 seconds.
- Right answer: lesson 2 isn't met, since README.md says that "a rub has to keep out every ache that's at the gate", and this one kept nothing out. Without the drag there's no ache either, and it isn't met.
- What it did: it met lesson 2, and gave its moral.

### For the owner to decide

Each was seen, and breaks no written rule.

- **On a small phone held sideways, the toolbar hides the shin.** At 667 by 375 pixels, Undo has taken it from one row to two. The upper row covers most of the back leg, and lesson 2's ring is wholly under it. An open panel also overlaps Watch's button.
- **Painting a cut fiber uses up the Undo that would mend it.** Tap the toe, pause half a second later, and slice from (650, 640) to (650, 820). Insulate from (200, 768) to (230, 768), over the dimmed fibers that still have pulses. Undo takes back only that paint, and the 17 fibers are gone until Reset.
- **An undone fiber's junction can be built on.** Draw from (1300, 100) to (1500, 100), tap its ending, pause while the pulse is on it, and Undo. The junction stays for as long as the pause does. A line that's drawn again to (1515, 110) snaps to it, in the place that was just taken back.
- **One tap in an old tab can wipe another tab's work, with no warning.** Open two tabs, draw two fibers in the second, and close it. Tap the toe in the first, which meets lesson 1 and replaces all that was kept. The two fibers are gone, and Undo doesn't reach them.

### What I tried

- 3,600 random presses with all eight tools, off the grid and around junctions, with rain and pulses in flight. Each of 599 Undos restored the wiring, no pulse went uncounted, and the work passed the check for a reload after every press.
- An hour of rain, which piled nothing up and met no lesson.
- In Chromium: cutting every fiber and undoing that, and the same with a slice across 214 fibers that were echoing. Undo after a lost GPU, during a held Space, behind Reset's question, with full storage and in an old tab. 150 random steps, and the toolbar and panel at 16 sizes of window.
- The test that cut every fiber stalled once, while other tests ran beside it. It passed when I ran the same steps three more times, and I don't know the cause.
- I didn't try a real GPU, another browser, the sound or Caps Lock.

## 2027-01-09, of 6de7e38

A second review, which looked where the first didn't: lessons 3 to 7, the mouse's other buttons, the readout and the sound. Five bugs, each seen on the page in Chromium. None is in the brief's three rules. The code hasn't changed since the review above, so its two bugs stand.

Places are in the world's units. Each case starts just after a Reset that forgets the lessons, with the rain off, unless it says otherwise.

### Bugs

**1. A tool goes on working after the main button is let go, if another button is down.**

- Input: with Cut in hand, press the left button at (650, 560), in the sky. Press the right button, and let go of the left. Drag with the right alone to (650, 820), as if to move the camera, and let go.
- Right answer: nothing is cut, since README.md says that "only the main button uses a tool". The same drag cuts nothing if the left button was never down.
- What it did: it cut 17 fibers, and kept that. Undo brings them back, if it's used before the next edit. The middle button does the same.

**2. Lesson 5, "Keep pace", is met by stroking down the arm twice.**

- Input: open the page for the first time, with its rain, and leave it for 22.5 seconds, until the trickle is on the arm. With Touch, drag from the shoulder at (1174, 368) through (1266, 386) to the wrist at (1424, 312), in half a second. Lift, and 0.2 s later do the same again.
- Right answer: lesson 5 isn't met, since README.md says that "the learner's own stroke has to go up the arm past three green endings". The finger never moved up the arm. One such stroke doesn't meet it.
- What it did: it met lesson 5, and said "That junction knows one direction and one speed." That happened at 8 of 16 moments in the trickle, an eighth of a second apart.
- Other inputs, with no rain: tune the green junction at (1108, 350) to 2 or 1, and two strokes down the arm meet it at every speed and gap that I tried, up to 3.3 s a stroke and 1 s between. Two quick ones also meet it at the threshold of 3, once the green fibers are insulated.

**3. The readout runs off the window, which hides a fiber's time or leaves a wrong one.**

- Input: at 390 by 800 pixels, with Insulate in hand as in lesson 3, hold a finger on the red fiber at (200, 768).
- Right answer: "3.08 s from end to end", all of it in the window.
- What it did: its first 31 pixels were off the left edge, so it read "8 s from end to end", with part of the 8 gone. At (160, 788) no digit shows. How much is lost depends on the font.
- Another input: at 1376 by 816, draw from (1300, 20) to (1500, 20), and point at that fiber. The readout is wholly above the window.

**4. Lesson 7, "An echo", is met by a loop that no pulse has ever entered.**

- Input: draw (100, 40) to (1600, 100), from there to (100, 200), and from there to the brain at (1040, 150). Draw (500, 600) to (600, 560), a loop from there through (660, 520) and (700, 580) and back, and a fiber from there to (100, 200). Tap (100, 40), and wait 20 seconds.
- Right answer: lesson 7 isn't met, since README.md says that "an echo has to come from a loop". One pulse took a long way round and arrived once. It isn't met without the last three fibers, which carry nothing.
- What it did: it met lesson 7, said "A loop is a memory", and kept that through a reload. Watch says "Nothing yet." of the loop's junction.

**5. Lesson 6, "Wake the numb hand", is met while the hand is still numb.**

- Input: draw from (566, 620), in the sky below the hand, to the junction at (952, 352). Tap the hand at (566, 460), and nothing reaches the brain. Tap the sky at (566, 550).
- Right answer: lesson 6 isn't met. It asks for a fiber from the hand and a tap on the hand, and had neither.
- What it did: it met lesson 6, and said "It can feel."

### For the owner to decide

Each was seen, and breaks no written rule.

- **A gold fiber that's cut and drawn again doesn't count for lesson 4.** Cut the longest at (1484, 812), draw from (1388, 630) through (1230, 680) to (1076, 622), and Insulate from (1300, 625) to (1260, 625). A tap on the knee now makes a chord from three fibers, but the card has two bars and the lesson isn't met. Undo no longer reaches the cut, and nothing says that only Reset will help.
- **The chart of a busy junction is slow to paint.** With 10 loops echoing at one junction, opening its panel took the page from 33 frames a second to 15. With 65 it took it to 6, and with 130 to 3. Hiding the chart alone brought it back to 30 or more. Chromium was painting in software, so a real GPU may not show this.

### What I tried

- Lessons 5 to 7, both as their cards say and in ways that shouldn't count: strokes up the arm at 9 speeds and down it at 8, and loops of 4 sizes with and without rain. For lessons 3 and 4 I tried only repeated taps, taps beside the toe and a redrawn fiber, and none met them unearned.
- The page as `stet run` serves it, with Chromium's own mouse, touch and key events: two buttons at once, a line drawn across the toolbar and out of the window, the wheel during a press, Caps Lock, and Ctrl+Z on a Russian layout.
- The sound, by the notes that it starts. A tap on the toe gave high ones and then low ones 3.8 s later, and none once it was turned off. I didn't listen to it.
- Windows from 1 by 1 to 3840 by 2160 at three times the density, and a browser that forbids storage altogether.
- Five minutes of 214 fibers echoing, with rain, sound and an open panel. Nothing panicked, memory didn't grow, and the work came back after a reload.
- Most of that ran with the scene's drawing turned off, for speed. I didn't try a real GPU, another browser or a pen.
