# Reviews

## 2027-01-09, of 24d1fa6

Two bugs, both in how a lesson is judged. I found none in the brief's three rules, in Undo or in what's kept.

Places are in the world's units. Each case starts just after a Reset that forgets the lessons, with the rain off unless it says otherwise.

### Bugs

**1. Lesson 1 says "The bump won" when the toe's bump lost, or never came, if any later touch is felt first.**

- Input: Strip along (984, 570), (1008, 450), (1038, 330), (1040, 230). Insulate along (128, 798), (160, 788), (290, 764), (440, 724), (610, 706), (770, 660), (900, 598), (950, 530), (982, 440), (1016, 330), (1020, 240), (1004, 168). Tap the toe at (146, 803), whose ache now takes 1.0 s and whose bump takes 2.3 s. Half a second later, tap the scalp at (1056, 53).
- Right answer: lesson 1 isn't met, since README.md says that "the toe's bump has to beat its ache". It isn't met if the scalp is left alone.
- What it did: it met lesson 1, and said "The bump won."
- Another input: tap (984, 570) twice with Cut, so that the toe's bump can't reach the brain at all. Tap the toe, and a second later the scalp or the front foot at (1646, 944). Lesson 1 is met, and with the scalp I saw that it's still met after a reload. The rain can stand in for the second tap: with it falling, one tap on that toe met the lesson at 15 of 26 moments, a second apart.

**2. Lesson 2, "Rub it better", is met by a rub in the empty sky.**

- Input: Insulate along (128, 798), (160, 788), (290, 764), (440, 724), (610, 706), (770, 660). The toe's own bump now blocks its ache, as lesson 3 suggests. Tap the toe. Half a second later, drag with Touch from (1300, 100) to (1400, 100) for 0.2 s, which stirs no ending. Wait 7 seconds.
- Right answer: lesson 2 isn't met, since README.md says that "a rub has to keep out every ache that's at the gate", and this one kept nothing out. Without the drag there's no ache either, and it isn't met.
- What it did: it met lesson 2, and gave its moral.

### For the owner to decide

Each was seen, and breaks no written rule.

- **On a small phone held sideways, the toolbar hides the shin.** At 667 by 375 pixels, Undo has taken it from one row to two. The upper row covers most of the back leg, and lesson 2's ring is wholly under it. An open panel also overlaps Watch's button.
- **Painting a cut fiber uses up the Undo that would mend it.** Tap the toe, pause half a second later, and slice from (650, 640) to (650, 820). Insulate from (200, 768) to (230, 768), over the dimmed fibers that still have pulses. Undo takes back only that paint, and the 17 fibers are gone until Reset.
- **An undone fiber's junction can be built on.** Draw from (1300, 100) to (1500, 100), tap its ending, pause while the pulse is on it, and Undo. The junction stays for as long as the pause does. A line that's drawn again to (1515, 110) snaps to it, in the place that was just taken back.
- **One tap in an old tab can wipe another tab's work, with no warning.** Open two tabs, draw two fibers in the second, and close it. Tap the toe in the first, which meets lesson 1 and replaces all that was kept. The two fibers are gone, and Undo doesn't reach them.

### What I tried

- 3,600 random presses with all eight tools, off the grid and around junctions, with rain and pulses in flight. Each of 599 Undos restored the wiring, no pulse went uncounted, and the work passed the check for a reload after every press.
- An hour of rain, which piled nothing up and met no lesson.
- In Chromium: cutting every fiber and undoing that, and the same with a slice across 214 fibers that were echoing. Undo after a lost GPU, during a held Space, behind Reset's question, with full storage and in an old tab. 150 random steps, and the toolbar and panel at 16 sizes of window.
- The test that cut every fiber stalled once, while other tests ran beside it. It passed when I ran the same steps three more times, and I don't know the cause.
- I didn't try a real GPU, another browser, the sound or Caps Lock.
