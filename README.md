# The Race From the Toe

This is a toy nervous system, for learning why a bump is felt before its ache. A figure of dark glass leaps through the rain, with its nerves alight. When you bump its toe, two messages set off together. Touch leaps along insulated fibers, and the ache creeps along bare ones. You can paint insulation on or off, draw fibers of your own, and see what that does to the race.

## Running it

    stet run      # serves the page at http://127.0.0.1:8080

Open that address in a browser that has WebGPU.

## A first experiment

1. Click **Rain** to stop the weather. Then click **Reset** and **Start over**, so that nothing is moving.
2. Tap the back toe, which is marked by a ring. Blue and red pulses race up the leg.
3. Read the labels at the end of the striped scarf, which streams out behind the head. After five seconds they say "Touch 1.1 s" and "Ache 4.9 s". Those are the times that the two messages took.
4. Click **Insulate**. Drag along the red fibers that climb from the red junction in the hip to the brain, until they wear beads all the way.
5. Tap the toe again, and wait five seconds. The labels now say "Touch 1.1 s" and "Ache 3.4 s". The ache takes a little longer if the brush missed a piece.

The **guide** beside the figure leads you through seven short lessons, from stubbing the toe to a loop that remembers a touch. You can also leave the figure alone, and watch the rain and hail play on it. When you come back later, the browser has kept your work.

## How to play

Pulses travel along **fibers**. A fiber starts at an **ending** in the skin or at a **junction**, and leads to a junction or to the brain. A junction **fires**, and sends a pulse on, when enough pulses reach it together. The number that it needs is its **threshold**. A pulse from a **blocker** counts against that, which is how rubbing nearby can hold the ache's junction shut. The scarf is the **record** of what has reached the brain.

| Button | Key | What it does |
|-|-|-|
| Touch | T | A tap bumps the skin, and a drag or a long press rubs it. |
| Insulate, Strip | I, S | The brush puts insulation on a fiber or takes it off, which changes when its pulses arrive. |
| Fiber, Blocker | F, B | A drag draws a new fiber, in the body or in the sky. |
| Tune | U | A tap on a junction changes its threshold. |
| Cut | C | A tap removes one fiber, and a drag slices across several. |
| Watch | W | A tap on a junction opens a panel that shows what it heard, and why it did or didn't fire. |
| Undo | Z, alone or with Ctrl or Cmd | It takes back your latest edit. |
| Pause, Step | P, the full stop | They stop the world, and move it on a little at a time. |
| Rain, Slow, Sound | | They turn those on and off. |
| Reset | | It puts the nerves back as they came. |

Point at a fiber or a junction, and a **readout** gives its time or its threshold. Scroll or pinch to zoom. You can use a mouse, a finger or the keyboard. Tab brings up a crosshair, the arrows move it, Space is its button, and + and - zoom.

## Limits that may surprise a learner

- Real nerves are far quicker, and their insulation makes far more difference.
- Patches in the middle of the skull, the trunk, the hips and the thighs feel nothing. About a tenth of the outline feels a tap but no rub, and the front leg never aches.
- A long rub on the knee makes a chord with no paint, since a steady touch keeps a pulse coming from each of the three gold fibers. It doesn't meet the lesson.
- A gold fiber that's cut and drawn again doesn't count for lesson 4, though it can help to make a chord. Once Undo no longer reaches the cut, only Reset brings the lesson back within reach, and the page doesn't say so. Nor does a redrawn green fiber count as one of lesson 5's three endings.
- Painting a cut fiber that still has a pulse is an edit, so it uses up the Undo that would have mended the cut.
- A fiber that's undone with a pulse on it leaves its junction showing until that pulse is home, which is for as long as a pause lasts. A new line can snap to that junction.
- One tap in an old tab can meet a lesson, and so replace all that another tab has kept. There's no warning, and Undo doesn't reach it.
- A browser that crashes may lose its last minute of your work.
- The chart of a very busy junction is slow to paint. In software, 65 echoing loops took the page from 33 frames a second to 6 while the panel was open.
- On a small phone held sideways, the toolbar is one row, which covers the front foot. The guide's words lie over the back hand, though it can be touched through them, and an open panel hides the front knee and wrist.

## What is proved, and what is only tested

    stet prove    # proves the rules
    stet test     # runs the tests, some of them in Chromium. With --scripts, it runs test/ too

A rule that's **proved** holds for every input. One that's only **tested** has held in the cases that were tried. The core of the program is proved: when a junction fires, that pulses keep their order, and that none is lost. So is much of the record, Watch, Pause, Undo and the work that's kept. The lessons, the figure's own wiring, the controls and everything that's drawn are only tested.

The next section gives each rule once, and says which kind it is. The proofs are about calls that return. That an edit names a fiber, a segment or a junction that's there is **checked at run time**, where the compiler can't prove it.

The choice of notes for Sound is tested, but nobody has listened to them. The frame rate on a real GPU hasn't been measured.

## The rules

Time moves in **ticks**, 120 to the second, and Slow makes every time here four times as long, even that of a tap. That pace is only tested. Places and distances are in the units of the picture, which is 1720 by 1020, from (0, 0).

### Fibers and junctions

A fiber is a row of **segments**, each of which is bare or insulated. A touch **stirs** an ending to send a pulse, and the tick of that touch is the pulse's **origin**. A pulse is **recent** at a junction for a short time after it arrives. A junction has to **rest** between firings, and it's **in sight** while any fiber leads to or from it.

These are proved, of the code in site/src/rules. The rest of the program can change a network only through that code.

- In each tick, a junction fires exactly when its recent pulses, less the blocking ones, reach its threshold and it has rested. So a blocking pulse cancels one exciting pulse, and an ache that outlasts its block still gets through.
- A junction hears just the pulses that its fibers delivered, and never fires out of silence. Firing doesn't use up its recent pulses.
- Pulses on one fiber keep their order, however it's painted under them, and none ever stalls. Each goes just as far in a tick as its insulation allows, unless it has to stop a step short of the pulse ahead, or of the end that pulse has just reached.
- A lone pulse takes five ticks for each bare segment and one for each insulated one, if its fiber isn't painted on the way, and that's the time that's worked out for its readout. More insulation never puts it further back a tick later.
- Every pulse launched is traveling or is counted as arrived, and it's counted only on reaching its fiber's end.
- A fiber that isn't cut launches one pulse, from its start, in each tick in which its ending is stirred or its junction has just fired, and none at any other time.
- A pulse from the skin has the tick of its touch as its origin. One from a junction has the origin of the latest pulse to excite that junction, or of any one of them if several tied.
- Painting a segment, tuning a junction or cutting a fiber changes nothing else. A tick changes no wiring, insulation or threshold.
- A new fiber or junction starts empty, and a junction that's in sight is never replaced.
- A fiber goes only once it's been cut or undone, and its last pulse is home.

These are only tested:

- A pulse is recent for 30 ticks, which is a quarter of a second.
- The figure's junctions rest for 10 ticks, so they turn one pulse into a burst of three. A junction that you draw rests for 30.

### The skin and the rain

It's proved that a bump stirs every ending within 76 of it, and that only a bump stirs an ache's ending. These are only tested:

- The pointer, the keys and the rain reach the skin. A finger that's held still only counts as rubbing after 0.4 s.
- A bump stirs no ending further off, unless it's paired with an ache's. Each ache's ending is paired with the nearest ending for touch, which feels a bump or a rub wherever a bump would hurt, even just off the skin.
- A rub is a light touch, which carries for 48. Under a steady touch, an ending sends one pulse in 30 ticks.
- The rain holds off for 25 seconds after each press, other than one that watches a junction, though drops that are already falling still land. One that's due in the same tick as a tap lands a tick later, so that a lesson can tell them apart.

### The figure as it comes

These hold of the figure at rest, with the rain off. A learner who paints, cuts or tunes may still make an ache come first or alone. They're only tested, at every fourth unit across the picture and all round the outline.

- Whenever a tap aches, its bump has been felt first.
- Wherever a tap on a limb aches, rubbing that spot for four seconds, from half a second after the tap, keeps the ache from the brain. On the calf, a finger that's held still has to be down within 0.52 s of the tap. Rubbing another limb doesn't block an ache, which is tried with a tap on each of the aches' endings. The face has no junction, so its ache can't be blocked.
- A tap anywhere on the outline is felt as a touch, except on the back arm and its shoulder, which are numb from the armpit to the foot of the neck.

### The record

The brain has an area for each of four **senses**: touch, ache, chord and stroke. The scarf has a lane for each. These are proved:

- The record gains one mark for each pulse that reaches the brain, with that pulse's sense and origin and the tick of its arrival, and no others. It keeps each for 15 seconds, and none is earlier than its touch.
- The record gives a time for a sense just while it has a mark of that sense.
- Apart from Reset, nothing that the learner does between ticks changes those marks or the counts of pulses.

It's only tested that the scarf and its labels show what's in the record. A lane that has marks is labeled with how long the latest touch took to be felt there, and one that has none shows its name alone.

### The tools

A fiber's **route** is the line along which it runs in the picture. These are proved:

- While one pointer is pressed, another that moves, lifts or leaves changes nothing in the world. Nor does choosing the tool that's already in hand.
- The junction that's found under the pointer is the nearest one in sight, within 24.
- Each fiber has a route, with a piece for each segment, and each junction has a place.
- Every fiber lies inside the picture. For the figure's own fibers, that's because each is checked as it's laid.
- A drawn line that's refused changes nothing. One that's taken adds one fiber, of at least 4 segments, and never a 215th. None is refused for want of room until there are 214.

These are only tested:

- Each tool picks the segments or the fiber under the pointer, or acts on the junction that was found. A drawn fiber's route follows its line, and its ends join what they're near.
- The page tells one pointer from another, and a held Space is one press. Only the main button uses a tool, and none acts once that's up, in whatever order two buttons come and go.
- A second finger turns a press into a pinch. A second mouse button ends it too, as does a change of tool, or a move with the main button up. Each drops a line that was being drawn, and keeps what had been painted or cut.
- A drawn fiber has at most about 240 segments. A line is too short if fewer than 4 are left once it's been smoothed and its ends have snapped to what they join.
- No proof says which lines are taken. One is refused if any part of its fiber, once smoothed and snapped, would lie outside the picture. The edge itself is inside.
- The figure comes with 83 of the 214 fibers. One that's cut goes at once if it has no pulse, and otherwise counts until the tick after its last pulse is home.
- Reset asks before it does anything, and has a box to tick that forgets the lessons.

### The lessons

When a lesson is met is only tested, and so is that the figure's own wiring does what the lessons say.

A lesson is judged by the **own pulses** of the learner's touch. Those are the ones that it stirs in the skin, and the ones that a junction passes on for it. Where a junction mixes touches, it passes on each whose own recent pulses, less the blocking ones, are enough to fire it. From then until none of them is recent, whatever it fires is that touch's own, and may be another's too. So when several taps are felt together, the pulses of one don't pass for another's, and the nose's quick ache doesn't hurry the toe's.

A tap within 100 of the toe, the knee or the back hand is on it, and the latest eight on each are followed.

1. A tap on the toe has to be felt as a touch, and later as an ache, both by its own pulses.
2. After a tap on the toe, a rub's own blocking pulses have to meet that tap's ache at the red junction, and every ache that's there has to be kept out. The tap's own bump may help to hold the junction shut, but no other tap may. Several rubs count as one.
3. The toe's own ache has to reach the brain in under 3 seconds.
4. The knee's own pulses have to make a chord, with its three gold fibers in a dead heat.
5. One unbroken press has to go up the arm past three green endings, with no turn back to a lower one, and be felt as a stroke. This lesson goes by the finger and by the stroke's origin, and not by own pulses. Its pace has to be one that would fire the green junction if nothing else touched the arm, so separate presses don't add up, and the rain neither helps nor hinders.
6. A tap on the back hand has to be felt, through an ending that a tap on its palm or its fingers would stir.
7. Ten seconds or more after such a tap, one of its own pulses has to reach the brain from a loop that they've been round. An echo that the rain or another touch starts doesn't count.

### Watch

A tap on a junction with Watch marks it and opens its panel. The panel shows the junction's latest **round**, which is one spell of activity, and a **verdict** on it. These are proved:

- A round has just what its junction heard and did in each tick. It begins when a pulse arrives or the junction fires. It ends after 3 seconds with neither, or when the junction is tuned, and then stays as it is until the next begins.
- Painting and cutting change no round, and a junction that grows has none.
- A round has the threshold that its junction had throughout, and every tick of its last 6 seconds.
- The verdict judges the whole round so far, however long that is. It's the first of these that applies, with the right count or the closest group:
  - "Fired 3 times."
  - "Held shut.", if in some tick the recent exciting pulses reached the threshold, but didn't once the blocking ones were taken off.
  - "Resting.", if the threshold was reached only while it rested.
  - "Too far apart: the closest 3 took 1.63 s.", if the round has enough exciting pulses. Of groups that tie, it's the latest.
  - "Too few: 1 of 2.", counting exciting pulses.
- The junction that's watched is always in sight.
- Whether a junction is watched makes no difference to what a tick does. Pressing on a junction with Watch, and letting go, change only the watch and the pointer. Closing the panel changes only the watch and the pause.

These are only tested. A plain model that keeps every tick also checks the rounds, the verdicts and the highlights.

- The page's buttons and keys watch a junction, and the verdict has the words above. Before any round it's "Nothing yet."
- A press on a junction that doesn't move watches it, however long it lasts, and doesn't touch the skin. Anywhere else, Watch acts as Touch, and a drag rubs wherever it starts.
- One junction is watched at a time, through changes of tool, until its panel is closed or it goes out of sight. The panel shows its latest round even if that's from before it was watched.
- When pulses were too far apart, each exciting fiber that delivered in the closest group's last tick is highlighted.
- The chart covers the round, or the last 6 seconds of a longer one. The 3 quiet seconds are part of the round, and the scale counts from its start. There's a row each for firings, exciting pulses and blocking pulses, and a plot of the recent pulses, less the blocking ones, against the threshold that the junction had then.
- Pulses from just before a tuning are still recent after it. They count in the next round's plot and toward its threshold, but aren't among its pulses.

### Pause

Pause stops the world between ticks, and starts it again. The panel's "Next pulse" runs the world until a pulse reaches the watched junction. These are proved:

- While it's paused, the passing of time changes nothing, not even the rain. Being paused makes no difference to what a tick does.
- Pause and "Next pulse" change only the watch and the pause.
- Step runs 6 ticks, and leaves the world paused.
- A tick pauses it just when "Next pulse" is waiting and any pulse reaches that junction.

These are only tested:

- The page's buttons and keys pause and step, and a Step is as long in Slow. Lessons can be met by stepping.
- Pause and Step cancel "Next pulse". So does ending or moving the watch, and the world then runs on.
- While it's paused, the camera and the tools work, and an edit shows and is kept at once. Taps are marked and wait, and are all felt in the next tick, as one touch. No time passes, so a press that doesn't move is a tap however long it's held.
- Reset and a reload end the watch, the rounds and the pause. None of those is kept, or counts as an edit.
- The world also waits while its tab is hidden.

### Undo

An **edit** is all that one press changed, however that press ended. These are proved:

- Undo goes back to just before the latest edit, however many changes that press made. A press that changes nothing isn't an edit, and leaves the one before it to be taken back. Only a tool, Undo and Reset change the wiring, the insulation, a threshold or what Undo goes back to.
- After Undo, the fibers that aren't cut are just those from before the edit, with the same routes, joins and insulation. Each junction that was in sight has the same place, threshold and rest. A fiber that was cut before the edit isn't mended.
- Undo doesn't turn time back, so it loses no pulse, moves none and launches none. A fiber that comes back has the pulses that were still on it. A drawn fiber that has a pulse is only cut, and it and its junction stay in sight until that pulse is home.
- Undo leaves the tool, the pause, the rain, the record and the lessons alone, and a panel that the edit closed stays closed. It ends a round just if it changes that junction's threshold.
- Undo changes nothing while a press is down, or when there's no edit to take back. There's none once it's been taken back, after Reset, or in a world that's built from kept work. So only one edit can be taken back, and there's no redo.

These are only tested. A plain model also checks whole presses, with pulses in flight.

- A press lasts from when the pointer goes down until it lifts or leaves. One that a pinch, a second button or a change of tool has ended is no longer down.
- Undo's button and keys work, a held Z counts once, and the button is disabled when there's no edit to take back, as when the page opens.
- A drawn fiber that has no pulse goes at once when it's undone.
- A cut fiber that still has a pulse can't be cut again, but it can be painted.

### What's kept

The browser keeps a copy of the learner's work, without being asked. These are proved:

- The copy has every junction with its threshold and rest, every fiber that isn't cut with its route, joins and insulation, every lesson that was met, and no others. So what was cut stays gone, even if pulses were still on it.
- A world that's built from a copy has just the same, in the same order. It has no pulses and an empty record.
- Whatever text the browser has, reading it and building a world from it never crash. What's used has at most 214 fibers, all inside the picture and joined to junctions that are there. It's built by the same code as any network, so the rules above hold of it.
- Reading what was kept writes nothing. Reset keeps the lessons that were met, or forgets them all if it's told to.

These are only tested:

- The page copies the nerves as they now are, stores that copy as text, and reads the same back, whatever the tools and Undo have made. The same touch brings the same pulses after a reload.
- An edit is kept when its press ends, however that ends, and a lesson when it's met. Undo and Reset are kept too. The rain, the camera, the tool and the open lesson aren't kept.
- Tabs don't follow each other. The last to make or undo an edit, meet a lesson or reset replaces all that was kept, and one that's left alone overwrites nothing. A tap may meet its lesson after the tab has been left, so a lesson that's met while the rain falls is kept only if no other tab has written since.
- If what was kept is damaged, or is something that the tools couldn't make, none of it is used. The figure opens as it comes, and says so at each visit until there's new work to keep. A drawn route is judged by its ends, its length and its pieces, and not by how smooth it is. There's no checksum, so damage that leaves other such work goes unnoticed.
- If the browser won't keep the work, the page says so once in a visit, and tries again at each edit.

### The picture and the page

These are only tested. The tests of the picture read pixels from a GPU that's drawn in software.

- The picture shows the figure, fibers, pulses, junctions, sparks, hail, the watch's marks and a waiting tap.
- The picture's edge shows faintly while Fiber or Blocker is in hand, on each side that has sky beyond it. It breaks off where it would cross the guide, which is tried at 1500 by 700.
- The readout shows a fiber's time. It lies above the pointer, or below it where there's no room, and moves aside to stay all in the window, from 320 by 320 up and at each end of the zoom. If the wheel slides the picture under a press, it stays with the tool until the pointer next moves.
- With no zoom every button shows, clear of the back leg, the middle of each lesson's ring, the guide and the panel, in six windows that include 667 by 375 and 640 by 360.
- The panel keeps clear of the figure's junctions, the guide and the toolbar at 1376 by 816 and 390 by 800.

## Speed

Apart from the GPU's work, a frame took about 4 ms in the profiler, and 12 ms with 200 fibers, most of them long and full of pulses. An open panel adds about 3 ms. Taking back a slice across 214 long fibers took about 15 ms, most of it to keep the result. The largest work is 1.8 MB of text, which took about 40 ms to write out and 60 ms to read back, in Node.

## The code

The program is in site/src.

- rules/ has fibers, junctions and the network, in whole numbers. ticks.stet says how long a tick is.
- nerves.stet lays the network out in the world, along the routes of route.stet. Its part nerves/going_back.stet has what Undo needs.
- anatomy.stet wires the figure. If you move an ending, skin.tests says whether the figure's rules still hold.
- world.stet moves everything by a tick, and follows the pointer. It calls on the skin, the rain, the record and the course.
- change.stet lists what the tools can do to the nerves, and tools.stet and sketch.stet do it. Each change goes through `World.make`, which decides what's an edit for Undo.
- course.stet follows the learner's taps and rubs, and course/ has each lesson's rule: 1 to 3 in back_toe.stet, 4 in front_knee.stet, 5 in front_arm.stet, and 6 and 7 in back_hand.stet. There, lineage.stet finds a touch's own pulses. lessons.stet has the guide's words.
- round.stet keeps and judges what a junction heard, and watch.stet has the watch and the pause.
- plan.stet takes the nerves' plan and builds from one, audit.stet says whether the tools could have made it, work.stet writes it as text, and keeping.stet stores that. Kept work has to match the figure, so a change to anatomy.stet has to let the old figure through the audit. work.tests fails to remind you.
- draw/ has the shaders. Start with painter.stet.
- app.stet is the page, and guide, controls, crosshair, labels, panel and chart are its views. session.stet is its state, and has one section that says when work is kept.

A test is in one of three places.

- One that doesn't open the page is beside the code that it checks, as course/back_toe.tests is. undo.tests and pause.tests span several modules. These share the helpers in playing.tests, and the places in places.tests.
- One that opens the page is in page/, in a file that's named for its subject: browser, guide, keeping, keys, layout, lessons, pause, picture, pointer, readout, record, reset, undo or watch. readme.tests plays the first experiment above. Their helpers are in page/looking.tests.
- The project's test/ has a script that holds down the mouse's other buttons, as a page test can't.

The spec functions and the tests' plain models look like copies of the code that they check. They're kept apart from it, so that one slip can't change both.

The page uses Stet's tabs, tooltips, toasts, dialog, shortcuts, icons and gestures, and its floating panel for the readout. It leaves out extra/zoomable, which scales markup where this needs a camera, and whose drag would take the brush's. The watch's panel isn't a dialog or a sheet, which would be modal, or one of extra/panes, which would take its room from the picture. There's no part for charts. It uses `Storage` and not `storage.slot`, which would follow other tabs. It keeps the graphics starter's bare style sheet, since its few controls lie over a night sky.
