# The Race From the Toe

A figure of dark glass leaps through the rain, with its nerves alight. Bump its toe, and two messages set off together: touch leaps along insulated fibers, and the ache creeps along bare ones. What reaches the brain streams out behind the head as a striped scarf.

- **Touch** it: tap to bump, and drag to rub. Rubbing nearby holds the ache's junction shut.
- **Insulate** or **strip** a fiber with the brush, to change when its pulses arrive.
- **Draw** fibers and blockers, in the body or in the sky. **Tune** a junction's threshold, or **cut** a fiber. **Undo** a slip.
- **Watch** a junction, to see what it heard and why it did or didn't fire. **Pause** the world, and **step** through it.
- Follow seven short lessons, from stubbing the toe to a loop that remembers a touch.
- Come back later, and the browser has kept your work.
- Or leave it alone, and watch the rain and hail play on it. Scroll or pinch to zoom.

It needs a browser that has WebGPU. It takes a mouse, a finger or the keyboard: Tab brings up a crosshair, the arrows move it, Space is its button, and + and - zoom.

    stet run      # serves it at http://127.0.0.1:8080
    stet prove    # proves the rules
    stet test     # runs the tests, some of them in Chromium. With --scripts, it runs test/ too

## The rules

Time moves in ticks, 120 to the second. A pulse takes five ticks to cross a bare segment, and one to cross an insulated one. It's recent at a junction for 30 ticks. Slow makes every time here four times as long, even that of a tap.

An **ending** is where a fiber starts in the skin, and a touch **stirs** it to send a pulse. A pulse's **origin** is the tick of the touch that set it off. A junction is **in sight** while any fiber leads to or from it. Places and distances are in the picture's units.

These are **proved**, of the code in site/src/rules. The rest of the program can change a network only through that code.

- In each tick, a junction fires exactly when its recent pulses, less the blocking ones, reach its threshold and it has rested. It hears just the pulses that its fibers delivered. It never fires out of silence.
- Pulses on one fiber keep their order, however it's painted under them, and none ever stalls. Each goes just as far in a tick as its insulation allows, unless it has to stop a step short of the pulse ahead, or of the end that pulse has just reached.
- A lone pulse takes five ticks for each bare segment and one for each insulated one, if its fiber isn't painted on the way, and that's the time that's worked out for its readout. More insulation never puts it further back a tick later.
- Every pulse launched is traveling or is counted as arrived, and it's counted only on reaching its fiber's end.
- A fiber that isn't cut launches one pulse, from its start, in each tick in which its ending is stirred or its junction has just fired, and none at any other time.
- A pulse from the skin has the tick of its touch as its origin. One from a junction has the origin of the latest pulse to excite that junction, or of one of them if several tied.
- Painting a segment, tuning a junction or cutting a fiber changes nothing else. A tick changes no wiring, insulation or threshold.
- A new fiber or junction starts empty, and a junction that's in sight is never replaced.
- A fiber goes only once it's been cut or undone, and its last pulse is home.

These are **proved** of the world around the network:

- The record gains one mark for each pulse that reaches the brain, with that pulse's sense and origin and the tick of its arrival, and no others. It keeps each for 15 seconds, and none is earlier than its touch.
- The record gives a time for a sense just while it has a mark of that sense.
- Apart from Reset, nothing that the learner does between ticks changes those marks or the counts of pulses.
- While one pointer is pressed, another that moves, lifts or leaves changes nothing in the world. Nor does choosing the tool that's already in hand.
- Each fiber has a route, with a piece for each segment, and each junction has a place.
- Every fiber lies inside the picture, which is 1720 by 1020, from (0, 0). For the figure's own fibers, that's because each is checked as it's laid.
- A bump stirs every ending within 76 of it, and only a bump stirs an ache's ending.
- The junction that's found under the pointer is the nearest one in sight, within 24.
- A drawn line that's refused changes nothing. One that's taken adds one fiber, of at least 4 segments, and never a 215th. None is refused for want of room until there are 214.

These are **proved** of watching and pausing. A **round** is one spell of activity at a junction, as "Watch" says below.

- A round has just what its junction heard and did in each tick. It begins and ends when "Watch" says, and one that has ended stays as it is. Painting and cutting change no round, and a junction that grows has none.
- A round has the threshold that its junction had throughout, and every tick of its last 6 seconds. Its verdict is the first that applies to the whole round, however long that is, with the right count or the closest group. Which fibers are highlighted, the verdict's words and the chart's drawing are only tested.
- The junction that's watched is always in sight.
- Whether a junction is watched or the world is paused makes no difference to what a tick does. Closing the panel, Pause and "Next pulse" change only the watch and the pause.
- Pressing on a junction with Watch, and letting go, change only the watch and the pointer. Which presses those are, and that they don't rub the skin or hold off the rain while they're held, is only tested.
- While it's paused, the passing of time changes nothing. Step leaves it paused, 6 ticks later. A tick pauses it just when "Next pulse" is waiting and a pulse reaches that junction. What cancels "Next pulse" is only tested.

These are **proved** of Undo. An **edit** is all that one press changed. When a press begins and ends is only tested.

- Undo goes back to just before the latest edit, however many changes that press made. A press that changes nothing isn't an edit. Only a tool, Undo and Reset change the wiring, the insulation, a threshold or what Undo goes back to.
- After Undo, the fibers that aren't cut are just those from before the edit, with the same routes, joins and insulation. Each junction that was in sight has the same place, threshold and rest. A fiber that was cut before the edit isn't mended.
- Undo loses no pulse, moves none and launches none. So a drawn fiber that has a pulse is only cut, and it and its junction stay in sight until that pulse is home.
- Undo leaves the tool, the pause, the rain, the record and the lessons alone, and opens no panel. It ends a round just if it changes that junction's threshold.
- Undo changes nothing while a press is down, or when there's no edit to take back. There's none once it's been taken back, after Reset, or in a world that's built from kept work.

These are **proved** of the work that's kept. It's only tested that the page copies the nerves as they now are, stores that copy as text, and reads the same back.

- The copy that's made for keeping has every junction, every fiber that isn't cut and every lesson that was met, and no others.
- A world that's built from a copy has just the same, in the same order, with the same routes, joins, insulation, thresholds and rests. It has no pulses and an empty record.
- Whatever text the browser has, reading it and building a world from it never crash. What's used has at most 214 fibers, all inside the picture and joined to junctions that are there. It's built by the same code as any network, so the rules above hold of it.
- Reading what was kept writes nothing. Reset keeps the lessons, or forgets them all if it's told to.

The proofs are about calls that return. That an edit names a fiber, a segment or a junction that's there is **checked at run time**, where the compiler can't prove it.

These are only **tested**:

- That there are 120 ticks to the second and 30 to a window, and how long the figure's junctions rest.
- That the pointer, the keys and the rain reach the skin, and that the page tells one pointer from another.
- That a bump stirs no ending further off, unless it's paired with an ache's, and which endings a light touch stirs, and how often.
- Which segment or fiber each tool picks, that it acts on the junction that was found, where a route runs, and which drawn lines are taken and what they join.
- That the same touch brings the same pulses after a reload, that whatever the tools make is read back, and that work they couldn't make is refused.
- When work is kept, which of two tabs wins, and what the page says when work can't be read or kept.
- That only the main button uses a tool, and none acts once that's up, in whatever order two buttons come and go. That a held Space is one press, and that the world waits while its tab is hidden.
- That rounds, verdicts and highlights match a plain model that keeps every tick. That taps wait out a pause, that an empty fiber goes as it's cut, and that the page's buttons and keys watch, pause and step.
- That Undo's button and keys work, that the button is disabled when it should be, that the result is kept and can be read back, and that an undone fiber with no pulse goes at once. A plain model also checks whole presses, with pulses in flight.
- That the readout is all in the window and beside the pointer, from 320 by 320 up and at each end of the zoom.
- That with no zoom every button shows, clear of the back leg, the middle of each lesson's ring, the guide and the panel, in six windows that include 667 by 375 and 640 by 360.
- That the panel keeps clear of the figure's junctions, the guide and the toolbar at 1376 by 816 and 390 by 800, and the picture's edge of the guide at 1500 by 700.
- That the figure's own wiring does what the lessons say, which pulses are a touch's own, and when a lesson counts as met.
- That the scarf and its labels show what's in the record, that the readout shows a fiber's time, and that the picture shows the figure, fibers, pulses, junctions, sparks, hail, the watch's marks, a waiting tap and its own edge. Those tests read pixels from a GPU that's drawn in software.

The choice of notes is tested, but nobody has listened to them. The frame rate on a real GPU hasn't been measured. Apart from the GPU's work, a frame took about 4 ms in the profiler, and 12 ms with 200 fibers, most of them long and full of pulses. An open panel adds about 3 ms. Taking back a slice across 214 long fibers took about 15 ms, most of it to keep the result. The largest work is 1.8 MB of text, which took about 40 ms to write out and 60 ms to read back, in Node.

## The lessons

A lesson is judged by the **own pulses** of the learner's touch. Those are the ones that it stirs in the skin, and the ones that a junction passes on for it.

- Where a junction mixes touches, it passes on each whose own recent pulses, less the blocking ones, are enough to fire it. From then until none of them is recent, whatever it fires is that touch's own, and may be another's too.
- Lesson 1: a tap on the toe has to be felt as a touch, and later as an ache, both by its own pulses.
- Lesson 2: after a tap on the toe, a rub's own blocking pulses have to meet that tap's ache at the gate, and every ache that's there has to be kept out. The tap's own bump may help to hold the gate shut, but no other tap may. Several rubs count as one.
- Lessons 3 and 4: the quick ache has to be the toe's own, and the chord the knee's own, with its three gold fibers in a dead heat.
- Lesson 5: one unbroken press has to go up the arm past three green endings, with no turn back to a lower one, and be felt as a stroke. Its pace has to be one that would fire the green junction if nothing else touched the arm, so separate presses don't add up, and the rain neither helps nor hinders.
- Lesson 6: a tap on the back hand has to be felt, through an ending that a tap on its palm or its fingers would stir.
- Lesson 7: ten seconds or more after such a tap, one of its own pulses has to reach the brain from a loop that they've been round. An echo that the rain or another touch starts doesn't count.
- A tap within 100 of the toe, the knee or the back hand is on it, and the latest eight on each are followed.

## Watch

A tap on a junction with Watch (W) marks it and opens its panel. Anywhere else, Watch acts as Touch. One junction is watched at a time, through changes of tool, until its panel is closed or it goes out of sight.

- The panel shows the junction's latest **round**, even one from before it was watched. A round begins when a pulse arrives or the junction fires. It ends after 3 seconds with neither, or when the junction is tuned, and stays on show until the next begins. A junction that grows has no round.
- The chart covers the round, or the last 6 seconds of a longer one. The 3 quiet seconds are part of the round, and the scale counts from its start. There's a row each for firings, exciting pulses and blocking pulses, and a plot of the recent pulses, less the blocking ones, against the threshold that the junction had then.
- The verdict judges the whole round so far, and is the first of these that applies. Before any round it's "Nothing yet."
  - "Fired 3 times."
  - "Held shut.", if in some tick the recent exciting pulses reached the threshold, but didn't once the blocking ones were taken off.
  - "Resting.", if the threshold was reached only while it rested.
  - "Too far apart: the closest 3 took 1.63 s.", if the round has enough exciting pulses. Of groups that tie, it's the latest. Each exciting fiber that delivered in that group's last tick is highlighted.
  - "Too few: 1 of 2.", counting exciting pulses.
- Pulses from just before a tuning are still recent after it. They count in the next round's plot and toward its threshold, but aren't among its pulses.
- A press on a junction that doesn't move watches it, however long it lasts. It doesn't touch the skin or hold off the rain, since watching changes no outcome. A drag rubs, wherever it starts.

## Pause

- Pause (P) stops the world between ticks, rain and all, and starts it again. Step (the full stop) pauses, and runs 6 ticks, even in Slow.
- The panel's "Next pulse" runs the world, and pauses it just after the next tick in which any pulse reaches that junction. Pause and Step cancel that. So does ending or moving the watch, and the world then runs on.
- While it's paused, the camera and the tools work, and an edit shows and is kept at once. Taps are marked and wait, and are all felt in the next tick, as one touch. No time passes, so a press that doesn't move is a tap however long it's held.
- Lessons can be met by stepping. When several taps are felt together, the pulses of one don't pass for another's, so the nose's quick ache doesn't hurry the toe's.
- Reset and a reload end the watch, the rounds and the pause. None of those is kept, or counts as an edit.

## Undo

Undo (Z, alone or with Ctrl or Cmd) takes back the latest **edit**, which is all that one press changed, however that press ended. The wiring, insulation and thresholds are then just what they were before it.

- Only that one edit can be taken back, and there's no redo. There's none when the page opens, after an Undo or after Reset, and the button is then disabled.
- A press that changes nothing isn't an edit, and leaves the one before it to be taken back. A cut fiber that still has a pulse can't be cut again, but it can be painted, and that's an edit.
- Undo does nothing while a press is down, and a held Z counts once. A press that a pinch, a second button or a change of tool has ended is no longer down.
- It leaves the tool, the pause, the rain, the record and the lessons as they are, and a panel that the edit closed stays closed.
- It doesn't turn time back, so no pulse is lost or sent again. A fiber that comes back has the pulses that were still on it. One that was drawn goes as if it were cut: at once if it has no pulse, and otherwise once its last is home. Taking back a tuning ends that junction's round, as any tuning does.

## What's kept

The browser keeps the learner's work, without being asked.

- It keeps every fiber with its route, joins and insulation, every junction with its threshold and rest, and the lessons that were met. What was cut stays gone, even if pulses were still on it.
- An edit is kept when its press ends, however that ends, and a lesson when it's met. Undo and Reset are kept too.
- The page opens at rest, with no pulses and an empty record. The rain, the camera, the tool, the open lesson and the edit to take back aren't kept.
- Tabs don't follow each other. The last to make or undo an edit, meet a lesson or reset replaces all that was kept, and one that's left alone overwrites nothing. A tap may meet its lesson after the tab has been left, so a lesson that's met while the rain falls is kept only if no other tab has written since.
- If what was kept is damaged, or is something that the tools couldn't make, none of it is used. The figure opens as it comes, and says so at each visit until there's new work to keep. A drawn route is judged by its ends, its length and its pieces, and not by how smooth it is. There's no checksum, so damage that leaves other such work goes unnoticed.
- If the browser won't keep the work, the page says so once in a visit, and tries again at each edit. A browser that crashes may lose its last minute.

## The figure as it comes

These hold of the figure at rest, with the rain off. A learner who paints, cuts or tunes may still make an ache come first or alone. They're **tested**, at every fourth unit across the picture and all round the outline, and not proved.

- Whenever a tap aches, its bump has been felt first.
- Wherever a tap on a limb aches, rubbing that spot for four seconds, from half a second after the tap, keeps the ache from the brain. Rubbing another limb doesn't, which is tried with a tap on each of the aches' endings. The face has no junction, so its ache can't be blocked.
- A tap anywhere on the outline is felt as a touch, except on the back arm and its shoulder, which are numb from the armpit to the foot of the neck.

Each ache's ending is paired with the nearest ending for touch, which feels a bump or a rub wherever a bump would hurt, even just off the skin. A finger that's held still only counts as rubbing after 0.4 s, so on the calf it has to be down within 0.52 s of the tap.

The figure has these limits too:

- A long rub on the knee makes a chord with no paint, since a steady touch keeps a recent pulse from each of the three fibers. It doesn't meet the lesson.
- Patches in the middle of the skull, the trunk, the hips and the thighs feel nothing. About a tenth of the outline feels a tap but no rub, and the front leg never aches.

## Limits that may surprise a learner

- A gold fiber that's cut and drawn again doesn't count for lesson 4, though it can help to make a chord. Once Undo no longer reaches the cut, only Reset brings the lesson back within reach, and the page doesn't say so. Nor does a redrawn green fiber count as one of lesson 5's three endings.
- Painting a cut fiber that still has a pulse is an edit, so it uses up the Undo that would have mended the cut.
- A fiber that's undone with a pulse on it leaves its junction in sight until that pulse is home, which is for as long as a pause lasts. A new line can snap to that junction.
- One tap in an old tab can meet a lesson, and so replace all that another tab has kept. There's no warning, and Undo doesn't reach it.
- The chart of a very busy junction is slow to paint. In software, 65 echoing loops took the page from 33 frames a second to 6 while the panel was open.
- On a small phone held sideways, the toolbar is one row, which covers the front foot. The guide's words lie over the back hand, though it can be touched through them, and an open panel hides the front knee and wrist.

## Where the brief was silent

- Firing doesn't use up a junction's recent pulses. The figure's junctions rest for 10 ticks, so they turn one pulse into a burst of three. A junction that you draw rests for 30.
- When two touches excite a junction in the same tick, either may give the origin of what it sends on.
- A blocking pulse cancels one exciting pulse. An ache that outlasts its block still gets through.
- Under a steady touch, an ending sends one pulse in 30 ticks. Only a bump stirs an ache's ending.
- The rain holds off for 25 seconds after each press, other than one that watches a junction, though drops that are already falling still land. One that's due in the same tick as a tap lands a tick later, so that a lesson can tell them apart.
- A second finger turns a press into a pinch. A second mouse button ends it too, as does a change of tool, or a move with the main button up. Each drops a line that was being drawn, and keeps what had been painted or cut, as one edit.
- Reset asks first. It keeps the lessons that were met, unless the learner ticks the box that forgets them.
- A drawn fiber is from 4 to about 240 segments long, and there can be 214 fibers in all, of which the figure comes with 83. One that's cut goes at once if it has no pulse, and otherwise counts until the tick after its last pulse is home. A line is too short if fewer than 4 are left once it's been smoothed and its ends have snapped to what they join.
- A line is refused if any part of its fiber, once smoothed and snapped, would lie outside the picture. The edge itself is inside. It shows faintly while Fiber or Blocker is in hand, on each side that has sky beyond it, and breaks off where it would cross the guide.
- A lane of the record that has marks is labeled with how long the latest touch took to be felt there. One that has none shows its name alone.
- The readout lies above the pointer, or below it where there's no room, and moves aside to stay in the window. If the wheel slides the picture under a press, it stays with the tool until the pointer next moves.
- Real nerves are far quicker, and their insulation makes far more difference.

## The code

It's all in site/src, but for test/, whose script holds down the mouse's other buttons, as a page test can't.

- rules/ has fibers, junctions and the network, in whole numbers.
- nerves.stet lays the network out in the world, and anatomy.stet wires the figure. If you move an ending, skin.tests says whether the figure's rules still hold.
- world.stet moves everything by a tick. It calls on the skin, the rain, the tools and the course. For Undo, it keeps a snapshot of the nerves from just before the latest edit, which a new tool has to take too.
- course.stet judges the lessons, by the pulses that lineage.stet finds to be a touch's own. stroke.stet judges a press on the arm.
- round.stet keeps and judges what a junction heard, and watch.stet has the watch and the pause.
- plan.stet takes the nerves' plan and builds from one, audit.stet says whether the tools could have made it, work.stet writes it as text, and keeping.stet stores that. Kept work has to match the figure, so a change to anatomy.stet has to let the old figure through the audit. work.tests fails to remind you.
- draw/ has the shaders. Start with painter.stet.
- app.stet is the page, session.stet its state, and guide, controls, crosshair, labels, panel and chart its views.

The page uses Stet's tabs, tooltips, toasts, dialog, shortcuts, icons and gestures, and its floating panel for the readout. It leaves out extra/zoomable, which scales markup where this needs a camera, and whose drag would take the brush's. The watch's panel isn't a dialog or a sheet, which would be modal, or one of extra/panes, which would take its room from the picture. There's no part for charts. It uses `Storage` and not `storage.slot`, which would follow other tabs. It keeps the graphics starter's bare style sheet, since its few controls lie over a night sky.
