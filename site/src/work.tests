import crc
import ./anatomy { toe }
import ./places { nose, sky_line }
import ./playing { Strokes, delays, drag, play, run, tap }

fn parsed(text: Str) -> Work? { parse(text, Plan.of(anatomy.grow())) }

fn reloaded(world: World) -> World {
  work = parsed(Work.of(world).text()) else panic("it couldn't be read")
  World.resume(work)
}

// A fiber is drawn, insulated and tuned, the nose's ache is cut, and the first lesson is met.
fn worked_world() -> World {
  var world = World()
  drag(edit world, :fiber, sky_line())
  drag(edit world, :insulate, sky_line())
  drag(edit world, :tune, [(1500, 100)])
  drag(edit world, :cut, [(1130, 210)])
  world.choose(:touch)
  tap(edit world, toe)
  run(edit world, 840)
  world
}

test "after a reload, the nose has no ache, and the toe's times are as they were" {
  before = worked_world()
  after = reloaded(before)
  expect Work.of(after) == Work.of(before) and Work.of(after).met == [:stub]
  for world in [before, after] {
    var one = copy world, other = copy world
    expect delays(edit one, nose) is [some(_), none]
    expect delays(edit other, toe) == [131, 591]
  }
}

test "any work reads back just as it was written" (strokes: Strokes, met: Set<Lesson>) {
  var world = World()
  play(edit world, strokes)
  work = Work { ..Work.of(world), met: Lesson.all.filter(lesson => met.has(lesson)) }
  expect parsed(work.text()) == work and Work.of(World.resume(work)) == work
}

test "text that's damaged, or that the tools couldn't make, isn't used" {
  text = Work.of(worked_world()).text()
  for damaged in [
    text.first_bytes(text.size / 2).text(),
    text.first_bytes(text.size - 1).text(),
    text + text,
    "",
    "null",
    `{}`,
    "[".repeat(100_000),
    text.replace(`"stub"`, `"stab"`),
    text.replace(`"met"`, `"mat"`),
    text.replace(`"threshold":2`, `"threshold":0`),
    text.replace(`"threshold":2`, `"threshold":6`),
    text.replace(`"rest":30`, `"rest":-1`),
    text.replace(`{"excite":10}`, `{"excite":11}`),
    text.replace(`{"excite":10}`, `{"excite":-1}`),
    text.replace(`"x":1300`, `"x":1e99`),
  ] {
    expect damaged != text and parsed(damaged) is none
  }
}

test "a wrong byte anywhere leaves work that's refused, or that runs" (from_end: u16, byte: u8) {
  var world = World()
  drag(edit world, :fiber, [(1076, 622), (1076, 700)])
  var bytes = Work.of(world).text().into_bytes()
  bytes[bytes.size - 1 - from_end] = byte
  work = parsed(bytes.utf8_lossy()) else return
  world = World.resume(work)
  tap(edit world, toe)
  run(edit world, 200)
  expect world.nerves.network.launched > 0
}

// Kept work has the figure's own fibers in it, and isn't used unless they match. So if you change
// the figure, have `parse` accept the old one too, and only then change this number.
test "the figure is the one that learners' work was kept with" {
  expect crc.crc32(0, Work.of(World()).text()) == 255329935
}
