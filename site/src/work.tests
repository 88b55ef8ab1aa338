import crc
import shading { vec2 }
import ./anatomy { toe }
import ./playing { Strokes, drag, play, run, tap }
import ./rules/network { Sense }

fn parsed(text: Str) -> Work? { parse(text, Plan.of(anatomy.grow())) }

fn reloaded(world: World) -> World {
  work = parsed(Work.of(world).text()) else panic("it couldn't be read")
  World.resume(work)
}

// A fiber is drawn, insulated and tuned, the nose's ache is cut, and the first lesson is met.
fn worked_world() -> World {
  var world = World()
  drag(edit world, :fiber, [(1300, 100), (1500, 100)])
  drag(edit world, :insulate, [(1300, 100), (1500, 100)])
  drag(edit world, :tune, [(1500, 100)])
  drag(edit world, :cut, [(1130, 210)])
  world.choose(:touch)
  tap(edit world, toe)
  run(edit world, 840)
  world
}

// How many ticks a tap takes to be felt as a touch, and as an ache.
fn delays(take world: World, x: F32, y: F32) -> List<Int?> {
  origin = world.now() + 1
  tap(edit world, vec2(x, y))
  run(edit world, 840)
  [Sense.touch, :ache].map(
    sense => world.record.marks
      .first_where(mark => mark.sense == sense and mark.origin == origin)
      .map(mark => mark.delay())
  )
}

test "after a reload, the nose has no ache, and the toe's times are as they were" {
  before = worked_world()
  after = reloaded(before)
  expect Work.of(after) == Work.of(before) and Work.of(after).met == [:stub]
  for world in [before, after] {
    expect delays(world, 1186, 196) is [some(_), none]
    expect delays(world, 146, 803) == [131, 591]
  }
}

test "any work reads back just as it was written" (strokes: Strokes, met: Set<Lesson>) {
  var world = World()
  play(edit world, strokes)
  work = Work { ..Work.of(world), met: Lesson.all.filter(lesson => met.has(lesson)) }
  expect parsed(work.text()) == work and Work.of(World.resume(work)) == work
}

test "text that's damaged, or that the tools couldn't make, isn't used" {
  text = Work.of(worked_world()).text()
  for damaged in [
    text.first_bytes(text.size / 2).text(),
    text.first_bytes(text.size - 1).text(),
    text + text,
    "",
    "null",
    `{}`,
    "[".repeat(100_000),
    text.replace(`"stub"`, `"stab"`),
    text.replace(`"met"`, `"mat"`),
    text.replace(`"threshold":2`, `"threshold":0`),
    text.replace(`"threshold":2`, `"threshold":6`),
    text.replace(`"rest":30`, `"rest":-1`),
    text.replace(`{"excite":10}`, `{"excite":11}`),
    text.replace(`{"excite":10}`, `{"excite":-1}`),
    text.replace(`"x":1300`, `"x":1e99`),
  ] {
    expect damaged != text and parsed(damaged) is none
  }
}

test "a wrong byte anywhere leaves work that's refused, or that runs" (from_end: u16, byte: u8) {
  var world = World()
  drag(edit world, :fiber, [(1076, 622), (1076, 700)])
  var bytes = Work.of(world).text().into_bytes()
  bytes[bytes.size - 1 - from_end] = byte
  work = parsed(bytes.utf8_lossy()) else return
  world = World.resume(work)
  tap(edit world, toe)
  run(edit world, 200)
  expect world.nerves.network.launched > 0
}

// Kept work has the figure's own fibers in it, and isn't used unless they match. So if you change
// the figure, have `parse` accept the old one too, and only then change this number.
test "the figure is the one that learners' work was kept with" {
  expect crc.crc32(0, Work.of(World()).text()) == 255329935
}
