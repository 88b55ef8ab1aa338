// Helpers for the tests that play with a world, by its pointer and without the page.
import shading { Vec2 }
import ./course { Lesson }
import ./curve
import ./hand { Pointer }
import ./rules/network { Sense }
import ./tools { Tool }
import ./world { World }

pub const finger = Pointer.device(1)

pub fn run(edit world: World, ticks: Int) {
  for _ in 0..ticks { world.tick() }
}

pub fn drag(edit world: World, tool: Tool, through: [(Int, Int)]) {
  world.choose(tool)
  trail = curve.points(through)
  world.press(finger, trail[0], 7)
  for at in trail { world.point(finger, at) }
  world.release(finger)
}

// It takes up the tool first, if it's given one. Returns the tick in which a bump will be felt.
pub fn tap(edit world: World, at: Vec2, using: Tool? = none) -> ignorable Int {
  if using is some(tool) { world.choose(tool) }
  world.press(finger, at, 7)
  world.release(finger)
  world.now() + 1
}

// How many ticks a tap takes to be felt as a touch, and as an ache.
pub fn delays(edit world: World, at: Vec2) -> List<Int?> {
  origin = tap(edit world, at, using: :touch)
  run(edit world, 840)
  [Sense.touch, :ache].map(
    sense => world.record.marks
      .first_where(mark => mark.sense == sense and mark.origin == origin)
      .map(mark => mark.delay())
  )
}

pub fn rub(edit world: World, from: Vec2, to: Vec2, ticks: Int) {
  world.press(finger, from, 7)
  for k in 0..ticks {
    world.point(finger, from.mix(to, F32(k) / F32(ticks)))
    world.tick()
  }

  world.release(finger)
}

pub fn met(world: World) -> List<Lesson> {
  Lesson.all.filter(lesson => world.course.met.has(lesson))
}

// These are in fifties of the world's units, so that strokes often meet the nerves and each other.
pub type Column = Int where 16 <= it <= 24
pub type Row = Int where 2 <= it <= 14
pub type Trail = List<(Column, Row)> where 1 <= it.size <= 4
pub type Strokes = List<(Tool, Trail)> where it.size <= 8

// Makes the strokes that edit the nerves, and so leaves them at rest. A line may be refused.
pub fn play(edit world: World, strokes: Strokes) {
  for (tool, trail) in strokes {
    is_edit = tool is :tune | :cut or tool != :touch and trail.any(at => at != trail[0])
    if not is_edit { continue }
    drag(edit world, tool, trail.map(((x, y)) => (x * 50, y * 50))) catch _ {}
    world.tick()
  }
}
