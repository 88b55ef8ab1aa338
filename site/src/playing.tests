// Helpers for the tests that play with a world.
import ./curve
import ./tools { Tool }
import ./world { World }

pub fn run(edit world: World, ticks: Int) {
  for _ in 0..ticks { world.tick() }
}

pub fn drag(edit world: World, tool: Tool, through: [(Int, Int)]) {
  world.choose(tool)
  trail = curve.points(through)
  world.press(trail[0], 7)
  for at in trail { world.point(at) }
  world.release()
}
