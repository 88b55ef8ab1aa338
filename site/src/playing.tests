// Helpers for the tests that play with a world.
import shading { Vec2 }
import ./curve
import ./hand { Pointer }
import ./tools { Tool }
import ./world { World }

pub const finger = Pointer.device(1)

pub fn run(edit world: World, ticks: Int) {
  for _ in 0..ticks { world.tick() }
}

pub fn drag(edit world: World, tool: Tool, through: [(Int, Int)]) {
  world.choose(tool)
  trail = curve.points(through)
  world.press(finger, trail[0], 7)
  for at in trail { world.point(finger, at) }
  world.release(finger)
}

pub fn tap(edit world: World, at: Vec2) {
  world.press(finger, at, 7)
  world.release(finger)
}

pub fn rub(edit world: World, from: Vec2, to: Vec2, ticks: Int) {
  world.press(finger, from, 7)
  for k in 0..ticks {
    world.point(finger, from.mix(to, F32(k) / F32(ticks)))
    world.tick()
  }

  world.release(finger)
}
