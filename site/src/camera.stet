// Which part of the world the window shows.
import shading { Camera2d, Vec2, clamp, vec2 }
import ./figure { world_size }

const max_zoom = 6

// `window` is the window's size in CSS pixels. At a `zoom` of 1 the whole figure fits in it,
// whatever its shape.
pub data Camera { window: Vec2 = vec2(1280, 800), center: Vec2 = world_size / 2, zoom: F32 = 1 }

// The width of one CSS pixel, in the world's units.
pub fn Camera.pixel(self) -> F32 {
  max(world_size.x / @window.x, world_size.y / @window.y) / @zoom
}

pub fn Camera.view(self) -> Camera2d {
  size = @window * @pixel()
  Camera2d { top_left: @center - size / 2, size }
}

pub fn Camera.to_world(self, in_window: Vec2) -> Vec2 { @view().top_left + in_window * @pixel() }

pub fn Camera.to_window(self, at: Vec2) -> Vec2 { (at - @view().top_left) / @pixel() }

// Zooms, and carries what was at one point of the window to another. The less it's zoomed in, the
// less it may stray from the middle, so the figure can't be lost.
pub fn Camera.follow(edit self, from: Vec2, to: Vec2, scale: F32) {
  held = @to_world(from)
  @zoom = clamp(@zoom * scale, 1, max_zoom)
  margin = world_size / (2 * @zoom)
  @center = (@center + held - @to_world(to)).max(margin).min(world_size - margin)
}

// Moves just enough to keep a place clear of the window's edges.
pub fn Camera.keep_in_view(edit self, at: Vec2) {
  seen = @to_window(at)
  @follow(seen, seen.max(@window * 0.2).min(@window * 0.8), 1)
}
