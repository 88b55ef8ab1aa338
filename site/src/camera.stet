// Which part of the world the window shows.
import shading { Camera2d, Vec2, vec2 }
import ./figure { world_size }

// `window` is the window's size in CSS pixels.
pub data Camera { window: Vec2 = vec2(1280, 800) }

// The whole figure fits in the window, whatever its shape.
pub fn Camera.view(self) -> Camera2d {
  size = @window * max(world_size.x / @window.x, world_size.y / @window.y)
  Camera2d { top_left: (world_size - size) / 2, size }
}

// The width of one CSS pixel, in the world's units.
pub fn Camera.pixel(self) -> F32 { @view().size.x / @window.x }

pub fn Camera.to_world(self, in_window: Vec2) -> Vec2 { @view().top_left + in_window * @pixel() }

pub fn Camera.to_window(self, at: Vec2) -> Vec2 { (at - @view().top_left) / @pixel() }
