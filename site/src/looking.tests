// Helpers for the page's tests. They take places in the world's units.
import shading { Vec2, vec2 }
import test_tabs { BrowserTab, TestColor, css, open_blank_tab, wait }
import ./anatomy
import ./camera { Camera }

// The window is half the size of the world, so a place in the world is easy to find in it.
const scale = 0.5

// Drawing is slow without a real GPU, so it's off except in `look`.
pub fn open_in_rain() -> BrowserTab {
  tab = open_blank_tab()
  tab.add_gpu()
  tab.resize(860, 510)
  tab.visit("/")
  wait(20ms)
  tab.set_gpu_drawing(false)
  tab
}

// This opens far sooner, but has no picture to `look` at.
pub fn open_undrawn() -> BrowserTab {
  tab = open_blank_tab()
  tab.add_gpu()
  tab.resize(860, 510)
  tab.set_gpu_drawing(false)
  tab.visit("/")
  wait(20ms)
  tab
}

// The first hailstone is already falling, so this waits until its ache has left the record.
pub fn open_world() -> BrowserTab {
  tab = open_in_rain()
  tab.click("Rain")
  tab.set_frame_rate(4)
  wait(23s)
  tab.set_frame_rate(60)
  wait(250ms)
  tab
}

pub fn reset(tab: BrowserTab) {
  tab.click("Reset")
  tab.click("Start over")
}

pub fn open_dry() -> BrowserTab {
  tab = open_undrawn()
  tab.click("Rain")
  reset(tab)
  tab.set_frame_rate(10)
  tab
}

// Most helpers here suit only the first size, so this returns a camera for those that take one.
pub fn resize(tab: BrowserTab, width: Int, height: Int) -> ignorable Camera {
  tab.resize(width, height)
  wait(200ms)
  Camera { window: vec2(F32(width), F32(height)) }
}

// Draws the frames that `color_at` will read, which takes 34 ms of the page's time.
pub fn look(tab: BrowserTab) {
  tab.set_gpu_drawing(true)
  wait(34ms)
}

pub fn pass_time(tab: BrowserTab, time: Duration) {
  tab.set_gpu_drawing(false)
  wait(time)
}

// This asks for the middle of a pixel, since its very edge can be rounded into the one before.
pub fn color_at(tab: BrowserTab, x: F64, y: F64) -> TestColor {
  tab.color_at(css("canvas"), (x * scale).floor() + 0.5, (y * scale).floor() + 0.5)
}

pub fn brightness(color: TestColor) -> Int { color.r + color.g + color.b }

// The brightest pixel on a line, for things that are thin or are moving.
pub fn brightest(tab: BrowserTab, from: (F64, F64), to: (F64, F64)) -> TestColor {
  (across, down) = (to.0 - from.0, to.1 - from.1)
  steps = (max(across.abs(), down.abs()) * scale).to_int_clamped(1, 100)
  colors = List.filled_by(steps + 1, k => {
    part = F64(k) / F64(steps)
    color_at(tab, from.0 + across * part, from.1 + down * part)
  })

  colors.max_by(brightness) else panic("there are at least two")
}

pub fn point(tab: BrowserTab, x: F64, y: F64) { tab.point_at(css("canvas"), x * scale, y * scale) }

pub fn readout(tab: BrowserTab) -> Text { tab.texts(css(".readout")).join("") }

pub fn reload(tab: BrowserTab) {
  tab.reload()
  wait(20ms)
}

pub fn read_at(tab: BrowserTab, x: F64, y: F64) -> Text {
  point(tab, x, y)
  readout(tab)
}

pub fn tap(tab: BrowserTab, x: F64, y: F64) { drag(tab, [(x, y)]) }

pub fn drag(tab: BrowserTab, through: [(F64, F64)]) {
  point(tab, through[0].0, through[0].1)
  tab.pointer_down()
  for (x, y) in through[1..] { point(tab, x, y) }
  tab.pointer_up()
}

// These three suit a window of any size.
pub fn point_by(tab: BrowserTab, camera: Camera, place: Vec2) {
  at = camera.to_window(place)
  tab.point_at(css("canvas"), F64(at.x), F64(at.y))
}

pub fn tap_by(tab: BrowserTab, camera: Camera, place: Vec2) {
  point_by(tab, camera, place)
  tab.pointer_down()
  tab.pointer_up()
}

// Taps the toe, and from half a second later rubs the shin for five.
pub fn rub_it_better(tab: BrowserTab, camera: Camera) {
  tap_by(tab, camera, anatomy.toe)
  wait(500ms)
  point_by(tab, camera, anatomy.shin)
  tab.pointer_down()
  wait(5s)
  tab.pointer_up()
}
