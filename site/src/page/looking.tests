// Helpers for the tests that open the page. They take places in the world's units.
import shading { Vec2, vec2 }
import test_tabs { BrowserTab, TestColor, css, open_blank_tab, wait }
import ../anatomy { shin, toe }
import ../camera { Camera }
import ../curve
import ../work { Work }
import ../world { World }

// ## Opening the page
// It opens either rainy, as a learner finds it, or dry, with the rain off and nothing moving. A
// page with no picture opens far sooner, but has nothing to `look` at.

pub fn open_rainy() -> BrowserTab {
  tab = open_with_gpu()
  tab.set_gpu_drawing(false)
  tab.visit("/")
  wait(20ms)
  tab
}

pub fn open_dry() -> BrowserTab {
  tab = open_rainy()
  tab.click("Rain")
  reset(tab)
  tab.set_frame_rate(10)
  tab
}

// Drawing is slow without a real GPU, so it's off except in `look`.
pub fn open_rainy_with_picture() -> BrowserTab {
  tab = open_with_gpu()
  tab.visit("/")
  wait(20ms)
  tab.set_gpu_drawing(false)
  tab
}

// The first hailstone is already falling, so this waits until its ache has left the record.
pub fn open_dry_with_picture() -> BrowserTab {
  tab = open_rainy_with_picture()
  tab.click("Rain")
  tab.set_frame_rate(4)
  wait(23s)
  tab.set_frame_rate(60)
  wait(250ms)
  tab
}

fn open_with_gpu() -> BrowserTab {
  tab = open_blank_tab()
  tab.add_gpu()
  tab.resize(860, 510)
  tab
}

pub fn reload(tab: BrowserTab) {
  tab.reload()
  wait(20ms)
}

// Returns a camera like the page's, for a test that measures where a place is in the window.
pub fn resize(tab: BrowserTab, width: Int, height: Int) -> ignorable Camera {
  tab.resize(width, height)
  wait(200ms)
  Camera { window: vec2(F32(width), F32(height)) }
}

// ## Playing

// This suits a window of any size, if it isn't zoomed. The picture then just fits, in the middle.
pub fn point(tab: BrowserTab, at: Vec2) {
  box = tab.bounding_box(css("canvas"))
  fit = min(box.width / 1720, box.height / 1020)
  (x, y) = ((F64(at.x) - 860) * fit, (F64(at.y) - 510) * fit)
  tab.point_at(css("canvas"), box.width / 2 + x, box.height / 2 + y)
}

// These two click a tool's button first, if they're given its label.
pub fn tap(tab: BrowserTab, at: Vec2, using: Str? = none) { press_along(tab, [at], using) }

pub fn drag(tab: BrowserTab, through: [(Int, Int)], using: Str? = none) {
  press_along(tab, curve.points(through), using)
}

fn press_along(tab: BrowserTab, trail: [Vec2], tool: Str?) {
  if tool is some(label) { tab.click(label) }
  point(tab, trail[0])
  tab.pointer_down()
  for at in trail[1..] { point(tab, at) }
  tab.pointer_up()
}

// Taps the toe, and from half a second later rubs the shin for five.
pub fn rub_it_better(tab: BrowserTab) {
  tap(tab, toe)
  wait(500ms)
  point(tab, shin)
  tab.pointer_down()
  wait(5s)
  tab.pointer_up()
}

pub const forget = "Forget the lessons too, for the next learner"

pub fn reset(tab: BrowserTab, forgets_lessons: Bool = false) {
  tab.click("Reset")
  if forgets_lessons { tab.click(forget) }
  tab.click("Start over")
}

// ## Reading the words

pub fn lanes(tab: BrowserTab) -> List<Text> { tab.texts(css(".lanes li")) }

// The numbers of the lessons that have been met.
pub fn met(tab: BrowserTab) -> List<Text> { tab.texts(css(".met")) }

pub fn readout(tab: BrowserTab) -> Text { tab.texts(css(".readout")).join("") }

pub fn read_at(tab: BrowserTab, at: Vec2) -> Text {
  point(tab, at)
  readout(tab)
}

pub fn has_panel(tab: BrowserTab) -> Bool { tab.count(css(".watch")) == 1 }

pub fn verdict(tab: BrowserTab) -> Text { tab.texts(css(".verdict")).first() else "closed" }

pub fn messages(tab: BrowserTab) -> List<Text> {
  tab.texts(css(".toast")).map(toast => toast.replace(" ×", ""))
}

pub fn is_on(tab: BrowserTab, button: Str) -> Bool {
  tab.attribute(button, "aria-pressed") == "true"
}

// ## Reading the picture

// A window opens at half the size of the world, and these suit only that size.
const scale = 0.5

// Draws the frames that `color_at` will read, which takes 34 ms of the page's time.
pub fn look(tab: BrowserTab) {
  tab.set_gpu_drawing(true)
  wait(34ms)
}

pub fn pass_time(tab: BrowserTab, time: Duration) {
  tab.set_gpu_drawing(false)
  wait(time)
}

// This asks for the middle of a pixel, since its very edge can be rounded into the one before.
pub fn color_at(tab: BrowserTab, x: F64, y: F64) -> TestColor {
  tab.color_at(css("canvas"), (x * scale).floor() + 0.5, (y * scale).floor() + 0.5)
}

pub fn brightness(color: TestColor) -> Int { color.r + color.g + color.b }

// The brightest pixel on a line, for things that are thin or are moving.
pub fn brightest(tab: BrowserTab, from: (F64, F64), to: (F64, F64)) -> TestColor {
  (across, down) = (to.0 - from.0, to.1 - from.1)
  steps = (max(across.abs(), down.abs()) * scale).to_int_clamped(1, 100)
  colors = List.filled_by(steps + 1, k => {
    part = F64(k) / F64(steps)
    color_at(tab, from.0 + across * part, from.1 + down * part)
  })

  colors.max_by(brightness) else panic("there are at least two")
}

// ## What the browser keeps

// Learners' work is already under this key, so the tests don't take it from keeping.stet.
const storage_key = "race-from-the-toe"

pub fn kept_text(tab: BrowserTab) -> Text { tab.stored(:local, storage_key) else "" }

pub fn set_kept_text(tab: BrowserTab, text: Str?) { tab.store(:local, storage_key, text) }

pub fn kept_fibers(tab: BrowserTab) -> Int? {
  work.parse(kept_text(tab), Work.of(World()).plan)?.plan.fibers.size
}
