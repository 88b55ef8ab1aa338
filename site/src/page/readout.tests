// Where the readout lies.
import shading { vec2 }
import test_tabs { BrowserTab, css }
import ../playing
import ../work { Work }
import ../world { World }
import ./looking { drag, open_dry, readout, reload, resize, set_kept_text }

with test_tabs

// The readout is all in the window, and is near the pointer but not over it.
fn is_well_placed(tab: BrowserTab, size: (Int, Int), pointer: (F64, F64)) -> Bool {
  box = tab.bounding_box(css(".readout"))
  (right, bottom) = (box.x + box.width, box.y + box.height)
  gap = max(max(box.x - pointer.0, pointer.0 - right), max(box.y - pointer.1, pointer.1 - bottom))
  0 <= box.x and right <= F64(size.0) and 0 <= box.y and bottom <= F64(size.1) and 16 < gap < 40
}

test "the readout all shows at the toe on a phone, along the top, and at the front foot" {
  set_time_limit(5m)
  tab = open_dry()
  drag(tab, [(1300, 20), (1500, 20)], using: "Fiber")
  tab.click("Insulate")
  for (size, x, y, words) in [
    ((390, 800), 200, 768, "3.08 s from end to end"),
    ((1376, 816), 1400, 20, "0.83 s from end to end"),
    ((1376, 816), 1646, 944, "0.67 s from end to end"),
  ] {
    at = resize(tab, size.0, size.1).to_window(vec2(F32(x), F32(y)))
    tab.point_at(css("canvas"), F64(at.x), F64(at.y))
    expect readout(tab) == words and is_well_placed(tab, size, (F64(at.x), F64(at.y)))
  }
}

// Fibers cross the whole picture, so that there's a readout wherever the pointer is.
fn open_ruled() -> BrowserTab {
  var world = World()
  for y in 10..1020 by 25 { playing.drag(edit world, :fiber, [(0, y), (1720, y)]) }
  tab = open_dry()
  set_kept_text(tab, Work.of(world).text())
  reload(tab)
  tab
}

test "the readout is in the window and by the pointer, at each edge and corner, at any zoom" {
  set_time_limit(5m)
  tab = open_ruled()
  canvas = css("canvas")
  tab.click("Strip")
  for (width, height) in [(320, 320), (390, 800), (667, 375), (1376, 816)] {
    camera = resize(tab, width, height)
    (near, far) = (camera.to_window(vec2(6, 6)), camera.to_window(vec2(1714, 1014)))
    for turn in [100.0, -100.0] {
      tab.point_at(canvas, F64(width / 2), F64(height / 2))
      for _ in 0..8 { tab.scroll_by(canvas, 0, turn) }

      // A brush that's down can pass under the toolbar and the guide.
      tab.pointer_down()
      for x in [F64(near.x), F64(width / 2), F64(far.x)] {
        for y in [F64(near.y), F64(height / 2), F64(far.y)] {
          tab.point_at(canvas, x, y)
          expect (width, x, y, is_well_placed(tab, (width, height), (x, y))) == (width, x, y, true)
        }
      }

      tab.pointer_up()
    }
  }
}

test "the readout stays by the pointer when zooming out slides the picture under it" {
  set_time_limit(5m)
  tab = open_ruled()
  canvas = css("canvas")
  tab.finger_down(canvas, 740, 60)
  tab.finger_down(canvas, 780, 60, finger: 2)
  tab.finger_move(canvas, 850, 60, finger: 2)
  for finger in [1, 2] { tab.finger_up(finger: finger) }

  // The wheel is turned in the middle of the canvas.
  tab.point_at(canvas, 430, 255)
  for _ in 0..8 {
    tab.scroll_by(canvas, 0, 100)
    expect is_well_placed(tab, (860, 510), (430, 255))
  }
}
