import shading { vec2 }
import test_tabs { BrowserTab, css, wait }
import ./camera { Camera }
import ./looking { drag, open_dry, point, readout, resize }

with test_tabs

// The readout is all in the window, and is near the pointer but not over it.
fn is_well_placed(tab: BrowserTab, size: (Int, Int), pointer: (F64, F64)) -> Bool {
  box = tab.bounding_box(css(".readout"))
  (right, bottom) = (box.x + box.width, box.y + box.height)
  gap = max(max(box.x - pointer.0, pointer.0 - right), max(box.y - pointer.1, pointer.1 - bottom))
  0 <= box.x and right <= F64(size.0) and 0 <= box.y and bottom <= F64(size.1) and 16 < gap < 40
}

test "the readout all shows at the toe on a phone, along the top, and at the front foot" {
  set_time_limit(5m)
  tab = open_dry()
  tab.click("Fiber")
  drag(tab, [(1300, 20), (1500, 20)])
  tab.click("Insulate")
  for (size, x, y, words) in [
    ((390, 800), 200, 768, "3.08 s from end to end"),
    ((1376, 816), 1400, 20, "0.83 s from end to end"),
    ((1376, 816), 1646, 944, "0.67 s from end to end"),
  ] {
    at = resize(tab, size.0, size.1).to_window(vec2(F32(x), F32(y)))
    tab.point_at(css("canvas"), F64(at.x), F64(at.y))
    expect readout(tab) == words and is_well_placed(tab, size, (F64(at.x), F64(at.y)))
  }
}
