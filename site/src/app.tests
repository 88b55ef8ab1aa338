import test_tabs { open_tab }
import ./looking { brightest, brightness, color_at, look, open_world, pass_time, point, tap }

with test_tabs

test "a browser without WebGPU is told so" {
  expect open_tab("/").is_visible("This page needs WebGPU.")
}

test "the figure stands out from the sky, and each kind of fiber has its color" {
  set_time_limit(120s)
  tab = open_world()
  look(tab)
  (sky, top_of_arm) = (color_at(tab, 760, 320), brightest(tab, (760, 376), (760, 392)))
  expect sky.b > 10 and top_of_arm.b > sky.b + 40
  ache = brightest(tab, (770, 646), (770, 672))
  expect ache.r > ache.g + 40 and ache.r > ache.b + 20
  touch = brightest(tab, (780, 700), (780, 712))
  expect touch.b > touch.r + 30 and touch.g > 100
}

test "a tap flashes, and then its ache creeps up the leg" {
  set_time_limit(120s)
  tab = open_world()
  tap(tab, 146, 803)
  look(tab)
  expect brightness(color_at(tab, 146, 803)) > 650

  // A bare fiber carries a pulse 240 units in a second.
  pass_time(tab, 1950ms)
  look(tab)
  expect brightest(tab, (590, 714), (630, 710)).r > 245
  expect brightest(tab, (800, 640), (800, 664)).r < 200
}

test "the world is drawn again after the GPU is lost" {
  set_time_limit(120s)
  tab = open_world()
  tab.set_frame_rate(2)
  tab.set_gpu_drawing(true)
  tab.lose_gpu(missing_for: 1s)
  test_tabs.wait(3500ms)
  expect brightest(tab, (760, 376), (760, 392)).b > color_at(tab, 760, 320).b + 40
}

test "the gate is dark when it's open, and violet while touch holds it shut" {
  set_time_limit(120s)
  tab = open_world()
  look(tab)
  ring = brightest(tab, (898, 586), (906, 586))
  expect ring.r > 120 and ring.r > ring.b + 40
  expect brightness(color_at(tab, 920, 586)) < 200

  point(tab, 440, 770)
  tab.pointer_down()
  pass_time(tab, 1800ms)
  look(tab)
  iris = color_at(tab, 920, 586)
  expect iris.b > 220 and iris.b > iris.g + 20
}
