import ../anatomy { knee }
import ../playing { drag, met, run, tap }
import ../world { World }

test "a chord counts only when it comes from a dead heat" {
  var world = World()
  for _ in 0..3 { drag(edit world, :tune, [(1076, 622)]) }
  world.choose(:touch)
  tap(edit world, knee)
  run(edit world, 500)
  expect world.record.latest_delay(:chord) is not none and met(world) == []

  world.start_over()
  drag(edit world, :insulate, [(1300, 625), (1200, 625)])
  drag(edit world, :insulate, [
    (1410, 666), (1484, 812), (1464, 818), (1384, 706), (1330, 670), (1290, 668),
  ])
  tap(edit world, knee)
  run(edit world, 400)
  expect met(world) == [:chord]
}
