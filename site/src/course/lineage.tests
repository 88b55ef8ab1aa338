import shading { vec2 }
import ../anatomy { lay_along, toe }
import ../nerves { Nerves, Site }
import ../playing { Column, Row, Strokes, play }
import ../record
import ../rules/junction { Threshold }
import ../skin { Contact }
import ../world { World }

test "a lone touch owns all that reaches the brain, however the nerves are wired" (
  strokes: Strokes,
  x: Column,
  y: Row,
) {
  var world = World()
  play(edit world, strokes)
  var nerves = copy world.nerves
  var own = Lineage()
  places = [vec2(F32(x * 50), F32(y * 50)), toe]
  var stirred = skin.stirred(nerves, places.map(at => Contact { at, is_bump: true }))
  for _ in 0..700 {
    nerves.tick(stirred)
    own.follow(nerves.network, stirred)
    stirred.clear()
    felt = record.arrivals(nerves.network).map(mark => mark.sense)
    expect Sense.all.all(sense => own.is_felt(sense, nerves.network.now) == felt.has(sense))
    expect own.is_traveling() == (nerves.network.traveling() > 0)
  }
}

// Three like fibers lead to a junction, and one leads on to the brain. The touch stirs `mine` of
// them in tick 40, and another stirs the rest in `others_tick`.
fn is_passed_on(threshold: Threshold, mine: Size, others_tick: Int) -> Bool {
  var nerves = Nerves()
  j = nerves.add_junction(Site { at: vec2(100, 0), kind: :touch }, threshold, 10)
  for _ in 0..3 {
    lay_along(edit nerves, :skin, :excite(j), [vec2(0, 0), vec2(100, 0)], :touch)
  }

  lay_along(edit nerves, :junction(j), :brain(:touch), [vec2(100, 0), vec2(200, 0)], :touch)

  ids = [0, 1, 2]
  var own = Lineage(), is_felt = false
  for now in 1..=300 {
    stirred = if now == 40 { ids[..mine] } else { [] }
    nerves.tick(if now == others_tick { stirred + ids[mine..] } else { stirred })
    own.follow(nerves.network, stirred)
    if own.is_felt(:touch, now) { is_felt = true }
  }

  is_felt
}

test "a junction that mixes two touches passes on each whose own pulses are enough to fire it" {
  (threshold, mine) = (each(1..=3), each(0..=3))
  expect is_passed_on(threshold, mine, each(15, 35, 40, 45, 65)) == (mine >= threshold)
}
