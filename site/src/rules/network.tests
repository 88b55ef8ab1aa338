import ./junction { window }

// What reaches the brain within 300 ticks, as (sense, tick, origin), when the links that `touches`
// names are each touched at the tick beside them.
fn felt(take network: Network, touches: [(Int, Int)]) -> List<(Sense, Int, Int)> {
  var arrivals = List<(Sense, Int, Int)>()
  for now in 1..=300 {
    network.tick(touches.filter(((_, tick)) => tick == now).map(((id, _)) => id))
    for link in network.links {
      if link.target is :brain(sense) and link.fiber.delivered is some(pulse) {
        arrivals.push((sense, now, pulse.origin))
      }
    }
  }

  arrivals
}

test "insulating the longer fiber brings two pulses to a junction together" {
  var network = Network()
  meeting = network.add_junction(2, window)
  short = network.add_link(:skin, :excite(meeting), 10)
  long = network.add_link(:skin, :excite(meeting), 20)
  _ = network.add_link(:junction(meeting), :brain(:chord), 2)
  expect felt(network, [(short, 1), (long, 1)]) == []

  // The long fiber now takes 60 ticks, the junction one, and the last fiber ten.
  for segment in 0..10 { network.paint(1, segment, true) }
  expect felt(network, [(short, 1), (long, 1)]) == [(:chord, 72, 1)]
}

test "a blocking pulse shuts a junction only if it comes in time" {
  var network = Network()
  gate = network.add_junction(1, window)
  ache = network.add_link(:skin, :excite(gate), 20)
  rub = network.add_link(:skin, :block(gate), 2)
  _ = network.add_link(:junction(gate), :brain(:ache), 2)
  expect felt(network, [(ache, 1), (rub, 1)]) == [(:ache, 112, 1)]
  expect felt(network, [(ache, 1), (rub, 91)]) == []
}

test "a fiber that's cut delivers the pulses that it has, takes no more, and then goes" {
  var network = Network()
  id = network.add_link(:skin, :brain(:touch), 4)
  network.tick([id])
  network.cut(0)
  network.sweep()
  expect felt(network, [(id, 5)]) == [(:touch, 20, 1)]

  for _ in 0..20 { network.tick([]) }
  network.sweep()
  expect network.links.is_empty() and network.launched == 1 and network.arrived == 1
}

test "a loop keeps one touch going round" {
  var network = Network()
  echo = network.add_junction(1, window)
  id = network.add_link(:skin, :excite(echo), 1)
  _ = network.add_link(:junction(echo), :excite(echo), 20)
  _ = network.add_link(:junction(echo), :brain(:touch), 1)
  expect felt(network, [(id, 1)]) == [(:touch, 12, 1), (:touch, 113, 1), (:touch, 214, 1)]
}

test "a junction passes on the origin of the latest pulse to excite it, and never a blocker's" {
  var network = Network()
  meeting = network.add_junction(2, window)
  slow = network.add_link(:skin, :excite(meeting), 4)
  quick = network.add_link(:skin, :excite(meeting), 1)
  blocker = network.add_link(:skin, :block(meeting), 1)
  _ = network.add_link(:junction(meeting), :brain(:chord), 1)
  expect felt(network, [(slow, 1), (quick, 10)]) == [(:chord, 27, 1)]
  expect felt(network, [(slow, 1), (quick, 20)]) == [(:chord, 31, 20)]

  // The last pulse to arrive is a block, and the junction fires when the first two wear off.
  blocks = [(blocker, 1), (blocker, 2), (blocker, 20)]
  expect felt(network, blocks[..] + [(quick, 10), (quick, 11), (quick, 12)]) == [(:chord, 43, 12)]
}

// Each has one pulse, which takes 20 ticks on the first and last, and 10 on the second.
fn three_busy_links() -> Network {
  var network = Network()
  for segments in [4, 2, 4] { _ = network.add_link(:skin, :brain(:touch), segments) }
  network.tick([0, 1, 2])
  network
}

test "going back mends a cut link under its pulse, and brings back empty one that has gone" {
  earlier = three_busy_links()
  var network = copy earlier
  for link in [0, 1] { network.cut(link) }
  for _ in 0..10 { network.tick([]) }
  network.sweep()
  expect network.links.map(link => link.id) == [0, 2]

  network.rewire_as(earlier)
  expect network.links.map(link => (link.id, link.is_cut)) == [(0, false), (1, false), (2, false)]
  expect felt(network, [(0, 2), (1, 2)])
    == [(:touch, 10, 1), (:touch, 10, 1), (:touch, 12, 13), (:touch, 22, 13)]
}

test "going back takes a newer link away, but only once its pulse is home" {
  earlier = Network()
  var network = three_busy_links()
  for _ in 0..10 { network.tick([]) }
  network.rewire_as(earlier)
  expect network.links.map(link => (link.id, link.is_cut)) == [(0, true), (2, true)]
  expect felt(network, [(0, 2)]) == [(:touch, 10, 1), (:touch, 10, 1)]
}

test "going back leaves cut the links that were already, whether or not they've gone" {
  var network = three_busy_links()
  for link in [0, 1] { network.cut(link) }
  earlier = copy network
  for _ in 0..10 { network.tick([]) }
  network.sweep()
  network.paint(0, 3, true)
  network.rewire_as(earlier)
  expect network.links.map(link => (link.id, link.is_cut)) == [(0, true), (2, false)]
  expect network.links[0].fiber.travel_ticks() == 20
}
