import shading { Vec2 }
import ./figure

// Counts the times that the outline crosses a line from the point straight up.
fn is_inside(outline: [Vec2], at: Vec2) -> Bool {
  var crossings = 0
  for k in 1..outline.size {
    (a, b) = (outline[k - 1], outline[k])
    if (a.x > at.x) != (b.x > at.x) and a.mix(b, (at.x - a.x) / (b.x - a.x)).y < at.y {
      crossings += 1
    }
  }

  crossings % 2 == 1
}

test "every fiber stays inside the figure" {
  (nerves, outline) = (grow(), figure.outline())
  everywhere = nerves.network.links.flat_map(link => nerves.route(link).path)
  expect everywhere.filter(at => not is_inside(outline, at)) == []
}

test "every fiber is drawn from its source to its target, with a piece for each segment" {
  nerves = grow()
  for link in nerves.network.links {
    path = nerves.route(link).path
    expect path.size == link.fiber.insulation.size + 1
    expect (path[path.size - 1] - nerves.place_of(link.target)).length() < 3
    if link.source is :junction(j) { expect (path[0] - nerves.sites[j].at).length() < 3 }
  }
}

// The other tests tap these by name.
test "the toe, the calf, the knee and the back hand are where the figure has them" {
  expect [toe, calf, knee, numb_hand] == points([(146, 803), (520, 712), (1376, 624), (566, 460)])
}

test "the figure's junctions all rest for 10 ticks" {
  junctions = grow().network.junctions
  expect junctions.size == 10 and junctions.all(junction => junction.rest == 10)
}
