// A dot for each ending, and the bright head of each pulse, whose tail is its fiber's afterglow.
import shading { white }
import ../nerves { Nerves }
import ./lights { Glow, spot }
import ./palette { color_of }

pub fn add_glows(edit glows: List<Glow>, nerves: Nerves) {
  for link in nerves.network.links {
    route = nerves.route(link)
    color = color_of(route.kind)
    if link.source is :skin { glows.push(spot(route.path[0], 3, color * 1.2)) }
    for pulse in link.fiber.pulses {
      at = route.place_at(pulse.position)
      glows.push(spot(at, 8, color * 0.7))
      glows.push(spot(at, 2.8, color.mix(white, 0.15) * 9))
    }
  }
}
