// The words that lie over the picture.
import shading { Vec2 }
import widgets/floating
import ./draw/scarf
import ./nerves { Nerves }
import ./rules/junction { window }
import ./rules/network { Sense }
import ./session
import ./ticks { ticks_per_second }
import ./tools

pub fn in_seconds(ticks: Int, places: Size = 1) -> Text {
  "{(F64(ticks) / F64(ticks_per_second)).to_fixed(places)} s"
}

// Each lane of the record has its name. While it has a mark, it also has how long the latest touch
// to be felt there took to begin arriving.
pub view LaneLabels() {
  <ul
    class="lanes"
    aria-label="What reached the brain"
    style.font-size="{(17 / session.camera.pixel()).clamp(8, 20)}px"
  >
    for sense in Sense.all {
      at = session.camera.to_window(scarf.label_place(sense))
      <li class="sense-{sense.name}" style.left="max(7em, {at.x}px)" style.top="{at.y}px">
        <b>{sense.label}</b>
        if session.world.record.latest_delay(sense) is some(ticks) { " {in_seconds(ticks)}" }
      </li>
    }
  </ul>
}

// The readout keeps this many pixels from the pointer, so that a finger doesn't hide it.
const finger_room = 28

// Says what's under the pointer.
pub view Readout() {
  world = session.world
  at = world.hand.at else return
  words = describe(world.nerves, at) else return
  in_window = session.camera.to_window(at)

  if world.rubbing() is none {
    <floating.Panel
      id="readout"
      popup_class="readout"
      anchor={:point(F64(in_window.x), F64(in_window.y))}
      placement={floating.Placement { side: :top, align: :center, gap: finger_room }}
    >
      {words}
    </floating.Panel>
  }
}

fn describe(nerves: Nerves, at: Vec2) -> Text? {
  if tools.junction_at(nerves, at) is some(j) {
    needed = nerves.network.junctions[j].threshold.with_noun("pulse", "pulses")
    return "Fires on {needed} in {in_seconds(window, places: 2)}"
  }

  link = nerves.network.links[try tools.link_at(nerves, at)]
  "{in_seconds(link.fiber.travel_ticks(), places: 2)} from end to end"
}
