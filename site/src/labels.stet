// The words that lie over the picture.
import ./draw/scarf
import ./nerves { ticks_per_second }
import ./rules/network { Sense }
import ./session

pub fn in_seconds(ticks: Int) -> Text { "{(F64(ticks) / F64(ticks_per_second)).to_fixed(1)} s" }

// Each lane of the record has its name, and how long its latest pulse took from the skin.
pub view LaneLabels() {
  <ul
    class="lanes"
    aria-label="What reached the brain"
    style.font-size="{17 / session.camera.pixel()}px"
  >
    for sense in Sense.all {
      at = session.camera.to_window(scarf.label_place(sense))
      <li class="sense-{sense.name}" style.left="{at.x}px" style.top="{at.y}px">
        <b>{sense.label}</b>
        if session.world.record.latest_delay(sense) is some(ticks) { " {in_seconds(ticks)}" }
      </li>
    }
  </ul>
}
