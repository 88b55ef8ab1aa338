// The record, which streams out behind the head like a scarf. It has a lane for each sense, and a
// stripe for each pulse, which drifts to the left as it ages.
import shading { Quad, Rgb, Rgba, Vec2, Vec4, abs, floor, fract, mix, rgb, sin, smoothstep }
import shading { vec2, vec4 }
import ../record { Record, record_ticks }
import ../rules/network { Sense }
import ../ticks { ticks_per_second }
import ./palette { color_of_sense }

// Where the scarf leaves the head, and how far it drifts in a tick.
const knot = vec2(956, 128)
const drift: F32 = 0.45
const lane_height: F32 = 36

const row_ticks = 5
const row_count = record_ticks / row_ticks

// How many pulses of each sense reached the brain in each few ticks, with the newest first.
pub fn rows(record: Record, now: Int) -> List<Vec4> {
  var counts = List.filled(row_count + 1, Vec4.zero())
  for mark in record.marks {
    counts[now / row_ticks - mark.tick / row_ticks] += one_of(mark.sense)
  }

  counts
}

table one_of(sense: Sense) -> Vec4 {
  :touch  => vec4(1, 0, 0, 0)
  :ache   => vec4(0, 1, 0, 0)
  :chord  => vec4(0, 0, 1, 0)
  :stroke => vec4(0, 0, 0, 1)
}

// A shader has only the lane's number.
table color_of_lane(lane: Int) -> Rgb {
  0    => color_of_sense(:touch)
  1    => color_of_sense(:ache)
  2    => color_of_sense(:chord)
  else => color_of_sense(:stroke)
}

// `seconds` sets how the scarf waves, and `lag` is how many ticks old the newest row is.
pub data Scarf { seconds: F32, lag: F32 }

pub fn Scarf.new(now: Int) -> Scarf {
  Scarf { seconds: F32(now) / ticks_per_second, lag: F32(now % row_ticks) }
}

// How many pulses reached a lane's area of the brain, about `age` ticks ago.
pub fn Scarf.count(self, rows: [Vec4], lane: Int, age: F32) -> F32 {
  place = max((age - @lag) / row_ticks + 0.5, 0)
  row = place.to_int_clamped(0, row_count - 1)
  mix(rows[row].component(lane), rows[row + 1].component(lane), smoothstep(0.2, 0.8, fract(place)))
}

// The end of a lane, where its label goes.
pub fn label_place(sense: Sense) -> Vec2 {
  vec2(knot.x - drift * record_ticks, knot.y + (F32(Int(sense)) - 1.5) * lane_height)
}

pub fn quad() -> Quad {
  half_length = drift * record_ticks / 2
  Quad { center: knot - vec2(half_length, 0), across: vec2(half_length, 0), down: vec2(0, 110) }
}

pub fn Scarf.color_at(self, rows: [Vec4], at: Vec2, pixel: F32) -> Rgba? {
  behind = knot.x - at.x
  age = behind / drift

  // It widens from the knot, and lies still at its far end to keep its lanes beside their labels.
  freedom = smoothstep(0, 200, behind) * smoothstep(820, 520, behind)
  phase = behind / 105 - @seconds * 0.9
  middle = knot.y + (sin(phase) * 13 + sin(phase * 0.53 + 2) * 9) * freedom
  height = lane_height * mix(0.3, 1, smoothstep(-30, 190, behind))
  across = (at.y - middle) / height + 2
  if across < 0 or across >= 4 { return none }

  lane = floor(across).to_int_clamped(0, 3)
  from_hem = (0.46 - abs(fract(across) - 0.5)) * height

  // A faint thread crosses the cloth for each second.
  from_second = abs(fract(age / ticks_per_second + 0.5) - 0.5) * ticks_per_second * drift
  cloth = color_of_lane(lane) * (0.002 + 0.05 * smoothstep(2.5 * pixel, 0, from_hem))
    + rgb(0.001, 0.002, 0.009) * (1 + 6 * smoothstep(pixel, 0, from_second))
  sheen = 1 + sin(phase + 1.2) * 0.35 * freedom
  light = @stripes(rows, lane, age) * (0.8 + 0.9 * smoothstep(160, 0, behind))
  fade = smoothstep(0, 14, behind) * smoothstep(record_ticks, record_ticks - 200, age)
  ((cloth + light) * sheen).with_alpha(smoothstep(0, 1.2 * pixel, from_hem) * fade)
}

// A stripe is bright in its own lane, and runs faintly across the others.
fn Scarf.stripes(self, rows: [Vec4], own_lane: Int, age: F32) -> Rgb {
  var light = rgb(0, 0, 0)
  for lane in 0..4 {
    pulses = @count(rows, lane, age)
    strength: F32 = if lane == own_lane { 1 } else { 0.03 }
    light += color_of_lane(lane) * (strength * pulses * 0.36)
  }

  light
}
