// The night sky, and the figure, who is made of dark glass.
import gpu
import graphics as g
import shading { Rgb, Rgba, Vec2, abs, exp, noise, rgb, rgba, saturate, sin, smoothstep, sqrt }
import shading { transparent, vec2 }
import ../curve
import ../figure { world_size }

// A picture of the figure's shape, which is drawn once. Red is the distance to the outline, and is
// negative inside. Green and blue say which way the skin faces, as if the outline were blown up
// like a balloon.
pub fn bake_shape() -> g.Texture {
  outline = gpu.Buffer.of(figure.outline())
  rough = bake(215, 128, uv => measure(outline.items(), uv * world_size))

  // Measuring is slow, and the detail is only needed near the outline.
  bake(860, 510, uv => {
    guess = rough.sample(uv)
    if abs(guess.r) > 14 { guess } else { measure(outline.items(), uv * world_size) }
  })
}

fn bake(width: g.Extent, height: g.Extent, color: pure fn(Vec2) -> Rgba) -> g.Texture {
  sampler = g.Sampler { repeats: false, srgb: false, mipmaps: false }
  g.create_texture_by_drawing(width, height, transparent, sampler: sampler, draw: (edit pass) => {
    pass.fill_with_alpha(:replace, pixel => color(pixel.uv))
  })
}

fn measure(outline: [Vec2], at: Vec2) -> Rgba {
  var nearest: F32 = 1000, is_inside = false, facing = vec2(0, 0), total_weight: F32 = 0
  for k in 1..outline.size {
    (from, to) = (outline[k - 1], outline[k])
    distance = curve.distance_to_line(at, from, to)
    nearest = min(nearest, distance)

    // A ray from a point inside crosses the outline an odd number of times.
    is_level = (from.y > at.y) != (to.y > at.y)
    if is_level and ((to - from).cross(at - from) > 0) == (to.y > from.y) {
      is_inside = not is_inside
    }

    weight = 1 / (distance * distance + 6)
    facing -= (to - from).perpendicular() * weight
    total_weight += (to - from).length() * weight
  }

  facing /= total_weight
  rgba(if is_inside { -nearest } else { nearest }, facing.x, facing.y, 1)
}

// 1 inside the figure, and 0 outside it.
pub fn coverage(shape: g.Texture, at: Vec2) -> F32 {
  smoothstep(0, -3, shape.sample(at / world_size).r)
}

// `flush` is the light of whatever is being felt, which the outline takes on.
pub fn color_at(shape: g.Texture, at: Vec2, time: F32, flush: Rgb, pixel: F32) -> Rgb {
  sample = shape.sample(at / world_size)
  beyond_picture = (at - at.max(vec2(0, 0)).min(world_size)).length()
  outside = sample.r + beyond_picture
  aura = rgb(0.006, 0.011, 0.036) * exp(-max(outside, 0) / 46)
  blush = flush * (0.07 * exp(-abs(outside) / 12))
  edge = (rgb(0.1, 0.16, 0.38) + flush) * exp(-abs(outside) / max(0.9, pixel * 0.7))
  (sky(at, time) + aura).mix(glass(sample.gb(), outside), smoothstep(pixel, -pixel, outside))
    + edge
    + blush
}

fn sky(at: Vec2, time: F32) -> Rgb {
  clouds = noise(at / 420 + vec2(time * 0.02, 0)) * 0.65 + noise(at / 170 - time * 0.015) * 0.35
  nearness = exp(-(at - vec2(1000, 480)).length_squared() / 700_000)
  dusk = rgb(0.002, 0.004, 0.015).mix(rgb(0.01, 0.0035, 0.019), smoothstep(100, 1000, at.y))
  dusk * (0.35 + nearness * (0.4 + clouds * 1.3))
}

// The glass is lit coolly from the upper left and warmly from the lower right, and only where it
// turns away, so that the nerves show against a dark middle.
fn glass(facing: Vec2, outside: F32) -> Rgb {
  rim = saturate(facing.length_squared())
  cool = saturate(facing.dot(vec2(-0.45, -0.89))).powi(2)
  warm = saturate(facing.dot(vec2(0.4, 0.91))).powi(3)
  contours = smoothstep(0.7, 1, sin(sqrt(1 - rim) * 44)) * smoothstep(-2, -8, outside) * rim
  rgb(0.002, 0.004, 0.014)
    + rgb(0.005, 0.011, 0.042) * (rim + contours * 0.5)
    + rgb(0.014, 0.04, 0.11) * cool
    + rgb(0.055, 0.014, 0.07) * warm
}
