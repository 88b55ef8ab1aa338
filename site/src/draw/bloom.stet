// The halo round bright things, and the curve that fits their light onto a screen.
import graphics as g
import shading { Rgb, Vec2, black, exp, random, transparent, vec2 }

const levels = 5

// Halves the picture again and again, and then adds the blurred halves back together.
pub fn spread(edit frame: g.Frame, scene: g.Texture) -> g.Texture {
  var halves = List<g.Texture>(), last = scene
  for level in 0..levels {
    source = last
    floor: F32 = if level == 0 { 0.35 } else { 0 }
    last = frame.render_to_texture(
      max(source.width / 2, 1),
      max(source.height / 2, 1),
      transparent,
      (edit pass) => pass.fill(
        pixel => (blur(source, pixel.uv, vec2(0.9, 0.9)) - floor).max(black)
      ),
    )
    halves.push(last)
  }

  for level in reverse 1..levels - 1 {
    (wider, own) = (last, halves[level])
    last = frame.render_to_texture(
      own.width,
      own.height,
      transparent,
      (edit pass) => pass.fill(
        pixel => blur(wider, pixel.uv, vec2(0.4, 1)) + blur(own, pixel.uv, vec2(1.4, 0))
      ),
    )
  }

  last
}

// The mean of four samples in a square, one of which is `offset` pixels away. Each use turns the
// square differently, so that a halo comes out round.
fn blur(picture: g.Texture, uv: Vec2, offset: Vec2) -> Rgb {
  size = vec2(F32(picture.width), F32(picture.height))
  (a, b) = (offset / size, offset.perpendicular() / size)
  sum = picture.sample(uv + a)
    + picture.sample(uv - a)
    + picture.sample(uv + b)
    + picture.sample(uv - b)
  sum.rgb() / 4
}

// Bright light fades gently to white. A little grain hides the steps in the sky's dark colors.
pub fn develop(pixel: g.Fragment, scene: g.Texture, halo: g.Texture) -> Rgb {
  light = scene.sample(pixel.uv).rgb() + halo.sample(pixel.uv).rgb() * 0.45
  grain = 0.97 + random(pixel.row() *% 8191 +% pixel.column()) * 0.06
  (light * grain).map(amount => 1 - exp(-amount * 1.25))
}
