// Soft shapes of light, which are added to what's behind them.
import shading { Quad, Rgb, Rgba, Vec2, abs, exp, smoothstep }
import ../curve

// A stroke of light with round ends, which is a spot if both ends are the same.
pub data Glow { from: Vec2, to: Vec2, radius: F32, color: Rgb }

pub fn spot(at: Vec2, radius: F32, color: Rgb) -> Glow { Glow { from: at, to: at, radius, color } }

pub fn Glow.quad(self, pixel: F32) -> Quad {
  reach = max(@radius, pixel) * 2.5
  if @from == @to { Quad.square(@from, reach) } else { Quad.stroke(@from, @to, reach) }
}

// A glow that's finer than a pixel is spread over one, so that it doesn't flicker as it moves.
pub fn Glow.color_at(self, at: Vec2, pixel: F32) -> Rgba {
  radius = max(@radius, pixel)
  away = curve.distance_to_line(at, @from, @to) / radius
  @color.with_alpha(exp(-away * away) * smoothstep(2.5, 2, away) * @radius / radius)
}

// A thin circle, with a faint wash inside it.
pub data Ring { at: Vec2, radius: F32, color: Rgb }

pub fn Ring.quad(self, pixel: F32) -> Quad { Quad.square(@at, @radius + 3 * pixel) }

pub fn Ring.color_at(self, at: Vec2, pixel: F32) -> Rgba {
  outside = (at - @at).length() - @radius
  wash = if outside < 0 { exp(outside * 5 / @radius) * 0.1 } else { 0 }
  @color.with_alpha(smoothstep(1.6 * pixel, 0, abs(outside)) + wash)
}
