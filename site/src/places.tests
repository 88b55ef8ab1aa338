// The places that many tests use, beside those that anatomy.stet names.
import shading { vec2 }

pub const nose = vec2(1186, 196)
pub const scalp = vec2(1056, 53)
pub const gold_junction = vec2(1076, 622)
pub const red_junction = vec2(914, 586)

// A line in the empty sky. It makes a fiber of 20 segments, and a junction grows at its end.
pub fn sky_line(y: Int = 100) -> List<(Int, Int)> { [(1300, y), (1500, y)] }

// The ends of that fiber, and its middle.
pub const sky_ending = vec2(1300, 100)
pub const sky_middle = vec2(1400, 100)
pub const sky_junction = vec2(1500, 100)
