// The world's time is counted in ticks.

pub const ticks_per_second = 120
