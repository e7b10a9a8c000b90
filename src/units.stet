// The physics uses whole numbers, so that the same keys give the same lap on every machine.

pub type Length = Int  // micrometers
pub type Speed = Int   // micrometers a second

pub const meter = 1_000_000
pub const centimeter = 10_000

// Ratios, such as a slope or a sine, are counted in millionths.
pub const one = 1_000_000
