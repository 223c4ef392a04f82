// Places on a tunnel's lining.

pub const max_distance = 100_000_000  // 1,000 km

pub type Length = Int where 1 <= it <= max_distance  // in centimeters
