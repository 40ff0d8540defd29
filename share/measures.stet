// Lengths. Engineers enter and read meters. The geometry counts in ticks of half a millimeter, so
// that every radius is a whole number, and no clash depends on rounding.

pub type Meters = Decimal(2)

pub const ticks_per_cm = 20

pub fn ticks(length: Meters) -> Int { length.units * ticks_per_cm }
pub fn rounded_down(length: Int) -> Meters { Meters.units(length.floor_div(ticks_per_cm)) }
pub fn rounded_up(length: Int) -> Meters { Meters.units(length.ceil_div(ticks_per_cm)) }
