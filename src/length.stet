// Lengths are counted in whole centimeters, so that they add up exactly, and are written in meters.

// The C module keeps a length in 32 bits.
pub type Length = Int where 0 <= it <= 2_147_483_647
pub type OrderedLength = Length where it >= 1

type Meters = Decimal(2)

pub fn meters(centimeters: Int) -> Text { Meters.units(centimeters).text() }

expect meters(0) == "0.00" and meters(5) == "0.05" and meters(22_050) == "220.50"
