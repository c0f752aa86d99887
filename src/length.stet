// Lengths are counted in whole centimeters, so that they add up exactly, and are written in meters.

// The C module keeps a length in 32 bits.
pub type Length = Int where 0 <= it <= 2_147_483_647
pub type OrderedLength = Length where it >= 1

type Meters = Decimal(2)

pub fn meters(centimeters: Int) -> Text { Meters.units(centimeters).text() }

expect meters(0) == "0.00" and meters(5) == "0.05" and meters(22_050) == "220.50"

// Accepts 12, 12.5 and 12.50, as the stock file does.
pub fn read_meters(word: Str) -> Length? {
  (whole, fraction) = word.cut('.')
  if whole.parse_digits(10) is none { return none }
  if fraction is some(digits) and (digits.size > 2 or digits.parse_digits(10) is none) {
    return none
  }

  Length.of((try Meters.read(word)).units)
}

expect read_meters("12") == 1200 and read_meters("12.5") == 1250 and read_meters("0.05") == 5

expect ["", "-1", "+1", "1.", ".5", "1.230", "1e3", "21474836.48"].all(
  word => read_meters(word) is none
)

test "a length reads back as it's written" (length: Length) {
  expect read_meters(meters(length)) == length
}
