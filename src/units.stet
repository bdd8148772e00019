// Lengths are exact. A hundredth of an inch is 0.254 mm, so three places hold every nominal
// dimension and half of it, and only printing ever rounds.

pub type Millimeters = Decimal(3)
pub type Inches = Decimal(2)
pub type Percent = Decimal(2)

pub const hundred_percent: Percent = 100

// Markings have room for two digits before the point.
pub type MarkedInches = Inches where 0 < it < 100

pub fn millimeters(inches: MarkedInches) -> Millimeters {
  claim result * 10 == Millimeters.units(inches.units * 10) * 254

  Millimeters.units(inches.units * 254)
}

pub fn half(length: Millimeters) -> Millimeters {
  require length.units % 2 == 0
  claim result * 2 == length

  Millimeters.units(length.units / 2)
}

// Prints to a tenth of a millimeter, as in 678.6.
pub fn to_tenths(length: Millimeters) -> Text {
  rounded = Tenths.from_decimal(length, :half_up) else panic("fewer places always fit")
  rounded.text()
}

type Tenths = Decimal(1)

// Prints all the places that matter, as in 19 or 8.5.
pub fn exact<D: Decimal>(number: D) -> Text { number.text().without_trailing_zeros() }

expect millimeters(19) == 482.6
expect to_tenths(266.75) == "266.8"
expect to_tenths(266.65) == "266.7"
expect to_tenths(-22.65) == "-22.7"
expect to_tenths(-0.04) == "0.0"
expect exact(Inches(20)) == "20"
expect exact(Inches.units(850)) == "8.5"
