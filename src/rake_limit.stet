// The value of --rake, which is how far a set may change the rake either way.
import ./units { Millimeters }

pub data RakeLimit { length: Millimeters } where length >= 0

pub RakeLimit is Shown, FromText {
  misfit = "must be a number of millimeters that isn't negative"

  fn text(self) -> Text { units.exact(@length) }

  // A rake is a whole number of micrometers, so digits past the third place never decide anything.
  // A negative number keeps them, or -0.0001 would pass for 0.
  fn read(text: Str) -> RakeLimit? {
    (whole, fraction) = text.cut('.')
    number = if fraction is some(places)
        and places.bytes.all(byte => byte.is_digit())
        and not whole.starts_with("-") {
      "{whole}.{places.first_bytes(3)}"
    } else {
      Text(text)
    }

    length = try Millimeters.read(number)
    if length >= 0 { RakeLimit { length } } else { none }
  }
}

expect RakeLimit.read(each("0", "0.0009", "-0"))?.length == 0
expect RakeLimit.read(each("1.499", "1.4999", "1.49999999999999999999999"))?.length == 1.499
expect RakeLimit.read(each("-1", "-0.0001", "1.500x", "1.500.0", "", ".", "wide")) is none
