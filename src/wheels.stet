// Wheel codes, such as 8.5Jx19 ET35 and 19x8.5 ET35.
import scan { Scanner }
import ./marking { Problem, eat_number, eat_one_of }
import ./units { MarkedInches, Millimeters }

// How far the middle of the rim is inward of the face that's bolted to the hub. Codes have room for
// three digits.
pub type Offset = Millimeters where -1000 < it < 1000

// The width is between the flanges, where the tire's beads sit.
pub data WheelSize { width: MarkedInches, rim: MarkedInches, offset: Offset } where width <= rim

pub data Wheel { code: Text, size: WheelSize }

// The shapes of the flange and the hump don't change a wheel's nominal size.
const flanges: [Str; 6] = ["JJ", "JK", "J", "K", "B", "L"]
const humps: [Str; 7] = ["EH2+", "EH2", "FH2", "FH", "CH", "H2", "H"]

pub fn parse(text: Str) -> Wheel {
  code = marking.normalize(text)
  var scanner = scan.new(code)
  (width, rim) = read_width_and_rim(edit scanner)

  // 8.5x19 and 19Jx8.5 are probably the wrong way round.
  if width > rim { fail Problem.wider_than_diameter }
  _ = eat_one_of(edit scanner, humps)
  offset = read_offset(edit scanner)
  if scanner.skip_to_token() is not none { fail Problem.bad_offset }
  Wheel { code, size: WheelSize { width, rim, offset } }
}

// The first number is the width if the flange's letter follows it, and otherwise the diameter.
fn read_width_and_rim(edit scanner: Scanner) -> (MarkedInches, MarkedInches) {
  first_number = eat_number(edit scanner) else fail Problem.not_a_wheel
  is_width_first = eat_one_of(edit scanner, flanges)
  if not scanner.eat_token("x") { fail Problem.not_a_wheel }
  second = marking.read_inches(eat_number(edit scanner) else fail Problem.not_a_wheel)
  first = marking.read_inches(first_number)
  if is_width_first { return (first, second) }
  _ = eat_one_of(edit scanner, flanges)
  (second, first)
}

fn read_offset(edit scanner: Scanner) -> Offset {
  if not scanner.eat_token("ET") { fail Problem.bad_offset }
  is_negative = scanner.eat_token("-")
  if not is_negative { _ = scanner.eat_token("+") }
  number = eat_number(edit scanner) else fail Problem.bad_offset
  distance = Millimeters.read(number) else fail Problem.bad_offset
  offset = Offset.of(distance) else fail Problem.bad_offset
  if is_negative { -offset } else { offset }
}
