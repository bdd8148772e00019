// Tire markings, such as 245/40R19 98Y and 31x10.50R15, and the dimensions that they stand for.
import scan { Scanner }
import ./marking { Problem, eat_number, eat_one_of }
import ./units { MarkedInches, Millimeters }

// Markings have room for three digits of each. A width under 60 is probably a number of inches or
// centimeters, as in 31/10R15 or 24/64-18.
type MarkedWidth = Int where 60 <= it <= 999
type SidewallPercent = Int where 1 <= it <= 999

// The most that a marking can spell is a height of about 22.5 m. Its last digit is even, so half of
// it is exact.
pub type Extent = Millimeters where 0 < it < 25_000, it.units % 2 == 0

// Nominal dimensions. The height is the overall diameter.
pub data TireSize { width: Extent, height: Extent, rim: MarkedInches }
  where height > units.millimeters(rim)

// `dual_load` is the second index in 120/116S, for tires that are mounted in pairs.
pub data Ratings { load: Text, dual_load: Text? = none, speed: Text }

// What a tire is made for. ST before its size marks a trailer's, and T a temporary spare.
pub table TireKind | description: Str {
  general          | "for general use"
  trailer          | "for trailers only"
  temporary_spare  | "a temporary spare"
}

pub data Tire { marking: Text, kind: TireKind, size: TireSize, ratings: Ratings? }

pub fn TireKind.may_replace(self, current: TireKind) -> Bool {
  claim result == is_made_for(current, self)

  self == :general or self == current
}

// A trailer tire or a temporary spare only replaces one of its own kind.
pub spec fn is_made_for(current: TireKind, offered: TireKind) -> Bool {
  (offered != :trailer or current == :trailer)
    and (offered != :temporary_spare or current == :temporary_spare)
}

pub fn TireSize.sidewall(self) -> Millimeters { units.half(@height - units.millimeters(@rim)) }

fn metric_size(width: MarkedWidth, percent: SidewallPercent, rim: MarkedInches) -> TireSize {
  claim result.width == Millimeters(width) and result.rim == rim
  claim result.sidewall() * 100 == result.width * percent

  sidewall = Millimeters.units(width * percent * 10)
  TireSize { width: Millimeters(width), height: units.millimeters(rim) + sidewall * 2, rim }
}

fn inch_size(height: MarkedInches, width: MarkedInches, rim: MarkedInches) -> TireSize {
  claim fails == (height <= rim or width > height)
  claim if succeeds {
    result.height == units.millimeters(height)
      and result.width == units.millimeters(width)
      and result.rim == rim
      and result.sidewall() * 2 + units.millimeters(rim) == result.height
  }

  if height <= rim { fail Problem.no_sidewall }

  // 12x16.5-10 gives a width, a rim and a ply rating.
  if width > height { fail Problem.wider_than_tall }
  TireSize { width: units.millimeters(width), height: units.millimeters(height), rim }
}

pub fn parse(text: Str) -> Tire {
  normal = marking.normalize(text)
  var scanner = scan.new(normal)
  kind = read_kind(edit scanner)
  size = read_size(edit scanner)
  ratings = read_ratings(edit scanner)
  while eat_one_of(edit scanner, ["XL", "RF", "M+S"]) {}
  if scanner.skip_to_token() is not none { fail Problem.bad_ratings }
  Tire { marking: normal, kind, size, ratings }
}

fn read_kind(edit scanner: Scanner) -> TireKind {
  if scanner.eat_token("ST") { return :trailer }
  if scanner.eat_token("T") { return :temporary_spare }
  _ = eat_one_of(edit scanner, ["P", "LT", "HL"])
  :general
}

// The letters for a tire's construction, and any after its rim, don't change its nominal size.
fn read_size(edit scanner: Scanner) -> TireSize {
  first = eat_number(edit scanner) else fail Problem.not_a_tire
  is_metric = scanner.eat_token("/")
  if not is_metric and not scanner.eat_token("x") {
    // In 7.50R16 and 185R14, the sidewall is left to custom, which varies by tens of millimeters.
    has_rim = eat_construction(edit scanner) and eat_number(edit scanner) is not none
    fail if has_rim { Problem.no_height } else { Problem.not_a_tire }
  }

  second = eat_number(edit scanner) else fail Problem.not_a_tire
  if not is_metric and is_minus_sign_next(scanner) { fail Problem.unclear_dash }
  if not eat_construction(edit scanner) { fail Problem.not_a_tire }
  rim = marking.read_inches(eat_number(edit scanner) else fail Problem.not_a_tire)
  _ = eat_one_of(edit scanner, ["LT", "C"])
  if not is_metric {
    return inch_size(marking.read_inches(first), marking.read_inches(second), rim)
  }

  width = MarkedWidth.of(first.to_int() else fail Problem.bad_width) else fail Problem.bad_width
  percent = SidewallPercent.of(second.to_int() else fail Problem.bad_sidewall)
    else fail Problem.bad_sidewall

  // In a racing size such as 245/640R18, that number is the overall height.
  if Millimeters(percent) > units.millimeters(rim) { fail Problem.unclear_sidewall }
  metric_size(width, percent, rim)
}

// A dash with a space before it and none after it may begin a wheel's offset, as in 17x9 -12.
fn is_minus_sign_next(scanner: Scanner) -> Bool {
  scanner.rest.starts_with(" -") and not scanner.rest.starts_with(" - ")
}

fn eat_construction(edit scanner: Scanner) -> Bool {
  eat_one_of(edit scanner, ["ZRF", "ZR", "RF", "R", "D", "B", "-"])
}

// Reads 98Y or 120/116S. Both (98Y) and 98(Y) have the speed symbol (Y), which is not Y.
fn read_ratings(edit scanner: Scanner) -> Ratings? {
  var is_bracketed = scanner.eat_token("(")
  load = scanner.eat_word(marking.digits)
  if load.is_empty() {
    if is_bracketed { fail Problem.bad_ratings }
    return none
  }

  var dual_load: Text? = none
  if scanner.eat_token("/") {
    second = scanner.eat_word(marking.digits)
    if second.is_empty() { fail Problem.bad_ratings }
    dual_load = second
  }

  if not is_bracketed { is_bracketed = scanner.eat_token("(") }
  letter = scanner.eat_word(marking.letters)
  if letter.size != 1 { fail Problem.bad_ratings }
  symbol = "{letter}{scanner.eat_while(marking.digits)}"  // The slowest are A1 to A8.
  if is_bracketed and not scanner.eat_token(")") { fail Problem.bad_ratings }
  Ratings { load, dual_load, speed: if is_bracketed { "({symbol})" } else { symbol } }
}
