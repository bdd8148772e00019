expect parse("245/40R19 98Y") == Tire {
  marking: "245/40R19 98Y",
  kind: :general,
  size: TireSize { width: 245, height: 678.6, rim: 19 },
  ratings: Ratings { load: "98", speed: "Y" },
}

expect parse("225/70R19.5").size == TireSize { width: 225, height: 810.3, rim: 19.5 }

test "other spellings have the same size" {
  text = each("P245/40R19", "245/40 zr 19", "LT245/40-19", "245/40RF19 98Y XL", "245/40R19C M+S")
  expect parse(text).size == parse("245/40R19").size
}

test "only the letters before a size say what a tire is made for, however they're written" {
  // The last T is a speed symbol.
  rest = "{each("", " ")}{each("235/80R16", "31x10.50R15LT")}{each("", " 99T")}"
  expect parse("{each("ST", " st")}{rest}").kind == :trailer
  expect parse("{each("T", " t")}{rest}").kind == :temporary_spare
}

expect parse("{each("", "P", "LT", "lt ", "HL")}235/80R16 99T").kind == :general

// No other place or spacing hides the letters of a trailer tire or a spare.
expect parse(
  each("LTST235/80R16", "PT235/80R16", "S T235/80R16", "235/80R16ST", "235/80R16 99T ST")
) fails _

test "ratings are kept as they're marked" {
  expect parse("245/40ZR19").ratings is none
  expect parse("245/40ZR19 {each("(98Y)", "98(Y)", "98 (y) XL")}").ratings
    == Ratings { load: "98", speed: "(Y)" }
  expect parse("LT245/75R16 120/116S").ratings
    == Ratings { load: "120", dual_load: "116", speed: "S" }
  expect parse("280/85R24 115A8").ratings == Ratings { load: "115", speed: "A8" }
}

expect parse(
  each("", "245", "245/40", "245/40R", "245/R19", "245/40Q19", "-245/40R19")
) fails Problem.not_a_tire

expect parse(
  each("0/40R19", "24.5/40R19", "1000/40R19", "99999999999999999999/40R19")
) fails Problem.bad_width

expect parse(each("59/100-14", "31/10R15", "31/10.50R15", "24/64-18")) fails Problem.bad_width
expect parse("60/100-14").size == TireSize { width: 60, height: 475.6, rim: 14 }
expect parse("95/80R16").size == TireSize { width: 95, height: 558.4, rim: 16 }

expect parse(each("245/0R19", "245/40.5R19", "245/1000R19")) fails Problem.bad_sidewall
expect parse(each("245/640R18", "305/680-18", "245/509R20")) fails Problem.unclear_sidewall
expect parse("245/508R20").size.sidewall() == 1244.6
expect parse("165/100R14").size.sidewall() == 165
expect parse(each("245/40R0", "220/55R390", "245/40R1998Y")) fails Problem.bad_inches

expect parse(
  "245/40R19 {each("98", "Y", "98YY", "(98Y", "98Y)", "98/Y", "()", "98 XL", "98Y 91V")}"
) fails Problem.bad_ratings

type ThreeDigits = Int where 1 <= it <= 999

test "a metric marking has the textbook height, unless it's too narrow or could be a racing size" (
  width: ThreeDigits,
  percent: SidewallPercent,
  rim: MarkedInches,
) {
  text = "{width}/{percent}R{rim}"
  if width < 60 {
    expect parse(text) fails Problem.bad_width
    return
  }

  if percent * 1000 > rim.units * 254 {
    expect parse(text) fails Problem.unclear_sidewall
    return
  }

  size = parse(text).size
  expect size.width == Millimeters(width) and size.rim == rim
  expect (F64(size.height) - (F64(rim) * 25.4 + 2.0 * F64(width * percent) / 100.0)).abs() < 1e-6
}

test "an inch size gives the height, the width and the rim" {
  tire = parse(each("31x10.50R15LT 109Q", "LT31X10.5-15 109q", "31 × 10.50 R 15 109Q"))
  expect tire.size == TireSize { width: 266.7, height: 787.4, rim: 15 }
  expect tire.size.sidewall() == 203.2
  expect tire.ratings == Ratings { load: "109", speed: "Q" }
}

expect parse("37x12.50R16.5").size.rim == 16.5
expect parse(each("15x10.50R15", "10.50x31R15")) fails Problem.no_sidewall
expect parse(each("12x16.5-10", "7.50x16-6", "12x12.01R6")) fails Problem.wider_than_tall
expect parse("12x12-6").size == TireSize { width: 304.8, height: 304.8, rim: 6 }
expect parse(each("7.50R16", "6.00-16", "185R14C")) fails Problem.no_height
expect parse(each("31x10.50", "31xR15", "8.5Jx19 ET35")) fails Problem.not_a_tire
expect parse(each("100x10.50R15", "31x0R15", "31x10.505R15")) fails Problem.bad_inches

// No standard has it, but a studio's table may.
expect parse("245/40R19 98X").ratings == Ratings { load: "98", speed: "X" }

test "any inch size reads back from its marking, unless it has no sidewall or is too wide" (
  height: MarkedInches,
  width: MarkedInches,
  rim: MarkedInches,
) {
  text = "{height}x{width}R{rim}"
  if height <= rim {
    expect parse(text) fails Problem.no_sidewall
  } else if width > height {
    expect parse(text) fails Problem.wider_than_tall
  } else {
    size = parse(text).size
    expect size.height.units == height.units * 254 and size.width.units == width.units * 254
    expect size.rim == rim
  }
}

test "any load index and speed letter read back from a marking" (
  load: u8,
  dual_load: u8?,
  letter: Letter,
) {
  speed = "{Char(letter)}"
  second = dual_load.map(index => "{index}")
  loads = if second is some(index) { "{load}/{index}" } else { "{load}" }
  tire = parse("{each("245/40R19", "31x10.50R15LT")} {loads}{speed}{each("", " XL", " M+S")}")
  expect tire.ratings == Ratings { load: "{load}", dual_load: second, speed }
}

type Letter = u8 where 'A' <= it <= 'Z'

// A racing size looks metric, but its second number is the overall height in millimeters.
test "no racing size is taken for a metric one" (
  width: ThreeDigits,
  rim: RacingRim,
  sidewall: RacingSidewall,
) {
  height = (rim * 254).ceil_div(10) + 2 * sidewall
  text = "{width}/{height}{each("R", "ZR", "-")}{rim}"
  if width < 60 {
    expect parse(text) fails Problem.bad_width
  } else if height <= 999 {
    expect parse(text) fails Problem.unclear_sidewall
  } else {
    expect parse(text) fails Problem.bad_sidewall
  }
}

// In inches and millimeters. Together they reach the 999 mm that three digits can spell.
type RacingRim = Int where 1 <= it <= 24
type RacingSidewall = Int where 1 <= it <= 200

// One tire is written as its height and width in inches, and as its width and height in
// centimeters. Either looks like a width in millimeters and a percentage.
test "no size in inches or centimeters is taken for a metric one" (
  rim: RacingRim,
  width: RoadInches,
  sidewall: RoadInches,
) {
  height = rim + 2 * sidewall
  numbers = each("{height}/{width}", "{width * 254 / 100}/{height * 254 / 100}")
  expect parse("{each("", "LT")}{numbers}{each("R", "ZR", "-")}{rim}") fails _
}

// With the rim, that reaches a tire 58 inches tall.
type RoadInches = Int where 1 <= it <= 17

// Sellers write the width, the rim's diameter and the ply rating, which gives no height.
test "no size with a ply rating is taken for one with a height" (
  width: MarkedInches,
  rim: MarkedInches,
  plies: Plies,
) {
  // One that's at least as wide as its rim can't be told from a size such as 18x9.50-8.
  if width < rim {
    expect parse("{width}x{rim}{each("-", " - ")}{plies}{each("", " 120N")}") fails _
  }
}

type Plies = Int where 2 <= it <= 40

test "no wheel is taken for a tire, however its offset is written" (
  rim: MarkedInches,
  width: MarkedInches,
  offset: i8,
) {
  signed = if offset < 0 { "{offset}" } else { "{each("", "+")}{offset}" }
  text = "{rim}{each("x", " X ")}{width}{each(" ", "\t", " ET", "J ")}{signed}"
  expect parse(text) fails _
}

// The advice is the same where the offset couldn't be a rim's diameter.
expect parse(
  each("17x9 -12", "17 × 9  -12", "17x9 -20", "17x9 -0", "17x9 -12mm", "LT31x10.50 -15 109Q")
) fails Problem.unclear_dash

test "any other spacing of a dash leaves a tire as it is, and a metric size may have any" {
  expect parse("31x10.50{each("-", " - ", "- ")}15 109Q").size == parse("31x10.50R15").size
  expect parse("245/40{each("-", " - ", "- ", " -")}19").size == parse("245/40R19").size
}
