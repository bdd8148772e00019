test "a wheel code may have its width first or second" {
  code = each("8.5Jx19 ET35", "8.5 J X 19 H2 ET 35", "19x8.5 ET+35", "19×8.50jj et35", "19x8.5ET35")
  expect parse(code).size == WheelSize { width: 8.5, rim: 19, offset: 35 }
}

expect parse("15Jx15 ET-22.5").size == WheelSize { width: 15, rim: 15, offset: -22.5 }
expect parse("9.75Jx16.5 ET0").size == WheelSize { width: 9.75, rim: 16.5, offset: 0 }

expect parse(each("", "8.5J", "8.5Jx", "Jx19 ET35", "245/40R19")) fails Problem.not_a_wheel
expect parse(each("8.5x19 ET35", "15x16 ET0", "15x16J ET-22.5")) fails Problem.wider_than_diameter

expect parse(
  each("19Jx8.5 ET35", "16Jx15 ET-22.5", "15.01Bx15 H2 ET0")
) fails Problem.wider_than_diameter

expect parse(each("0Jx19 ET35", "8.5Jx190 ET35")) fails Problem.bad_inches

expect parse(
  "8.5Jx19 {each("", "35", "ET", "ET-+5", "ET1000", "ET35,5", "ET35 ET40", "ET1.0001")}"
) fails Problem.bad_offset

test "any size reads back from its code, unless it's wider than its diameter" (
  width: MarkedInches,
  rim: MarkedInches,
  offset: Offset,
) {
  code = "{each("{width}Jx{rim}", "{rim}x{width}J")} ET{offset}"
  if width <= rim {
    expect parse(code).size == WheelSize { width, rim, offset }
  } else {
    expect parse(code) fails Problem.wider_than_diameter
  }
}

// Only a letter on the first number marks that one as the width. A letter at the end is written
// with the numbers in either order.
test "an ordinary wheel is read as itself or refused, whichever number comes first" (
  one: MarkedInches,
  other: MarkedInches,
) {
  (width, rim) = (min(one, other), max(one, other))
  numbers = each("{rim}x{width}", "{width}x{rim}")
  wheel = parse("{numbers}{each("", "J", " JJ", "B", "J H2")} ET35") catch problem {
    expect problem is :wider_than_diameter and numbers != "{rim}x{width}"
    return
  }

  expect wheel.size == WheelSize { width, rim, offset: 35 }
}
