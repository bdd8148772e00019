// What the readers of tire markings and wheel codes have in common.
import scan { Scanner }
import ./units { Inches, MarkedInches }

pub table Problem     | message: Str {
  not_a_tire          | "expected a tire marking, such as 245/40R19 98Y or 31x10.50R15"
  not_a_wheel         | "expected a wheel code, such as 8.5Jx19 ET35"
  unrecognized        | "expected a marking in quotes, such as '245/40R19 98Y', '31x10.50R15' or '8.5Jx19 ET35'"
  wider_than_diameter | "a wheel can't be wider than its diameter, so put the width first, with the flange's letter after it, as in 8.5Jx19"
  bad_offset          | "a wheel code has to end with an offset below 1000 mm, such as ET35 or ET-12"
  bad_width           | "the width has to be a whole number of millimeters, from 60 to 999, and not inches or centimeters"
  bad_sidewall        | "the sidewall has to be a whole percentage, from 1 to 999"
  unclear_sidewall    | "the second number may be a height in millimeters, but has to be the sidewall's percentage"
  unclear_dash        | "it's unclear whether this is a tire or a wheel, so write a wheel's offset with ET, as in 17x9 ET-12"
  bad_inches          | "a size in inches has to be above 0 and below 100, with at most two decimals"
  no_sidewall         | "the tire has to be taller than its rim"
  wider_than_tall     | "a tire can't be wider than it's tall, and a size that ends in a ply rating doesn't give a height"
  no_height           | "this kind of size doesn't give a height, as 31x10.50R15 and 245/40R19 do"
  bad_ratings         | "after the size, expected a load index and a speed symbol, such as 98Y"
}

pub const digits = ascii_set("0123456789")
pub const letters = ascii_set_where(c => c is 'A'..='Z')
const number_characters = ascii_set("0123456789.")

// Returns the marking in capitals, with one space between its words, and x between two numbers.
pub fn normalize(text: Str) -> Text {
  capitals = text.upper_ascii().words().list().join(" ").replace("×", "X")
  (before, some(after)) = capitals.cut('X') else return capitals
  is_number_next = after.trim_start().get(0) is some(byte) and byte.is_digit()
  if is_number_next { "{before}x{after}" } else { capitals }
}

// Returns the number that comes next, or none if there isn't one.
pub fn eat_number(edit scanner: Scanner) -> Str? {
  number = scanner.eat_word(number_characters)
  if number.is_empty() { none } else { number }
}

// Consumes the first of these that comes next, and returns whether one did.
pub fn eat_one_of(edit scanner: Scanner, tokens: [Str]) -> Bool {
  for token in tokens {
    if scanner.eat_token(token) { return true }
  }

  false
}

pub fn read_inches(number: Str) -> MarkedInches {
  inches = Inches.read(number) else fail Problem.bad_inches
  MarkedInches.of(inches) else fail Problem.bad_inches
}

expect normalize(" 245/40r19\t 98y ") == "245/40R19 98Y"
expect normalize("31{each("x", "X", "×")}10.50r15 xl") == "31x10.50R15 XL"
expect read_inches("16.50") == 16.5
expect read_inches(each("0", "100", "8.125", "1.2.3", ".")) fails Problem.bad_inches
