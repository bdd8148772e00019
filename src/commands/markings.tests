// Markings that are refused, on the command line and in the catalog.
import server/scenarios { run_command }
import /src/main { refused, with_studio }
import /src/marking { Problem }
import ./studios { Studio, coupe_studio, for_coupe, stock }

test "decode prints nothing if a marking can't be read" with scenarios {
  with_studio(coupe_studio, () => {
    expect run_command("decode 245/40R19 245/0R19")
      == refused(`"245/0R19": the sidewall has to be a whole percentage, from 1 to 999`)
    expect run_command("decode 245/40R19 98Y") == refused(`"98Y": ` + Problem.unrecognized.message)
    expect run_command("decode 8.5Jx19") == refused(`"8.5Jx19": ` + Problem.bad_offset.message)
    expect run_command("decode").exit_code == 2
  })
}

test "compare and suggest name the marking that they can't read" with scenarios {
  with_studio(coupe_studio, () => {
    command = each("suggest", "compare {stock}")
    expect run_command("{command} 185R14 '6Jx14 ET35' {for_coupe}")
      == refused(`"185R14": ` + Problem.no_height.message)
    expect run_command("{command} 245/40R19 '8.5x19 ET35' {for_coupe}")
      == refused(`"8.5x19 ET35": ` + Problem.wider_than_diameter.message)
    expect run_command("{command} '8.5Jx19 ET35' 245/40R19 {for_coupe}")
      == refused(`"8.5Jx19 ET35": ` + Problem.not_a_tire.message)
  })
}

// Runs decode on a marking, and suggest on a studio whose catalog has it in `place`.
fn expect_both_refuse(text: Str, problem: Problem, studio: Studio, place: Str) {
  with_studio(studio, () => {
    message = "\"{text}\": {problem.message}"
    expect run_command("decode '{text}'") == refused(message)
    expect run_command("suggest {stock} {for_coupe}") == refused("{place}: {message}")
  })
}

test "a tire marking that's probably in another notation is refused, and not guessed at"
    with scenarios {
  (size, problem) = each(
    ("245/640R18", Problem.unclear_sidewall),  // A racing size gives the height in millimeters.
    ("245/680R20", Problem.unclear_sidewall),
    ("31/10R15", Problem.bad_width),          // This is in inches.
    ("24/64-18", Problem.bad_width),          // This is in centimeters.
    ("17x9 -12", Problem.unclear_dash),       // This is a wheel whose offset has no ET.
    ("12x16.5-10", Problem.wider_than_tall),  // These end in a ply rating, and not in a rim.
    ("7.50x16-6", Problem.wider_than_tall),
    ("9.00x20-8", Problem.wider_than_tall),
    ("12.4x28-8", Problem.wider_than_tall),
  )

  text = "{size}{each("", " 98Y")}"
  earlier = coupe_studio.tires.first_items(each(0, 5))
  studio = Studio { ..coupe_studio, tires: earlier + ["Odd,{text}"] }
  expect_both_refuse(text, problem, studio, "tires.csv: line {earlier.size + 2}")
}

expect Problem.unclear_dash.message.contains("offset with ET")

test "a wheel code with its numbers the wrong way round is refused, wherever its letter is"
    with scenarios {
  code = each("8.5x19J ET35", "9x20J ET42", "19Jx8.5 ET35", "20Jx9 ET42")
  studio = Studio { ..coupe_studio, wheels: ["Odd,{code}"] }
  expect_both_refuse(code, :wider_than_diameter, studio, "wheels.csv: line 2")
}
