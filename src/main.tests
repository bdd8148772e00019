// The tests in commands/ use these helpers to run the real main on a simulated machine.
import sim
import server/scenarios { CommandResult, run_command, write_file }
import ./marking { Problem }
import ./commands/model { SetsJob }
import ./commands/studios {
  Studio, car_columns, coupe_studio, for_coupe, gt_front, gt_rear, gt_studio, stock, truck,
  truck_studio,
}

// Runs a test's commands on a machine that has the studio's files in the folder s.
pub fn with_studio(contents: Studio, scene: fn()) {
  files = contents.files()
  scenarios.run(main, autostart: false, files: files.map(file => (file.0[..], file.1.bytes)), scene)
}

pub fn printed(text: Str, exit_code: u8 = 0) -> CommandResult {
  CommandResult { exit_code, stdout: "{text}\n" }
}

pub fn refused(message: Str) -> CommandResult {
  CommandResult { exit_code: 2, stderr: "stance: {message}\n" }
}

// Splits a printed row, whose cells are at least two spaces apart.
pub fn cells(line: Str) -> List<Text> {
  line.split_text("  ").filter(cell => not cell.is_blank()).map(cell => Text(cell.trim()))
}

test "a mistake in a rating table is reported with its line" with scenarios {
  with_studio(coupe_studio, () => {
    command = "decode 245/40R19 --studio s"
    write_file("s/speeds.csv", "rating,kmh\nV,240\nH,210\n")
    expect run_command(command)
      == refused(`speeds.csv: line 3: "H": ` + ratings.RowProblem.falling.message)
    write_file("s/speeds.csv", "rating, kmh\nV, 240\n v,250\n")
    expect run_command(command)
      == refused(`speeds.csv: line 3: "v": this rating is already in the table`)
    write_file("s/loads.csv", "rating,kg\n98,heavy\n")
    expect run_command(command)
      == refused("loads.csv: line 2: kg: must be a number with at most 1 decimal places")
    expect run_command("decode 245/40R19 --studio t")
      == refused("t/loads.csv: no such file or folder")
  })
}

test "decode prints nothing if a marking can't be read" with scenarios {
  with_studio(coupe_studio, () => {
    expect run_command("decode 245/40R19 245/0R19")
      == refused(`"245/0R19": the sidewall has to be a whole percentage, from 1 to 999`)
    expect run_command("decode 245/40R19 98Y") == refused(`"98Y": ` + Problem.unrecognized.message)
    expect run_command("decode 8.5Jx19") == refused(`"8.5Jx19": ` + Problem.bad_offset.message)
    expect run_command("decode").exit_code == 2
  })
}

// Changes, inserts or cuts off at one character of a valid marking.
test "a damaged marking is read or refused, and never panics" (
  position: u8,
  other: Char?,
  replaces: Bool,
) {
  whole = each("LT245/75ZR16C (120/116S) XL", "31x10.50R15LT 109Q", "8.5Jx19 H2 ET-35.5")
  at = Int(position) % whole.size
  rest = whole[if replaces { at + 1 } else { at }..]
  damaged = if other is some(character) { "{whole[..at]}{character}{rest}" } else { whole[..at] }
  _ = describe(damaged, none) catch _ { "" }
}

test "a mistake in a car's limits is reported with its line" with scenarios {
  (row, message) = each(
    ("coupe,1,1,1,1,1,1,1", `"coupe": this car is already in the table`),
    ("van,-1,1,1,1,1,1,1", "inner_mm: has to be from 0 to 25000"),
    ("van,1,1,1,1,1,2,1", "the least rim width is above the greatest"),
  )

  with_studio(Studio { ..coupe_studio, cars: coupe_studio.cars + [Text(row)] }, () => {
    expect run_command("compare {stock} {stock} {for_coupe}")
      == refused("cars.csv: line 4: {message}")
  })
}

test "a mistake in the catalog is reported with its line" with scenarios {
  with_studio(coupe_studio, () => {
    command = "suggest {stock} {for_coupe}"
    write_file("s/wheels.csv", "name,code\nA,9Jx20 ET42\nB,9Jx20\n")
    expect run_command(command)
      == refused(`wheels.csv: line 3: "9Jx20": ` + Problem.bad_offset.message)
    write_file("s/tires.csv", "name,marking\nA,7.50R16\n")
    expect run_command(command)
      == refused(`tires.csv: line 2: "7.50R16": ` + Problem.no_height.message)
  })
}

// Runs decode on a marking, and suggest on a studio whose catalog has it in `place`.
fn expect_both_refuse(text: Str, problem: Problem, studio: Studio, place: Str) {
  with_studio(studio, () => {
    message = "\"{text}\": {problem.message}"
    expect run_command("decode '{text}'") == refused(message)
    expect run_command("suggest {stock} {for_coupe}") == refused("{place}: {message}")
  })
}

test "a tire marking that's probably in another notation is refused, and not guessed at"
    with scenarios {
  (size, problem) = each(
    ("245/640R18", Problem.unclear_sidewall),  // A racing size gives the height in millimeters.
    ("245/680R20", Problem.unclear_sidewall),
    ("31/10R15", Problem.bad_width),          // This is in inches.
    ("24/64-18", Problem.bad_width),          // This is in centimeters.
    ("17x9 -12", Problem.unclear_dash),       // This is a wheel whose offset has no ET.
    ("12x16.5-10", Problem.wider_than_tall),  // These end in a ply rating, and not in a rim.
    ("7.50x16-6", Problem.wider_than_tall),
    ("9.00x20-8", Problem.wider_than_tall),
    ("12.4x28-8", Problem.wider_than_tall),
  )

  text = "{size}{each("", " 98Y")}"
  earlier = coupe_studio.tires.first_items(each(0, 5))
  studio = Studio { ..coupe_studio, tires: earlier + ["Odd,{text}"] }
  expect_both_refuse(text, problem, studio, "tires.csv: line {earlier.size + 2}")
}

expect Problem.unclear_dash.message.contains("offset with ET")

test "a wheel code with its numbers the wrong way round is refused, wherever its letter is"
    with scenarios {
  code = each("8.5x19J ET35", "9x20J ET42", "19Jx8.5 ET35", "20Jx9 ET42")
  studio = Studio { ..coupe_studio, wheels: ["Odd,{code}"] }
  expect_both_refuse(code, :wider_than_diameter, studio, "wheels.csv: line 2")
}

test "a file without its header is refused, and isn't taken for an empty one" with scenarios {
  with_studio(coupe_studio, () => {
    command = "suggest {stock} {for_coupe}"
    write_file("s/wheels.csv", "name,code\n")
    expect run_command(command)
      == printed("No alternatives for coupe, rated at least 98Y.", exit_code: 1)
    write_file("s/wheels.csv", each("", "Turbine,9Jx20 ET42\n", "A,9Jx20 ET42\nB,9Jx20 ET40\n"))
    expect run_command(command) == refused(`wheels.csv: the header has no column "name"`)
    write_file("s/tires.csv", "name,size\n")
    expect run_command(command) == refused(`tires.csv: the header has no column "marking"`)
  })
}

test "a file that isn't valid CSV is refused, and never read in part" with scenarios {
  with_studio(coupe_studio, () => {
    for (text, message) in [
      ("name,code,code\nA,9Jx20 ET42,9Jx20 ET40\n", "two columns have the same name, on line 1"),
      ("name,code\nA,9Jx20 ET42\n\"B,9Jx20 ET40\n", "a quote isn't closed, on line 3"),
      (
        "name,code\nA,9Jx20 ET42,5\n",
        "a row has a different number of cells than the header, on line 2",
      ),
    ] {
      write_file("s/wheels.csv", text)
      expect run_command("suggest {stock} {for_coupe}") == refused("wheels.csv: {message}")
    }
  })
}

test "a spreadsheet's way of saving a file doesn't change the answer" with scenarios {
  with_studio(coupe_studio, () => {
    command = "suggest {stock} {for_coupe}"
    before = run_command(command)
    expect before.exit_code == 0
    write_file("s/speeds.csv", "kmh, note, rating\n190,,t\n210,,h\n\n240,,v\n300,,y\n300,over,(y)")
    rows = coupe_studio.tires.join("\r\n")
    write_file("s/tires.csv", "\u{feff}name,marking\r\n{rows}\r\n\r\n")
    expect run_command(command) == before
  })
}

test "compare and suggest name the marking that they can't read" with scenarios {
  with_studio(coupe_studio, () => {
    command = each("suggest", "compare {stock}")
    expect run_command("{command} 185R14 '6Jx14 ET35' {for_coupe}")
      == refused(`"185R14": ` + Problem.no_height.message)
    expect run_command("{command} 245/40R19 '8.5x19 ET35' {for_coupe}")
      == refused(`"8.5x19 ET35": ` + Problem.wider_than_diameter.message)
    expect run_command("{command} '8.5Jx19 ET35' 245/40R19 {for_coupe}")
      == refused(`"8.5Jx19 ET35": ` + Problem.not_a_tire.message)
  })
}

fn run_sets(options: Str, front: Str = gt_front, rear: Str = gt_rear) -> CommandResult {
  run_command("sets {front} {rear} --studio s --front 'gt front' --rear 'gt rear' {options}")
}

test "sets ranks the catalog's matched sets" with scenarios {
  with_studio(gt_studio, () => {
    expect run_sets("") == printed("""
      2 sets for gt front and gt rear, rated at least 94Y and 96Y, with changes in millimeters
        #  axle   tire              wheel         height  inner edge  outer edge  rake  catalog names
        1  front  245/35ZR20 (95Y)  8.5Jx20 ET38  +0.9    3.0 inward  3.0 inward  -1.5  Sport D on Turbine 2
           rear   275/30R20 97Y     9.5Jx20 ET45  -2.1    3.0 inward  3.0 inward        Sport F on Turbine 4
        2  front  245/45R18 96Y     8.5Jx18 ET35  -0.9    0           0           +1.5  Touring A on Mesh 1
           rear   275/40R18 100Y    9.5Jx18 ET42  +2.1    0           0                 Touring B on Mesh 2
      """)
  })
}

test "a larger --rake finds more sets, and --top lists the best" with scenarios {
  with_studio(Studio { ..gt_studio, tires: gt_studio.tires + ["Show A,255/30R21"] }, () => {
    expect run_sets("--rake 5.25 --top 2") == printed("""
      The best 2 of 5 sets for gt front and gt rear, rated at least 94Y and 96Y, with changes in millimeters
        #  axle   tire              wheel         height  inner edge  outer edge   rake  catalog names
        1  front  245/35ZR20 (95Y)  8.5Jx20 ET38  +0.9    3.0 inward  3.0 inward   -1.5  Sport D on Turbine 2
           rear   275/30R20 97Y     9.5Jx20 ET45  -2.1    3.0 inward  3.0 inward         Sport F on Turbine 4
        2  front  255/35R20 97Y     8.5Jx20 ET38  +7.9    8.0 inward  2.0 outward  -5.0  Sport G on Turbine 2
           rear   275/30R20 97Y     9.5Jx20 ET45  -2.1    3.0 inward  3.0 inward         Sport F on Turbine 4

      Left out 1 tire whose ratings aren't marked or aren't in the tables, such as 255/30R21.
      """)
  })
}

test "with --rim, the rear keeps its step, and its diameter's unjudged tires are counted"
    with scenarios {
  studio = Studio {
    ..gt_studio,
    tires: gt_studio.tires + ["Show A,255/30R21", "Show B,255/35R19", "Sport I,285/25R21 98Y"],
    wheels: gt_studio.wheels + ["Blade 1,10Jx21 ET45"],
  }

  with_studio(studio, () => {
    expect run_sets("--rim 20", rear: "'275/30R20 97Y' '9.5Jx20 ET45'") == printed("""
      2 sets for gt front and gt rear, rated at least 94Y and 97Y, with changes in millimeters
        #  axle   tire              wheel         height  inner edge  outer edge   rake  catalog names
        1  front  245/35ZR20 (95Y)  8.5Jx20 ET38  +0.9    3.0 inward  3.0 inward   +1.0  Sport D on Turbine 2
           rear   285/25R21 98Y     10Jx21 ET45   +2.9    5.0 inward  5.0 outward        Sport I on Blade 1
        2  front  255/35R20 97Y     8.5Jx20 ET38  +7.9    8.0 inward  2.0 outward  -2.5  Sport G on Turbine 2
           rear   285/25R21 98Y     10Jx21 ET45   +2.9    5.0 inward  5.0 outward        Sport I on Blade 1

      Left out 1 tire whose ratings aren't marked or aren't in the tables, such as 255/30R21.
      """)
  })
}

test "the current sizes are a set when one axle needs a stronger tire" with scenarios {
  with_studio(Studio { ..gt_studio, tires: gt_studio.tires + ["Heavy B,275/35R19 102Y"] }, () => {
    expect run_sets("--rear-load 100 --rim 19") == printed("""
      1 set for gt front and gt rear, rated at least 94Y and 100Y, with changes in millimeters
        #  axle   tire            wheel         height  inner edge  outer edge  rake  catalog names
        1  front  245/40R19 94Y   8.5Jx19 ET35  0       0           0           0     Sport A on Mesh 3
           rear   275/35R19 102Y  9.5Jx19 ET42  0       0           0                 Heavy B on Mesh 4
      """)
  })
}

test "the current tire sizes are a set when new wheels alone would make them fit" with scenarios {
  studio = Studio {
    ..coupe_studio,
    cars: ["coupe,170,85,700,2,18,82,100", "coupe rear,190,115,700,2,18,82,100"],
    tires: ["Sport 19,245/40R19 98Y"],
    wheels: ["Blade,8.5Jx19 ET40", "Mesh,8.5Jx19 ET35"],
  }

  with_studio(studio, () => {
    expect run_command("sets {stock} {stock} --studio s --front coupe --rear 'coupe rear'")
      == printed("""
        1 set for coupe and coupe rear, rated at least 98Y and 98Y, with changes in millimeters
          #  axle   tire           wheel         height  inner edge  outer edge  rake  catalog names
          1  front  245/40R19 98Y  8.5Jx19 ET40  0       5.0 inward  5.0 inward  0     Sport 19 on Blade
             rear   245/40R19 98Y  8.5Jx19 ET35  0       0           0                 Sport 19 on Mesh
        """)
  })
}

test "each axle shows the first tire that meets its own ratings" with scenarios {
  with_studio(gt_studio, () => {
    expect run_sets("--speed v --rear-load 96", rear: gt_front) == printed("""
      3 sets for gt front and gt rear, rated at least 94V and 96V, with changes in millimeters
        #  axle   tire           wheel         height  inner edge  outer edge   rake  catalog names
        1  front  245/35R20 95V  8.5Jx20 ET38  +0.9    3.0 inward  3.0 inward   0     Winter A on Turbine 2
           rear   245/35R20 98Y  8.5Jx20 ET38  +0.9    3.0 inward  3.0 inward         Sport E on Turbine 2
        2  front  255/35R20 97Y  8.5Jx20 ET38  +7.9    8.0 inward  2.0 outward  0     Sport G on Turbine 2
           rear   255/35R20 97Y  8.5Jx20 ET38  +7.9    8.0 inward  2.0 outward        Sport G on Turbine 2
        3  front  245/45R18 96Y  8.5Jx18 ET35  -0.9    0           0            0     Touring A on Mesh 1
           rear   245/45R18 96Y  8.5Jx18 ET35  -0.9    0           0                  Touring A on Mesh 1
      """)
  })
}

test "sets exits with 1 if there are none" with scenarios {
  with_studio(gt_studio, () => {
    expect run_sets("--rim 20 --rake 1.499")
      == printed("No sets for gt front and gt rear, rated at least 94Y and 96Y.", exit_code: 1)
  })
}

test "--rake may have any number of decimals, and is never rounded up" with scenarios {
  with_studio(gt_studio, () => {
    // The only set changes the rake by 1.5 mm.
    expect run_sets("--rim 20 --rake {each("1.5", "1.50001")}").exit_code == 0
    expect run_sets("--rim 20 --rake {each("1.49999", "0")}").exit_code == 1
    expect run_sets("--rake -0.0001").exit_code == 2
  })
}

test "sets names the option that would give a missing rating" with scenarios {
  with_studio(gt_studio, () => {
    unmarked = "275/35R19 '9.5Jx19 ET42'"
    reason = "is needed: the current tire's marking has no ratings"
    expect run_sets("--speed Y", rear: unmarked) == refused("--rear-load {reason}")
    expect run_sets("--speed Y --rear-load 96", front: unmarked) == refused("--front-load {reason}")
    expect run_sets("--rear-load 96", rear: unmarked) == refused("--speed {reason}")
  })
}

test "sets refuses bad input as suggest does" with scenarios {
  with_studio(gt_studio, () => {
    expect run_sets("", rear: "'275/35R19 96Y' '9.5Jx20 ET45'")
      == refused("275/35R19 96Y can't go on 9.5Jx20 ET45: it needs a rim of 19 inches, not 20")
    expect run_sets("--front-load 99") == refused(`"99": the required rating isn't in loads.csv`)
    expect run_command("sets {gt_front} {gt_rear} --studio s --front 'gt front' --rear van")
      == refused(`"van": not in cars.csv, which has: gt front, gt rear`)
    outcome = run_sets(each("--rake -1", "--rake wide", "--top 0", "--rim 0", "--load 94"))
    expect outcome.exit_code == 2 and outcome.stdout == ""
  })
}

// The first version of each file only lets the front take the tire, and the second only the rear.
test "a file that's replaced while sets runs gives the answer of one version" with scenarios {
  (fits, cramped) = ("170,100,700,2,18,82,100", "100,100,700,2,18,82,100")
  (file, first, second) = each(
    (
      "s/cars.csv",
      "{car_columns}\na,{fits}\nb,{cramped}\n",
      "{car_columns}\na,{cramped}\nb,{fits}\n",
    ),
    ("s/loads.csv", "rating,kg\n95,1\n100,1\n98,1\n", "rating,kg\n98,1\n100,1\n95,1\n"),
    ("s/speeds.csv", "rating,kmh\nH,1\nY,1\nV,1\n", "rating,kmh\nV,1\nY,1\nH,1\n"),
  )

  studio = Studio {
    ..coupe_studio,
    cars: ["a,{fits}", "b,{fits}"],
    tires: ["Sport 20,245/35R20 100Y"],
    wheels: ["Turbine,8.5Jx20 ET35"],
  }

  with_studio(studio, () => {
    operands = "'245/40R19 95H' '8.5Jx19 ET35' '245/40R19 98V' '8.5Jx19 ET35'"
    command = "sets {operands} --studio s --front a --rear b"
    expect run_command(command).exit_code == 0

    // It's replaced before each of the command's file operations in turn, until there are no more.
    for operation in 1..1000 {
      write_file(file, first)
      (outcome, replaced) = sim.pause_at_file_operation(
        operation,
        1m,
        () => run_command(command),
        _ => write_file(file, second),
      )

      expect outcome == printed("No sets for a and b, rated at least 95H and 98V.", exit_code: 1)
      if replaced is none {
        expect operation > 5  // It reads five files.
        return
      }
    }

    panic("the command never ran out of file operations")
  })
}

test "sets prints what a plain model does" (drawn: SetsJob) with scenarios {
  job = each(drawn, drawn.roomy(), drawn.stocked_with_each_offset())
  with_studio(job.studio(), () => {
    operands = "{job.front.operands()} {job.rear.operands()}"
    outcome = run_command("sets {operands} --studio s --front a --rear b{job.options()}")
    (lines, expected) = (outcome.stdout.lines(), job.listing())
    if expected.is_empty() {
      expect outcome.exit_code == 1 and lines.size == 1 and lines[0].starts_with("No sets")
    } else {
      expect outcome.exit_code == 0 and lines[0].words().has("{expected.size / 2}")
      expect lines[2..].map(line => cells(line))
        == expected.first_items(2 * job.front.rows_wanted())
    }
  })
}

test "in a set, a trailer tire doesn't hide the truck tire of its size" with scenarios {
  with_studio(truck_studio, () => {
    expect run_command("sets {truck} {truck} --studio s --front truck --rear truck") == printed("""
      1 set for truck and truck, rated at least 120N and 120N, with changes in millimeters
        #  axle   tire              wheel      height  inner edge  outer edge  rake  catalog names
        1  front  LT235/80R16 120R  7Jx16 ET0  -23.5   0           0           0     Road on Steel
           rear   LT235/80R16 120R  7Jx16 ET0  -23.5   0           0                 Road on Steel
      """)
  })
}

test "each axle of a set goes by its own current tire's letters" with scenarios {
  with_studio(truck_studio, () => {
    trailer = "'ST235/85R16 120N' '7Jx16 ET0'"
    for (operands, front, rear) in [
      ("{truck} {trailer}", "LT235/80R16 120R", "ST235/80R16 124N"),
      ("{trailer} {truck}", "ST235/80R16 124N", "LT235/80R16 120R"),
    ] {
      output = run_command("sets {operands} --studio s --front truck --rear truck").stdout
      lines = output.lines()
      expect lines.size == 4 and cells(lines[2])[2] == front and cells(lines[3])[1] == rear
    }
  })
}
