// The tests in commands/ use these helpers to run the real main on a simulated machine.
import sim
import server/scenarios { CommandResult, run_command, write_file }
import ./marking { Problem }
import ./commands/model { DrawnSpacer, Job, SetsJob }
import ./commands/studios {
  Studio, car_columns, coupe_studio, for_coupe, for_truck, gt_front, gt_rear, gt_studio,
  heavy_studio, stock, truck, truck_studio,
}

// Runs a test's commands on a machine that has the studio's files in the folder s.
pub fn with_studio(contents: Studio, scene: fn()) {
  files = contents.files()
  scenarios.run(main, autostart: false, files: files.map(file => (file.0[..], file.1.bytes)), scene)
}

pub fn printed(text: Str, exit_code: u8 = 0) -> CommandResult {
  CommandResult { exit_code, stdout: "{text}\n" }
}

pub fn refused(message: Str) -> CommandResult {
  CommandResult { exit_code: 2, stderr: "stance: {message}\n" }
}

// Splits a printed row, whose cells are at least two spaces apart.
pub fn cells(line: Str) -> List<Text> {
  line.split_text("  ").filter(cell => not cell.is_blank()).map(cell => Text(cell.trim()))
}

test "a mistake in a rating table is reported with its line" with scenarios {
  with_studio(coupe_studio, () => {
    command = "decode 245/40R19 --studio s"
    write_file("s/speeds.csv", "rating,kmh\nV,240\nH,210\n")
    expect run_command(command)
      == refused(`speeds.csv: line 3: "H": ` + ratings.RowProblem.falling.message)
    write_file("s/speeds.csv", "rating, kmh\nV, 240\n v,250\n")
    expect run_command(command)
      == refused(`speeds.csv: line 3: "v": this rating is already in the table`)
    write_file("s/loads.csv", "rating,kg\n98,heavy\n")
    expect run_command(command)
      == refused("loads.csv: line 2: kg: must be a number with at most 1 decimal places")
    expect run_command("decode 245/40R19 --studio t")
      == refused("t/loads.csv: no such file or folder")
  })
}

test "decode prints nothing if a marking can't be read" with scenarios {
  with_studio(coupe_studio, () => {
    expect run_command("decode 245/40R19 245/0R19")
      == refused(`"245/0R19": the sidewall has to be a whole percentage, from 1 to 999`)
    expect run_command("decode 245/40R19 98Y") == refused(`"98Y": ` + Problem.unrecognized.message)
    expect run_command("decode 8.5Jx19") == refused(`"8.5Jx19": ` + Problem.bad_offset.message)
    expect run_command("decode").exit_code == 2
  })
}

// Changes, inserts or cuts off at one character of a valid marking.
test "a damaged marking is read or refused, and never panics" (
  position: u8,
  other: Char?,
  replaces: Bool,
) {
  whole = each("LT245/75ZR16C (120/116S) XL", "31x10.50R15LT 109Q", "8.5Jx19 H2 ET-35.5")
  at = Int(position) % whole.size
  rest = whole[if replaces { at + 1 } else { at }..]
  damaged = if other is some(character) { "{whole[..at]}{character}{rest}" } else { whole[..at] }
  _ = describe(damaged, none) catch _ { "" }
}

test "a mistake in a car's limits is reported with its line" with scenarios {
  (row, message) = each(
    ("coupe,1,1,1,1,1,1,1", `"coupe": this car is already in the table`),
    ("van,-1,1,1,1,1,1,1", "inner_mm: has to be from 0 to 25000"),
    ("van,1,1,1,1,1,2,1", "the least rim width is above the greatest"),
  )

  with_studio(Studio { ..coupe_studio, cars: coupe_studio.cars + [Text(row)] }, () => {
    expect run_command("compare {stock} {stock} {for_coupe}")
      == refused("cars.csv: line 4: {message}")
  })
}

test "suggest ranks the catalog's alternatives" with scenarios {
  with_studio(coupe_studio, () => {
    expect run_command("suggest {stock} {for_coupe}") == printed("""
      3 alternatives for coupe, rated at least 98Y, with changes in millimeters
        #  tire               wheel         height  inner edge    outer edge    catalog names
        1  255/30ZR21 (98Y)   9Jx21 ET37    +7.8    7.0 inward    3.0 outward   Concept on Blade
        2  255/35R20 100Y XL  9Jx20 ET42    +7.9    12.0 inward   2.0 inward    Tourer, XL on Turbine
        3  245/40R19 98Y      8.5Jx19 ET25  0       10.0 outward  10.0 outward  Stock on Flush
      """)
  })
}

test "suggest's options narrow or widen the list" with scenarios {
  with_studio(coupe_studio, () => {
    expect run_command("suggest {stock} {for_coupe} --rim 20 --load 95 --speed h --top 2")
      == printed("""
        The best 2 of 3 alternatives for coupe, rated at least 95H, with changes in millimeters
          #  tire            wheel       height  inner edge   outer edge  catalog names
          1  245/35R20 95Y   9Jx20 ET42  +0.9    7.0 inward   7.0 inward  Light on Turbine
          2  255/35R20 100H  9Jx20 ET42  +7.9    12.0 inward  2.0 inward  Winter on Turbine
        """)

    expect run_command("suggest {stock} {for_coupe} --top {Int.max_value()}").stdout.lines().size
      == 5
    expect run_command("suggest {stock} {for_coupe} --rim 20.5")
      == printed("No alternatives for coupe, rated at least 98Y.", exit_code: 1)
    expect run_command("suggest {stock} {for_coupe} {each("--top 0", "--rim 0")}").exit_code == 2
  })
}

test "suggest needs the current tire's ratings, and each option replaces only its own"
    with scenarios {
  with_studio(coupe_studio, () => {
    for (marked, options, needed, names) in [
      ("95H", "", "95H", "Light; Winter; Tourer, XL"),
      ("95V", "", "95V", "Light; Tourer, XL"),
      ("98/95H", "", "98H", "Winter; Tourer, XL"),
      ("95H", "--load 100", "100H", "Winter; Tourer, XL"),
      ("95H", "--speed v", "95V", "Light; Tourer, XL"),
      ("100Y", "--load 95", "95Y", "Light; Tourer, XL"),
      ("101W", "--load 98 --speed T", "98T", "Winter; Tourer, XL"),
      ("", "--load 98 --speed Y", "98Y", "Tourer, XL"),
    ] {
      command = "suggest '245/40R19 {marked}' '8.5Jx19 ET35' {for_coupe} --rim 20 {options}"
      output = run_command(command).stdout
      expect output.contains("rated at least {needed},")
      listed = output.lines()[2..].map(line => Text(cells(line)[6].trim_suffix(" on Turbine")))
      expect listed.join("; ") == names
    }

    expect run_command("suggest '245/40R19 101Y' '8.5Jx19 ET35' {for_coupe}")
      == refused(`"101": the required rating isn't in loads.csv`)
    expect run_command("suggest 245/40R19 '8.5Jx19 ET35' {for_coupe} --speed Y")
      == refused("--load is needed: the current tire's marking has no ratings")
  })
}

test "a stronger tire of the current size is offered when the current one is too weak"
    with scenarios {
  with_studio(heavy_studio, () => {
    expect run_command("suggest {stock} {for_coupe} --load 101") == printed("""
      3 alternatives for coupe, rated at least 101Y, with changes in millimeters
        #  tire              wheel         height  inner edge   outer edge   catalog names
        1  HL245/35R20 101Y  8.5Jx20 ET35  +0.9    0            0            Heavy 20 on Turbine 20
        2  HL245/40R19 101Y  8.5Jx19 ET35  0       0            0            Heavy 19 on Mesh 19
        3  HL245/40R19 101Y  8.5Jx19 ET30  0       5.0 outward  5.0 outward  Heavy 19 on Deep 19
      """)
  })
}

test "the current size is left out when the current tire is good enough" with scenarios {
  with_studio(heavy_studio, () => {
    expect run_command("suggest {stock} {for_coupe} --load 95") == printed("""
      3 alternatives for coupe, rated at least 95Y, with changes in millimeters
        #  tire              wheel         height  inner edge   outer edge   catalog names
        1  HL245/35R20 101Y  8.5Jx20 ET35  +0.9    0            0            Heavy 20 on Turbine 20
        2  245/40R19 98Y     8.5Jx19 ET30  0       5.0 outward  5.0 outward  Sport 19 on Deep 19
        3  HL245/40R19 101Y  8.5Jx19 ET30  0       5.0 outward  5.0 outward  Heavy 19 on Deep 19
      """)
  })
}

test "the current size is counted and obeys --rim and --top, when the current tire has no ratings"
    with scenarios {
  with_studio(heavy_studio, () => {
    options = "{for_coupe} --load 98 --speed W --rim 19 --top 3"
    expect run_command("suggest 245/40R19 '8.5Jx19 ET35' {options}") == printed("""
      The best 3 of 4 alternatives for coupe, rated at least 98W, with changes in millimeters
        #  tire              wheel         height  inner edge   outer edge   catalog names
        1  245/40R19 98Y     8.5Jx19 ET35  0       0            0            Sport 19 on Mesh 19
        2  HL245/40R19 101Y  8.5Jx19 ET35  0       0            0            Heavy 19 on Mesh 19
        3  245/40R19 98Y     8.5Jx19 ET30  0       5.0 outward  5.0 outward  Sport 19 on Deep 19
      """)
  })
}

test "suggest prints the rim's edges where the rim is wider than its tire" with scenarios {
  studio = Studio {
    ..coupe_studio,
    cars: ["stretched,180,110,700,2,18,82,120"],
    tires: ["Stock,245/40R19 98Y"],
    wheels: ["Narrow,9Jx19 ET35", "Wide,10Jx19 ET38", "Widest,11Jx19 ET32"],
  }

  with_studio(studio, () => {
    options = "--studio s --car stretched"

    // The tire is 245 mm wide, and the rims are 228.6, 254 and 279.4 mm.
    expect run_command("suggest {stock} {options}") == printed("""
      3 alternatives for stretched, rated at least 98Y, with changes in millimeters
        #  tire           wheel        height  inner edge   outer edge    catalog names
        1  245/40R19 98Y  9Jx19 ET35   0       0            0             Stock on Narrow
        2  245/40R19 98Y  10Jx19 ET38  0       7.5 inward   1.5 outward   Stock on Wide
        3  245/40R19 98Y  11Jx19 ET32  0       14.2 inward  20.2 outward  Stock on Widest
      """)

    // Here the current rim is wider than its tire too.
    expect run_command("suggest '245/40R19 98Y' '10Jx19 ET38' {options}") == printed("""
      2 alternatives for stretched, rated at least 98Y, with changes in millimeters
        #  tire           wheel        height  inner edge   outer edge    catalog names
        1  245/40R19 98Y  9Jx19 ET35   0       7.5 outward  1.5 inward    Stock on Narrow
        2  245/40R19 98Y  11Jx19 ET32  0       6.7 inward   18.7 outward  Stock on Widest
      """)
  })
}

test "suggest says when it can't judge a tire's ratings" with scenarios {
  with_studio(Studio { ..coupe_studio, tires: ["A,255/35R20 100W", "B,255/35ZR20"] }, () => {
    expect run_command("suggest {stock} {for_coupe}") == printed(
      """
        No alternatives for coupe, rated at least 98Y.

        Left out 2 tires whose ratings aren't marked or aren't in the tables, such as 255/35R20 100W.
        """,
      exit_code: 1,
    )
  })
}

test "with --rim, suggest only counts the tires of that diameter as left out" with scenarios {
  with_studio(Studio { ..coupe_studio, tires: ["A,255/35R20 100W", "B,255/30ZR21"] }, () => {
    expect run_command("suggest {stock} {for_coupe} --rim 21").stdout.lines()[2..] == [
      "Left out 1 tire whose ratings aren't marked or aren't in the tables, such as 255/30ZR21.",
    ]
    expect run_command("suggest {stock} {for_coupe} --rim 19")
      == printed("No alternatives for coupe, rated at least 98Y.", exit_code: 1)
  })
}

test "suggest lists ten unless --top says otherwise" with scenarios {
  wheels = List.filled_by(11, at => "W,8.5Jx19 ET{36 + at}")
  with_studio(Studio { ..coupe_studio, wheels }, () => {
    for (option, title, rows) in [
      ("", "The best 10 of 11 alternatives", 10),
      ("--top 1", "The best 1 of 11 alternatives", 1),
      ("--top 11", "11 alternatives", 11),
      ("--top 12", "11 alternatives", 11),
    ] {
      output = run_command("suggest {stock} {for_coupe} {option}").stdout
      expect output.starts_with("{title} for") and output.lines().size == rows + 2
    }
  })
}

test "--spacer changes the edges, the limits and the order" with scenarios {
  studio = Studio {
    ..coupe_studio,
    tires: ["Sport 20,245/35R20 98Y", "Light 20,245/35R20 95Y"],
    wheels: [
      "Turbine,8.5Jx20 ET38",
      "Blade,8.5Jx20 ET44",
      "Spoke,8.5Jx20 ET52",
      "Dish,8.5Jx20 ET30",
    ],
  }

  with_studio(studio, () => {
    expect run_command("suggest {stock} {for_coupe} --spacer 10") == printed("""
      4 alternatives for coupe, rated at least 98Y, with changes in millimeters
        #  tire           wheel                        height  inner edge   outer edge   catalog names
        1  245/35R20 98Y  8.5Jx20 ET44 + 10 mm spacer  +0.9    1.0 outward  1.0 outward  Sport 20 on Blade
        2  245/35R20 98Y  8.5Jx20 ET38                 +0.9    3.0 inward   3.0 inward   Sport 20 on Turbine
        3  245/35R20 98Y  8.5Jx20 ET30                 +0.9    5.0 outward  5.0 outward  Sport 20 on Dish
        4  245/35R20 98Y  8.5Jx20 ET52 + 10 mm spacer  +0.9    7.0 inward   7.0 inward   Sport 20 on Spoke
      """)

    expect run_command("suggest {stock} {for_coupe}") == printed("""
      3 alternatives for coupe, rated at least 98Y, with changes in millimeters
        #  tire           wheel         height  inner edge   outer edge   catalog names
        1  245/35R20 98Y  8.5Jx20 ET38  +0.9    3.0 inward   3.0 inward   Sport 20 on Turbine
        2  245/35R20 98Y  8.5Jx20 ET30  +0.9    5.0 outward  5.0 outward  Sport 20 on Dish
        3  245/35R20 98Y  8.5Jx20 ET44  +0.9    9.0 inward   9.0 inward   Sport 20 on Blade
      """)
  })
}

test "a wheel that's equally close either way goes on bare" with scenarios {
  studio = Studio {
    ..coupe_studio,
    tires: ["Sport 20,245/35R20 98Y"],
    wheels: ["Even,8.5Jx20 ET40", "Just over,8.5Jx20 ET40.5", "Low,8.5Jx20 ET30"],
  }

  with_studio(studio, () => {
    expect run_command("suggest {stock} {for_coupe} --spacer 10") == printed("""
      3 alternatives for coupe, rated at least 98Y, with changes in millimeters
        #  tire           wheel                          height  inner edge   outer edge   catalog names
        1  245/35R20 98Y  8.5Jx20 ET40.5 + 10 mm spacer  +0.9    4.5 outward  4.5 outward  Sport 20 on Just over
        2  245/35R20 98Y  8.5Jx20 ET40                   +0.9    5.0 inward   5.0 inward   Sport 20 on Even
        3  245/35R20 98Y  8.5Jx20 ET30                   +0.9    5.0 outward  5.0 outward  Sport 20 on Low
      """)
  })
}

test "--spacer goes with --rim and --top, and prints no trailing zeros" with scenarios {
  studio = Studio {
    ..coupe_studio,
    tires: ["Sport 20,245/35R20 98Y", "Concept 21,255/30R21 98Y"],
    wheels: [
      "Blade 21,9Jx21 ET44",
      "Limit,8.5Jx20 ET55",
      "Past,8.5Jx20 ET55.5",
      "Turbine,20x8.5 ET42",
      "Mesh,8.5Jx20 ET36",
    ],
  }

  with_studio(studio, () => {
    expect run_command("suggest {stock} {for_coupe} --spacer 7.50 --rim 20 --top 2") == printed("""
      The best 2 of 3 alternatives for coupe, rated at least 98Y, with changes in millimeters
        #  tire           wheel                        height  inner edge   outer edge   catalog names
        1  245/35R20 98Y  20x8.5 ET42 + 7.5 mm spacer  +0.9    0.5 outward  0.5 outward  Sport 20 on Turbine
        2  245/35R20 98Y  8.5Jx20 ET36                 +0.9    1.0 inward   1.0 inward   Sport 20 on Mesh
      """)
  })
}

test "a wheel on a spacer is an alternative, even just where the current one is" with scenarios {
  studio = Studio {
    ..coupe_studio,
    tires: ["Sport 19,245/40R19 98Y"],
    wheels: ["Mesh,8.5Jx19 ET35", "Mesh high,8.5Jx19 ET45"],
  }

  with_studio(studio, () => {
    expect run_command("suggest {stock} {for_coupe} --spacer 10") == printed("""
      1 alternative for coupe, rated at least 98Y, with changes in millimeters
        #  tire           wheel                        height  inner edge  outer edge  catalog names
        1  245/40R19 98Y  8.5Jx19 ET45 + 10 mm spacer  0       0           0           Sport 19 on Mesh high
      """)
  })
}

test "a spacer may take an offset below zero" with scenarios {
  studio = Studio {
    ..coupe_studio,
    loads: ["109,1030", "115,1215"],
    speeds: ["Q,160", "S,180"],
    tires: ["Trail 16,265/70R16 115S"],
    wheels: ["Steel,16x8 ET-12", "Alloy,16x8 ET0", "Factory,16x7.5 ET30"],
  }

  with_studio(studio, () => {
    current = "'31x10.50R15 109Q' '15x8 ET-19'"
    expect run_command("suggest {current} --studio s --car truck --spacer 25.4") == printed("""
      3 alternatives for truck, rated at least 109Q, with changes in millimeters
        #  tire            wheel                         height  inner edge   outer edge   catalog names
        1  265/70R16 115S  16x8 ET0 + 25.4 mm spacer     -10.0   7.3 outward  5.6 outward  Trail 16 on Alloy
        2  265/70R16 115S  16x8 ET-12                    -10.0   6.2 inward   7.9 inward   Trail 16 on Steel
        3  265/70R16 115S  16x7.5 ET30 + 25.4 mm spacer  -10.0   22.8 inward  24.5 inward  Trail 16 on Factory
      """)
  })
}

test "a spacer that's too thin to clear the suspension finds nothing" with scenarios {
  studio = Studio {
    ..coupe_studio,
    tires: ["Sport 20,245/35R20 98Y"],
    wheels: ["Spoke,8.5Jx20 ET53"],
  }

  with_studio(studio, () => {
    expect run_command("suggest {stock} {for_coupe} --spacer 5")
      == printed("No alternatives for coupe, rated at least 98Y.", exit_code: 1)
  })
}

test "a row doesn't name a spacer that its pair would stick out on" with scenarios {
  studio = Studio {
    ..coupe_studio,
    tires: ["Sport,245/35R20 98Y", "Wide,255/35R20 98Y"],
    wheels: ["Blade,8.5Jx20 ET42.5"],
    cars: ["coupe,170,92,700,2,18,82,100"],
  }

  with_studio(studio, () => {
    expect run_command("suggest {stock} {for_coupe} --spacer 10") == printed("""
      2 alternatives for coupe, rated at least 98Y, with changes in millimeters
        #  tire           wheel                          height  inner edge   outer edge   catalog names
        1  245/35R20 98Y  8.5Jx20 ET42.5 + 10 mm spacer  +0.9    2.5 outward  2.5 outward  Sport on Blade
        2  255/35R20 98Y  8.5Jx20 ET42.5                 +7.9    12.5 inward  2.5 inward   Wide on Blade
      """)
  })
}

test "a pair that only fits on the spacer is listed on it, though that's no closer" with scenarios {
  studio = Studio {
    ..coupe_studio,
    cars: ["coupe,165,100,700,2,18,82,100"],
    tires: ["Tourer 20,255/35R20 100Y", "Sport 19,245/40R19 98Y"],
    wheels: ["Turbine,9Jx20 ET40", "Mesh,8.5Jx19 ET35"],
  }

  with_studio(studio, () => {
    expect run_command("suggest {stock} {for_coupe} --spacer 10") == printed("""
      1 alternative for coupe, rated at least 98Y, with changes in millimeters
        #  tire            wheel                      height  inner edge  outer edge    catalog names
        1  255/35R20 100Y  9Jx20 ET40 + 10 mm spacer  +7.9    0           10.0 outward  Tourer 20 on Turbine
      """)
  })
}

test "the current size is listed if it only fits on the spacer" with scenarios {
  studio = Studio {
    ..coupe_studio,
    cars: ["coupe,155,100,700,2,18,82,100"],
    tires: ["Sport 20,245/35R20 98Y", "Sport 19,245/40R19 98Y"],
    wheels: ["Turbine,8.5Jx20 ET38", "Dish,8.5Jx20 ET30", "Mesh,8.5Jx19 ET35"],
  }

  with_studio(studio, () => {
    expect run_command("suggest {stock} {for_coupe} --spacer 10") == printed("""
      3 alternatives for coupe, rated at least 98Y, with changes in millimeters
        #  tire           wheel                        height  inner edge    outer edge    catalog names
        1  245/35R20 98Y  8.5Jx20 ET30                 +0.9    5.0 outward   5.0 outward   Sport 20 on Dish
        2  245/35R20 98Y  8.5Jx20 ET38 + 10 mm spacer  +0.9    7.0 outward   7.0 outward   Sport 20 on Turbine
        3  245/40R19 98Y  8.5Jx19 ET35 + 10 mm spacer  0       10.0 outward  10.0 outward  Sport 19 on Mesh
      """)
  })
}

test "the thinnest and the thickest spacer are named exactly" with scenarios {
  (given, offset, shown) = each(("0.001", 36, "0.001"), ("100.0000", 135, "100"))
  studio = Studio {
    ..coupe_studio,
    tires: ["Sport,245/35R20 98Y"],
    wheels: ["Blade,8.5Jx20 ET{offset}"],
  }

  with_studio(studio, () => {
    output = run_command("suggest {stock} {for_coupe} --spacer {given}").stdout
    expect cells(output.lines()[2])[2] == "8.5Jx20 ET{offset} + {shown} mm spacer"
  })
}

test "any other thickness is refused" with scenarios {
  with_studio(coupe_studio, () => {
    given = each("0", "-5", "100.001", "0.0001", "7.5001", "10mm", "7,5", "''")
    outcome = run_command("suggest {stock} {for_coupe} --spacer {given}")
    expect outcome.exit_code == 2 and outcome.stdout == "" and outcome.stderr.contains("--spacer")
  })
}

test "compare and sets don't take --spacer" with scenarios {
  with_studio(coupe_studio, () => {
    command = each(
      "compare {stock} {stock} {for_coupe}",
      "sets {stock} {stock} --studio s --front coupe --rear coupe",
    )
    expect run_command(command).exit_code == 0
    outcome = run_command("{command} --spacer 10")
    expect outcome.exit_code == 2 and outcome.stdout == "" and outcome.stderr.contains("--spacer")
  })
}

test "a mistake in the catalog is reported with its line" with scenarios {
  with_studio(coupe_studio, () => {
    command = "suggest {stock} {for_coupe}"
    write_file("s/wheels.csv", "name,code\nA,9Jx20 ET42\nB,9Jx20\n")
    expect run_command(command)
      == refused(`wheels.csv: line 3: "9Jx20": ` + Problem.bad_offset.message)
    write_file("s/tires.csv", "name,marking\nA,7.50R16\n")
    expect run_command(command)
      == refused(`tires.csv: line 2: "7.50R16": ` + Problem.no_height.message)
  })
}

// Runs decode on a marking, and suggest on a studio whose catalog has it in `place`.
fn expect_both_refuse(text: Str, problem: Problem, studio: Studio, place: Str) {
  with_studio(studio, () => {
    message = "\"{text}\": {problem.message}"
    expect run_command("decode '{text}'") == refused(message)
    expect run_command("suggest {stock} {for_coupe}") == refused("{place}: {message}")
  })
}

test "a tire marking that's probably in another notation is refused, and not guessed at"
    with scenarios {
  (size, problem) = each(
    ("245/640R18", Problem.unclear_sidewall),  // A racing size gives the height in millimeters.
    ("245/680R20", Problem.unclear_sidewall),
    ("31/10R15", Problem.bad_width),          // This is in inches.
    ("24/64-18", Problem.bad_width),          // This is in centimeters.
    ("17x9 -12", Problem.unclear_dash),       // This is a wheel whose offset has no ET.
    ("12x16.5-10", Problem.wider_than_tall),  // These end in a ply rating, and not in a rim.
    ("7.50x16-6", Problem.wider_than_tall),
    ("9.00x20-8", Problem.wider_than_tall),
    ("12.4x28-8", Problem.wider_than_tall),
  )

  text = "{size}{each("", " 98Y")}"
  earlier = coupe_studio.tires.first_items(each(0, 5))
  studio = Studio { ..coupe_studio, tires: earlier + ["Odd,{text}"] }
  expect_both_refuse(text, problem, studio, "tires.csv: line {earlier.size + 2}")
}

expect Problem.unclear_dash.message.contains("offset with ET")

test "a wheel code with its numbers the wrong way round is refused, wherever its letter is"
    with scenarios {
  code = each("8.5x19J ET35", "9x20J ET42", "19Jx8.5 ET35", "20Jx9 ET42")
  studio = Studio { ..coupe_studio, wheels: ["Odd,{code}"] }
  expect_both_refuse(code, :wider_than_diameter, studio, "wheels.csv: line 2")
}

test "a file without its header is refused, and isn't taken for an empty one" with scenarios {
  with_studio(coupe_studio, () => {
    command = "suggest {stock} {for_coupe}"
    write_file("s/wheels.csv", "name,code\n")
    expect run_command(command)
      == printed("No alternatives for coupe, rated at least 98Y.", exit_code: 1)
    write_file("s/wheels.csv", each("", "Turbine,9Jx20 ET42\n", "A,9Jx20 ET42\nB,9Jx20 ET40\n"))
    expect run_command(command) == refused(`wheels.csv: the header has no column "name"`)
    write_file("s/tires.csv", "name,size\n")
    expect run_command(command) == refused(`tires.csv: the header has no column "marking"`)
  })
}

test "a file that isn't valid CSV is refused, and never read in part" with scenarios {
  with_studio(coupe_studio, () => {
    for (text, message) in [
      ("name,code,code\nA,9Jx20 ET42,9Jx20 ET40\n", "two columns have the same name, on line 1"),
      ("name,code\nA,9Jx20 ET42\n\"B,9Jx20 ET40\n", "a quote isn't closed, on line 3"),
      (
        "name,code\nA,9Jx20 ET42,5\n",
        "a row has a different number of cells than the header, on line 2",
      ),
    ] {
      write_file("s/wheels.csv", text)
      expect run_command("suggest {stock} {for_coupe}") == refused("wheels.csv: {message}")
    }
  })
}

test "a spreadsheet's way of saving a file doesn't change the answer" with scenarios {
  with_studio(coupe_studio, () => {
    command = "suggest {stock} {for_coupe}"
    before = run_command(command)
    expect before.exit_code == 0
    write_file("s/speeds.csv", "kmh, note, rating\n190,,t\n210,,h\n\n240,,v\n300,,y\n300,over,(y)")
    rows = coupe_studio.tires.join("\r\n")
    write_file("s/tires.csv", "\u{feff}name,marking\r\n{rows}\r\n\r\n")
    expect run_command(command) == before
  })
}

test "compare and suggest name the marking that they can't read" with scenarios {
  with_studio(coupe_studio, () => {
    command = each("suggest", "compare {stock}")
    expect run_command("{command} 185R14 '6Jx14 ET35' {for_coupe}")
      == refused(`"185R14": ` + Problem.no_height.message)
    expect run_command("{command} 245/40R19 '8.5x19 ET35' {for_coupe}")
      == refused(`"8.5x19 ET35": ` + Problem.wider_than_diameter.message)
    expect run_command("{command} '8.5Jx19 ET35' 245/40R19 {for_coupe}")
      == refused(`"8.5Jx19 ET35": ` + Problem.not_a_tire.message)
  })
}

test "a name in the catalog can't add lines or control the terminal" with scenarios {
  with_studio(Studio { ..coupe_studio, wheels: ["\"A\n\u{1b}[2J\",9Jx20 ET42"] }, () => {
    output = run_command("suggest {stock} {for_coupe}").stdout
    expect output.lines().size == 3 and not output.contains("\u{1b}")
  })
}

test "suggest prints what a plain model does" (drawn: Job, offered: DrawnSpacer) with scenarios {
  job = each(
    drawn,
    drawn.stocked_with_current_size(),
    drawn.stocked_with_each_offset(),
    drawn.stocked_with_each_prefix(),
  )
  spacer: DrawnSpacer? = each(none, offered)
  with_studio(job.studio(), () => {
    var options = "{for_coupe}{job.rating_options()}{job.listing_options()}"
    if spacer is not none { options.add(" --spacer {offered.millimeters()}") }
    outcome = run_command("suggest {job.operands()} {options}")
    (lines, expected) = (outcome.stdout.lines(), job.listing(spacer))
    if expected.is_empty() {
      expect outcome.exit_code == 1 and lines.size == 1 and lines[0].starts_with("No alternatives")
    } else {
      expect outcome.exit_code == 0 and lines[0].words().has("{expected.size}")
      expect lines[2..].map(line => cells(line)) == expected.first_items(job.rows_wanted())
    }
  })
}

fn run_sets(options: Str, front: Str = gt_front, rear: Str = gt_rear) -> CommandResult {
  run_command("sets {front} {rear} --studio s --front 'gt front' --rear 'gt rear' {options}")
}

test "sets ranks the catalog's matched sets" with scenarios {
  with_studio(gt_studio, () => {
    expect run_sets("") == printed("""
      2 sets for gt front and gt rear, rated at least 94Y and 96Y, with changes in millimeters
        #  axle   tire              wheel         height  inner edge  outer edge  rake  catalog names
        1  front  245/35ZR20 (95Y)  8.5Jx20 ET38  +0.9    3.0 inward  3.0 inward  -1.5  Sport D on Turbine 2
           rear   275/30R20 97Y     9.5Jx20 ET45  -2.1    3.0 inward  3.0 inward        Sport F on Turbine 4
        2  front  245/45R18 96Y     8.5Jx18 ET35  -0.9    0           0           +1.5  Touring A on Mesh 1
           rear   275/40R18 100Y    9.5Jx18 ET42  +2.1    0           0                 Touring B on Mesh 2
      """)
  })
}

test "a larger --rake finds more sets, and --top lists the best" with scenarios {
  with_studio(Studio { ..gt_studio, tires: gt_studio.tires + ["Show A,255/30R21"] }, () => {
    expect run_sets("--rake 5.25 --top 2") == printed("""
      The best 2 of 5 sets for gt front and gt rear, rated at least 94Y and 96Y, with changes in millimeters
        #  axle   tire              wheel         height  inner edge  outer edge   rake  catalog names
        1  front  245/35ZR20 (95Y)  8.5Jx20 ET38  +0.9    3.0 inward  3.0 inward   -1.5  Sport D on Turbine 2
           rear   275/30R20 97Y     9.5Jx20 ET45  -2.1    3.0 inward  3.0 inward         Sport F on Turbine 4
        2  front  255/35R20 97Y     8.5Jx20 ET38  +7.9    8.0 inward  2.0 outward  -5.0  Sport G on Turbine 2
           rear   275/30R20 97Y     9.5Jx20 ET45  -2.1    3.0 inward  3.0 inward         Sport F on Turbine 4

      Left out 1 tire whose ratings aren't marked or aren't in the tables, such as 255/30R21.
      """)
  })
}

test "with --rim, the rear keeps its step, and its diameter's unjudged tires are counted"
    with scenarios {
  studio = Studio {
    ..gt_studio,
    tires: gt_studio.tires + ["Show A,255/30R21", "Show B,255/35R19", "Sport I,285/25R21 98Y"],
    wheels: gt_studio.wheels + ["Blade 1,10Jx21 ET45"],
  }

  with_studio(studio, () => {
    expect run_sets("--rim 20", rear: "'275/30R20 97Y' '9.5Jx20 ET45'") == printed("""
      2 sets for gt front and gt rear, rated at least 94Y and 97Y, with changes in millimeters
        #  axle   tire              wheel         height  inner edge  outer edge   rake  catalog names
        1  front  245/35ZR20 (95Y)  8.5Jx20 ET38  +0.9    3.0 inward  3.0 inward   +1.0  Sport D on Turbine 2
           rear   285/25R21 98Y     10Jx21 ET45   +2.9    5.0 inward  5.0 outward        Sport I on Blade 1
        2  front  255/35R20 97Y     8.5Jx20 ET38  +7.9    8.0 inward  2.0 outward  -2.5  Sport G on Turbine 2
           rear   285/25R21 98Y     10Jx21 ET45   +2.9    5.0 inward  5.0 outward        Sport I on Blade 1

      Left out 1 tire whose ratings aren't marked or aren't in the tables, such as 255/30R21.
      """)
  })
}

test "the current sizes are a set when one axle needs a stronger tire" with scenarios {
  with_studio(Studio { ..gt_studio, tires: gt_studio.tires + ["Heavy B,275/35R19 102Y"] }, () => {
    expect run_sets("--rear-load 100 --rim 19") == printed("""
      1 set for gt front and gt rear, rated at least 94Y and 100Y, with changes in millimeters
        #  axle   tire            wheel         height  inner edge  outer edge  rake  catalog names
        1  front  245/40R19 94Y   8.5Jx19 ET35  0       0           0           0     Sport A on Mesh 3
           rear   275/35R19 102Y  9.5Jx19 ET42  0       0           0                 Heavy B on Mesh 4
      """)
  })
}

test "the current tire sizes are a set when new wheels alone would make them fit" with scenarios {
  studio = Studio {
    ..coupe_studio,
    cars: ["coupe,170,85,700,2,18,82,100", "coupe rear,190,115,700,2,18,82,100"],
    tires: ["Sport 19,245/40R19 98Y"],
    wheels: ["Blade,8.5Jx19 ET40", "Mesh,8.5Jx19 ET35"],
  }

  with_studio(studio, () => {
    expect run_command("sets {stock} {stock} --studio s --front coupe --rear 'coupe rear'")
      == printed("""
        1 set for coupe and coupe rear, rated at least 98Y and 98Y, with changes in millimeters
          #  axle   tire           wheel         height  inner edge  outer edge  rake  catalog names
          1  front  245/40R19 98Y  8.5Jx19 ET40  0       5.0 inward  5.0 inward  0     Sport 19 on Blade
             rear   245/40R19 98Y  8.5Jx19 ET35  0       0           0                 Sport 19 on Mesh
        """)
  })
}

test "each axle shows the first tire that meets its own ratings" with scenarios {
  with_studio(gt_studio, () => {
    expect run_sets("--speed v --rear-load 96", rear: gt_front) == printed("""
      3 sets for gt front and gt rear, rated at least 94V and 96V, with changes in millimeters
        #  axle   tire           wheel         height  inner edge  outer edge   rake  catalog names
        1  front  245/35R20 95V  8.5Jx20 ET38  +0.9    3.0 inward  3.0 inward   0     Winter A on Turbine 2
           rear   245/35R20 98Y  8.5Jx20 ET38  +0.9    3.0 inward  3.0 inward         Sport E on Turbine 2
        2  front  255/35R20 97Y  8.5Jx20 ET38  +7.9    8.0 inward  2.0 outward  0     Sport G on Turbine 2
           rear   255/35R20 97Y  8.5Jx20 ET38  +7.9    8.0 inward  2.0 outward        Sport G on Turbine 2
        3  front  245/45R18 96Y  8.5Jx18 ET35  -0.9    0           0            0     Touring A on Mesh 1
           rear   245/45R18 96Y  8.5Jx18 ET35  -0.9    0           0                  Touring A on Mesh 1
      """)
  })
}

test "sets exits with 1 if there are none" with scenarios {
  with_studio(gt_studio, () => {
    expect run_sets("--rim 20 --rake 1.499")
      == printed("No sets for gt front and gt rear, rated at least 94Y and 96Y.", exit_code: 1)
  })
}

test "--rake may have any number of decimals, and is never rounded up" with scenarios {
  with_studio(gt_studio, () => {
    // The only set changes the rake by 1.5 mm.
    expect run_sets("--rim 20 --rake {each("1.5", "1.50001")}").exit_code == 0
    expect run_sets("--rim 20 --rake {each("1.49999", "0")}").exit_code == 1
    expect run_sets("--rake -0.0001").exit_code == 2
  })
}

test "sets names the option that would give a missing rating" with scenarios {
  with_studio(gt_studio, () => {
    unmarked = "275/35R19 '9.5Jx19 ET42'"
    reason = "is needed: the current tire's marking has no ratings"
    expect run_sets("--speed Y", rear: unmarked) == refused("--rear-load {reason}")
    expect run_sets("--speed Y --rear-load 96", front: unmarked) == refused("--front-load {reason}")
    expect run_sets("--rear-load 96", rear: unmarked) == refused("--speed {reason}")
  })
}

test "sets refuses bad input as suggest does" with scenarios {
  with_studio(gt_studio, () => {
    expect run_sets("", rear: "'275/35R19 96Y' '9.5Jx20 ET45'")
      == refused("275/35R19 96Y can't go on 9.5Jx20 ET45: it needs a rim of 19 inches, not 20")
    expect run_sets("--front-load 99") == refused(`"99": the required rating isn't in loads.csv`)
    expect run_command("sets {gt_front} {gt_rear} --studio s --front 'gt front' --rear van")
      == refused(`"van": not in cars.csv, which has: gt front, gt rear`)
    outcome = run_sets(each("--rake -1", "--rake wide", "--top 0", "--rim 0", "--load 94"))
    expect outcome.exit_code == 2 and outcome.stdout == ""
  })
}

// The first version of each file only lets the front take the tire, and the second only the rear.
test "a file that's replaced while sets runs gives the answer of one version" with scenarios {
  (fits, cramped) = ("170,100,700,2,18,82,100", "100,100,700,2,18,82,100")
  (file, first, second) = each(
    (
      "s/cars.csv",
      "{car_columns}\na,{fits}\nb,{cramped}\n",
      "{car_columns}\na,{cramped}\nb,{fits}\n",
    ),
    ("s/loads.csv", "rating,kg\n95,1\n100,1\n98,1\n", "rating,kg\n98,1\n100,1\n95,1\n"),
    ("s/speeds.csv", "rating,kmh\nH,1\nY,1\nV,1\n", "rating,kmh\nV,1\nY,1\nH,1\n"),
  )

  studio = Studio {
    ..coupe_studio,
    cars: ["a,{fits}", "b,{fits}"],
    tires: ["Sport 20,245/35R20 100Y"],
    wheels: ["Turbine,8.5Jx20 ET35"],
  }

  with_studio(studio, () => {
    operands = "'245/40R19 95H' '8.5Jx19 ET35' '245/40R19 98V' '8.5Jx19 ET35'"
    command = "sets {operands} --studio s --front a --rear b"
    expect run_command(command).exit_code == 0

    // It's replaced before each of the command's file operations in turn, until there are no more.
    for operation in 1..1000 {
      write_file(file, first)
      (outcome, replaced) = sim.pause_at_file_operation(
        operation,
        1m,
        () => run_command(command),
        _ => write_file(file, second),
      )

      expect outcome == printed("No sets for a and b, rated at least 95H and 98V.", exit_code: 1)
      if replaced is none {
        expect operation > 5  // It reads five files.
        return
      }
    }

    panic("the command never ran out of file operations")
  })
}

test "sets prints what a plain model does" (drawn: SetsJob) with scenarios {
  job = each(drawn, drawn.roomy(), drawn.stocked_with_each_offset())
  with_studio(job.studio(), () => {
    operands = "{job.front.operands()} {job.rear.operands()}"
    outcome = run_command("sets {operands} --studio s --front a --rear b{job.options()}")
    (lines, expected) = (outcome.stdout.lines(), job.listing())
    if expected.is_empty() {
      expect outcome.exit_code == 1 and lines.size == 1 and lines[0].starts_with("No sets")
    } else {
      expect outcome.exit_code == 0 and lines[0].words().has("{expected.size / 2}")
      expect lines[2..].map(line => cells(line))
        == expected.first_items(2 * job.front.rows_wanted())
    }
  })
}

test "suggest doesn't offer a trailer tire for a truck" with scenarios {
  with_studio(truck_studio, () => {
    expect run_command("suggest {truck} {for_truck}") == printed("""
      1 alternative for truck, rated at least 120N, with changes in millimeters
        #  tire              wheel      height  inner edge  outer edge  catalog names
        1  LT235/80R16 120R  7Jx16 ET0  -23.5   0           0           Road on Steel
      """)
  })
}

test "in a set, a trailer tire doesn't hide the truck tire of its size" with scenarios {
  with_studio(truck_studio, () => {
    expect run_command("sets {truck} {truck} --studio s --front truck --rear truck") == printed("""
      1 set for truck and truck, rated at least 120N and 120N, with changes in millimeters
        #  axle   tire              wheel      height  inner edge  outer edge  rake  catalog names
        1  front  LT235/80R16 120R  7Jx16 ET0  -23.5   0           0           0     Road on Steel
           rear   LT235/80R16 120R  7Jx16 ET0  -23.5   0           0                 Road on Steel
      """)
  })
}

test "each axle of a set goes by its own current tire's letters" with scenarios {
  with_studio(truck_studio, () => {
    trailer = "'ST235/85R16 120N' '7Jx16 ET0'"
    for (operands, front, rear) in [
      ("{truck} {trailer}", "LT235/80R16 120R", "ST235/80R16 124N"),
      ("{trailer} {truck}", "ST235/80R16 124N", "LT235/80R16 120R"),
    ] {
      output = run_command("sets {operands} --studio s --front truck --rear truck").stdout
      lines = output.lines()
      expect lines.size == 4 and cells(lines[2])[2] == front and cells(lines[3])[1] == rear
    }
  })
}

test "a trailer may have a trailer tire or a truck tire, but not a temporary spare" with scenarios {
  studio = Studio {
    ..truck_studio,
    cars: ["trailer,150,175,830,4,15,55,90"],
    tires: ["Spare,T195/95R16 120M", "Hauler,ST235/80R16 124N", "Road,LT235/80R16 120R"],
    wheels: ["Narrow,6Jx16 ET0"],
  }

  with_studio(studio, () => {
    expect run_command("suggest 'ST235/85R16 120M' '6Jx16 ET0' --studio s --car trailer")
      == printed("""
        2 alternatives for trailer, rated at least 120M, with changes in millimeters
          #  tire              wheel      height  inner edge  outer edge  catalog names
          1  ST235/80R16 124N  6Jx16 ET0  -23.5   0           0           Hauler on Narrow
          2  LT235/80R16 120R  6Jx16 ET0  -23.5   0           0           Road on Narrow
        """)
  })
}

test "the note on unjudged ratings counts a trailer tire like any other" with scenarios {
  studio = Studio {
    ..truck_studio,
    tires: ["Unmarked,ST235/80R16", "Hauler,ST235/80R16 124N"],
    wheels: ["Steel,7Jx16 ET0"],
  }

  with_studio(studio, () => {
    expect run_command("suggest {truck} {for_truck}") == printed(
      """
        No alternatives for truck, rated at least 120N.

        Left out 1 tire whose ratings aren't marked or aren't in the tables, such as ST235/80R16.
        """,
      exit_code: 1,
    )
  })
}
