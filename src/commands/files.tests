// Studio files that have a mistake, are saved in an odd way or change while a command runs.
import sim
import server/scenarios { run_command, write_file }
import /src/main { printed, refused, with_studio }
import /src/marking { Problem }
import /src/ratings
import ./studios { Studio, car_columns, coupe_studio, for_coupe, stock }

test "a mistake in a rating table is reported with its line" with scenarios {
  with_studio(coupe_studio, () => {
    command = "decode 245/40R19 --studio s"
    write_file("s/speeds.csv", "rating,kmh\nV,240\nH,210\n")
    expect run_command(command)
      == refused(`speeds.csv: line 3: "H": ` + ratings.RowProblem.falling.message)
    write_file("s/speeds.csv", "rating, kmh\nV, 240\n v,250\n")
    expect run_command(command)
      == refused(`speeds.csv: line 3: "v": this rating is already in the table`)
    write_file("s/loads.csv", "rating,kg\n98,heavy\n")
    expect run_command(command)
      == refused("loads.csv: line 2: kg: must be a number with at most 1 decimal places")
    expect run_command("decode 245/40R19 --studio t")
      == refused("t/loads.csv: no such file or folder")
  })
}

test "a mistake in a car's limits is reported with its line" with scenarios {
  (row, message) = each(
    ("coupe,1,1,1,1,1,1,1", `"coupe": this car is already in the table`),
    ("van,-1,1,1,1,1,1,1", "inner_mm: has to be from 0 to 25000"),
    ("van,1,1,1,1,1,2,1", "the least rim width is above the greatest"),
  )

  with_studio(Studio { ..coupe_studio, cars: coupe_studio.cars + [Text(row)] }, () => {
    expect run_command("compare {stock} {stock} {for_coupe}")
      == refused("cars.csv: line 4: {message}")
  })
}

test "a mistake in the catalog is reported with its line" with scenarios {
  with_studio(coupe_studio, () => {
    command = "suggest {stock} {for_coupe}"
    write_file("s/wheels.csv", "name,code\nA,9Jx20 ET42\nB,9Jx20\n")
    expect run_command(command)
      == refused(`wheels.csv: line 3: "9Jx20": ` + Problem.bad_offset.message)
    write_file("s/tires.csv", "name,marking\nA,7.50R16\n")
    expect run_command(command)
      == refused(`tires.csv: line 2: "7.50R16": ` + Problem.no_height.message)
  })
}

test "a file without its header is refused, and isn't taken for an empty one" with scenarios {
  with_studio(coupe_studio, () => {
    command = "suggest {stock} {for_coupe}"
    write_file("s/wheels.csv", "name,code\n")
    expect run_command(command)
      == printed("No alternatives for coupe, rated at least 98Y.", exit_code: 1)
    write_file("s/wheels.csv", each("", "Turbine,9Jx20 ET42\n", "A,9Jx20 ET42\nB,9Jx20 ET40\n"))
    expect run_command(command) == refused(`wheels.csv: the header has no column "name"`)
    write_file("s/tires.csv", "name,size\n")
    expect run_command(command) == refused(`tires.csv: the header has no column "marking"`)
  })
}

test "a file that isn't valid CSV is refused, and never read in part" with scenarios {
  with_studio(coupe_studio, () => {
    for (text, message) in [
      ("name,code,code\nA,9Jx20 ET42,9Jx20 ET40\n", "two columns have the same name, on line 1"),
      ("name,code\nA,9Jx20 ET42\n\"B,9Jx20 ET40\n", "a quote isn't closed, on line 3"),
      (
        "name,code\nA,9Jx20 ET42,5\n",
        "a row has a different number of cells than the header, on line 2",
      ),
    ] {
      write_file("s/wheels.csv", text)
      expect run_command("suggest {stock} {for_coupe}") == refused("wheels.csv: {message}")
    }
  })
}

test "a spreadsheet's way of saving a file doesn't change the answer" with scenarios {
  with_studio(coupe_studio, () => {
    command = "suggest {stock} {for_coupe}"
    before = run_command(command)
    expect before.exit_code == 0
    write_file("s/speeds.csv", "kmh, note, rating\n190,,t\n210,,h\n\n240,,v\n300,,y\n300,over,(y)")
    rows = coupe_studio.tires.join("\r\n")
    write_file("s/tires.csv", "\u{feff}name,marking\r\n{rows}\r\n\r\n")
    expect run_command(command) == before
  })
}

// The first version of each file only lets the front take the tire, and the second only the rear.
test "a file that's replaced while sets runs gives the answer of one version" with scenarios {
  (fits, cramped) = ("170,100,700,2,18,82,100", "100,100,700,2,18,82,100")
  (file, first, second) = each(
    (
      "s/cars.csv",
      "{car_columns}\na,{fits}\nb,{cramped}\n",
      "{car_columns}\na,{cramped}\nb,{fits}\n",
    ),
    ("s/loads.csv", "rating,kg\n95,1\n100,1\n98,1\n", "rating,kg\n98,1\n100,1\n95,1\n"),
    ("s/speeds.csv", "rating,kmh\nH,1\nY,1\nV,1\n", "rating,kmh\nV,1\nY,1\nH,1\n"),
  )

  studio = Studio {
    ..coupe_studio,
    cars: ["a,{fits}", "b,{fits}"],
    tires: ["Sport 20,245/35R20 100Y"],
    wheels: ["Turbine,8.5Jx20 ET35"],
  }

  with_studio(studio, () => {
    operands = "'245/40R19 95H' '8.5Jx19 ET35' '245/40R19 98V' '8.5Jx19 ET35'"
    command = "sets {operands} --studio s --front a --rear b"
    expect run_command(command).exit_code == 0

    // It's replaced before each of the command's file operations in turn, until there are no more.
    for operation in 1..1000 {
      write_file(file, first)
      (outcome, replaced) = sim.pause_at_file_operation(
        operation,
        1m,
        () => run_command(command),
        _ => write_file(file, second),
      )

      expect outcome == printed("No sets for a and b, rated at least 95H and 98V.", exit_code: 1)
      if replaced is none {
        expect operation > 5  // It reads five files.
        return
      }
    }

    panic("the command never ran out of file operations")
  })
}
