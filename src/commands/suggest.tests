// What suggest lists. spacer.tests has more on --spacer.
import server/scenarios { run_command }
import /src/main { cells, printed, refused, with_studio }
import ./model { DrawnSpacer, Job }
import ./studios {
  Studio, coupe_studio, for_coupe, for_truck, heavy_studio, mixed_studio, stock, truck,
  truck_studio,
}

test "suggest ranks the catalog's alternatives" with scenarios {
  with_studio(coupe_studio, () => {
    expect run_command("suggest {stock} {for_coupe}") == printed("""
      3 alternatives for coupe, rated at least 98Y, with changes in millimeters
        #  tire               wheel         height  inner edge    outer edge    catalog names
        1  255/30ZR21 (98Y)   9Jx21 ET37    +7.8    7.0 inward    3.0 outward   Concept on Blade
        2  255/35R20 100Y XL  9Jx20 ET42    +7.9    12.0 inward   2.0 inward    Tourer, XL on Turbine
        3  245/40R19 98Y      8.5Jx19 ET25  0       10.0 outward  10.0 outward  Stock on Flush
      """)
  })
}

test "suggest's options narrow or widen the list" with scenarios {
  with_studio(coupe_studio, () => {
    expect run_command("suggest {stock} {for_coupe} --rim 20 --load 95 --speed h --top 2")
      == printed("""
        The best 2 of 3 alternatives for coupe, rated at least 95H, with changes in millimeters
          #  tire            wheel       height  inner edge   outer edge  catalog names
          1  245/35R20 95Y   9Jx20 ET42  +0.9    7.0 inward   7.0 inward  Light on Turbine
          2  255/35R20 100H  9Jx20 ET42  +7.9    12.0 inward  2.0 inward  Winter on Turbine
        """)

    expect run_command("suggest {stock} {for_coupe} --top {Int.max_value()}").stdout.lines().size
      == 5
    expect run_command("suggest {stock} {for_coupe} --rim 20.5")
      == printed("No alternatives for coupe, rated at least 98Y.", exit_code: 1)
    expect run_command("suggest {stock} {for_coupe} {each("--top 0", "--rim 0")}").exit_code == 2
  })
}

test "suggest lists ten unless --top says otherwise" with scenarios {
  wheels = List.filled_by(11, at => "W,8.5Jx19 ET{36 + at}")
  with_studio(Studio { ..coupe_studio, wheels }, () => {
    for (option, title, rows) in [
      ("", "The best 10 of 11 alternatives", 10),
      ("--top 1", "The best 1 of 11 alternatives", 1),
      ("--top 11", "11 alternatives", 11),
      ("--top 12", "11 alternatives", 11),
    ] {
      output = run_command("suggest {stock} {for_coupe} {option}").stdout
      expect output.starts_with("{title} for") and output.lines().size == rows + 2
    }
  })
}

test "suggest prints the rim's edges where the rim is wider than its tire" with scenarios {
  studio = Studio {
    ..coupe_studio,
    cars: ["stretched,180,110,700,2,18,82,120"],
    tires: ["Stock,245/40R19 98Y"],
    wheels: ["Narrow,9Jx19 ET35", "Wide,10Jx19 ET38", "Widest,11Jx19 ET32"],
  }

  with_studio(studio, () => {
    options = "--studio s --car stretched"

    // The tire is 245 mm wide, and the rims are 228.6, 254 and 279.4 mm.
    expect run_command("suggest {stock} {options}") == printed("""
      3 alternatives for stretched, rated at least 98Y, with changes in millimeters
        #  tire           wheel        height  inner edge   outer edge    catalog names
        1  245/40R19 98Y  9Jx19 ET35   0       0            0             Stock on Narrow
        2  245/40R19 98Y  10Jx19 ET38  0       7.5 inward   1.5 outward   Stock on Wide
        3  245/40R19 98Y  11Jx19 ET32  0       14.2 inward  20.2 outward  Stock on Widest
      """)

    // Here the current rim is wider than its tire too.
    expect run_command("suggest '245/40R19 98Y' '10Jx19 ET38' {options}") == printed("""
      2 alternatives for stretched, rated at least 98Y, with changes in millimeters
        #  tire           wheel        height  inner edge   outer edge    catalog names
        1  245/40R19 98Y  9Jx19 ET35   0       7.5 outward  1.5 inward    Stock on Narrow
        2  245/40R19 98Y  11Jx19 ET32  0       6.7 inward   18.7 outward  Stock on Widest
      """)
  })
}

test "a name in the catalog can't add lines or control the terminal" with scenarios {
  with_studio(Studio { ..coupe_studio, wheels: ["\"A\n\u{1b}[2J\",9Jx20 ET42"] }, () => {
    output = run_command("suggest {stock} {for_coupe}").stdout
    expect output.lines().size == 3 and not output.contains("\u{1b}")
  })
}

test "suggest needs the current tire's ratings, and each option replaces only its own"
    with scenarios {
  with_studio(coupe_studio, () => {
    for (marked, options, needed, names) in [
      ("95H", "", "95H", "Light; Winter; Tourer, XL"),
      ("95V", "", "95V", "Light; Tourer, XL"),
      ("98/95H", "", "98H", "Winter; Tourer, XL"),
      ("95H", "--load 100", "100H", "Winter; Tourer, XL"),
      ("95H", "--speed v", "95V", "Light; Tourer, XL"),
      ("100Y", "--load 95", "95Y", "Light; Tourer, XL"),
      ("101W", "--load 98 --speed T", "98T", "Winter; Tourer, XL"),
      ("", "--load 98 --speed Y", "98Y", "Tourer, XL"),
    ] {
      command = "suggest '245/40R19 {marked}' '8.5Jx19 ET35' {for_coupe} --rim 20 {options}"
      output = run_command(command).stdout
      expect output.contains("rated at least {needed},")
      listed = output.lines()[2..].map(line => Text(cells(line)[6].trim_suffix(" on Turbine")))
      expect listed.join("; ") == names
    }

    expect run_command("suggest '245/40R19 101Y' '8.5Jx19 ET35' {for_coupe}")
      == refused(`"101": the required rating isn't in loads.csv`)
    expect run_command("suggest 245/40R19 '8.5Jx19 ET35' {for_coupe} --speed Y")
      == refused("--load is needed: the current tire's marking has no ratings")
  })
}

test "a stronger tire of the current size is offered when the current one is too weak"
    with scenarios {
  with_studio(heavy_studio, () => {
    expect run_command("suggest {stock} {for_coupe} --load 101") == printed("""
      3 alternatives for coupe, rated at least 101Y, with changes in millimeters
        #  tire              wheel         height  inner edge   outer edge   catalog names
        1  HL245/35R20 101Y  8.5Jx20 ET35  +0.9    0            0            Heavy 20 on Turbine 20
        2  HL245/40R19 101Y  8.5Jx19 ET35  0       0            0            Heavy 19 on Mesh 19
        3  HL245/40R19 101Y  8.5Jx19 ET30  0       5.0 outward  5.0 outward  Heavy 19 on Deep 19
      """)
  })
}

test "the current size is left out when the current tire is good enough" with scenarios {
  with_studio(heavy_studio, () => {
    expect run_command("suggest {stock} {for_coupe} --load 95") == printed("""
      3 alternatives for coupe, rated at least 95Y, with changes in millimeters
        #  tire              wheel         height  inner edge   outer edge   catalog names
        1  HL245/35R20 101Y  8.5Jx20 ET35  +0.9    0            0            Heavy 20 on Turbine 20
        2  245/40R19 98Y     8.5Jx19 ET30  0       5.0 outward  5.0 outward  Sport 19 on Deep 19
        3  HL245/40R19 101Y  8.5Jx19 ET30  0       5.0 outward  5.0 outward  Heavy 19 on Deep 19
      """)
  })
}

test "the current size is counted and obeys --rim and --top, when the current tire has no ratings"
    with scenarios {
  with_studio(heavy_studio, () => {
    options = "{for_coupe} --load 98 --speed W --rim 19 --top 3"
    expect run_command("suggest 245/40R19 '8.5Jx19 ET35' {options}") == printed("""
      The best 3 of 4 alternatives for coupe, rated at least 98W, with changes in millimeters
        #  tire              wheel         height  inner edge   outer edge   catalog names
        1  245/40R19 98Y     8.5Jx19 ET35  0       0            0            Sport 19 on Mesh 19
        2  HL245/40R19 101Y  8.5Jx19 ET35  0       0            0            Heavy 19 on Mesh 19
        3  245/40R19 98Y     8.5Jx19 ET30  0       5.0 outward  5.0 outward  Sport 19 on Deep 19
      """)
  })
}

test "suggest doesn't offer a trailer tire for a truck" with scenarios {
  with_studio(truck_studio, () => {
    expect run_command("suggest {truck} {for_truck}") == printed("""
      1 alternative for truck, rated at least 120N, with changes in millimeters
        #  tire              wheel      height  inner edge  outer edge  catalog names
        1  LT235/80R16 120R  7Jx16 ET0  -23.5   0           0           Road on Steel
      """)
  })
}

test "a trailer may have a trailer tire or a truck tire, but not a temporary spare" with scenarios {
  studio = Studio {
    ..truck_studio,
    cars: ["trailer,150,175,830,4,15,55,90"],
    tires: ["Spare,T195/95R16 120M", "Hauler,ST235/80R16 124N", "Road,LT235/80R16 120R"],
    wheels: ["Narrow,6Jx16 ET0"],
  }

  with_studio(studio, () => {
    expect run_command("suggest 'ST235/85R16 120M' '6Jx16 ET0' --studio s --car trailer")
      == printed("""
        2 alternatives for trailer, rated at least 120M, with changes in millimeters
          #  tire              wheel      height  inner edge  outer edge  catalog names
          1  ST235/80R16 124N  6Jx16 ET0  -23.5   0           0           Hauler on Narrow
          2  LT235/80R16 120R  6Jx16 ET0  -23.5   0           0           Road on Narrow
        """)
  })
}

test "suggest says when it can't judge a tire's ratings" with scenarios {
  with_studio(Studio { ..coupe_studio, tires: ["A,255/35R20 100W", "B,255/35ZR20"] }, () => {
    expect run_command("suggest {stock} {for_coupe}") == printed(
      """
        No alternatives for coupe, rated at least 98Y.

        Left out 2 tires whose ratings aren't marked or aren't in the tables, such as 255/35R20 100W.
        """,
      exit_code: 1,
    )
  })
}

test "with --rim, suggest only counts the tires of that diameter as left out" with scenarios {
  with_studio(Studio { ..coupe_studio, tires: ["A,255/35R20 100W", "B,255/30ZR21"] }, () => {
    expect run_command("suggest {stock} {for_coupe} --rim 21").stdout.lines()[2..] == [
      "Left out 1 tire whose ratings aren't marked or aren't in the tables, such as 255/30ZR21.",
    ]
    expect run_command("suggest {stock} {for_coupe} --rim 19")
      == printed("No alternatives for coupe, rated at least 98Y.", exit_code: 1)
  })
}

test "with --rim, a list of wide rims is followed by the note on that diameter's tires"
    with scenarios {
  studio = Studio {
    ..mixed_studio,
    cars: ["stretched,180,110,700,2,18,82,120"],
    tires: ["Show 21,255/30R21", "Sport 20,245/35R20 98Y", "Winter 20,255/35R20 100H"],
    wheels: ["Widest,11Jx20 ET32", "Wide,10Jx20 ET38", "Mesh,8.5Jx19 ET30"],
  }

  with_studio(studio, () => {
    expect run_command("suggest {stock} --studio s --car stretched --rim 20") == printed("""
      2 alternatives for stretched, rated at least 98Y, with changes in millimeters
        #  tire           wheel        height  inner edge   outer edge    catalog names
        1  245/35R20 98Y  10Jx20 ET38  +0.9    7.5 inward   1.5 outward   Sport 20 on Wide
        2  245/35R20 98Y  11Jx20 ET32  +0.9    14.2 inward  20.2 outward  Sport 20 on Widest

      Left out 1 tire whose ratings aren't marked or aren't in the tables, such as 255/35R20 100H.
      """)
  })
}

test "the note on unjudged ratings counts a trailer tire like any other" with scenarios {
  studio = Studio {
    ..truck_studio,
    tires: ["Unmarked,ST235/80R16", "Hauler,ST235/80R16 124N"],
    wheels: ["Steel,7Jx16 ET0"],
  }

  with_studio(studio, () => {
    expect run_command("suggest {truck} {for_truck}") == printed(
      """
        No alternatives for truck, rated at least 120N.

        Left out 1 tire whose ratings aren't marked or aren't in the tables, such as ST235/80R16.
        """,
      exit_code: 1,
    )
  })
}

test "suggest prints what a plain model does" (drawn: Job, offered: DrawnSpacer) with scenarios {
  job = each(
    drawn,
    drawn.stocked_with_current_size(),
    drawn.stocked_with_each_offset(),
    drawn.stocked_with_each_prefix(),
  )
  spacer: DrawnSpacer? = each(none, offered)
  with_studio(job.studio(), () => {
    var options = "{for_coupe}{job.rating_options()}{job.listing_options()}"
    if spacer is not none { options.add(" --spacer {offered.millimeters()}") }
    outcome = run_command("suggest {job.operands()} {options}")
    (lines, expected) = (outcome.stdout.lines(), job.listing(spacer))
    if expected.is_empty() {
      expect outcome.exit_code == 1 and lines.size == 1 and lines[0].starts_with("No alternatives")
    } else {
      expect outcome.exit_code == 0 and lines[0].words().has("{expected.size}")
      expect lines[2..].map(line => cells(line)) == expected.first_items(job.rows_wanted())
    }
  })
}
