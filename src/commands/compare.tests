// compare's table, and its verdict on a pair.
import server/scenarios { run_command }
import /src/main { cells, printed, refused, with_studio }
import ./model { DrawnTire, DrawnWheel, Job }
import ./studios { coupe_studio, for_coupe, for_truck, mixed_studio, stock, truck, truck_studio }

// Returns the exit code, and the lines that follow the table.
fn verdict(arguments: Str) -> (Int, List<Text>) {
  outcome = run_command("compare {arguments}")
  (outcome.exit_code, outcome.stdout.lines()[12..].map(line => Text(line)))
}

test "compare prints how far each edge moves" with scenarios {
  with_studio(coupe_studio, () => {
    expect run_command("compare {stock} '255/35R20 99Y' '9Jx20 ET42'") == printed("""
      In millimeters, with edges measured from the center of the hub's face
                          now           new           change
        overall height    678.6         686.5         +7.9
        sidewall          98.0          89.3          -8.8
        tire width        245.0         255.0         +10.0
        rim width         215.9         228.6         +12.7
        tire, inner edge  157.5 inward  169.5 inward  12.0 inward
        tire, outer edge  87.5 outward  85.5 outward  2.0 inward
        rim, inner edge   143.0 inward  156.3 inward  13.4 inward
        rim, outer edge   73.0 outward  72.3 outward  0.7 inward
        tire, top edge    339.3 up      343.3 up      4.0 up
      """)
  })
}

test "compare refuses a tire on a wheel of another diameter" with scenarios {
  with_studio(coupe_studio, () => {
    mismatch = "33x12.50R16.5 '9Jx16 ET0'"
    expect run_command(each("compare {stock} {mismatch}", "compare {mismatch} {stock}"))
      == refused("33x12.50R16.5 can't go on 9Jx16 ET0: it needs a rim of 16.5 inches, not 16")
  })
}

test "compare names each limit that's broken" with scenarios {
  with_studio(coupe_studio, () => {
    expect verdict("{stock} '255/35R20 99Y' '9Jx20 ET42.5' {for_coupe}")
      == (0, ["This is within the limits for coupe."])
    expect verdict("{stock} '255/35R20 99Y' '9Jx20 ET42.51' {for_coupe}")
      == (1, ["This is outside the limits for coupe", "  it reaches 0.01 mm too far inward"])
    expect verdict("{stock} '275/55R17 99Y' '8Jx17 ET20' {for_coupe}").1[1..] == [
      "  it reaches 17.5 mm too far outward",
      "  it's 34.3 mm too tall for the opening",
      "  the height changes by 55.7 mm, which is over 2%",
      "  the rim's diameter is under 18 inches",
      "  the rim's width is under 82% of the tire's",
    ]

    expect verdict("{stock} '245/40R19 98Y' '10Jx19 ET35' {for_coupe}").1[1..]
      == ["  the rim's width is over 100% of the tire's"]
  })
}

test "compare prints its table and its verdict for a pair that just reaches a limit"
    with scenarios {
  with_studio(mixed_studio, () => {
    expect run_command("compare {stock} '255/35R20 100Y' '9Jx20 ET42.5' {for_coupe}") == printed("""
      In millimeters, with edges measured from the center of the hub's face
                          now           new           change
        overall height    678.6         686.5         +7.9
        sidewall          98.0          89.3          -8.8
        tire width        245.0         255.0         +10.0
        rim width         215.9         228.6         +12.7
        tire, inner edge  157.5 inward  170.0 inward  12.5 inward
        tire, outer edge  87.5 outward  85.0 outward  2.5 inward
        rim, inner edge   143.0 inward  156.8 inward  13.9 inward
        rim, outer edge   73.0 outward  71.8 outward  1.2 inward
        tire, top edge    339.3 up      343.3 up      4.0 up

      This is within the limits for coupe.
      """)
  })
}

test "compare needs a car that the studio has" with scenarios {
  with_studio(coupe_studio, () => {
    command = "compare {stock} {stock} --studio s"
    expect run_command(command) == refused("--car is needed: it picks one of the studio's limits")
    expect run_command("{command} --car van")
      == refused(`"van": not in cars.csv, which has: coupe, truck`)
  })
}

test "compare holds the new tire to the current one's ratings, or to those that are named"
    with scenarios {
  with_studio(coupe_studio, () => {
    for (marked, options, reasons) in [
      ("100(Y)", "", ""),
      ("95V", "", "the load index 95 is below 98; the speed symbol V is below Y"),
      ("95V", "--load 95 --speed h", ""),
      ("98Y", "--load 100", "the load index 98 is below 100"),
      ("98W", "--speed T", "the speed symbol W isn't in the table"),
      ("", "", "the tire has no load index or speed symbol"),
    ] {
      (code, lines) = verdict("{stock} '245/40R19 {marked}' '8.5Jx19 ET35' {for_coupe} {options}")
      expect lines[1..].map(line => Text(line.trim())).join("; ") == reasons
      expect code == if reasons.is_empty() { 0 } else { 1 }
    }
  })
}

test "the required ratings have to be known" with scenarios {
  with_studio(coupe_studio, () => {
    command = "compare 245/40ZR19 '8.5Jx19 ET35' {stock} {for_coupe}"
    expect run_command(command)
      == refused("--load is needed: the current tire's marking has no ratings")
    expect run_command("{command} --load 98")
      == refused("--speed is needed: the current tire's marking has no ratings")
    expect run_command("{command} --load 98 --speed Z")
      == refused(`"Z": the required rating isn't in speeds.csv`)
    expect run_command("{command} --load 98 --speed Y").exit_code == 0
    expect run_command("compare {stock} {stock} {each("--car coupe", "--load 98", "--speed Y")}")
      == refused("--studio is needed: it has the limits for --car, --load and --speed")
  })
}

test "compare rejects a trailer tire for a truck" with scenarios {
  with_studio(truck_studio, () => {
    expect run_command("compare {truck} 'ST235/80R16 124M' '7Jx16 ET0' {for_truck}") == printed(
      """
        In millimeters, with edges measured from the center of the hub's face
                            now            new            change
          overall height    805.9          782.4          -23.5
          sidewall          199.8          188.0          -11.8
          tire width        235.0          235.0          0
          rim width         177.8          177.8          0
          tire, inner edge  117.5 inward   117.5 inward   0
          tire, outer edge  117.5 outward  117.5 outward  0
          rim, inner edge   88.9 inward    88.9 inward    0
          rim, outer edge   88.9 outward   88.9 outward   0
          tire, top edge    403.0 up       391.2 up       11.8 down

        This is outside the limits for truck
          the speed symbol M is below N
          the tire is for trailers only
        """,
      exit_code: 1,
    )
  })
}

test "compare gives every reason against a spare, with its kind last" with scenarios {
  with_studio(mixed_studio, () => {
    expect run_command("compare {stock} 'T135/80D17 103M' '4Bx17 ET40' {for_coupe}") == printed(
      """
        In millimeters, with edges measured from the center of the hub's face
                            now           new           change
          overall height    678.6         647.8         -30.8
          sidewall          98.0          108.0         +10.0
          tire width        245.0         135.0         -110.0
          rim width         215.9         101.6         -114.3
          tire, inner edge  157.5 inward  107.5 inward  50.0 outward
          tire, outer edge  87.5 outward  27.5 outward  60.0 inward
          rim, inner edge   143.0 inward  90.8 inward   52.2 outward
          rim, outer edge   73.0 outward  10.8 outward  62.2 inward
          tire, top edge    339.3 up      323.9 up      15.4 down

        This is outside the limits for coupe
          the height changes by 30.8 mm, which is over 2%
          the rim's diameter is under 18 inches
          the rim's width is under 82% of the tire's
          the speed symbol M is below Y
          the tire is a temporary spare
        """,
      exit_code: 1,
    )
  })
}

test "a temporary spare is compare's last reason, and is only judged given a studio"
    with scenarios {
  with_studio(truck_studio, () => {
    operands = "{truck} T235/80R16 '7Jx16 ET40'"
    (exit_code, lines) = verdict("{operands} {for_truck}")
    expect exit_code == 1
    expect lines[1..] == [
      "  it reaches 7.5 mm too far inward",
      "  the tire has no load index or speed symbol",
      "  the tire is a temporary spare",
    ]

    expect run_command("compare {operands}").exit_code == 0
  })
}

test "compare judges a pair as a plain model does" (job: Job, tire: DrawnTire, drawn: DrawnWheel)
    with scenarios {
  with_studio(job.studio(), () => {
    wheel = DrawnWheel { ..drawn, rim: tire.rim }
    operands = "{job.operands()} '{tire.marking()}' '{wheel.code()}'"
    outcome = run_command("compare {operands} {for_coupe}{job.rating_options()}")
    lines = outcome.stdout.lines()
    expect lines[6..10].map(line => Text(cells(line)[3])) == job.printed_moves(tire, wheel)
    if job.fits(tire, wheel) {
      expect outcome.exit_code == 0 and lines[12..] == ["This is within the limits for coupe."]
    } else {
      expect outcome.exit_code == 1 and lines[12] == "This is outside the limits for coupe"
      expect lines.size > 13
    }
  })
}
