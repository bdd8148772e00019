// What --spacer changes in suggest's list.
import server/scenarios { run_command }
import /src/main { cells, printed, with_studio }
import ./studios { Studio, coupe_studio, for_coupe, mixed_studio, stock }

test "--spacer changes the edges, the limits and the order" with scenarios {
  studio = Studio {
    ..coupe_studio,
    tires: ["Sport 20,245/35R20 98Y", "Light 20,245/35R20 95Y"],
    wheels: [
      "Turbine,8.5Jx20 ET38",
      "Blade,8.5Jx20 ET44",
      "Spoke,8.5Jx20 ET52",
      "Dish,8.5Jx20 ET30",
    ],
  }

  with_studio(studio, () => {
    expect run_command("suggest {stock} {for_coupe} --spacer 10") == printed("""
      4 alternatives for coupe, rated at least 98Y, with changes in millimeters
        #  tire           wheel                        height  inner edge   outer edge   catalog names
        1  245/35R20 98Y  8.5Jx20 ET44 + 10 mm spacer  +0.9    1.0 outward  1.0 outward  Sport 20 on Blade
        2  245/35R20 98Y  8.5Jx20 ET38                 +0.9    3.0 inward   3.0 inward   Sport 20 on Turbine
        3  245/35R20 98Y  8.5Jx20 ET30                 +0.9    5.0 outward  5.0 outward  Sport 20 on Dish
        4  245/35R20 98Y  8.5Jx20 ET52 + 10 mm spacer  +0.9    7.0 inward   7.0 inward   Sport 20 on Spoke
      """)

    expect run_command("suggest {stock} {for_coupe}") == printed("""
      3 alternatives for coupe, rated at least 98Y, with changes in millimeters
        #  tire           wheel         height  inner edge   outer edge   catalog names
        1  245/35R20 98Y  8.5Jx20 ET38  +0.9    3.0 inward   3.0 inward   Sport 20 on Turbine
        2  245/35R20 98Y  8.5Jx20 ET30  +0.9    5.0 outward  5.0 outward  Sport 20 on Dish
        3  245/35R20 98Y  8.5Jx20 ET44  +0.9    9.0 inward   9.0 inward   Sport 20 on Blade
      """)
  })
}

test "--spacer goes with --rim and --top, and prints no trailing zeros" with scenarios {
  studio = Studio {
    ..coupe_studio,
    tires: ["Sport 20,245/35R20 98Y", "Concept 21,255/30R21 98Y"],
    wheels: [
      "Blade 21,9Jx21 ET44",
      "Limit,8.5Jx20 ET55",
      "Past,8.5Jx20 ET55.5",
      "Turbine,20x8.5 ET42",
      "Mesh,8.5Jx20 ET36",
    ],
  }

  with_studio(studio, () => {
    expect run_command("suggest {stock} {for_coupe} --spacer 7.50 --rim 20 --top 2") == printed("""
      The best 2 of 3 alternatives for coupe, rated at least 98Y, with changes in millimeters
        #  tire           wheel                        height  inner edge   outer edge   catalog names
        1  245/35R20 98Y  20x8.5 ET42 + 7.5 mm spacer  +0.9    0.5 outward  0.5 outward  Sport 20 on Turbine
        2  245/35R20 98Y  8.5Jx20 ET36                 +0.9    1.0 inward   1.0 inward   Sport 20 on Mesh
      """)
  })
}

test "a wheel that's equally close either way goes on bare" with scenarios {
  studio = Studio {
    ..coupe_studio,
    tires: ["Sport 20,245/35R20 98Y"],
    wheels: ["Even,8.5Jx20 ET40", "Just over,8.5Jx20 ET40.5", "Low,8.5Jx20 ET30"],
  }

  with_studio(studio, () => {
    expect run_command("suggest {stock} {for_coupe} --spacer 10") == printed("""
      3 alternatives for coupe, rated at least 98Y, with changes in millimeters
        #  tire           wheel                          height  inner edge   outer edge   catalog names
        1  245/35R20 98Y  8.5Jx20 ET40.5 + 10 mm spacer  +0.9    4.5 outward  4.5 outward  Sport 20 on Just over
        2  245/35R20 98Y  8.5Jx20 ET40                   +0.9    5.0 inward   5.0 inward   Sport 20 on Even
        3  245/35R20 98Y  8.5Jx20 ET30                   +0.9    5.0 outward  5.0 outward  Sport 20 on Low
      """)
  })
}

test "a wheel on a spacer is an alternative, even just where the current one is" with scenarios {
  studio = Studio {
    ..coupe_studio,
    tires: ["Sport 19,245/40R19 98Y"],
    wheels: ["Mesh,8.5Jx19 ET35", "Mesh high,8.5Jx19 ET45"],
  }

  with_studio(studio, () => {
    expect run_command("suggest {stock} {for_coupe} --spacer 10") == printed("""
      1 alternative for coupe, rated at least 98Y, with changes in millimeters
        #  tire           wheel                        height  inner edge  outer edge  catalog names
        1  245/40R19 98Y  8.5Jx19 ET45 + 10 mm spacer  0       0           0           Sport 19 on Mesh high
      """)
  })
}

test "a spacer may take an offset below zero" with scenarios {
  studio = Studio {
    ..coupe_studio,
    loads: ["109,1030", "115,1215"],
    speeds: ["Q,160", "S,180"],
    tires: ["Trail 16,265/70R16 115S"],
    wheels: ["Steel,16x8 ET-12", "Alloy,16x8 ET0", "Factory,16x7.5 ET30"],
  }

  with_studio(studio, () => {
    current = "'31x10.50R15 109Q' '15x8 ET-19'"
    expect run_command("suggest {current} --studio s --car truck --spacer 25.4") == printed("""
      3 alternatives for truck, rated at least 109Q, with changes in millimeters
        #  tire            wheel                         height  inner edge   outer edge   catalog names
        1  265/70R16 115S  16x8 ET0 + 25.4 mm spacer     -10.0   7.3 outward  5.6 outward  Trail 16 on Alloy
        2  265/70R16 115S  16x8 ET-12                    -10.0   6.2 inward   7.9 inward   Trail 16 on Steel
        3  265/70R16 115S  16x7.5 ET30 + 25.4 mm spacer  -10.0   22.8 inward  24.5 inward  Trail 16 on Factory
      """)
  })
}

test "a spacer that's too thin to clear the suspension finds nothing" with scenarios {
  studio = Studio {
    ..coupe_studio,
    tires: ["Sport 20,245/35R20 98Y"],
    wheels: ["Spoke,8.5Jx20 ET53"],
  }

  with_studio(studio, () => {
    expect run_command("suggest {stock} {for_coupe} --spacer 5")
      == printed("No alternatives for coupe, rated at least 98Y.", exit_code: 1)
  })
}

test "a row doesn't name a spacer that its pair would stick out on" with scenarios {
  studio = Studio {
    ..coupe_studio,
    tires: ["Sport,245/35R20 98Y", "Wide,255/35R20 98Y"],
    wheels: ["Blade,8.5Jx20 ET42.5"],
    cars: ["coupe,170,92,700,2,18,82,100"],
  }

  with_studio(studio, () => {
    expect run_command("suggest {stock} {for_coupe} --spacer 10") == printed("""
      2 alternatives for coupe, rated at least 98Y, with changes in millimeters
        #  tire           wheel                          height  inner edge   outer edge   catalog names
        1  245/35R20 98Y  8.5Jx20 ET42.5 + 10 mm spacer  +0.9    2.5 outward  2.5 outward  Sport on Blade
        2  255/35R20 98Y  8.5Jx20 ET42.5                 +7.9    12.5 inward  2.5 inward   Wide on Blade
      """)
  })
}

test "each wheel goes on whichever way it fits, and is left out if it fits neither" with scenarios {
  studio = Studio {
    ..mixed_studio,
    cars: ["coupe,180,92.5,700,2,18,82,100"],
    tires: ["Tourer 20,255/35R20 100Y"],
    wheels: ["Turbine,9Jx20 ET42", "Blade,9Jx20 ET45", "Dish,9Jx20 ET34"],
  }

  with_studio(studio, () => {
    expect run_command("suggest {stock} {for_coupe} --spacer 10") == printed("""
      2 alternatives for coupe, rated at least 98Y, with changes in millimeters
        #  tire            wheel                      height  inner edge   outer edge   catalog names
        1  255/35R20 100Y  9Jx20 ET45 + 10 mm spacer  +7.9    5.0 inward   5.0 outward  Tourer 20 on Blade
        2  255/35R20 100Y  9Jx20 ET42                 +7.9    12.0 inward  2.0 inward   Tourer 20 on Turbine
      """)
  })
}

test "a pair that only fits on the spacer is listed on it, though that's no closer" with scenarios {
  studio = Studio {
    ..coupe_studio,
    cars: ["coupe,165,100,700,2,18,82,100"],
    tires: ["Tourer 20,255/35R20 100Y", "Sport 19,245/40R19 98Y"],
    wheels: ["Turbine,9Jx20 ET40", "Mesh,8.5Jx19 ET35"],
  }

  with_studio(studio, () => {
    expect run_command("suggest {stock} {for_coupe} --spacer 10") == printed("""
      1 alternative for coupe, rated at least 98Y, with changes in millimeters
        #  tire            wheel                      height  inner edge  outer edge    catalog names
        1  255/35R20 100Y  9Jx20 ET40 + 10 mm spacer  +7.9    0           10.0 outward  Tourer 20 on Turbine
      """)
  })
}

test "the current size is listed if it only fits on the spacer" with scenarios {
  studio = Studio {
    ..coupe_studio,
    cars: ["coupe,155,100,700,2,18,82,100"],
    tires: ["Sport 20,245/35R20 98Y", "Sport 19,245/40R19 98Y"],
    wheels: ["Turbine,8.5Jx20 ET38", "Dish,8.5Jx20 ET30", "Mesh,8.5Jx19 ET35"],
  }

  with_studio(studio, () => {
    expect run_command("suggest {stock} {for_coupe} --spacer 10") == printed("""
      3 alternatives for coupe, rated at least 98Y, with changes in millimeters
        #  tire           wheel                        height  inner edge    outer edge    catalog names
        1  245/35R20 98Y  8.5Jx20 ET30                 +0.9    5.0 outward   5.0 outward   Sport 20 on Dish
        2  245/35R20 98Y  8.5Jx20 ET38 + 10 mm spacer  +0.9    7.0 outward   7.0 outward   Sport 20 on Turbine
        3  245/40R19 98Y  8.5Jx19 ET35 + 10 mm spacer  0       10.0 outward  10.0 outward  Sport 19 on Mesh
      """)
  })
}

test "the thinnest and the thickest spacer are named exactly" with scenarios {
  (given, offset, shown) = each(("0.001", 36, "0.001"), ("100.0000", 135, "100"))
  studio = Studio {
    ..coupe_studio,
    tires: ["Sport,245/35R20 98Y"],
    wheels: ["Blade,8.5Jx20 ET{offset}"],
  }

  with_studio(studio, () => {
    output = run_command("suggest {stock} {for_coupe} --spacer {given}").stdout
    expect cells(output.lines()[2])[2] == "8.5Jx20 ET{offset} + {shown} mm spacer"
  })
}

test "any other thickness is refused" with scenarios {
  with_studio(coupe_studio, () => {
    given = each("0", "-5", "100.001", "0.0001", "7.5001", "10mm", "7,5", "''")
    outcome = run_command("suggest {stock} {for_coupe} --spacer {given}")
    expect outcome.exit_code == 2 and outcome.stdout == "" and outcome.stderr.contains("--spacer")
  })
}

test "compare and sets don't take --spacer" with scenarios {
  with_studio(coupe_studio, () => {
    command = each(
      "compare {stock} {stock} {for_coupe}",
      "sets {stock} {stock} --studio s --front coupe --rear coupe",
    )
    expect run_command(command).exit_code == 0
    outcome = run_command("{command} --spacer 10")
    expect outcome.exit_code == 2 and outcome.stdout == "" and outcome.stderr.contains("--spacer")
  })
}
