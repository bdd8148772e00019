// What sets lists.
import server/scenarios { CommandResult, run_command }
import /src/main { cells, printed, refused, with_studio }
import ./model { SetsJob }
import ./studios {
  Studio, coupe_studio, gt_front, gt_rear, gt_studio, mixed_studio, stock, truck, truck_studio,
}

fn run_sets(options: Str, front: Str = gt_front, rear: Str = gt_rear) -> CommandResult {
  run_command("sets {front} {rear} --studio s --front 'gt front' --rear 'gt rear' {options}")
}

test "sets ranks the catalog's matched sets" with scenarios {
  with_studio(gt_studio, () => {
    expect run_sets("") == printed("""
      2 sets for gt front and gt rear, rated at least 94Y and 96Y, with changes in millimeters
        #  axle   tire              wheel         height  inner edge  outer edge  rake  catalog names
        1  front  245/35ZR20 (95Y)  8.5Jx20 ET38  +0.9    3.0 inward  3.0 inward  -1.5  Sport D on Turbine 2
           rear   275/30R20 97Y     9.5Jx20 ET45  -2.1    3.0 inward  3.0 inward        Sport F on Turbine 4
        2  front  245/45R18 96Y     8.5Jx18 ET35  -0.9    0           0           +1.5  Touring A on Mesh 1
           rear   275/40R18 100Y    9.5Jx18 ET42  +2.1    0           0                 Touring B on Mesh 2
      """)
  })
}

test "sets exits with 1 if there are none" with scenarios {
  with_studio(gt_studio, () => {
    expect run_sets("--rim 20 --rake 1.499")
      == printed("No sets for gt front and gt rear, rated at least 94Y and 96Y.", exit_code: 1)
  })
}

test "a larger --rake finds more sets, and --top lists the best" with scenarios {
  with_studio(Studio { ..gt_studio, tires: gt_studio.tires + ["Show A,255/30R21"] }, () => {
    expect run_sets("--rake 5.25 --top 2") == printed("""
      The best 2 of 5 sets for gt front and gt rear, rated at least 94Y and 96Y, with changes in millimeters
        #  axle   tire              wheel         height  inner edge  outer edge   rake  catalog names
        1  front  245/35ZR20 (95Y)  8.5Jx20 ET38  +0.9    3.0 inward  3.0 inward   -1.5  Sport D on Turbine 2
           rear   275/30R20 97Y     9.5Jx20 ET45  -2.1    3.0 inward  3.0 inward         Sport F on Turbine 4
        2  front  255/35R20 97Y     8.5Jx20 ET38  +7.9    8.0 inward  2.0 outward  -5.0  Sport G on Turbine 2
           rear   275/30R20 97Y     9.5Jx20 ET45  -2.1    3.0 inward  3.0 inward         Sport F on Turbine 4

      Left out 1 tire whose ratings aren't marked or aren't in the tables, such as 255/30R21.
      """)
  })
}

test "sets counts every set, however many --top leaves off" with scenarios {
  studio = Studio {
    ..mixed_studio,
    cars: ["roomy,180,110,720,4,18,82,100"],
    tires: [
      "A,245/45R18 98Y", "B,245/43R19 98Y", "C,245/42R19 98Y", "D,245/41R19 98Y", "E,245/39R19 98Y",
      "F,245/37R20 98Y", "G,245/36R20 98Y", "H,245/35R20 98Y",
    ],
    wheels: ["Mesh 18,8.5Jx18 ET35", "Mesh 19,8.5Jx19 ET35", "Mesh 20,8.5Jx20 ET35"],
  }

  with_studio(studio, () => {
    command = "sets {stock} {stock} --studio s --front roomy --rear roomy --rake 10 --top 2"
    expect run_command(command) == printed("""
      The best 2 of 26 sets for roomy and roomy, rated at least 98Y and 98Y, with changes in millimeters
        #  axle   tire           wheel         height  inner edge  outer edge  rake  catalog names
        1  front  245/35R20 98Y  8.5Jx20 ET35  +0.9    0           0           0     H on Mesh 20
           rear   245/35R20 98Y  8.5Jx20 ET35  +0.9    0           0                 H on Mesh 20
        2  front  245/36R20 98Y  8.5Jx20 ET35  +5.8    0           0           -2.5  G on Mesh 20
           rear   245/35R20 98Y  8.5Jx20 ET35  +0.9    0           0                 H on Mesh 20
      """)
  })
}

test "--rake may have any number of decimals, and is never rounded up" with scenarios {
  with_studio(gt_studio, () => {
    // The only set changes the rake by 1.5 mm.
    expect run_sets("--rim 20 --rake {each("1.5", "1.50001")}").exit_code == 0
    expect run_sets("--rim 20 --rake {each("1.49999", "0")}").exit_code == 1
    expect run_sets("--rake -0.0001").exit_code == 2
  })
}

test "with --rim, the rear keeps its step, and its diameter's unjudged tires are counted"
    with scenarios {
  studio = Studio {
    ..gt_studio,
    tires: gt_studio.tires + ["Show A,255/30R21", "Show B,255/35R19", "Sport I,285/25R21 98Y"],
    wheels: gt_studio.wheels + ["Blade 1,10Jx21 ET45"],
  }

  with_studio(studio, () => {
    expect run_sets("--rim 20", rear: "'275/30R20 97Y' '9.5Jx20 ET45'") == printed("""
      2 sets for gt front and gt rear, rated at least 94Y and 97Y, with changes in millimeters
        #  axle   tire              wheel         height  inner edge  outer edge   rake  catalog names
        1  front  245/35ZR20 (95Y)  8.5Jx20 ET38  +0.9    3.0 inward  3.0 inward   +1.0  Sport D on Turbine 2
           rear   285/25R21 98Y     10Jx21 ET45   +2.9    5.0 inward  5.0 outward        Sport I on Blade 1
        2  front  255/35R20 97Y     8.5Jx20 ET38  +7.9    8.0 inward  2.0 outward  -2.5  Sport G on Turbine 2
           rear   285/25R21 98Y     10Jx21 ET45   +2.9    5.0 inward  5.0 outward        Sport I on Blade 1

      Left out 1 tire whose ratings aren't marked or aren't in the tables, such as 255/30R21.
      """)
  })
}

test "the current sizes are a set when one axle needs a stronger tire" with scenarios {
  with_studio(Studio { ..gt_studio, tires: gt_studio.tires + ["Heavy B,275/35R19 102Y"] }, () => {
    expect run_sets("--rear-load 100 --rim 19") == printed("""
      1 set for gt front and gt rear, rated at least 94Y and 100Y, with changes in millimeters
        #  axle   tire            wheel         height  inner edge  outer edge  rake  catalog names
        1  front  245/40R19 94Y   8.5Jx19 ET35  0       0           0           0     Sport A on Mesh 3
           rear   275/35R19 102Y  9.5Jx19 ET42  0       0           0                 Heavy B on Mesh 4
      """)
  })
}

test "the current tire sizes are a set when new wheels alone would make them fit" with scenarios {
  studio = Studio {
    ..coupe_studio,
    cars: ["coupe,170,85,700,2,18,82,100", "coupe rear,190,115,700,2,18,82,100"],
    tires: ["Sport 19,245/40R19 98Y"],
    wheels: ["Blade,8.5Jx19 ET40", "Mesh,8.5Jx19 ET35"],
  }

  with_studio(studio, () => {
    expect run_command("sets {stock} {stock} --studio s --front coupe --rear 'coupe rear'")
      == printed("""
        1 set for coupe and coupe rear, rated at least 98Y and 98Y, with changes in millimeters
          #  axle   tire           wheel         height  inner edge  outer edge  rake  catalog names
          1  front  245/40R19 98Y  8.5Jx19 ET40  0       5.0 inward  5.0 inward  0     Sport 19 on Blade
             rear   245/40R19 98Y  8.5Jx19 ET35  0       0           0                 Sport 19 on Mesh
        """)
  })
}

test "each axle shows the first tire that meets its own ratings" with scenarios {
  with_studio(gt_studio, () => {
    expect run_sets("--speed v --rear-load 96", rear: gt_front) == printed("""
      3 sets for gt front and gt rear, rated at least 94V and 96V, with changes in millimeters
        #  axle   tire           wheel         height  inner edge  outer edge   rake  catalog names
        1  front  245/35R20 95V  8.5Jx20 ET38  +0.9    3.0 inward  3.0 inward   0     Winter A on Turbine 2
           rear   245/35R20 98Y  8.5Jx20 ET38  +0.9    3.0 inward  3.0 inward         Sport E on Turbine 2
        2  front  255/35R20 97Y  8.5Jx20 ET38  +7.9    8.0 inward  2.0 outward  0     Sport G on Turbine 2
           rear   255/35R20 97Y  8.5Jx20 ET38  +7.9    8.0 inward  2.0 outward        Sport G on Turbine 2
        3  front  245/45R18 96Y  8.5Jx18 ET35  -0.9    0           0            0     Touring A on Mesh 1
           rear   245/45R18 96Y  8.5Jx18 ET35  -0.9    0           0                  Touring A on Mesh 1
      """)
  })
}

test "in a set, a trailer tire doesn't hide the truck tire of its size" with scenarios {
  with_studio(truck_studio, () => {
    expect run_command("sets {truck} {truck} --studio s --front truck --rear truck") == printed("""
      1 set for truck and truck, rated at least 120N and 120N, with changes in millimeters
        #  axle   tire              wheel      height  inner edge  outer edge  rake  catalog names
        1  front  LT235/80R16 120R  7Jx16 ET0  -23.5   0           0           0     Road on Steel
           rear   LT235/80R16 120R  7Jx16 ET0  -23.5   0           0                 Road on Steel
      """)
  })
}

test "each axle of a set goes by its own current tire's letters" with scenarios {
  with_studio(truck_studio, () => {
    trailer = "'ST235/85R16 120N' '7Jx16 ET0'"
    for (operands, front, rear) in [
      ("{truck} {trailer}", "LT235/80R16 120R", "ST235/80R16 124N"),
      ("{trailer} {truck}", "ST235/80R16 124N", "LT235/80R16 120R"),
    ] {
      output = run_command("sets {operands} --studio s --front truck --rear truck").stdout
      lines = output.lines()
      expect lines.size == 4 and cells(lines[2])[2] == front and cells(lines[3])[1] == rear
    }
  })
}

test "only the axle that has a trailer tire gets one, and neither gets a spare" with scenarios {
  studio = Studio {
    ..mixed_studio,
    cars: ["truck,150,175,830,3,15,65,90"],
    tires: ["Spare,T235/80R16 124N", "Hauler,ST235/80R16 124N", "Road,LT235/80R16 120R"],
    wheels: ["Steel,7Jx16 ET0"],
  }

  with_studio(studio, () => {
    command = "sets {truck} 'ST235/85R16 120N' '7Jx16 ET0' --studio s --front truck --rear truck"
    expect run_command(command) == printed("""
      1 set for truck and truck, rated at least 120N and 120N, with changes in millimeters
        #  axle   tire              wheel      height  inner edge  outer edge  rake  catalog names
        1  front  LT235/80R16 120R  7Jx16 ET0  -23.5   0           0           0     Road on Steel
           rear   ST235/80R16 124N  7Jx16 ET0  -23.5   0           0                 Hauler on Steel
      """)
  })
}

test "sets names the option that would give a missing rating" with scenarios {
  with_studio(gt_studio, () => {
    unmarked = "275/35R19 '9.5Jx19 ET42'"
    reason = "is needed: the current tire's marking has no ratings"
    expect run_sets("--speed Y", rear: unmarked) == refused("--rear-load {reason}")
    expect run_sets("--speed Y --rear-load 96", front: unmarked) == refused("--front-load {reason}")
    expect run_sets("--rear-load 96", rear: unmarked) == refused("--speed {reason}")
  })
}

test "sets refuses bad input as suggest does" with scenarios {
  with_studio(gt_studio, () => {
    expect run_sets("", rear: "'275/35R19 96Y' '9.5Jx20 ET45'")
      == refused("275/35R19 96Y can't go on 9.5Jx20 ET45: it needs a rim of 19 inches, not 20")
    expect run_sets("--front-load 99") == refused(`"99": the required rating isn't in loads.csv`)
    expect run_command("sets {gt_front} {gt_rear} --studio s --front 'gt front' --rear van")
      == refused(`"van": not in cars.csv, which has: gt front, gt rear`)
    outcome = run_sets(each("--rake -1", "--rake wide", "--top 0", "--rim 0", "--load 94"))
    expect outcome.exit_code == 2 and outcome.stdout == ""
  })
}

test "sets reports the front's unknown rating before the rear's unknown car" with scenarios {
  studio = Studio {
    ..mixed_studio,
    tires: ["Sport 20,245/35R20 98Y"],
    wheels: ["Turbine,8.5Jx20 ET35"],
  }

  with_studio(studio, () => {
    command = "sets {stock} {stock} --studio s --front coupe --rear van --front-load 99"
    expect run_command(command) == refused(`"99": the required rating isn't in loads.csv`)
  })
}

test "sets reports the front's unknown car before a mistake in the tables" with scenarios {
  with_studio(Studio { ..mixed_studio, loads: ["98,heavy"] }, () => {
    expect run_command("sets {stock} {stock} --studio s --front van --rear coupe")
      == refused(`"van": not in cars.csv, which has: coupe`)
  })
}

test "sets prints what a plain model does" (drawn: SetsJob) with scenarios {
  job = each(drawn, drawn.roomy(), drawn.stocked_with_each_offset())
  with_studio(job.studio(), () => {
    operands = "{job.front.operands()} {job.rear.operands()}"
    outcome = run_command("sets {operands} --studio s --front a --rear b{job.options()}")
    (lines, expected) = (outcome.stdout.lines(), job.listing())
    if expected.is_empty() {
      expect outcome.exit_code == 1 and lines.size == 1 and lines[0].starts_with("No sets")
    } else {
      expect outcome.exit_code == 0 and lines[0].words().has("{expected.size / 2}")
      expect lines[2..].map(line => cells(line))
        == expected.first_items(2 * job.front.rows_wanted())
    }
  })
}
