// What decode prints. markings.tests has the markings that it refuses.
import server/scenarios { run_command }
import /src/main { printed, with_studio }
import ./studios { coupe_studio, mixed_studio }

test "decode prints a metric tire's dimensions" with scenarios {
  with_studio(coupe_studio, () => {
    expect run_command("decode '245/40r19 98y'") == printed("""
      Tire 245/40R19 98Y
        width           245.0 mm
        sidewall        98.0 mm (40% of the width)
        rim diameter    482.6 mm (19 in)
        overall height  678.6 mm
        load index      98
        speed symbol    Y
      """)
  })
}

test "decode prints an inch-based tire's dimensions" with scenarios {
  with_studio(coupe_studio, () => {
    expect run_command("decode 31X10.50R15LT") == printed("""
      Tire 31x10.50R15LT
        width           266.7 mm
        sidewall        203.2 mm (76.19% of the width)
        rim diameter    381.0 mm (15 in)
        overall height  787.4 mm
        ratings         not marked
      """)
  })
}

test "decode prints each wheel's dimensions" with scenarios {
  with_studio(coupe_studio, () => {
    expect run_command("decode '8.5Jx19 ET35' '15x8 ET-19'") == printed("""
      Wheel 8.5Jx19 ET35
        width         215.9 mm (8.5 in)
        rim diameter  482.6 mm (19 in)
        offset        35.0 mm

      Wheel 15x8 ET-19
        width         203.2 mm (8 in)
        rim diameter  381.0 mm (15 in)
        offset        -19.0 mm
      """)
  })
}

test "decode still reads the markings that are nearest to being refused" with scenarios {
  with_studio(coupe_studio, () => {
    expect run_command("decode 60/100-14 18x9.50-8 '15Jx15 ET0'") == printed("""
      Tire 60/100-14
        width           60.0 mm
        sidewall        60.0 mm (100% of the width)
        rim diameter    355.6 mm (14 in)
        overall height  475.6 mm
        ratings         not marked

      Tire 18x9.50-8
        width           241.3 mm
        sidewall        127.0 mm (52.63% of the width)
        rim diameter    203.2 mm (8 in)
        overall height  457.2 mm
        ratings         not marked

      Wheel 15Jx15 ET0
        width         381.0 mm (15 in)
        rim diameter  381.0 mm (15 in)
        offset        0.0 mm
      """)
  })
}

test "decode looks up ratings in the studio's tables" with scenarios {
  with_studio(coupe_studio, () => {
    expect run_command("decode '245/40R19 100/97(Y)' --studio s").stdout.lines()[5..] == [
      "  load index      100 (800 kg)",
      "  load in pairs   97 (not in the table)",
      "  speed symbol    (Y) (300 km/h)",
    ]
  })
}

test "decode reads a tire that's as wide as it's tall, and looks up both of a truck's loads"
    with scenarios {
  with_studio(mixed_studio, () => {
    expect run_command("decode 12x12-6 'LT245/75R16 120/116S' --studio s") == printed("""
      Tire 12x12-6
        width           304.8 mm
        sidewall        76.2 mm (25% of the width)
        rim diameter    152.4 mm (6 in)
        overall height  304.8 mm
        ratings         not marked

      Tire LT245/75R16 120/116S
        width           245.0 mm
        sidewall        183.8 mm (75% of the width)
        rim diameter    406.4 mm (16 in)
        overall height  773.9 mm
        load index      120 (1400 kg)
        load in pairs   116 (not in the table)
        speed symbol    S (180 km/h)
      """)
  })
}
