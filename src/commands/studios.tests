// The studios that the commands' tests run on. A test that needs another starts from one of these.

// The rows of each file, without its header.
pub data Studio {
  loads: List<Text>,
  speeds: List<Text>,
  cars: List<Text>,
  tires: List<Text>,
  wheels: List<Text>,
}

// Returns the path and the text of each file, in the folder s.
pub fn Studio.files(self) -> List<(Text, Text)> {
  [
    ("s/loads.csv", csv_text("rating,kg", @loads)),
    ("s/speeds.csv", csv_text("rating,kmh", @speeds)),
    ("s/cars.csv", csv_text(car_columns, @cars)),
    ("s/tires.csv", csv_text("name,marking", @tires)),
    ("s/wheels.csv", csv_text("name,code", @wheels)),
  ]
}

pub const car_columns = "name,inner_mm,outer_mm,max_height_mm,height_change_percent,min_rim_inches,"
  + "min_rim_width_percent,max_rim_width_percent"

fn csv_text(header: Str, rows: [Text]) -> Text { "{header}\n{rows.map(row => "{row}\n").join("")}" }

// The coupe's current tire and wheel, and the options that pick its limits.
pub const stock = "'245/40R19 98Y' '8.5Jx19 ET35'"
pub const for_coupe = "--studio s --car coupe"

pub const coupe_studio = Studio {
  loads: ["95,690", "98,750", "99,775", "100,800"],
  speeds: ["T,190", "H,210", "V,240", "Y,300", "(Y),300"],
  cars: ["coupe,170,100,700,2,18,82,100", "truck,150,175,830,3,15,65,90"],
  tires: [
    "Stock,245/40R19 98Y",
    "Light,245/35R20 95Y",
    "Winter,255/35R20 100H",
    `"Tourer, XL",255/35R20 100Y XL`,
    "Concept,255/30ZR21 (98Y)",
  ],
  wheels: [
    "Stock,8.5Jx19 ET35",
    "Flush,8.5Jx19 ET25",
    "Turbine,9Jx20 ET42",
    "Dish,9Jx20 ET20",
    "Blade,9Jx21 ET37",
  ],
}

// The catalog has the coupe's own tire and wheel, and a stronger tire of the same size.
pub const heavy_studio = Studio {
  ..coupe_studio,
  loads: ["95,690", "98,750", "100,800", "101,825"],
  speeds: ["V,240", "W,270", "Y,300"],
  tires: ["Sport 19,245/40R19 98Y", "Heavy 19,HL245/40R19 101Y", "Heavy 20,HL245/35R20 101Y"],
  wheels: ["Deep 19,8.5Jx19 ET30", "Mesh 19,8.5Jx19 ET35", "Turbine 20,8.5Jx20 ET35"],
}

pub const truck = "'LT235/85R16 120N' '7Jx16 ET0'"
pub const for_truck = "--studio s --car truck"

// The catalog lists a trailer tire before a truck tire of its size.
pub const truck_studio = Studio {
  ..coupe_studio,
  loads: ["95,690", "98,750", "100,800", "120,1400", "124,1600"],
  speeds: ["M,130", "N,140", "R,170", "W,270", "Y,300"],
  tires: ["Hauler,ST235/80R16 124N", "Road,LT235/80R16 120R"],
  wheels: ["Steel,7Jx16 ET0"],
}

// The tables have ratings for cars, trucks and spares alike, and the coupe is the only car.
pub const mixed_studio = Studio {
  ..coupe_studio,
  loads: ["95,690", "98,750", "100,800", "103,875", "120,1400", "124,1600"],
  speeds: ["M,130", "N,140", "R,170", "S,180", "W,270", "Y,300"],
  cars: ["coupe,170,100,700,2,18,82,100"],
}

pub const gt_front = "'245/40R19 94Y' '8.5Jx19 ET35'"
pub const gt_rear = "'275/35R19 96Y' '9.5Jx19 ET42'"

// This car has wider tires behind.
pub const gt_studio = Studio {
  loads: ["94,670", "95,690", "96,710", "97,730", "98,750", "100,800", "102,850"],
  speeds: ["V,240", "W,270", "Y,300", "(Y),300"],
  cars: ["gt front,170,100,700,2,18,82,100", "gt rear,190,110,700,2,18,82,100"],
  tires: [
    "Touring A,245/45R18 96Y",
    "Touring B,275/40R18 100Y",
    "Sport A,245/40R19 94Y",
    "Sport B,275/35R19 96Y",
    "Sport C,285/35R19 100Y",
    "Winter A,245/35R20 95V",
    "Sport D,245/35ZR20 (95Y)",
    "Sport E,245/35R20 98Y",
    "Sport F,275/30R20 97Y",
    "Sport G,255/35R20 97Y",
    "Sport H,285/30R20 95Y",
  ],
  wheels: [
    "Mesh 1,8.5Jx18 ET35",
    "Mesh 2,9.5Jx18 ET42",
    "Mesh 3,8.5Jx19 ET35",
    "Mesh 4,9.5Jx19 ET42",
    "Turbine 1,8.5Jx20 ET42",
    "Turbine 2,8.5Jx20 ET38",
    "Turbine 3,20x8.5 ET32",
    "Turbine 4,9.5Jx20 ET45",
  ],
}
