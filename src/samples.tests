// Helpers that the tests of several modules share.
import ./catalog { Catalog, CatalogTire, CatalogWheel }
import ./clearance { Car }
import ./fitment { Fitment }
import ./ratings { Row, Table, Tables }
import ./requirement { Requirement }
import ./rules { Brief }
import ./setup
import ./tires
import ./wheels

pub fn mounted(tire: Str, wheel: Str) -> Fitment {
  fitment.mount(tires.parse(tire).size, wheels.parse(wheel).size) else panic("the rims differ")
}

pub fn coupe() -> Car {
  Car {
    name: "coupe",
    inner: 170,
    outer: 100,
    max_height: 720,
    height_change: 2,
    min_rim: 18,
    min_rim_width: 80,
    max_rim_width: 100,
  }
}

// The capacities are all the same, so that only the order tells the ratings apart.
pub fn table_of(lowest_first: [Str]) -> Table {
  var table = Table()
  for rating in lowest_first { table.add(Row { rating, capacity: 100 }) }
  table
}

pub fn needing(load: Str, speed: Str) -> Requirement {
  tables = Tables { loads: table_of(["95", "98", "100"]), speeds: table_of(["U", "H", "V", "Y"]) }
  Requirement { tables, load, speed }
}

pub fn coupe_brief() -> Brief {
  current = setup.parse("245/40R19 98H", "8.5Jx19 ET35")
  Brief { current, car: coupe(), needed: needing("98", "H") }
}

pub fn catalog_of(markings: [Text], codes: [Text]) -> Catalog {
  Catalog {
    tires: markings.map(text => CatalogTire { name: "", tire: tires.parse(text) }),
    wheels: codes.map(text => CatalogWheel { name: "", wheel: wheels.parse(text) }),
  }
}
