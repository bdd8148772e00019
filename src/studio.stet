// Reads the CSV files in a studio's folder.
import csv
import io
import ./catalog { Catalog, CatalogTire, CatalogWheel }
import ./clearance { Car }
import ./ratings { Capacity, Row, Table, Tables }
import ./refusal { Refusal }
import ./tires
import ./wheels

data LoadRecord { rating: Text, kg: Capacity }
data SpeedRecord { rating: Text, kmh: Capacity }
data TireRecord { name: Text, marking: Text }
data WheelRecord { name: Text, code: Text }

LoadRecord is csv.Csv
SpeedRecord is csv.Csv
TireRecord is csv.Csv
WheelRecord is csv.Csv

pub fn read_tables(folder: Path) -> Tables {
  var loads = Table(), speeds = Table()
  each_record<LoadRecord>(
    folder,
    "loads.csv",
    record => add_rating(edit loads, record.rating, record.kg),
  )
  each_record<SpeedRecord>(
    folder,
    "speeds.csv",
    record => add_rating(edit speeds, record.rating, record.kmh),
  )
  Tables { loads, speeds }
}

fn add_rating(edit table: Table, rating: Str, capacity: Capacity) {
  table.add(Row { rating: rating.upper_ascii(), capacity }) catch problem {
    fail Refusal.of_value(rating, problem.message)
  }
}

// Returns each car under its name.
pub fn read_cars(folder: Path) -> Map<Text, Car> {
  claim if succeeds {
    every name, car in result { car.name == name }
  }

  var cars = Map<Text, Car>()
  each_record<Car>(folder, "cars.csv", car => {
    invariant every key, listed in cars { listed.name == key }

    if cars.has(car.name) {
      fail Refusal.of_value(car.name, "this car is already in the table")
    }

    cars[car.name] = car
  })

  cars
}

pub fn find_car(cars: Map<Text, Car>, name: Str) -> Car {
  claim if succeeds { cars.get(name) == result }

  cars.get(name)
    else fail Refusal.of_value(name, "not in cars.csv, which has: {cars.keys().join(", ")}")
}

pub fn read_catalog(folder: Path) -> Catalog {
  var catalog = Catalog { tires: [], wheels: [] }
  each_record<TireRecord>(folder, "tires.csv", record => {
    tire = tires.parse(record.marking) catch e { fail Refusal.of_value(record.marking, e.message) }
    catalog.tires.push(CatalogTire { name: record.name, tire })
  })

  each_record<WheelRecord>(folder, "wheels.csv", record => {
    wheel = wheels.parse(record.code) catch e { fail Refusal.of_value(record.code, e.message) }
    catalog.wheels.push(CatalogWheel { name: record.name, wheel })
  })

  catalog
}

// Passes on each row of a file, and adds the file's name and the line to any refusal.
fn each_record<T: csv.Csv + Owned>(folder: Path, name: Str, handle: fn(T) fails Refusal) {
  claim io.read_text.calls.size <= 1
  claim never uses files except [io.read_text]

  text = io.read_text("{folder}/{name}") catch e { fail Refusal { message: e.unquoted() } }
  var reader = csv.named_reader(text, ',') catch e { fail Refusal(name, "{e}") }

  // Without this, a file of one row and no header would pass for an empty table.
  for column in csv.column_names<T>() {
    if not reader.names.any(heading => heading.trim() == column) {
      fail Refusal(name, "the header has no column \"{column}\"")
    }
  }

  while (reader.next() catch e { fail Refusal(name, "{e}") }) {
    record = reader.decode<T>(csv.RecordOptions { trim_cells: true }) catch e {
      column = if e.column.is_empty() { "" } else { "{e.column}: " }
      fail Refusal("{name}: line {e.line}", "{column}{e.message}")
    }

    handle(record) catch e { fail Refusal("{name}: line {reader.line}", e.message) }
  }
}
