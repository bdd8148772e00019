// Reads the CSV files in a studio's folder.
import csv
import io
import ./ratings { Capacity, Row, Table, Tables }
import ./refusal { Refusal }

data LoadRecord { rating: Text, kg: Capacity }
data SpeedRecord { rating: Text, kmh: Capacity }

LoadRecord is csv.Csv
SpeedRecord is csv.Csv

pub fn read_tables(folder: Path) -> Tables {
  var loads = Table(), speeds = Table()
  each_record<LoadRecord>(
    folder,
    "loads.csv",
    record => add_rating(edit loads, record.rating, record.kg),
  )
  each_record<SpeedRecord>(
    folder,
    "speeds.csv",
    record => add_rating(edit speeds, record.rating, record.kmh),
  )
  Tables { loads, speeds }
}

fn add_rating(edit table: Table, rating: Str, capacity: Capacity) {
  table.add(Row { rating: rating.upper_ascii(), capacity }) catch problem {
    fail Refusal.of_value(rating, problem.message)
  }
}

// Passes on each row of a file, and adds the file's name and the line to any refusal.
fn each_record<T: csv.Csv + Owned>(folder: Path, name: Str, handle: fn(T) fails Refusal) {
  text = io.read_text("{folder}/{name}") catch e { fail Refusal { message: e.unquoted() } }
  var reader = csv.named_reader(text, ',') catch e { fail Refusal(name, "{e}") }
  while (reader.next() catch e { fail Refusal(name, "{e}") }) {
    record = reader.decode<T>(csv.RecordOptions { trim_cells: true }) catch e {
      fail Refusal("{name}: line {e.line}", "{e.column}: {e.message}")
    }

    handle(record) catch e { fail Refusal("{name}: line {reader.line}", e.message) }
  }
}
