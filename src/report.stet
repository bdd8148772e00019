// Words and lays out all that the commands print.
import unicode
import ./ratings { Table, Tables }
import ./tires { Tire }
import ./units { Millimeters }
import ./wheels { Wheel }

pub fn tire(decoded: Tire, tables: Tables?) -> Text {
  size = decoded.size
  var rows: List<List<Text>> = [
    ["width", length(size.width)],
    [
      "sidewall",
      "{length(size.sidewall())} ({percent(size.sidewall(), size.width)}% of the width)",
    ],
    ["rim diameter", inches(size.rim)],
    ["overall height", length(size.height)],
  ]

  if decoded.ratings is some(marked) {
    rows.push(["load index", rating(marked.load, tables?.loads, "kg")])
    if marked.dual_load is some(load) {
      rows.push(["load in pairs", rating(load, tables?.loads, "kg")])
    }

    rows.push(["speed symbol", rating(marked.speed, tables?.speeds, "km/h")])
  } else {
    rows.push(["ratings", "not marked"])
  }

  section("Tire {decoded.marking}", rows)
}

pub fn wheel(decoded: Wheel) -> Text {
  size = decoded.size
  section("Wheel {decoded.code}", [
    ["width", inches(size.width)],
    ["rim diameter", inches(size.rim)],
    ["offset", length(size.offset)],
  ])
}

fn rating(marked: Str, table: read Table?, unit: Str) -> Text {
  known = table else return marked
  capacity = known.capacity(marked) else return "{marked} (not in the table)"
  "{marked} ({capacity.text().without_trailing_zeros()} {unit})"
}

fn section(title: Str, rows: [List<Text>]) -> Text {
  var text = "{title}\n"
  for line in unicode.format_table(rows, []).lines() { text.add("  {line}\n") }
  text
}

fn length(value: Millimeters) -> Text { "{units.to_tenths(value)} mm" }

fn inches(value: units.MarkedInches) -> Text {
  "{length(units.millimeters(value))} ({units.plain(value)} in)"
}

fn percent(part: Millimeters, whole: tires.Extent) -> Text {
  share = units.Percent.from_ratio(part.units * 100, whole.units, :half_up)
    else panic("an extent is above 0")
  share.text().without_trailing_zeros()
}
