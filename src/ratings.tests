import ./samples { table_of }

test "a row that would muddle the order is refused" {
  var table = Table()
  table.add(Row { rating: "Y", capacity: 300 })
  expect table.add(Row { rating: "", capacity: 310 }) fails :blank
  expect table.add(Row { rating: "Y", capacity: 310 }) fails :repeated
  expect table.add(Row { rating: "W", capacity: 270 }) fails :falling
  expect table.add(Row { rating: "W", capacity: 0 }) fails :no_capacity
  table.add(Row { rating: "(Y)", capacity: 300 })
  expect table.rows.map(row => row.rating) == ["Y", "(Y)"]
  expect table.capacity("(Y)") == 300 and table.capacity("W") is none
}

test "the table's order decides, and not the alphabet or the number" {
  expect table_of(["U", "H", "V"]).is_at_least("H", "U")
  expect not table_of(["U", "H", "V"]).is_at_least("U", "H")
  expect table_of(["100", "98"]).is_at_least("98", "100")
  expect not table_of(["100", "98"]).is_at_least("100", "98")
  expect not table_of([]).is_at_least("98", "98")
}
