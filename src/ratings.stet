// A table of load indexes or speed symbols, lowest first. Only the order of its rows says which
// rating is higher. The alphabet doesn't, since H comes between U and V.

// The capacity is in kilograms for a load, and in km/h for a speed.
pub data Row { rating: Text, capacity: Capacity }
pub type Capacity = Decimal(1)

pub type Table { pub readonly rows: List<Row> = [] }
  claim every i in 0..@rows.size {
    every j in 0..i {
      @rows[j].rating != @rows[i].rating and @rows[j].capacity <= @rows[i].capacity
    }
  }

pub table RowProblem | message: Str {
  blank              | "the rating is blank"
  repeated           | "this rating is already in the table"
  no_capacity        | "the figure has to be above 0"
  falling            | "the figure is below the one before it, but the lowest rating has to come first"
}

pub fn Table.new() -> Table { Table {} }

// Adds a rating above all the others.
pub fn Table.add(edit self, take row: Row) {
  claim @rows == if succeeds { old @rows + [old row] } else { old @rows }

  if row.rating.is_empty() { fail RowProblem.blank }
  if @rank(row.rating) is not none { fail RowProblem.repeated }
  if row.capacity <= 0 { fail RowProblem.no_capacity }
  if @rows.last() is some(top) and row.capacity < top.capacity { fail RowProblem.falling }
  @rows.push(row)
}

fn Table.rank(self, rating: Str) -> Size? { @rows.find_where(row => row.rating == rating) }

pub fn Table.capacity(self, rating: Str) -> Capacity? { @rows[try @rank(rating)].capacity }

pub data Tables { loads: Table, speeds: Table }
