// A table of load indexes or speed symbols, lowest first. Only the order of its rows says which
// rating is higher. The alphabet doesn't, since H comes between U and V.

// The capacity is in kilograms for a load, and in km/h for a speed.
pub data Row { rating: Text, capacity: Capacity }
pub type Capacity = Decimal(1)

pub type Table { pub readonly rows: List<Row> = [] }
  claim every i in 0..@rows.size {
    every j in 0..i {
      @rows[j].rating != @rows[i].rating and @rows[j].capacity <= @rows[i].capacity
    }
  }

pub table RowProblem | message: Str {
  blank              | "the rating is blank"
  repeated           | "this rating is already in the table"
  no_capacity        | "the figure has to be above 0"
  falling            | "the figure is below the one before it, but the lowest rating has to come first"
}

pub fn Table.new() -> Table { Table {} }

// Adds a rating above all the others.
pub fn Table.add(edit self, take row: Row) {
  claim @rows == if succeeds { old @rows + [old row] } else { old @rows }

  if row.rating.is_empty() { fail RowProblem.blank }
  if @rank(row.rating) is not none { fail RowProblem.repeated }
  if row.capacity <= 0 { fail RowProblem.no_capacity }
  if @rows.last() is some(top) and row.capacity < top.capacity { fail RowProblem.falling }
  @rows.push(row)
}

fn Table.rank(self, rating: Str) -> Size? { @rows.find_where(row => row.rating == rating) }

pub fn Table.capacity(self, rating: Str) -> Capacity? { @rows[try @rank(rating)].capacity }

pub fn Table.has(self, rating: Str) -> Bool { @rank(rating) is not none }

// A rating that isn't in the table is never good enough.
pub fn Table.is_at_least(self, offered: Str, needed: Str) -> Bool {
  claim result == is_listed_from(self, offered, needed)

  // What passes is nowhere listed before the needed rating, and never carries less or goes slower.
  claim if result {
    every i in 0..@rows.size {
      every j in 0..@rows.size {
        if @rows[i].rating == offered and @rows[j].rating == needed {
          i >= j and @rows[i].capacity >= @rows[j].capacity
        }
      }
    }
  }

  @rank(offered) is some(offered_rank)
    and @rank(needed) is some(needed_rank)
    and offered_rank >= needed_rank
}

// Both ratings are in the table, and the offered one is on the needed one's row or a later one.
pub spec fn is_listed_from(table: Table, offered: Str, needed: Str) -> Bool {
  any i in 0..table.rows.size {
    table.rows[i].rating == offered and any j in 0..=i { table.rows[j].rating == needed }
  }
}

pub data Tables { loads: Table, speeds: Table }
