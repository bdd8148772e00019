import tasks
import ./clearance { Car }
import ./samples { catalog_of, coupe, coupe_brief }
import ./setup

// Searches for the sample coupe, and returns the positions of each tire and wheel that's suggested.
fn search(markings: [Text], codes: [Text]) -> List<(Int, Int)> {
  positions(
    best_alternatives(catalog_of(markings, codes), Query { brief: coupe_brief() }, Int.max_value())
  )
}

fn positions(found: Shortlist<CatalogPair>) -> List<(Int, Int)> {
  found.best.map(suggestion => (Int(suggestion.tire), Int(suggestion.wheel)))
}

expect search([], []) == []
expect search(["245/35R20 98H"], []) == []

test "with a tire that's good enough, its size is only an alternative on another wheel" {
  expect search(["245/40R19 100Y"], ["19x8.5 ET35", "8.5Jx19 ET36"]) == [(0, 1)]
}

test "the current size is an alternative if either rating is too low, unknown or unmarked" {
  marked = each("95H", "98U", "100U", "95Y", "95/100H", "101H", "98W", "")
  brief = Brief { ..coupe_brief(), current: setup.parse("245/40R19 {marked}", "8.5Jx19 ET35") }
  markings: List<Text> = ["245/40R19 {marked}", "245/40R19 98H", "245/35R20 98H"]
  catalog = catalog_of(markings, ["8.5Jx19 ET36", "19x8.5 ET35", "8.5Jx20 ET35"])
  expect positions(best_alternatives(catalog, Query { brief }, 10)) == [(2, 2), (1, 1), (1, 0)]

  // It's held to the limits and to --rim, like any other pair.
  cramped = Brief { ..brief, car: Car { ..coupe(), inner: 157 } }
  expect best_alternatives(catalog, Query { brief: cramped }, 10).total == 0
  expect positions(best_alternatives(catalog, Query { brief, rim: 20 }, 10)) == [(2, 2)]
}

test "larger rims come first, then the closest height, and then the least movement" {
  markings: List<Text> = ["245/45R18 98H", "245/40R19 98H", "255/35R20 98H", "245/35R20 98H"]
  codes: List<Text> = ["8.5Jx18 ET35", "8.5Jx19 ET36", "8.5Jx20 ET40", "8.5Jx20 ET33"]
  expect search(markings, codes) == [(3, 3), (3, 2), (2, 3), (2, 2), (1, 1), (0, 0)]
}

test "ties stay in the catalog's order" {
  expect search(["245/35R20 100Y", "245/35R20 98H"], ["8.5Jx20 ET40", "8.5Jx20 ET30"])
    == [(0, 0), (0, 1), (1, 0), (1, 1)]
}

// Returns the position of each wheel that's suggested for one tire, and the spacer under it.
fn spacers_under(query: Query, tire: Str, codes: [Text]) -> List<(Int, Spacer?)> {
  best_alternatives(catalog_of([Text(tire)], codes), query, Int.max_value()).best
    .map(suggestion => (Int(suggestion.wheel), suggestion.fitment.spacer))
}

fn with_spacer(spacer: Spacer, car: Car = coupe()) -> Query {
  Query { brief: Brief { ..coupe_brief(), car }, spacer }
}

test "a wheel that fits both ways only goes on the spacer if that brings it strictly closer" {
  codes: List<Text> = ["8.5Jx20 ET40", "8.5Jx20 ET30", "8.5Jx20 ET40.001", "8.5Jx20 ET35"]
  expect spacers_under(with_spacer(10), "245/35R20 98H", codes)
    == [(3, none), (2, 10), (0, none), (1, none)]
  expect spacers_under(with_spacer(0.001), "245/35R20 98H", ["8.5Jx20 ET35.001"]) == [(0, 0.001)]
}

test "spacers aren't stacked" {
  codes: List<Text> = ["8.5Jx20 ET57.5", "8.5Jx20 ET57.501"]
  expect spacers_under(with_spacer(10), "245/35R20 98H", codes) == [(0, 10)]
}

test "a wheel that the spacer brings no closer is put on it to clear the suspension" {
  query = with_spacer(10, Car { ..coupe(), inner: 160 })

  // Bare, the third reaches just 160 mm inward, and the last a micrometer further.
  codes: List<Text> = ["8.5Jx20 ET40", "8.5Jx20 ET41", "8.5Jx20 ET37.5", "8.5Jx20 ET37.501"]
  expect spacers_under(query, "245/35R20 98H", codes) == [(2, none), (1, 10), (0, 10), (3, 10)]
}

test "a pair that would stick out on the spacer is listed bare, if it fits that way" {
  // On the spacer, the first reaches 100 mm outward, and the others a micrometer or more further.
  codes: List<Text> = ["9Jx20 ET42.5", "9Jx20 ET42.499", "9Jx20 ET41"]
  query = with_spacer(10, Car { ..coupe(), inner: 174 })
  expect spacers_under(query, "265/32R20 98H", codes) == [(0, 10), (2, none)]
}

test "a wheel on a spacer isn't the current size, even in the same place" {
  codes: List<Text> = ["8.5Jx19 ET35", "8.5Jx19 ET45"]
  expect spacers_under(with_spacer(10), "245/40R19 98H", codes) == [(1, 10)]
}

test "a spacer may put a wheel further out than any code could say" {
  current = setup.parse("245/40R19 98H", "8.5Jx19 ET-999.999")
  brief = Brief { ..coupe_brief(), current, car: Car { ..coupe(), outer: 2000 } }
  query = Query { brief, spacer: 100 }
  expect spacers_under(query, "245/40R19 98H", ["8.5Jx19 ET-949.998"]) == [(0, 100)]
}

fn search_within(bytes: Int, catalog: Catalog, top: Top) -> Shortlist<CatalogPair> {
  query = Query { brief: coupe_brief() }
  tasks.isolated(
    limits: tasks.Limits { memory: bytes },
    () => best_alternatives(catalog, query, top),
  )
}

test "the best two of 250,000 alternatives are found in a megabyte" {
  catalog = catalog_of(List.filled(500, "245/35R20 98H"), List.filled(500, "8.5Jx20 ET35"))
  found = search_within(1 << 20, catalog, 2)
  expect found.total == 250_000 and positions(found) == [(0, 0), (0, 1)]
}

type Products = Int where 0 <= it <= 200
type Rows = Int where 1 <= it <= 30

// Every pair fits. Down the catalog, they get worse, stay tied or get better.
test "memory grows with the catalog and the list, and not with the number of alternatives" (
  tire_count: Products,
  wheel_count: Products,
  top: Rows,
) {
  trend = each(1, 0, -1)
  markings = List.filled_by(tire_count, at => "{250 + trend * at / 40}/35R20 98H")
  codes = List.filled_by(wheel_count, at => "8.5Jx20 ET{38 + trend * at / 60}")
  bytes = 65_536 + 512 * (tire_count + wheel_count + top)
  found = search_within(bytes, catalog_of(markings, codes), top)
  expect found.total == tire_count * wheel_count and found.best.size == min(top, found.total)
}

// commands/model.tests varies the car, the current pair and the options, on catalogs of up to eight
// tires and eight wheels. This model fixes those, to check what that one can't: catalogs of up to
// 20 of each, whose list is cut down many times in a search, every row of a long list, and tires
// whose load index isn't in the table.
//
// It draws from sizes near the coupe's, so that many pairs fit and many only just fail.
type OneOfFour = Int where 0 <= it <= 3

data NearbyTire {
  width: OneOfFour,
  height: OneOfFour,
  rim: OneOfFour,
  load: OneOfFour,
  speed: OneOfFour,
}

data NearbyWheel { width: OneOfFour, rim: OneOfFour, offset: OneOfFour }
type UpToTwenty<T> = List<T> where it.size <= 20

const widths = [245, 255, 235, 275]
const rim_halves = [38, 40, 36, 39]  // in half inches
const rim_width_halves = [17, 18, 16, 20]
const offsets = [35, 42, 23, 48]
const loads: [Str; 4] = ["98", "100", "95", "101"]
const speeds: [Str; 4] = ["H", "V", "U", "Y"]

fn percent_of(tire: NearbyTire) -> Int { [40, 35, 45, 38][tire.rim] + [0, 1, -1, -3][tire.height] }

// Works in whole micrometers from the drawn numbers, and calls none of the program's code.
fn coupe_model(drawn_tires: [NearbyTire], drawn_wheels: [NearbyWheel]) -> List<(Int, Int)> {
  var rows = List<(Int, Int, Int, Int, Int)>()
  for tire_at, tire in drawn_tires {
    for wheel_at, wheel in drawn_wheels {
      (width, rim_width) = (widths[tire.width] * 1000, rim_width_halves[wheel.width] * 12_700)
      (rim, offset) = (rim_halves[tire.rim], offsets[wheel.offset] * 1000)
      height = rim * 12_700 + 2 * width * percent_of(tire) / 100
      edges = [
        offset + width / 2,
        width / 2 - offset,
        offset + rim_width / 2,
        rim_width / 2 - offset,
      ]
      moves = List.filled_by(4, at => (edges[at] - [157_500, 87_500, 142_950, 72_950][at]).abs())
      furthest = moves.max() else panic("there are four")
      height_change = (height - 678_600).abs()
      if rim != rim_halves[wheel.rim] { continue }
      if loads[tire.load] is "95" | "101" or speeds[tire.speed] == "U" { continue }
      if max(edges[0], edges[2]) > 170_000 or max(edges[1], edges[3]) > 100_000 { continue }
      if height_change > 13_572 or rim_width > width or rim_width * 5 < width * 4 { continue }
      if rim == 38 and height_change == 0 and furthest == 0 { continue }
      rows.push(
        (
          if rim > 38 { 0 } else if rim == 38 { 1 } else { 2 },
          height_change,
          furthest,
          tire_at,
          wheel_at,
        )
      )
    }
  }

  rows.sorted().map(row => (row.3, row.4))
}

test "on longer catalogs, the search for the coupe agrees with a plain model" (
  drawn_tires: UpToTwenty<NearbyTire>,
  drawn_wheels: UpToTwenty<NearbyWheel>,
  top: Rows,
) {
  markings = drawn_tires.map(tire => {
    size = "{widths[tire.width]}/{percent_of(tire)}R{F64(rim_halves[tire.rim]) / 2.0}"
    "{size} {loads[tire.load]}{speeds[tire.speed]}"
  })

  codes = drawn_wheels.map(wheel => {
    (width, rim) = (F64(rim_width_halves[wheel.width]) / 2.0, F64(rim_halves[wheel.rim]) / 2.0)
    "{width}Jx{rim} ET{offsets[wheel.offset]}"
  })

  expected = coupe_model(drawn_tires, drawn_wheels)
  expect search(markings, codes) == expected

  found = best_alternatives(catalog_of(markings, codes), Query { brief: coupe_brief() }, top)
  expect found.total == expected.size and positions(found) == expected.first_items(top)
}
