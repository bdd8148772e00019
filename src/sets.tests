import tasks
import ./clearance { Car }
import ./samples { catalog_of, coupe, needing }
import ./setup

// Nearly anything fits this axle, so that only the rules on matching count. It needs 98H.
fn roomy(tire: Str, wheel: Str) -> Brief {
  Brief {
    current: setup.parse(tire, wheel),
    car: Car { ..coupe(), inner: 250, outer: 250, height_change: 20, min_rim_width: 50 },
    needed: needing("98", "H"),
  }
}

// Each current tire is on the wheel that `codes` has for its diameter.
fn car_on(front: Str, rear: Str, max_rake: Millimeters = 50) -> Axles {
  Axles { front: roomy(front, wheel_for(front)), rear: roomy(rear, wheel_for(rear)), max_rake }
}

fn wheel_for(tire: Str) -> Text { "8.5Jx{tires.parse(tire).size.rim} ET35" }

const codes: List<Text> = ["8.5Jx18 ET35", "8.5Jx19 ET35", "8.5Jx20 ET35", "8.5Jx21 ET35"]

// Returns the positions of each set's front and rear tires, from a catalog of these sizes.
fn matched(axles: Axles, sizes: [Text]) -> List<(Int, Int)> {
  positions(best_sets(catalog_of(sizes.map(size => "{size} 98H"), codes), axles, Int.max_value()))
}

fn positions(found: Shortlist<MatchedSet>) -> List<(Int, Int)> {
  found.best.map(set => (Int(set.front.tire), Int(set.rear.tire)))
}

expect matched(car_on("245/40R19 98H", "275/35R19 98H"), []) == []

test "the step between the rims stays as it is" {
  sizes: List<Text> = ["245/35R20", "275/30R20", "275/25R21", "275/35R19"]
  expect matched(car_on("245/40R19 98H", "285/35R19 98H"), sizes) == [(0, 1)]
  expect matched(car_on("245/40R19 98H", "285/30R20 98H"), sizes) == [(0, 2)]
  expect matched(car_on("245/35R20 98H", "285/35R19 98H"), sizes) == [(0, 3)]
}

test "the rear tire stays wider, as wide or narrower" {
  sizes: List<Text> = ["245/35R20", "246/35R20"]
  expect matched(car_on("245/40R19 98H", "275/35R19 98H"), sizes) == [(0, 1)]
  expect matched(car_on("245/40R19 98H", "245/40R19 98H"), sizes) == [(0, 0), (1, 1)]
  expect matched(car_on("275/35R19 98H", "245/40R19 98H"), sizes) == [(1, 0)]
}

test "the rake may change by just its limit, either way" {
  // The rake is -1.75 mm on the first two, and -3.25 mm on the others.
  (front, rear) = each(("245/40R19", "275/35R19"), ("245/35R20", "275/30R20"))
  sizes: List<Text> = ["245/40R19", "275/35R19", "245/35R20", "275/30R20"]
  expect matched(car_on("{front} 98H", "{rear} 98H", 1.5), sizes).size == 1
  expect matched(car_on("{front} 98H", "{rear} 98H", 1.499), sizes) == []
}

test "on a car that fits, the current sizes are left out just when both tires are good enough" {
  (front, rear) = (each("98H", "95H", "98W", ""), each("100Y", "98U", "101H", ""))
  found = matched(car_on("245/40R19 {front}", "275/35R19 {rear}"), ["245/40R19", "275/35R19"])
  expect found.size == if front == "98H" and rear == "100Y" { 0 } else { 1 }
}

test "on a car that fits, the current sizes are left out on other wheels too" {
  catalog = catalog_of(["245/40R19 98H", "275/35R19 98H"], ["8.5Jx19 ET36"])
  expect best_sets(catalog, car_on("245/40R19 98H", "275/35R19 98H"), 10).total == 0
}

test "the current sizes are a set if either axle's wheel breaks a limit, by however little" {
  // The current pair reaches 157.5 mm inward and 87.5 mm outward, on a rim of 88.12% of its width.
  brief = roomy("245/40R19 98H", "8.5Jx19 ET35")
  exact = Car { ..brief.car, inner: 157.5, outer: 87.5, max_rim_width: 88.13 }
  (car, total) = each(
    (exact, 0),
    (Car { ..brief.car, inner: 157.499 }, 1),
    (Car { ..brief.car, outer: 87.499 }, 1),
    (Car { ..exact, max_rim_width: 88.12 }, 1),
  )

  (front, rear) = each((Brief { ..brief, car }, brief), (brief, Brief { ..brief, car }))
  catalog = catalog_of(["245/40R19 98H"], ["8.5Jx19 ET34", "8.5Jx19 ET36", "8Jx19 ET35"])
  expect best_sets(catalog, Axles { front, rear, max_rake: 0 }, 10).total == total
}

test "larger front rims come first, and then the least change over both axles" {
  sizes: List<Text> = ["245/45R18", "245/41R19", "245/30R21", "245/35R20"]
  expect matched(car_on("245/40R19 98H", "245/40R19 98H"), sizes.first_items(2)) == [(1, 1), (0, 0)]
  expect matched(car_on("245/40R19 98H", "245/40R19 98H", 0), sizes)
    == [(3, 3), (2, 2), (1, 1), (0, 0)]

  // 255/38R19 is closer in height than 245/41R19, but its edges move by 5 mm.
  expect matched(car_on("245/40R19 98H", "245/40R19 98H"), ["255/38R19", "245/41R19"])
    == [(1, 1), (0, 0)]
}

test "ties go by the front tire's place in the catalog, and then the rear's" {
  expect matched(car_on("245/40R19 98H", "245/40R19 98H"), ["245/41R19", "245/39R19"])
    == [(0, 0), (0, 1), (1, 0), (1, 1)]
}

// The tires are from 23.01 to 28 inches tall. Down the catalog, they get closer or further.
test "the best two of 250,000 sets are found in a megabyte" {
  (first, step, closest, next) = each((2301, 1, 499, 498), (2800, -1, 0, 1))
  markings = List.filled_by(500, at => "{units.Inches.units(first + step * at)}x10R19 98H")
  catalog = catalog_of(markings, codes)
  axles = car_on("28x10R19", "28x10R19", 100)
  found =
    tasks.isolated(limits: tasks.Limits { memory: 1 << 20 }, () => best_sets(catalog, axles, 2))
  expect found.total == 250_000
  expect positions(found) == [(closest, closest), (min(closest, next), max(closest, next))]
}
