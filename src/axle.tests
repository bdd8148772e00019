import ./samples { catalog_of, coupe_brief }

// Returns the positions of each tire and wheel that's chosen for the sample coupe.
fn chosen(markings: [Text], codes: [Text]) -> List<(Int, Int)> {
  choices(catalog_of(markings, codes), coupe_brief())
    .map(choice => (Int(choice.tire), Int(choice.wheel)))
}

expect chosen([], []) == []
expect chosen(["245/35R20 98H"], ["8.5Jx19 ET35"]) == []

test "the current size is a choice, on the current size of wheel" {
  expect chosen(["245/40R19 98H"], ["8.5Jx19 ET36", "19x8.5 ET35"]) == [(0, 1)]
}

test "the first tire that meets the ratings stands for its size" {
  too_weak = each("95Y", "100U", "101Y", "")
  markings: List<Text> = [
    "245/35R20 {too_weak}",
    "255/35R20 98H",
    "245/35R20 98H",
    "245/35R20 100Y",
  ]
  expect chosen(markings, ["8.5Jx20 ET35"]) == [(1, 0), (2, 0)]
}

test "a metric and an inch-based marking of the same dimensions are one size" {
  expect chosen(["27x10R19 98H", "254/40R19 98H"], ["8.5Jx19 ET35"]) == [(0, 0)]
}

test "the wheel is the first of those whose furthest edge moves least" {
  // The first leaves the tire where it is, but moves the rim's edges by 6.35 mm.
  codes: List<Text> = ["9Jx20 ET35", "8.5Jx20 ET40", "8.5Jx20 ET30"]
  expect chosen(["245/35R20 98H"], codes) == [(0, 1)]
}

test "a closer wheel that breaks a limit is passed over" {
  // An 8.5-inch rim is under 80% of this tire's width.
  expect chosen(["270/30R20 98H"], ["8.5Jx20 ET35", "10Jx20 ET35"]) == [(0, 1)]
}
