// Words and lays out all that the commands print.
import printf
import unicode
import ./catalog { Catalog, CatalogPair }
import ./clearance { Car, Limit }
import ./fitment { Edge, Fitment, Spacer }
import ./ranking { Shortlist }
import ./ratings { Table, Tables }
import ./requirement { Requirement }
import ./rules { Brief }
import ./sets { Axles, MatchedSet }
import ./tires { Ratings, Tire, TireKind }
import ./units { MarkedInches, Millimeters, exact }
import ./wheels { Wheel }

pub fn tire(decoded: Tire, tables: Tables?) -> Text {
  size = decoded.size
  var rows: List<List<Text>> = [
    ["width", length(size.width)],
    [
      "sidewall",
      "{length(size.sidewall())} ({percent(size.sidewall(), size.width)}% of the width)",
    ],
    ["rim diameter", inches(size.rim)],
    ["overall height", length(size.height)],
  ]

  if decoded.ratings is some(marked) {
    rows.push(["load index", rating(marked.load, tables?.loads, "kg")])
    if marked.dual_load is some(load) {
      rows.push(["load in pairs", rating(load, tables?.loads, "kg")])
    }

    rows.push(["speed symbol", rating(marked.speed, tables?.speeds, "km/h")])
  } else {
    rows.push(["ratings", "not marked"])
  }

  section("Tire {decoded.marking}", rows)
}

pub fn wheel(decoded: Wheel) -> Text {
  size = decoded.size
  section("Wheel {decoded.code}", [
    ["width", inches(size.width)],
    ["rim diameter", inches(size.rim)],
    ["offset", length(size.offset)],
  ])
}

pub fn comparison(current: Fitment, new: Fitment) -> Text {
  var rows: List<List<Text>> = [["", "now", "new", "change"]]
  rows.push(size_row("overall height", current.tire.height, new.tire.height))
  rows.push(size_row("sidewall", current.tire.sidewall(), new.tire.sidewall()))
  rows.push(size_row("tire width", current.tire.width, new.tire.width))
  rows.push(
    size_row(
      "rim width",
      units.millimeters(current.wheel.width),
      units.millimeters(new.wheel.width),
    )
  )
  for edge in Edge.all {
    rows.push([
      edge.label,
      sideways(current.position(edge)),
      sideways(new.position(edge)),
      sideways(fitment.movement(current, new, edge)),
    ])
  }

  (top, new_top) = (units.half(current.tire.height), units.half(new.tire.height))
  rows.push([
    "tire, top edge",
    directed(top, "up", "down"),
    directed(new_top, "up", "down"),
    directed(new_top - top, "up", "down"),
  ])
  section("In millimeters, with edges measured from the center of the hub's face", rows)
}

pub fn verdict(car: Car, objections: [Text]) -> Text {
  claim gives_verdict(result, objections.is_empty())

  name = printf.replace_control_chars(car.name)
  if objections.is_empty() { return "This is within the limits for {name}.\n" }
  section("This is outside the limits for {name}", objections.map(objection => [objection]))
}

pub spec fn gives_verdict(text: Str, fits: Bool) -> Bool {
  text.starts_with(if fits { "This is within" } else { "This is outside" })
}

// Overruns are printed exactly, so that a small one doesn't look like none.
pub fn broken_limit(limit: Limit, car: Car, current: Fitment, new: Fitment) -> Text {
  height_change = (new.tire.height - current.tire.height).abs()
  match limit {
    :inner => "it reaches {exact(clearance.inner_reach(new) - car.inner)} mm too far inward"
    :outer => "it reaches {exact(clearance.outer_reach(new) - car.outer)} mm too far outward"
    :max_height => "it's {exact(new.tire.height - car.max_height)} mm too tall for the opening"
    :height_change =>
      "the height changes by {exact(height_change)} mm, which is over {exact(car.height_change)}%"
    :min_rim => "the rim's diameter is under {exact(car.min_rim)} inches"
    :min_rim_width => "the rim's width is under {exact(car.min_rim_width)}% of the tire's"
    :max_rim_width => "the rim's width is over {exact(car.max_rim_width)}% of the tire's"
  }
}

// Gives a reason for each rating that falls short.
pub fn shortfalls(needed: Requirement, offered: Ratings?) -> List<Text> {
  claim result.is_empty() == requirement.is_rated_for(needed, offered)

  marked = offered else return ["the tire has no load index or speed symbol"]
  var reasons = List<Text>()
  if not needed.accepts_load(marked) {
    reasons.push(shortfall("load index", needed.tables.loads, marked.load, needed.load))
  }

  if not needed.accepts_speed(marked) {
    reasons.push(shortfall("speed symbol", needed.tables.speeds, marked.speed, needed.speed))
  }

  reasons
}

fn shortfall(label: Str, table: Table, offered: Str, needed: Str) -> Text {
  "the {label} {offered} {if table.has(offered) { "is below {needed}" } else { "isn't in the table" }}"
}

// Gives a reason if the offered tire isn't made for the current one's job.
pub fn wrong_kind(current: TireKind, offered: TireKind) -> List<Text> {
  claim result.is_empty() == tires.is_made_for(current, offered)

  if offered.may_replace(current) { return [] }
  ["the tire is {offered.description}"]
}

pub fn alternatives(catalog: Catalog, brief: Brief, found: Shortlist<CatalogPair>) -> Text {
  proved require found.best.all(each => is_in(catalog, each))

  // Below its header, the table has just the shortlist's pairs, in their order.
  claim found.best.is_empty() or any section(_, rows) returned text {
    result == text and rows.size == found.best.size + 1 and every at in 0..found.best.size {
      shows(rows[at + 1], catalog, brief.current.fitment, found.best[at])
    }
  }

  name = printf.replace_control_chars(brief.car.name)
  wanted = "for {name}, rated at least {lowest(brief.needed)}"
  if found.best.is_empty() { return "No alternatives {wanted}.\n" }

  var rows: List<List<Text>> = [
    ["#", "tire", "wheel", "height", "inner edge", "outer edge", "catalog names"],
  ]
  for at, pair in found.best {
    invariant rows.size == at + 1
    invariant every i in 0..at {
      shows(rows[i + 1], catalog, brief.current.fitment, found.best[i])
    }

    rows.push(
      ["{at + 1}"] + pair_cells(catalog, brief.current.fitment, pair) + [names(catalog, pair)]
    )
  }

  count = found.total.with_noun("alternative", "alternatives")
  section(listing_title(found.best.size, found.total, "{count} {wanted}"), rows)
}

pub fn matched_sets(catalog: Catalog, axles: Axles, found: Shortlist<MatchedSet>) -> Text {
  proved require found.best.all(set => is_in(catalog, set.front) and is_in(catalog, set.rear))

  // Below its header, the table has just the shortlist's sets, in their order, each front first.
  claim found.best.is_empty() or any section(_, rows) returned text {
    result == text and rows.size == 2 * found.best.size + 1 and every at in 0..found.best.size {
      shows_set(rows[2 * at + 1], rows[2 * at + 2], catalog, axles, found.best[at])
    }
  }

  (front, rear) = (axles.front, axles.rear)
  cars = printf.replace_control_chars("{front.car.name} and {rear.car.name}")
  wanted = "for {cars}, rated at least {lowest(front.needed)} and {lowest(rear.needed)}"
  if found.best.is_empty() { return "No sets {wanted}.\n" }

  var rows: List<List<Text>> = [
    ["#", "axle", "tire", "wheel", "height", "inner edge", "outer edge", "rake", "catalog names"],
  ]
  for at, set in found.best {
    invariant rows.size == 2 * at + 1
    invariant every i in 0..at {
      shows_set(rows[2 * i + 1], rows[2 * i + 2], catalog, axles, found.best[i])
    }

    rake = signed(axles.rake_change(set.front.fitment.tire, set.rear.fitment.tire))
    rows.push(
      ["{at + 1}", "front"]
        + pair_cells(catalog, front.current.fitment, set.front)
        + [rake, names(catalog, set.front)]
    )
    rows.push(
      ["", "rear"]
        + pair_cells(catalog, rear.current.fitment, set.rear)
        + ["", names(catalog, set.rear)]
    )
  }

  count = found.total.with_noun("set", "sets")
  section(listing_title(found.best.size, found.total, "{count} {wanted}"), rows)
}

fn lowest(needed: Requirement) -> Text { "{needed.load}{needed.speed}" }

fn listing_title(listed: Size, total: Size, subject: Str) -> Text {
  part = if listed < total { "The best {listed} of " } else { "" }
  "{part}{subject}, with changes in millimeters"
}

// The tire, the wheel, and the changes in the height and in the inner and outer edges.
fn pair_cells(catalog: Catalog, current: Fitment, pair: CatalogPair) -> List<Text> {
  proved require is_in(catalog, pair)

  (inner, outer) = clearance.overall_movement(current, pair.fitment)
  [
    catalog.tires[pair.tire].tire.marking,
    wheel_cell(catalog.wheels[pair.wheel].wheel.code, pair.fitment.spacer),
    signed(pair.fitment.tire.height - current.tire.height),
    sideways(inner),
    sideways(outer),
  ]
}

fn wheel_cell(code: Str, spacer: Spacer?) -> Text {
  claim names_wheel(result, code, spacer)

  thickness = spacer else return code
  "{code} + {exact(thickness)} mm spacer"
}

spec fn names_wheel(text: Str, code: Str, spacer: Spacer?) -> Bool {
  if spacer is none {
    text == code
  } else {
    text.starts_with(code) and text.ends_with(" mm spacer")
  }
}

fn names(catalog: Catalog, pair: CatalogPair) -> Text {
  proved require is_in(catalog, pair)

  "{catalog.tires[pair.tire].name} on {catalog.wheels[pair.wheel].name}"
}

spec fn is_in(catalog: Catalog, pair: CatalogPair) -> Bool {
  pair.tire < catalog.tires.size and pair.wheel < catalog.wheels.size
}

// The row has the pair's markings and any spacer, and the way that its inner and outer edges move.
spec fn shows(row: [Text], catalog: Catalog, current: Fitment, pair: CatalogPair) -> Bool {
  (inner, outer) = clearance.overall_movement(current, pair.fitment)
  row.size == 7
    and catalog.tires.get(pair.tire)?.tire.marking == row[1]
    and catalog.wheels.get(pair.wheel) is some(listed)
    and names_wheel(row[2], listed.wheel.code, pair.fitment.spacer)
    and names_direction(row[4], inner)
    and names_direction(row[5], outer)
}

// After the number, each row is like an alternative's, with the axle's name first and the rake
// added.
spec fn shows_set(
  upper: [Text],
  lower: [Text],
  catalog: Catalog,
  axles: Axles,
  set: MatchedSet,
) -> Bool {
  upper.size == 9
    and upper[1] == "front"
    and shows(upper[1..8], catalog, axles.front.current.fitment, set.front)
    and lower.size == 9
    and lower[1] == "rear"
    and shows(lower[1..8], catalog, axles.rear.current.fitment, set.rear)
}

// Points out tires that can never be suggested, since a gap in the studio's files may be the cause.
pub fn unjudged_tires(
  catalog: Catalog,
  needed: Requirement,
  wants_rim: fn(MarkedInches) -> Bool,
) -> Text {
  unjudged = catalog.tires.filter(listed => {
    wants_rim(listed.tire.size.rim) and not needed.can_judge(listed.tire.ratings)
  })

  first = unjudged.first() else return ""
  count = unjudged.size.with_noun("tire", "tires")
  "\nLeft out {count} whose ratings aren't marked or aren't in the tables, such as {first.tire.marking}.\n"
}

// The difference between two sizes or two edges.
type Change = Millimeters where -50_000 < it < 50_000

fn size_row(label: Str, current: clearance.Room, new: clearance.Room) -> List<Text> {
  [label, units.to_tenths(current), units.to_tenths(new), signed(new - current)]
}

fn signed(change: Change) -> Text {
  if change == 0 {
    "0"
  } else {
    "{if change > 0 { "+" } else { "-" }}{units.to_tenths(change.abs())}"
  }
}

// The words are in full, since "12.0 in" would be read as inches.
fn sideways(outward: Change) -> Text {
  claim names_direction(result, outward)

  directed(outward, "outward", "inward")
}

spec fn names_direction(text: Str, outward: Millimeters) -> Bool {
  text.ends_with("inward") == (outward < 0) and text.ends_with("outward") == (outward > 0)
}

fn directed(distance: Change, positive: Str, negative: Str) -> Text {
  if distance == 0 { return "0" }
  "{units.to_tenths(distance.abs())} {if distance > 0 { positive } else { negative }}"
}

fn rating(marked: Str, table: read Table?, unit: Str) -> Text {
  known = table else return marked
  capacity = known.capacity(marked) else return "{marked} (not in the table)"
  "{marked} ({exact(capacity)} {unit})"
}

fn section(title: Str, rows: [List<Text>]) -> Text {
  claim result.starts_with(title)

  var text = "{title}\n"
  for line in unicode.format_table(rows, []).lines() { text.add("  {line}\n") }
  text
}

fn length(value: Millimeters) -> Text { "{units.to_tenths(value)} mm" }

fn inches(value: MarkedInches) -> Text { "{length(units.millimeters(value))} ({exact(value)} in)" }

fn percent(part: clearance.Room, whole: tires.Extent) -> Text {
  share = units.Percent.from_ratio(part.units * 100, whole.units, :half_up)
    else panic("an extent is above 0")
  exact(share)
}
