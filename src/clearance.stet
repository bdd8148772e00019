// The studio's limits for one wheel opening, and whether a fitment keeps to them.
import csv
import ./fitment { Edge, Fitment }
import ./tires { Extent }
import ./units { MarkedInches, Millimeters }

// No tire that a marking can spell needs more.
pub type Room = Millimeters where 0 <= it <= 25_000, "has to be from 0 to 25000"
pub type Share = units.Percent where 0 <= it <= 1000, "has to be from 0 to 1000"

// A row of cars.csv. Each limit may be reached exactly.
pub data Car {
  name: Text,
  inner: Room,  // from the hub's face toward the suspension
  outer: Room,  // from the hub's face toward the fender
  max_height: Room,
  height_change: Share,   // of the current tire's height, up or down
  min_rim: MarkedInches,  // to clear the brakes
  min_rim_width: Share,   // of the tire's width
  max_rim_width: Share,
} where min_rim_width <= max_rim_width, "the least rim width is above the greatest"

pub Car is csv.Csv {
  inner as "inner_mm",
  outer as "outer_mm",
  max_height as "max_height_mm",
  height_change as "height_change_percent",
  min_rim as "min_rim_inches",
  min_rim_width as "min_rim_width_percent",
  max_rim_width as "max_rim_width_percent"
}

pub type Limit =
  | inner
  | outer
  | max_height
  | height_change
  | min_rim
  | min_rim_width
  | max_rim_width

// Returns how far the tire or the rim, whichever is wider, reaches inward of the hub's face.
pub fn inner_reach(pair: Fitment) -> Millimeters {
  claim result.units * 2 == overall_width(pair) + 2 * pair.offset().units

  -min(pair.position(:tire_inner), pair.position(:rim_inner))
}

pub fn outer_reach(pair: Fitment) -> Millimeters {
  claim result.units * 2 == overall_width(pair) - 2 * pair.offset().units

  max(pair.position(:tire_outer), pair.position(:rim_outer))
}

// Returns how far the innermost and the outermost edge move outward. Either may be the tire's
// before and the rim's after.
pub fn overall_movement(current: Fitment, new: Fitment) -> (Millimeters, Millimeters) {
  // They spread by the added width, and their middle moves inward by the added offset.
  claim (result.1 - result.0).units == overall_width(new) - overall_width(current)
  claim result.0 + result.1 == (current.offset() - new.offset()) * 2

  (inner_reach(current) - inner_reach(new), outer_reach(new) - outer_reach(current))
}

// The width of the tire or the rim, whichever is wider, in micrometers.
spec fn overall_width(pair: Fitment) -> Int {
  max(pair.tire.width.units, pair.wheel.width.units * 254)
}

pub fn Car.keeps(self, limit: Limit, current: Fitment, new: Fitment) -> Bool {
  height_change = (new.tire.height - current.tire.height).abs()
  rim_width = units.millimeters(new.wheel.width)
  match limit {
    :inner => inner_reach(new) <= @inner
    :outer => outer_reach(new) <= @outer
    :max_height => new.tire.height <= @max_height
    :height_change => excess(height_change, @height_change, current.tire.height) <= 0
    :min_rim => new.wheel.rim >= @min_rim
    :min_rim_width => excess(rim_width, @min_rim_width, new.tire.width) >= 0
    :max_rim_width => excess(rim_width, @max_rim_width, new.tire.width) <= 0
  }
}

// This is above 0 if `part` is more than that share of `whole`, and below 0 if it's less. It
// multiplies out, since dividing would round.
fn excess(part: Room, share: Share, whole: Extent) -> Int {
  part.units * units.hundred_percent.units - whole.units * share.units
}

pub fn Car.allows(self, current: Fitment, new: Fitment) -> Bool {
  // Nothing that's allowed sticks out of the opening.
  claim if result {
    every edge: Edge { -@inner <= new.position(edge) <= @outer }
  }

  claim result == is_within_limits(self, current, new)

  Limit.all.all(limit => @keeps(limit, current, new))
}

// The limits in plain numbers, with lengths in micrometers and shares in hundredths of a percent.
pub spec fn is_within_limits(car: Car, current: Fitment, new: Fitment) -> Bool {
  (tire, wheel, spacer) = (new.tire, new.wheel, new.spacer)
  (tire_width, rim_width) = (tire.width.units, wheel.width.units * 254)
  (height, old_height) = (tire.height.units, current.tire.height.units)
  (widest, offset) = (max(tire_width, rim_width), wheel.offset.units - (spacer?.units else 0))
  widest + 2 * offset <= 2 * car.inner.units
    and widest - 2 * offset <= 2 * car.outer.units
    and height <= car.max_height.units
    and height * 10_000 <= old_height * 10_000 + old_height * car.height_change.units
    and height * 10_000 >= old_height * 10_000 - old_height * car.height_change.units
    and tire.rim >= car.min_rim
    and tire_width * car.min_rim_width.units <= rim_width * 10_000
    and rim_width * 10_000 <= tire_width * car.max_rim_width.units
}
