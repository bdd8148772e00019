// Finds and ranks the pairs in a catalog that could replace the current tire and wheel.
import ./clearance { Car }
import ./fitment { Edge, Fitment }
import ./ratings { Requirement }
import ./tires { Tire }
import ./units { MarkedInches, Millimeters }
import ./wheels { Wheel }

pub data CatalogTire { name: Text, tire: Tire }
pub data CatalogWheel { name: Text, wheel: Wheel }
pub data Catalog { tires: List<CatalogTire>, wheels: List<CatalogWheel> }

// What an alternative is judged against.
pub data Brief {
  current: Fitment,
  car: Car,
  needed: Requirement,
  rim: MarkedInches? = none,  // the only diameter that's wanted, or none for any
}

pub fn Brief.wants_rim(self, rim: MarkedInches) -> Bool { (@rim else rim) == rim }

// The tire and the wheel are positions in the catalog.
pub data Suggestion { tire: Size, wheel: Size, fitment: Fitment }

// The best few alternatives, and how many there are in all.
pub data Shortlist { best: List<Suggestion>, total: Size }
pub type Top = Int where it >= 1

pub fn shortlist(catalog: Catalog, brief: Brief, top: Top) -> Shortlist {
  claim result.total == suggest(catalog, brief).size
  claim result.best == suggest(catalog, brief)[..min(top, result.total)]
  claim every suggestion in result.best { is_sound(catalog, brief, suggestion) }

  // An alternative is only left off if the list is full of better ones.
  claim every other in suggest(catalog, brief) {
    result.best.has(other)
      or (result.best.size == top
        and result.best.all(listed => comes_before(brief.current, listed, other)))
  }

  claim result.best.is_empty() == not has_alternative(catalog, brief)

  var best = suggest(catalog, brief)
  total = best.size
  best.truncate(top)
  Shortlist { best, total }
}

// Returns every alternative, best first. Ties stay in the catalog's order.
fn suggest(catalog: Catalog, brief: Brief) -> List<Suggestion> {
  // Each suggestion is a pair from the catalog that meets every rule.
  claim every suggestion in result { is_sound(catalog, brief, suggestion) }

  // No such pair is overlooked, and none is listed twice.
  claim is_complete(catalog, brief, result)
  claim result.all_distinct(suggestion => (suggestion.tire, suggestion.wheel))

  // There's only one order that they can be in.
  claim every j in 0..result.size {
    every i in 0..j { comes_before(brief.current, result[i], result[j]) }
  }

  var found = find_alternatives(catalog, brief)
  found.sort_by(suggestion => rank(brief.current, suggestion.fitment))
  found
}

fn find_alternatives(catalog: Catalog, brief: Brief) -> List<Suggestion> {
  claim every suggestion in result { is_sound(catalog, brief, suggestion) }
  claim is_complete(catalog, brief, result)
  claim is_in_catalog_order(result)

  var found = List<Suggestion>()
  for tire_at, listed_tire in catalog.tires {
    if not brief.wants_rim(listed_tire.tire.size.rim) { continue }
    if not brief.needed.accepts(listed_tire.tire.ratings) { continue }
    for wheel_at, listed_wheel in catalog.wheels {
      // The list stays in order, since all that's in it comes before this pair.
      invariant is_in_catalog_order(found)
      invariant every earlier in found {
        earlier.tire < tire_at or (earlier.tire == tire_at and earlier.wheel < wheel_at)
      }

      pair = fitment.mount(listed_tire.tire.size, listed_wheel.wheel.size) else continue
      if pair != brief.current and brief.car.allows(brief.current, pair) {
        found.push(Suggestion { tire: tire_at, wheel: wheel_at, fitment: pair })
      }
    }
  }

  found
}

pub spec fn has_alternative(catalog: Catalog, brief: Brief) -> Bool {
  any listed_tire in catalog.tires {
    any listed_wheel in catalog.wheels {
      is_alternative(brief, listed_tire.tire, listed_wheel.wheel)
    }
  }
}

spec fn is_complete(catalog: Catalog, brief: Brief, found: [Suggestion]) -> Bool {
  every tire in 0..catalog.tires.size {
    every wheel in 0..catalog.wheels.size {
      if is_alternative(brief, catalog.tires[tire].tire, catalog.wheels[wheel].wheel) {
        any suggestion in found { suggestion.tire == tire and suggestion.wheel == wheel }
      }
    }
  }
}

spec fn is_sound(catalog: Catalog, brief: Brief, suggestion: Suggestion) -> Bool {
  catalog.tires.get(suggestion.tire) is some(listed_tire)
    and catalog.wheels.get(suggestion.wheel) is some(listed_wheel)
    and suggestion.fitment.tire == listed_tire.tire.size
    and suggestion.fitment.wheel == listed_wheel.wheel.size
    and is_alternative(brief, listed_tire.tire, listed_wheel.wheel)
}

spec fn is_alternative(brief: Brief, tire: Tire, wheel: Wheel) -> Bool {
  meets_rules(brief, tire, wheel)
    and (tire.size != brief.current.tire or wheel.size != brief.current.wheel)
    and (brief.rim is none or brief.rim == wheel.size.rim)
}

// The rules that every suggestion keeps. compare's verdict is proved against these too.
pub spec fn meets_rules(brief: Brief, tire: Tire, wheel: Wheel) -> Bool {
  tire.size.rim == wheel.size.rim
    and ratings.is_rated_for(brief.needed, tire.ratings)
    and clearance.is_within_limits(brief.car, brief.current.tire, tire.size, wheel.size)
}

// The better rank comes first. Ties are in the order of the tires, and then of the wheels.
spec fn comes_before(current: Fitment, a: Suggestion, b: Suggestion) -> Bool {
  (rank_a, rank_b) = (rank(current, a.fitment), rank(current, b.fitment))
  rank_a < rank_b or (rank_a == rank_b and is_earlier_in_catalog(a, b))
}

spec fn is_in_catalog_order(found: [Suggestion]) -> Bool {
  every j in 0..found.size {
    every i in 0..j { is_earlier_in_catalog(found[i], found[j]) }
  }
}

spec fn is_earlier_in_catalog(a: Suggestion, b: Suggestion) -> Bool {
  a.tire < b.tire or (a.tire == b.tire and a.wheel < b.wheel)
}

// Lower is better. Larger rims come before equal ones, and those before smaller ones. Within each
// group, the closest height wins, and then the least sideways movement of any edge.
fn rank(current: Fitment, new: Fitment) -> (Int, Millimeters, Millimeters) {
  claim result.0
    == if new.wheel.rim > current.wheel.rim {
      -1
    } else if new.wheel.rim == current.wheel.rim {
      0
    } else {
      1
    }

  claim result.1
    == max(new.tire.height - current.tire.height, current.tire.height - new.tire.height)
  claim every edge: Edge { fitment.movement(current, new, edge).abs() <= result.2 }
  claim Edge.all.any(edge => fitment.movement(current, new, edge).abs() == result.2)

  group = (current.wheel.rim - new.wheel.rim).units.sign()
  height_change = (new.tire.height - current.tire.height).abs()
  var furthest: Millimeters = 0
  for edge in Edge.all {
    furthest = max(furthest, fitment.movement(current, new, edge).abs())
  }

  (group, height_change, furthest)
}
