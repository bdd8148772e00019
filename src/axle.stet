// Finds the tire sizes that one axle can take, and the catalog pair that stands for each in a set.
import ./fitment
import ./search { Brief, Catalog, Suggestion }
import ./tires { TireSize }

// Returns one pair for each size, in the order of the tires. The current size is like any other.
pub fn choices(catalog: Catalog, brief: Brief) -> List<Suggestion> {
  var found = List<Suggestion>(), seen = Set<TireSize>()
  for tire_at, listed in catalog.tires {
    size = listed.tire.size
    if seen.has(size) or not brief.needed.accepts(listed.tire.ratings) { continue }
    seen.add(size)
    if brief.wants_rim(size.rim) and on_best_wheel(catalog, brief, tire_at) is some(choice) {
      found.push(choice)
    }
  }

  found
}

// Of the wheels that keep this tire within the limits, picks the first whose edges stay closest.
fn on_best_wheel(catalog: Catalog, brief: Brief, tire_at: Size) -> Suggestion? {
  proved require tire_at < catalog.tires.size

  size = catalog.tires[tire_at].tire.size
  var best: Suggestion? = none
  for wheel_at, listed in catalog.wheels {
    pair = fitment.mount(size, listed.wheel.size) else continue
    is_closer = best is not some(kept)
      or search.rank(brief.current, pair) < search.rank(brief.current, kept.fitment)
    if is_closer and brief.car.allows(brief.current, pair) {
      best = Suggestion { tire: tire_at, wheel: wheel_at, fitment: pair }
    }
  }

  best
}
