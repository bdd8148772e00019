// Finds the tire sizes that one axle can take, and the catalog pair that stands for each in a set.
import ./catalog { Catalog, CatalogPair }
import ./deviations
import ./fitment { Fitment }
import ./rules { Brief }
import ./tires { TireSize }
import ./units { MarkedInches }
import ./wheels { WheelSize }

// Returns one pair for each size, in the order of the tires. The current size is like any other.
// Given a `rim`, it leaves out the sizes of other diameters.
pub fn choices(catalog: Catalog, brief: Brief, rim: MarkedInches? = none) -> List<CatalogPair> {
  claim every choice in result { is_choice(catalog, brief, choice) and is_wanted(choice, rim) }
  claim every other: CatalogPair {
    if is_choice(catalog, brief, other) and is_wanted(other, rim) { result.has(other) }
  }

  claim every j in 0..result.size {
    every i in 0..j { result[i].tire < result[j].tire }
  }

  // No size is overlooked that compare would accept on some wheel.
  claim has_every_size(catalog, brief, result, rim)

  var found = List<CatalogPair>(), seen = Set<TireSize>()
  for tire_at, listed in catalog.tires {
    invariant every size: TireSize {
      seen.has(size) == is_stocked_before(catalog, brief, size, tire_at)
    }

    invariant every choice in found {
      choice.tire < tire_at and is_choice(catalog, brief, choice) and is_wanted(choice, rim)
    }

    invariant every other: CatalogPair {
      if other.tire < tire_at and is_choice(catalog, brief, other) and is_wanted(other, rim) {
        found.has(other)
      }
    }

    invariant every j in 0..found.size {
      every i in 0..j { found[i].tire < found[j].tire }
    }

    invariant every other: CatalogPair {
      if seen.has(other.fitment.tire)
          and is_acceptable(catalog, brief, other)
          and is_wanted(other, rim) {
        any choice in found { choice.fitment.tire == other.fitment.tire }
      }
    }

    size = listed.tire.size
    if seen.has(size) or not brief.accepts(listed.tire) { continue }
    seen.add(size)
    if rim is some(wanted) and size.rim != wanted { continue }
    if on_best_wheel(catalog, brief, tire_at) is some(choice) { found.push(choice) }
  }

  found
}

// Of the wheels that keep this tire within the limits, picks the first whose edges stay closest.
fn on_best_wheel(catalog: Catalog, brief: Brief, tire_at: Size) -> CatalogPair? {
  proved require tire_at < catalog.tires.size

  claim if result is some(choice) {
    choice.tire == tire_at and is_from(catalog, choice) and has_best_wheel(catalog, brief, choice)
  }

  claim if result is none {
    every listed in catalog.wheels {
      allowed_pair(brief, catalog.tires[tire_at].tire.size, listed.wheel.size) is none
    }
  }

  size = catalog.tires[tire_at].tire.size
  var best: CatalogPair? = none
  for wheel_at, listed in catalog.wheels {
    invariant if best is some(kept) {
      kept.tire == tire_at
        and kept.wheel < wheel_at
        and is_from(catalog, kept)
        and rules.keeps_limits(brief, kept.fitment)
    }

    invariant every at in 0..wheel_at {
      if allowed_pair(brief, size, catalog.wheels[at].wheel.size) is some(other) {
        best is some(kept) and is_no_worse(brief, kept, at, other)
      }
    }

    pair = fitment.mount(size, listed.wheel.size) else continue
    is_closer = best is not some(kept)
      or deviations.measure(brief.current.fitment, pair)
        < deviations.measure(brief.current.fitment, kept.fitment)
    if is_closer and brief.allows(pair) {
      best = CatalogPair { tire: tire_at, wheel: wheel_at, fitment: pair }
    }
  }

  best
}

pub spec fn has_every_size(
  catalog: Catalog,
  brief: Brief,
  pairs: [CatalogPair],
  rim: MarkedInches?,
) -> Bool {
  every other: CatalogPair {
    if is_acceptable(catalog, brief, other) and is_wanted(other, rim) {
      any pair in pairs { pair.fitment.tire == other.fitment.tire }
    }
  }
}

// The pair is acceptable, with the first suitable tire of its size, on its best wheel.
pub spec fn is_choice(catalog: Catalog, brief: Brief, pair: CatalogPair) -> Bool {
  is_acceptable(catalog, brief, pair)
    and not is_stocked_before(catalog, brief, pair.fitment.tire, pair.tire)
    and has_best_wheel(catalog, brief, pair)
}

// The pair is from the catalog, and compare would accept it.
pub spec fn is_acceptable(catalog: Catalog, brief: Brief, pair: CatalogPair) -> Bool {
  is_from(catalog, pair) and rules.meets_rules(brief, catalog.tires[pair.tire].tire, pair.fitment)
}

pub spec fn is_wanted(pair: CatalogPair, rim: MarkedInches?) -> Bool {
  rim is none or rim == pair.fitment.wheel.rim
}

spec fn is_from(catalog: Catalog, pair: CatalogPair) -> Bool {
  catalog.tires.get(pair.tire)?.tire.size == pair.fitment.tire
    and catalog.wheels.get(pair.wheel)?.wheel.size == pair.fitment.wheel
    and pair.fitment.spacer is none
}

// An earlier tire has this size and is suitable.
spec fn is_stocked_before(catalog: Catalog, brief: Brief, size: TireSize, tire_at: Int) -> Bool {
  any at, listed in catalog.tires {
    at < tire_at and listed.tire.size == size and rules.is_suitable(brief, listed.tire)
  }
}

spec fn has_best_wheel(catalog: Catalog, brief: Brief, pair: CatalogPair) -> Bool {
  rules.keeps_limits(brief, pair.fitment) and every at, listed in catalog.wheels {
    if allowed_pair(brief, pair.fitment.tire, listed.wheel.size) is some(other) {
      is_no_worse(brief, pair, at, other)
    }
  }
}

// The tire on the wheel, if the wheel takes it and keeps it within the limits.
spec fn allowed_pair(brief: Brief, tire: TireSize, wheel: WheelSize) -> Fitment? {
  pair = try fitment.mount(tire, wheel)
  if rules.keeps_limits(brief, pair) { pair } else { none }
}

// On the other wheel, the furthest edge would move more, or as much with that wheel no earlier.
spec fn is_no_worse(brief: Brief, pair: CatalogPair, other_at: Int, other: Fitment) -> Bool {
  own_move = deviations.furthest_move(brief.current.fitment, pair.fitment)
  other_move = deviations.furthest_move(brief.current.fitment, other)
  own_move < other_move or (own_move == other_move and pair.wheel <= other_at)
}
