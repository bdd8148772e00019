// Finds and ranks the pairs in a catalog that could replace the current tire and wheel.
import ./catalog { Catalog, CatalogPair }
import ./deviations { Deviation }
import ./fitment { Fitment, Spacer }
import ./ranking { Shortlist, Top, count_better, keep_best }
import ./rules { Brief }
import ./tires { Tire }
import ./units { MarkedInches, Millimeters }
import ./wheels { Wheel }

// What suggest is asked for.
pub data Query {
  brief: Brief,
  rim: MarkedInches? = none,  // the only diameter that's wanted, or none for any
  spacer: Spacer? = none,     // the spacer that a catalog wheel may go on
}

pub fn Query.wants_rim(self, rim: MarkedInches) -> Bool { (@rim else rim) == rim }

// There may be as many alternatives as tires times wheels, so it drops the worse ones as it goes.
pub fn best_alternatives(catalog: Catalog, query: Query, top: Top) -> Shortlist<CatalogPair> {
  // Each suggestion is a pair from the catalog that meets every rule, and none is listed twice.
  claim every suggestion in result.best { is_suggestion(catalog, query, suggestion) }
  claim is_each_pair_once(result.best)

  // There's only one order that they can be in.
  claim every j in 0..result.best.size {
    every i in 0..j { pair_comes_before(query, result.best[i], result.best[j]) }
  }

  // An alternative is only left off if the list is full of better ones.
  claim every other: CatalogPair {
    if is_suggestion(catalog, query, other) {
      result.best.has(other)
        or (result.best.size == top
          and result.best.all(listed => pair_comes_before(query, listed, other)))
    }
  }

  claim result.total == catalog.tires.sum(listed => wheels_that_suit(catalog, query, listed.tire))
  claim result.best.size == min(top, result.total)
  claim result.best.is_empty() == not has_alternative(catalog, query)

  // Nobody is offered a trailer tire or a temporary spare, unless that's what they have.
  claim every suggestion in result.best {
    catalog.tires.get(suggestion.tire) is some(listed)
      and (listed.tire.kind == :general or listed.tire.kind == query.brief.current.tire.kind)
  }

  // Nobody is told to fit a spacer that they didn't offer, or one that does them no good.
  claim every suggestion in result.best {
    (pair, now) = (suggestion.fitment, query.brief.current.fitment.offset())
    is_closer = (pair.offset() - now).abs() < (pair.wheel.offset - now).abs()
    fits_bare =
      fitment.mount(pair.tire, pair.wheel) is some(bare) and rules.keeps_limits(query.brief, bare)
    pair.spacer is none or (pair.spacer == query.spacer and (is_closer or not fits_bare))
  }

  var best = List<CatalogPair>(), total: Size = 0
  for tire_at in 0..catalog.tires.size {
    invariant every kept in best { kept.tire < tire_at and is_suggestion(catalog, query, kept) }
    invariant min(top, total) <= best.size <= total

    // Each alternative so far is still here, or else enough better ones are to fill the list.
    invariant every other: CatalogPair {
      if other.tire < tire_at and is_suggestion(catalog, query, other) {
        best.has(other) or count_better(best, other, each => pair_key(query, each)) >= top
      }
    }

    found = alternatives_with(catalog, query, tire_at)
    total = Size.of(total + found.size) else panic("finding 2^56 pairs would take years")
    best.append(found)

    // Waiting until half can go keeps a long list from being sorted again for each tire.
    if best.size / 2 >= top { keep_best(edit best, top, each => pair_key(query, each)) }
  }

  keep_best(edit best, top, each => pair_key(query, each))
  Shortlist { best, total }
}

// Offering a spacer never costs an alternative, so `best_alternatives` still counts and ranks each
// one.
pub proof fn spacer_loses_no_alternative(query: Query, tire: Tire, wheel: Wheel) {
  require is_alternative(Query { ..query, spacer: none }, tire, wheel)

  claim is_alternative(query, tire, wheel)
}

// A pair that meets the rules either way is an alternative, so `best_alternatives` counts and ranks
// it. The one exception is what's already on the car, if that needs neither a spacer nor better
// tires.
pub proof fn no_fit_is_overlooked(query: Query, tire: Tire, wheel: Wheel, pair: Fitment) {
  require pair.wheel == wheel.size, pair.spacer is none or pair.spacer == query.spacer
  require rules.meets_rules(query.brief, tire, pair),
    query.rim is none or query.rim == wheel.size.rim

  spec now = query.brief.current
  claim is_alternative(query, tire, wheel)
    or (tire.size == now.tire.size
      and wheel.size == now.wheel.size
      and rules.meets_rules(query.brief, tire, now.fitment)
      and rules.is_rated_now(query.brief))
}

// Returns the alternatives that have this tire.
fn alternatives_with(catalog: Catalog, query: Query, tire_at: Size) -> List<CatalogPair> {
  proved require tire_at < catalog.tires.size

  claim every each in result { each.tire == tire_at and is_suggestion(catalog, query, each) }
  claim every other: CatalogPair {
    if other.tire == tire_at and is_suggestion(catalog, query, other) { result.has(other) }
  }

  claim is_each_pair_once(result)
  claim result.size == wheels_that_suit(catalog, query, catalog.tires[tire_at].tire)

  tire = catalog.tires[tire_at].tire
  if not query.wants_rim(tire.size.rim) or not query.brief.accepts(tire) { return [] }

  // Unlike sets.needs_change, this needn't ask about the limits. It only leaves out the current
  // tire size on the current wheel size, and if that breaks a limit, it's no alternative anyway.
  needs_stronger_tire = query.brief.needs_stronger_tire()
  var found = List<CatalogPair>()
  for wheel_at, listed in catalog.wheels {
    invariant every each in found { each.wheel < wheel_at }
    invariant found.size
      == catalog.wheels[..wheel_at].count(each => is_alternative(query, tire, each.wheel))

    bare = fitment.mount(tire.size, listed.wheel.size) else continue
    pair = query.fit(bare) else continue
    if pair != query.brief.current.fitment or needs_stronger_tire {
      found.push(CatalogPair { tire: tire_at, wheel: wheel_at, fitment: pair })
    }
  }

  found
}

// Returns the pair bare or on the spacer, whichever keeps to the limits, or none if neither does.
// If both do, the offset that's closer to the current wheel's wins, and bare on a tie.
fn Query.fit(self, bare: Fitment) -> Fitment? {
  proved require bare.spacer is none

  spacer = @spacer else return @if_allowed(bare)
  spaced = bare.on_spacer(spacer)
  now = @brief.current.fitment.offset()
  if (spaced.offset() - now).abs() < (bare.offset() - now).abs() {
    @if_allowed(spaced) else @if_allowed(bare)
  } else {
    @if_allowed(bare) else @if_allowed(spaced)
  }
}

fn Query.if_allowed(self, pair: Fitment) -> Fitment? {
  if @brief.allows(pair) { pair } else { none }
}

fn pair_key(query: Query, pair: CatalogPair) -> (Deviation, Size, Size) {
  (deviations.measure(query.brief.current.fitment, pair.fitment), pair.tire, pair.wheel)
}

spec fn wheels_that_suit(catalog: Catalog, query: Query, tire: Tire) -> Int {
  catalog.wheels.count(listed => is_alternative(query, tire, listed.wheel))
}

spec fn is_each_pair_once(found: [CatalogPair]) -> Bool {
  found.all_distinct(suggestion => (suggestion.tire, suggestion.wheel))
}

pub spec fn has_alternative(catalog: Catalog, query: Query) -> Bool {
  any listed_tire in catalog.tires {
    any listed_wheel in catalog.wheels {
      is_alternative(query, listed_tire.tire, listed_wheel.wheel)
    }
  }
}

// The pair is from the catalog, is an alternative, and is on the spacer just if it should be.
spec fn is_suggestion(catalog: Catalog, query: Query, suggestion: CatalogPair) -> Bool {
  catalog.tires.get(suggestion.tire) is some(listed_tire)
    and catalog.wheels.get(suggestion.wheel) is some(listed_wheel)
    and is_alternative(query, listed_tire.tire, listed_wheel.wheel)
    and as_fitted(query, listed_tire.tire, listed_wheel.wheel) == suggestion.fitment
}

// The current size is only left out if the current tire is already good enough.
spec fn is_alternative(query: Query, tire: Tire, wheel: Wheel) -> Bool {
  as_fitted(query, tire, wheel) is some(pair)
    and rules.meets_rules(query.brief, tire, pair)
    and not (pair == query.brief.current.fitment and rules.is_rated_now(query.brief))
    and (query.rim is none or query.rim == wheel.size.rim)
}

// A pair that fits only one way goes on that way. If it fits both, the spacer has to bring it
// closer, which it does just if the wheel has more than half its thickness of extra offset.
spec fn as_fitted(query: Query, tire: Tire, wheel: Wheel) -> Fitment? {
  bare = try fitment.mount(tire.size, wheel.size)
  spacer = query.spacer else return bare
  spaced = bare.on_spacer(spacer)
  extra_offset = wheel.size.offset.units - query.brief.current.wheel.size.offset.units
  if rules.keeps_limits(query.brief, spaced)
      and (not rules.keeps_limits(query.brief, bare) or 2 * extra_offset > spacer.units) {
    spaced
  } else {
    bare
  }
}

// The better rim group comes first, then the closer height, and then the closer edges. Ties are in
// the order of the tires, and then of the wheels.
spec fn pair_comes_before(query: Query, a: CatalogPair, b: CatalogPair) -> Bool {
  (first, second) = (closeness(query, a), closeness(query, b))
  first < second or (first == second and is_earlier_in_catalog(a, b))
}

// This spells the order out, so that the claims don't depend on the order of Deviation's fields.
spec fn closeness(query: Query, pair: CatalogPair) -> (Int, Millimeters, Millimeters) {
  Deviation { rim_group, height, furthest_move } =
    deviations.measure(query.brief.current.fitment, pair.fitment)
  (rim_group, height, furthest_move)
}

spec fn is_earlier_in_catalog(a: CatalogPair, b: CatalogPair) -> Bool {
  a.tire < b.tire or (a.tire == b.tire and a.wheel < b.wheel)
}
