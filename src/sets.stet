// Matches the sizes that the two axles can take, and ranks the sets that they make.
import ./axle
import ./catalog { Catalog, CatalogPair }
import ./deviations
import ./fitment { Edge }
import ./ranking { Contenders, Shortlist, Top }
import ./rules { Brief }
import ./tires { TireSize }
import ./units { MarkedInches, Millimeters }

// What a set is judged against.
pub data Axles {
  front: Brief,
  rear: Brief,
  max_rake: Millimeters,            // how far the rake may change, either way
  front_rim: MarkedInches? = none,  // the only front diameter that's wanted, or none for any
}

// Either axle may take a tire of this diameter. The rear's follows from the one wanted in front.
pub fn Axles.wants_rim(self, rim: MarkedInches) -> Bool {
  wanted = @front_rim else return true
  rim == wanted or rim - wanted == @rear.current.tire.size.rim - @front.current.tire.size.rim
}

pub data MatchedSet { front: CatalogPair, rear: CatalogPair }

// There may be as many sets as tires times tires, so it drops the worse ones as it goes.
pub fn best_sets(catalog: Catalog, axles: Axles, top: Top) -> Shortlist<MatchedSet> {
  // Each set meets every rule, and no two have the same tire sizes.
  claim every set in result.best { is_set(catalog, axles, set) }
  claim result.best.all_distinct(set => sizes(set))

  // There's only one order that they can be in.
  claim every j in 0..result.best.size {
    every i in 0..j { set_comes_before(axles, result.best[i], result.best[j]) }
  }

  // A set is only left off if the list is full of better ones.
  claim every other: MatchedSet {
    if is_set(catalog, axles, other) {
      result.best.has(other)
        or (result.best.size == top
          and result.best.all(listed => set_comes_before(axles, listed, other)))
    }
  }

  claim result.total == axle.choices(catalog, axles.front, axles.front_rim)
    .sum(front => count_partners(axles, front, axle.choices(catalog, axles.rear)))
  claim result.best.size == min(top, result.total)

  // Neither end of the car rises by more than the limit against the other.
  claim every set in result.best {
    (height_change(axles.rear, set.rear) - height_change(axles.front, set.front)).abs()
      <= 2 * axles.max_rake.units
  }

  // Whatever two pairs someone matches by hand, a list with room to spare has their tire sizes.
  claim if result.best.size < top { has_every_match(catalog, axles, result.best) }

  fronts = axle.choices(catalog, axles.front, axles.front_rim)
  rears = axle.choices(catalog, axles.rear)
  var best = Contenders<MatchedSet, SetKey> {}, total: Size = 0
  for front_at, front in fronts {
    invariant total == fronts[..front_at].sum(each => count_partners(axles, each, rears))
    invariant min(top, total) <= best.kept.size <= total
    invariant best.is_consistent(top, set => axles.set_key(set))
    invariant every set in best.kept {
      is_set(catalog, axles, set) and fronts[..front_at].has(set.front)
    }

    invariant every other: MatchedSet {
      if is_set(catalog, axles, other) and fronts[..front_at].has(other.front) {
        best.accounts_for(other, top, set => axles.set_key(set))
      }
    }

    found = sets_with(axles, front, rears)
    total = Size.of(total + found.size) else panic("finding 2^56 sets would take years")
    best.add(found, top, set => axles.set_key(set))
  }

  listed = best.winners(top, set => axles.set_key(set))
  proof sizes_differ(catalog, axles, listed)
  proof choices_make_every_match(catalog, axles, fronts, rears, listed)
  Shortlist { best: listed, total }
}

// Someone whose wheels stick out may keep their tire sizes, so `best_sets` counts and ranks that
// set if the catalog has wheels that fit.
pub proof fn new_wheels_alone_may_do(axles: Axles) {
  require sticks_out(axles.front) or sticks_out(axles.rear), axles.max_rake >= 0

  claim go_together(axles, axles.front.current.tire.size, axles.rear.current.tire.size)
}

spec fn sticks_out(brief: Brief) -> Bool {
  Edge.all.any(
    edge => not (-brief.car.inner <= brief.current.fitment.position(edge) <= brief.car.outer)
  )
}

// Only one tire stands for each size, so sets of different tires have different sizes.
proof fn sizes_differ(catalog: Catalog, axles: Axles, listed: [MatchedSet]) {
  require every set in listed { is_set(catalog, axles, set) }
  require listed.all_distinct(set => (set.front.tire, set.rear.tire))

  claim listed.all_distinct(set => sizes(set))
}

// Each acceptable size has a choice, so a list that has every match of two choices lacks no sizes.
proof fn choices_make_every_match(
  catalog: Catalog,
  axles: Axles,
  fronts: [CatalogPair],
  rears: [CatalogPair],
  listed: [MatchedSet],
) {
  require axle.has_every_size(catalog, axles.front, fronts, axles.front_rim)
  require axle.has_every_size(catalog, axles.rear, rears, rim: none)
  require every front in fronts {
    axle.is_choice(catalog, axles.front, front) and axle.is_wanted(front, axles.front_rim)
  }

  require every rear in rears { axle.is_choice(catalog, axles.rear, rear) }

  claim if has_every_set(catalog, axles, listed) { has_every_match(catalog, axles, listed) }

  prove every front in fronts {
    every rear in rears {
      is_set(catalog, axles, MatchedSet { front, rear })
        == go_together(axles, front.fitment.tire, rear.fitment.tire)
    }
  }
}

// Returns the sets that have this front.
fn sets_with(axles: Axles, front: CatalogPair, rears: [CatalogPair]) -> List<MatchedSet> {
  claim every set: MatchedSet {
    result.has(set)
      == (set.front == front
        and rears.has(set.rear)
        and go_together(axles, front.fitment.tire, set.rear.fitment.tire))
  }

  claim if rears.all_distinct(rear => rear.tire) { result.all_distinct(set => set.rear.tire) }
  claim result.size == count_partners(axles, front, rears)

  is_change_needed = needs_change(axles.front) or needs_change(axles.rear)
  var found = List<MatchedSet>()
  for rear in rears {
    if not axles.are_matched(front.fitment.tire, rear.fitment.tire) { continue }
    is_current = front.fitment.tire == axles.front.current.tire.size
      and rear.fitment.tire == axles.rear.current.tire.size
    if is_change_needed or not is_current { found.push(MatchedSet { front, rear }) }
  }

  found
}

// suggest only asks about the ratings, and this is meant to ask more. sets leaves out the current
// tire sizes on any wheels, which would hide the new wheels that cure a broken limit.
fn needs_change(brief: Brief) -> Bool {
  claim result == not is_fine_now(brief)

  brief.needs_stronger_tire() or not brief.allows(brief.current.fitment)
}

// Each axle has its choice for its size, and the two sizes go together.
spec fn is_set(catalog: Catalog, axles: Axles, set: MatchedSet) -> Bool {
  axle.is_choice(catalog, axles.front, set.front)
    and axle.is_wanted(set.front, axles.front_rim)
    and axle.is_choice(catalog, axles.rear, set.rear)
    and go_together(axles, set.front.fitment.tire, set.rear.fitment.tire)
}

spec fn has_every_set(catalog: Catalog, axles: Axles, listed: [MatchedSet]) -> Bool {
  every set: MatchedSet {
    if is_set(catalog, axles, set) { listed.has(set) }
  }
}

// The list has the tire sizes of any two acceptable pairs that go together.
spec fn has_every_match(catalog: Catalog, axles: Axles, listed: [MatchedSet]) -> Bool {
  every by_hand: MatchedSet {
    if axle.is_acceptable(catalog, axles.front, by_hand.front)
        and axle.is_wanted(by_hand.front, axles.front_rim)
        and axle.is_acceptable(catalog, axles.rear, by_hand.rear)
        and go_together(axles, by_hand.front.fitment.tire, by_hand.rear.fitment.tire) {
      any set in listed { sizes(set) == sizes(by_hand) }
    }
  }
}

spec fn sizes(set: MatchedSet) -> (TireSize, TireSize) {
  (set.front.fitment.tire, set.rear.fitment.tire)
}

spec fn count_partners(axles: Axles, front: CatalogPair, rears: [CatalogPair]) -> Int {
  rears.count(rear => go_together(axles, front.fitment.tire, rear.fitment.tire))
}

// The rules on two sizes, in plain numbers. The current sizes are only left out if neither axle
// needs a change.
spec fn go_together(axles: Axles, front: TireSize, rear: TireSize) -> Bool {
  (front_now, rear_now) = (axles.front.current.tire.size, axles.rear.current.tire.size)
  (step, step_now) =
    (rear.height.units - front.height.units, rear_now.height.units - front_now.height.units)
  rear.rim.units - front.rim.units == rear_now.rim.units - front_now.rim.units
    and (rear.width > front.width) == (rear_now.width > front_now.width)
    and (rear.width < front.width) == (rear_now.width < front_now.width)
    and (step - step_now).abs() <= 2 * axles.max_rake.units
    and not (front == front_now
      and rear == rear_now
      and is_fine_now(axles.front)
      and is_fine_now(axles.rear))
}

// The current tire meets its required ratings, and the current pair keeps to the axle's limits.
spec fn is_fine_now(brief: Brief) -> Bool {
  rules.is_rated_now(brief) and rules.keeps_limits(brief, brief.current.fitment)
}

spec fn set_comes_before(axles: Axles, a: MatchedSet, b: MatchedSet) -> Bool {
  (rim_group(axles, a), total_change(axles, a), a.front.tire, a.rear.tire)
    < (rim_group(axles, b), total_change(axles, b), b.front.tire, b.rear.tire)
}

spec fn rim_group(axles: Axles, set: MatchedSet) -> Int {
  (rim, rim_now) = (set.front.fitment.wheel.rim, axles.front.current.wheel.size.rim)
  if rim > rim_now { -1 } else if rim == rim_now { 0 } else { 1 }
}

spec fn total_change(axles: Axles, set: MatchedSet) -> Int {
  change(axles.front, set.front) + change(axles.rear, set.rear)
}

spec fn change(brief: Brief, pair: CatalogPair) -> Int {
  height_change(brief, pair).abs() + deviations.furthest_move(brief.current.fitment, pair.fitment)
}

spec fn height_change(brief: Brief, pair: CatalogPair) -> Int {
  pair.fitment.tire.height.units - brief.current.tire.size.height.units
}

fn Axles.are_matched(self, front: TireSize, rear: TireSize) -> Bool {
  (front_now, rear_now) = (@front.current.tire.size, @rear.current.tire.size)
  rear.rim - front.rim == rear_now.rim - front_now.rim
    and (rear.width - front.width).units.sign() == (rear_now.width - front_now.width).units.sign()
    and @rake_change(front, rear).abs() <= @max_rake
}

// This is positive if the rear rises against the front.
pub fn Axles.rake_change(self, front: TireSize, rear: TireSize) -> Millimeters {
  rake(front, rear) - rake(@front.current.tire.size, @rear.current.tire.size)
}

fn rake(front: TireSize, rear: TireSize) -> Millimeters {
  units.half(rear.height) - units.half(front.height)
}

// Lower is better, and the earlier field decides.
data SetKey {
  front_rim_group: Int,
  total_change: Millimeters,  // each axle's change in height and its furthest edge's move
  front_tire: Size,
  rear_tire: Size,
}

SetKey is Ordered

fn Axles.set_key(self, set: MatchedSet) -> SetKey {
  claim result.front_rim_group == rim_group(self, set)
  claim result.total_change.units == total_change(self, set)
  claim result.front_tire == set.front.tire and result.rear_tire == set.rear.tire

  front = deviations.measure(@front.current.fitment, set.front.fitment)
  rear = deviations.measure(@rear.current.fitment, set.rear.fitment)
  SetKey {
    front_rim_group: front.rim_group,
    total_change: front.height + front.furthest_move + rear.height + rear.furthest_move,
    front_tire: set.front.tire,
    rear_tire: set.rear.tire,
  }
}
