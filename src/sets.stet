// Matches the sizes that the two axles can take, and ranks the sets that they make.
import ./axle
import ./clearance
import ./fitment { Edge }
import ./ranking { Top, count_better, keep_best }
import ./ratings
import ./search { Brief, Catalog, Suggestion }
import ./tires { TireSize }
import ./units { MarkedInches, Millimeters }

// What a set is judged against. The rake may change by `max_rake` either way.
pub data Axles { front: Brief, rear: Brief, max_rake: Millimeters }

// Either axle may take a tire of this diameter. The rear's follows from the one wanted in front.
pub fn Axles.wants_rim(self, rim: MarkedInches) -> Bool {
  wanted = @front.rim else return true
  rim == wanted or rim - wanted == @rear.current.tire.rim - @front.current.tire.rim
}

pub data MatchedSet { front: Suggestion, rear: Suggestion }

// The best few sets, and how many there are in all.
pub data Shortlist { best: List<MatchedSet>, total: Size }

// There may be as many sets as tires times tires, so it drops the worse ones as it goes.
pub fn shortlist(catalog: Catalog, axles: Axles, top: Top) -> Shortlist {
  // Each set meets every rule, and no two have the same tire sizes.
  claim every set in result.best { is_sound(catalog, axles, set) }
  claim result.best.all_distinct(set => sizes(set))

  // There's only one order that they can be in.
  claim every j in 0..result.best.size {
    every i in 0..j { comes_before(axles, result.best[i], result.best[j]) }
  }

  // A set is only left off if the list is full of better ones.
  claim every other: MatchedSet {
    if is_sound(catalog, axles, other) {
      result.best.has(other)
        or (result.best.size == top
          and result.best.all(listed => comes_before(axles, listed, other)))
    }
  }

  claim result.total == axle.choices(catalog, axles.front)
    .sum(front => count_partners(axles, front, axle.choices(catalog, axles.rear)))
  claim result.best.size == min(top, result.total)

  // Neither end of the car rises by more than the limit against the other.
  claim every set in result.best {
    (height_change(axles.rear, set.rear) - height_change(axles.front, set.front)).abs()
      <= 2 * axles.max_rake.units
  }

  // Whatever two pairs someone matches by hand, a list with room to spare has their tire sizes.
  claim every by_hand: MatchedSet {
    if result.best.size < top
        and axle.is_acceptable(catalog, axles.front, by_hand.front)
        and axle.is_acceptable(catalog, axles.rear, by_hand.rear)
        and go_together(axles, by_hand.front.fitment.tire, by_hand.rear.fitment.tire) {
      any set in result.best { sizes(set) == sizes(by_hand) }
    }
  }

  (fronts, rears) = (axle.choices(catalog, axles.front), axle.choices(catalog, axles.rear))
  var best = List<MatchedSet>(), total: Size = 0
  var cutoff: Rank? = none  // The last of a full list. Most sets are worse, and needn't be sorted.
  for front_at, front in fronts {
    invariant total == fronts[..front_at].sum(each => count_partners(axles, each, rears))
    invariant min(top, total) <= best.size <= total and (cutoff is none or best.size >= top)
    invariant every kept in best {
      is_sound(catalog, axles, kept) and fronts[..front_at].has(kept.front)
    }

    invariant best.all_distinct(set => axles.rank(set))

    // Each set so far is still here, or else enough better ones are to fill the list.
    invariant every other: MatchedSet {
      if is_sound(catalog, axles, other) and fronts[..front_at].has(other.front) {
        best.has(other) or count_better(best, other, set => axles.rank(set)) >= top
      }
    }

    // Whatever misses the cutoff has enough better ones too.
    invariant every other: MatchedSet {
      if cutoff is some(last) and axles.rank(other) > last {
        count_better(best, other, set => axles.rank(set)) >= top
      }
    }

    var found = sets_with(axles, front, rears)
    total = Size.of(total + found.size) else panic("finding 2^56 sets would take years")
    prove every other: MatchedSet {
      if is_sound(catalog, axles, other) and other.front == front { found.has(other) }
    }

    prove found.all_distinct(set => set.rear.tire)
    if cutoff is some(last) { found = found.filter(set => axles.rank(set) <= last) }
    prove every other: MatchedSet {
      if is_sound(catalog, axles, other) and other.front == front {
        found.has(other) or count_better(best, other, set => axles.rank(set)) >= top
      }
    }

    // The new sets differ in their rear tires, and have a later front tire than any that's kept.
    prove found.all_distinct(set => set.rear.tire)
    prove found.all_distinct(set => axles.rank(set))
    prove every kept in best { kept.front.tire < front.tire }
    prove every set in found { set.front == front }
    spec earlier = best
    best.append(found)
    prove best.all_distinct(set => axles.rank(set))

    // Adding sets leaves each of the dropped ones with at least as many better ones.
    prove every other: MatchedSet {
      count_better(best, other, set => axles.rank(set))
        >= count_better(earlier, other, set => axles.rank(set))
    }

    prove every other: MatchedSet {
      if is_sound(catalog, axles, other) and fronts[..front_at + 1].has(other.front) {
        best.has(other) or count_better(best, other, set => axles.rank(set)) >= top
      }
    }

    if best.size / 2 >= top {
      keep_best(edit best, top, set => axles.rank(set))
      cutoff = axles.rank(best[top - 1])
    }
  }

  // Every front has now been tried, so the invariant covers every set.
  prove every other: MatchedSet {
    if is_sound(catalog, axles, other) { fronts.has(other.front) }
  }

  prove every other: MatchedSet {
    if is_sound(catalog, axles, other) {
      best.has(other) or count_better(best, other, set => axles.rank(set)) >= top
    }
  }

  keep_best(edit best, top, set => axles.rank(set))
  prove every other: MatchedSet {
    if is_sound(catalog, axles, other) {
      best.has(other) or count_better(best, other, set => axles.rank(set)) == top
    }
  }

  prove every other: MatchedSet {
    if is_sound(catalog, axles, other) and not best.has(other) {
      best.size == top and every listed in best { axles.rank(listed) < axles.rank(other) }
    }
  }

  // Only one tire and wheel stand for each size, so two sets of the same sizes are the same set.
  prove every a in best {
    every b in best {
      if a.front.fitment.tire == b.front.fitment.tire
          and a.rear.fitment.tire == b.rear.fitment.tire {
        a.front.tire == b.front.tire and a.rear.tire == b.rear.tire
      }
    }
  }

  prove every a in best {
    every b in best {
      if a.front.tire == b.front.tire and a.rear.tire == b.rear.tire { a == b }
    }
  }

  // A list with room has every match of two choices, and each acceptable size has a choice.
  prove every front in fronts {
    every rear in rears {
      if best.size < top and go_together(axles, front.fitment.tire, rear.fitment.tire) {
        is_sound(catalog, axles, MatchedSet { front, rear })
          and best.has(MatchedSet { front, rear })
      }
    }
  }

  prove every by_hand: MatchedSet {
    if best.size < top
        and axle.is_acceptable(catalog, axles.front, by_hand.front)
        and axle.is_acceptable(catalog, axles.rear, by_hand.rear)
        and go_together(axles, by_hand.front.fitment.tire, by_hand.rear.fitment.tire) {
      any set in best { sizes(set) == sizes(by_hand) }
    }
  } by {
    sizes_are_listed(axles, fronts, rears, best, by_hand)
  }

  Shortlist { best, total }
}

// Someone whose wheels stick out may keep their tire sizes, so `shortlist` counts and ranks that
// set if the catalog has wheels that fit.
pub proof fn new_wheels_alone_may_do(axles: Axles) {
  require sticks_out(axles.front) or sticks_out(axles.rear), axles.max_rake >= 0

  claim go_together(axles, axles.front.current.tire, axles.rear.current.tire)
}

spec fn sticks_out(brief: Brief) -> Bool {
  Edge.all.any(edge => not (-brief.car.inner <= brief.current.position(edge) <= brief.car.outer))
}

// A list that has every match of two choices has any two of their sizes that go together.
proof fn sizes_are_listed(
  axles: Axles,
  fronts: [Suggestion],
  rears: [Suggestion],
  listed: [MatchedSet],
  wanted: MatchedSet,
) {
  require any front in fronts { front.fitment.tire == wanted.front.fitment.tire }
  require any rear in rears { rear.fitment.tire == wanted.rear.fitment.tire }
  require go_together(axles, wanted.front.fitment.tire, wanted.rear.fitment.tire)
  require every front in fronts {
    every rear in rears {
      if go_together(axles, front.fitment.tire, rear.fitment.tire) {
        listed.has(MatchedSet { front, rear })
      }
    }
  }

  claim any set in listed { sizes(set) == sizes(wanted) }
}

// Returns the sets that have this front.
fn sets_with(axles: Axles, front: Suggestion, rears: [Suggestion]) -> List<MatchedSet> {
  claim every set: MatchedSet {
    result.has(set)
      == (set.front == front
        and rears.has(set.rear)
        and go_together(axles, front.fitment.tire, set.rear.fitment.tire))
  }

  claim if rears.all_distinct(rear => rear.tire) { result.all_distinct(set => set.rear.tire) }
  claim result.size == count_partners(axles, front, rears)

  is_change_needed = needs_change(axles.front) or needs_change(axles.rear)
  var found = List<MatchedSet>()
  for rear_at, rear in rears {
    invariant found.size == count_partners(axles, front, rears[..rear_at])

    if not axles.are_matched(front.fitment.tire, rear.fitment.tire) { continue }
    is_current = front.fitment.tire == axles.front.current.tire
      and rear.fitment.tire == axles.rear.current.tire
    if is_change_needed or not is_current { found.push(MatchedSet { front, rear }) }
  }

  found
}

fn needs_change(brief: Brief) -> Bool {
  claim result == not is_fine_now(brief)

  not brief.needed.accepts(brief.current_ratings)
    or not brief.car.allows(brief.current, brief.current)
}

pub spec fn is_sound(catalog: Catalog, axles: Axles, set: MatchedSet) -> Bool {
  axle.is_choice(catalog, axles.front, set.front)
    and axle.is_choice(catalog, axles.rear, set.rear)
    and go_together(axles, set.front.fitment.tire, set.rear.fitment.tire)
}

spec fn sizes(set: MatchedSet) -> (TireSize, TireSize) {
  (set.front.fitment.tire, set.rear.fitment.tire)
}

spec fn count_partners(axles: Axles, front: Suggestion, rears: [Suggestion]) -> Int {
  rears.count(rear => go_together(axles, front.fitment.tire, rear.fitment.tire))
}

// The rules on two sizes, in plain numbers. The current sizes are only left out if neither axle
// needs a change.
spec fn go_together(axles: Axles, front: TireSize, rear: TireSize) -> Bool {
  (front_now, rear_now) = (axles.front.current.tire, axles.rear.current.tire)
  (step, step_now) =
    (rear.height.units - front.height.units, rear_now.height.units - front_now.height.units)
  rear.rim.units - front.rim.units == rear_now.rim.units - front_now.rim.units
    and (rear.width > front.width) == (rear_now.width > front_now.width)
    and (rear.width < front.width) == (rear_now.width < front_now.width)
    and (step - step_now).abs() <= 2 * axles.max_rake.units
    and not (front == front_now
      and rear == rear_now
      and is_fine_now(axles.front)
      and is_fine_now(axles.rear))
}

// The current tire meets its required ratings, and the current pair keeps to the axle's limits.
spec fn is_fine_now(brief: Brief) -> Bool {
  now = brief.current
  ratings.is_rated_for(brief.needed, brief.current_ratings)
    and clearance.is_within_limits(brief.car, now.tire, now.tire, now.wheel, now.spacer)
}

spec fn comes_before(axles: Axles, a: MatchedSet, b: MatchedSet) -> Bool {
  (rim_group(axles, a), total_change(axles, a), a.front.tire, a.rear.tire)
    < (rim_group(axles, b), total_change(axles, b), b.front.tire, b.rear.tire)
}

spec fn rim_group(axles: Axles, set: MatchedSet) -> Int {
  (rim, rim_now) = (set.front.fitment.wheel.rim, axles.front.current.wheel.rim)
  if rim > rim_now { -1 } else if rim == rim_now { 0 } else { 1 }
}

spec fn total_change(axles: Axles, set: MatchedSet) -> Int {
  change(axles.front, set.front) + change(axles.rear, set.rear)
}

spec fn change(brief: Brief, pair: Suggestion) -> Int {
  height_change(brief, pair).abs()
    + axle.furthest_move(brief.current, pair.fitment.tire, pair.fitment.wheel, pair.fitment.spacer)
}

spec fn height_change(brief: Brief, pair: Suggestion) -> Int {
  pair.fitment.tire.height.units - brief.current.tire.height.units
}

fn Axles.are_matched(self, front: TireSize, rear: TireSize) -> Bool {
  (front_now, rear_now) = (@front.current.tire, @rear.current.tire)
  rear.rim - front.rim == rear_now.rim - front_now.rim
    and (rear.width - front.width).units.sign() == (rear_now.width - front_now.width).units.sign()
    and @rake_change(front, rear).abs() <= @max_rake
}

// This is positive if the rear rises against the front.
pub fn Axles.rake_change(self, front: TireSize, rear: TireSize) -> Millimeters {
  rake(front, rear) - rake(@front.current.tire, @rear.current.tire)
}

fn rake(front: TireSize, rear: TireSize) -> Millimeters {
  units.half(rear.height) - units.half(front.height)
}

// Lower is better. Larger front rims come before equal ones, and those before smaller ones. Within
// each group the least total change wins, and then the earlier front tire and the earlier rear one.
type Rank = (Int, Millimeters, Size, Size)

fn Axles.rank(self, set: MatchedSet) -> Rank {
  claim result.0 == rim_group(self, set) and result.1.units == total_change(self, set)
  claim result.2 == set.front.tire and result.3 == set.rear.tire

  (group, front_height, front_edge) = search.rank(@front.current, set.front.fitment)
  (_, rear_height, rear_edge) = search.rank(@rear.current, set.rear.fitment)
  (group, front_height + front_edge + rear_height + rear_edge, set.front.tire, set.rear.tire)
}
