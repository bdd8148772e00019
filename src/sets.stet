// Matches the sizes that the two axles can take, and ranks the sets that they make.
import ./axle
import ./ranking { Top, keep_best }
import ./search { Brief, Catalog, Suggestion }
import ./tires { TireSize }
import ./units { MarkedInches, Millimeters }

// The value of --rake.
pub data RakeLimit { length: Millimeters } where length >= 0

pub RakeLimit is Shown, FromText {
  misfit = "must be a number of millimeters that isn't negative"

  fn text(self) -> Text { units.exact(@length) }

  // A rake is a whole number of micrometers, so digits past the third place never decide anything.
  // A negative number keeps them, or -0.0001 would pass for 0.
  fn read(text: Str) -> RakeLimit? {
    (whole, fraction) = text.cut('.')
    number = if fraction is some(places)
        and places.bytes.all(byte => byte.is_digit())
        and not whole.starts_with("-") {
      "{whole}.{places.first_bytes(3)}"
    } else {
      Text(text)
    }

    length = try Millimeters.read(number)
    if length >= 0 { RakeLimit { length } } else { none }
  }
}

// What a set is judged against. The rake may change by `max_rake` either way.
pub data Axles { front: Brief, rear: Brief, max_rake: Millimeters }

// Either axle may take a tire of this diameter. The rear's follows from the one wanted in front.
pub fn Axles.wants_rim(self, rim: MarkedInches) -> Bool {
  wanted = @front.rim else return true
  rim == wanted or rim - wanted == @rear.current.tire.rim - @front.current.tire.rim
}

pub data MatchedSet { front: Suggestion, rear: Suggestion }

// The best few sets, and how many there are in all.
pub data Shortlist { best: List<MatchedSet>, total: Size }

// There may be as many sets as tires times tires, so it drops the worse ones as it goes.
pub fn shortlist(catalog: Catalog, axles: Axles, top: Top) -> Shortlist {
  (fronts, rears) = (axle.choices(catalog, axles.front), axle.choices(catalog, axles.rear))
  needs_stronger_tire = not axles.front.needed.accepts(axles.front.current_ratings)
    or not axles.rear.needed.accepts(axles.rear.current_ratings)

  var best = List<MatchedSet>(), total: Size = 0
  var cutoff: Rank? = none  // The last of a full list. Most sets are worse, and needn't be sorted.
  for front in fronts {
    for rear in rears {
      if not axles.are_matched(front.fitment.tire, rear.fitment.tire) { continue }
      is_current = front.fitment.tire == axles.front.current.tire
        and rear.fitment.tire == axles.rear.current.tire
      if is_current and not needs_stronger_tire { continue }

      total = Size.of(total + 1) else panic("finding 2^56 sets would take years")
      found = MatchedSet { front, rear }
      if cutoff is some(last) and axles.rank(found) > last { continue }

      best.push(found)
      if best.size / 2 >= top {
        keep_best(edit best, top, set => axles.rank(set))
        cutoff = axles.rank(best[top - 1])
      }
    }
  }

  keep_best(edit best, top, set => axles.rank(set))
  Shortlist { best, total }
}

fn Axles.are_matched(self, front: TireSize, rear: TireSize) -> Bool {
  (front_now, rear_now) = (@front.current.tire, @rear.current.tire)
  rear.rim - front.rim == rear_now.rim - front_now.rim
    and (rear.width - front.width).units.sign() == (rear_now.width - front_now.width).units.sign()
    and @rake_change(front, rear).abs() <= @max_rake
}

// This is positive if the rear rises against the front.
pub fn Axles.rake_change(self, front: TireSize, rear: TireSize) -> Millimeters {
  rake(front, rear) - rake(@front.current.tire, @rear.current.tire)
}

fn rake(front: TireSize, rear: TireSize) -> Millimeters {
  units.half(rear.height) - units.half(front.height)
}

// Lower is better. Larger front rims come before equal ones, and those before smaller ones. Within
// each group the least total change wins, and then the earlier front tire and the earlier rear one.
type Rank = (Int, Millimeters, Size, Size)

fn Axles.rank(self, set: MatchedSet) -> Rank {
  (group, front_height, front_edge) = search.rank(@front.current, set.front.fitment)
  (_, rear_height, rear_edge) = search.rank(@rear.current, set.rear.fitment)
  (group, front_height + front_edge + rear_height + rear_edge, set.front.tire, set.rear.tire)
}
