// Finds and ranks the pairs in a catalog that could replace the current tire and wheel.
import ./clearance { Car }
import ./fitment { Edge, Fitment }
import ./ratings { Requirement }
import ./tires { Tire }
import ./units { Millimeters }
import ./wheels { Wheel }

pub data CatalogTire { name: Text, tire: Tire }
pub data CatalogWheel { name: Text, wheel: Wheel }
pub data Catalog { tires: List<CatalogTire>, wheels: List<CatalogWheel> }

// What an alternative is judged against.
pub data Brief { current: Fitment, car: Car, needed: Requirement }

// The tire and the wheel are positions in the catalog.
pub data Suggestion { tire: Size, wheel: Size, fitment: Fitment }

// Returns every alternative, best first. Ties stay in the catalog's order.
pub fn suggest(catalog: Catalog, brief: Brief) -> List<Suggestion> {
  var found = List<Suggestion>()
  for tire_at, listed_tire in catalog.tires {
    if not brief.needed.accepts(listed_tire.tire.ratings) { continue }
    for wheel_at, listed_wheel in catalog.wheels {
      pair = fitment.mount(listed_tire.tire.size, listed_wheel.wheel.size) else continue
      if pair != brief.current and brief.car.allows(brief.current, pair) {
        found.push(Suggestion { tire: tire_at, wheel: wheel_at, fitment: pair })
      }
    }
  }

  found.sort_by(suggestion => rank(brief.current, suggestion.fitment))
  found
}

// Lower is better. Larger rims come before equal ones, and those before smaller ones. Within each
// group, the closest height wins, and then the least sideways movement of any edge.
fn rank(current: Fitment, new: Fitment) -> (Int, Millimeters, Millimeters) {
  group = (current.wheel.rim - new.wheel.rim).units.sign()
  height_change = (new.tire.height - current.tire.height).abs()
  var furthest: Millimeters = 0
  for edge in Edge.all {
    furthest = max(furthest, fitment.movement(current, new, edge).abs())
  }

  (group, height_change, furthest)
}
