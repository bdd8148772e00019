// The rules that compare, suggest and sets all hold a new tire and wheel to.
import ./clearance { Car }
import ./fitment { Fitment, Spacer }
import ./requirement { Requirement }
import ./setup { Setup }
import ./tires { Tire }
import ./units { MarkedInches }
import ./wheels { Wheel }

// What a new pair is judged against.
pub data Brief {
  current: Setup,
  car: Car,
  needed: Requirement,
  rim: MarkedInches? = none,  // the only diameter that's wanted, or none for any
  spacer: Spacer? = none,     // the spacer that a catalog wheel may go on
}

pub fn Brief.wants_rim(self, rim: MarkedInches) -> Bool { (@rim else rim) == rim }

pub fn Brief.accepts(self, tire: Tire) -> Bool {
  claim result == is_suitable(self, tire)

  tire.service.may_replace(@current.tire.service) and @needed.accepts(tire.ratings)
}

// Returns the pair bare or on the spacer, whichever keeps to the limits, or none if neither does.
// If both do, the offset that's closer to the current wheel's wins, and bare on a tie.
pub fn Brief.fit(self, bare: Fitment) -> Fitment? {
  proved require bare.spacer is none

  spacer = @spacer else return @if_allowed(bare)
  spaced = bare.on_spacer(spacer)
  now = @current.fitment.offset()
  if (spaced.offset() - now).abs() < (bare.offset() - now).abs() {
    @if_allowed(spaced) else @if_allowed(bare)
  } else {
    @if_allowed(bare) else @if_allowed(spaced)
  }
}

fn Brief.if_allowed(self, pair: Fitment) -> Fitment? {
  if @car.allows(@current.fitment, pair) { pair } else { none }
}

// Every suggestion, each axle of a set and compare's verdict are proved against these.
pub spec fn meets_rules(brief: Brief, tire: Tire, wheel: Wheel, spacer: Spacer?) -> Bool {
  tire.size.rim == wheel.size.rim
    and is_suitable(brief, tire)
    and clearance.is_within_limits(
      brief.car, brief.current.tire.size, tire.size, wheel.size, spacer,
    )
}

// The rules on a tire that don't depend on its size.
pub spec fn is_suitable(brief: Brief, tire: Tire) -> Bool {
  requirement.is_rated_for(brief.needed, tire.ratings)
    and tires.is_made_for(brief.current.tire.service, tire.service)
}
