// The rules that compare, suggest and sets all hold a new tire and wheel to.
import ./clearance { Car }
import ./fitment { Fitment, Spacer }
import ./requirement { Requirement }
import ./setup { Setup }
import ./tires { Tire }
import ./wheels { Wheel }

// What a new pair is judged against.
pub data Brief { current: Setup, car: Car, needed: Requirement }

pub fn Brief.accepts(self, tire: Tire) -> Bool {
  claim result == is_suitable(self, tire)

  tire.service.may_replace(@current.tire.service) and @needed.accepts(tire.ratings)
}

pub fn Brief.allows(self, pair: Fitment) -> Bool { @car.allows(@current.fitment, pair) }

// Every suggestion, each axle of a set and compare's verdict are proved against these.
pub spec fn meets_rules(brief: Brief, tire: Tire, wheel: Wheel, spacer: Spacer?) -> Bool {
  tire.size.rim == wheel.size.rim
    and is_suitable(brief, tire)
    and clearance.is_within_limits(
      brief.car, brief.current.tire.size, tire.size, wheel.size, spacer,
    )
}

// The rules on a tire that don't depend on its size.
pub spec fn is_suitable(brief: Brief, tire: Tire) -> Bool {
  requirement.is_rated_for(brief.needed, tire.ratings)
    and tires.is_made_for(brief.current.tire.service, tire.service)
}
