// The rules that compare, suggest and sets all hold a new tire and wheel to.
import ./clearance { Car }
import ./fitment { Fitment }
import ./requirement { Requirement }
import ./setup { Setup }
import ./tires { Tire }

// What a new pair is judged against.
pub data Brief { current: Setup, car: Car, needed: Requirement }

pub fn Brief.accepts(self, tire: Tire) -> Bool {
  claim result == is_suitable(self, tire)

  tire.kind.may_replace(@current.tire.kind) and @needed.accepts(tire.ratings)
}

pub fn Brief.allows(self, pair: Fitment) -> Bool {
  claim result == keeps_limits(self, pair)

  @car.allows(@current.fitment, pair)
}

pub fn Brief.needs_stronger_tire(self) -> Bool {
  claim result == not is_rated_now(self)

  not @needed.accepts(@current.tire.ratings)
}

// Every suggestion, each axle of a set and compare's verdict are proved against these. `pair` is
// the tire as it's fitted, on a wheel and any spacer.
pub spec fn meets_rules(brief: Brief, tire: Tire, pair: Fitment) -> Bool {
  pair.tire == tire.size and is_suitable(brief, tire) and keeps_limits(brief, pair)
}

pub spec fn keeps_limits(brief: Brief, pair: Fitment) -> Bool {
  clearance.is_within_limits(brief.car, brief.current.fitment, pair)
}

// The rules on a tire that don't depend on its size.
pub spec fn is_suitable(brief: Brief, tire: Tire) -> Bool {
  requirement.is_rated_for(brief.needed, tire.ratings)
    and tires.is_made_for(brief.current.tire.kind, tire.kind)
}

// The current tire meets the required ratings.
pub spec fn is_rated_now(brief: Brief) -> Bool {
  requirement.is_rated_for(brief.needed, brief.current.tire.ratings)
}
