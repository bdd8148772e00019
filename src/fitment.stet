// A tire on a wheel, and where its edges are.
import ./tires { TireSize }
import ./units { Millimeters }
import ./wheels { WheelSize }

// The thickness of a spacer, which goes between the hub's face and the wheel.
pub type Spacer = Millimeters where 0 < it <= 100

pub type Fitment {
  pub readonly tire: TireSize,
  pub readonly wheel: WheelSize,
  pub readonly spacer: Spacer? = none,
}
  // A tire is only ever paired with a wheel of exactly its rim diameter.
  claim @tire.rim == @wheel.rim

pub fn mount(tire: TireSize, wheel: WheelSize) -> Fitment? {
  claim (result is none) == (tire.rim != wheel.rim)
  claim if result is some(pair) {
    pair.tire == tire and pair.wheel == wheel and pair.spacer is none
  }

  if tire.rim == wheel.rim { Fitment { tire, wheel } } else { none }
}

// Spacers aren't stacked.
pub fn Fitment.on_spacer(self, spacer: Spacer) -> Fitment {
  proved require @spacer is none

  claim result.tire == @tire and result.wheel == @wheel and result.spacer == spacer

  // A spacer moves each edge outward, by exactly its thickness.
  claim every edge: Edge { movement(self, result, edge) == spacer }

  Fitment { ..self, spacer }
}

// Returns how far the middle of the rim is inward of the hub's face. On a spacer, that may be less
// than any wheel code could say.
pub fn Fitment.offset(self) -> Millimeters { @wheel.offset - (@spacer else 0) }

pub table Edge | label: Str {
  tire_inner   | "tire, inner edge"
  tire_outer   | "tire, outer edge"
  rim_inner    | "rim, inner edge"
  rim_outer    | "rim, outer edge"
}

// Returns how far an edge is outward of the hub's face. It's negative if the edge is inward of it.
pub fn Fitment.position(self, edge: Edge) -> Millimeters {
  claim (result + @wheel.offset - (@spacer else 0)) * 2 == match edge {
    :tire_inner => -@tire.width
    :tire_outer => @tire.width
    :rim_inner => -units.millimeters(@wheel.width)
    :rim_outer => units.millimeters(@wheel.width)
  }

  middle = -@offset()
  match edge {
    :tire_inner => middle - units.half(@tire.width)
    :tire_outer => middle + units.half(@tire.width)
    :rim_inner => middle - units.half(units.millimeters(@wheel.width))
    :rim_outer => middle + units.half(units.millimeters(@wheel.width))
  }
}

// Returns how far an edge moves outward when `new` replaces `current`. Inward is negative.
pub fn movement(current: Fitment, new: Fitment, edge: Edge) -> Millimeters {
  claim current.position(edge) + result == new.position(edge)

  new.position(edge) - current.position(edge)
}

// More offset always moves the wheel inward: each edge, by just as much as was added.
pub proof fn more_offset_moves_inward(current: Fitment, new: Fitment, edge: Edge) {
  require new.tire.width == current.tire.width, new.wheel.width == current.wheel.width
  require new.wheel.offset > current.wheel.offset, new.spacer == current.spacer

  claim movement(current, new, edge) < 0
  claim movement(current, new, edge) == current.wheel.offset - new.wheel.offset
}
