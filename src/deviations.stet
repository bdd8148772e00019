// How far a new pair strays from the current one, which is what both searches sort by.
import ./fitment { Edge, Fitment }
import ./units { Millimeters }

// Lower is better, and the earlier field decides.
pub data Deviation {
  rim_group: Int,  // -1 for a larger rim, 0 for the same diameter and 1 for a smaller one
  height: Millimeters,  // the change in height, without its sign
  furthest_move: Millimeters,  // the most that any edge moves sideways
}

pub Deviation is Ordered

pub fn measure(current: Fitment, new: Fitment) -> Deviation {
  claim result.rim_group
    == if new.wheel.rim > current.wheel.rim {
      -1
    } else if new.wheel.rim == current.wheel.rim {
      0
    } else {
      1
    }

  claim result.height
    == max(new.tire.height - current.tire.height, current.tire.height - new.tire.height)
  claim every edge: Edge {
    fitment.movement(current, new, edge).abs() <= result.furthest_move
  }

  claim Edge.all.any(edge => fitment.movement(current, new, edge).abs() == result.furthest_move)

  // Two edges move with their middle, and apart or together by half of the change in width each.
  tire_growth = new.tire.width - current.tire.width
  rim_growth = units.millimeters(new.wheel.width) - units.millimeters(current.wheel.width)
  spread = units.half(max(tire_growth.abs(), rim_growth.abs()))

  Deviation {
    rim_group: (current.wheel.rim - new.wheel.rim).units.sign(),
    height: (new.tire.height - current.tire.height).abs(),
    furthest_move: (new.offset() - current.offset()).abs() + spread,
  }
}

// How far the furthest of the four edges moves, in micrometers. That's the change in offset, plus
// half of the larger change in width.
pub spec fn furthest_move(current: Fitment, new: Fitment) -> Int {
  tire_growth = new.tire.width.units - current.tire.width.units
  rim_growth = (new.wheel.width.units - current.wheel.width.units) * 254
  (new.wheel.offset.units - (new.spacer?.units else 0) - current.offset().units).abs()
    + max(tire_growth.abs(), rim_growth.abs()) / 2
}
