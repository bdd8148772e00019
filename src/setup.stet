// A tire and a wheel that the command line names, with their markings and ratings, and no spacer.
import ./fitment { Fitment }
import ./refusal { Refusal }
import ./tires { Tire }
import ./units
import ./wheels { Wheel }

pub type Setup { pub readonly tire: Tire, pub readonly wheel: Wheel, pub readonly fitment: Fitment }
  claim @fitment.tire == @tire.size and @fitment.wheel == @wheel.size and @fitment.spacer is none

pub fn parse(tire_marking: Str, wheel_code: Str) -> Setup {
  claim if succeeds { is_read_from(result, tire_marking, wheel_code) }

  tire = tires.parse(tire_marking) catch e { fail Refusal.of_value(tire_marking, e.message) }
  wheel = wheels.parse(wheel_code) catch e { fail Refusal.of_value(wheel_code, e.message) }
  pair = fitment.mount(tire.size, wheel.size) else fail Refusal(
    "{tire.marking} can't go on {wheel.code}",
    "it needs a rim of {units.exact(tire.size.rim)} inches, not {units.exact(wheel.size.rim)}",
  )

  Setup { tire, wheel, fitment: pair }
}

pub spec fn is_read_from(setup: Setup, tire_marking: Str, wheel_code: Str) -> Bool {
  tires.parse(tire_marking) returns tire
    and tire == setup.tire
    and wheels.parse(wheel_code) returns wheel
    and wheel == setup.wheel
}
