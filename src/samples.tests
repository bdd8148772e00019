// Helpers that the tests of several modules share.
import ./fitment { Fitment }
import ./tires
import ./wheels

pub fn mounted(tire: Str, wheel: Str) -> Fitment {
  fitment.mount(tires.parse(tire).size, wheels.parse(wheel).size) else panic("the rims differ")
}
