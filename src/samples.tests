// Helpers that the tests of several modules share.
import ./clearance { Car }
import ./fitment { Fitment }
import ./tires
import ./wheels

pub fn mounted(tire: Str, wheel: Str) -> Fitment {
  fitment.mount(tires.parse(tire).size, wheels.parse(wheel).size) else panic("the rims differ")
}

pub fn coupe() -> Car {
  Car {
    name: "coupe",
    inner: 170,
    outer: 100,
    max_height: 720,
    height_change: 2,
    min_rim: 18,
    min_rim_width: 80,
    max_rim_width: 100,
  }
}
