import ./samples { coupe, mounted }

fn broken(car: Car, tire: Str, wheel: Str) -> List<Limit> {
  (current, new) = (mounted("250/40R20", "9Jx20 ET35"), mounted(tire, wheel))
  limits = Limit.all.filter(limit => not car.keeps(limit, current, new))
  expect car.allows(current, new) == limits.is_empty()
  limits
}

test "an edge may touch its limit, but not pass it by a micrometer" {
  expect broken(coupe(), "250/40R20", "9Jx20 ET45") == []
  expect broken(coupe(), "250/40R20", "9Jx20 ET45.001") == [:inner]
  expect broken(coupe(), "250/40R20", "9Jx20 ET25") == []
  expect broken(coupe(), "250/40R20", "9Jx20 ET24.999") == [:outer]
}

test "the limits hold where a spacer puts the wheel" {
  (current, deep) = (mounted("250/40R20", "9Jx20 ET35"), mounted("250/40R20", "9Jx20 ET55"))
  expect coupe().allows(current, deep.on_spacer(each(10, 30)))
  expect not coupe().allows(current, deep.on_spacer(each(9.999, 30.001)))
}

test "a rim that's wider than its tire has to clear the opening too" {
  car = Car { ..coupe(), max_rim_width: 120 }
  expect broken(car, "250/40R20", "10Jx20 ET43") == []
  expect broken(car, "250/40R20", "10Jx20 ET44") == [:inner]
  expect broken(car, "250/40R20", "10Jx20 ET26") == [:outer]
}

test "the height may change by the same share up or down" {
  car = Car { ..coupe(), height_change: 2, max_height: 800 }
  (current, wheel) = (mounted("30x10R20", "9Jx20 ET35"), "9Jx20 ET35")
  expect car.allows(current, mounted(each("30.6x10R20", "29.4x10R20"), wheel))
  expect not car.allows(current, mounted(each("30.61x10R20", "29.39x10R20"), wheel))
}

test "the opening caps the height, and the brakes need a large enough rim" {
  expect broken(Car { ..coupe(), max_height: 708 }, "250/40R20", "9Jx20 ET35") == []
  expect broken(Car { ..coupe(), max_height: 707.999 }, "250/40R20", "9Jx20 ET35") == [:max_height]
  expect broken(coupe(), "250/50R18", "9Jx18 ET35") == []
  expect broken(coupe(), "250/55R17", "9Jx17 ET35") == [:min_rim]
}

test "the rim's width has to suit the tire's" {
  expect broken(coupe(), "254/40R20", "{each("8", "10")}Jx20 ET35") == []
  expect broken(coupe(), "254/40R20", "7.99Jx20 ET35") == [:min_rim_width]
  expect broken(coupe(), "254/40R20", "10.01Jx20 ET35") == [:max_rim_width]
}
