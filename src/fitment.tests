import ./samples { mounted }

test "a tire only goes on a wheel of exactly its rim diameter" {
  tire = tires.parse("37x12.50R16.5").size
  expect mount(tire, wheels.parse("9.75Jx16.5 ET0").size) is not none
  expect mount(tire, wheels.parse("9.75Jx{each("16", "17", "16.49")} ET0").size) is none
}

test "edges are measured outward from the hub's face" {
  pair = mounted("245/40R19", "8.5Jx19 ET35")
  expect Edge.all.map(edge => pair.position(edge)) == [-157.5, 87.5, -142.95, 72.95]
}

test "ten more millimeters of offset move every edge ten inward" {
  offset = each(-40, -10, -5, 0, 35)
  current = mounted("245/40R19", "8.5Jx19 ET{offset}")
  new = mounted("245/40R19", "8.5Jx19 ET{offset + 10}")
  expect movement(current, new, each(Edge.all)) == -10
}

test "a spacer moves every edge outward by its thickness" {
  bare = mounted("245/40R19", "8.5Jx19 ET{each("-999.999", "-12", "0", "5", "44", "999.999")}")
  spacer: Spacer = each(0.001, 10, 25.4, 100)
  expect movement(bare, bare.on_spacer(spacer), each(Edge.all)) == spacer
}
