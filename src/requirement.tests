import ./samples { needing }

test "a tire needs both ratings, and the table has to know them" {
  accepts = ["98H", "100H", "98V", "100/95Y"]
  marked =
    each("98H", "100H", "98V", "100/95Y", "95Y", "100U", "95/100Y", "101Y", "98W", "98(Y)", "")
  expect needing("98", "H").accepts(tires.parse("245/40R19 {marked}").ratings)
    == accepts.has(marked)
}
