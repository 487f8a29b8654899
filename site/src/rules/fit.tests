fn skirt() -> Ranges {
  Map.of([Measure.waist], it => (it, Span { low: 64, high: 70 }))
}

fn waist(size: Centimeters) -> Body { Map.of([Measure.waist], it => (it, size)) }

test "both ends of a range fit, and nothing past them" {
  expect fits(skirt(), waist(64)) and fits(skirt(), waist(70))
  expect misfits(skirt(), waist(63)) == [:off(:waist, -1)]
  expect misfits(skirt(), waist(73)) == [:off(:waist, 3)]
}

test "a missing measurement isn't a fit, unless the garment doesn't need it" {
  expect misfits(skirt(), Map()) == [:unmeasured(:waist)]
  expect fits(Map(), Map())
}

test "a reason is given exactly when a garment doesn't fit" (ranges: Ranges, body: Body) {
  expect misfits(ranges, body).is_empty() == fits(ranges, body)
}
