fn bounds(shape: Shape) -> (Int?, Int?, Int?, Int?) {
  (xs, ys) = (shape.points.map(it => Int(it.x)), shape.points.map(it => Int(it.y)))
  (xs.min(), ys.min(), xs.max(), ys.max())
}

test "a line is broken into pieces that are short enough to bend" {
  expect follow("M 0 0 L 18 0").map(it => it.x) == [0, 60, 120, 180]
}

test "a curve runs between its ends, and leans toward its control point" {
  points = follow("M 0 0 Q 30 -40 60 0 L 60 10")
  expect points.first() == at(0, 0) and points.last() == at(60, 10)
  expect points.map(it => it.y).min() == -199
}

test "shapes are the size that they're asked to be" {
  expect bounds(oval(:red, 10, 20, 5, 8)) == (50, 120, 150, 280)
  expect bounds(box(:red, 10, 20, 40, 60)) == (-100, -100, 300, 500)
  expect bounds(tube(:red, "M 0 0 L 100 0", 20, 10)) == (-100, -100, 1050, 100)
}
