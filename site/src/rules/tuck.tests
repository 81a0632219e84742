// A stick that points to the right from a shoulder 10 mm below the neck.
fn stick(length: Length, swing: Degrees) -> Piece {
  shape = Shape { style: :line, points: [Point { x: 0, y: 0 }, Point { x: length, y: 0 }] }
  Piece {
    name: "stick",
    joint: Point { x: 900, y: 4100 },
    shapes: [shape],
    swing,
    least_swing: min(swing, 0),
    most_swing: max(swing, 0),
  }
}

test "a piece with room to spare is left as it is" {
  tucked = tuck(stick(1000, 90), :middle)
  expect not tucked.was_changed()
  expect tucked.shapes[0].points == [Point { x: 900, y: 4100 }, Point { x: 900, y: 5100 }]
}

test "an arm that's raised across the neck is lowered" {
  // There's room for it to rise by 400, and 1000 sin 24° is 407.
  tucked = tuck(stick(1000, -60), :middle)
  expect (tucked.swing, tucked.size) == (-24, 98)
  expect tucked.wish.untucked()[0].points[1] == Point { x: 1400, y: 3234 }
}

test "a piece that's too long for the page shrinks toward its joint" {
  tucked = tuck(stick(4000, 0), :middle)
  expect (tucked.swing, tucked.size) == (0, 50)
  expect tucked.shapes[0].points == [Point { x: 900, y: 4100 }, Point { x: 2900, y: 4100 }]
}

test "a prop stays upright, and the arm is lowered to make room for it" {
  flag = Shape { style: :line, points: [Point { x: 0, y: 0 }, Point { x: 0, y: -900 }] }
  arm = Piece { ..stick(1000, 0), hand: Point { x: 1000, y: 0 }, prop: [flag], most_swing: 45 }
  tucked = tuck(arm, :middle)
  expect (tucked.swing, tucked.size) == (30, 100)
  expect tucked.behind_body().size == 1
  expect tucked.before_body()[0].points == [Point { x: 1766, y: 4600 }, Point { x: 1766, y: 3700 }]
}

test "a joint that's on a cut is moved off it" {
  tucked = tuck(Piece { ..stick(1000, 0), joint: Point { x: 0, y: 6700 } }, :middle)
  expect tucked.shapes[0].points[0] == Point { x: 0, y: 6600 }
}

type StickLength = Int where 0 <= it <= 4000

test "a piece changes only if it wouldn't fit" (length: StickLength, swing: Degrees) {
  piece = stick(length, swing)
  tip = piece.untucked()[0].points[1]
  would_fit = tip.x.abs() <= 2900 and 3700 <= tip.y <= 6600
  expect tuck(piece, :middle).was_changed() == not would_fit
}

type Reach = Int where -3000 <= it <= 3000

// The claims take `swung` on trust, since it works in floating point.
test "a swing turns a piece clockwise without stretching it" (x: Reach, y: Reach, swing: Degrees) {
  shape = Shape { style: :line, points: [Point { x, y }] }
  tip = Piece { name: "stick", joint: Point { x: 0, y: 0 }, shapes: [shape] }.swung(
    swing
  )[0].points[0]
  (length, angle) = (F64(x).hypot(F64(y)), F64(y).atan2(F64(x)) + F64(swing).to_radians())
  expect F64(tip.x).is_near(length * angle.cos(), 0.51)
  expect F64(tip.y).is_near(length * angle.sin(), 0.51)
}
