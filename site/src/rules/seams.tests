const thin = Widths { neck: 10, waist: 30 }
const stout = Widths { neck: 30, waist: 50 }

test "the common widths are the averages, to the nearest millimeter" {
  expect agree([thin]) == thin
  expect agree([thin, stout]) == Widths { neck: 20, waist: 40 }
  expect agree([thin, thin, stout]) == Widths { neck: 17, waist: 37 }
}

test "at a cut, the inside stretches and the outside slides" {
  at_neck = [0, 125, 250, 1000, -1000].map(x => bend(Point { x, y: 3600 }, thin, stout).x)
  expect at_neck == [0, 375, 750, 1500, -1500]
}

test "a bend is half done at half its reach, on both sides of the cut" {
  expect bend(Point { x: 750, y: 6150 }, thin, stout).x == 1000
  expect bend(Point { x: 750, y: 7250 }, thin, stout).x == 1000
}

type OnPage = Int where 0 <= it <= 3000

test "a bend never swaps two points over" (x: OnPage, depth: OnPage, own: Widths, common: Widths) {
  y = 2400 + depth
  expect bend(Point { x, y }, own, common).x <= bend(Point { x: x + 1, y }, own, common).x
}

test "a slanted side leaves the cuts straight up and down" {
  slanted = List.filled_by(311, i => Point { x: 250 + 5 * i, y: 3600 + 10 * i })
  outline = Outline(slanted, :middle, Widths { neck: 10, waist: 72 }, stout)
  expect outline.right[..2] == [Point { x: 750, y: 3600 }, Point { x: 750, y: 3610 }]
  expect outline.left[309..] == [Point { x: -1250, y: 6690 }, Point { x: -1250, y: 6700 }]
}

test "a drawing that runs over a cut stops at the join" {
  side = [Point { x: 0, y: 500 }, Point { x: 900, y: 2000 }, Point { x: 900, y: 4000 }]
  expect Outline(side, :head, thin, stout).right == [side[0], side[1], Point { x: 750, y: 3600 }]
}

test "a straight side is bent into a curve with no corner" (own: Widths, common: Widths) {
  for (band, cut) in [(Band.head, Cut.neck), (Band.legs, Cut.waist)] {
    (from, to) = (own.join(cut).x, common.join(cut).x)
    side = List.filled_by(61, i => Point { x: from, y: cut.y + 50 * (i - 30) })
    bent = Outline(side, band, own, common).right.map(point => point.x)

    // Across the cut, the other part carries straight on.
    xs = if band == :head { bent + [to] } else { [to] + bent }
    for i in 2..xs.size {
      turn = (xs[i] - xs[i - 1]) - (xs[i - 1] - xs[i - 2])
      expect turn.abs() <= (to - from).abs() / 30 + 3
    }
  }
}
