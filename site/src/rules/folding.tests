fn pages_on(sides: [Side]) -> List<(Page, Page)> { sides.map(it => (it.left.page, it.right.page)) }

test "three characters make a cover and one sheet inside it" {
  expect pages_on(print_order(3, :short_edge)) == [
    (:back_cover, :front_cover),
    (:words(0), :picture(2)),
    (:words(2), :picture(0)),
    (:words(1), :picture(1)),
  ]
}

test "on one side, each picture shares a sheet with the next character's words" {
  expect pages_on(print_order(2, :one_sided)) == [
    (:front_cover, :words(0)),
    (:picture(0), :words(1)),
    (:picture(1), :blank_words),
    (:blank_picture, :back_cover),
  ]
}

// A piece of paper in a pile, with what's on the face that's up and on the face that's down.
data Layer { up: Half, down: Half }

fn turned_over(pile: [Layer]) -> List<Layer> {
  pile.reversed().map(layer => Layer { up: layer.down, down: layer.up })
}

// Follows the instructions with piles of paper, from the top layer down, and doesn't use `seen`.
fn folded(sides: [Side], printer: Printer) -> List<Layer> {
  if printer == :one_sided {
    return sides.map(side => Layer { up: side.left, down: side.right })
  }

  var left = List<Layer>(), right = List<Layer>()
  for sheet in sides.chunks(2) {
    (front, back) = (sheet[0], sheet[1])
    left.insert(0, Layer { up: back.left, down: front.right })
    right.insert(0, Layer { up: back.right, down: front.left })
  }

  turned_over(left) + right
}

test "paper that's folded as instructed reads in order, and only the covers are whole" {
  (count, printer) = (each(0..13), each(Printer.one_sided, :short_edge, :long_edge))
  leaves = folded(print_order(count, printer), printer)
  expect leaves[0].up.page == :front_cover and leaves[leaves.size - 1].down.page == :back_cover
  for who in 0..count {
    expect leaves[who].down.page == :words(who) and leaves[who + 1].up.page == :picture(who)
  }

  for i, leaf in leaves {
    is_cover = i == 0 or i == leaves.size - 1
    expect leaf.up.is_cut == not is_cover and leaf.down.is_cut == not is_cover
  }
}

test "only a printer that turns on the long edge gets its backs upside down" {
  expect print_order(3, :long_edge).map(it => it.is_upside_down) == [false, true, false, true]
  expect not print_order(3, :short_edge).any(it => it.is_upside_down)
  expect not print_order(3, :one_sided).any(it => it.is_upside_down)
}
