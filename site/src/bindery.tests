// Someone who makes the book from what was printed, and knows only what the instructions say. They
// share nothing with rules/folding.stet.
import test_tabs { BrowserTab, css }
import ./paper { Ink, Paper }

pub const printers: List<Text> = [
  "One side only",
  "Both sides, flipped on the short edge",
  "Both sides, flipped on the long edge",
]

// A piece of paper in a pile. Both faces are measured as if seen from above, through the paper.
pub data Leaf { up: List<Ink>, down: List<Ink> }

// From the top down.
type Pile = List<Leaf>

// The leaves of the closed book, whose x is the distance from its left edge.
pub fn make_book(tab: BrowserTab, printer: Str, size: Paper) -> List<Leaf> {
  tab.click(printer)
  [to_print, to_fold, to_staple, _] = tab.texts(css(".steps p")) else panic("there are four steps")
  sheets = through_printer(paper.print(tab, size), to_print)
  expect to_print.starts_with("Print {sheets.size} sheets")
  if says(to_fold, "Fold each sheet", "Fold the pile") {
    stacked(sheets, to_fold, to_staple, size)
  } else {
    nested(sheets, to_fold, size)
  }
}

// A step has to say one thing or the other.
fn says(step: Str, words: Str, opposite: Str) -> Bool {
  expect step.contains(words) != step.contains(opposite)
  step.contains(words)
}

// The sheets, each with its front up.
fn through_printer(sides: [List<Ink>], step: Str) -> Pile {
  if says(step, "on one side only", "on both sides") {
    return sides.map(side => Leaf { up: side, down: [] })
  }

  is_head_over_heels = says(step, "flip on long edge", "flip on short edge")
  sides.chunks(2).map(pair => Leaf {
    up: pair[0],
    down: mirrored(if is_head_over_heels { spun(pair[1]) } else { pair[1] }),
  })
}

fn stacked(sheets: Pile, to_fold: Str, to_staple: Str, size: Paper) -> Pile {
  moves_right = says(to_fold, "right half behind its left", "left half behind its right")
  has_numbers_up = says(to_staple, "numbers up", "numbers down")
  has_fold_on_right = says(to_staple, "folds on the right", "folds on the left")

  // The printing is on the outside, so the two blank faces inside a fold are never seen.
  leaves = in_order(sheets, to_staple).map(sheet => {
    (kept, moved) = (half(sheet.up, not moves_right), half(sheet.up, moves_right))
    var leaf = Leaf { up: kept, down: mirrored(moved) }, is_fold_on_right = moves_right
    if labels(leaf.up).is_empty() == has_numbers_up {
      (leaf, is_fold_on_right) = (leaf.turned_over(), not is_fold_on_right)
    }

    if is_fold_on_right == has_fold_on_right { leaf } else { leaf.changed(spun) }
  })

  from_left_edge(leaves, has_fold_on_right, size)
}

fn nested(sheets: Pile, step: Str, size: Paper) -> Pile {
  for i, sheet in sheets {
    expect labels(sheet.up) == ["Sheet {i + 1}, front"]
      and labels(sheet.down) == ["Sheet {i + 1}, back"]
  }

  has_backs_up = says(step, "backs facing up", "fronts facing up")
  pile = in_order(sheets, step).map(sheet => if has_backs_up { sheet.turned_over() } else { sheet })
  moves_right = says(step, "right half over its left", "left half over its right")
  kept = pile.map(sheet => sheet.changed(face => half(face, not moves_right)))
  moved = pile.map(sheet => sheet.changed(face => half(face, moves_right)))
  from_left_edge(moved.reversed().map(leaf => leaf.turned_over()) + kept, moves_right, size)
}

fn in_order(sheets: Pile, step: Str) -> Pile {
  for i, sheet in sheets {
    expect labels(sheet.up).map(it => it.cut(',').0) == ["Sheet {i + 1}"]
  }

  if says(step, "sheet 1 on top", "sheet 1 at the bottom") { sheets } else { sheets.reversed() }
}

fn from_left_edge(pile: Pile, has_fold_on_right: Bool, size: Paper) -> Pile {
  by = if has_fold_on_right { size.half_width() } else { 0.0 }
  pile.map(leaf => leaf.changed(face => face.map(ink => Ink {
    ..ink,
    area: ink.area.moved_right(by),
  })))
}

fn labels(face: [Ink]) -> List<Text> {
  face.filter_map(ink => if ink.mark is :sheet_label(text) { some(text) } else { none })
}

// The paper is folded at its own middle, which nothing may lie across.
fn half(face: [Ink], is_right: Bool) -> List<Ink> {
  expect face.all(ink => ink.area.right < 0.05 or ink.area.left > -0.05)
  face.filter(ink => (ink.area.left + ink.area.right > 0.0) == is_right)
}

fn mirrored(face: [Ink]) -> List<Ink> { face.map(ink => Ink { ..ink, area: ink.area.mirrored() }) }
fn spun(face: [Ink]) -> List<Ink> { face.map(ink => Ink { ..ink, area: ink.area.spun() }) }

fn Leaf.turned_over(self) -> Leaf { Leaf { up: mirrored(@down), down: mirrored(@up) } }

fn Leaf.changed(self, change: fn([Ink]) -> List<Ink>) -> Leaf {
  Leaf { up: change(@up), down: change(@down) }
}
