// Decides what's on each page of the book, and where each page is printed.
import json { Json }

// A character has two pages that face each other, with its words on the left and its picture on the
// right. The words are on the back of the leaf before, so they turn strip by strip too.
pub type Page = front_cover | words(Int) | picture(Int) | blank_words | blank_picture | back_cover

// A folded sheet makes four pages. If the characters leave two over, they're for drawing your own.
pub fn page_count(characters: Size) -> Int {
  claim result % 4 == 0 and 2 * characters + 2 <= result <= 2 * characters + 4

  (2 * characters + 5) / 4 * 4
}

// The pages as they're read, counted from 0. So the even ones are on the right.
pub fn reading_order(characters: Size) -> List<Page> {
  claim result.size == page_count(characters)
  claim result[0] == :front_cover and result[result.size - 1] == :back_cover
  claim every who in 0..characters {
    result[2 * who + 1] == :words(who) and result[2 * who + 2] == :picture(who)
  }

  // Nobody turns up a second time, or opposite somebody else's name.
  claim every at in 0..result.size {
    if result[at] is :picture(who) { who < characters and at == 2 * who + 2 }
  }

  claim every at in 0..result.size {
    if result[at] is :words(who) { who < characters and at == 2 * who + 1 }
  }

  List.filled_by(page_count(characters), at => page_at(at, characters))
}

fn page_at(at: Int, characters: Size) -> Page {
  if at == 0 { return :front_cover }
  if at == page_count(characters) - 1 { return :back_cover }
  who = (at - 1) / 2
  if at % 2 == 1 {
    if who < characters { :words(who) } else { :blank_words }
  } else {
    if who < characters { :picture(who) } else { :blank_picture }
  }
}

// How the printer turns a sheet over, if it can.
pub type Printer = one_sided | short_edge | long_edge

pub Printer is Json

// A page as it's printed, on one half of a sheet.
pub data Half { page: Page, is_right_hand: Bool, is_cut: Bool }

// One printed side of a sheet. Sheets are counted from 1.
pub data Side { sheet: Int, is_back: Bool, is_upside_down: Bool, left: Half, right: Half }

// The sides in the order that they go to the printer.
pub fn print_order(characters: Size, printer: Printer) -> List<Side> {
  spec pages = reading_order(characters)
  claim 2 * result.size == pages.size

  // Folded as instructed, the sheets are the book.
  claim every at in 0..pages.size { seen(result, printer, at).page == pages[at] }
  claim every at in 0..pages.size { seen(result, printer, at).is_right_hand == (at % 2 == 0) }

  // The scissors go through every leaf but the first and the last.
  claim every at in 0..pages.size {
    seen(result, printer, at).is_cut == (at / 2 != 0 and at / 2 != (pages.size - 1) / 2)
  }

  // `seen` finds a side by its place in the list, and a person finds it by its label.
  claim every i, side in result {
    if printer == :one_sided {
      side.sheet == i + 1 and not side.is_back
    } else {
      i == 2 * (side.sheet - 1) + if side.is_back { 1 } else { 0 }
    }
  }

  // Every two-sided sheet has a back, and every page comes out of the printer upright.
  claim printer == :one_sided or result.size % 2 == 0
  claim every i, side in result { side.is_upside_down == is_turned_by_printer(i, printer) }

  halves = halves_of(reading_order(characters))
  List.filled_by(halves.size / 2, i => match printer {
    :one_sided => stacked_side(halves, i)
    :short_edge | :long_edge => nested_side(halves, i, printer)
  })
}

// The first and last leaves are the covers, which stay whole to hold the strips together.
fn halves_of(pages: [Page]) -> List<Half> {
  List.filled_by(pages.size, at => Half {
    page: pages[at],
    is_right_hand: at % 2 == 0,
    is_cut: 2 <= at < pages.size - 2,
  })
}

fn stacked_side(halves: [Half], i: Int) -> Side {
  (left, right) = (halves[2 * i], halves[2 * i + 1])
  Side { sheet: i + 1, is_back: false, is_upside_down: false, left, right }
}

fn nested_side(halves: [Half], i: Int, printer: Printer) -> Side {
  is_back = i % 2 == 1
  (early, late) = (halves[i], halves[halves.size - 1 - i])
  Side {
    sheet: i / 2 + 1,
    is_back,
    // A wide sheet goes head over heels when it's turned on its long edge.
    is_upside_down: is_back and printer == :long_edge,
    left: if is_back { early } else { late },
    right: if is_back { late } else { early },
  }
}

// A printer that flips a wide sheet on its long edge prints every second side head over heels.
spec fn is_turned_by_printer(i: Int, printer: Printer) -> Bool {
  printer == :long_edge and i % 2 == 1
}

// What a reader finds at a place in the book, once the sheets have been folded as instructed.
spec fn seen(sides: [Side], printer: Printer, at: Int) -> Half {
  (leaf, is_front) = (at / 2, at % 2 == 0)

  // Each one-sided sheet has its right half folded behind its left, which makes one leaf. The
  // leaves are stacked with the first on top, and stapled along their open edges.
  if printer == :one_sided {
    return if is_front { sides[leaf].left } else { sides[leaf].right }
  }

  // Two-sided sheets are piled backs up, with the first at the bottom, and the pile's left half is
  // folded over its right. A reader goes in through one half, and out through the other.
  sheets = sides.size / 2
  if leaf < sheets {
    if is_front { sides[2 * leaf].right } else { sides[2 * leaf + 1].left }
  } else {
    sheet = 2 * sheets - 1 - leaf
    if is_front { sides[2 * sheet + 1].right } else { sides[2 * sheet].left }
  }
}
