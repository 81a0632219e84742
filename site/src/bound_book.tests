// The book that comes of printing the sheets, and doing what the instructions say.
import test_tabs
import ./bindery { make_book, printers }
import ./book/character { Character }
import ./helpers { odd_book, open_with }
import ./paper { Ink }

with test_tabs

// What a reader finds on a page, from the top down.
fn reading(page: [Ink]) -> Text {
  page
    .sorted_by(ink => ink.area.top.to_int_clamped(-999, 999))
    .filter_map(ink => match ink.mark {
      :picture(kind) => some("({kind.name})")
      :lettering(text) => some(text)
      else => none
    })
    .join(" ")
}

fn spread_of(character: Character) -> List<Text> {
  Character { name, story, species, .. } = character
  [
    "{name.head}- {story.head} {name.middle}- {story.middle} {name.legs} {story.legs}",
    "({species.name}) ({species.name}) ({species.name})",
  ]
}

const spare_spread: List<Text> = [
  "Start a name. Who is it? Carry on. What do they do? Finish it. And then what?",
  "Draw your own, through the four dots.",
]

test "for any book and printer, the instructions give each character once, in order, with its name" {
  set_time_limit(120s)
  size = each(2..=12)
  book = odd_book(size)
  tab = open_with(book, "Print and fold")
  inside = book.characters.flat_map(spread_of) + if size % 2 == 0 { spare_spread } else { [] }
  for printer in printers {
    pages = make_book(tab, printer, :a4).flat_map(leaf => [reading(leaf.up), reading(leaf.down)])
    expect pages[0].starts_with("The Mixed-Up Creature Book")
    expect pages[1..pages.size - 1] == inside
    expect pages[pages.size - 1].starts_with("There are {size.pow(3).with_commas()} creatures")
  }
}
