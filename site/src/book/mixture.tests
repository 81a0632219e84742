import ../art/species { Species }

fn book_of(size: Int) -> Book {
  Book.of(List.filled_by(size, i => Character(i, Species.all[i]))) else panic("they all differ")
}

fn every_creature(size: Int) -> List<Mixture> {
  List.filled_by(size.pow(3), i => Mixture {
    head: i % size,
    middle: i / size,
    legs: i / size / size,
  })
}

test "whatever is showing, in a book of any size, there's a mixture to show next" {
  set_time_limit(120s)
  book = book_of(each(2..=12))
  for showing in every_creature(book.characters.size) {
    expect not showing.shuffled(book, 0).is_whole(book)
  }
}

// Creatures 1 and 8 are the two whole characters.
test "in a book of two, any other mixture can come next" {
  book = book_of(2)
  for showing in every_creature(2) {
    found = List.filled_by(100, seed => showing.shuffled(book, u32(seed)).number(book))
    expect Set.of(found) == Set.of([2, 3, 4, 5, 6, 7].filter(it => it != showing.number(book)))
  }
}
