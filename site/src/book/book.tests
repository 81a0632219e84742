import ../art/outfit { Outfit }
import ../rules/layout { Band }
import ./mixture { Mixture }

fn names_in(book: Book) -> List<Text> { book.characters.map(it => it.name.spelled()) }

// The sample book, with only its first few characters.
pub fn sample_cut_to(size: Int) -> Book {
  var book = Book.sample()
  for id in size..6 { book.remove(id) }
  book
}

test "every kind has a name in three syllables" {
  given = Species.all.map(kind => Character(0, kind).name)
  expect given.map(it => "{it.head}-{it.middle}-{it.legs}").join(" ")
    == "Ske-li-bop Bub-ble-glug Cluck-le-doo Blee-po-tron Rib-bi-ton He-xa-bel Grow-ly-paws"
      + " Squi-shy-pod Scor-chi-mus Twir-la-rina Yo-ho-beard Buz-zy-wig"
}

test "no two kinds start with the same piece on a strip" {
  band = Band.all[each(0..3)]
  pieces = Species.all.map(kind => Character(0, kind).name.syllable(band))
  expect Set.of(pieces).size == Species.all.size
}

test "newcomers are taken until the book is full" (kinds: [Species; 7], seed: u32) {
  var book = Book.sample()
  for i, kind in kinds { expect book.add(book.newcomer(kind, seed)) == (i < 6) }
}

test "a second hen has another name and another color" (seed: u32) {
  hen = Book.sample().newcomer(:hen, seed)
  expect hen.name.spelled() != "Cluckledoo" and hen.coat != Species.hen.coat
}

test "the first of a kind arrives with its own things and words, even if somebody has those" {
  var book = Book.sample(), hen = copy book.characters[2]
  hen.hold(:right, :sword)
  book.update(hen)
  expect book.newcomer(:pirate, 0) == Character(6, :pirate)
}

test "a later one has a hat, two props, and a line of theirs that's spare" (
  kind: Species,
  seed: u32,
) {
  var book = Book.sample()
  while not book.is_full() {
    later = book.newcomer(kind, seed)
    if book.characters.any(it => it.species == kind) {
      Outfit { hat, left, right } = later.things()
      expect hat != :no_hat and left != :nothing and right != :nothing
      expect later.story.middle == line_for(left) or later.story.middle == line_for(right)
      expect book.characters.all(it => it.story.middle != later.story.middle)
    }

    expect book.add(later)
  }
}

test "a newcomer is renamed if somebody has taken its name" {
  var book = Book.sample()
  book.update(Character { ..book.characters[0], name: Character(0, :bee).name })
  expect book.add(book.newcomer(:bee, 0))
}

test "a newcomer is renamed if somebody has its name with other cuts" {
  var book = Book.sample()
  name = names.Name { head: "Twi", middle: "rlari", legs: "na" }
  book.update(Character { ..book.characters[0], name })
  expect book.add(book.newcomer(:ballerina, 0))
}

test "the other six kinds keep their own names, and all 1,728 creatures are called differently" {
  var book = Book.sample()
  for kind in [Species.robot, :tiger, :dragon, :ballerina, :pirate, :bee] {
    newcomer = book.newcomer(kind, 0)
    expect newcomer.name.spelled() == kind.given_name and book.add(newcomer)
  }

  creatures = List.filled_by(1728, i => Mixture { head: i / 144, middle: i / 12, legs: i })
  expect Set.of(creatures.map(it => it.name(book).spelled())).size == 1728
}

test "a robot isn't called Blee-po-tron in a book that has Ro-bo-tron" {
  var book = Book.sample()
  name = names.Name { head: "Ro", middle: "bo", legs: "tron" }
  book.update(Character { ..book.characters[0], name })
  expect book.newcomer(:robot, 0).name.legs != "tron"
}

test "two characters can't share a name" {
  var book = Book.sample()
  twin = Character { ..book.characters[0], name: book.characters[1].name }
  expect book.update(twin) fails NameProblem.taken
}

test "the last two characters stay" {
  var book = Book.sample()
  for id in 0..6 { book.remove(id) }
  expect names_in(book) == ["Hexabel", "Squishypod"]
}

test "a move leaves the others in order" {
  var book = Book.sample()
  book.move(0, 2)
  expect names_in(book)[..4] == ["Bubbleglug", "Cluckledoo", "Skelibop", "Ribbiton"]
}

test "any mixture can be chosen for the cover, but not a whole character or a stranger's part" {
  var book = Book.sample()
  for (head, middle, legs) in [(2, 2, 2), (6, 0, 1), (2, 6, 1), (2, 0, 6)] {
    expect not book.choose_cover(Cover { head, middle, legs }) and book == Book.sample()
  }

  for (head, middle, legs) in [(2, 0, 1), (2, 2, 1), (2, 1, 2), (1, 2, 2)] {
    cover = Cover { head, middle, legs }
    expect book.choose_cover(cover) and book.cover == cover
  }

  book.forget_cover()
  expect book == Book.sample()
}

test "the parts of one who's taken out go to the first who has none, and not to a newcomer" {
  var book = Book.sample()
  book.choose_cover(Cover { head: 5, middle: 0, legs: 5 })
  book.remove(5)
  book.add(book.newcomer(:bee, 0))
  expect book.find(5)?.species == :bee and book.cover == Cover { head: 1, middle: 0, legs: 1 }
}

test "whoever is taken out of three, any cover keeps its other parts and stays a mixture" {
  three = sample_cut_to(3)
  for i in 0..27 {
    before = Cover { head: i / 9, middle: i / 3 % 3, legs: i % 3 }
    for gone in 0..3 {
      var book = copy three
      if not book.choose_cover(before) { continue }
      book.remove(gone)
      after = book.cover else panic("her choice was forgotten")
      expect Set.of(Band.all.map(band => after.owner(band))).size == 2 and not after.has(gone)
      expect Band.all.all(it => before.owner(it) == gone or after.owner(it) == before.owner(it))

      // The last two stay, and so do their parts.
      book.remove(after.head)
      expect book.cover == after
    }
  }
}

test "a saved book reads back, unless it has been given twins" {
  saved = json.encode(Book.sample())
  expect json.try_decode<Book>(saved) == Book.sample()
  expect json.try_decode<Book>(saved.replace(`"id":1`, `"id":0`)) is none
}

test "a saved book is refused if a name is shared, or has a piece that wouldn't match the others" {
  saved = json.encode(Book.sample())
  skeletons = `"head":"Ske","middle":"li","legs":"bop"`
  expect json.try_decode<Book>(saved.replace(skeletons, `"head":"A","middle":"li","legs":"by"`))
    is not none
  for name in [
    `"head":"Hex","middle":"ya","legs":"bl"`,
    `"head":"Sk","middle":"li","legs":"bop"`,
    `"head":"Ske","middle":"il","legs":"bop"`,
    `"head":"Ske","middle":"","legs":"bop"`,
    `"head":"Ske","middle":"li","legs":"op"`,
    // This spells the frog's name, though it's split in other places.
    `"head":"Ri","middle":"bbi","legs":"ton"`,
  ] {
    expect json.try_decode<Book>(saved.replace(skeletons, name)) is none
  }
}

test "a saved book still loads if a piece of a name starts with one of the rarer vowels" {
  saved = json.encode(Book.sample())
    .replace(`"head":"Ske","middle":"li","legs":"bop"`, `"head":"Mih","middle":"ăiță","legs":"ýa"`)
  expect json.try_decode<Book>(saved)?.characters[0].name.spelled() == "Mihăițăýa"
}

test "a saved book still loads with both Skelibop and Twirlina in it" {
  var book = Book.sample()
  book.add(book.newcomer(:ballerina, 0))
  saved = json.encode(book).replace(`"middle":"la","legs":"rina"`, `"middle":"li","legs":"na"`)
  loaded = names_in(json.decode<Book>(saved))
  expect loaded[0] == "Skelibop" and loaded[6] == "Twirlina"
}
