import ../art/colors { Coat, Tone }
import ../art/dials { Dials }
import ../art/outfit { Outfit }
import ../art/species { Species }
import ./story { Story }

// Copies that she has saved must always open, so don't bring this up to date.
const first_copy = `{"title":"Zoë’s Odd Bods","dedication":"For Rosie","characters":[`
  + `{"id":6,"species":"bee","coat":"plum","dials":{"head":1,"eyes":2,"hat":3,"belly":4,"arms":5,`
  + `"props":6,"hips":7,"kick":-10,"feet":9},"name":{"head":"Jane","middle":"li","legs":"bop"},`
  + `"story":{"head":"This bee","middle":"hums","legs":"and hops."}},`
  + `{"id":2,"species":"hen","coat":"pea","dials":{"head":0,"eyes":0,"hat":0,"belly":0,"arms":0,`
  + `"props":0,"hips":0,"kick":0,"feet":0},"name":{"head":"Bub","middle":"ble","legs":"glug"},`
  + `"story":{"head":"","middle":"","legs":""}}],"older_names":[]}`

const jane = `"head":"Jane","middle":"li","legs":"bop"`

test "a copy from the first release that made them opens with all that it holds" {
  book = read(first_copy) else panic("it was refused")
  expect book.title == "Zoë’s Odd Bods" and book.dedication == "For Rosie"
  expect book.characters.map(it => it.name.hyphenated()) == ["Jane-li-bop", "Bub-ble-glug"]
  expect book.cover is none
  bee = book.characters[0]
  expect bee.species == :bee and bee.coat == :plum
  expect Dial.all.map(dial => bee.dials.at(dial)) == [1, 2, 3, 4, 5, 6, 7, -10, 9]
  expect bee.story == Story { head: "This bee", middle: "hums", legs: "and hops." }
  expect bee.things() == Outfit { hat: :no_hat, left: :umbrella, right: :honey_pot }
}

type Key = ba | ye | ne | r | hyphen | any_letter(Char)

fn typing(keys: [Key]) -> Text {
  keys
    .map(key => match key {
      :ba => "ba"
      :ye => "ye"
      :ne => "nê"
      :r => "r"
      :hyphen => "-"
      :any_letter(letter) => "{letter}"
    })
    .join("")
}

type Edit =
  | add(Species, u32)
  | remove(u8)
  | move_to_front(u8)
  | restyle(Coat, Dials, Story)
  | dress(Outfit?, Tone?)
  | rename(List<Key>)
  | inscribe(InscriptionText, InscriptionText)
  | choose_cover(u8, u8, u8)
  | forget_cover

test "whatever is made of the book, its copy opens as the same book" (edits: List<Edit>) {
  var book = Book.sample()
  for change in edits {
    first = copy book.characters[0]
    match change {
      :add(kind, seed) => book.add(book.newcomer(kind, seed))
      :remove(id) => book.remove(id)
      :move_to_front(at) => book.move(at % book.characters.size, 0)
      :restyle(coat, dials, story) => book.update(Character { ..first, coat, dials, story })
      :dress(outfit, tone) => book.update(Character { ..first, outfit, tone })
      :rename(keys) => {
        name = book.name_for(first, typing(keys)) catch _ { continue }
        book.update(Character { ..first, name })
      }
      :inscribe(title, dedication) => {
        book.title = title
        book.dedication = dedication
      }
      :choose_cover(head, middle, legs) => {
        ids = [head, middle, legs].map(at => book.characters[at % book.characters.size].id)
        book.choose_cover(Cover { head: ids[0], middle: ids[1], legs: ids[2] })
      }
      :forget_cover => book.forget_cover()
    }
  }

  expect read(write(book)) == book
}

test "a book with a name that only an earlier release could make is copied too" {
  name = each(
    `"head":"Schmidt","middle":"popo","legs":"tamus"`,
    `"head":"Mih","middle":"ăiță","legs":"bop"`,
  )

  altered = first_copy.replace(jane, name)
  saved = json.decode<Book>(altered)
  expect read(write(saved)) == saved
  expect read(altered) is none
}

test "a name that no release could make is refused, even if it's listed as an older one" {
  name = each(
    `"head":"Ja2","middle":"li","legs":"bop"`,
    `"head":"Mary Jane","middle":"li","legs":"bop"`,
    `"head":"Ja-ne","middle":"li","legs":"bop"`,
    `"head":"Jane","middle":"li","legs":"bop\n"`,
    `"head":"bub","middle":"ble","legs":"glug"`,
    `"head":"Bub","middle":"Ble","legs":"glug"`,
    `"head":"Bubb","middle":"le","legs":"glug"`,
    `"head":"Jane","middle":"il","legs":"bop"`,
    `"head":"Jane","middle":"l","legs":"bop"`,
    `"head":"Jane","middle":"","legs":"bop"`,
    `"head":"Rumpelstiltskins","middle":"li","legs":"bop"`,
  )

  altered = first_copy.replace(jane, name)
  expect read(altered) is none
  expect read(altered.replace(`"older_names":[]`, "\"older_names\":[\{{name}}]")) is none
}

test "a copy is refused if a part is missing, or out of bounds" {
  (part, altered) = each(
    (`"title":"Zoë’s Odd Bods",`, ""),
    (`"dedication":"For Rosie",`, ""),
    (`"coat":"plum",`, ""),
    (`"eyes":2,`, ""),
    (`,"feet":0`, ""),
    (`"middle":"hums",`, ""),
    (`"eyes":2`, `"eyes":null`),
    (`"eyes":2`, `"eyes":11`),
    (`"kick":-10`, `"kick":-11`),
    (`"id":6`, `"id":2`),
    ("plum", "puce"),
    (`"bee"`, `"yeti"`),
    ("For Rosie", "For Rosie, with very much love, from Gran"),
    ("hums", "hums and hums and hums and hums and hums and hums"),
  )

  expect read(first_copy.replace(part, altered)) is none
}

test "a copy is refused if a hat, a prop or a tone is unknown, or some of an outfit is left out" {
  outfit = `"outfit":{"hat":"crown","left":"nothing","right":"ice_cream"},"tone":"golden"`
  dressed = first_copy.replace(`"bee"`, `"diver",` + outfit)
  expect read(dressed)?.characters[0].things()
    == Outfit { hat: :crown, left: :nothing, right: :ice_cream }

  (part, altered) = each(
    ("crown", "bowler"),
    ("crown", "cake"),
    ("golden", "green"),
    ("nothing", "hook"),
    ("ice_cream", "tiara"),
    (`"hat":"crown",`, ""),
    (`"left":"nothing"`, `"left":null`),
  )

  expect read(dressed.replace(part, altered)) is none
}

test "a copy or a saved book is refused unless its cover is a mixture of its own characters" {
  chosen =
    first_copy.replace(`"older_names"`, `"cover":{"head":6,"middle":6,"legs":2},"older_names"`)
  expect read(chosen)?.cover == Cover { head: 6, middle: 6, legs: 2 }
  expect json.try_decode<Book>(chosen) == read(chosen)

  (part, altered) = each(
    (`"head":6`, `"head":0`),
    (`"middle":6`, `"middle":1`),
    (`"legs":2`, `"legs":-1`),
    (`"legs":2`, `"legs":6`),
    (`"legs":2`, `"legs":null`),
    (`"middle":6,`, ""),
    (`"id":6`, `"id":7`),
  )

  expect read(chosen.replace(part, altered)) is none
  expect json.try_decode<Book>(chosen.replace(part, altered)) is none
}

test "no copy that's cut short is opened" {
  for size in 0..first_copy.size { expect read(first_copy.first_bytes(size)) is none }
}

test "the text of a saved book opens as a copy" {
  expect read(json.encode(Book.sample())) == Book.sample()
}

test "characters can be added to a copy, whatever numbers its own have" {
  id = each(Int.max_value(), Int.max_value() - 1, Int.min_value())
  var book = read(first_copy.replace(`"id":6`, "\"id\":{id}")) else panic("it was refused")
  for _ in 0..10 { expect book.add(book.newcomer(:frog, 0)) }
}

test "the file is named after the title" {
  var book = Book.sample()
  for (title, expected) in [(" Odd Bods ", "Odd Bods.json"), (" ", "Untitled book.json")] {
    book.title = title
    expect file_name(book) == expected
  }
}
