// The book that's being made: who is in it, in what order, and its title, dedication and cover.
import json { Json }
import random
import ../art/dials { Dials }
import ../art/props { Prop }
import ../art/species { Species }
import ../rules/layout { Band }
import ../rules/names { NameProblem }
import ./character { Character }
import ./cover { Cover }
import ./story { first_story, line_for }

// It takes two to mix, and scissors won't go through many more than twelve.
pub const min_characters = 2
pub const max_characters = 12
pub const max_inscription_length = 40

// What she writes on the front of the book. The creature that's pictured there is a Cover.
pub type Inscription = title | dedication
pub type InscriptionText = Text where it.char_count() <= max_inscription_length

pub type Book {
  pub readonly characters: List<Character>,
  pub title: InscriptionText = "The Mixed-Up Creature Book",
  pub dedication: InscriptionText = "",
  // This is none while the book has the usual cover, as every older one does.
  pub readonly cover: Cover? = none,
}
  claim min_characters <= @characters.size <= max_characters
  // Nobody is in the book twice, and everybody has a name of their own.
  // allow(slow-guard): there are at most twelve characters.
  claim every later in 0..@characters.size {
    every earlier in 0..later { are_different(@characters[earlier], @characters[later]) }
  }
  claim if @cover is some(chosen) { is_mixture_of(chosen, @characters) }

pub Book is Json

// A character that was whole on the cover would be in the printed book twice.
fn is_mixture_of(cover: Cover, characters: [Character]) -> Bool {
  not cover.is_whole()
    and characters.any(it => it.id == cover.head)
    and characters.any(it => it.id == cover.middle)
    and characters.any(it => it.id == cover.legs)
}

fn are_different(a: Character, b: Character) -> Bool {
  a.id != b.id and a.name.spelled() != b.name.spelled()
}

// The type's claim shares `are_different` with the code, so this says the rule without it.
pub proof fn names_are_never_shared(book: Book, one: Int, other: Int) {
  require 0 <= one < other < book.characters.size

  spec a = book.characters[one].name
  spec b = book.characters[other].name
  claim a.head + a.middle + a.legs != b.head + b.middle + b.legs
}

// And this says without `is_mixture_of` that a cover never calls for somebody who isn't there.
pub proof fn cover_has_no_strangers(book: Book, band: Band) {
  claim if book.cover is some(chosen) { book.find(chosen.owner(band)) is not none }
}

pub fn Book.find(self, id: Int) -> read Character? { @characters.first_where(it => it.id == id) }
pub fn Book.is_full(self) -> Bool { @characters.size == max_characters }
pub fn Book.can_remove(self) -> Bool { @characters.size > min_characters }

pub fn Book.text_of(self, inscription: Inscription) -> edit InscriptionText {
  match inscription {
    :title => @title
    :dedication => @dedication
  }
}

// Returns none if these characters wouldn't make a book.
pub fn Book.of(take characters: List<Character>) -> Book? {
  if not (min_characters <= characters.size <= max_characters) { return none }
  for later in 0..characters.size {
    if not characters[..later].all(it => are_different(it, characters[later])) { return none }
  }

  Book { characters }
}

// The book that a first visit starts with.
pub fn Book.sample() -> Book {
  cast: List<(Species, Dials)> = [
    (:skeleton, Dials { kick: 3 }),
    (:diver, Dials { feet: 3 }),
    (:hen, Dials { eyes: 3, belly: 2 }),
    (:frog, Dials { arms: 2 }),
    (:witch, Dials { hat: 3, kick: -4 }),
    (:octopus, Dials { head: 2 }),
  ]

  characters =
    List.filled_by(cast.size, i => Character { ..Character(i, cast[i].0), dials: cast[i].1 })
  Book.of(characters) else panic("the sample's characters are all different")
}

// Makes a character that could join the book. A second of its kind looks different from the first.
pub fn Book.newcomer(self, species: Species, seed: u32) -> Character {
  // The page never gives out a piece that somebody has on the same strip.
  claim every it in @characters {
    result.name.head != it.name.head
      and result.name.middle != it.name.middle
      and result.name.legs != it.name.legs
  }

  // The first of a kind is as it was drawn. A later one has a line that nobody else has.
  claim if @characters.any(it => it.species == species) {
    result.things().right != :nothing
      and result.story.middle == line_for(result.things().right)
      and every it in @characters { it.story.middle != result.story.middle }
  } else {
    result.things() == species.own_things() and result.story == first_story(species)
  }

  var character = Character(@unused_id(), species)
  has_relative = @characters.any(it => it.species == species)
  if has_relative {
    character.surprise(seed)
    prop = @prop_with_spare_line(seed, character.things().left)
    character.hold(:right, prop)
    character.story.middle = line_for(prop)
  }

  if has_relative or @characters.any(it => it.name.overlaps(character.name)) {
    character.name = @invent_name(seed)
  }

  character
}

fn Book.prop_with_spare_line(self, seed: u32, other_than: Prop) -> Prop {
  spare = Prop.all.filter(prop => {
    prop != :nothing
      and prop != other_than
      and @characters.all(it => it.story.middle != line_for(prop))
  })

  // There are more props than characters, so some are always spare.
  var rng = random.stream(seed, 1)
  spare[rng.below(spare.size)]
}

// A file can bring in any id, even the highest that there is.
fn Book.unused_id(self) -> Int {
  var id = (@characters.map(it => it.id).max() else 0).checked_add(1) else 0
  while @find(id) is not none { id += 1 }
  id
}

pub fn Book.invent_name(self, seed: u32) -> names.Name {
  names.invent(seed, @characters.map(it => it.name))
}

// The name that a character would get from what's been typed.
pub fn Book.name_for(self, character: Character, typed: Str) -> names.Name {
  name = names.from_typed(typed, character.name)
  if @characters.any(it => it.id != character.id and it.name.spelled() == name.spelled()) {
    fail NameProblem.taken
  }

  name
}

// Returns false if there's no room, or the character is there already.
pub fn Book.add(edit self, character: Character) -> ignorable Bool {
  claim result
    == (not old @is_full() and every it in old @characters { are_different(it, character) })
  claim @characters == if result { old @characters + [character] } else { old @characters }
  claim @cover == old @cover

  if @is_full() or not @characters.all(it => are_different(it, character)) { return false }
  @characters.push(character)
  true
}

pub fn Book.remove(edit self, id: Int) {
  claim if old @can_remove() {
    every it in @characters { it.id != id }
  }

  claim every it in old @characters { it.id == id or @characters.has(it) }

  // The others keep their order.
  claim @characters == old @characters or any gone in 0..old @characters.size {
    @characters == (old @characters)[..gone] + (old @characters)[gone + 1..]
  }

  // Her choice of cover loses only the parts of one who has gone.
  claim (@cover is none) == (old @cover is none)
  claim if old @cover is some(before) and @cover is some(after) {
    every band: Band {
      after.owner(band) == before.owner(band) or (before.owner(band) == id and old @can_remove())
    }
  }

  at = @characters.find_where(it => it.id == id) else return
  if not @can_remove() { return }
  @characters.remove(at)

  // Its parts are handed over now, since a newcomer may be given its id. If everybody who's left
  // has a part already, the cover stays a mixture whoever gets them.
  if edit @cover is some(chosen) {
    heir = @characters.find_where(it => not chosen.has(it.id)) else 0
    chosen.hand_over(id, @characters[heir].id)
  }
}

// Returns false unless it's a mixture of characters that are in the book.
pub fn Book.choose_cover(edit self, cover: Cover) -> ignorable Bool {
  spec is_in_book = every band: Band {
    any it in old @characters { it.id == cover.owner(band) }
  }

  claim result == (is_in_book and (cover.head != cover.middle or cover.head != cover.legs))
  claim @cover == if result { some(cover) } else { old @cover }
  claim @characters == old @characters and @title == old @title and @dedication == old @dedication

  if not is_mixture_of(cover, @characters) { return false }
  @cover = cover
  true
}

pub fn Book.forget_cover(edit self) {
  claim @cover is none
  claim @characters == old @characters and @title == old @title and @dedication == old @dedication

  @cover = none
}

// Replaces the character that has the same id.
pub fn Book.update(edit self, character: Character) {
  claim if fails {
    any it in old @characters {
      it.id != character.id and it.name.spelled() == character.name.spelled()
    }
  }

  claim if fails { identical(self, old self) }
  claim @characters.size == old @characters.size
  claim @cover == old @cover
  claim if succeeds {
    every i, it in old @characters {
      @characters[i] == if it.id == character.id { character } else { it }
    }
  }

  at = @characters.find_where(it => it.id == character.id) else return
  if @characters.any(it => it.id != character.id and not are_different(it, character)) {
    fail NameProblem.taken
  }

  @characters[at] = character
}

pub fn Book.move(edit self, from: Int, to: Int) {
  require 0 <= from < @characters.size and 0 <= to < @characters.size
  claim is_permutation(@characters, old @characters) and @characters[to] == (old @characters)[from]
  claim @cover == old @cover

  // The others keep their order.
  claim @characters[..to] + @characters[to + 1..]
    == (old @characters)[..from] + (old @characters)[from + 1..]

  character = @characters.remove(from)
  @characters.insert(to, character)
}
