// The book's common widths, and each character's pictures as they're fitted to them.
import ../art/figure { Part }
import ../art/species { Species }
import ../book/character { Character }
import ../rules/layout { Band }
import ../rules/seams { Widths }
import ./shelf

// Reading the sketches is slow, so it's done once.
live sketches = Species.all.map(species => species.sketch())

pub live widths = seams.agree(shelf.book.characters.map(character => own_widths(character)))

pub fn own_widths(character: Character) -> Widths {
  figure.own_widths(@sketches[Int(character.species)], character.dials)
}

// Every picture on the page comes from here, so they all have the same widths.
pub fn fitted(character: Character, band: Band) -> Part {
  claim result.outline.band == band and result.outline.widths == @widths

  sketch = @sketches[Int(character.species)]
  figure.fit(sketch, character.things(), character.dials, band, @widths)
}
