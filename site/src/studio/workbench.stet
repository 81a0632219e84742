// Which character is on the bench, in Make characters.
import ../art/species { Species }
import ../book/character { Character }
import ./history
import ./shelf

// Who's on the bench, told apart from whoever was there before. An id alone wouldn't do, since a
// newcomer or a character in a copy can have the same one.
pub type Occupant { id: Int, species: Species, times_chosen: Int }

var chosen_id = 0
var times_chosen = 0

pub live chosen: Character = shelf.book.find(@chosen_id) else shelf.book.characters[0]

// This changes whenever the bench may have gone to somebody else.
pub live occupant = Occupant {
  id: @chosen.id,
  species: @chosen.species,
  times_chosen: @times_chosen,
}

pub fn choose(id: Int) {
  @chosen_id = id
  @times_chosen += 1
  history.end_gesture()
}
