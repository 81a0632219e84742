import json { Json }
import random
import ../art/colors { Coat }
import ../art/dials { Dial, Dials }
import ../art/species { Species }
import ../rules/names { Name }
import ./story { Story, first_story }

pub data Character is Json {
  key id: Int,
  species: Species,
  coat: Coat,
  dials: Dials,
  name: Name,
  story: Story,
}

// A character just as its kind was drawn.
pub fn Character.new(id: Int, species: Species) -> Character {
  name = names.split(species.given_name) else panic("a given name has three syllables")
  Character { id, species, coat: species.coat, dials: Dials {}, name, story: first_story(species) }
}

// Spins every dial, and changes the color.
pub fn Character.surprise(edit self, seed: u32) {
  claim @id == old @id and @name == old @name and @story == old @story

  var rng = random.new(seed)
  for dial in Dial.all { @dials.at(dial) = rng.below(21) - 10 }
  @coat = Coat.all[(Int(@coat) + 1 + rng.below(Coat.all.size - 1)) % Coat.all.size]
}
