import json { Json }
import random
import ../art/colors { Coat, Tone }
import ../art/dials { Dial, Dials }
import ../art/hats { Hat }
import ../art/outfit { Hand, Outfit }
import ../art/props { Prop }
import ../art/species { Species }
import ../rules/names { Name }
import ./story { Story, first_story, line_for }

pub data Character is Json {
  key id: Int,
  species: Species,
  coat: Coat,
  dials: Dials,
  name: Name,
  story: Story,
  // Each is none while it has its kind's own, as everybody in an older book does.
  outfit: Outfit? = none,
  tone: Tone? = none,
}

// A character just as its kind was drawn.
pub fn Character.new(id: Int, species: Species) -> Character {
  name = names.split(species.given_name) else panic("a given name has three syllables")
  Character { id, species, coat: species.coat, dials: Dials {}, name, story: first_story(species) }
}

pub fn Character.things(self) -> Outfit { @outfit else @species.own_things() }
pub fn Character.skin(self) -> Tone { @tone else @species.own_tone() }

pub fn Character.set_skin(edit self, tone: Tone) {
  claim @skin() == tone and self == Character { ..old self, tone: @tone }

  if tone != @skin() {
    @tone = if tone == @species.own_tone() { none } else { tone }
  }
}

// The middle words follow the props.
pub fn Character.dress(edit self, things: Outfit) {
  spec had = old @things()
  spec words = old @story.middle
  claim @things() == things

  // The joins go by the kind and the dials, and those are left alone with all the rest.
  claim self == Character { ..old self, outfit: @outfit, story: @story }
  claim @story.head == old @story.head and @story.legs == old @story.legs

  // Words that she wrote are never lost, and new ones are never about something that isn't there.
  claim @story.middle == words
    or words == line_for(had.left)
    or words == line_for(had.right)
    or words == line_for(:nothing)
  claim @story.middle == words
    or @story.middle == line_for(things.left)
    or @story.middle == line_for(things.right)

  // Nobody goes on about a prop that has been put down.
  claim every hand: Hand {
    if had.held(hand) != things.left and had.held(hand) != things.right {
      @story.middle != line_for(had.held(hand))
    }
  }

  if things == @things() { return }
  if @next_subject(things) is some(prop) { @story.middle = line_for(prop) }
  @outfit = if things == @species.own_things() { none } else { things }
}

// What the middle words are to be about with these things, or none if they're to stay.
fn Character.next_subject(self, after: Outfit) -> Prop? {
  before = @things()

  // If both hands change at once, the right leads, unless the left brings back the kind's own
  // words.
  has_own_words = line_for(after.left) == first_story(@species).middle
  (first, second) = if has_own_words { (Hand.left, Hand.right) } else { (Hand.right, Hand.left) }
  for (hand, other) in [(first, second), (second, first)] {
    (was, now, beside) = (before.held(hand), after.held(hand), after.held(other))
    if now == was { continue }
    if @story.middle == line_for(:nothing) {
      if now != :nothing { return now }
    } else if @story.middle == line_for(was) and beside != was {
      return if now != :nothing { now } else { beside }
    }
  }

  none
}

pub fn Character.wear(edit self, hat: Hat) { @dress(Outfit { ..@things(), hat }) }

pub fn Character.hold(edit self, hand: Hand, prop: Prop) {
  spec was = old @things().held(hand)
  spec beside = if hand == :left { old @things().right } else { old @things().left }
  spec words = old @story.middle
  claim @things().held(hand) == prop and @things().hat == old @things().hat
  claim beside == if hand == :left { @things().right } else { @things().left }
  claim if prop == was {
    @story.middle == words
  } else if was != :nothing and words == line_for(was) and beside != was {
    @story.middle == line_for(if prop != :nothing { prop } else { beside })
  } else if words == line_for(:nothing) {
    @story.middle == line_for(prop)
  } else {
    @story.middle == words
  }

  var things = @things()
  things.held(hand) = prop
  @dress(things)
}

// Spins every dial, and changes the color, the hat and the props.
pub fn Character.surprise(edit self, seed: u32) {
  claim @id == old @id and @name == old @name and @skin() == old @skin()
  claim @story.head == old @story.head and @story.legs == old @story.legs

  var rng = random.new(seed)
  for dial in Dial.all { @dials.at(dial) = rng.below(21) - 10 }
  @coat = Coat.all[(Int(@coat) + 1 + rng.below(Coat.all.size - 1)) % Coat.all.size]

  had = @things()
  hats = Hat.all.filter(it => it != :no_hat and it != had.hat)
  props = Prop.all.filter(it => it != :nothing and it != had.left and it != had.right)
  pair = rng.sample(props, 2)
  @dress(Outfit { hat: hats[rng.below(hats.size)], left: pair[0], right: pair[1] })
}
