import ../art/props { Prop }
import ./story { line_for }

fn words_after(edit character: Character, hand: Hand, prop: Prop) -> Text {
  character.hold(hand, prop)
  character.story.middle
}

test "each prop has a line of its own, and each kind but the octopus starts with its prop's" {
  expect Prop.all.size == 1 + 23 and Set.of(Prop.all.map(it => line_for(it))).size == 24
  suggested = Species.all.map(kind => {
    Prop.all.first_where(it => line_for(it) == first_story(kind).middle)?.noun else "-"
  })

  expect suggested.join(", ")
    == "teacup, fish, egg, light bulb, trumpet, potion, cake, -, marshmallow, wand, sword, honey pot"
}

test "the words go to the new prop, or else the other hand's, or else to empty hands" {
  var hen = Character(0, :hen)
  expect words_after(edit hen, :left, :wand) == "never goes out without an egg"
  expect words_after(edit hen, :right, :sword) == "butters toast with a sword"
  expect words_after(edit hen, :right, :nothing) == "grants wishes, but only silly ones"
  expect words_after(edit hen, :left, :nothing) == "has left everything on the bus"
  expect words_after(edit hen, :left, :fish) == "takes a fish out for a walk"
}

test "own things bring back a kind's first words after empty hands, or two of another prop" {
  for kind in Species.all {
    for prop in [Prop.nothing, :broom] {
      if prop == :broom and kind == :witch { continue }
      var character = Character(0, kind)
      character.dress(Outfit { hat: :crown, left: prop, right: prop })
      character.dress(kind.own_things())
      expect character == Character(0, kind)
    }
  }
}

test "words that she typed stay, even if they're the line of a prop that isn't held" {
  typed = each("", "never goes out without an egg ", "butters toast with a sword")
  var hen = Character(0, :hen)
  hen.story.middle = typed
  expect words_after(edit hen, :right, :nothing) == typed
  expect words_after(edit hen, :left, :cake) == typed
}

test "choosing what it has already changes nothing" (character: Character, hand: Hand) {
  var chosen = copy character
  chosen.wear(character.things().hat)
  chosen.hold(hand, character.things().held(hand))
  chosen.set_skin(character.skin())
  expect chosen == character
}

test "a surprise picks another hat and other props, and the words follow" (seed: u32) {
  var witch = Character(0, :witch), octopus = Character(1, :octopus)
  witch.surprise(seed)
  Outfit { hat, left, right } = witch.things()
  expect hat is not :no_hat | :witchs_hat
  expect [left, right].all(it => it is not :nothing | :broom | :potion)
  expect witch.story.middle == line_for(right)
  octopus.surprise(seed)
  expect octopus.story == first_story(:octopus)
}
