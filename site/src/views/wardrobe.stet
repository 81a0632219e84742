// Choosing what a character wears and holds, and its skin, from small named pictures.
import icons { Icon }
import widgets/menus
import ../art/colors { Coat, Tone }
import ../art/hats { Hat }
import ../art/outfit { Hand, Outfit }
import ../art/props { Prop }
import ../art/species { Species }
import ../book/character { Character }
import ../rules/shape { Shape }
import ../studio/edits
import ./picture { Thumbnail }
import ./strips { Figure }

pub view Wardrobe(character: Character) {
  live own = character.species.own_things()

  <section class="wardrobe" aria-label="Dress up">
    <header>
      <h3>"Dress up"</h3>
      <button
        class="small"
        disabled={character.things() == @own}
        on.click={edits.restore_own_things(character.id)}
      >
        "Own things"
      </button>
    </header>
    <Picker
      title="Hat"
      names={Hat.all.map(it => it.noun)}
      chosen={Int(character.things().hat)}
      on.pick={edits.wear(character.id, Hat.all[value])}
    >
      view picture(i) {
        <Thing shapes={Hat.all[i].shapes()} character={character}/>
      }
    </Picker>
    if character.species.has_skin() {
      <Picker
        title="Skin"
        names={Tone.all.map(it => it.label)}
        chosen={Int(character.skin())}
        on.pick={edits.set_skin(character.id, Tone.all[value])}
      >
        view picture(i) {
          <Face species={character.species} coat={character.coat} tone={Tone.all[i]}/>
        }
      </Picker>
    }
    <div class="hands">
      for hand in Hand.all key hand {
        <Picker
          title={as_label("{hand.name} hand")}
          names={Prop.all.map(it => it.noun)}
          chosen={Int(character.things().held(hand))}
          on.pick={edits.hold(character.id, hand, Prop.all[value])}
        >
          view picture(i) {
            <Thing shapes={Prop.all[i].shapes()} character={character}/>
          }
        </Picker>
      }
    </div>
  </section>
}

view Picker(title: Str, names: [Str], chosen: Int, picture: view(Int), on.pick: Int) {
  live rows = names.size.ceil_div(4)

  <menus.Select class="picker" aria-label={title} popup_class="picker-list">
    view label() {
      picture(chosen)
      <span><small>{title}</small><b>{as_label(names[chosen])}</b></span>
    }
    // The choices run down their columns, as the list's own arrow keys do.
    for i, name in names key i {
      <menus.Option
        class="choice"
        id="choice-{i}"
        style.grid-row={i % @rows + 1}
        selected={i == chosen}
        on.click={on.pick(i)}
        on.keydown.left={if i >= @rows { Window.focus("choice-{i - @rows}") }}
        on.keydown.right={if i + @rows < names.size { Window.focus("choice-{i + @rows}") }}
      >
        picture(i)
        <span>{as_label(name)}</span>
      </menus.Option>
    }
  </menus.Select>
}

view Thing(shapes: [Shape], character: Character) {
  <span class="thing" style.background-color={character.coat.tint}>
    if shapes.is_empty() {
      <Icon name={icons.ban}/>
    } else {
      <Thumbnail shapes={shapes} coat={character.coat} tone={character.skin()}/>
    }
  </span>
}

view Face(species: Species, coat: Coat, tone: Tone) {
  outfit = Outfit { ..species.own_things(), hat: :no_hat }

  <svg
    class="thing"
    viewBox="-1100 1100 2200 2200"
    style.background-color={coat.tint}
    aria-hidden="true"
  >
    <Figure character={Character { ..Character(0, species), coat, tone, outfit }} band={:head}/>
  </svg>
}

// The page's own words, with a capital at the start and the rest as they are.
fn as_label(words: Str) -> Text { words[..1].upper_ascii() + words[1..] }
