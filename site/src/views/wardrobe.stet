// Choosing what a character wears and holds, from small named pictures.
import icons { Icon }
import widgets/menus
import ../art/hats { Hat }
import ../art/outfit { Hand }
import ../art/props { Prop }
import ../book/character { Character }
import ../rules/shape { Shape }
import ../studio
import ./picture { Thumbnail }

pub view Wardrobe(character: Character) {
  live own = character.species.own_things()

  <section class="wardrobe" aria-label="Dress up">
    <header>
      <h3>"Dress up"</h3>
      <button
        class="small"
        disabled={character.things() == @own}
        on.click={studio.adjust(character.id, it => it.dress(it.species.own_things()))}
      >
        "Own things"
      </button>
    </header>
    <Picker
      title="Hat"
      names={Hat.all.map(it => it.noun)}
      chosen={Int(character.things().hat)}
      on.pick={studio.adjust(character.id, it => it.wear(Hat.all[value]))}
    >
      view picture(i) {
        <Thing shapes={Hat.all[i].shapes()} character={character}/>
      }
    </Picker>
    <div class="hands">
      for hand in Hand.all key hand {
        <Picker
          title={capitalized("{hand.name} hand")}
          names={Prop.all.map(it => it.noun)}
          chosen={Int(character.things().held(hand))}
          on.pick={studio.adjust(character.id, it => it.hold(hand, Prop.all[value]))}
        >
          view picture(i) {
            <Thing shapes={Prop.all[i].shapes()} character={character}/>
          }
        </Picker>
      }
    </div>
  </section>
}

view Picker(title: Str, names: [Str], chosen: Int, picture: view(Int), on.pick: Int) {
  live rows = names.size.ceil_div(4)

  <menus.Select class="picker" aria-label={title} popup_class="choices">
    view label() {
      picture(chosen)
      <span><small>{title}</small><b>{capitalized(names[chosen])}</b></span>
    }
    // The choices run down their columns, as the list's own arrow keys do.
    for i, name in names key i {
      <menus.Option
        class="choice"
        id="choice-{i}"
        style.grid-row={i % @rows + 1}
        selected={i == chosen}
        on.click={on.pick(i)}
        on.keydown.left={if i >= @rows { Window.focus("choice-{i - @rows}") }}
        on.keydown.right={if i + @rows < names.size { Window.focus("choice-{i + @rows}") }}
      >
        picture(i)
        <span>{capitalized(name)}</span>
      </menus.Option>
    }
  </menus.Select>
}

view Thing(shapes: [Shape], character: Character) {
  <span class="thing" style.background-color={character.coat.tint}>
    if shapes.is_empty() {
      <Icon name={icons.ban}/>
    } else {
      <Thumbnail shapes={shapes} coat={character.coat}/>
    }
  </span>
}

fn capitalized(words: Str) -> Text { words[..1].upper_ascii() + words[1..] }
