// Where characters are chosen and exaggerated.
import icons { Icon }
import ../art/colors { Coat }
import ../art/dials { Dial, Dials }
import ../book/character { Character }
import ../book/story { max_line_length }
import ../rules/layout { Band }
import ../studio
import ./bench { Bench, FittingNotes }
import ./cast { Cast }
import ./field { TextField }
import ./naming { NameField }
import ./wardrobe { Wardrobe }

pub view Workshop() {
  live character = studio.chosen

  <Cast/>
  <div class="workshop">
    <div class="picture"><Bench character={@character}/></div>
    <div class="parts">
      for band in Band.all key band { <PartControls character={@character} band={band}/> }
    </div>
    <div class="identity">
      <NameField character={@character} key={@character.id}/>
      <Wardrobe character={@character} key={@character.id}/>
      <Coats character={@character}/>
      <Actions character={@character}/>
      <FittingNotes character={@character}/>
    </div>
  </div>
}

view PartControls(character: Character, band: Band) {
  <section class="part" aria-label="The {band.name}">
    for dial in Dial.all.filter(it => it.band == band) key dial {
      <DialControl character={character} dial={dial}/>
    }
    <label class="words">
      "Words"
      <TextField
        id="words-{band.name}"
        aria-label="Words for the {band.name}"
        max_length={max_line_length}
        text={character.story.line(band)}
        owner={studio.sitting}
        on.type={studio.retell(character.id, band, value)}
        on.change={studio.end_gesture()}
      />
    </label>
  </section>
}

view DialControl(character: Character, dial: Dial) {
  <label class="dial">
    {dial.label}
    <input
      type="range"
      aria-label={dial.label}
      min="-10"
      max="10"
      value={character.dials.at(dial)}
      on.input={studio.turn_dial(character.id, dial, value)}
      on.change={studio.end_gesture()}
    />
    <small><span>{dial.low}</span><span>{dial.high}</span></small>
  </label>
}

view Coats(character: Character) {
  <div class="coats" role="group" aria-label="Color">
    <h3>"Color"</h3>
    for coat in Coat.all key coat {
      <button
        class="plain"
        aria-label={coat.label}
        aria-pressed={coat == character.coat}
        style.background-color={coat.main}
        on.click={studio.adjust(character.id, it => it.coat = coat)}
      ></button>
    }
  </div>
}

view Actions(character: Character) {
  fn surprise() {
    seed = studio.new_seed()
    studio.adjust(character.id, it => it.surprise(seed))
  }

  <div class="row">
    <button class="primary" on.click={surprise()}><Icon name={icons.dices}/>"Surprise me"</button>
    <button
      disabled={character.dials == Dials {}}
      on.click={studio.adjust(character.id, it => it.dials = Dials {})}
    >
      "Reset dials"
    </button>
    <button
      class="ghost"
      disabled={not studio.book.can_remove()}
      on.click={studio.remove(character.id)}
    >
      <Icon name={icons.trash_2}/>"Take out of the book"
    </button>
    if not studio.book.can_remove() {
      <small class="muted">"It takes two characters to mix."</small>
    }
  </div>
}
