// Where characters are chosen and exaggerated.
import icons { Icon }
import ../art/colors { Coat }
import ../art/dials { Dial, Dials }
import ../book/character { Character }
import ../book/story { max_line_length }
import ../rules/layout { Band }
import ../studio/edits
import ../studio/history
import ../studio/shelf
import ../studio/workbench { Occupant }
import ./bench { Bench, FittingNotes }
import ./cast { Cast }
import ./field { TextField }
import ./naming { NameField }
import ./wardrobe { Wardrobe }

pub view Workshop() {
  live character = workbench.chosen

  <Cast/>
  <div class="workshop">
    <div class="picture"><Bench character={@character}/></div>
    <div class="parts">
      for band in Band.all key band { <PartControls character={@character} band={band}/> }
    </div>
    <div class="identity">
      <NameField character={@character} key={@character.id}/>
      <Wardrobe character={@character} key={@character.id}/>
      <Coats character={@character}/>
      <Actions character={@character}/>
      <FittingNotes character={@character}/>
    </div>
  </div>
}

view PartControls(character: Character, band: Band) {
  <section class="part" aria-label="The {band.name}">
    for dial in Dial.all.filter(it => it.band == band) key dial {
      <DialControl character={character} dial={dial}/>
    }
    <label class="words">
      "Words"
      <TextField
        id="words-{band.name}"
        aria-label="Words for the {band.name}"
        max_length={max_line_length}
        text={character.story.line(band)}
        owner={workbench.occupant}
        on.type={edits.retell(character.id, band, value)}
        on.change={history.end_gesture()}
      />
    </label>
  </section>
}

view DialControl(character: Character, dial: Dial) {
  <label class="dial">
    {dial.label}
    <input
      type="range"
      aria-label={dial.label}
      min="-10"
      max="10"
      value={character.dials.at(dial)}
      on.input={edits.turn_dial(character.id, dial, value)}
      on.change={history.end_gesture()}
    />
    <small><span>{dial.low}</span><span>{dial.high}</span></small>
  </label>
}

view Coats(character: Character) {
  <div class="coats" role="group" aria-label="Color">
    <h3>"Color"</h3>
    for coat in Coat.all key coat {
      <button
        class="plain"
        aria-label={coat.label}
        aria-pressed={coat == character.coat}
        style.background-color={coat.main}
        on.click={edits.recolor(character.id, coat)}
      ></button>
    }
  </div>
}

// A press of Take out of the book: when it came, and who was on the bench after it.
data Press { time_stamp: F64, occupant: Occupant }

// A double-click takes half a second at most, unless her computer is set to allow longer. Time is
// what counts, since a hand that shakes makes two single clicks of it. A key makes no clicks at
// all.
fn is_double_click(first: Press, second: PointerEvent) -> Bool {
  longest_gap = if second.click_count > 1 { 900.0 } else { 500.0 }
  second.click_count > 0 and second.time_stamp - first.time_stamp <= longest_gap
}

view Actions(character: Character) {
  var last_press: Press? = none

  // The next character comes onto the bench at once, where a second click would take it out too.
  fn take_out(click: PointerEvent) {
    is_repeat = @last_press is some(last)
      and last.occupant == workbench.occupant
      and is_double_click(last, click)
    if not is_repeat { edits.remove(character.id) }
    @last_press = Press { time_stamp: click.time_stamp, occupant: workbench.occupant }
  }

  <div class="row">
    <button class="primary" on.click={edits.surprise(character.id)}>
      <Icon name={icons.dices}/>"Surprise me"
    </button>
    <button disabled={character.dials == Dials {}} on.click={edits.reset_dials(character.id)}>
      "Reset dials"
    </button>
    <button class="ghost" disabled={not shelf.book.can_remove()} on.click={take_out(event)}>
      <Icon name={icons.trash_2}/>"Take out of the book"
    </button>
    if not shelf.book.can_remove() {
      <small class="muted">"It takes two characters to mix."</small>
    }
  </div>
}
