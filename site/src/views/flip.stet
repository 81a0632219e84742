// The book on the table, with strips that turn.
import icons { Icon }
import ../book/character { Character }
import ../book/mixture { Mixture }
import ../rules/layout { Band, page_width }
import ../studio/chance
import ../studio/edits
import ../studio/shelf
import ./strips { Figure, PictureStrip, WordsStrip }

// flip.css takes the same time over a turn.
const turn_time = 600ms

// A strip that's in the air. Each has a new number, which starts its animation afresh.
data Turn { number: Int, from: Character, is_forward: Bool }

var open_at = Mixture { head: 2, middle: 0, legs: 1 }
var turning = Map<Band, Turn>()
var turns_made = 0

fn showing(band: Band) -> Character { @open_at.character(band, shelf.book) }

action turn(band: Band, pages: Int) {
  restart if running for band

  @turns_made += 1
  @turning[band] = Turn { number: @turns_made, from: showing(band), is_forward: pages > 0 }
  @open_at.turns(band) += pages
  await sleep(turn_time)
  _ = @turning.swap_remove(band)
}

fn turn_to(band: Band, position: Int) {
  pages = position - @open_at.position(band, shelf.book)
  if pages != 0 { turn(band, pages) }
}

fn shuffle() {
  next = @open_at.shuffled(shelf.book, chance.new_seed())
  for band in Band.all { turn_to(band, next.position(band, shelf.book)) }
}

fn unmix() {
  for band in Band.all { turn_to(band, @open_at.position(:head, shelf.book)) }
}

pub view FlipThrough() {
  <div class="flip-through">
    <div class="table-top">
      <div class="open-book">
        for band in Band.all key band { <Strip band={band}/> }
      </div>
      <p class="hint">"Press a strip to turn it. Every head fits every body."</p>
    </div>
    <div class="beside">
      <Caption/>
      <div class="row">
        <button class="primary" on.click={shuffle()}>
          <Icon name={icons.shuffle}/>"Mix them up"
        </button>
        <button disabled={@open_at.is_whole(shelf.book)} on.click={unmix()}>
          "Match the head"
        </button>
      </div>
      <CoverButton/>
      for band in Band.all key band { <PartRow band={band}/> }
    </div>
  </div>
}

view Caption() {
  live name = @open_at.name(shelf.book)

  <div class="caption" role="status">
    <p class="count">
      "Creature {@open_at.number(shelf.book).with_commas()} of {mixture.count(shelf.book).with_commas()}"
    </p>
    <h2>
      for band in Band.all key band {
        <span style.text-decoration-color={showing(band).coat.main}>{@name.syllable(band)}</span>
      }
    </h2>
    <p class="sentence">{@open_at.sentence(shelf.book)}</p>
  </div>
}

view CoverButton() {
  live is_on_cover = @open_at.is_on_cover(shelf.book)
  live is_whole = @open_at.is_whole(shelf.book)

  <div class="cover-button">
    <button disabled={@is_on_cover or @is_whole} on.click={edits.put_on_cover(@open_at)}>
      if @is_on_cover {
        <Icon name={icons.check}/>
        "On the cover"
      } else {
        <Icon name={icons.book_image}/>
        "Put on the cover"
      }
    </button>
    if @is_whole {
      <small class="muted">"Only a mixture can go on the cover."</small>
    }
  </div>
}

// While a strip turns, its leaf has the earlier character's picture on its front, and the later
// one's words on its back. The earlier words and the later picture lie under it.
view Strip(band: Band) {
  live now = showing(band)
  live turn_now = @turning.get(band)
  live earlier = if @turn_now is some(it) and it.is_forward { it.from } else { @now }
  live later = if @turn_now is some(it) and not it.is_forward { it.from } else { @now }

  <div class="strip strip-{band.name}">
    <button class="plain left-page" aria-label="Previous {band.name}" on.click={turn(band, -1)}>
      <Paper band={band}><WordsStrip character={@earlier} band={band}/></Paper>
      <Icon name={icons.chevron_left}/>
    </button>
    <button class="plain right-page" aria-label="Next {band.name}" on.click={turn(band, 1)}>
      <Paper band={band}><PictureStrip character={@later} band={band}/></Paper>
      <Icon name={icons.chevron_right}/>
    </button>
    if @turn_now is some(it) {
      <div class="leaf" class.backward={not it.is_forward} key={it.number}>
        <Paper band={band}><PictureStrip character={@earlier} band={band}/></Paper>
        <Paper band={band}><WordsStrip character={@later} band={band}/></Paper>
      </div>
    }
  </div>
}

view Paper(band: Band, children: view()) {
  <svg class="paper" viewBox="0 {band.top} {page_width} {band.height()}" aria-hidden="true">
    children()
  </svg>
}

// Little pictures of everybody's part for one strip. Pressing one turns the strip to it.
view PartRow(band: Band) {
  <div class="part-row" role="group" aria-label={band.label}>
    <h3>{band.label}</h3>
    for position, character in shelf.book.characters {
      <button
        class="plain"
        aria-label="{character.name.spelled()}’s {band.name}"
        aria-pressed={position == @open_at.position(band, shelf.book)}
        style.background-color={character.coat.tint}
        on.click={turn_to(band, position)}
      >
        <svg viewBox="-2100 {band.top} 4200 {band.height()}" aria-hidden="true">
          <Figure character={character} band={band}/>
        </svg>
      </button>
    }
  </div>
}
