// The strips that the book's pages are made of. The screen and the printer both draw these.
import ../art/colors { Coat }
import ../art/lettering
import ../book/character { Character }
import ../rules/layout { Band, page_height, page_width }
import ../studio/fitting
import ./picture { Drawing }

// What's on a page sits a little away from the spine, where the staples go.
pub const picture_center = 3600
pub const words_center = 3200
pub const words_width = 5400

pub view Figure(character: Character, band: Band) {
  live part = fitting.fitted(character, band)

  <Drawing part={@part} coat={character.coat} tone={character.skin()}/>
}

// A right-hand page's strip.
pub view PictureStrip(character: Character, band: Band) {
  <g class="picture-strip" data-species={character.species.name}>
    <Backdrop coat={character.coat} band={band}/>
    <g transform="translate({picture_center} 0)">
      if band == :legs {
        <ellipse
          class="tint"
          cy={page_height - 330}
          rx="2100"
          ry="130"
          fill={character.coat.light}
        />
      }
      <Figure character={character} band={band}/>
    </g>
  </g>
}

// A left-hand page's strip.
pub view WordsStrip(character: Character, band: Band) {
  live syllable = character.name.syllable(band) + if band == :legs { "" } else { "-" }
  live center = (band.top + band.bottom) / 2

  <g class="words-strip">
    <Backdrop coat={character.coat} band={band}/>
    <Lettering
      class="syllable"
      text={@syllable}
      x={words_center}
      y={@center - 520}
      size={1250}
      fill={character.coat.dark}
    />
    <Lettering
      class="story"
      text={character.story.line(band)}
      x={words_center}
      y={@center + 760}
      size={400}
    />
  </g>
}

view Backdrop(coat: Coat, band: Band) {
  <rect class="tint" y={band.top} width={page_width} height={band.height()} fill={coat.tint}/>
}

// Text that's centered on a point, and made to fit across a page.
pub view Lettering(text: Str, x: Int, y: Int, size: Int, ...g) {
  live block = lettering.set(text, words_width, size)
  live spacing = @block.font_size * 6 / 5
  live first = y + @block.font_size / 3 - @spacing * (@block.lines.size - 1) / 2

  <g text-anchor="middle" font-size={@block.font_size} ...>
    for i, line in @block.lines key i { <text x={x} y={@first + i * @spacing}>{line}</text> }
  </g>
}
