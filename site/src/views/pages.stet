// Whole pages of the printed book.
import ../book/mixture { Mixture, on_cover }
import ../rules/folding { Page }
import ../rules/layout { Band, Cut, page_height, page_width }
import ../studio/fitting
import ../studio/shelf
import ./strips { Lettering, PictureStrip, WordsStrip, picture_center, words_center }

const to_find = [
  Mixture { head: 1, middle: 0, legs: 2 },
  Mixture { head: 2, middle: 3, legs: 1 },
  Mixture { head: -1, middle: -2, legs: 3 },
]

pub view BookPage(page: Page) {
  match page {
    :front_cover => <FrontCover/>
    :words(who) => if shelf.book.characters.get(who) is some(character) {
      for band in Band.all key band { <WordsStrip character={character} band={band}/> }
    }
    :picture(who) => if shelf.book.characters.get(who) is some(character) {
      for band in Band.all key band { <PictureStrip character={character} band={band}/> }
    }
    :blank_words => <BlankWords/>
    :blank_picture => <BlankPicture/>
    :back_cover => <BackCover/>
  }
}

view FrontCover() {
  live scale = 0.64

  <rect class="tint cover" width={page_width} height={page_height}/>
  <Lettering class="title" text={shelf.book.title} x={picture_center} y={1250} size={760}/>
  <g
    class="cover-picture"
    transform="translate({F64(picture_center) * (1.0 - @scale)} 2450) scale({@scale})"
  >
    for band in Band.all key band {
      <PictureStrip character={on_cover(shelf.book).character(band, shelf.book)} band={band}/>
    }
    <rect class="frame" width={page_width} height={page_height}/>
  </g>
  <Lettering
    class="story dedication"
    text={shelf.book.dedication}
    x={picture_center}
    y={9350}
    size={300}
  />
}

view BackCover() {
  live total = mixture.count(shelf.book).with_commas()

  <rect class="tint cover" width={page_width} height={page_height}/>
  <Lettering
    class="story"
    text="There are {@total} creatures hiding in this book."
    x={words_center}
    y={2600}
    size={420}
  />
  <Lettering class="story" text="Can you find these?" x={words_center} y={4200} size={420}/>
  for i, wanted in to_find key i {
    <Lettering
      class="title wanted"
      text={wanted.name(shelf.book).spelled()}
      x={words_center}
      y={5300 + 1000 * i}
      size={620}
    />
  }
}

table prompt(band: Band) -> Str {
  :head   => "Start a name. Who is it?"
  :middle => "Carry on. What do they do?"
  :legs   => "Finish it. And then what?"
}

view BlankWords() {
  for band in Band.all key band {
    center = (band.top + band.bottom) / 2
    <Lettering class="story" text={prompt(band)} x={words_center} y={center - 1000} size={260}/>
    <path
      class="rule"
      d="M{words_center - 1400},{center + 100} h2800 M{words_center - 2500},{center + 1000} h5000"
    />
  }
}

// A drawing that goes through the four dots will fit all the others.
view BlankPicture() {
  <Lettering
    class="story"
    text="Draw your own, through the four dots."
    x={picture_center}
    y={500}
    size={260}
  />
  for cut in Cut.all key cut {
    join = fitting.widths.join(cut)
    <path class="rule" d="M600,{cut.y} H{page_width}"/>
    for x in [picture_center - join.x, picture_center + join.x] {
      <circle class="join" cx={x} cy={cut.y} r="60"/>
    }
  }
}
