// A character on the workbench, with the cuts marked, and a ghost of how it was before it was
// fitted.
import ../book/character { Character }
import ../book/fitting_notes
import ../rules/layout { Band, Cut, Point, page_height, page_width }
import ../rules/seams { bend_reach }
import ../rules/shape { Shape }
import ../studio/fitting
import ./picture { Drawing, closed, open }

pub view Bench(character: Character) {
  var shows_fitting = true
  live left = -page_width / 2

  <div class="bench">
    <svg
      viewBox="{@left} 0 {page_width} {page_height}"
      role="img"
      aria-label={character.name.spelled()}
    >
      <rect x={@left} width={page_width} height={page_height} fill={character.coat.tint}/>
      for band in Band.all key band {
        <FittedPart character={character} band={band} shows_fitting={@shows_fitting}/>
      }
      for cut in Cut.all key cut {
        <line class="cut" x1={@left} x2={-@left} y1={cut.y} y2={cut.y}/>
        if @shows_fitting { <Joins cut={cut}/> }
      }
    </svg>
    <label><input type="checkbox" checked={edit @shows_fitting}/>"Show how it was fitted"</label>
  </div>
}

view FittedPart(character: Character, band: Band, shows_fitting: Bool) {
  live part = fitting.fitted(character, band)

  if shows_fitting {
    for i, piece in @part.pieces key i {
      if piece.was_changed() { <Untucked shapes={piece.wish.untucked()}/> }
    }
  }
  <Drawing part={@part} coat={character.coat} tone={character.skin()}/>
  if shows_fitting { <Unbent side={@part.unbent}/> }
}

view Untucked(shapes: [Shape]) {
  <g class="untucked">
    for i, shape in shapes key i {
      if shape.style != :line { <path d={closed(shape.points)}/> }
    }
  </g>
}

view Unbent(side: [Point]) {
  for cut in Cut.all key cut {
    near = side.filter(point => (point.y - cut.y).abs() < bend_reach)
    if not near.is_empty() {
      <path class="unbent" d={open(near) + open(near.map(point => point.mirrored()))}/>
    }
  }
}

view Joins(cut: Cut) {
  live join = fitting.widths.join(cut)

  <circle class="join" cx={-@join.x} cy={@join.y} r="85"/>
  <circle class="join" cx={@join.x} cy={@join.y} r="85"/>
  <text class="measure" x={120 - page_width / 2} y={cut.y - 100}>
    "{fitting.widths.at(cut)} mm"
  </text>
}

pub view FittingNotes(character: Character) {
  live own = fitting.own_widths(character)
  live pieces = Band.all.flat_map(band => fitting.fitted(character, band).pieces)

  <section class="fitting">
    <h3>"To fit the others"</h3>
    <ul>
      for cut in Cut.all key cut {
        <li>{fitting_notes.about_cut(cut, @own, fitting.widths)}</li>
      }
      for note in fitting_notes.about_pieces(@pieces) { <li>{note}</li> }
    </ul>
  </section>
}
