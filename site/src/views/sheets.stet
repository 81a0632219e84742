// The sheets as they go through the printer, with their marks for folding, stapling and cutting.
import ../rules/folding { Half, Printer, Side }
import ../rules/layout { Band, Cut, page_height, page_width }
import ../rules/shape { pen_width }
import ../rules/tuck { half_width }
import ./pages { BookPage }
import ./strips { picture_center }

// The cuts stop 12 mm short of the spine, which leaves room for the staples.
const spine_margin = 600

// The widest arm or prop is on the part of a strip that turns, and not in the margin or off the
// page.
claim spine_margin + pen_width < picture_center - half_width
claim picture_center + half_width + pen_width < page_width

pub view Sheets(sides: [Side], printer: Printer, is_in_outline: Bool) {
  <div class="sheets" class.outlines={is_in_outline}>
    for i, side in sides key i {
      label = label_of(side, printer)
      <figure class="sheet">
        <svg viewBox="0 0 {2 * page_width} {page_height}" role="img" aria-label={label}>
          <g transform="rotate({if side.is_upside_down { 180 } else { 0 }} {page_width} {page_height / 2})">
            <g class="left-half"><MarkedPage half={side.left} label={label}/></g>
            <g class="right-half" transform="translate({page_width} 0)">
              <MarkedPage half={side.right} label={label}/>
            </g>
            <path class="mark fold" d="M{page_width},0 v500 M{page_width},{page_height} v-500"/>
          </g>
        </svg>
        <figcaption>{label}</figcaption>
      </figure>
    }
  </div>
}

fn label_of(side: Side, printer: Printer) -> Text {
  if printer == :one_sided { return "Sheet {side.sheet}" }
  "Sheet {side.sheet}, {if side.is_back { "back" } else { "front" }}"
}

// The marks are all on right-hand pages. Printers never line up two sides exactly, and a second
// line to cut along would only disagree with the first.
view MarkedPage(half: Half, label: Str) {
  <BookPage page={half.page}/>
  if half.is_right_hand {
    <text class="sheet-label" transform="translate(380 {page_height - 300}) rotate(-90)">
      {label}
    </text>
    if half.is_cut { <CutMarks/> }
    if half.page == :front_cover { <StapleMarks/> }
  }
}

view CutMarks() {
  for cut in Cut.all key cut {
    <path class="mark cut" d="M{page_width},{cut.y} H{spine_margin}"/>
    <path class="mark bar" d="M{spine_margin},{cut.y - 130} v260"/>
  }
}

view StapleMarks() {
  for band in Band.all key band {
    <path class="mark staple" d="M{spine_margin / 2},{band.top + 1100} v600"/>
  }
}
