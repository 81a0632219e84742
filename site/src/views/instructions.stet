// How to turn the sheets into a book. `seen` in rules/folding.stet follows the same steps.
import ../rules/folding { Printer }

pub view Instructions(printer: Printer, sheet_count: Int) {
  <ol class="steps screen-only">
    <Step title="Print" words={how_to_print(printer, sheet_count)}><PrintDiagram/></Step>
    <Step title="Fold" words={how_to_fold(printer)}>
      if printer == :one_sided { <FoldBehindDiagram/> } else { <FoldOverDiagram/> }
    </Step>
    <Step title="Staple" words={how_to_staple(printer)}><StapleDiagram/></Step>
    <Step title="Cut" words={how_to_cut}><CutDiagram/></Step>
  </ol>
}

fn how_to_print(printer: Printer, sheet_count: Int) -> Text {
  sides = match printer {
    :one_sided => "on one side only"
    :short_edge => "on both sides, with “flip on short edge”"
    :long_edge => "on both sides, with “flip on long edge”"
  }

  "Print {sheet_count} sheets of A4 or Letter, in landscape, {sides}."
}

fn how_to_fold(printer: Printer) -> Text {
  if printer == :one_sided {
    "Fold each sheet in half by itself, with its right half behind its left, so the printing is outside."
  } else {
    "Pile the sheets in order and upright, with their backs facing up and sheet 1 at the bottom."
      + " Fold the pile’s left half over its right."
  }
}

fn how_to_staple(printer: Printer) -> Text {
  if printer == :one_sided {
    "Stack them in order, with sheet 1 on top, numbers up and folds on the right."
      + " Staple on the cover’s three marks."
  } else {
    "Keep the book closed, and staple through it on the cover’s three marks."
  }
}

const how_to_cut = "Bend both covers out of the way."
  + " Cut the other pages along the dashed lines, and stop at the bars."

view Step(title: Str, words: Str, children: view()) {
  <li>
    <svg viewBox="0 0 120 70" aria-hidden="true">children()</svg>
    <h3>{title}</h3>
    <p>{words}</p>
  </li>
}

view PrintDiagram() {
  <path class="paper" d="M32 6h70v48H32z"/>
  <path class="paper" d="M26 11h70v48H26z"/>
  <path class="paper" d="M20 16h70v48H20z"/>
  <path class="tinted" d="M25 21h28v38H25zM57 21h28v38H57z"/>
}

view FoldBehindDiagram() {
  <path class="paper back" d="M72 14l26-8v46l-26 12z"/>
  <path class="paper" d="M34 14h38v50H34z"/>
  <path class="tinted" d="M39 19h28v40H39z"/>
  <path class="action" d="M102 30c16-6 8-26-12-27H78m5-2-5 2 5 4"/>
}

view FoldOverDiagram() {
  <path class="paper back" d="M60 19h41v48H60z"/>
  <path class="paper back" d="M60 67 22 57V11l38 8z"/>
  <path class="paper" d="M60 16h38v48H60z"/>
  <path class="paper" d="M60 64 27 52V6l33 10z"/>
  <path class="action" d="M42 30c10-14 28-12 38 6m-7-2 7 2 1-7"/>
}

view StapleDiagram() {
  <path class="paper back" d="M42 9h44v58H42z"/>
  <path class="paper" d="M38 5h44v58H38z"/>
  <path class="tinted" d="M50 12h26v44H50z"/>
  <path class="action" d="M43 11v8m0 11v8m0 11v8"/>
}

view CutDiagram() {
  <path class="paper back" d="M44 6 18 12v56l26-4z"/>
  <path class="paper" d="M44 6h44v58H44z"/>
  <path class="action" d="M51 23v8m0 10v8"/>
  <path class="action dashed" d="M88 27H51M88 45H51"/>
  <path class="action" d="m91 23 14 7a3 3 0 1 0 0-.1M91 31l14-7a3 3 0 1 1 0 .1"/>
}
