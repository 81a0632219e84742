// Where the title and dedication are written, and the book is printed.
import icons { Icon }
import json { Json }
import storage
import ../book/book { Inscription, max_inscription_length }
import ../book/mixture { on_cover }
import ../rules/folding { Printer }
import ../studio/edits
import ../studio/history
import ../studio/shelf
import ./field { TextField }
import ./instructions { Instructions }
import ./sheets { Sheets }

data PrinterSettings is Json { printer: Printer = :one_sided, is_in_outline: Bool = false }

// These are saved, since the folding may be done on another day, and depends on the printer.
live settings = storage.slot("printing", PrinterSettings {})
live printer = @settings.value.printer
live is_in_outline = @settings.value.is_in_outline

fn choose_printer(choice: Printer) { @settings.change(it => it.printer = choice) }
fn choose_outlines(is_chosen: Bool) { @settings.change(it => it.is_in_outline = is_chosen) }

table printer_label(choice: Printer) -> Str {
  :one_sided  => "One side only"
  :short_edge => "Both sides, flipped on the short edge"
  :long_edge  => "Both sides, flipped on the long edge"
}

pub view Printing() {
  live sides = folding.print_order(shelf.book.characters.size, @printer)
  live sheet_count = @sides.count(side => not side.is_back)

  <div class="printing">
    <div class="settings screen-only">
      <InscriptionField inscription={:title} id="title" label="Title"/>
      <InscriptionField
        inscription={:dedication}
        id="dedication"
        label="Dedication"
        placeholder="For Rosie, with love from Gran"
      />
      <CoverCreature/>
      <fieldset>
        <legend>"Your printer prints on"</legend>
        for choice in Printer.all key choice {
          <label>
            <input
              type="radio"
              name="printer"
              checked={@printer == choice}
              on.change={choose_printer(choice)}
            />
            {printer_label(choice)}
          </label>
        }
      </fieldset>
      <label>
        <input type="checkbox" checked={@is_in_outline} on.change={choose_outlines(checked)}/>
        "Outlines only, for coloring in"
      </label>
      <button class="primary" on.click={Window.print()}>
        <Icon name={icons.printer}/>"Print {@sheet_count} sheets"
      </button>
    </div>
    <div class="preview">
      <Instructions printer={@printer} sheet_count={@sheet_count}/>
      <p class="screen-only muted">
        "Names and pictures don’t match on the flat sheets. They find each other when the book is folded."
      </p>
      <Sheets sides={@sides} printer={@printer} is_in_outline={@is_in_outline}/>
    </div>
  </div>
}

view InscriptionField(
  inscription: Inscription,
  id: HtmlName,
  label: Str,
  placeholder: Str? = none,
) {
  <label>
    {label}
    <TextField
      id={id}
      max_length={max_inscription_length}
      placeholder={placeholder}
      text={shelf.book.text_of(inscription)}
      on.type={edits.inscribe(inscription, value)}
      on.change={history.end_gesture()}
    />
  </label>
}

view CoverCreature() {
  live name = on_cover(shelf.book).name(shelf.book)

  <div class="cover-creature">
    <p role="status">"On the cover " <b>{@name.spelled()}</b></p>
    <button disabled={shelf.book.cover is none} on.click={edits.forget_cover()}>
      "Usual cover"
    </button>
  </div>
}
