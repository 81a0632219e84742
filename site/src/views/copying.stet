// Saving a copy of the book as a file, and opening one.
import browser
import icons { Icon }
import uploads
import widgets/dialog
import widgets/toasts
import ../book/copies
import ../studio/edits
import ../studio/shelf

fn save_copy() {
  Files.download(File([copies.write(shelf.book)], copies.file_name(shelf.book)))
}

action open_copy(file: File) {
  restart if running

  book = copies.read(await Files.read_text(file) else "") else {
    toasts.show(
      "“{Files.name(file)}” isn’t a whole copy of a book, so it wasn’t opened.",
      kind: :error,
      duration: 15s,
    )
    return
  }

  title = if book.title.is_blank() { "this copy" } else { "“{book.title}”" }
  is_wanted = await dialog.confirm(
    "Replace your book with {title}?",
    detail: "It has {book.characters.size} characters."
      + " Undo can bring yours back straight afterwards, but not always later."
      + " To be sure of keeping yours, save a copy of it first.",
    accept: "Replace my book",
    decline: "Keep my book",
  )

  if is_wanted { edits.replace_book(book) }
}

// An open question would be printed in place of the sheets.
task drop_question_for_printing {
  window.on_beforeprint(_ => open_copy.stop())
  await until false
}

pub view CopyButtons() {
  <div class="row">
    <button on.click={save_copy()}><Icon name={icons.download}/>"Save a copy"</button>
    <uploads.FileButton
      accept=".json,application/json"
      multiple={false}
      on.files={for file in value { open_copy(file) }}
    >
      <Icon name={icons.folder_open}/>"Open a copy"
    </uploads.FileButton>
  </div>
}
