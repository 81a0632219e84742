// A text field in which the keyboard's undo and redo are safe.
import browser
import ../studio/workbench { Occupant }

// The browser remembers a field's edits, and replays them on whatever text it finds there. It only
// forgets them with the element. So the field gets a new element whenever the page changes its text
// or its `owner`, which is the character that the text belongs to, if there is one.
pub view TextField(
  id: HtmlName,
  text: Str,
  owner: Occupant? = none,
  max_length: Int? = none,
  on.type: Text,
  ...input,
) {
  var edition = 0

  // What the element holds, and for whom.
  var held: (Text, Occupant?) = (text, owner)

  task forget_edits {
    run while @held != (text, owner)

    if document.active_element?.id == id { Window.focus(id) }
    @held = (text, owner)
    @edition += 1
  }

  fn pass_on(typed: Str) {
    // An input method can run past the limit, until its word is finished.
    if max_length is some(limit) and typed.char_count() > limit { return }
    @held = (typed, owner)
    on.type(typed)
  }

  <input key={@edition} id={id} maxlength={max_length} value={text} on.input={pass_on(value)} .../>
}
