// The field for a character's name, and the three syllables that it's cut into.
import icons { Icon }
import ../book/character { Character }
import ../rules/layout { Band }
import ../rules/names { Name, NameProblem }
import ../studio/edits
import ../studio/history
import ../studio/shelf
import ../studio/workbench
import ./field { TextField }

// What the field holds: a name that can be used, or the reason that it can't.
type Reading = usable(Name) | refused(NameProblem)

// What's been typed so far. `before` is the name from before the typing began. It lends its ending
// to a short name, and stands for as long as what's typed is refused.
data Draft { typed: Text, before: Name }

fn reading_of(draft: Draft, character: Character) -> Reading {
  as_it_was = Character { ..character, name: draft.before }
  :usable(shelf.book.name_for(as_it_was, draft.typed) catch problem { return :refused(problem) })
}

// The name is saved as it's typed, since a reload or a print takes the field away with no warning.
pub view NameField(character: Character) {
  var draft: Draft? = none
  live name = character.name
  live reading: Reading = if @draft is some(draft) {
    reading_of(draft, character)
  } else {
    :usable(@name)
  }

  live before = @draft?.before else @name
  live outcome = if @reading is :usable(usable) { usable } else { @before }

  // Undo, Invent, copies and other tabs change the name too, or free one that was refused.
  task follow_name {
    restart on @name, @outcome

    if @name != @outcome { @draft = none }
  }

  fn retype(typed: Str) {
    @draft = Draft { typed, before: @before }
    edits.rename(character.id, @outcome)
  }

  fn finish() {
    history.end_gesture()
    if @reading is :usable(_) { @draft = none }
  }

  fn cancel() {
    if @draft.take() is some(draft) { edits.rename(character.id, draft.before) }
    history.end_gesture()
  }

  <div class="naming">
    <label for="name">"Name"</label>
    <TextField
      id="name"
      autocomplete="off"
      spellcheck="false"
      aria-describedby="name-hint name-reading"
      aria-invalid={@reading is :refused(_)}
      text={@draft?.typed else @name.hyphenated()}
      owner={workbench.occupant}
      on.type={retype(value)}
      on.blur={finish()}
      on.keydown.enter={finish()}
      on.keydown.escape={cancel()}
    />
    <button on.click={edits.invent_name(character.id)}>
      <Icon name={icons.sparkles}/>"Invent"
    </button>
    <small id="name-hint" class="muted">"Hyphens say where the name is cut."</small>
    <p id="name-reading" role="status">
      match @reading {
        :usable(usable) => for band in Band.all key band { <span>{usable.syllable(band)}</span> }
        :refused(problem) => <small class="danger">
          "{problem.advice} It’s still {@name.spelled()}."
        </small>
      }
    </p>
  </div>
}
