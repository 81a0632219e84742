// The field for a character's name, and the three syllables that it's cut into.
import icons { Icon }
import ../book/character { Character }
import ../rules/layout { Band }
import ../rules/names { Name, NameProblem }
import ../studio

// What the field holds: a name that can be used, or the reason that it can't.
type Reading = usable(Name) | refused(NameProblem)

fn reading_of(typed: Str, character: Character) -> Reading {
  :usable(studio.book.name_for(character, typed) catch problem { return :refused(problem) })
}

pub view NameField(character: Character) {
  // What's been typed waits here until Enter, or until the field is left.
  var draft: Text? = none
  live name = character.name
  live reading: Reading = if @draft is some(draft) {
    reading_of(draft, character)
  } else {
    :usable(@name)
  }

  task follow_name {
    restart on @name

    @draft = none
  }

  fn finish() {
    :usable(typed_name) = @reading else return
    studio.rename(character.id, typed_name)
    @draft = none
  }

  <div class="naming">
    <label for="name">"Name"</label>
    <input
      id="name"
      autocomplete="off"
      spellcheck="false"
      aria-describedby="name-reading"
      aria-invalid={@reading is :refused(_)}
      value={@draft else @name.spelled()}
      on.input={@draft = value}
      on.blur={finish()}
      on.keydown.enter={finish()}
      on.keydown.escape={@draft = none}
    />
    <button on.click={studio.rename(character.id, studio.book.invent_name(studio.new_seed()))}>
      <Icon name={icons.sparkles}/>"Invent"
    </button>
    <p id="name-reading" role="status">
      match @reading {
        :usable(usable) => for band in Band.all key band { <span>{usable.syllable(band)}</span> }
        :refused(problem) => <small class="danger">
          "{problem.advice} It’s still {@name.spelled()}."
        </small>
      }
    </p>
  </div>
}
