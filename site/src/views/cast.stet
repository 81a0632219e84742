// The row of characters in the book, and the gallery that new ones come from.
import icons { Icon }
import extra/sortable { Sortable }
import widgets/dialog
import ../art/species { Species }
import ../book/book { max_characters }
import ../book/character { Character }
import ../rules/layout { Band, page_height }
import ../studio/edits
import ../studio/shelf
import ../studio/workbench
import ./strips { Figure }

pub view Cast() {
  var is_adding = false

  <div class="cast">
    <Sortable
      items={shelf.book.characters}
      id={character => character.id}
      name={character => character.name.spelled()}
      label="The characters, in the book’s order"
      flow={:across}
      on.move={edits.move(value.id, value.to.index)}
    >
      view row(character) {
        <button
          class="plain tile"
          aria-pressed={character.id == workbench.chosen.id}
          on.click={workbench.choose(character.id)}
        >
          <Portrait character={character}/>
          <span>{character.name.spelled()}</span>
        </button>
      }
    </Sortable>
    <button class="plain add" disabled={shelf.book.is_full()} on.click={@is_adding = true}>
      if shelf.book.is_full() {
        "The book is full at {max_characters}"
      } else {
        <Icon name={icons.plus}/>
        "Add a character"
      }
    </button>
  </div>
  if @is_adding { <Gallery on.close={@is_adding = false}/> }
}

view Gallery(on.close) {
  <dialog.Dialog class="gallery" aria-label="Who’s next?" on.close={on.close()}>
    <header>
      <h2>"Who’s next?"</h2>
      <button class="ghost icon" aria-label="Close" on.click={on.close()}>
        <Icon name={icons.x}/>
      </button>
    </header>
    <div class="kinds">
      for species in Species.all key species {
        <button
          class="plain tile"
          aria-label="Add the {species.name}"
          on.click={
            edits.add(species)
            on.close()
          }
        >
          <Portrait character={Character(0, species)}/>
          <span>{species.label}</span>
          if shelf.book.characters.any(it => it.species == species) {
            <small>"in the book"</small>
          }
        </button>
      }
    </div>
  </dialog.Dialog>
}

view Portrait(character: Character) {
  <svg
    viewBox="-3400 0 6800 {page_height}"
    style.background-color={character.coat.tint}
    aria-hidden="true"
  >
    for band in Band.all key band { <Figure character={character} band={band}/> }
  </svg>
}
