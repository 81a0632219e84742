import browser
import icons { Icon }
import widgets/dialog
import widgets/tabs
import widgets/toasts
import ./studio/edits
import ./studio/history
import ./views/copying { CopyButtons }
import ./views/flip { FlipThrough }
import ./views/printing { Printing }
import ./views/rescue { UnreadNotice }
import ./views/workshop { Workshop }

table Room | label: Str {
  flip     | "Flip through"
  workshop | "Make characters"
  printing | "Print and fold"
}

var room = Room.flip

// The browser's own Print command gets the sheets too, whichever room is open.
task show_sheets_for_printing {
  window.on_beforeprint(_ => @room = :printing)
  await until false
}

view Page() {
  <div class="app">
    <header class="masthead screen-only">
      <div class="heading">
        <h1>"The Mixed-Up Creature Book"</h1>
        <CopyButtons/>
      </div>
      if @room != :flip or history.is_offered_everywhere { <UndoButtons/> }
      <tabs.Tabs
        id="rooms"
        aria-label="What to do"
        items={Room.all}
        selected={@room}
        on.select={@room = value}
      >
        view label(tab) { {tab.label} }
      </tabs.Tabs>
    </header>
    <main>
      <UnreadNotice/>
      <tabs.Panel id="rooms">
        match @room {
          :flip => <FlipThrough/>
          :workshop => <Workshop/>
          :printing => <Printing/>
        }
      </tabs.Panel>
    </main>
    <dialog.ConfirmDialog/>
    <toasts.ToastList class="screen-only"/>
  </div>
}

view UndoButtons() {
  <div class="undo">
    <button class="ghost" disabled={not history.can_undo} on.click={edits.undo_step()}>
      <Icon name={icons.undo_2}/>"Undo"
    </button>
    <button class="ghost" disabled={not history.can_redo} on.click={edits.redo_step()}>
      <Icon name={icons.redo_2}/>"Redo"
    </button>
  </div>
}
