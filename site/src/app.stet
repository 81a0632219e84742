import icons { Icon }
import widgets/tabs
import widgets/toasts
import ./studio
import ./views/flip { FlipThrough }
import ./views/workshop { Workshop }

table Room | label: Str {
  flip     | "Flip through"
  workshop | "Make characters"
}

var room = Room.flip

view Page() {
  <div class="app">
    <header class="masthead">
      <h1>"The Mixed-Up Creature Book"</h1>
      if @room != :flip { <UndoButtons/> }
      <tabs.Tabs
        id="rooms"
        aria-label="What to do"
        items={Room.all}
        selected={@room}
        on.select={@room = value}
      >
        view label(tab) { {tab.label} }
      </tabs.Tabs>
    </header>
    <main>
      <tabs.Panel id="rooms">
        match @room {
          :flip => <FlipThrough/>
          :workshop => <Workshop/>
        }
      </tabs.Panel>
    </main>
    <toasts.ToastList/>
  </div>
}

view UndoButtons() {
  <div class="undo">
    <button class="ghost" disabled={not studio.can_undo} on.click={studio.undo_step()}>
      <Icon name={icons.undo_2}/>"Undo"
    </button>
    <button class="ghost" disabled={not studio.can_redo} on.click={studio.redo_step()}>
      <Icon name={icons.redo_2}/>"Redo"
    </button>
  </div>
}
