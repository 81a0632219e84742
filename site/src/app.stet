import widgets/tabs
import widgets/toasts
import ./views/flip { FlipThrough }
import ./views/workshop { Workshop }

table Room | label: Str {
  flip     | "Flip through"
  workshop | "Make characters"
}

var room = Room.flip

view Page() {
  <div class="app">
    <header class="masthead">
      <h1>"The Mixed-Up Creature Book"</h1>
      <tabs.Tabs
        id="rooms"
        aria-label="What to do"
        items={Room.all}
        selected={@room}
        on.select={@room = value}
      >
        view label(tab) { {tab.label} }
      </tabs.Tabs>
    </header>
    <main>
      <tabs.Panel id="rooms">
        match @room {
          :flip => <FlipThrough/>
          :workshop => <Workshop/>
        }
      </tabs.Panel>
    </main>
    <toasts.ToastList/>
  </div>
}
