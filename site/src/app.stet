// The Ladder of Sizes: one scene, from a proton to the cosmic web, with a class's own things in it.
import widgets/shortcuts
import widgets/toasts
import widgets/tooltips
import ./art/figures { FigureLibrary }
import ./state/commands
import ./views/caption { Caption }
import ./views/entry_form { EntryForm }
import ./views/ruler { Ruler }
import ./views/sidebar { Sidebar }
import ./views/stage { Stage }
import ./views/top_bar { TopBar }

view Page() {
  var listener = shortcuts.Listener()

  <div
    class="app dark"
    on.keydown={
      if @listener.press(event, commands.available) is some(order) { commands.run(order) }
    }
  >
    <FigureLibrary/>
    <TopBar/>
    <main>
      <div class="theater"><Stage/></div>
      <Caption/>
      <Ruler/>
    </main>
    <Sidebar/>
    <EntryForm/>
    <toasts.ToastList/>
    <tooltips.Tooltips/>
  </div>
}
