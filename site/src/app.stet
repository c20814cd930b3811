// The Ladder of Sizes: one scene, from a proton to the cosmic web, with a class's own things in it.
import widgets/dialog
import widgets/shortcuts
import widgets/tooltips
import ./art/figures { FigureLibrary }
import ./state/card
import ./state/commands
import ./views/caption { Caption }
import ./views/carrying { CarriedTag }
import ./views/comparison { Comparison }
import ./views/entry_form { EntryForm }
import ./views/messages { Messages }
import ./views/paste_box { PasteBox }
import ./views/ruler { Ruler }
import ./views/sharing { Invitation }
import ./views/sidebar { Sidebar }
import ./views/stage { Stage }
import ./views/top_bar { TopBar }
import ./views/tour_card { TourCard }

view Page() {
  var listener = shortcuts.Listener()

  <div
    class="app dark"
    on.keydown={
      if @listener.press(event, commands.available) is some(order) { commands.run(order) }
    }
  >
    <FigureLibrary/>
    <TopBar/>
    <main>
      <div class="theater"><Stage/></div>
      match card.shown {
        :side_by_side(pair) => <Comparison part={pair.part} whole={pair.whole}/>
        :tour_stop(stop) => <TourCard stop={stop}/>
        :in_view(thing, next) => <Caption thing={thing} next={next}/>
      }
      <Ruler/>
    </main>
    <Sidebar/>
    <CarriedTag/>
    <EntryForm/>
    <PasteBox/>
    <Invitation/>
    <dialog.ConfirmDialog/>
    <Messages/>
    <tooltips.Tooltips/>
  </div>
}
