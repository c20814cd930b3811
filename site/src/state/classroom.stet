// The class's entries, which are saved in the browser, and the ladder that they make.
import storage
import widgets/toasts
import ../rules/examples { bare_ladder, entry }
import ../rules/roster { Roster }
import ../rules/wording { mid_sentence }

live saved = storage.slot("roster", first_roster())

pub live ladder = @saved.value.nest(bare_ladder(), false)

// A first visit has three entries already, to show what the page is for.
fn first_roster() -> Roster {
  var roster = Roster()
  roster.add(entry("A poodle", "75", :centimeter, :dog, :white))
  roster.add(entry("Our school", "90", :meter, :school, :red))
  roster.add(entry("A grain of sand", "0.5", :millimeter, :grain, :tan))
  roster
}

pub action remove(number: Int) {
  overlap if running

  removed = @saved.change(roster => roster.remove(number)) else return
  if await toasts.show_with_button("Removed {mid_sentence(removed.name)}.", "Undo") {
    @saved.change(roster => roster.put(number, removed))
  }
}
