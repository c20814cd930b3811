// The class's entries, which are saved in the browser, and the ladder that they make.
import storage
import widgets/toasts
import ../rules/examples { bare_ladder, entry }
import ../rules/ladder { Ladder }
import ../rules/roster { Original, Roster }
import ../rules/thing { Entry, Id }
import ../rules/wording { mid_sentence }

live saved = storage.slot("roster", first_roster())

live saved_sparseness = storage.slot("sparse", false)
live built_in = bare_ladder()

// Whether the examples are kept only where a stretch would be empty without them.
pub live is_sparse = @saved_sparseness.value
pub live entries = @saved.value.things().map(thing => thing.entry)
pub live is_unreadable = @saved.is_unreadable
pub live ladder = ladder_for(@saved.value)

fn ladder_for(additions: Roster) -> Ladder { additions.nest(@built_in, @is_sparse) }

pub fn set_sparse(is_on: Bool) { @saved_sparseness.set(is_on) }

// A first visit has three entries already, to show what the page is for.
fn first_roster() -> Roster {
  var roster = Roster()
  roster.add(entry("A poodle", "75", :centimeter, :dog, :white))
  roster.add(entry("Our school", "90", :meter, :school, :red))
  roster.add(entry("A grain of sand", "0.5", :millimeter, :grain, :tan))
  roster
}

// Saves the entry under its original's number, or else under a new one, and returns that.
pub fn save(original: Original?, typed: Entry) -> Int {
  @saved.change(roster => roster.save(original, typed))
}

// The ladder as it would be after that save, and the entry's id there.
pub fn try_out(original: Original?, typed: Entry) -> (Ladder, Id) {
  var trial = copy @saved.value
  id = Id.addition(trial.save(original, typed))
  (ladder_for(trial), id)
}

pub action remove(numbers: List<Int>) {
  overlap if running

  removed =
    @saved.change(roster => numbers.filter_map(number => (number, try roster.remove(number))))
  (_, first) = removed.first() else return
  what = if removed.size == 1 { mid_sentence(first.name) } else { "{removed.size} things" }
  if await toasts.show_with_button("Removed {what}.", "Undo") {
    @saved.change(roster => {
      for (number, old_entry) in removed { roster.restore(number, old_entry) }
    })
  }
}

pub fn receive(shared: List<Entry>, replaces: Bool) {
  @saved.change(roster => roster.receive(shared))
  if replaces { remove(@saved.value.surplus(shared)) }
}
