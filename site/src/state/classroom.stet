// The class's entries, which are saved in the browser, and the ladder that they make.
import storage
import widgets/toasts
import ../rules/examples { bare_ladder, entry }
import ../rules/ladder { Ladder }
import ../rules/paste { Outcome, Paste }
import ../rules/rescue { rescue }
import ../rules/roster { Snapshot, Roster }
import ../rules/thing { Entry, Id }
import ../rules/wording { mid_sentence }

live saved = storage.slot("roster", first_roster())

// `saved` refuses a damaged text, and so sets it aside at the next save. Until then it has the
// samples, or the last roster that it could read, so what's rescued from the text stands in.
live saved_text =
  storage.slot("roster", "", from_text: as_written, on.outside_change: { @is_taken_in = false })

live rescued = if @saved.is_unreadable { rescue(@saved_text.value) } else { none }

// Whether `saved` has been given the rescued roster. In a full storage, the text stays damaged.
var is_taken_in = false

live stand_in = if @is_taken_in { none } else { @rescued?.roster }
live current = @stand_in else @saved.value

live saved_sparseness = storage.slot("sparse", false)
pub live built_in = bare_ladder()

// Whether the examples are kept only where a stretch would be empty without them.
pub live is_sparse = @saved_sparseness.value
pub live entries = @current.things().map(thing => thing.entry)
pub live is_unreadable = @saved.is_unreadable and @rescued is none
pub live lost = @rescued?.lost else 0
pub live ladder = ladder_for(@current)

fn as_written(text: Str) -> Text? { text }

// Every save goes through here, so that none starts from the samples when there's more to keep.
fn change<R: Owned>(make_change: pure fn(edit Roster) -> R) -> R {
  @saved.read_again()
  @saved_text.read_again()
  if @stand_in is some(roster) {
    @is_taken_in = true
    @saved.set(roster)
  }

  @saved.change(make_change)
}

fn ladder_for(additions: Roster) -> Ladder { additions.nest(@built_in, @is_sparse) }

pub fn set_sparse(is_on: Bool) { @saved_sparseness.set(is_on) }

// A first visit has three entries already, to show what the page is for.
fn first_roster() -> Roster {
  var roster = Roster()
  roster.add(entry("A poodle", "75", :centimeter, :dog, :white))
  roster.add(entry("Our school", "90", :meter, :school, :red))
  roster.add(entry("A grain of sand", "0.5", :millimeter, :grain, :tan))
  roster
}

// Saves the entry under its original's number, or else under a new one, and returns that.
pub fn save(original: Snapshot?, typed: Entry) -> Int {
  change(roster => roster.save(original, typed))
}

// The ladder as it would be after that save, and the entry's id there.
pub fn try_out(original: Snapshot?, typed: Entry) -> (Ladder, Id) {
  var trial = copy @current
  id = Id.addition(trial.save(original, typed))
  (ladder_for(trial), id)
}

pub fn remove(number: Int) {
  entry = change(roster => roster.remove(number)) else return
  offer_undo([Snapshot { number, entry }])
}

action offer_undo(removed: List<Snapshot>) {
  overlap if running

  first = removed.first() else return
  what = if removed.size == 1 { mid_sentence(first.entry) } else { "{removed.size} things" }
  if await toasts.show_with_button("Removed {what}.", "Undo") {
    change(roster => {
      for gone in removed { roster.restore(gone.number, gone.entry) }
    })
  }
}

pub fn paste(pasted: Paste) -> Outcome {
  outcome = change(roster => pasted.add_to(edit roster))
  announce(outcome.added)
  outcome
}

action announce(added: List<Snapshot>) {
  overlap if running

  // Another tab can get in between the preview and the click.
  if added.is_empty() { return toasts.show("Those things are already here.") }
  if await toasts.show_with_button("Added {added.size.with_noun("thing", "things")}.", "Undo") {
    change(roster => roster.withdraw(added))
  }
}

pub fn receive(shared: List<Entry>) { change(roster => roster.receive(shared)) }

// The entries that would give way to these, in the order of the list.
pub fn surplus(shared: [Entry]) -> List<Snapshot> {
  @current.surplus(shared).sorted_by(ours => {
    @ladder.rung_of(:addition(ours.number)) else panic("each entry is on the ladder")
  })
}

pub fn is_untouched_sample(ours: Snapshot) -> Bool {
  first_roster().entries.get(ours.number) == ours.entry
}

pub fn replace(named: List<Snapshot>, shared: List<Entry>) {
  offer_undo(change(roster => roster.replace(named, shared)))
}
