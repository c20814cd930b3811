// The class's entries, the ladder that they make, and the edits that the page can make to them.
import storage
import ../rules/examples { bare_ladder }
import ../rules/ladder { Ladder }
import ../rules/paste { Outcome, Paste }
import ../rules/roster { Roster, Snapshot }
import ../rules/thing { Entry, Id }
import ./saves
import ./undo

pub live entries = saves.roster.things().map(thing => thing.entry)
pub live built_in = bare_ladder()
pub live ladder = ladder_for(saves.roster)

fn ladder_for(additions: Roster) -> Ladder { additions.nest(@built_in, @is_sparse) }

live saved_sparseness = storage.slot("sparse", false)

// Whether the examples are kept only where a stretch would be empty without them.
pub live is_sparse = @saved_sparseness.value

pub fn set_sparse(is_on: Bool) { @saved_sparseness.set(is_on) }

// Saves the entry under its original's number, or else under a new one, and returns that.
pub fn save(original: Snapshot?, typed: Entry) -> Int {
  saves.change(roster => roster.save(original, typed))
}

// The ladder as it would be after that save, and the entry's id there.
pub fn try_out(original: Snapshot?, typed: Entry) -> (Ladder, Id) {
  var trial = copy saves.roster
  id = Id.addition(trial.save(original, typed))
  (ladder_for(trial), id)
}

pub fn remove(number: Int) {
  entry = saves.change(roster => roster.remove(number)) else return
  undo.announce_removed([Snapshot { number, entry }])
}

pub fn paste(pasted: Paste) -> Outcome {
  outcome = saves.change(roster => pasted.add_to(edit roster))
  undo.announce_added(outcome.added)
  outcome
}

pub fn receive(shared: List<Entry>) { saves.change(roster => roster.receive(shared)) }

// The entries that would give way to these, in the order of the list.
pub fn surplus(shared: [Entry]) -> List<Snapshot> {
  saves.roster.surplus(shared).sorted_by(ours => {
    @ladder.rung_of(:addition(ours.number)) else panic("each entry is on the ladder")
  })
}

pub fn replace(named: List<Snapshot>, shared: List<Entry>) {
  undo.announce_removed(saves.change(roster => roster.replace(named, shared)))
}
