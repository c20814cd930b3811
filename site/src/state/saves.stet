// The roster that's saved in the browser. Other files read `roster` and call `change`, and needn't
// know whether the save is damaged.
//
// If it is, the slot refuses the whole text, and holds the samples or the last roster that it could
// read. So the page shows what can be rescued from the text instead. The next change hands that to
// the slot, which then sets the damaged text aside.
import storage
import ../rules/rescue { rescue }
import ../rules/roster { Roster }
import ../rules/samples { sample_roster }

live slot = storage.slot("roster", sample_roster())

// A slot doesn't give out the text that it has refused, so this one reads the same key as plain
// text. Nothing is saved through it.
live raw =
  storage.slot("roster", "", from_text: as_written, on.outside_change: { @is_handed_over = false })

fn as_written(text: Str) -> Text? { text }

live rescued = if @slot.is_unreadable { rescue(@raw.value) } else { none }

// Whether the slot has been handed the rescued roster. In a full storage the text stays damaged,
// and without this, each change would start from that text again and undo the one before.
var is_handed_over = false

live waiting_rescue = if @is_handed_over { none } else { @rescued?.roster }

pub live roster = @waiting_rescue else @slot.value

// Whether the save is damaged and none of its entries can be read.
pub live is_unreadable = @slot.is_unreadable and @rescued is none

// How many entries of a damaged save can't be read, if some can.
pub live lost = @rescued?.lost else 0

// Every save goes through here, so that none starts from the samples when there's more to keep.
pub fn change<R: Owned>(make_change: pure fn(edit Roster) -> R) -> R {
  @slot.read_again()
  @raw.read_again()
  if @waiting_rescue is some(found) {
    @is_handed_over = true
    @slot.set(found)
  }

  @slot.change(make_change)
}
