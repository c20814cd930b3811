// The messages that say what was removed or added, and offer to undo it.
import widgets/toasts
import ../rules/names { mid_sentence }
import ../rules/roster { Snapshot }
import ./saves

pub action announce_removed(removed: List<Snapshot>) {
  overlap if running

  first = removed.first() else return
  what = if removed.size == 1 { mid_sentence(first.entry) } else { "{removed.size} things" }
  if await toasts.show_with_button("Removed {what}.", "Undo") {
    saves.change(roster => {
      for gone in removed { roster.restore(gone.number, gone.entry) }
    })
  }
}

pub action announce_added(added: List<Snapshot>) {
  overlap if running

  // Another tab can get in between the preview and the click.
  if added.is_empty() { return toasts.show("Those things are already here.") }
  if await toasts.show_with_button("Added {added.size.with_noun("thing", "things")}.", "Undo") {
    saves.change(roster => roster.withdraw(added))
  }
}
