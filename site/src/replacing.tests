import test_tabs { BrowserTab, css }
import ./rules/examples { entry }
import ./tests/helpers/fixtures { ava, open_class }
import ./tests/helpers/opening { link_with, open_still, open_with }
import ./tests/helpers/reading { listed, saved_text }
import ./tests/helpers/steps { add }

with test_tabs

fn ask_to_replace(tab: BrowserTab) {
  tab.visit(link_with([entry("A bus", "12", :meter, :bus, :yellow), ava]))
  tab.click("Replace mine")
}

fn question(tab: BrowserTab) -> List<Text> { tab.texts(css(".confirm :is(h2, p)")) }

test "Replace mine names what would go, and keeping them changes nothing" {
  tab = open_class()
  before = tab.stored(:local, "roster")
  ask_to_replace(tab)
  expect question(tab) == ["This will remove 2 of your things", "Our goldfish · Ben"]
  expect tab.is_focused("Keep them") and tab.stored(:local, "roster") == before
  if each(false, true) { tab.press("escape") } else { tab.click("Keep them") }
  expect question(tab).is_empty() and tab.is_enabled("Replace mine")
  tab.click("Not now")
  tab.reload()
  expect listed(tab) == ["Our goldfish", "Ava", "Ben"]
}

test "Remove them replaces, and can be undone" {
  tab = open_class()
  ask_to_replace(tab)
  tab.click("Remove them")
  expect listed(tab) == ["Ava", "A bus"] and tab.is_visible("Removed 2 things.")
  tab.click("Undo")
  expect listed(tab) == ["Our goldfish", "Ava", "Ben", "A bus"]
}

test "it spares what another tab has added or changed since the names were shown" {
  (tab, other) = (open_class(), open_still())
  ask_to_replace(tab)
  add(other, "Cara", "135", "centimeters")
  other.click("Change Ben")
  other.type("Longest side", "141")
  other.click("Save")
  tab.click("Remove them")
  expect listed(tab) == ["Ava", "Cara", "Ben", "A bus"] and tab.is_visible("Removed our goldfish.")
}

test "it doesn't ask if nothing would go, or only untouched samples" {
  tab = if each(false, true) { open_still() } else { open_with([ava]) }
  ask_to_replace(tab)
  expect question(tab).is_empty() and listed(tab) == ["Ava", "A bus"]
}

test "once a sample has been changed, it asks, and names all that would go" {
  tab = open_still()
  tab.click("Change A poodle")
  tab.click("pink")
  tab.click("Save")
  ask_to_replace(tab)
  expect question(tab)
    == ["This will remove 3 of your things", "A grain of sand · A poodle · Our school"]
}

test "it names things that were rescued from a damaged save" {
  tab = open_class()
  tab.store(:local, "roster", saved_text(tab).replace(`"fish"`, `"seahorse"`))
  tab.reload()
  ask_to_replace(tab)
  expect question(tab) == ["This will remove 1 of your things", "Ben"]
  tab.click("Remove them")
  expect listed(tab) == ["Ava", "A bus"]
}

test "on a phone, a long list of names doesn't push the question out of sight" {
  tab = open_with(
    List.filled_by(120, i => entry("Pupil number {i}", "130", :centimeter, :person, :red))
  )
  tab.resize(360, 740)
  ask_to_replace(tab)
  expect tab.bounding_box(css(".confirm h2")).y > 0.0 and tab.is_focused("Keep them")
}
