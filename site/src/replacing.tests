import test_tabs { BrowserTab, css }
import ./rules/examples { entry }
import ./tests/helpers/fixtures { ava, open_class }
import ./tests/helpers/opening { link_with, open_still, open_with }
import ./tests/helpers/reading { listed, saved_text }
import ./tests/helpers/steps { add, paste_people, share }

with test_tabs

fn ask_to_replace(tab: BrowserTab) {
  tab.visit(link_with([entry("A bus", "12", :meter, :bus, :yellow), ava]))
  tab.click("Replace mine")
}

fn question(tab: BrowserTab) -> List<Text> { tab.texts(css(".confirm :is(h2, p)")) }

test "Replace mine names what would go, and keeping them changes nothing" {
  tab = open_class()
  before = tab.stored(:local, "roster")
  ask_to_replace(tab)
  expect question(tab) == ["This will remove 2 of your things", "Our goldfish · Ben"]
  expect tab.is_focused("Keep them") and tab.stored(:local, "roster") == before
  if each(false, true) { tab.press("escape") } else { tab.click("Keep them") }
  expect question(tab).is_empty() and tab.is_enabled("Replace mine")
  tab.click("Not now")
  tab.reload()
  expect listed(tab) == ["Our goldfish", "Ava", "Ben"]
}

test "Remove them replaces, and can be undone" {
  tab = open_class()
  ask_to_replace(tab)
  tab.click("Remove them")
  expect listed(tab) == ["Ava", "A bus"] and tab.is_visible("Removed 2 things.")
  tab.click("Undo")
  expect listed(tab) == ["Our goldfish", "Ava", "Ben", "A bus"]
}

test "it spares what another tab has added or changed since the names were shown" {
  (tab, other) = (open_class(), open_still())
  ask_to_replace(tab)
  add(other, "Cara", "135", "centimeters")
  other.click("Change Ben")
  other.type("Longest side", "141")
  other.click("Save")
  tab.click("Remove them")
  expect listed(tab) == ["Ava", "Cara", "Ben", "A bus"] and tab.is_visible("Removed our goldfish.")
}

test "it doesn't ask if nothing would go, or only untouched samples" {
  tab = if each(false, true) { open_still() } else { open_with([ava]) }
  ask_to_replace(tab)
  expect question(tab).is_empty() and listed(tab) == ["Ava", "A bus"]
}

test "once a sample has been changed, it asks, and names all that would go" {
  tab = open_still()
  tab.click("Change A poodle")
  tab.click("pink")
  tab.click("Save")
  ask_to_replace(tab)
  expect question(tab)
    == ["This will remove 3 of your things", "A grain of sand · A poodle · Our school"]
}

test "it names things that were rescued from a damaged save" {
  tab = open_class()
  tab.store(:local, "roster", saved_text(tab).replace(`"fish"`, `"seahorse"`))
  tab.reload()
  ask_to_replace(tab)
  expect question(tab) == ["This will remove 1 of your things", "Ben"]
  tab.click("Remove them")
  expect listed(tab) == ["Ava", "A bus"]
}

test "on a phone, a long list of names doesn't push the question out of sight" {
  tab = open_with(
    List.filled_by(120, i => entry("Pupil number {i}", "130", :centimeter, :person, :red))
  )
  tab.resize(360, 740)
  ask_to_replace(tab)
  expect tab.bounding_box(css(".confirm h2")).y > 0.0 and tab.is_focused("Keep them")
}

test "things of one size take the link's order, even if the later one was here already" {
  lee = entry("Ms Lee", "170", :centimeter, :person, :pink)
  roy = entry("Mr Roy", "1.7", :meter, :person, :teal)
  tab = open_with([roy])
  tab.visit(link_with([lee, roy]))
  tab.click("Replace mine")
  expect listed(tab) == ["Ms Lee", "Mr Roy"]
}

test "a change goes to its pupil, though Replace mine in another tab has put her after a tie" {
  set_time_limit(120s)

  sender = open_still(browser: "sender")
  paste_people(sender, "Dev, 129\nAva, 129")
  sender.click("Add 2 things")
  link = share(sender)

  first = open_still()
  paste_people(first, "Ava, 129")
  first.click("Add 1 thing")
  first.click("Change Ava")
  first.click("orange")
  first.click("Save")
  first.click("Change Ava")
  first.type("Name", "Ava Lee")
  second = open_still(link)
  second.click("Replace mine")
  first.click("Save")
  for tab in [first, second] {
    expect listed(tab) == ["A grain of sand", "A poodle", "Dev", "Ava Lee", "Our school"]
    tab.reload()
    expect listed(tab) == ["A grain of sand", "A poodle", "Dev", "Ava Lee", "Our school"]
    tab.click("Take the tour")
    expect tab.is_visible("Stop 1 of 5")
  }
}

test "so does a new color, whether its form stayed open or was closed by accident" {
  set_time_limit(120s)

  lee = entry("Ms Lee", "170", :centimeter, :person, :blue)
  roy = entry("Mr Roy", "1.7", :meter, :person, :teal)
  was_closed = each(false, true)
  first = open_with([roy])
  first.click("Change Mr Roy")
  first.click("pink")
  if was_closed { first.press("escape") }
  open_still(link_with([lee, roy])).click("Replace mine")
  if was_closed { first.click("Change Mr Roy") }
  first.click("Save")
  expect listed(first) == ["Ms Lee", "Mr Roy"]
  first.click("Change Mr Roy")
  expect first.is_checked("pink")
}
