// Making a link, and taking one in by "Add to mine" or "Replace mine".
import test_tabs { BrowserTab, css }
import ../rules/examples { entry }
import ./helpers/fixtures { ava, open_class }
import ./helpers/opening { link_with, open_still, open_with }
import ./helpers/reading { listed, saved_text }
import ./helpers/steps { add, share }

with test_tabs

test "there's no link without things, and a link's text is just this" {
  tab = open_still()
  for name in listed(tab) { tab.click("Remove {name}") }
  expect tab.is_disabled("Share")
  add(tab, "Ant", "4 mm", "centimeters")
  expect share(tab)
    == "/#things=W3sibmFtZSI6IkFudCIsIm1lYXN1cmUiOnsiYW1vdW50Ijp7ImRpZ2l0cyI6NCwiZXhwb25lbnQiOjB9LCJ1bml0IjoibWlsbGltZXRlciJ9LCJzaGFwZSI6ImJ1ZyIsImNvbG9yIjoiZ3JlZW4ifV0"
  tab.click("Copy the link")
  expect tab.is_visible("Copied.")
}

// A teacher swaps the school for an ant, and a student opens her link.
fn open_as_student() -> BrowserTab {
  teacher = open_still()
  teacher.click("Remove Our school")
  add(teacher, "Ant", "4", "millimeters")
  link = share(teacher)
  teacher.click("Copy the link")
  expect teacher.copied() == teacher.value("Link")
  open_still(address: link, browser: "student")
}

test "a link adds the things that the student doesn't have yet" {
  student = open_as_student()
  student.click("Add to mine")
  student.reload()
  expect listed(student) == ["A grain of sand", "Ant", "A poodle", "Our school"]
  expect not student.is_visible("Add to mine")
}

test "a link can replace the student's things, and those can be brought back" {
  student = open_as_student()
  student.click("Replace mine")
  expect listed(student) == ["A grain of sand", "Ant", "A poodle"]
  student.click("Undo")
  expect listed(student) == ["A grain of sand", "Ant", "A poodle", "Our school"]
}

test "a broken link says so, and changes nothing" {
  tab = open_still(address: "/#things=W3sibmF")
  expect tab.is_visible("This link can't be read")
  tab.click("Close")
  expect listed(tab).size == 3 and tab.address() == "/"
}

test "a link brings both of two twins to a student who has one" {
  poodle = entry("A poodle", "75", :centimeter, :dog, :white)
  student = open_still(address: link_with([poodle, poodle]))
  student.click(each("Add to mine", "Replace mine"))
  expect listed(student).count(name => name == "A poodle") == 2

  student.visit(link_with([poodle]))
  student.click("Replace mine")
  student.click("Remove them")
  expect listed(student) == ["A poodle"]
}

fn ask_to_replace(tab: BrowserTab) {
  tab.visit(link_with([entry("A bus", "12", :meter, :bus, :yellow), ava]))
  tab.click("Replace mine")
}

fn question(tab: BrowserTab) -> List<Text> { tab.texts(css(".confirm :is(h2, p)")) }

test "Replace mine names what would go, and keeping them changes nothing" {
  tab = open_class()
  before = tab.stored(:local, "roster")
  ask_to_replace(tab)
  expect question(tab) == ["This will remove 2 of your things", "Our goldfish · Ben"]
  expect tab.is_focused("Keep them") and tab.stored(:local, "roster") == before
  if each(false, true) { tab.press("escape") } else { tab.click("Keep them") }
  expect question(tab).is_empty() and tab.is_enabled("Replace mine")
  tab.click("Not now")
  tab.reload()
  expect listed(tab) == ["Our goldfish", "Ava", "Ben"]
}

test "Remove them replaces, and can be undone" {
  tab = open_class()
  ask_to_replace(tab)
  tab.click("Remove them")
  expect listed(tab) == ["Ava", "A bus"] and tab.is_visible("Removed 2 things.")
  tab.click("Undo")
  expect listed(tab) == ["Our goldfish", "Ava", "Ben", "A bus"]
}

test "it spares what another tab has added or changed since the names were shown" {
  (tab, other) = (open_class(), open_still())
  ask_to_replace(tab)
  add(other, "Cara", "135", "centimeters")
  other.click("Change Ben")
  other.type("Longest side", "141")
  other.click("Save")
  tab.click("Remove them")
  expect listed(tab) == ["Ava", "Cara", "Ben", "A bus"] and tab.is_visible("Removed our goldfish.")
}

test "it doesn't ask if nothing would go, or only untouched samples" {
  tab = if each(false, true) { open_still() } else { open_with([ava]) }
  ask_to_replace(tab)
  expect question(tab).is_empty() and listed(tab) == ["Ava", "A bus"]
}

test "once a sample has been changed, it asks, and names all that would go" {
  tab = open_still()
  tab.click("Change A poodle")
  tab.click("pink")
  tab.click("Save")
  ask_to_replace(tab)
  expect question(tab)
    == ["This will remove 3 of your things", "A grain of sand · A poodle · Our school"]
}

test "it names things that were rescued from a damaged save" {
  tab = open_class()
  tab.store(:local, "roster", saved_text(tab).replace(`"fish"`, `"seahorse"`))
  tab.reload()
  ask_to_replace(tab)
  expect question(tab) == ["This will remove 1 of your things", "Ben"]
  tab.click("Remove them")
  expect listed(tab) == ["Ava", "A bus"]
}

test "on a phone, a long list of names doesn't push the question out of sight" {
  tab = open_with(
    List.filled_by(120, i => entry("Pupil number {i}", "130", :centimeter, :person, :red))
  )
  tab.resize(360, 740)
  ask_to_replace(tab)
  expect tab.bounding_box(css(".confirm h2")).y > 0.0 and tab.is_focused("Keep them")
}
