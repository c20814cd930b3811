import test_tabs { css }
import ./tests/helpers/opening { open_still }
import ./tests/helpers/reading { caption_title, listed }
import ./tests/helpers/steps { add }

with test_tabs

test "the lists are in order of size, in every system of units" {
  tab = open_still()
  expect listed(tab) == ["A grain of sand", "A poodle", "Our school"]
  expect tab.texts(css("aside small")) == ["0.5 mm", "75 cm", "90 m"]
  tab.type("Show sizes in", "Feet and miles")
  expect tab.texts(css("aside small")) == ["0.0197 in (0.5 mm)", "2.46 ft (75 cm)", "295 ft (90 m)"]

  tab.click("Whole ladder")
  whole = listed(tab)
  expect whole.size == 70 and whole[20..23] == ["A tardigrade", "A grain of sand", "A snowflake"]
  tab.type("Show sizes in", "Powers of ten")
  expect listed(tab) == whole
  tab.click("Go to The Milky Way")
  expect caption_title(tab) == "The Milky Way"
}

test "removing a smaller thing leaves the camera where it was, and can be undone" {
  tab = open_still()
  tab.click("Remove A grain of sand")
  expect listed(tab) == ["A poodle", "Our school"] and caption_title(tab) == "A poodle"
  tab.click("Undo")
  expect listed(tab) == ["A grain of sand", "A poodle", "Our school"]
  expect caption_title(tab) == "A poodle"
}

test "once everything is removed, it stays removed" {
  tab = open_still()
  for name in listed(tab) { tab.click("Remove {name}") }
  expect caption_title(tab) == "A grown-up"
  tab.reload()
  expect listed(tab).is_empty() and tab.has_text(css("aside"), "Nothing yet")
}

test "an example comes back to fill the stretch that a removed thing leaves" {
  tab = open_still()
  add(tab, "Field trip", "200", "kilometers")
  tab.click("Whole ladder")
  tab.click("Examples only in empty stretches")
  expect caption_title(tab) == "Field trip"
  expect listed(tab).join(", ").contains("An apple, A poodle, A car")
  tab.click("Remove A poodle")
  expect listed(tab).join(", ").contains("An apple, A soccer ball, A grown-up")
}

test "Undo doesn't erase what another tab has saved since" {
  (first, second) = (open_still(), open_still())
  first.click("Change A poodle")
  first.type("Name", "Rex")
  second.click("Remove A poodle")
  first.click("Save")
  second.click("Undo")
  expect listed(first) == ["A grain of sand", "Rex", "Our school"]
}

test "the bridge's icon is tall enough to be made out" {
  tab = open_still()
  tab.click("Whole ladder")
  parts = tab.bounding_boxes(css("[aria-label='Go to The Golden Gate Bridge'] .thumbnail > *"))
  expect parts.any(box => box.width >= 30.0 and box.height >= 20.0)
}
