import test_tabs { BrowserTab }
import ./rules/examples { entry }
import ./tests/helpers/opening { link_with, open_still }
import ./tests/helpers/reading { listed }
import ./tests/helpers/steps { add, share }

with test_tabs

// A teacher swaps the school for an ant, and a student opens her link.
fn open_as_student() -> BrowserTab {
  teacher = open_still()
  teacher.click("Remove Our school")
  add(teacher, "Ant", "4", "millimeters")
  link = share(teacher)
  teacher.click("Copy the link")
  expect teacher.copied() == teacher.value("Link")
  open_still(address: link, browser: "student")
}

test "a link adds the things that the student doesn't have yet" {
  student = open_as_student()
  student.click("Add to mine")
  student.reload()
  expect listed(student) == ["A grain of sand", "Ant", "A poodle", "Our school"]
  expect not student.is_visible("Add to mine")
}

test "a link can replace the student's things, and those can be brought back" {
  student = open_as_student()
  student.click("Replace mine")
  expect listed(student) == ["A grain of sand", "Ant", "A poodle"]
  student.click("Undo")
  expect listed(student) == ["A grain of sand", "Ant", "A poodle", "Our school"]
}

test "a broken link says so, and changes nothing" {
  tab = open_still(address: "/#things=W3sibmF")
  expect tab.is_visible("This link can't be read")
  tab.click("Close")
  expect listed(tab).size == 3 and tab.address() == "/"
}

test "a link brings both of two twins to a student who has one" {
  poodle = entry("A poodle", "75", :centimeter, :dog, :white)
  student = open_still(address: link_with([poodle, poodle]))
  student.click(each("Add to mine", "Replace mine"))
  expect listed(student).count(name => name == "A poodle") == 2

  student.visit(link_with([poodle]))
  student.click("Replace mine")
  student.click("Remove them")
  expect listed(student) == ["A poodle"]
}
