import test_tabs
import ./reading { open_still }

with test_tabs

test "a half-typed thing is still there after a look at another's form" {
  tab = open_still()
  tab.click("Add a thing")
  tab.type("Name", "The old oak")
  tab.press("escape")
  tab.click("Change A poodle")
  tab.click("Cancel")
  tab.click("Add a thing")
  expect tab.value("Name") == "The old oak"
}

test "a half-made change is still there after its form is closed by accident" {
  tab = open_still()
  tab.click("Change A poodle")
  tab.type("Name", "Rex")
  tab.press("escape")
  tab.click("Change A poodle")
  expect tab.value("Name") == "Rex"
}
