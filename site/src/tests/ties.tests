// The order in which things of one size stand.
import test_tabs { BrowserTab }
import ../rules/examples { entry }
import ./helpers/opening { link_with, open_still, open_with }
import ./helpers/reading { drawn, listed }
import ./helpers/steps { add, share }

with test_tabs

fn expect_oldest_first(tab: BrowserTab) {
  tab.click("Whole ladder")
  expect listed(tab).join(", ").contains("A poodle, Ms Lee, Mr Roy, A grown-up")
}

test "among things of one size the oldest is first, after a change, an Undo or a link" {
  tab = open_still()
  add(tab, "Ms Lee", "170", "centimeters")
  add(tab, "Mr Roy", "1.7", "meters")
  expect_oldest_first(tab)
  expect drawn(tab, "Ms Lee").left < drawn(tab, "Mr Roy").left < drawn(tab, "A grown-up").left

  tab.click("Change Ms Lee")
  tab.click("pink")
  tab.click("Save")
  expect_oldest_first(tab)

  tab.click("Remove Ms Lee")
  tab.click("Undo")
  expect_oldest_first(tab)

  student = open_still(address: share(tab), browser: "student")
  student.click(each("Add to mine", "Replace mine"))
  expect_oldest_first(student)
}

test "things of one size keep their order when another is removed, and in a link" {
  teacher = open_still()
  add(teacher, "Ann", "130", "centimeters")
  add(teacher, "Bo", "1.3", "meters")
  before = listed(teacher)
  teacher.click("Remove Our school")
  expect listed(teacher) == before[..4]

  student = open_still(address: share(teacher), browser: "student")
  student.click("Replace mine")
  expect listed(student) == before[..4]
}

test "things of one size take the link's order, even if the later one was here already" {
  lee = entry("Ms Lee", "170", :centimeter, :person, :pink)
  roy = entry("Mr Roy", "1.7", :meter, :person, :teal)
  tab = open_with([roy])
  tab.visit(link_with([lee, roy]))
  tab.click("Replace mine")
  expect listed(tab) == ["Ms Lee", "Mr Roy"]
}
