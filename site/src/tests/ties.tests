// The order in which things of one size stand.
import test_tabs { BrowserTab }
import ../rules/examples { entry }
import ./helpers/opening { link_with, open_still, open_with }
import ./helpers/reading { drawn, listed }
import ./helpers/steps { add, paste_people, share }

with test_tabs

fn expect_oldest_first(tab: BrowserTab) {
  tab.click("Whole ladder")
  expect listed(tab).join(", ").contains("A poodle, Ms Lee, Mr Roy, A grown-up")
}

test "among things of one size the oldest is first, after a change, an Undo or a link" {
  tab = open_still()
  add(tab, "Ms Lee", "170", "centimeters")
  add(tab, "Mr Roy", "1.7", "meters")
  expect_oldest_first(tab)
  expect drawn(tab, "Ms Lee").left < drawn(tab, "Mr Roy").left < drawn(tab, "A grown-up").left

  tab.click("Change Ms Lee")
  tab.click("pink")
  tab.click("Save")
  expect_oldest_first(tab)

  tab.click("Remove Ms Lee")
  tab.click("Undo")
  expect_oldest_first(tab)

  student = open_still(address: share(tab), browser: "student")
  student.click(each("Add to mine", "Replace mine"))
  expect_oldest_first(student)
}

test "things of one size keep their order when another is removed, and in a link" {
  teacher = open_still()
  add(teacher, "Ann", "130", "centimeters")
  add(teacher, "Bo", "1.3", "meters")
  before = listed(teacher)
  teacher.click("Remove Our school")
  expect listed(teacher) == before[..4]

  student = open_still(address: share(teacher), browser: "student")
  student.click("Replace mine")
  expect listed(student) == before[..4]
}

test "things of one size take the link's order, even if the later one was here already" {
  lee = entry("Ms Lee", "170", :centimeter, :person, :pink)
  roy = entry("Mr Roy", "1.7", :meter, :person, :teal)
  tab = open_with([roy])
  tab.visit(link_with([lee, roy]))
  tab.click("Replace mine")
  expect listed(tab) == ["Ms Lee", "Mr Roy"]
}

test "a save's ranks order its ties, through an Undo, a paste and a reload" {
  looks = `"measure":{"amount":{"digits":129,"exponent":0},"unit":"centimeter"},"shape":"person","color":"red"}`
  rows = `[4,{"name":"Ava",` + looks + `],[5,{"name":"Dev",` + looks + "]"
  tab = open_still()
  tab.store(:local, "roster", `{"ranks":[[4,6]],"entries":[` + rows + `],"next_number":7}`)
  tab.reload()
  expect listed(tab) == ["Dev", "Ava"]
  tab.click("Remove Ava")
  tab.click("Undo")
  paste_people(tab, "Eli, 129")
  tab.click("Add 1 thing")
  tab.reload()
  expect listed(tab) == ["Dev", "Ava", "Eli"]
}

test "Undo after Replace mine brings a tie back as the oldest, and keeps the link's order" {
  roy = entry("Mr Roy", "1.7", :meter, :person, :teal)
  tab = open_with([roy, entry("Ms Kim", "170", :centimeter, :person, :blue)])
  tab.visit(link_with([entry("Ms Lee", "170", :centimeter, :person, :pink), roy]))
  tab.click("Replace mine")
  tab.click("Remove them")
  expect listed(tab) == ["Ms Lee", "Mr Roy"] and tab.is_visible("Removed Ms Kim.")
  tab.click("Undo")
  expect listed(tab) == ["Ms Kim", "Ms Lee", "Mr Roy"]
  tab.reload()
  expect listed(tab) == ["Ms Kim", "Ms Lee", "Mr Roy"]
}
