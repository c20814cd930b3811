// Pasting a list, and undoing that.
import test_tabs { BrowserTab, css }
import ../rules/examples { entry }
import ../rules/thing { Entry }
import ./helpers/fixtures { open_pasted_class, pupil_lines, seven_lines }
import ./helpers/opening { open_still }
import ./helpers/reading { caption_title, listed, remarks, saved_roster }
import ./helpers/steps { add, paste, paste_people }

with test_tabs

const box = "One thing on each line"

fn previewed(tab: BrowserTab) -> List<Text> { tab.texts(css("dialog li b")) }

fn is_open(tab: BrowserTab) -> Bool { tab.count(css("dialog")) == 1 }

// What has been saved besides the samples, with the oldest first.
fn saved_additions(tab: BrowserTab) -> List<Entry> {
  saved_roster(tab)
    .things()
    .filter(thing => thing.id is :addition(number) and number > 3)
    .map(thing => thing.entry)
}

test "the good lines are added, and the refused ones stay in the box" {
  tab = open_still()
  paste_people(tab, seven_lines)
  expect previewed(tab)
    == ["Line 1: Name Height", "Ava", "Ben", "Cara", "Line 6: Dev, 1,29 m", "Eli"]
  expect remarks(tab)[1..4] == ["1.29 m (129 cm)", "1.4 m", "1.4 m (55 in)"]
  expect remarks(tab)[4].contains("plain number")
  expect tab.count(css("dialog li use[href='#shape-person']")) == 4

  tab.click("Add 4 things")
  expect tab.value(box) == "Name\tHeight\nDev, 1,29 m" and tab.is_focused(box)
  expect tab.is_disabled("Add 0 things") and tab.is_visible("Added 4 things.")
  expect saved_additions(tab) == [
    entry("Ava", "129", :centimeter, :person, :red),
    entry("Ben", "1.4", :meter, :person, :orange),
    entry("Cara", "55", :inch, :person, :yellow),
    entry("Eli", "129", :centimeter, :person, :green),
  ]

  tab.reload()
  expect listed(tab) == ["A grain of sand", "A poodle", "Ava", "Eli", "Cara", "Ben", "Our school"]
}

test "a list that's pasted again is already here, but a twin isn't" {
  set_time_limit(120s)

  tab = open_pasted_class()
  paste(tab, seven_lines)
  expect remarks(tab).count(remark => remark == "already here") == 4
  expect tab.is_visible("0 to add, 4 already here, 2 refused") and tab.is_disabled("Add 0 things")

  tab.type(box, "Ava, 1.29 m\nAva, 1290 mm\nBen, 141")
  expect remarks(tab) == ["already here", "1.29 m (1,290 mm)", "1.41 m (141 cm)"]
  tab.click("Add 2 things")
  expect not is_open(tab) and caption_title(tab) == "Ava"
  expect tab.texts(css("aside li.current")) == ["Ava 1.29 m (1,290 mm)"]
  expect tab.texts(css("aside li"))[2..8] == [
    "Ava 1.29 m (129 cm)",
    "Eli 1.29 m (129 cm)",
    "Ava 1.29 m (1,290 mm)",
    "Cara 1.4 m (55 in)",
    "Ben 1.4 m",
    "Ben 1.41 m (141 cm)",
  ]
}

test "shapes are guessed, the unit menu serves bare numbers, and an example isn't one of ours" {
  tab = open_still()
  paste(tab, "Our school bus, 12\nMount Kenya, 5,199 m\nLee, Ava\t51\tin\nA car, 4.5 m")
  expect tab.value("Unit") == "centimeter"
  tab.type("Shape", "person")
  tab.type("Shape", "Guess from each name")
  tab.type("Unit", "meters")
  tab.click("Add 4 things")
  expect caption_title(tab) == "Our school bus"
  expect saved_additions(tab) == [
    entry("Our school bus", "12", :meter, :bus, :yellow),
    entry("Mount Kenya", "5199", :meter, :mountain, :gray),
    entry("Lee, Ava", "51", :inch, :ball, :orange),
    entry("A car", "4.5", :meter, :car, :violet),
  ]
}

test "Undo spares what another tab has changed or added, and what was here already" {
  set_time_limit(120s)

  (first, second) = (open_still(), open_still())
  paste(first, "Ava, 129\nBen, 140\nA poodle, 0.75 m")
  first.click("Add 2 things")
  second.click("Change Ben")
  second.type("Longest side", "141")
  second.click("Save")
  add(second, "Cara", "135", "centimeters")
  first.click("Undo")
  expect listed(first) == ["A grain of sand", "A poodle", "Cara", "Ben", "Our school"]
  expect listed(second) == listed(first)
}

test "what another tab adds while the box is open isn't added twice, or undone" {
  set_time_limit(120s)

  (first, second) = (open_still(), open_still())
  paste(first, "Ava, 129\nBen, 140")
  expect first.is_enabled("Add 2 things")
  add(second, "Ava", "1.29", "meters")
  first.click("Add 1 thing")
  expect first.is_visible("Added 1 thing.")
  expect listed(first) == ["A grain of sand", "A poodle", "Ava", "Ben", "Our school"]
  first.click("Undo")
  expect listed(first) == ["A grain of sand", "A poodle", "Ava", "Our school"]
}

test "closing the box keeps its text, until Cancel" {
  tab = open_still()
  paste(tab, "Ava, 129")
  tab.press("escape")
  expect not is_open(tab)
  tab.click("Paste a list")
  tab.click("Close")
  tab.click("Paste a list")
  expect tab.value(box) == "Ava, 129"
  tab.click("Cancel")
  tab.click("Paste a list")
  expect tab.value(box) == "" and tab.is_disabled("Add 0 things") and listed(tab).size == 3
}

test "adding ends a tour, and it can all be done by keyboard" {
  tab = open_still()
  tab.click("Take the tour")
  tab.press_in("Paste a list", "enter")
  expect tab.is_focused(box)
  tab.type(box, "Ben, 140\nAva, 129")
  for _ in 0..5 { tab.press("tab") }
  tab.press("enter")
  expect tab.is_visible("Take the tour") and caption_title(tab) == "Ben"
  tab.press("f8")
  tab.press("enter")
  expect listed(tab).size == 3
}

fn paste_500_on_a_phone() -> BrowserTab {
  tab = open_still()
  tab.resize(360, 740)
  paste(tab, pupil_lines(500))
  tab
}

test "500 lines fit a phone, with their button in sight, and each gets a stop" {
  set_time_limit(120s)

  tab = paste_500_on_a_phone()
  for part in ["html", "dialog", "dialog ol"] { expect not tab.overflows_horizontally(css(part)) }
  for part in [tab.bounding_box(css("dialog")), tab.bounding_box("Add 500 things")] {
    expect 0.0 <= part.x and part.x + part.width <= 360.0 and part.y + part.height <= 740.0
  }

  expect previewed(tab).first() == "Pupil 1" and previewed(tab).size < 100
  tab.scroll_by(css("dialog ol"), 0.0, 50_000.0)
  expect previewed(tab).last() == "Pupil 500"

  tab.click("Add 500 things")
  expect caption_title(tab) == "Pupil 1" and not tab.overflows_horizontally(css("html"))
  tab.click("Take the tour")
  expect tab.is_visible("Stop 1 of 503")
}

test "Undo takes all 500 away again" {
  set_time_limit(120s)

  tab = paste_500_on_a_phone()
  tab.click("Add 500 things")
  tab.click("Undo")
  tab.reload()
  expect listed(tab) == ["A grain of sand", "A poodle", "Our school"]
}

test "a long line doesn't run off the side of the preview" {
  tab = open_still()
  tab.resize(360, 740)
  paste(tab, "{"W".repeat(300)}\n{"W".repeat(40)}, 123,456,789.012345 light-years")
  for part in ["dialog", "dialog ol"] { expect not tab.overflows_horizontally(css(part)) }
}
