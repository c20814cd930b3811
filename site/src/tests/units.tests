// The systems that sizes are shown in, and heights in feet and inches.
import test_tabs { BrowserTab, css }
import ./helpers/opening { open_still }
import ./helpers/reading { caption_title, drawn, drawn_ratio, listed, remarks }
import ./helpers/steps { compare_with, paste, paste_people, share }

with test_tabs

test "the lists are in order of size, in every system of units" {
  tab = open_still()
  expect listed(tab) == ["A grain of sand", "A poodle", "Our school"]
  expect tab.texts(css("aside small")) == ["0.5 mm", "75 cm", "90 m"]
  tab.type("Show sizes in", "Feet and miles")
  expect tab.texts(css("aside small")) == ["0.0197 in (0.5 mm)", "2.46 ft (75 cm)", "295 ft (90 m)"]

  tab.click("Whole ladder")
  whole = listed(tab)
  expect whole.size == 70 and whole[20..23] == ["A tardigrade", "A grain of sand", "A snowflake"]
  tab.type("Show sizes in", "Powers of ten")
  expect listed(tab) == whole
  tab.click("Go to The Milky Way")
  expect caption_title(tab) == "The Milky Way"
}

test "other units change the labels, and move nothing" {
  tab = open_still()
  before = drawn(tab, "A poodle")
  expect tab.texts(css(".label .name")) == ["A grown-up", "A poodle", "A soccer ball", "An apple"]
  expect tab.texts(css(".label .size")) == ["1.7 m", "75 cm", "22 cm", "8 cm"]
  tab.type("Show sizes in", "Feet and miles")
  expect tab.texts(css(".label .size")) == ["5 ft 7 in", "2.46 ft", "8.66 in", "3.15 in"]
  expect drawn(tab, "A poodle") == before
  tab.reload()
  expect tab.texts(css(".label.ours .size")) == ["2.46 ft"]
}

const pupils = "Ava, 129\nBen, 1.4 m\nCara, 4'7\"\nDev, 59.5 in\nEli, 4.5 ft\nLena, 122\nOmar, 127"

fn rows(tab: BrowserTab) -> List<Text> { tab.texts(css("aside li")) }

fn size_and_counts(tab: BrowserTab) -> List<Text> {
  tab.texts(css(".caption .measure, .caption .span-count"))
}

fn label_of(tab: BrowserTab, name: Str) -> Text {
  at = tab.texts(css(".label .name")).find(name) else panic("it has a label")
  tab.texts(css(".label .size"))[at]
}

fn open_in_feet() -> BrowserTab {
  tab = open_still()
  tab.type("Show sizes in", "Feet and miles")
  tab
}

fn open_with_pupils() -> BrowserTab {
  tab = open_in_feet()
  paste_people(tab, pupils)
  tab.click("Add 7 things")
  tab
}

test "the preview and both lists give heights in feet and inches" {
  set_time_limit(120s)

  tab = open_in_feet()
  paste_people(tab, pupils)
  previewed = remarks(tab)
  expect previewed == [
    "4 ft 3 in (129 cm)",
    "4 ft 7 in (1.4 m)",
    "4 ft 7 in",
    "5 ft (59.5 in)",
    "4 ft 6 in",
    "4 ft (122 cm)",
    "4 ft 2 in (127 cm)",
  ]

  tab.click("Add 7 things")
  ours = rows(tab)
  expect ours[1..] == [
    "A poodle 2.46 ft (75 cm)",
    "Lena 4 ft (122 cm)",
    "Omar 4 ft 2 in (127 cm)",
    "Ava 4 ft 3 in (129 cm)",
    "Eli 4 ft 6 in",
    "Cara 4 ft 7 in",
    "Ben 4 ft 7 in (1.4 m)",
    "Dev 5 ft (59.5 in)",
    "Our school 295 ft (90 m)",
  ]

  tab.click("Whole ladder")
  whole = rows(tab)
  expect whole.has("A grown-up 5 ft 7 in") and ours.all(row => whole.has(row))
}

test "the card and the label give a height, but a difference is from the exact sizes" {
  set_time_limit(120s)

  tab = open_with_pupils()
  tab.click("Go to Ava")
  expect size_and_counts(tab)[0] == "4 ft 3 in tall" and label_of(tab, "Ava") == "4 ft 3 in"
  compare_with(tab, "Ben")
  expect size_and_counts(tab)
    == ["4 ft 3 in tall", "It takes about 1.09 of these to span Ben. Ben is 4.33 in taller."]
  expect label_of(tab, "Ben") == "4 ft 7 in" and tab.texts(css(".difference text")) == ["4.33 in"]
  expect drawn_ratio(tab, "Ben", "Ava").is_near(140.0 / 129.0, 1e-9)
}

test "in the tour, two people of one height still differ" {
  set_time_limit(120s)

  tab = open_with_pupils()
  tab.click("Take the tour")
  for _ in 0..6 { tab.click("Next stop") }
  expect size_and_counts(tab)
    == ["4 ft 7 in tall", "It takes about 1 of these to span Ben. Ben is 0.118 in taller."]
}

test "a person under 3 ft or over 8 ft keeps decimal feet" {
  set_time_limit(120s)

  tab = open_with_pupils()
  paste_people(tab, "V, 35 in\nW, 36 in\nX, 96 in\nY, 97 in\nZ, 46 m")
  tab.click("Add 5 things")
  expect rows(tab)[2..4] == ["V 2.92 ft (35 in)", "W 3 ft"]
  expect rows(tab)[11..14] == ["X 8 ft", "Y 8.08 ft (97 in)", "Z 151 ft (46 m)"]

  // A difference isn't anyone's height, even when it's from 3 ft to 8 ft.
  paste_people(tab, "Statue, 47.4 m")
  tab.click("Add 1 thing")
  tab.click("Go to Z")
  expect size_and_counts(tab)[1]
    == "It takes about 1.03 of these to span Statue. Statue is 4.59 ft taller."
}

test "what's changed, saved and shared is still the exact length" {
  set_time_limit(120s)

  tab = open_with_pupils()
  tab.click("Change Ava")
  expect tab.value("Longest side") == "129" and tab.value("Unit") == "centimeter"
  tab.click("violet")
  tab.click("Save")
  link = share(tab)
  tab.click("Close")
  tab.type("Show sizes in", "Metric")
  expect rows(tab).has("Ava 1.29 m (129 cm)") and rows(tab).has("Cara 1.4 m (55 in)")

  student = open_still(address: link, browser: "student")
  student.click("Add to mine")
  expect rows(student) == rows(tab)
}

test "on a phone, the labels stay apart and the rows fit" {
  set_time_limit(120s)

  tab = open_with_pupils()
  tab.resize(360, 740)
  tab.click("Go to Cara")
  expect label_of(tab, "Cara") == "4 ft 7 in"
  words = tab.bounding_boxes(css(".label .name")) + tab.bounding_boxes(css(".label .size"))
  labels = words.size / 2
  expect labels >= 3
  for i, one in words {
    for j, other in words { expect i % labels == j % labels or not one.overlaps(other) }
  }

  for part in ["html", ".listing"] { expect not tab.overflows_horizontally(css(part)) }
  expect tab.bounding_boxes(css("aside li small")).all(row => row.x + row.width <= 360.0)
}

test "a thing that would read as less than a shorter person is in feet and inches everywhere" {
  set_time_limit(120s)

  tab = open_in_feet()
  paste(tab, "Mr Dev, 59.5 in\nDesk, 59.6 in\nBig box, 55 in\nTree, 170.1")
  sizes: List<Text> = [
    "5 ft (59.5 in)",
    "5 ft (59.6 in)",
    "4.58 ft (55 in)",
    "5 ft 7 in (170.1 cm)",
  ]
  expect remarks(tab) == sizes
  tab.click("Add 4 things")
  expect listed(tab)[2..6] == ["Big box", "Mr Dev", "Desk", "Tree"]
  expect tab.texts(css("aside small"))[2..6] == [sizes[2], sizes[0], sizes[1], sizes[3]]
  tab.click("Go to Desk")
  expect size_and_counts(tab)[0] == "5 ft across" and label_of(tab, "Desk") == "5 ft"

  tab.click("Remove Mr Dev")
  expect rows(tab).has("Desk 4.97 ft (59.6 in)")
}
