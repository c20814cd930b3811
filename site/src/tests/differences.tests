// The difference between two things that are near in size, on a card and in the scene.
import test_tabs { BrowserTab, css, wait }
import ./helpers/fixtures { open_pasted_class }
import ./helpers/opening { open_still }
import ./helpers/reading { counts, drawn }
import ./helpers/steps { compare_with, paste }

with test_tabs

fn tour_to_first_pupil() -> BrowserTab {
  tab = open_pasted_class()
  tab.click("Take the tour")
  for _ in 0..2 { tab.click("Next stop") }
  tab
}

test "the tour says how much taller the next thing is, if it's near in size" {
  tab = tour_to_first_pupil()
  expect counts(tab) == ["It's just the same size as Eli."]
  tab.click("Next stop")
  expect counts(tab) == ["It takes about 1.08 of these to span Cara. Cara is 10.7 cm taller."]
  tab.click("Next stop")
  expect counts(tab) == ["It takes about 1 of these to span Ben. Ben is 3 mm taller."]
  tab.type("Show sizes in", "Feet and miles")
  expect counts(tab) == ["It takes about 1 of these to span Ben. Ben is 0.118 in taller."]
  tab.type("Show sizes in", "Metric")
  tab.click("Next stop")
  expect counts(tab) == [
    "It takes about 1.21 of these to span a grown-up. A grown-up is 30 cm taller.",
    "It takes about 64.3 of these to span our school.",
  ]
}

test "so do the ordinary card and a comparison" {
  tab = open_pasted_class()
  tab.click("Go to Eli")
  expect counts(tab) == ["It takes about 1.08 of these to span Cara. Cara is 10.7 cm taller."]
  tab.click("Go to Ava")
  compare_with(tab, "Ben")
  expect counts(tab) == ["It takes about 1.09 of these to span Ben. Ben is 11 cm taller."]
}

test "at 1.5 times the size there's no difference, and a second copy" {
  tab = open_still()
  paste(tab, "Stool, 1 m\nDesk, 150")
  tab.click("Add 2 things")
  compare_with(tab, "Desk")
  expect counts(tab) == ["It takes 1.5 of these to span Desk."] and tab.count(css(".copy")) == 2
  expect tab.count(css(".difference")) == 0
}

fn difference_mark(tab: BrowserTab, attribute: Str) -> F64 {
  tab.attribute(css(".difference rect"), attribute)?.to_float() else panic("it's a number")
}

test "the scene marks the difference at true scale, in place of a second copy" {
  tab = tour_to_first_pupil()
  wait(3s)
  expect tab.count(css(".copy")) == 1 and tab.count(css(".difference")) == 0
  tab.click("Next stop")
  wait(3s)
  (eli, cara) = (drawn(tab, "Eli"), drawn(tab, "Cara"))
  expect tab.count(css(".copy")) == 1 and tab.texts(css(".difference text")) == ["10.7 cm"]
  expect (difference_mark(tab, "height") / eli.size).is_near(10.7 / 129.0, 1e-9)
  expect difference_mark(tab, "y").is_near(cara.top, 1e-6)
    and difference_mark(tab, "x").is_near(eli.left, 1e-6)
}

test "along a thing that isn't tall, the mark is at its far end" {
  tab = open_still()
  paste(tab, "Mini car, 4 m\nLong bus, 5 m")
  tab.click("Add 2 things")
  compare_with(tab, "Long bus")
  bus = drawn(tab, "Long bus")
  expect tab.count(css(".copy")) == 1 and tab.texts(css(".difference text")) == ["1 m"]
  expect (difference_mark(tab, "width") / bus.size).is_near(0.2, 1e-9)
  expect difference_mark(tab, "x").is_near(bus.left + 0.8 * bus.size, 1e-6)
}
