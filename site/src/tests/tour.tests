// The tour's stops, and pausing it.
import test_tabs { BrowserTab, css, open_tab, wait }
import ../rules/examples { entry }
import ./helpers/fixtures { open_class }
import ./helpers/opening { open_still, open_with }
import ./helpers/reading { caption_title, drawn, figure, listed }
import ./helpers/steps { add, compare_with, paste_people }

with test_tabs

fn stop_and_counts(tab: BrowserTab) -> List<Text> {
  tab.texts(css(".eyebrow, .caption h2, .span-count"))
}

test "the tour stops at each addition, and says how many span the next" {
  tab = open_still()
  tab.click("Take the tour")
  expect stop_and_counts(tab) == [
    "Stop 1 of 3",
    "A grain of sand",
    "It takes 5 of these to span a snowflake.",
    "It takes 1,500 of these to span a poodle.",
  ]

  tab.click("Next stop")
  expect stop_and_counts(tab) == [
    "Stop 2 of 3",
    "A poodle",
    "It takes about 2.27 of these to span a grown-up.",
    "It takes 120 of these to span our school.",
  ]

  tab.press("right")
  expect stop_and_counts(tab) == [
    "Stop 3 of 3",
    "Our school",
    "It takes about 1.23 of these to span the Saturn V rocket. The Saturn V rocket is 21 m bigger.",
  ]
  tab.click("Finish")
  expect tab.is_visible("Take the tour")
}

// This is README.md's example.
test "a pasted class is toured among the samples" {
  tab = open_still()
  paste_people(tab, "Ava, 129\nBen, 1.4 m\nCara, 4 ft 7 in")
  expect tab.is_visible("3 to add, 0 already here, 0 refused")
  tab.click("Add 3 things")
  tab.click("Take the tour")
  for _ in 0..2 { tab.click("Next stop") }
  expect stop_and_counts(tab)
    == ["Stop 3 of 6", "Ava", "It takes about 1.08 of these to span Cara. Cara is 10.7 cm taller."]
}

test "ties and the ends of the ladder each get one stop" {
  tab = open_still()
  add(tab, "Most", "1e25", "meters")
  add(tab, "Twin", "0.75", "meters")
  add(tab, "Least", "1", "femtometers")
  tab.click("Take the tour")
  var seen = List<Text>()
  while tab.is_visible("End the tour") {
    seen.push(caption_title(tab))
    expect tab.count(css(".span-count")) > 0
    tab.press("right")
  }

  expect seen == ["Least", "A grain of sand", "A poodle", "Twin", "Our school", "Most"]
}

test "the tour travels to a stop, lays out the copies, and waits there" {
  tab = open_tab("/")
  tab.set_frame_rate(4)
  tab.click("Take the tour")
  expect tab.count(css(".copy")) == 0
  wait(1m)
  expect caption_title(tab) == "A grain of sand" and drawn(tab, "A grain of sand").size > 50.0
  expect tab.count(css(".copy")) == 5
}

test "a comparison in the middle of the tour leads back to the same stop" {
  tab = open_still()
  tab.click("Take the tour")
  tab.click("Show me that")
  expect tab.texts(css(".label .name")) == ["A poodle", "A grain of sand"]
  tab.press("escape")
  expect tab.is_visible("Stop 1 of 3") and tab.count(figure("A snowflake")) == 1
  tab.press("escape")
  wait(5s)
  expect not tab.is_visible("Stop 1 of 3") and tab.count(css(".copy")) == 0
}

test "changing the entries ends the tour, and with none there's no tour to take" {
  tab = open_still()
  tab.click("Take the tour")
  tab.click("Remove Our school")
  expect tab.is_enabled("Take the tour")
  for name in listed(tab) { tab.click("Remove {name}") }
  expect tab.is_disabled("Take the tour")
}

test "Back returns to the stop before, and no further than the first" {
  tab = open_still()
  tab.click("Take the tour")
  tab.click("Next stop")
  tab.click("Back")
  expect caption_title(tab) == "A grain of sand" and tab.is_disabled("Back")
  tab.press("left")
  expect tab.is_visible("Stop 1 of 3")
  tab.press("right")
  expect tab.is_visible("Stop 2 of 3")
}

test "on a small laptop, the tour's card doesn't cover what it describes" {
  tab = open_still()
  tab.resize(1024, 600)
  tab.click("Take the tour")
  wait(3s)
  (caption, copies) = (tab.bounding_box(css(".caption")), tab.bounding_boxes(css(".copy")))
  expect copies.size == 5 and not copies.any(box => box.overlaps(caption))
}

fn headings(tab: BrowserTab) -> List<Text> {
  tab.texts(css(".eyebrow, .caption > button, .caption h2"))
}

fn tour_to_second_stop() -> BrowserTab {
  tab = open_class()
  tab.click("Take the tour")
  tab.click("Next stop")
  tab
}

test "going elsewhere pauses the tour, and its button resumes it at that stop" {
  tab = tour_to_second_stop()
  tab.press("end")
  expect headings(tab) == ["Back to stop 2 of 3", "A patch of the cosmic web"]
  tab.press("left")
  expect headings(tab) == ["Back to stop 2 of 3", "Laniakea"]
  tab.click("Back to stop 2 of 3")
  expect headings(tab) == ["Stop 2 of 3", "Ava"]
  tab.click("Next stop")
  expect headings(tab) == ["Stop 3 of 3", "Ben"]
}

type Way = home | button | ruler | wheel | sky | drawing | row

fn wander(tab: BrowserTab, way: Way) {
  match way {
    :home => tab.press("home")
    :button => tab.click("Larger")
    :ruler => tab.type("Power of ten, in meters", "7")
    :wheel => for _ in 0..4 { tab.scroll_by(css("#stage"), 0.0, 120.0) }
    :sky => {
      tab.point_at(css("#stage"), 800.0, 10.0)
      tab.pointer_down()
      tab.point_at(css("#stage"), 450.0, 10.0)
      tab.pointer_up()
    }
    :drawing => tab.click(css(".thing.stacked + .thing"))
    :row => tab.click("Go to home")
  }
}

test "each entry has one stop, whichever way the tour is left, and however often" {
  set_time_limit(120s)

  tab = open_with(Way.all.map(way => entry(way.name, "130", :centimeter, :person, :red)))
  tab.click("Take the tour")
  for i, way in Way.all {
    for _ in 0..2 {
      wait(2s)
      wander(tab, way)
      expect caption_title(tab) != way.name
      tab.click("Back to stop {i + 1} of 7")
      expect headings(tab) == ["Stop {i + 1} of 7", way.name]
    }

    tab.press("right")
  }

  expect tab.is_visible("Take the tour")
}

test "neither coming back to the stop nor a comparison resumes the tour" {
  tab = tour_to_second_stop()
  tab.click("Go to Ben")
  tab.press("left")
  wait(5s)
  expect headings(tab) == ["Back to stop 2 of 3", "Ava"] and tab.count(css(".copy")) == 0
  compare_with(tab, "whale")
  tab.click("Put them back")
  expect headings(tab) == ["Back to stop 2 of 3", "Ava"]
}

test "whatever ends a tour ends a paused one, and the next starts afresh" {
  tab = tour_to_second_stop()
  tab.press("end")
  match each(0..3) {
    0 => tab.press("escape")
    1 => tab.click("End the tour")
    else => tab.click("Remove Ben")
  }

  expect headings(tab) == ["A patch of the cosmic web"]
  tab.click("Take the tour")
  expect headings(tab)[0].starts_with("Stop 1 of")
}

test "a comparison doesn't pause the tour, and nor does a zoom that stays with the stop" {
  tab = open_class()
  tab.click("Take the tour")
  tab.click("Show me that")
  tab.press("left")
  tab.press("end")
  tab.click(figure("Ava"))
  tab.click("Put them back")
  expect headings(tab) == ["Stop 1 of 3", "Our goldfish"]
  tab.scroll_by(css("#stage"), 0.0, 20.0)
  expect headings(tab) == ["Stop 1 of 3", "Our goldfish"]
}

test "the tour's own travel doesn't pause it, but cutting that short does" {
  tab = open_tab("/")
  tab.set_frame_rate(4)
  tab.click("Take the tour")
  always(() => headings(tab) == ["Stop 1 of 3", "A grain of sand"], () => wait(8s))
  tab.click("Next stop")
  wait(500ms)
  tab.scroll_by(css("#stage"), 0.0, 20.0)
  wait(5s)
  expect headings(tab)[0] == "Back to stop 2 of 3" and caption_title(tab) != "A poodle"
}
