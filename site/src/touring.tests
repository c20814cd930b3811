import test_tabs { BrowserTab, css, open_tab, wait }
import ./tests/helpers/opening { open_still }
import ./tests/helpers/reading { caption_title, drawn, figure, listed }
import ./tests/helpers/steps { add }

with test_tabs

fn stop_and_counts(tab: BrowserTab) -> List<Text> {
  tab.texts(css(".eyebrow, .caption h2, .span-count"))
}

test "the tour stops at each addition, and says how many span the next" {
  tab = open_still()
  tab.click("Take the tour")
  expect stop_and_counts(tab) == [
    "Stop 1 of 3",
    "A grain of sand",
    "It takes 5 of these to span a snowflake.",
    "It takes 1,500 of these to span a poodle.",
  ]

  tab.click("Next stop")
  expect stop_and_counts(tab) == [
    "Stop 2 of 3",
    "A poodle",
    "It takes about 2.27 of these to span a grown-up.",
    "It takes 120 of these to span our school.",
  ]

  tab.press("right")
  expect stop_and_counts(tab) == [
    "Stop 3 of 3",
    "Our school",
    "It takes about 1.23 of these to span the Saturn V rocket. The Saturn V rocket is 21 m bigger.",
  ]
  tab.click("Finish")
  expect tab.is_visible("Take the tour")
}

test "ties and the ends of the ladder each get one stop" {
  tab = open_still()
  add(tab, "Most", "1e25", "meters")
  add(tab, "Twin", "0.75", "meters")
  add(tab, "Least", "1", "femtometers")
  tab.click("Take the tour")
  var seen = List<Text>()
  while tab.is_visible("End the tour") {
    seen.push(caption_title(tab))
    expect tab.count(css(".span-count")) > 0
    tab.press("right")
  }

  expect seen == ["Least", "A grain of sand", "A poodle", "Twin", "Our school", "Most"]
}

test "the tour travels to a stop, lays out the copies, and waits there" {
  tab = open_tab("/")
  tab.set_frame_rate(4)
  tab.click("Take the tour")
  expect tab.count(css(".copy")) == 0
  wait(1m)
  expect caption_title(tab) == "A grain of sand" and drawn(tab, "A grain of sand").size > 50.0
  expect tab.count(css(".copy")) == 5
}

test "a comparison in the middle of the tour leads back to the same stop" {
  tab = open_still()
  tab.click("Take the tour")
  tab.click("Show me that")
  expect tab.texts(css(".label .name")) == ["A poodle", "A grain of sand"]
  tab.press("escape")
  expect tab.is_visible("Stop 1 of 3") and tab.count(figure("A snowflake")) == 1
  tab.press("escape")
  wait(5s)
  expect not tab.is_visible("Stop 1 of 3") and tab.count(css(".copy")) == 0
}

test "changing the entries ends the tour, and with none there's no tour to take" {
  tab = open_still()
  tab.click("Take the tour")
  tab.click("Remove Our school")
  expect tab.is_enabled("Take the tour")
  for name in listed(tab) { tab.click("Remove {name}") }
  expect tab.is_disabled("Take the tour")
}

test "Back returns to the stop before, and no further than the first" {
  tab = open_still()
  tab.click("Take the tour")
  tab.click("Next stop")
  tab.click("Back")
  expect caption_title(tab) == "A grain of sand" and tab.is_disabled("Back")
  tab.press("left")
  expect tab.is_visible("Stop 1 of 3")
  tab.press("right")
  expect tab.is_visible("Stop 2 of 3")
}
