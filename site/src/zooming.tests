import test_tabs { css, open_tab, wait }
import ./tests/helpers/opening { open_still }
import ./tests/helpers/reading { caption_title, counts, drawn, drawn_ratio, figure }
import ./tests/helpers/steps { add }

with test_tabs

test "the wheel zooms out smoothly, and sizes stay true on the way" {
  tab = open_tab("/")
  before = drawn(tab, "A poodle").size
  tab.scroll_by(css("#stage"), 0.0, 300.0)
  wait(80ms)
  midway = drawn(tab, "A poodle").size
  expect drawn_ratio(tab, "A grown-up", "A poodle").is_near(170.0 / 75.0, 1e-6)
  wait(1s)
  expect before > midway > drawn(tab, "A poodle").size
}

test "the buttons and the keys climb a rung at a time, and stop at the ends" {
  tab = open_still()
  tab.click("Larger")
  expect caption_title(tab) == "A grown-up"
  expect tab.texts(css(".measure")) == ["1.7 m tall"]
  expect counts(tab) == ["It takes about 2.65 of these to span a car."]
  tab.press("left")
  tab.press("left")
  expect caption_title(tab) == "A soccer ball"
  tab.press("home")
  tab.click("Smaller")
  expect caption_title(tab) == "A proton"
  tab.press("end")
  tab.press("right")
  expect caption_title(tab) == "A patch of the cosmic web"
  expect tab.count(css(".span-count")) == 0
}

test "the ruler goes to a power of ten, and a click goes to a thing" {
  tab = open_still()
  tab.type("Power of ten, in meters", "7")
  expect caption_title(tab) == "The Earth"
  tab.click(figure("The Moon"))
  expect caption_title(tab) == "The Moon"
  expect tab.value("Power of ten, in meters") == "6.5"
}

test "the ruler marks an addition at its power of ten" {
  tab = open_still()
  add(tab, "Trip", "100", "kilometers")
  expect tab.count(css("nav circle.ours")) == 4
  (track, mark) = (tab.bounding_box(css(".track")), tab.bounding_boxes(css("nav circle.ours"))[3])
  expect (mark.x + mark.width / 2.0).is_near(track.x + track.width / 2.0, 0.5)
}
