import test_tabs { css, open_tab, wait }
import ./rules/examples { bare_ladder }
import ./tests/helpers/opening { open_still }
import ./tests/helpers/reading {
  caption_title, counts, drawn, drawn_ratio, expect_drawn_as, figure,
}
import ./tests/helpers/steps { add }

with test_tabs

test "the first screen has the poodle between its neighbors, at true scale" {
  tab = open_still()
  expect drawn_ratio(tab, "A poodle", "A soccer ball").is_near(75.0 / 22.0, 1e-6)
  expect drawn_ratio(tab, "A grown-up", "A poodle").is_near(170.0 / 75.0, 1e-6)

  (ball, poodle) = (drawn(tab, "A soccer ball"), drawn(tab, "A poodle"))
  expect ball.left + ball.size < poodle.left
  expect poodle.left + poodle.size < drawn(tab, "A grown-up").left
  expect tab.count(figure("The Moon")) == 0
}

test "the wheel zooms out smoothly, and sizes stay true on the way" {
  tab = open_tab("/")
  before = drawn(tab, "A poodle").size
  tab.scroll_by(css("#stage"), 0.0, 300.0)
  wait(80ms)
  midway = drawn(tab, "A poodle").size
  expect drawn_ratio(tab, "A grown-up", "A poodle").is_near(170.0 / 75.0, 1e-6)
  wait(1s)
  expect before > midway > drawn(tab, "A poodle").size
}

test "other units change the labels, and move nothing" {
  tab = open_still()
  before = drawn(tab, "A poodle")
  expect tab.texts(css(".label .name")) == ["A grown-up", "A poodle", "A soccer ball", "An apple"]
  expect tab.texts(css(".label .size")) == ["1.7 m", "75 cm", "22 cm", "8 cm"]
  tab.type("Show sizes in", "Feet and miles")
  expect tab.texts(css(".label .size")) == ["5 ft 7 in", "2.46 ft", "8.66 in", "3.15 in"]
  expect drawn(tab, "A poodle") == before
  tab.reload()
  expect tab.texts(css(".label.ours .size")) == ["2.46 ft"]
}

test "the scale bar is as long as it says" {
  tab = open_still()
  expect tab.texts(css(".scale-bar text")) == ["20 cm"]
  bar = tab.bounding_box(css(".scale-bar path"))
  expect bar.width.is_near(drawn(tab, "A poodle").size * 20.0 / 75.0, 0.1)
}

test "the buttons and the keys climb a rung at a time, and stop at the ends" {
  tab = open_still()
  tab.click("Larger")
  expect caption_title(tab) == "A grown-up"
  expect tab.texts(css(".measure")) == ["1.7 m tall"]
  expect counts(tab) == ["It takes about 2.65 of these to span a car."]
  tab.press("left")
  tab.press("left")
  expect caption_title(tab) == "A soccer ball"
  tab.press("home")
  tab.click("Smaller")
  expect caption_title(tab) == "A proton"
  tab.press("end")
  tab.press("right")
  expect caption_title(tab) == "A patch of the cosmic web"
  expect tab.count(css(".span-count")) == 0
}

test "the ruler goes to a power of ten, and a click goes to a thing" {
  tab = open_still()
  tab.type("Power of ten, in meters", "7")
  expect caption_title(tab) == "The Earth"
  tab.click(figure("The Moon"))
  expect caption_title(tab) == "The Moon"
  expect tab.value("Power of ten, in meters") == "6.5"
}

test "each example is drawn as large as its size says, and clear of the one before" {
  set_time_limit(120s)

  tab = open_still()
  tab.press("home")
  examples = bare_ladder().rungs
  for i in 1..examples.size {
    (smaller, larger) = (examples[i - 1], examples[i])
    while caption_title(tab) != larger.entry.name { tab.press("right") }
    (small, large) = (drawn(tab, smaller.entry.name), drawn(tab, larger.entry.name))
    expect (large.size / small.size).is_near(larger.length.meters() / smaller.length.meters(), 1e-9)
    expect small.left + small.size * F64(smaller.entry.shape.width) / 100.0 < large.left
    expect_drawn_as(tab, larger.entry.name, larger.entry.shape)

    // A bounding box leaves out the width of the pen, which is 11% of the antibody. The paint
    // itself is measured by test/drawings.mjs.
    painted = tab.bounding_box(figure(larger.entry.name))
    longest_side = if larger.entry.shape.is_tall() { painted.height } else { painted.width }
    expect longest_side >= 0.88 * large.size
  }
}

test "the ruler marks an addition at its power of ten" {
  tab = open_still()
  add(tab, "Trip", "100", "kilometers")
  expect tab.count(css("nav circle.ours")) == 4
  (track, mark) = (tab.bounding_box(css(".track")), tab.bounding_boxes(css("nav circle.ours"))[3])
  expect (mark.x + mark.width / 2.0).is_near(track.x + track.width / 2.0, 0.5)
}
