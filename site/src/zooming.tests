import test_tabs { css, open_tab, wait }
import ./reading { drawn, drawn_ratio, figure, open_still }

with test_tabs

test "the first screen has the poodle between its neighbors, at true scale" {
  tab = open_still()
  expect drawn_ratio(tab, "A poodle", "A soccer ball").is_near(75.0 / 22.0, 1e-6)
  expect drawn_ratio(tab, "A grown-up", "A poodle").is_near(170.0 / 75.0, 1e-6)

  (ball, poodle) = (drawn(tab, "A soccer ball"), drawn(tab, "A poodle"))
  expect ball.left + ball.size < poodle.left
  expect poodle.left + poodle.size < drawn(tab, "A grown-up").left
  expect tab.count(figure("The Moon")) == 0
}

test "the wheel zooms out smoothly, and sizes stay true on the way" {
  tab = open_tab("/")
  before = drawn(tab, "A poodle").size
  tab.scroll_by(css("#stage"), 0.0, 300.0)
  wait(80ms)
  midway = drawn(tab, "A poodle").size
  expect drawn_ratio(tab, "A grown-up", "A poodle").is_near(170.0 / 75.0, 1e-6)
  wait(1s)
  expect before > midway > drawn(tab, "A poodle").size
}

test "other units change the labels, and move nothing" {
  tab = open_still()
  before = drawn(tab, "A poodle")
  expect tab.texts(css(".label .name")) == ["A grown-up", "A poodle", "A soccer ball", "An apple"]
  expect tab.texts(css(".label .size")) == ["1.7 m", "75 cm", "22 cm", "8 cm"]
  tab.type("Show sizes in", "Feet and miles")
  expect tab.texts(css(".label .size")) == ["5.58 ft", "2.46 ft", "8.66 in", "3.15 in"]
  expect drawn(tab, "A poodle") == before
  tab.reload()
  expect tab.texts(css(".label.ours .size")) == ["2.46 ft"]
}

test "the scale bar is as long as it says" {
  tab = open_still()
  expect tab.texts(css(".scale-bar text")) == ["20 cm"]
  bar = tab.bounding_box(css(".scale-bar path"))
  expect bar.width.is_near(drawn(tab, "A poodle").size * 20.0 / 75.0, 0.1)
}
