import test_tabs { css, open_tab, wait }
import ./reading { drawn, drawn_ratio, figure, open_still }

with test_tabs

test "the first screen has the poodle between its neighbors, at true scale" {
  tab = open_still()
  expect drawn_ratio(tab, "A poodle", "A soccer ball").is_near(60.0 / 22.0, 1e-6)
  expect drawn_ratio(tab, "A grown-up", "A poodle").is_near(170.0 / 60.0, 1e-6)

  (ball, poodle) = (drawn(tab, "A soccer ball"), drawn(tab, "A poodle"))
  expect ball.left + ball.size < poodle.left
  expect poodle.left + poodle.size < drawn(tab, "A grown-up").left
  expect tab.count(figure("The Moon")) == 0
}

test "the wheel zooms out smoothly, and sizes stay true on the way" {
  tab = open_tab("/")
  before = drawn(tab, "A poodle").size
  tab.scroll_by(css("#stage"), 0.0, 300.0)
  wait(80ms)
  midway = drawn(tab, "A poodle").size
  expect drawn_ratio(tab, "A grown-up", "A poodle").is_near(170.0 / 60.0, 1e-6)
  wait(1s)
  expect before > midway > drawn(tab, "A poodle").size
}
