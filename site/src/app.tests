// The page as a whole. Each subject of README.md's rules has its own file in tests/.
import test_tabs { css }
import ./tests/helpers/opening { open_still }
import ./tests/helpers/steps { add }

with test_tabs

test "on a phone, nothing runs off the side and the caption leaves the scene clear" {
  tab = open_still()
  tab.resize(360, 740)
  add(tab, "W".repeat(40), "1", "meters")
  expect not tab.overflows_horizontally(css("html"))
  expect not tab.bounding_box(css(".caption")).overlaps(tab.bounding_box(css("#stage")))

  tab.click("Whole ladder")
  tab.click("Go to Laniakea")
  expect tab.bounding_box(css("#stage")).y > -1.0
}

test "clicking and typing at random breaks nothing" {
  set_time_limit(120s)

  open_still().run_random_steps(60)
}
