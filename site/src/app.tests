import test_tabs { css, wait }
import ./tests/helpers/opening { open_still }
import ./tests/helpers/reading { caption_title }
import ./tests/helpers/steps { add }

with test_tabs

test "on a phone, nothing runs off the side and the caption leaves the scene clear" {
  tab = open_still()
  tab.resize(360, 740)
  add(tab, "W".repeat(40), "1", "meters")
  expect not tab.overflows_horizontally(css("html"))
  expect not tab.bounding_box(css(".caption")).overlaps(tab.bounding_box(css("#stage")))

  tab.click("Whole ladder")
  tab.click("Go to Laniakea")
  expect tab.bounding_box(css("#stage")).y > -1.0
}

test "clicking and typing at random breaks nothing" {
  set_time_limit(120s)

  open_still().run_random_steps(60)
}

test "on a small laptop, the tour's card doesn't cover what it describes" {
  tab = open_still()
  tab.resize(1024, 600)
  tab.click("Take the tour")
  wait(3s)
  (caption, copies) = (tab.bounding_box(css(".caption")), tab.bounding_boxes(css(".copy")))
  expect copies.size == 5 and not copies.any(box => box.overlaps(caption))
}

test "the arrow keys don't move the scene while a control is using them" {
  tab = open_still()
  tab.press_in(each("Our things", "Stand it beside", "Power of ten, in meters"), "left")
  expect caption_title(tab) == "A poodle"
}
