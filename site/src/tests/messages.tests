// Where a message such as "Removed…" goes.
import test_tabs { BrowserTab, css, wait }
import ../rules/examples { entry }
import ./helpers/opening { open_still, open_with }
import ./helpers/reading { listed }
import ./helpers/steps { paste }

with test_tabs

fn expect_nothing_covered(tab: BrowserTab, window_height: Int) {
  (pile, newest) =
    (tab.bounding_box(css(".toasts")), tab.bounding_boxes(css(".toast")).min_by(box => box.y))
  expect not tab.bounding_boxes(css(".label, .caption, .scale-bar")).any(box => box.overlaps(pile))
  expect newest is some(box)
    and 0.0 <= box.y
    and box.y + box.height <= pile.y + pile.height <= F64(window_height)
}

test "the message with Undo covers no label and no card of the tour" {
  (width, height) = each((1280, 800), (360, 740), (961, 521), (740, 360))
  tab = open_still()
  tab.resize(width, height)
  tab.click("Remove Our school")
  expect_nothing_covered(tab, height)
  tab.click("Take the tour")
  expect_nothing_covered(tab, height)
  wait(3s)
  expect_nothing_covered(tab, height)
  tab.click("Undo")
  expect listed(tab).size == 3
}

test "nor does a pile of them, wherever a phone is scrolled to" {
  tab = open_with(List.filled_by(16, i => entry("Pupil {i}", "130", :centimeter, :person, :red)))
  tab.resize(360, 740)
  for i in 0..8 { tab.press_in("Remove Pupil {i}", "enter") }
  tab.click("Take the tour")

  // This step fails if the pile has spilled out of its box, over the label.
  tab.hover(css(".label .name", text: "Pupil 8"))
  for _ in 0..10 {
    expect_nothing_covered(tab, 740)
    tab.scroll_by(css(".caption .row"), 0.0, 50.0)
  }

  expect tab.bounding_box(css(".app")).y < -400.0
}

test "a message doesn't cover a form's buttons" {
  tab = open_still()
  tab.resize(360, 740)
  tab.click("Remove Our school")
  tab.click("Add a thing")
  expect not tab.bounding_boxes(css("footer button"))
    .any(box => box.overlaps(tab.bounding_box(css(".toast"))))
}

test "nor those of a list's box, which stays open for its refused lines" {
  (width, height) = each((360, 740), (412, 915), (740, 360))
  tab = open_still()
  tab.resize(width, height)
  paste(tab, "Name\nAva, 129")
  tab.click("Add 1 thing")
  for box in tab.bounding_boxes(css("footer button")) {
    expect not box.overlaps(tab.bounding_box(css(".toast"))) and box.y + box.height < F64(height)
  }
}
