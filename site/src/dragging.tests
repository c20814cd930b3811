import test_tabs { BrowserTab, css, open_blank_tab }
import ./tests/helpers/opening { open_still }
import ./tests/helpers/reading { caption_title, drawn, figure }

with test_tabs

fn compared(tab: BrowserTab) -> List<Text> {
  if tab.is_visible("Put them back") { tab.texts(css(".label .name")) } else { [] }
}

// Picks up the poodle, and holds it over the grown-up.
fn lift_poodle(tab: BrowserTab) {
  tab.hover(figure("A poodle"))
  tab.pointer_down()
  tab.hover(figure("A grown-up"))
}

test "a thing can be dragged from the scene or the list, to the scene or the list" {
  (from, to, names) = each(
    (figure("A poodle"), figure("An apple"), "A poodle, An apple"),
    (figure("An apple"), "Go to Our school", "Our school, An apple"),
    ("Go to Our school", figure("A grown-up"), "Our school, A grown-up"),
    ("Go to A grain of sand", "Go to Our school", "Our school, A grain of sand"),
  )

  tab = open_still()
  tab.drag(from, to)
  expect compared(tab).join(", ") == names and tab.count(css(".tag")) == 0
  tab.click("Go to Our school")
  expect compared(tab).is_empty() and caption_title(tab) == "Our school"
}

test "a carried thing keeps its true size, even through a zoom" {
  tab = open_still()
  lift_poodle(tab)
  expect tab.texts(css(".tag span")) == ["Let go to stand it beside a grown-up"]
  before = tab.bounding_box(css(".carried")).width
  expect before.is_near(drawn(tab, "A poodle").size, 1.0)
  tab.press("right")
  expect tab.bounding_box(css(".carried")).width.is_near(before * 75.0 / 170.0, 1.0)
}

test "a drag comes to nothing if it's called off, brought back or dropped elsewhere" {
  tab = open_still()
  lift_poodle(tab)
  match each(0..3) {
    0 => tab.press("escape")
    1 => tab.hover(figure("A poodle"))
    else => tab.hover(css("h1"))
  }

  tab.pointer_up()
  expect compared(tab).is_empty() and tab.count(css(".tag")) == 0
  expect caption_title(tab) == "A poodle"
}

test "dragging the sky moves along the ladder" {
  tab = open_still()
  tab.point_at(css("#stage"), 650.0, 280.0)
  tab.pointer_down()
  tab.point_at(css("#stage"), 320.0, 280.0)
  tab.pointer_up()
  expect caption_title(tab) == "A grown-up" and compared(tab).is_empty()
}

test "a pinch that starts on a thing zooms, and doesn't carry it" {
  tab = open_blank_tab()
  tab.add_touch_screen()
  tab.set_reduced_motion(true)
  tab.visit("/")
  before = drawn(tab, "A poodle")
  (x, y) = (before.left + before.size / 2.0, before.top + before.size / 2.0)
  tab.finger_down(css("#stage"), x, y)
  tab.finger_down(css("#stage"), x, y - 100.0, finger: 2)
  tab.finger_move(css("#stage"), x, y + 50.0)
  tab.finger_move(css("#stage"), x, y - 150.0, finger: 2)
  expect tab.count(css(".tag")) == 0
  tab.cancel_touch()
  expect drawn(tab, "A poodle").size > 1.5 * before.size
}
