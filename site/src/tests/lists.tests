// The two lists: removing a thing, and the row that's marked.
import test_tabs { BrowserTab, css, open_tab, wait }
import ../rules/examples { entry }
import ./helpers/opening { open_still, open_with }
import ./helpers/reading { caption_title, listed }
import ./helpers/steps { compare_with }

with test_tabs

test "removing a smaller thing leaves the camera where it was, and can be undone" {
  tab = open_still()
  tab.click("Remove A grain of sand")
  expect listed(tab) == ["A poodle", "Our school"] and caption_title(tab) == "A poodle"
  tab.click("Undo")
  expect listed(tab) == ["A grain of sand", "A poodle", "Our school"]
  expect caption_title(tab) == "A poodle"
}

test "once everything is removed, it stays removed" {
  tab = open_still()
  for name in listed(tab) { tab.click("Remove {name}") }
  expect caption_title(tab) == "A grown-up"
  tab.reload()
  expect listed(tab).is_empty() and tab.has_text(css("aside"), "Nothing yet")
}

test "Undo doesn't erase what another tab has saved since" {
  (first, second) = (open_still(), open_still())
  first.click("Change A poodle")
  first.type("Name", "Rex")
  second.click("Remove A poodle")
  first.click("Save")
  second.click("Undo")
  expect listed(first) == ["A grain of sand", "Rex", "Our school"]
}

test "the bridge's icon is tall enough to be made out" {
  tab = open_still()
  tab.click("Whole ladder")
  parts = tab.bounding_boxes(css("[aria-label='Go to The Golden Gate Bridge'] .thumbnail > *"))
  expect parts.any(box => box.width >= 30.0 and box.height >= 20.0)
}

fn open_pupils() -> BrowserTab {
  open_with(
    List.filled_by(28, i => entry("Pupil {i + 1}", "{120 + i}", :centimeter, :person, :teal))
  )
}

fn marked_rows(tab: BrowserTab) -> List<Text> { tab.texts(css("li.current b")) }

fn is_mark_in_sight(tab: BrowserTab) -> Bool {
  (row, panel) = (tab.bounding_box(css("li.current")), tab.bounding_box(css(".listing")))
  panel.y <= row.y and row.y + row.height <= panel.y + panel.height
}

fn top_of(tab: BrowserTab, selector: Str) -> F64 { tab.bounding_box(css(selector)).y }

test "at every stop, the pupil's row is marked and in sight, and the page stays still" {
  set_time_limit(120s)

  (width, height, scrolled) = each((1280, 800, 0.0), (360, 740, 0.0), (360, 740, 200.0))
  tab = open_pupils()
  tab.resize(width, height)
  tab.click("Take the tour")
  if scrolled > 0.0 { tab.scroll_by(css(".caption h2"), 0.0, scrolled) }
  for stop in 1..=28 {
    expect marked_rows(tab) == ["Pupil {stop}"] and is_mark_in_sight(tab)
    tab.press("right")
    expect top_of(tab, ".app") == -scrolled
  }
}

test "in a comparison, the smaller thing is marked, as it's the one that the card names" {
  tab = open_still()
  tab.press("right")
  compare_with(tab, "apple")
  tab.click("Whole ladder")
  expect marked_rows(tab) == ["An apple"] and is_mark_in_sight(tab)
  tab.click("Put them back")
  expect marked_rows(tab) == ["A grown-up"] and is_mark_in_sight(tab)
}

test "the mark is on a stop while the tour travels there, and follows the view in a pause" {
  tab = open_tab("/")
  tab.set_frame_rate(4)
  tab.click("Whole ladder")
  tab.click("Take the tour")
  expect marked_rows(tab) == ["A grain of sand"]
  tab.press("home")
  wait(5s)
  expect marked_rows(tab) == ["A proton"] and is_mark_in_sight(tab)
}

test "the list stays still while a row, the sky or the ruler is dragged, and then catches up" {
  tab = open_still()
  tab.click("Whole ladder")
  tab.hover(each("Go to An apple", css(".scale-bar"), "Power of ten, in meters"))
  before = top_of(tab, "aside ol")
  tab.pointer_down()
  tab.hover(css("h1"))
  tab.press("end")
  wait(1s)
  expect caption_title(tab) == "A patch of the cosmic web" and top_of(tab, "aside ol") == before
  tab.pointer_up()
  wait(1s)
  expect is_mark_in_sight(tab) and top_of(tab, "aside ol") < before
}

test "a row that's clicked stays where it is while the camera travels" {
  tab = open_tab("/")
  tab.set_frame_rate(4)
  tab.click("Whole ladder")
  tab.hover("Go to The Milky Way")
  before = top_of(tab, "aside ol")
  tab.click("Go to The Milky Way")
  always(() => top_of(tab, "aside ol").is_near(before, 6.0), () => wait(4s))
  expect marked_rows(tab) == ["The Milky Way"]
}
