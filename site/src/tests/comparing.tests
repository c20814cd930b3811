// Standing two things side by side, by a search or a drag.
import test_tabs { BrowserTab, css, open_tab, role, wait }
import ./helpers/opening { open_still }
import ./helpers/reading { caption_title, compared, counts, drawn, drawn_ratio, figure }
import ./helpers/steps { add, compare_with }

with test_tabs

test "two things stand side by side at true scale, and then go back" {
  tab = open_still()
  compare_with(tab, "whale")
  expect tab.count(css(".thing")) == 2
  expect drawn_ratio(tab, "A blue whale", "A poodle").is_near(40.0, 1e-6)
  expect counts(tab) == ["It takes 40 of these to span a blue whale."]
  expect tab.texts(css(".analogy")) == [
    "If a poodle were the size of a pea, a blue whale would measure 40 cm. That's more than a soccer ball.",
  ]

  tab.click("Put them back")
  expect caption_title(tab) == "A poodle" and tab.count(figure("A grown-up")) == 1
}

test "a thing that's too small to see isn't enlarged, but can be zoomed in on" {
  tab = open_still()
  tab.press("end")
  compare_with(tab, "proton")
  expect tab.texts(css(".span-count strong")) == ["about 5.88 × 10³⁹"]
  expect tab.count(figure("A proton")) == 0
  expect tab.texts(css(".label .size")) == ["1.06 billion light-years", "too small to see"]
  tab.click("Smaller")
  expect tab.count(figure("A proton")) == 1
  expect tab.texts(css(".label .size")) == ["too large to fit", "1.7 fm"]
  tab.press("escape")
  expect caption_title(tab) == "A patch of the cosmic web"
}

test "things of one size are said to be so" {
  tab = open_still()
  add(tab, "Desk", "0.75", "meters")
  compare_with(tab, "poodle")
  expect counts(tab) == ["It's just the same size as Desk."]
}

test "removing one of the two ends the comparison for good" {
  tab = open_still()
  tab.type("Stand it beside", "school")
  tab.click(role(:option, name: "Our school"))
  expect tab.is_visible("Put them back")
  tab.click("Remove Our school")
  tab.click("Undo")
  expect not tab.is_visible("Put them back") and caption_title(tab) == "A poodle"
}

test "the copies lie end to end, from one end of the larger thing to the other" {
  (part, whole, count, is_tall) = each(
    ("A poodle", "A car", 6, false),
    ("A poodle", "A grown-up", 3, true),
    ("A grown-up", "A school bus", 8, false),
    ("A game die", "An apple", 5, true),
  )

  tab = open_still()
  tab.click("Whole ladder")
  tab.click("Go to {part}")
  compare_with(tab, whole)
  (small, large) = (drawn(tab, part), drawn(tab, whole))
  stage = tab.bounding_box(css("#stage"))
  copies = tab.bounding_boxes(css(".copy"))
  expect copies.size == count
  for i, box in copies {
    (x, y) = (box.x + box.width / 2.0 - stage.x, box.y + box.height / 2.0 - stage.y)
    along = if is_tall { large.top + large.size - y } else { x - large.left }
    expect (along / small.size).is_near(F64(i) + 0.5, 0.05)
  }
}

test "a comparison starts close to the smaller thing, and zooms out by itself" {
  tab = open_tab("/")
  tab.set_frame_rate(4)
  compare_with(tab, "whale")
  expect drawn(tab, "A poodle").size > 100.0
  wait(5s)
  expect drawn(tab, "A blue whale").size < tab.bounding_box(css("#stage")).width
}

test "the pea sentence names the nearest thing" {
  tab = open_still()
  tab.click("Whole ladder")
  tab.click("Go to An apple")
  compare_with(tab, "grown-up")
  expect tab.texts(css(".analogy")) == [
    "If an apple were the size of a pea, a grown-up would measure 21.3 cm. That's about the size of a soccer ball.",
  ]

  tab.click("Go to A ladybug")
  compare_with(tab, "grown-up")
  expect tab.texts(css(".analogy"))[0].ends_with("measure 2.43 m. That's less than a car.")
}

test "spaces before or after a search make no difference" {
  set_time_limit(120s)

  tab = open_still()
  for (search, first) in [("Moon", "The Moon"), ("school bus", "A school bus"), ("car", "A car")] {
    tab.type("Stand it beside", search)
    offered = tab.texts(css("[role='listbox'] [role='option']"))
    expect offered.first() == first
    for spaced in ["{search} ", "  {search}", "\u{a0}{search}\u{a0}"] {
      tab.type("Stand it beside", spaced)
      expect tab.texts(css("[role='listbox'] [role='option']")) == offered
      expect tab.value("Stand it beside") == spaced
    }
  }

  tab.type("Stand it beside", " ")
  expect tab.texts(css("[role='listbox'] [role='option']")).first() == "A proton"
  compare_with(tab, " school ")
  expect counts(tab) == ["It takes 120 of these to span our school."]
}

// Picks up the poodle, and holds it over the grown-up.
fn lift_poodle(tab: BrowserTab) {
  tab.hover(figure("A poodle"))
  tab.pointer_down()
  tab.hover(figure("A grown-up"))
}

test "a thing can be dragged from the scene or the list, to the scene or the list" {
  (from, to, names) = each(
    (figure("A poodle"), figure("An apple"), "A poodle, An apple"),
    (figure("An apple"), "Go to Our school", "Our school, An apple"),
    ("Go to Our school", figure("A grown-up"), "Our school, A grown-up"),
    ("Go to A grain of sand", "Go to Our school", "Our school, A grain of sand"),
  )

  tab = open_still()
  tab.drag(from, to)
  expect compared(tab).join(", ") == names and tab.count(css(".tag")) == 0
  tab.click("Go to Our school")
  expect compared(tab).is_empty() and caption_title(tab) == "Our school"
}

test "a carried thing keeps its true size, even through a zoom" {
  tab = open_still()
  lift_poodle(tab)
  expect tab.texts(css(".tag span")) == ["Let go to stand it beside a grown-up"]
  before = tab.bounding_box(css(".carried")).width
  expect before.is_near(drawn(tab, "A poodle").size, 1.0)
  tab.press("right")
  expect tab.bounding_box(css(".carried")).width.is_near(before * 75.0 / 170.0, 1.0)
}

test "a drag comes to nothing if it's called off, brought back or dropped elsewhere" {
  tab = open_still()
  lift_poodle(tab)
  match each(0..3) {
    0 => tab.press("escape")
    1 => tab.hover(figure("A poodle"))
    else => tab.hover(css("h1"))
  }

  tab.pointer_up()
  expect compared(tab).is_empty() and tab.count(css(".tag")) == 0
  expect caption_title(tab) == "A poodle"
}
