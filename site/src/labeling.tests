import test_tabs { BrowserTab, css }
import ./tests/helpers/opening { open_still }
import ./tests/helpers/reading { caption_title }
import ./tests/helpers/steps { add, compare_with }

with test_tabs

// On a phone, five children of one height stand closer together than their names are wide.
fn open_on_classmates() -> BrowserTab {
  tab = open_still()
  tab.resize(360, 740)
  for name in ["Ann", "Bea", "Cat", "Dee", "Eve"] {
    add(tab, "{name}, our student", "130", "centimeters")
  }

  tab.click("Go to Cat, our student")
  tab
}

test "on a phone, the child in the middle of a row has her own label" {
  tab = open_on_classmates()
  expect tab.texts(css(".label[opacity='1'] .name")).has("Cat, our student")
}

test "on a phone, both labels of a comparison can be read" {
  (part, small, whole, large) = each(
    ("Ant", "0.004", "Tower", "90"),
    ("Our smallest ant", "0.004", "All we can see", "1e25"),
    ("Half of it", "5e24", "All we can see", "1e25"),
  )

  tab = open_still()
  tab.resize(360, 740)
  add(tab, part, small, "meters")
  add(tab, whole, large, "meters")
  compare_with(tab, part)
  for line in [".label .name", ".label .size"] {
    [right, left] = tab.bounding_boxes(css(line)) else panic("there are two labels")
    expect 0.0 <= left.x and left.x + left.width < right.x and right.x + right.width <= 360.0
  }
}

test "a click on a label goes to the thing that it names" {
  tab = open_still()
  tab.click(css(".label .name", text: "An apple"))
  expect caption_title(tab) == "An apple"
}

test "either end of any label stands for its thing, in a click, a drag or a drop" {
  set_time_limit(120s)

  (tab, home) = (open_on_classmates(), each("Cat, our student", "A poodle"))
  tab.click("Go to {home}")
  names = tab.texts(css(".label .name"))
  expect names.size >= 2
  for i, name in names {
    for share in [0.1, 0.9] {
      tab.click("Go to {home}")
      point_at_label(tab, name, share)
      tab.pointer_down()
      tab.pointer_up()
      expect caption_title(tab) == name

      tab.click("Go to {home}")
      other = names[(i + 1) % names.size]
      point_at_label(tab, name, share)
      tab.pointer_down()
      point_at_label(tab, other, share)
      tab.pointer_up()
      expect tab.is_visible("Put them back")
      expect tab.texts(css(".label .name")).sorted() == [name, other].sorted()
    }
  }
}

fn point_at_label(tab: BrowserTab, name: Str, share: F64) {
  (stage, text) =
    (tab.bounding_box(css("#stage")), tab.bounding_box(css(".label .name", text: name)))
  tab.point_at(css("#stage"), text.x + share * text.width - stage.x, text.y + 8.0 - stage.y)
}
