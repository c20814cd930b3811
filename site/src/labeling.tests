import test_tabs { BrowserTab, css }
import ./reading { add, caption_title, compare_with, open_still }

with test_tabs

// On a phone, five children of one height stand closer together than their names are wide.
fn open_on_classmates() -> BrowserTab {
  tab = open_still()
  tab.resize(360, 740)
  for name in ["Eve", "Dee", "Cat", "Bea", "Ann"] {
    add(tab, "{name}, our student", "130", "centimeters")
  }

  tab.click("Go to Cat, our student")
  tab
}

test "on a phone, the child in the middle of a row has her own label" {
  tab = open_on_classmates()
  expect tab.texts(css(".label[opacity='1'] .name")).has("Cat, our student")
}

test "on a phone, both labels of a comparison can be read" {
  (part, small, whole, large) = each(
    ("Ant", "0.004", "Tower", "90"),
    ("Our smallest ant", "0.004", "All we can see", "1e25"),
    ("Half of it", "5e24", "All we can see", "1e25"),
  )

  tab = open_still()
  tab.resize(360, 740)
  add(tab, part, small, "meters")
  add(tab, whole, large, "meters")
  compare_with(tab, part)
  for line in [".label .name", ".label .size"] {
    [right, left] = tab.bounding_boxes(css(line)) else panic("there are two labels")
    expect 0.0 <= left.x and left.x + left.width < right.x and right.x + right.width <= 360.0
  }
}

test "a click on a label goes to the thing that it names" {
  tab = open_still()
  tab.click(css(".label .name", text: "An apple"))
  expect caption_title(tab) == "An apple"
}
