// How things are drawn and labeled, and which examples stand among them.
import test_tabs { BrowserTab, css }
import ../rules/examples { bare_ladder }
import ../rules/offers { offers }
import ./helpers/opening { open_still }
import ./helpers/reading { caption_title, drawn, drawn_ratio, expect_drawn_as, figure, listed }
import ./helpers/steps { add, compare_with, paste_people }

with test_tabs

test "the first screen has the poodle between its neighbors, at true scale" {
  tab = open_still()
  expect drawn_ratio(tab, "A poodle", "A soccer ball").is_near(75.0 / 22.0, 1e-6)
  expect drawn_ratio(tab, "A grown-up", "A poodle").is_near(170.0 / 75.0, 1e-6)

  (ball, poodle) = (drawn(tab, "A soccer ball"), drawn(tab, "A poodle"))
  expect ball.left + ball.size < poodle.left
  expect poodle.left + poodle.size < drawn(tab, "A grown-up").left
  expect tab.count(figure("The Moon")) == 0
}

test "each example is drawn as large as its size says, and clear of the one before" {
  set_time_limit(120s)

  tab = open_still()
  tab.press("home")
  examples = bare_ladder().rungs
  for i in 1..examples.size {
    (smaller, larger) = (examples[i - 1], examples[i])
    while caption_title(tab) != larger.entry.name { tab.press("right") }
    (small, large) = (drawn(tab, smaller.entry.name), drawn(tab, larger.entry.name))
    expect (large.size / small.size).is_near(larger.length.meters() / smaller.length.meters(), 1e-9)
    expect small.left + small.size * F64(smaller.entry.shape.width) / 100.0 < large.left
    expect_drawn_as(tab, larger.entry.name, larger.entry.shape)

    // A bounding box leaves out the width of the pen, which is 11% of the antibody. The paint
    // itself is measured by test/drawings.mjs.
    painted = tab.bounding_box(figure(larger.entry.name))
    longest_side = if larger.entry.shape.is_tall() { painted.height } else { painted.width }
    expect longest_side >= 0.88 * large.size
  }
}

test "things of one size, in different units, are drawn alike and apart" {
  tab = open_still()
  add(tab, "Yard", "1", "yards")
  add(tab, "Feet", "3", "feet")
  add(tab, "Metric", "91.44", "centimeters")
  tab.click("Go to Feet")
  row = ["Yard", "Feet", "Metric"].map(name => drawn(tab, name))
  for i in 1..3 {
    expect row[i].size == row[0].size and row[i - 1].left + row[i - 1].size < row[i].left
  }
}

test "each shape that the form offers is drawn at its true size, and clear of the next thing" {
  set_time_limit(120s)

  tab = open_still()
  for offer in offers {
    tab.click("Change A poodle")
    tab.click(offer.shape.name)
    tab.click("Save")
    expect_drawn_as(tab, "A poodle", offer.shape)
    (ours, next) = (drawn(tab, "A poodle"), drawn(tab, "A grown-up"))
    expect (ours.size / next.size).is_near(75.0 / 170.0, 1e-9)
    expect ours.left + ours.size * F64(offer.shape.width) / 100.0 < next.left
  }
}

test "the scale bar is as long as it says" {
  tab = open_still()
  expect tab.texts(css(".scale-bar text")) == ["20 cm"]
  bar = tab.bounding_box(css(".scale-bar path"))
  expect bar.width.is_near(drawn(tab, "A poodle").size * 20.0 / 75.0, 0.1)
}

test "the spare examples stay out after a reload, and can't be searched for" {
  tab = open_still()
  tab.click("Whole ladder")
  expect listed(tab).size == 70
  tab.click("Examples only in empty stretches")
  tab.reload()
  tab.click("Whole ladder")
  expect tab.is_checked("Examples only in empty stretches") and listed(tab).size == 54
  tab.type("Stand it beside", "soccer")
  expect tab.is_visible("Nothing on the ladder has that name.")
}

test "an example comes back to fill the stretch that a removed thing leaves" {
  tab = open_still()
  add(tab, "Field trip", "200", "kilometers")
  tab.click("Whole ladder")
  tab.click("Examples only in empty stretches")
  expect caption_title(tab) == "Field trip"
  expect listed(tab).join(", ").contains("An apple, A poodle, A car")
  tab.click("Remove A poodle")
  expect listed(tab).join(", ").contains("An apple, A soccer ball, A grown-up")
}

test "a label cuts a long name short, and shorter on a phone, but the card has all of it" {
  tab = open_still()
  tab.resize(1280, 800)
  paste_people(tab, "Maximiliana Featherstonehaugh-Smith, 129")
  tab.click("Add 1 thing")
  expect tab.texts(css(".label .name")).has("Maximiliana Featherstonehaugh-…")
  tab.resize(360, 740)
  expect tab.texts(css(".label .name")).has("Maximiliana Feat…")
  expect caption_title(tab) == "Maximiliana Featherstonehaugh-Smith"
}

// On a phone, five children of one height stand closer together than their names are wide.
fn open_on_classmates() -> BrowserTab {
  tab = open_still()
  tab.resize(360, 740)
  for name in ["Ann", "Bea", "Cat", "Dee", "Eve"] {
    add(tab, "{name}, our student", "130", "centimeters")
  }

  tab.click("Go to Cat, our student")
  tab
}

test "on a phone, the child in the middle of a row has her own label" {
  tab = open_on_classmates()
  expect tab.texts(css(".label[opacity='1'] .name")).has("Cat, our student")
}

test "on a phone, both labels of a comparison can be read" {
  (part, small, whole, large) = each(
    ("Ant", "0.004", "Tower", "90"),
    ("Our smallest ant", "0.004", "All we can see", "1e25"),
    ("Half of it", "5e24", "All we can see", "1e25"),
  )

  tab = open_still()
  tab.resize(360, 740)
  add(tab, part, small, "meters")
  add(tab, whole, large, "meters")
  compare_with(tab, part)
  for line in [".label .name", ".label .size"] {
    [right, left] = tab.bounding_boxes(css(line)) else panic("there are two labels")
    expect 0.0 <= left.x and left.x + left.width < right.x and right.x + right.width <= 360.0
  }
}

test "a click on a label goes to the thing that it names" {
  tab = open_still()
  tab.click(css(".label .name", text: "An apple"))
  expect caption_title(tab) == "An apple"
}

test "either end of any label stands for its thing, in a click, a drag or a drop" {
  set_time_limit(120s)

  (tab, home) = (open_on_classmates(), each("Cat, our student", "A poodle"))
  tab.click("Go to {home}")
  names = tab.texts(css(".label .name"))
  expect names.size >= 2
  for i, name in names {
    for share in [0.1, 0.9] {
      tab.click("Go to {home}")
      point_at_label(tab, name, share)
      tab.pointer_down()
      tab.pointer_up()
      expect caption_title(tab) == name

      tab.click("Go to {home}")
      other = names[(i + 1) % names.size]
      point_at_label(tab, name, share)
      tab.pointer_down()
      point_at_label(tab, other, share)
      tab.pointer_up()
      expect tab.is_visible("Put them back")
      expect tab.texts(css(".label .name")).sorted() == [name, other].sorted()
    }
  }
}

fn point_at_label(tab: BrowserTab, name: Str, share: F64) {
  (stage, text) =
    (tab.bounding_box(css("#stage")), tab.bounding_box(css(".label .name", text: name)))
  tab.point_at(css("#stage"), text.x + share * text.width - stage.x, text.y + 8.0 - stage.y)
}
