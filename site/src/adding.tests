import test_tabs { BrowserTab, css }
import ./rules/draft { offers }
import ./rules/examples { entry }
import ./tests/helpers/opening { open_still, open_with }
import ./tests/helpers/reading {
  caption_title, drawn, drawn_ratio, expect_drawn_as, listed, saved_roster,
}
import ./tests/helpers/steps { add, fill_in }

with test_tabs

test "a new thing takes its place at true scale, and is there after a reload" {
  tab = open_still()
  tab.click("Add a thing")
  fill_in(tab, "Our goldfish", "4", "inches")
  expect tab.is_checked("fish")
  expect tab.texts(css("figcaption")) == ["It will stand between an apple and a soccer ball."]
  tab.click("Put it on the ladder")
  expect caption_title(tab) == "Our goldfish"
  expect drawn_ratio(tab, "Our goldfish", "An apple").is_near(10.16 / 8.0, 1e-6)
  tab.reload()
  expect listed(tab) == ["A grain of sand", "Our goldfish", "A poodle", "Our school"]
  expect tab.texts(css("aside small"))[1] == "10.2 cm (4 in)"
}

test "things of one size, in different units, are drawn alike and apart" {
  tab = open_still()
  add(tab, "Yard", "1", "yards")
  add(tab, "Feet", "3", "feet")
  add(tab, "Metric", "91.44", "centimeters")
  tab.click("Go to Feet")
  row = ["Yard", "Feet", "Metric"].map(name => drawn(tab, name))
  for i in 1..3 {
    expect row[i].size == row[0].size and row[i - 1].left + row[i - 1].size < row[i].left
  }
}

test "each mistake is explained, and adds nothing" {
  tab = open_still()
  tab.click("Add a thing")
  tab.click("Put it on the ladder")
  expect tab.texts(css("form .alert")) == ["Give it a name."]
  for (number, words) in [
    ("1,5", "plain number"), ("0", "more than zero"), ("93e9", "above"), ("1e-40", "below"),
  ] {
    fill_in(tab, "Thing", number, "light-years")
    tab.click("Put it on the ladder")
    expect tab.has_text(css("form .alert"), words)
  }

  tab.click("Cancel")
  expect listed(tab).size == 3
}

test "a size is read as people write it, and its own unit beats the menu's" {
  set_time_limit(120s)

  tab = open_with([])
  for (typed, row) in [
    ("4 ft 7 in", "1.4 m (55 in)"),
    ("4'7\"", "1.4 m (55 in)"),
    ("4’ 7”", "1.4 m (55 in)"),
    ("3 1/2 Inches", "8.89 cm (3.5 in)"),
    ("3/4", "7.5 mm (0.75 cm)"),
    ("2.5 million km", "2.5 million km (2,500,000 km)"),
    ("3 x 10^8 metres", "300,000 km (300,000,000 m)"),
    ("2e-1m", "20 cm (0.2 m)"),
  ] {
    add(tab, "It", typed, "centimeters")
    expect tab.texts(css("aside li small")) == [row]
    tab.click("Remove It")
  }
}

test "any other size is refused, with what would work" {
  tab = open_still()
  tab.click("Add a thing")
  for (typed, words) in [
    ("1/3 m", "no exact decimal"),
    ("1/0", "no exact decimal"),
    ("4 ft 12 in", "under 12 inches"),
    ("4.5 ft 2 in", "whole feet"),
    ("1,5 m", "plain number"),
    ("12 bananas", "a unit such as"),
    ("2 trillion ly", "above the ladder"),
  ] {
    fill_in(tab, "Thing", typed, "centimeters")
    tab.click("Put it on the ladder")
    expect tab.has_text(css("form .alert"), words)
  }

  expect listed(tab).size == 3
}

test "a form that's closed by accident keeps what was typed, and Cancel clears it" {
  tab = open_still()
  tab.click("Add a thing")
  tab.type("Name", "The old oak")
  tab.press("escape")
  tab.click("Add a thing")
  expect tab.value("Name") == "The old oak"
  tab.click("Cancel")
  tab.click("Add a thing")
  expect tab.value("Name") == ""
}

test "a change moves the thing, and doesn't leak into the next one that's added" {
  tab = open_still()
  tab.click("Change A poodle")
  expect tab.value("Longest side") == "75"
  expect tab.texts(css("figcaption")) == ["It will stand between a soccer ball and a grown-up."]
  tab.type("Unit", "kilometers")
  tab.click("cat")
  tab.click("Save")
  expect listed(tab) == ["A grain of sand", "Our school", "A poodle"]
  expect caption_title(tab) == "A poodle"
  expect tab.attribute(css(`[data-name="A poodle"] use`), "href") == "#shape-cat"

  tab.click("Change A poodle")
  tab.press("escape")
  tab.click("Add a thing")
  expect tab.value("Name") == ""
}

test "two tabs can work at once without losing each other's things" {
  (first, second) = (open_still(), open_still())
  first.click("Add a thing")
  fill_in(first, "Ant", "4", "millimeters")
  add(second, "Town", "3", "miles")
  second.click("Remove A poodle")
  first.click("Put it on the ladder")
  expect listed(first) == ["A grain of sand", "Ant", "Our school", "Town"]
  expect listed(second) == listed(first) and caption_title(second) == "Town"
}

test "the form's preview is at true scale too" {
  tab = open_still()
  tab.click("Add a thing")
  fill_in(tab, "A box", "6", "meters")
  [car, box, bus] = tab.bounding_boxes(css("figure use")) else panic("it shows three things")
  expect (box.width / car.width).is_near(6.0 / 4.5, 0.01)
    and (bus.width / box.width).is_near(2.0, 0.01)
  expect not car.overlaps(box) and not box.overlaps(bus)
}

test "each shape that the form offers is drawn at its true size, and clear of the next thing" {
  set_time_limit(120s)

  tab = open_still()
  for offer in offers {
    tab.click("Change A poodle")
    tab.click(offer.shape.name)
    tab.click("Save")
    expect_drawn_as(tab, "A poodle", offer.shape)
    (ours, next) = (drawn(tab, "A poodle"), drawn(tab, "A grown-up"))
    expect (ours.size / next.size).is_near(75.0 / 170.0, 1e-9)
    expect ours.left + ours.size * F64(offer.shape.width) / 100.0 < next.left
  }
}

test "a new name in one tab doesn't undo a new size from another" {
  (first, second) = (open_still(), open_still())
  first.click("Change A poodle")
  first.type("Name", "Rex")
  second.click("Change A poodle")
  second.type("Longest side", "60")
  second.click("Save")
  first.click("Save")
  expect second.texts(css("aside li"))[1] == "Rex 60 cm"
}

type Field = name | size | shape | color

// A size's number and unit go together, since one tab's 2 with the other's meters is nobody's size.
fn retype(tab: BrowserTab, field: Field, is_late: Bool) {
  match field {
    :name => tab.type("Name", if is_late { "Rex" } else { "Fifi" })
    :size => if is_late { tab.type("Longest side", "2") } else { tab.type("Unit", "meters") }
    :shape => tab.click(if is_late { "cat" } else { "fish" })
    :color => tab.click(if is_late { "blue" } else { "pink" })
  }
}

test "a save changes what was changed in its form, and keeps the rest of the newest entry" {
  set_time_limit(120s)

  (first, second) = (open_still(), open_still())
  for early in Field.all {
    for late in Field.all { expect_both_kept(first, early, second, late) }
  }
}

fn expect_both_kept(first: BrowserTab, early: Field, second: BrowserTab, late: Field) {
  for tab in [first, second] {
    tab.store(:local, "roster", none)
    tab.click("Change A poodle")
  }

  retype(first, early, false)
  retype(second, late, true)
  for tab in [first, second] { tab.click("Save") }

  var expected = entry("A poodle", "75", :centimeter, :dog, :white)
  for (field, typed) in [
    (early, entry("Fifi", "75", :meter, :fish, :pink)),
    (late, entry("Rex", "2", :centimeter, :cat, :blue)),
  ] {
    match field {
      :name => expected.name = typed.name
      :size => expected.measure = typed.measure
      :shape => expected.shape = typed.shape
      :color => expected.color = typed.color
    }
  }

  expect saved_roster(first).entries.get(1) == expected
}
