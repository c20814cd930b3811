// Adding and changing a thing, in one tab or in two at once.
import test_tabs { BrowserTab, css, role, wait }
import ../rules/examples { entry }
import ./helpers/opening { link_with, open_still, open_with }
import ./helpers/reading { caption_title, drawn_ratio, listed, saved_roster }
import ./helpers/steps { add, fill_in, paste_people, share }

with test_tabs

test "a new thing takes its place at true scale, and is there after a reload" {
  tab = open_still()
  tab.click("Add a thing")
  fill_in(tab, "Our goldfish", "4", "inches")
  expect tab.is_checked("fish")
  expect tab.texts(css("figcaption")) == ["It will stand between an apple and a soccer ball."]
  tab.click("Put it on the ladder")
  expect caption_title(tab) == "Our goldfish"
  expect drawn_ratio(tab, "Our goldfish", "An apple").is_near(10.16 / 8.0, 1e-6)
  tab.reload()
  expect listed(tab) == ["A grain of sand", "Our goldfish", "A poodle", "Our school"]
  expect tab.texts(css("aside small"))[1] == "10.2 cm (4 in)"
}

test "each mistake is explained, and adds nothing" {
  tab = open_still()
  tab.click("Add a thing")
  tab.click("Put it on the ladder")
  expect tab.texts(css("form .alert")) == ["Give it a name."]
  for (number, words) in [
    ("1,5", "plain number"), ("0", "more than zero"), ("93e9", "above"), ("1e-40", "below"),
  ] {
    fill_in(tab, "Thing", number, "light-years")
    tab.click("Put it on the ladder")
    expect tab.has_text(css("form .alert"), words)
  }

  tab.click("Cancel")
  expect listed(tab).size == 3
}

test "the preview names the neighbors at either end of the ladder, and none beyond it" {
  tab = open_still()
  tab.click("Add a thing")
  expect tab.texts(css("figcaption")) == ["Type its size to see what it will stand beside."]
  for (size, sentence) in [
    ("1 fm", "It will stand beside a proton."),
    ("1e25 m", "It will stand between Laniakea and a patch of the cosmic web."),
    ("2e25 m", "Type its size to see what it will stand beside."),
  ] {
    tab.type("Longest side", size)
    expect tab.texts(css("figcaption")) == [sentence]
  }
}

test "the form's preview is at true scale too" {
  tab = open_still()
  tab.click("Add a thing")
  fill_in(tab, "A box", "6", "meters")
  [car, box, bus] = tab.bounding_boxes(css("figure use")) else panic("it shows three things")
  expect (box.width / car.width).is_near(6.0 / 4.5, 0.01)
    and (bus.width / box.width).is_near(2.0, 0.01)
  expect not car.overlaps(box) and not box.overlaps(bus)
}

test "a change moves the thing, and doesn't leak into the next one that's added" {
  tab = open_still()
  tab.click("Change A poodle")
  expect tab.value("Longest side") == "75"
  expect tab.texts(css("figcaption")) == ["It will stand between a soccer ball and a grown-up."]
  tab.type("Unit", "kilometers")
  tab.click("cat")
  tab.click("Save")
  expect listed(tab) == ["A grain of sand", "Our school", "A poodle"]
  expect caption_title(tab) == "A poodle"
  expect tab.attribute(css(`[data-name="A poodle"] use`), "href") == "#shape-cat"

  tab.click("Change A poodle")
  tab.press("escape")
  tab.click("Add a thing")
  expect tab.value("Name") == ""
}

test "the keyboard can find out a shape's name, as the mouse can" {
  tab = open_still()
  tab.click("Add a thing")
  tab.press_in("ball", "right")
  wait(1s)
  expect tab.texts(role(:tooltip)) == ["box"]
}

test "a form that's closed by accident keeps what was typed, and Cancel clears it" {
  tab = open_still()
  tab.click("Add a thing")
  tab.type("Name", "The old oak")
  tab.press("escape")
  tab.click("Add a thing")
  expect tab.value("Name") == "The old oak"
  tab.click("Cancel")
  tab.click("Add a thing")
  expect tab.value("Name") == ""
}

test "a half-typed thing is still there after a look at another's form" {
  tab = open_still()
  tab.click("Add a thing")
  tab.type("Name", "The old oak")
  tab.press("escape")
  tab.click("Change A poodle")
  tab.click("Cancel")
  tab.click("Add a thing")
  expect tab.value("Name") == "The old oak"
}

test "a half-made change is still there after its form is closed by accident" {
  tab = open_still()
  tab.click("Change A poodle")
  tab.type("Name", "Rex")
  tab.press("escape")
  tab.click("Change A poodle")
  expect tab.value("Name") == "Rex"
}

table Form | button: Str         | first_size: Str {
  new      | "Add a thing"       | ""
  poodle   | "Change A poodle"   | "75"
  school   | "Change Our school" | "90"
}

type Ending = close | cancel | save

// Each form is left half typed across each kind of visit to each form.
fn visits() -> List<(Form, Ending)> {
  var all = List<(Form, Ending)>()
  for waiting in Form.all {
    for other in Form.all {
      for ending in Ending.all { all += [(waiting, Ending.close), (other, ending)] }
    }
  }

  all
}

test "each form keeps what was typed in it, until that's saved or canceled" {
  set_time_limit(120s)

  tab = open_still()
  var saved = Map.of(Form.all, form => (form, "{form.first_size}"))
  var shown = copy saved
  for turn, (form, ending) in visits() {
    tab.click(form.button)
    expect tab.value("Longest side") == shown[form]
    size = "{turn + 1}"
    if form == :new { tab.type("Name", "Thing {size}") }
    tab.type("Longest side", size)
    match ending {
      :close => tab.press("escape")
      :cancel => tab.click("Cancel")
      :save => tab.press("enter")
    }

    if ending == :save and form != :new { saved[form] = size }
    shown[form] = if ending == :close { size } else { saved[form] }
  }

  for form, size in shown {
    tab.click(form.button)
    expect tab.value("Longest side") == size
    tab.press("escape")
  }
}

test "a form that was only looked at opens next time on the newest entry" {
  (first, second) = (open_still(), open_still())
  first.click("Change A poodle")
  first.press("escape")
  second.click("Change A poodle")
  second.type("Longest side", "60")
  second.click("Save")
  first.click("Change A poodle")
  expect first.value("Longest side") == "60"
}

test "two tabs can work at once without losing each other's things" {
  (first, second) = (open_still(), open_still())
  first.click("Add a thing")
  fill_in(first, "Ant", "4", "millimeters")
  add(second, "Town", "3", "miles")
  second.click("Remove A poodle")
  first.click("Put it on the ladder")
  expect listed(first) == ["A grain of sand", "Ant", "Our school", "Town"]
  expect listed(second) == listed(first) and caption_title(second) == "Town"
}

test "a new name in one tab doesn't undo a new size from another" {
  (first, second) = (open_still(), open_still())
  first.click("Change A poodle")
  first.type("Name", "Rex")
  second.click("Change A poodle")
  second.type("Longest side", "60")
  second.click("Save")
  first.click("Save")
  expect second.texts(css("aside li"))[1] == "Rex 60 cm"
}

type Field = name | size | shape | color

// A size's number and unit go together, since one tab's 2 with the other's meters is nobody's size.
fn retype(tab: BrowserTab, field: Field, is_late: Bool) {
  match field {
    :name => tab.type("Name", if is_late { "Rex" } else { "Fifi" })
    :size => if is_late { tab.type("Longest side", "2") } else { tab.type("Unit", "meters") }
    :shape => tab.click(if is_late { "cat" } else { "fish" })
    :color => tab.click(if is_late { "blue" } else { "pink" })
  }
}

test "a save changes what was changed in its form, and keeps the rest of the newest entry" {
  set_time_limit(120s)

  (first, second) = (open_still(), open_still())
  for early in Field.all {
    for late in Field.all { expect_both_kept(first, early, second, late) }
  }
}

fn expect_both_kept(first: BrowserTab, early: Field, second: BrowserTab, late: Field) {
  for tab in [first, second] {
    tab.store(:local, "roster", none)
    tab.click("Change A poodle")
  }

  retype(first, early, false)
  retype(second, late, true)
  for tab in [first, second] { tab.click("Save") }

  var expected = entry("A poodle", "75", :centimeter, :dog, :white)
  for (field, typed) in [
    (early, entry("Fifi", "75", :meter, :fish, :pink)),
    (late, entry("Rex", "2", :centimeter, :cat, :blue)),
  ] {
    match field {
      :name => expected.name = typed.name
      :size => expected.measure = typed.measure
      :shape => expected.shape = typed.shape
      :color => expected.color = typed.color
    }
  }

  expect saved_roster(first).entries.get(1) == expected
}

test "a change goes to its pupil, though Replace mine in another tab has put her after a tie" {
  set_time_limit(120s)

  sender = open_still(browser: "sender")
  paste_people(sender, "Dev, 129\nAva, 129")
  sender.click("Add 2 things")
  link = share(sender)

  first = open_still()
  paste_people(first, "Ava, 129")
  first.click("Add 1 thing")
  first.click("Change Ava")
  first.click("orange")
  first.click("Save")
  first.click("Change Ava")
  first.type("Name", "Ava Lee")
  second = open_still(link)
  second.click("Replace mine")
  first.click("Save")
  for tab in [first, second] {
    expect listed(tab) == ["A grain of sand", "A poodle", "Dev", "Ava Lee", "Our school"]
    tab.reload()
    expect listed(tab) == ["A grain of sand", "A poodle", "Dev", "Ava Lee", "Our school"]
    tab.click("Take the tour")
    expect tab.is_visible("Stop 1 of 5")
  }
}

test "so does a new color, whether its form stayed open or was closed by accident" {
  set_time_limit(120s)

  lee = entry("Ms Lee", "170", :centimeter, :person, :blue)
  roy = entry("Mr Roy", "1.7", :meter, :person, :teal)
  was_closed = each(false, true)
  first = open_with([roy])
  first.click("Change Mr Roy")
  first.click("pink")
  if was_closed { first.press("escape") }
  open_still(link_with([lee, roy])).click("Replace mine")
  if was_closed { first.click("Change Mr Roy") }
  first.click("Save")
  expect listed(first) == ["Ms Lee", "Mr Roy"]
  first.click("Change Mr Roy")
  expect first.is_checked("pink")
}
