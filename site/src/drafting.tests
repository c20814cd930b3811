import test_tabs
import ./tests/helpers/opening { open_still }

with test_tabs

test "a half-typed thing is still there after a look at another's form" {
  tab = open_still()
  tab.click("Add a thing")
  tab.type("Name", "The old oak")
  tab.press("escape")
  tab.click("Change A poodle")
  tab.click("Cancel")
  tab.click("Add a thing")
  expect tab.value("Name") == "The old oak"
}

test "a half-made change is still there after its form is closed by accident" {
  tab = open_still()
  tab.click("Change A poodle")
  tab.type("Name", "Rex")
  tab.press("escape")
  tab.click("Change A poodle")
  expect tab.value("Name") == "Rex"
}

table Form | button: Str         | first_size: Str {
  new      | "Add a thing"       | ""
  poodle   | "Change A poodle"   | "75"
  school   | "Change Our school" | "90"
}

type Ending = close | cancel | save

// Each form is left half typed across each kind of visit to each form.
fn visits() -> List<(Form, Ending)> {
  var all = List<(Form, Ending)>()
  for waiting in Form.all {
    for other in Form.all {
      for ending in Ending.all { all += [(waiting, Ending.close), (other, ending)] }
    }
  }

  all
}

test "each form keeps what was typed in it, until that's saved or canceled" {
  set_time_limit(120s)

  tab = open_still()
  var saved = Map.of(Form.all, form => (form, "{form.first_size}"))
  var shown = copy saved
  for turn, (form, ending) in visits() {
    tab.click(form.button)
    expect tab.value("Longest side") == shown[form]
    size = "{turn + 1}"
    if form == :new { tab.type("Name", "Thing {size}") }
    tab.type("Longest side", size)
    match ending {
      :close => tab.press("escape")
      :cancel => tab.click("Cancel")
      :save => tab.press("enter")
    }

    if ending == :save and form != :new { saved[form] = size }
    shown[form] = if ending == :close { size } else { saved[form] }
  }

  for form, size in shown {
    tab.click(form.button)
    expect tab.value("Longest side") == size
    tab.press("escape")
  }
}

test "a form that was only looked at opens next time on the newest entry" {
  (first, second) = (open_still(), open_still())
  first.click("Change A poodle")
  first.press("escape")
  second.click("Change A poodle")
  second.type("Longest side", "60")
  second.click("Save")
  first.click("Change A poodle")
  expect first.value("Longest side") == "60"
}
