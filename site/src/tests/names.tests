// How a name reads in a sentence.
import test_tabs { css }
import ../rules/examples { entry }
import ./helpers/opening { open_still, open_with }
import ./helpers/steps { compare_with, fill_in, paste_people }

with test_tabs

test "a pupil's name keeps its capital on the cards and in a message, but our teacher's doesn't" {
  set_time_limit(120s)

  tab = open_still()
  paste_people(tab, "Ava, 129\nAn Nguyen, 131\nMy Linh, 133\nAn Đỗ, 135\nOur teacher, 165")
  tab.click("Add 5 things")
  for (name, next) in [
    ("Ava", "An Nguyen"),
    ("An Nguyen", "My Linh"),
    ("My Linh", "An Đỗ"),
    ("An Đỗ", "our teacher"),
    ("Our teacher", "a grown-up"),
  ] {
    tab.click("Go to {name}")
    expect tab.has_text(css(".span-count"), "to span {next}.")
  }

  tab.click("Remove An Nguyen")
  expect tab.is_visible("Removed An Nguyen.")
}

test "it keeps it in the form's preview and in the pea sentence too" {
  tab = open_with([entry("My Linh", "133", :centimeter, :person, :red)])
  tab.click("Add a thing")
  fill_in(tab, "A desk", "140", "centimeters")
  expect tab.texts(css("figcaption")) == ["It will stand between My Linh and a grown-up."]
  tab.click("Cancel")
  tab.click("Go to My Linh")
  compare_with(tab, "whale")
  expect tab.has_text(css(".analogy"), "If My Linh were the size of a pea, a blue whale would")
}
