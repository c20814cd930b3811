import test_tabs { css }
import ./reading { open_still, paste }

with test_tabs

test "a pupil's name keeps its capital on the cards and in a message, but our teacher's doesn't" {
  set_time_limit(120s)

  tab = open_still()
  paste(tab, "Ava, 129\nAn Nguyen, 131\nMy Linh, 133\nAn Đỗ, 135\nOur teacher, 165")
  tab.type("Shape", "person")
  tab.click("Add 5 things")
  for (name, next) in [
    ("Ava", "An Nguyen"),
    ("An Nguyen", "My Linh"),
    ("My Linh", "An Đỗ"),
    ("An Đỗ", "our teacher"),
    ("Our teacher", "a grown-up"),
  ] {
    tab.click("Go to {name}")
    expect tab.has_text(css(".span-count"), "to span {next}.")
  }

  tab.click("Remove An Nguyen")
  expect tab.is_visible("Removed An Nguyen.")
}
