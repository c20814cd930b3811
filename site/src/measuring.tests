import test_tabs { css }
import ./tests/helpers/opening { open_still }
import ./tests/helpers/reading { listed, remarks }
import ./tests/helpers/steps { fill_in, paste, paste_people }

with test_tabs

const ways_to_write = "or like 3 1/2 in, 4 ft 7 in, 2.5 million km or 3 x 10^8 m."

fn expect_refused(sizes: [Str], reason: Str) {
  tab = open_still()
  paste_people(tab, sizes.map(size => "Cara, {size}").join("\n"))
  reasons = remarks(tab)
  expect reasons.size == sizes.size and reasons.all(remark => remark.contains(reason))
  expect tab.is_disabled("Add 0 things")
  tab.click("Cancel")

  tab.click("Add a thing")
  for size in sizes {
    fill_in(tab, "Cara", size, "centimeters")
    tab.click("Put it on the ladder")
    expect tab.has_text(css("form .alert"), reason)
  }

  expect listed(tab).size == 3
}

test "inches that begin with a point are refused, in a list and in the form" {
  set_time_limit(120s)

  expect_refused(["4ft.7in", "4 ft.7 in", "5ft.10in", "4'.7\"", "4 ft .5 in"], ways_to_write)
}

test "a number that can't be read isn't blamed on its unit, but a bad unit is" {
  set_time_limit(120s)

  (sizes, reason) =
    each((["3½ in", "3 × 10⁸ m"], ways_to_write), (["3 cms", "3 m²"], "Use a unit such as"))

  expect_refused(sizes, reason)
}

test "a point elsewhere is still a decimal point" {
  tab = open_still()
  paste(tab, "A, 4ft7in\nB, 4 ft 0.5 in\nC, 4 ft 7.5 in\nD, 4.7 ft\nE, .5 m")
  expect remarks(tab)
    == ["1.4 m (55 in)", "1.23 m (48.5 in)", "1.41 m (55.5 in)", "1.43 m (4.7 ft)", "50 cm (0.5 m)"]
}
