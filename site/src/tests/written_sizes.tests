// The ways to write a size, and the reasons for refusing one, in the form and in a pasted list.
import test_tabs { css }
import ./helpers/opening { open_still, open_with }
import ./helpers/reading { listed, remarks }
import ./helpers/steps { add, fill_in, paste, paste_people }

with test_tabs

test "a size is read as people write it, and its own unit beats the menu's" {
  set_time_limit(120s)

  tab = open_with([])
  for (typed, row) in [
    ("4 ft 7 in", "1.4 m (55 in)"),
    ("4'7\"", "1.4 m (55 in)"),
    ("4’ 7”", "1.4 m (55 in)"),
    ("3 1/2 Inches", "8.89 cm (3.5 in)"),
    ("3/4", "7.5 mm (0.75 cm)"),
    ("2.5 million km", "2.5 million km (2,500,000 km)"),
    ("3 x 10^8 metres", "300,000 km (300,000,000 m)"),
    ("2e-1m", "20 cm (0.2 m)"),
  ] {
    add(tab, "It", typed, "centimeters")
    expect tab.texts(css("aside li small")) == [row]
    tab.click("Remove It")
  }
}

test "a point elsewhere is still a decimal point" {
  tab = open_still()
  paste(tab, "A, 4ft7in\nB, 4 ft 0.5 in\nC, 4 ft 7.5 in\nD, 4.7 ft\nE, .5 m")
  expect remarks(tab)
    == ["1.4 m (55 in)", "1.23 m (48.5 in)", "1.41 m (55.5 in)", "1.43 m (4.7 ft)", "50 cm (0.5 m)"]
}

test "any other size is refused, with what would work" {
  tab = open_still()
  tab.click("Add a thing")
  for (typed, words) in [
    ("1/3 m", "no exact decimal"),
    ("1/0", "no exact decimal"),
    ("4 ft 12 in", "under 12 inches"),
    ("4.5 ft 2 in", "whole feet"),
    ("1,5 m", "plain number"),
    ("12 bananas", "a unit such as"),
    ("2 trillion ly", "above the ladder"),
  ] {
    fill_in(tab, "Thing", typed, "centimeters")
    tab.click("Put it on the ladder")
    expect tab.has_text(css("form .alert"), words)
  }

  expect listed(tab).size == 3
}

test "each reason for a refusal has just these words" {
  refusals: List<(Text, Text)> = [
    (", 129", "Give it a name."),
    ("{"n".repeat(41)}, 129", "Keep the name to 40 characters."),
    ("Ava 129", "Put a comma, a colon or a tab between the name and the size, as in Ava, 129."),
    (
      "A, 1,5",
      "Give the size as a plain number such as 1.29 or 1,200, or like 3 1/2 in, 4 ft 7 in, 2.5 million km or 3 x 10^8 m.",
    ),
    ("B, 0", "The size has to be more than zero."),
    ("C, 1234567890123456 nm", "Round the size to 15 digits or fewer."),
    ("D, 1/3", "That fraction has no exact decimal of up to 15 figures, so give one such as 0.33."),
    (
      "E, 3 cms",
      "Use a unit such as mm, cm, m, km, in, ft, mi or light-years, with nothing after it.",
    ),
    ("F, 4 ft 12 in", "Give whole feet and under 12 inches, such as 4 ft 7 in or 4'7\"."),
    ("I, 1e-70", "That's below the ladder, which starts at 1 femtometer, about half a proton."),
    ("J, 1e70", "That's above the ladder, which ends at 10²⁵ meters, about a billion light-years."),
  ]

  tab = open_still()
  paste_people(tab, refusals.map(((line, _)) => line).join("\n"))
  expect tab.is_visible("0 to add, 0 already here, 11 refused")
  expect remarks(tab) == refusals.map(((_, reason)) => reason)
}

const ways_to_write = "or like 3 1/2 in, 4 ft 7 in, 2.5 million km or 3 x 10^8 m."

fn expect_refused(sizes: [Str], reason: Str) {
  tab = open_still()
  paste_people(tab, sizes.map(size => "Cara, {size}").join("\n"))
  reasons = remarks(tab)
  expect reasons.size == sizes.size and reasons.all(remark => remark.contains(reason))
  expect tab.is_disabled("Add 0 things")
  tab.click("Cancel")

  tab.click("Add a thing")
  for size in sizes {
    fill_in(tab, "Cara", size, "centimeters")
    tab.click("Put it on the ladder")
    expect tab.has_text(css("form .alert"), reason)
  }

  expect listed(tab).size == 3
}

test "inches that begin with a point are refused, in a list and in the form" {
  set_time_limit(120s)

  expect_refused(["4ft.7in", "4 ft.7 in", "5ft.10in", "4'.7\"", "4 ft .5 in"], ways_to_write)
}

test "a number that can't be read isn't blamed on its unit, but a bad unit is" {
  set_time_limit(120s)

  (sizes, reason) =
    each((["3½ in", "3 × 10⁸ m"], ways_to_write), (["3 cms", "3 m²"], "Use a unit such as"))

  expect_refused(sizes, reason)
}
