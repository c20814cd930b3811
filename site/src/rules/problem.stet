// Why a name, a size or a pasted line is refused, and what the person is told.

pub table Problem     | message: Str {
  no_name             | "Give it a name."
  long_name           | "Keep the name to 40 characters."
  no_size             | "Put a comma, a colon or a tab between the name and the size, as in Ava, 129."
  not_a_number        | "Give the size as a plain number such as 1.29 or 1,200, or like 3 1/2 in, 4 ft 7 in, 2.5 million km or 3 x 10^8 m."
  not_positive        | "The size has to be more than zero."
  too_many_digits     | "Round the size to 15 digits or fewer."
  inexact_fraction    | "That fraction has no exact decimal of up to 15 figures, so give one such as 0.33."
  unknown_unit        | "Use a unit such as mm, cm, m, km, in, ft, mi or light-years, with nothing after it."
  not_feet_and_inches | "Give whole feet and under 12 inches, such as 4 ft 7 in or 4'7\"."
  too_small           | "That's below the ladder, which starts at 1 femtometer, about half a proton."
  too_large           | "That's above the ladder, which ends at 10²⁵ meters, about a billion light-years."
}
