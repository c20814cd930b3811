import ./helpers { length_of }

test "a count says when it has been rounded" {
  poodle = length_of("60", :centimeter)
  expect count_text(Ratio(poodle, poodle)) == "1"
  expect count_text(Ratio(poodle, length_of("0.5", :millimeter))) == "1,200"
  expect count_text(Ratio(length_of("1.7", :meter), poodle)) == "about 2.83"
  expect count_text(Ratio(length_of("12,742", :kilometer), poodle)) == "about 21.2 million"
  expect count_text(Ratio(length_of("1e25", :meter), poodle)) == "about 1.67 × 10²⁵"
}
