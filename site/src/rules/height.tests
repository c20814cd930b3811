import ./helpers { length_of }
import ./size { read_size }

fn written(size: Str) -> Text? { Height.of(read_size(size, :meter).length())?.text() }

test "a height is given to the nearest inch, and half an inch rounds up" {
  expect written("129 cm") == "4 ft 3 in"
  expect written("54.4999999999999 in") == "4 ft 6 in"
  expect written("54.5 in") == "4 ft 7 in"
  expect written("138.43 cm") == "4 ft 7 in"
  expect written("55.5 in") == "4 ft 8 in"
}

test "whole feet have no inches, from either side" {
  expect written(each("59.5 in", "5 ft", "60.49 in")) == "5 ft"
}

test "heights run from exactly 3 ft to exactly 8 ft" {
  expect written(each("36 in", "1 yd", "91.44 cm")) == "3 ft"
  expect written(each("96 in", "2.4384 m")) == "8 ft"
  expect written(each("1 fm", "35.9999999999999 in", "96.0000000000001 in", "1e25 m")) is none
}

test "every height, read back as a size, is within half an inch" {
  // These are tenths of a millimeter, of which an inch has 254.
  for tenths in 9_144..=24_384 by 7 {
    height = Height.of(length_of("{tenths}e-1", :millimeter)) else panic("it's from 3 ft to 8 ft")
    shown = read_size(height.text(), :meter).length()
    expect length_of("{tenths - 127}e-1", :millimeter).is_at_most(shown)
    expect shown.is_at_most(length_of("{tenths + 127}e-1", :millimeter))
    expect height.is_exact == (tenths % 254 == 0)
  }
}
