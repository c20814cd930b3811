import ./helpers { length_of }

test "every unit agrees with its definition" {
  expect length_of("1000", :femtometer) == length_of("1", :picometer)
  expect length_of("1000", :picometer) == length_of("1", :nanometer)
  expect length_of("1000", :nanometer) == length_of("1", :micrometer)
  expect length_of("1000", :micrometer) == length_of("1", :millimeter)
  expect length_of("10", :millimeter) == length_of("1", :centimeter)
  expect length_of("100", :centimeter) == length_of("1", :meter)
  expect length_of("1000", :meter) == length_of("1", :kilometer)
  expect length_of("2.54", :centimeter) == length_of("1", :inch)
  expect length_of("12", :inch) == length_of("1", :foot)
  expect length_of("3", :foot) == length_of("1", :yard)
  expect length_of("1760", :yard) == length_of("1", :mile)
  expect length_of("149,597,870.7", :kilometer) == length_of("1", :astronomical_unit)
  expect length_of("{299_792_458 * 31_557_600}", :meter) == length_of("1", :light_year)
}

test "the last digit that can be typed still decides the order" {
  mile = length_of("1", :mile)
  expect not length_of("1.60934400000001", :kilometer).is_at_most(mile)
  expect not mile.is_at_most(length_of("1.60934399999999", :kilometer))
}

test "a length gives the nearest float in meters" {
  expect length_of("2", :foot).meters() == 0.6096
  expect length_of("1", :femtometer).meters() == 1e-15
  expect length_of("1e22", :kilometer).meters() == 1e25
}

// The standard library reads a decimal as the nearest float too, and shares no code with `meters`.
test "any number of meters gives the float that its digits do" (typed: Amount) {
  expect Measure { amount: typed, unit: :meter }.length().meters()
    == F64.from_decimal(typed.digits, typed.exponent)
}

test "every size that can be typed has a float, and no larger size has a smaller one" (
  a: Measure,
  b: Measure,
) {
  (small, large) = if a.length().is_at_most(b.length()) { (a, b) } else { (b, a) }
  expect small.length().meters() <= large.length().meters()
}

test "the check on a float refuses those on either side of the nearest" {
  length = length_of(each("1e-15", "0.6096", "1e25"), :meter)
  for away in [0.0, F64.infinity()] {
    expect not length.is_rounded_as(length.meters().nextafter(away))
  }
}
