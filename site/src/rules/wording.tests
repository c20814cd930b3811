import ./helpers { length_of }

test "a size is shown in the unit that suits it" {
  expect size_text(length_of("2", :foot), :metric) == "61 cm"
  expect size_text(length_of("500", :micrometer), :metric) == "0.5 mm"
  expect size_text(length_of("1,391,000", :kilometer), :metric) == "1.39 million km"
  expect size_text(length_of("1e25", :meter), :metric) == "1.06 billion light-years"
  expect size_text(length_of("1", :light_year), :metric) == "1 light-year"
  expect size_text(length_of("60", :centimeter), :imperial) == "1.97 ft"
  expect size_text(length_of("12,742", :kilometer), :imperial) == "7,920 mi"
  expect size_text(length_of("1", :nanometer), :imperial) == "3.94 × 10⁻⁸ in"
  expect size_text(length_of("1.7", :femtometer), :scientific) == "1.7 × 10⁻¹⁵ m"
}

test "rounding up carries into the next unit or the next word" {
  expect size_text(length_of("999.6", :meter), :metric) == "1 km"
  expect size_text(length_of("11.99", :inch), :imperial) == "1 ft"
  expect size_text(length_of("999,600", :kilometer), :metric) == "1 million km"
  expect size_text(length_of("9.996", :meter), :scientific) == "1 × 10¹ m"
}

test "a size just under a tenth of a light-year doesn't read as more than that" {
  // A tenth of a light-year is 587.86 billion miles, so "588 billion mi" would pass it.
  expect size_text(length_of("587.7e9", :mile), :imperial) == "0.1 light-years"
}

type Figures = Int where 1 <= it <= 99_999
type Power = Int where -8 <= it <= 4

test "no system shows a smaller thing as the larger" (sizes: List<(Figures, Power, Unit)>) {
  system = each(System.all)
  var lengths = sizes.map(((digits, exponent, unit)) => {
    Measure { amount: Amount { digits, exponent }, unit }.length()
  })

  lengths.sort_with((a, b) => not b.is_at_most(a))
  expect_rising(lengths.map(length => rounded(length, system).length()))
}

test "nor does it where one unit gives way to the next" {
  band = each(metric_bands + imperial_bands)
  system = each(System.all)
  lengths = List.filled_by(41, step => {
    amount = Amount { digits: 9_980 + step, exponent: band.power - 4 }
    Measure { amount, unit: band.unit }.length()
  })

  expect_rising(lengths.map(length => rounded(length, system).length()))
}

fn expect_rising(lengths: [Length]) {
  for i in 1..lengths.size { expect lengths[i - 1].is_at_most(lengths[i]) }
}

test "a count says when it has been rounded" {
  poodle = length_of("60", :centimeter)
  expect count_text(Ratio(poodle, poodle)) == "1"
  expect count_text(Ratio(poodle, length_of("0.5", :millimeter))) == "1,200"
  expect count_text(Ratio(length_of("1.7", :meter), poodle)) == "about 2.83"
  expect count_text(Ratio(length_of("12,742", :kilometer), poodle)) == "about 21.2 million"
  expect count_text(Ratio(length_of("1e25", :meter), poodle)) == "about 1.67 × 10²⁵"
}

test "a scale bar's length is a round number of its own unit" {
  expect round_down(length_of("38", :centimeter), :metric) == length_of("20", :centimeter)
  expect round_down(length_of("38", :centimeter), :imperial) == length_of("1", :foot)
  expect round_down(length_of("7e20", :meter), :metric) == length_of("50,000", :light_year)
}
