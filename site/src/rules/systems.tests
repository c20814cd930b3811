import ./helpers { length_of }

type Figures = Int where 1 <= it <= 99_999
type Power = Int where -8 <= it <= 4

test "no system shows a smaller thing as the larger" (sizes: List<(Figures, Power, Unit)>) {
  system = each(System.all)
  var lengths = sizes.map(((digits, exponent, unit)) => {
    Measure { amount: Amount { digits, exponent }, unit }.length()
  })

  lengths.sort_with((a, b) => not b.is_at_most(a))
  expect_rising(lengths.map(length => rounded(length, system).length()))
}

test "nor does it where one unit gives way to the next" {
  band = each(metric_bands + imperial_bands)
  system = each(System.all)
  lengths = List.filled_by(41, step => {
    amount = Amount { digits: 9_980 + step, exponent: band.power - 4 }
    Measure { amount, unit: band.unit }.length()
  })

  expect_rising(lengths.map(length => rounded(length, system).length()))
}

fn expect_rising(lengths: [Length]) {
  for i in 1..lengths.size { expect lengths[i - 1].is_at_most(lengths[i]) }
}

test "a scale bar's length is a round number of its own unit" {
  expect round_down(length_of("38", :centimeter), :metric) == length_of("20", :centimeter)
  expect round_down(length_of("38", :centimeter), :imperial) == length_of("1", :foot)
  expect round_down(length_of("7e20", :meter), :metric) == length_of("50,000", :light_year)
}
