// How many of one length make another. Both unit conversions and the tour's counts come from here.
import big
import ./amount { Amount }
import ./length { Length }

// This stands for figures × 10^exponent, so 1,200 is 120 × 10^1.
pub data Ratio { figures: Int, exponent: Int, is_exact: Bool }

// Works out `whole / part` to three significant figures.
pub fn Ratio.new(whole: Length, part: Length) -> Ratio {
  // Both sides are scaled up to whole numbers, and then the count is out by at most half of its
  // third figure.
  spec scaled_whole = whole.value() * big.power(10, -result.exponent)
  spec scaled_part = part.value() * big.power(10, result.exponent)
  spec error = result.figures * scaled_part - scaled_whole

  claim 100 <= result.figures <= 1000
  claim -scaled_part < 2 * error <= scaled_part
  claim result.is_exact == (error == 0)

  // The count has three figures before it's rounded too, so 996 is never "about 1,000".
  claim scaled_whole >= 100 * scaled_part

  var top = copy whole.ticks, bottom = copy part.ticks, exponent = 0
  while top.compare(bottom.mul_int(1000)) >= 0 {
    invariant exponent >= 0 and bottom.value() == part.value() * big.power(10, exponent)
    invariant bottom.value() > 0 and (exponent == 0 or top.value() >= 100 * bottom.value())

    bottom = bottom.mul_int(10)
    exponent += 1
  }

  while top.compare(bottom.mul_int(100)) < 0 {
    invariant top.value() == whole.value() * big.power(10, -exponent)
    invariant bottom.value() == part.value() * big.power(10, exponent)
    invariant 0 < top.value() < 1000 * bottom.value()

    top = top.mul_int(10)
    exponent -= 1
  }

  rounded = top.div_rounded(bottom, :half_up) else panic("a length is never zero")
  figures = rounded.to_int() else panic("the quotient has three figures")
  Ratio { figures, exponent, is_exact: bottom.mul_int(figures).compare(top) == 0 }
}

pub fn Ratio.amount(self) -> Amount { Amount { digits: @figures, exponent: @exponent } }
