fn amount_in(text: Str) -> Amount { Quantity.of(text).amount() }

test "fractions, powers of ten and large numbers' names are read exactly" {
  (written, decimal) = each(
    ("3/4", "0.75"),
    ("5 / 4", "1.25"),
    ("3 1/2", "3.5"),
    ("1,200 3/6", "1,200.5"),
    ("21/7", "3"),
    ("3 x 10^8", "300,000,000"),
    ("1.7x10^-15", "1.7e-15"),
    ("7 thousand", "7,000"),
    ("2.5 million", "2,500,000"),
    ("0.001billion", "1,000,000"),
    ("1,200 trillion", "1.2e15"),
  )

  expect amount_in(written) == Amount.parse(decimal)
}

test "a fraction needs an exact decimal of up to 15 figures" {
  expect amount_in("1/2097152") == Amount.parse("4.76837158203125e-7")
  expect amount_in(each("1/4194304", "999,999,999,999,999 1/2")) fails :too_many_digits
  expect amount_in(each("1/3", "2 1/7", "1/0", "0/0", "3 1/0")) fails :inexact_fraction
}

test "nothing else is a number" {
  text = each(
    "/",
    "1/",
    "/2",
    "1/2/3",
    "1.5/2",
    "1/2e1",
    "1,5/2",
    "1 2 3/4",
    "3 11/2",
    "3 2/2",
    "3-1/2",
    "1/2 million",
    "million",
    "1,5 million",
    "2 thousand million",
    "1e3 million",
    "10^8",
    "3 x 10",
    "3 x 2^8",
    "3 x 100^8",
    "3 x 10^",
    "3 x 10^1.5",
    "x 10^8",
    "3e2 x 10^8",
    "3 x 4",
  )

  expect amount_in(text) fails :not_a_number
}

test "no way of writing a number lets in zero or less" {
  text = each("0/4", "0 0/4", "-3/4", "3/-4", "-3 1/2", "3 -1/2", "0 million", "-3 x 10^8")
  expect amount_in(text) fails :not_positive
}

test "every small fraction is read as long division gives it, or refused if that never ends" {
  for below in 1..=40 {
    for above in 1..below {
      var decimal = "7.", rest = above
      while rest != 0 and decimal.size < 16 {
        decimal.add("{rest * 10 / below}")
        rest = rest * 10 % below
      }

      for text in ["7 {above}/{below}", "{7 * below + above}/{below}"] {
        if rest == 0 {
          expect amount_in(text) == Amount.parse(decimal)
        } else {
          expect amount_in(text) fails :inexact_fraction
        }
      }
    }
  }
}
