test "the usual ways to write a number are read exactly" {
  expect Amount.parse("0.5") == Amount { digits: 5, exponent: -1 }
  expect Amount.parse(" .50 ") == Amount { digits: 5, exponent: -1 }
  expect Amount.parse("1,200") == Amount { digits: 12, exponent: 2 }
  expect Amount.parse("12,742.05") == Amount { digits: 1274205, exponent: -2 }
  expect Amount.parse("2.5E-9") == Amount { digits: 25, exponent: -10 }
  expect Amount.parse("10000000000000000000000000") == Amount { digits: 1, exponent: 25 }
}

test "text that isn't plainly one number is refused" {
  text = each("", ".", "ten", "1.2.3", "1e", "e5", "1 2", "1,5", "0,500", "1234,567", "½", "5 cm")
  expect Amount.parse(text) fails :not_a_number
}

test "commas are read only where they mark thousands" {
  expect Amount.parse("100,000,001") == Amount { digits: 100_000_001, exponent: 0 }
  expect Amount.parse(
    each(",500", "500,", "1,,000", "1,000,00", "1,0000", "1.000,5", "1e1,000")
  ) fails :not_a_number
}

test "each other refusal says why" {
  expect Amount.parse(each("0", "0.00", "-3")) fails :not_positive
  expect Amount.parse(each("1.000000000000001", "123456789012345678901")) fails :too_many_digits
  expect Amount.parse("10e9223372036854775807") fails :too_large
  expect Amount.parse("0.1e-9223372036854775808") fails :too_small
}

test "numbers are written as people write them" {
  text = each("7", "0.05", "120", "1,200", "12,742.05", "2.5e-9", "1e25")
  expect Amount.parse(text).as_typed() == text
}

test "an amount reads back as it was written" (amount: Amount) {
  if amount.digits % 10 != 0 { expect Amount.parse(amount.as_typed()) == amount }
}

test "no text makes the reader panic" (text: Text) {
  _ = Amount.parse(text) catch _ { return }
}
