// A size as people write it, such as "129", "3 1/2 Inches" or "4 ft 7 in".
import unicode
import ./amount { Amount }
import ./length { Measure, Unit }
import ./problem { Problem }
import ./quantity { Quantity, in_inches, multiplier_size, parts_of }

// These are in lower case, with "meter" for "metre".
table names_of(unit: Unit) -> Str {
  :femtometer        => "fm,femtometer,femtometers"
  :picometer         => "pm,picometer,picometers"
  :nanometer         => "nm,nanometer,nanometers"
  :micrometer        => "um,micrometer,micrometers"
  :millimeter        => "mm,millimeter,millimeters"
  :centimeter        => "cm,centimeter,centimeters"
  :meter             => "m,meter,meters"
  :kilometer         => "km,kilometer,kilometers"
  :inch              => "in,inch,inches,\""
  :foot              => "ft,foot,feet,'"
  :yard              => "yd,yard,yards"
  :mile              => "mi,mile,miles"
  :astronomical_unit => "au,astronomical unit,astronomical units"
  :light_year        => "ly,light-year,light-years,light year,light years"
}

// A size that has been cut into its pieces. `feet` are those that come before some inches.
data Written { feet: Quantity?, quantity: Quantity, unit: Unit? }
  where feet is none or unit == :inch

fn Written.of(written: Str) -> Written {
  text = respelled(written)
  end = number_end(text) else fail Problem.not_a_number
  (number, unit) = (text[..end], unit_named(text[end..].trim()))
  if cut_at_feet(number) is some((feet, inches)) { return Written.with_feet(feet, inches, unit) }
  Written { feet: none, quantity: Quantity.of(number), unit }
}

fn Written.with_feet(feet: Str, inches: Str, unit: Unit?) -> Written {
  if unit != :inch { fail Problem.not_feet_and_inches }

  // A point here could be the end of "ft.", so "4ft.7in" may mean 7 inches or 0.7.
  if inches.trim().starts_with(".") { fail Problem.not_a_number }
  Written { feet: Quantity.of(feet), quantity: Quantity.of(inches), unit }
}

// The micro sign looks just like a Greek mu, and has that letter's capital.
const respellings: List<(Text, Text)> = [
  ("×", "x"), ("‘", "'"), ("’", "'"), ("“", "\""), ("”", "\""), ("metre", "meter"),
  ("\u{b5}", "u"), ("\u{3bc}", "u"), ("\u{39c}", "u"),
]

// The text in lower case, with single spaces, and with one spelling for each sign.
fn respelled(written: Str) -> Text {
  var text = unicode.words(written).join(" ").lower_ascii()
  for (odd, usual) in respellings { text = text.replace(odd, usual) }
  text
}

// No unit has a numeral in it, so the number ends at its last one, or at a word like "million".
fn number_end(text: Str) -> Int? {
  var end: Int = try numerals_end(text)
  if text.get(end) == '.' { end += 1 }
  end + multiplier_size(text[end..])
}

// A ½ or a ⁸ can't be read, but that's the number's fault. The ² that ends "3 m²" is the unit's.
fn numerals_end(text: Str) -> Size? {
  (before, _) = unicode.split_suffix_where(text, is_raised_or_fraction)
  searched = if before.bytes.last() is some('a'..='z') { before } else { text }
  (number, _) =
    unicode.split_suffix_where(searched, c => not c.is_digit() and not is_raised_or_fraction(c))
  if number.is_empty() { none } else { number.size }
}

fn is_raised_or_fraction(c: Char) -> Bool {
  c is '⁰' | '¹' | '²' | '³' | '⁴'..='⁹' | '¼'..='¾' | '⅐'..='⅞'
}

fn unit_named(name: Str) -> Unit? {
  if name.is_empty() { return none }
  Unit.all.first_where(unit => names_of(unit).split(',').any(known => known == name))
    else fail Problem.unknown_unit
}

// What comes before and after a word for feet, as in "4 ft 7".
fn cut_at_feet(number: Str) -> (Str, Str)? {
  for foot in names_of(:foot).split(',') {
    if number.cut_text(foot) is (feet, some(inches)) { return (feet, inches) }
  }

  none
}

// `usual_unit` serves if none was written.
fn Written.measure(self, usual_unit: Unit) -> Measure {
  claim if succeeds { @is_exactly(result, usual_unit) }
  claim never fails :long_name

  amount = if @feet is some(feet) { in_inches(feet, @quantity) } else { @quantity.amount() }
  Measure { amount, unit: @unit else usual_unit }
}

spec fn Written.is_exactly(self, saved: Measure, usual_unit: Unit) -> Bool {
  worth = @quantity.worth() else return false
  if saved.unit != (@unit else usual_unit) { return false }
  feet = @feet else return parts_of(saved.amount) == worth
  saved.unit == :inch and feet.worth() is some(more) and parts_of(saved.amount) == 12 * more + worth
}

pub fn read_size(text: Str, usual_unit: Unit) -> Measure {
  // Nothing is ever rounded, however the size was written.
  claim if succeeds and not Amount.parse(text) succeeds {
    Written.of(text) returns pieces and pieces.is_exactly(result, usual_unit)
  }

  claim if Amount.parse(text) returns typed {
    succeeds and result == Measure { amount: typed, unit: usual_unit }
  }

  // A bad size is never blamed on the thing's name.
  claim never fails :long_name

  amount = Amount.parse(text) catch _ { return Written.of(text).measure(usual_unit) }
  Measure { amount, unit: usual_unit }
}
