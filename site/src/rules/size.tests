import unicode
import ./helpers { measure }

test "each unit is known by its symbol and its names, in any capitals, with or without a space" {
  for unit in Unit.all {
    singular = match unit {
      :inch => "inch"
      :foot => "foot"
      else => unit.label.trim_suffix("s")
    }

    for name in [unit.symbol, unit.label, singular] {
      for spelling in [name.replace("meter", "metre"), unicode.upper(name), "{name}"] {
        for text in ["2.5{spelling}", " 2 1/2 {spelling} ", "0.0025 thousand{spelling}"] {
          expect read_size(text, if unit == :yard { :mile } else { :yard }) == measure("2.5", unit)
        }
      }
    }
  }
}

test "so are the other ways to write one" {
  (text, unit) = each(
    ("3 um", Unit.micrometer),
    ("3 \u{3bc}m", Unit.micrometer),
    ("3LY", Unit.light_year),
    ("3 light years", Unit.light_year),
    ("3'", Unit.foot),
    ("3’", Unit.foot),
    ("3 \"", Unit.inch),
    ("3”", Unit.inch),
    ("3\u{a0}Metres", Unit.meter),
    ("3. m", Unit.meter),
    ("30 × 10^-1\tkm", Unit.kilometer),
    ("30 X 10^-1", Unit.yard),
    ("6/2", Unit.yard),
  )

  expect read_size(text, :yard) == measure("3", unit)
}

test "feet and inches are added up, and saved as inches" {
  for feet in 0..8 {
    for inches in 0..12 {
      for text in ["{feet}'{inches}\"", "{feet} Feet {inches} in", "{feet}ft{inches}inches"] {
        if feet + inches == 0 {
          expect read_size(text, :meter) fails :not_positive
        } else {
          expect read_size(text, :meter) == measure("{12 * feet + inches}", :inch)
        }
      }
    }
  }

  expect read_size(each("4 ft 7 1/2 in", "4‘ 7.5“", "4 foot 15/2 in"), :meter)
    == measure("55.5", :inch)
  expect read_size("1 ft 11.9999999999999 in", :meter) == measure("23.9999999999999", :inch)
}

const joints: List<Text> = [
  ".",
  " ",
  ",",
  "-",
  "+",
  "/",
  ":",
  "&",
  "and",
  "e",
  "x",
  "'",
  "\u{a0}",
  "\u{200b}",
]

type Feet = Int where 1 <= it <= 8
type Inches = Int where 0 <= it <= 11
type Joint = List<u8> where it.size <= 3

test "whatever joins feet to inches, a height is saved as those two numbers, or refused" (
  feet: Feet,
  inches: Inches,
  picks: Joint,
) {
  joint = picks.map(pick => joints[Int(pick) % joints.size]).join("")
  for foot in ["ft", " feet", " Foot", "'", "’"] {
    for inch in ["in", " inches", "\"", ""] {
      saved = read_size("{feet}{foot}{joint}{inches}{inch}", :inch) catch _ { continue }
      expect saved == measure("{12 * feet + inches}", :inch)
    }
  }
}

test "inches that would have to be rounded are refused" {
  expect read_size("9 ft 0.0000000000001 in", :meter) fails :too_many_digits
  expect read_size("4 ft 7 1/3 in", :meter) fails :inexact_fraction
}

test "nothing is guessed about feet and inches, even if the menu says inches" {
  text = each("4 ft 12 in", "4 ft 24/2 in", "4.5 ft 2 in", "4 1/2' 2\"", "4'7", "4 ft 7 cm")
  expect read_size(text, :inch) fails :not_feet_and_inches
}

test "each other refusal says why" {
  expect read_size(
    each("12 bananas", "3 ms", "2 millions", "5 in.", "4'7''", "3 m tall"),
    :meter,
  ) fails :unknown_unit
  expect read_size(
    each("", "m", "1,5 m", "1 200 m", "1 m 29 cm", "about 3 m", "ft 7 in"),
    :meter,
  ) fails :not_a_number
  expect read_size(
    each("0", "0 m", "-3 m", "-4 ft 7 in", "4 ft -7 in", "-0 ft 7 in"),
    :meter,
  ) fails :not_positive
}

test "whatever fraction or raised figure a number has, only a bad unit is told to use a unit" {
  for numeral in "¼½¾⅐⅑⅒⅓⅔⅕⅖⅗⅘⅙⅚⅛⅜⅝⅞⁰¹²³⁴⁵⁶⁷⁸⁹".chars {
    for start in ["3", "3 ", "3.", "3 × 10", "3 × 10⁻", "3 × 10¹"] {
      for unit in Unit.all.map(known => known.symbol) + [""] {
        expect read_size("{start}{numeral} {unit}", :meter) fails :not_a_number
      }

      expect read_size("{start}{numeral} cms", :meter) fails :unknown_unit
    }

    for start in ["4 ft 7", "4 ft ", "4ft", "4'"] {
      expect read_size("{start}{numeral}in", :meter) fails :not_a_number
    }

    expect read_size("3 cm{numeral}", :meter) fails :unknown_unit
  }
}

type Figures = Int where 1 <= it <= 999_999
type Power = Int where -20 <= it <= 20

test "every way of writing one size gives that size" (digits: Figures, power: Power, unit: Unit) {
  exact = measure("{digits}e{power}", unit)
  shifted = Amount { digits, exponent: power - 6 }.in_full()
  for number in [exact.amount.in_full(), "{digits} x 10^{power}", "{shifted} million"] {
    expect read_size(number, unit) == exact
    expect read_size("{number} {unit.symbol}", :yard) == exact
  }
}

const scraps: List<Text> = [
  "0", "4", "12", ".", ",", " ", "/", "-", "e", "×", "10^", "million", "ft", "’", "in", "m", "é",
]

test "no jumble of a size's pieces makes the reader panic" (picks: List<u8>) {
  text = picks.map(pick => scraps[Int(pick) % scraps.size]).join("")
  _ = read_size(text, :meter) catch _ { return }
}
