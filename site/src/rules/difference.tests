import ./examples { entry }
import ./helpers { length_of, numbered }
import ./length { Unit }
import ./shapes { Shape }

fn thing(number: Str, unit: Unit, shape: Shape = :person) -> Thing {
  numbered(1, entry("It", number, unit, shape, :red))
}

test "a difference is given from just over the same size to just under 1.5 times it" {
  foot = length_of("1", :foot)
  for inches in ["11", "12", "18", "19"] {
    expect difference(foot, length_of(inches, :inch)) is none
  }

  expect difference(foot, length_of("12.0000000000001", :inch)) == length_of("1e-13", :inch)
  expect difference(foot, length_of("17.9999999999999", :inch))
    == length_of("5.9999999999999", :inch)
}

test "it's the exact difference that's rounded, and only once" {
  expect difference_text(thing("55", :inch), thing("1.4", :meter), :metric) == "It is 3 mm taller."
  expect difference_text(thing("1", :meter), thing("1.104496", :meter), :metric)
    == "It is 10.4 cm taller."

  // This is 1.2343 inches, but 3.14 cm would be 1.24.
  expect difference_text(thing("1", :meter), thing("1.03135", :meter), :imperial)
    == "It is 1.23 in taller."
}

test "it says taller only if both things are measured as tall" {
  (part, whole) =
    each((Shape.person, Shape.dog), (Shape.dog, Shape.person), (Shape.ball, Shape.ball))
  expect difference_text(thing("5", :meter, shape: part), thing("6", :meter, shape: whole), :metric)
    == "It is 1 m bigger."
}

test "a difference far below the ladder can still be put into words" {
  (part, whole) = (thing("1", :femtometer), thing("1.05700083402462e-31", :light_year))
  expect difference_text(part, whole, each(System.all)) is some(words) and words.contains("× 10⁻")
}
