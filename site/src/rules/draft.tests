import ./offers { offers }

test "the name suggests a shape and its color, until they're picked" {
  expect Draft { name: "The school bus" }.shape() == :bus
  expect Draft { name: "Ms. Okafor" }.shape() == :person
  expect Draft { name: "An elephant" }.shape() == :ball
  expect Draft { name: "The old oak" }.color() == :green
  expect Draft { name: "The old oak", picked_shape: :box }.shape() == :box
  expect Draft { name: "The old oak", picked_color: :red }.color() == :red
}

test "each of an offer's words suggests that offer, and no other" {
  for offer in offers {
    for word in offer.words.split(' ') { expect Draft { name: word }.shape() == offer.shape }
  }
}

test "both ends of the ladder can be reached, and neither can be passed" {
  draft = Draft { name: "It", unit: :meter }
  expect Draft { ..draft, size: "1e-15" }.entry().measure.length() == bottom()
  expect Draft { ..draft, size: "1e25" }.entry().measure.length() == top()
  expect Draft { ..draft, size: "0.99999999999999e-15" }.entry() fails :too_small
  expect Draft { ..draft, size: "1.00000000000001e25" }.entry() fails :too_large
}

test "a name is trimmed, and counted in characters" {
  expect Draft { name: " \u{a0}", size: "1" }.entry() fails :no_name
  expect Draft { name: "\u{200b}", size: "1" }.entry() fails :no_name
  expect Draft { name: " {"é".repeat(40)} ", size: "1" }.entry().name == "é".repeat(40)
  expect Draft { name: "e".repeat(41), size: "1" }.entry() fails :long_name
}

test "opening an entry and saving it changes nothing" {
  entry = Draft { name: "Cat", size: each("1,234.56789", "7e-12"), unit: :yard }.entry()
  expect Draft.of(entry).entry() == entry
}
