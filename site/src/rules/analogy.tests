import ./examples { bare_ladder, entry }
import ./helpers { length_of, numbered }

test "a hill that would be 8,846 m isn't said to be more than Everest" {
  bead = numbered(1, entry("A bead", "1", :millimeter, :ball, :red))
  hill = numbered(2, entry("Our hill", "884.6", :meter, :mountain, :gray))
  expect pea_analogy(bead, hill, bare_ladder(), :metric)
    == "If a bead were the size of a pea, our hill would measure 8.85 km. That's about the size of Mount Everest."
}

// How the sentence ends for a whole that scales to this many centimeters, among these other things.
fn ending(centimeters: Str, others: [(Str, Str)] = []) -> Text {
  bead = numbered(1, entry("A bead", "1", :millimeter, :ball, :red))
  whole = numbered(2, entry("It", centimeters, :millimeter, :box, :red))
  var ladder = bare_ladder()
  ladder.insert_all([bead, whole])
  for i, (name, size) in others {
    ladder.insert(numbered(3 + i, entry(name, size, :centimeter, :box, :red)))
  }

  pea_analogy(bead, whole, ladder, :metric)?.cut_text("That's ").1 else "nothing"
}

test "it's about the size of a thing up to exactly 1.1 times, either way" {
  expect ending("24.2") == "about the size of a soccer ball."
  expect ending("24.2000000000001") == "more than a soccer ball."
  expect ending("20") == "about the size of a soccer ball."
  expect ending("19.9999999999999") == "less than a soccer ball."
}

test "the nearest goes by ratio, and a tie goes to the first" {
  // 3 m is fewer meters from a grown-up, but fewer times from a car.
  expect ending("300") == "less than a car."
  expect ending("60", others: [("Desk", "90"), ("Cat", "40")]) == "more than Cat."
  expect ending("60.0000000000001", others: [("Desk", "90"), ("Cat", "40")]) == "less than Desk."
  expect ending("200", others: [("Lee", "170"), ("Roy", "170")]) == "more than Lee."
}

test "neither of the two is named, even if it's the nearest" {
  rungs = bare_ladder().rungs
  sentence = pea_analogy(rungs[0], rungs[rungs.size - 1], bare_ladder(), :metric)
  expect sentence?.ends_with("That's more than Laniakea.") == true

  car = rungs.first_where(rung => rung.entry.name == "A car") else panic("it's an example")
  road = numbered(1, entry("A road", "2,025", :meter, :box, :gray))
  expect pea_analogy(car, road, bare_ladder(), :metric)
      ?.ends_with("4.5 m. That's more than a grown-up.")
    == true
}

test "21.25 cm is given as 8.37 inches, and not as 21.3 cm would be" {
  apple = numbered(1, entry("An apple", "8", :centimeter, :apple, :red))
  teacher = numbered(2, entry("Ms Lee", "1.7", :meter, :person, :red))
  expect pea_analogy(apple, teacher, bare_ladder(), :imperial)
    == "If an apple were the size of a pea, Ms Lee would measure 8.37 in. That's about the size of a soccer ball."
}

type Nanometers = Int where 1 <= it <= 999
type Count = Int where 11 <= it <= 999_999
type Power = Int where 0 <= it <= 24

test "the size that it gives is what a thing of just that size is labeled" (
  nanometers: Nanometers,
  count: Count,
  power: Power,
  system: System,
) {
  part = numbered(1, entry("This", "{nanometers}", :nanometer, :box, :red))
  whole = numbered(2, entry("That", "{nanometers * count}e{power}", :nanometer, :box, :red))
  label = length_text(length_of("{count}e{power}", :centimeter), system)
  expect pea_analogy(part, whole, bare_ladder(), system)?.contains("measure {label}. ") == true
}
