import ./examples { bare_ladder, entry }
import ./helpers { numbered }
import ./length { Unit }

fn addition(name: Str, number: Str, unit: Unit) -> Thing {
  numbered(0, entry(name, number, unit, :box, :red))
}

fn names(things: [Thing]) -> Text { things.map(thing => thing.entry.name).join(", ") }

test "the examples alone reach from a proton to the top" {
  rungs = bare_ladder().rungs
  expect rungs[0].entry.name == "A proton"
  expect rungs[rungs.size - 1].length == top()
}

test "rungs that are out of order, or leave a stretch empty, make no ladder" {
  rungs = bare_ladder().rungs
  expect Ladder.of([]) is none
  expect Ladder.of(rungs[3..]) is none
  expect Ladder.of(rungs[..40]) is none
  expect Ladder.of(rungs[..3] + rungs[4..]) is none
  expect Ladder.of(rungs[1..2] + rungs) is none
}

test "additions are ordered by true size, and not by the numbers that were typed" {
  var ladder = bare_ladder()
  ladder.insert(addition("Mile", "1", :mile))
  ladder.insert(addition("Yard", "1", :yard))
  ladder.insert(addition("Race", "1,600", :meter))
  ladder.insert(addition("Desk", "915", :millimeter))
  expect names(ladder.additions()) == "Yard, Desk, Race, Mile"
}

test "an addition can stand at either end" {
  var ladder = bare_ladder()
  ladder.insert(addition("Least", "1", :femtometer))
  ladder.insert(addition("Most", "1e25", :meter))
  expect names(ladder.rungs).starts_with("Least, A proton")
  expect names(ladder.rungs).ends_with("Most, A patch of the cosmic web")
}

test "an example stays only where its stretch would be empty without it" {
  var ladder = bare_ladder()
  ladder.insert(addition("Poodle", "60", :centimeter))
  ladder.insert(addition("Classroom", "6", :meter))
  ladder.insert(addition("School", "60", :meter))
  ladder.drop_spare_examples()
  expect names(ladder.rungs).contains("An apple, Poodle, Classroom, School, The Eiffel Tower")

  rungs = ladder.rungs
  for i in 1..rungs.size - 1 {
    gap_without_it = rungs[i + 1].length.meters() / rungs[i - 1].length.meters()
    expect rungs[i].is_addition() or gap_without_it > 10.0
  }
}
