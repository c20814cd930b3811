import ./examples { bare_ladder, entry }

fn class_roster() -> Roster {
  var roster = Roster()
  roster.add(entry("School", "80", :meter, :school, :red))
  roster.add(entry("Sand", "0.5", :millimeter, :grain, :tan))
  roster.add(entry("Poodle", "2", :foot, :dog, :white))
  roster
}

test "the tour climbs through the entries, and leaves out the examples" {
  ladder = class_roster().nest(bare_ladder(), each(false, true))
  expect stops(ladder).map(thing => thing.entry.name) == ["Sand", "Poodle", "School"]
}

test "entries that are just alike each get a stop" {
  var roster = Roster()
  for _ in 0..3 { roster.add(entry("Triplet", "1.7", :meter, :person, :red)) }
  expect stops(roster.nest(bare_ladder(), true)).size == 3
}

test "a stop knows its neighbor on the ladder and the next addition" {
  ladder = class_roster().nest(bare_ladder(), false)
  sand = stop_at(ladder, :addition(2)) else panic("the sand is a stop")
  expect sand.index == 0
  expect sand.neighbor?.entry.name == "A snowflake" and sand.next_stop?.entry.name == "Poodle"

  school = stop_at(ladder, :addition(1)) else panic("the school is a stop")
  expect school.neighbor?.entry.name == "The Saturn V rocket" and school.next_stop is none
  expect stop_at(ladder, :example(1)) is none
}

test "a removed entry leaves the tour, and can come back beside a newer one" {
  var roster = class_roster()
  poodle = roster.remove(3) else panic("the poodle was there")
  roster.add(entry("Cat", "46", :centimeter, :cat, :gray))
  expect stop_at(roster.nest(bare_ladder(), false), :addition(3)) is none

  roster.restore(3, poodle)
  tour = stops(roster.nest(bare_ladder(), false))
  expect tour.map(thing => thing.entry.name) == ["Sand", "Cat", "Poodle", "School"]
}

test "among entries that are just alike, each stop leads on to another" {
  var roster = Roster()
  for _ in 0..3 { roster.add(entry("Triplet", "1.7", :meter, :person, :red)) }
  ladder = roster.nest(bare_ladder(), false)
  found = stops(ladder).filter_map(thing => stop_at(ladder, thing.id))
  expect found.map(stop => (stop.index, stop.thing.id))
    == [(0, :addition(1)), (1, :addition(2)), (2, :addition(3))]
  expect found[0].neighbor == found[1].thing and found[0].next_stop == found[1].thing
  expect found[2].neighbor?.entry.name == "A grown-up" and found[2].next_stop is none
}
