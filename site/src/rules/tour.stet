// The stops of the guided tour.
import ./ladder { Ladder }
import ./roster { Roster, appearances }
import ./thing { Id, Thing }

// The tour pauses at each addition, from the smallest up.
pub fn stops(ladder: Ladder) -> List<Thing> {
  claim every i in 1..result.size { result[i - 1].length.value() <= result[i].length.value() }

  proof additions_stay_in_order(ladder.rungs)
  ladder.additions()
}

proof fn additions_stay_in_order(rungs: [Thing]) {
  require every i in 1..rungs.size { rungs[i - 1].length.value() <= rungs[i].length.value() }

  spec ours = rungs.filter(rung => rung.is_addition())

  claim every i in 1..ours.size { ours[i - 1].length.value() <= ours[i].length.value() }
  claim if ours.size > 0 {
    ours[ours.size - 1].length.value() <= rungs[rungs.size - 1].length.value()
  }

  if rungs.size > 0 { additions_stay_in_order(rungs[..rungs.size - 1]) }
}

pub proof fn every_entry_is_toured_once(roster: Roster, examples: Ladder, is_sparse: Bool) {
  require examples.additions().is_empty()

  spec tour = stops(roster.nest(examples, is_sparse))

  claim every number, _ in roster.entries { appearances(tour, :addition(number)) == 1 }
  claim every thing in tour {
    thing.id is :addition(number) and roster.entries.get(number) == thing.entry
  }
}

// "The next" could be the next thing on the ladder or the next addition, so a stop has both.
pub data Stop { index: Size, thing: Thing, neighbor: Thing?, next_stop: Thing? }

// Returns none if the thing isn't one of the tour's stops.
pub fn stop_at(ladder: Ladder, id: Id) -> Stop? {
  spec tour = stops(ladder)

  claim (result is none) == every thing in tour { thing.id != id }
  claim if result is some(stop) { stop.thing.id == id and tour.get(stop.index) == stop.thing }

  // One count is up to the next stop, and the other is up to the rung just above this one.
  claim if result is some(stop) { stop.next_stop == tour.get(stop.index + 1) }
  claim if result is some(stop) {
    any rung, thing in ladder.rungs {
      thing == stop.thing and stop.neighbor == ladder.rungs.get(rung + 1)
    }
  }

  // A class is never told how many of a thing would span a smaller one.
  claim if result is some(stop) {
    spans(stop.thing, stop.neighbor) and spans(stop.thing, stop.next_stop)
  }

  all = stops(ladder)
  index = try all.find_where(thing => thing.id == id)
  rung = try ladder.rung_of(id)
  proof both_searches_agree(ladder.rungs, id)
  Stop {
    index,
    thing: all[index],
    neighbor: ladder.rungs.get(rung + 1),
    next_stop: all.get(index + 1),
  }
}

proof fn both_searches_agree(rungs: [Thing], id: Id) {
  require id is :addition(_)

  spec additions = rungs.filter(rung => rung.is_addition())

  claim additions.first_where(thing => thing.id == id) == rungs.first_where(rung => rung.id == id)

  if rungs.size > 0 { both_searches_agree(rungs[..rungs.size - 1], id) }
}

spec fn spans(part: Thing, whole: Thing?) -> Bool {
  if whole is some(larger) { part.length.value() <= larger.length.value() } else { true }
}

// The page remembers a stop by its id, and steps from there by its index. Each id leads back to its
// own index, so a step can't skip a stop or go round in a circle, even among identical entries.
pub proof fn each_stop_finds_its_index(
  roster: Roster,
  examples: Ladder,
  is_sparse: Bool,
  index: Size,
) {
  require examples.additions().is_empty()

  spec ladder = roster.nest(examples, is_sparse)

  claim if stops(ladder).get(index) is some(thing) {
    stop_at(ladder, thing.id) is some(stop) and stop.index == index
  }

  if index < stops(ladder).size { only_appearance(stops(ladder), index) }
}

proof fn only_appearance(things: [Thing], index: Size) {
  require index < things.size, appearances(things, things[index].id) == 1

  claim every earlier in 0..index { things[earlier].id != things[index].id }
}
