// The stops of the guided tour.
import ./ladder { Ladder }
import ./roster { Roster, appearances }
import ./thing { Id, Thing }

// The tour pauses at each addition, from the smallest up.
pub fn stops(ladder: Ladder) -> List<Thing> {
  claim every i in 1..result.size { result[i - 1].length.value() <= result[i].length.value() }

  ladder.additions()
}

pub proof fn every_entry_is_toured_once(roster: Roster, examples: Ladder, is_sparse: Bool) {
  require examples.additions().is_empty()

  spec tour = stops(roster.nest(examples, is_sparse))

  claim every number, _ in roster.entries { appearances(tour, :addition(number)) == 1 }
}

// "The next" could be the next thing on the ladder or the next addition, so a stop has both.
pub data Stop { index: Size, thing: Thing, neighbor: Thing?, next_stop: Thing? }

// Returns none if the thing isn't one of the tour's stops.
pub fn stop_at(ladder: Ladder, id: Id) -> Stop? {
  all = stops(ladder)
  index = try all.find_where(thing => thing.id == id)
  rung = try ladder.rung_of(id)
  Stop {
    index,
    thing: all[index],
    neighbor: ladder.rungs.get(rung + 1),
    next_stop: all.get(index + 1),
  }
}
