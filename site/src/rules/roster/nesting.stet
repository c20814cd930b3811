// How the entries join the examples on the ladder.
part of roster

// How many of these things have this id.
pub spec fn appearances(things: [Thing], id: Id) -> Int { things.count(thing => thing.id == id) }

// Nests the entries among the examples. If `is_sparse`, examples only fill the empty stretches.
pub fn Roster.nest(self, examples: Ladder, is_sparse: Bool) -> Ladder {
  require examples.additions().is_empty()

  // Each entry is on the ladder exactly once, and just as it was typed.
  claim every number: Int {
    appearances(result.additions(), :addition(number)) == if @entries.has(number) { 1 } else { 0 }
  }

  claim every thing in result.additions() {
    thing.id is :addition(number)
      and @entries.get(number) == thing.entry
      and thing.rank == @rank(number)
  }

  var ladder = examples
  ladder.insert_all(@things())
  if is_sparse { ladder.drop_spare_examples() }
  ladder
}

// The oldest comes first, which is how a link keeps the order of ties.
pub fn Roster.things(self) -> List<Thing> {
  claim every number: Int {
    appearances(result, :addition(number)) == if @entries.has(number) { 1 } else { 0 }
  }

  claim every thing in result {
    thing.id is :addition(number)
      and @entries.get(number) == thing.entry
      and thing.rank == @rank(number)
  }

  var things = List<Thing>()
  numbers = @oldest_first()
  for at, number in numbers {
    invariant every other: Int {
      appearances(things, :addition(other)) == numbers[..at].count_of(other)
    }

    things.push(Thing.addition(number, @entries[number], @rank(number)))
  }

  things
}
