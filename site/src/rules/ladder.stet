// Everything in the scene, from the smallest to the largest.
import ./length { Length }
import ./thing { Id, Thing, bottom, top }

// Whether the step up from `lower` is small enough to leave no empty stretch.
fn is_short_step(lower: Length, upper: Length) -> Bool {
  claim result == (upper.value() <= 10 * lower.value())

  upper.is_at_most(lower.tenfold())
}

pub type Ladder { pub readonly rungs: List<Thing> }
  // The rungs are in order of their true sizes.
  claim every i in 1..@rungs.size { @rungs[i - 1].length.value() <= @rungs[i].length.value() }
  // All that stands before an entry of its own size is another entry, which is no newer.
  claim every i in 1..@rungs.size {
    if @rungs[i - 1].length.value() == @rungs[i].length.value() and @rungs[i].rank is some(rank) {
      @rungs[i - 1].rank is some(earlier) and earlier <= rank
    }
  }
  // No stretch of more than a power of ten is empty, between two rungs or at either end.
  claim every i in 1..@rungs.size {
    @rungs[i].length.value() <= 10 * @rungs[i - 1].length.value()
  }
  claim @rungs.size > 0
  claim @rungs[0].length.value() <= 10 * bottom().value()
  claim top().value() <= 10 * @rungs[@rungs.size - 1].length.value()

// Returns none if the rungs are out of order, or leave a stretch empty.
pub fn Ladder.of(take rungs: List<Thing>) -> Ladder? {
  claim if result is some(ladder) { ladder.rungs == old rungs }

  if not is_short_step(bottom(), (try rungs.first()).length) { return none }
  if not is_short_step((try rungs.last()).length, top()) { return none }
  for i in 1..rungs.size {
    if not rungs[i - 1].may_precede(rungs[i]) { return none }
    if not is_short_step(rungs[i - 1].length, rungs[i].length) { return none }
  }

  Ladder { rungs }
}

// An addition goes below any example of its size, so that even the largest has a rung above it to
// be compared with.
pub fn Ladder.insert(edit self, take thing: Thing) {
  claim is_permutation(@rungs, old @rungs + [old thing])

  at = @rungs.find_where(rung => thing.may_precede(rung)) else @rungs.size

  // It splits a step in two, so both halves are short. Saying so spares the proof a long search.
  spec size = thing.length.value()
  prove at == 0 or @rungs[at - 1].length.value() <= size <= 10 * @rungs[at - 1].length.value()
  prove at == @rungs.size or size <= @rungs[at].length.value() <= 10 * size
  @rungs.insert(at, thing)
}

pub fn Ladder.insert_all(edit self, additions: [Thing]) {
  require every thing in additions { thing.is_addition() }

  claim is_permutation(@additions(), old @additions() + additions)

  for at, thing in additions {
    invariant is_permutation(@rungs, old @rungs + additions[..at])

    // This step spares the proof a long search too.
    prove old @rungs + additions[..at + 1] == old @rungs + additions[..at] + [thing]
    @insert(thing)
  }

  proof permutation_filter(@rungs, old @rungs + additions, rung => rung.is_addition())
  proof filter_join(old @rungs, additions, rung => rung.is_addition())
  proof filter_all(additions, rung => rung.is_addition())
}

// Takes out each example that isn't needed to fill a stretch. Those at the two ends stay.
pub fn Ladder.drop_spare_examples(edit self) {
  claim @additions() == old @additions()
  claim every i in 1..@rungs.size - 1 { is_needed(@rungs, i) }

  var at = 1
  while at + 1 < @rungs.size {
    invariant @additions() == old @additions()
    invariant every i in 1..at { i + 1 < @rungs.size and is_needed(@rungs, i) }

    is_spare = is_short_step(@rungs[at - 1].length, @rungs[at + 1].length)
    if is_spare and not @rungs[at].is_addition() {
      proof removal_keeps_additions(@rungs, at)
      @rungs.remove(at)
    } else {
      at += 1
    }
  }
}

// It's one of the class's things, or a stretch would be empty without it.
spec fn is_needed(rungs: [Thing], i: Int) -> Bool {
  rungs[i].id is :addition(_) or rungs[i + 1].length.value() > 10 * rungs[i - 1].length.value()
}

proof fn removal_keeps_additions(rungs: [Thing], at: Size) {
  require at < rungs.size, not rungs[at].is_addition()

  spec rest = rungs[..at] + rungs[at + 1..]

  claim rest.filter(rung => rung.is_addition()) == rungs.filter(rung => rung.is_addition())
}

pub fn Ladder.additions(self) -> List<Thing> {
  // So what's proved about an entry here is also true of the rungs, which are what's drawn.
  claim every number: Int {
    result.count(thing => thing.id == :addition(number))
      == @rungs.count(rung => rung.id == :addition(number))
  }

  @rungs.filter(rung => rung.is_addition())
}

pub fn Ladder.rung_of(self, id: Id) -> Size? { @rungs.find_where(rung => rung.id == id) }

// The thing's own rung, or if it has none, the first that's at least as large.
pub fn Ladder.rung_near(self, thing: Thing) -> Int {
  @rung_of(thing.id)
    else @rungs.find_where(rung => thing.length.is_at_most(rung.length))
    else (@rungs.size - 1)
}

pub fn Ladder.find(self, id: Id) -> read Thing? { @rungs.first_where(rung => rung.id == id) }
