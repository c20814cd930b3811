// The class's own entries, and how they join the examples on the ladder.
import json { Json }
import ./ladder { Ladder }
import ./length { Length }
import ./thing { Entry, Id, Thing }

// A number is never given out twice, so a removed entry can be put back under its own.
pub type Roster {
  // The ranks that a link's order has changed, by number. They outlast a removal, for its Undo, and
  // are saved first, so that a save that's cut short still has them.
  ranks: Map<Int, Int> = Map(),
  pub readonly entries: Map<Int, Entry>,
  next_number: Int,
}
  claim every number, _ in @entries { number < @next_number }
  claim every number, rank in @ranks { number < @next_number and rank < @next_number }
  claim every method { @next_number >= old @next_number }
  // Forms and Undo know an entry by its number, so it keeps that until it's removed. The three
  // methods that remove entries each claim just which ones go.
  claim every method except [remove, withdraw, replace] {
    every number, _ in old @entries { @entries.has(number) }
  }
  // Nothing but a link's order makes an entry newer.
  claim every method except [follow_order, renew] { @ranks == old @ranks }

pub Roster is Json

pub fn Roster.new() -> Roster { Roster { entries: Map(), next_number: 1 } }

// Entries of one size stand in the order of their ranks, and the lowest counts as the oldest.
pub fn Roster.rank(self, number: Int) -> Int { @ranks.get(number) else number }

fn Roster.oldest_first(self) -> List<Int> { @entries.keys().sorted_by(number => @rank(number)) }

// What could be read of one saved entry. A number past an i32 can only have come from damage, and
// might leave no room for the next.
pub data SavedRow { number: i32?, entry: Entry? }

// An entry keeps its number, and with it its rank, unless that's unreadable or taken.
pub fn Roster.rebuild(rows: [SavedRow], ranks: [(i32, i32)], next_number: i32?) -> Roster {
  // Whatever is wrong with the rest, it has each entry that can be read, twins too, and no others.
  claim is_permutation(result.entries.values(), rows.filter_map(row => row.entry))

  var roster = Roster { entries: Map(), next_number: next_number else 1 }
  for row in rows {
    if row.number is some(number) {
      roster.next_number = max(roster.next_number, Int(number) + 1)
    }
  }

  for (number, rank) in ranks {
    roster.next_number = max(roster.next_number, Int(max(number, rank)) + 1)
    roster.ranks[number] = rank
  }

  for at, row in rows {
    invariant is_permutation(roster.entries.values(), rows[..at].filter_map(done => done.entry))

    entry = row.entry else continue
    if row.number is some(number) and not roster.entries.has(number) {
      roster.put(number, entry)
    } else {
      roster.add(entry)
    }
  }

  roster
}

// No other entry has been added, changed or lost.
spec fn differs_only_at(now: Roster, before: Roster, number: Int) -> Bool {
  every other: Int {
    other == number or now.entries.get(other) == before.entries.get(other)
  }
}

pub fn Roster.add(edit self, entry: Entry) -> ignorable Int {
  claim not (old @entries).has(result) and @entries.get(result) == entry
  claim result >= old @next_number
  claim every other, _ in old @entries { @rank(other) < @rank(result) }
  claim differs_only_at(self, old self, result)

  @entries[@next_number] = entry
  @next_number += 1
  @next_number - 1
}

fn Roster.put(edit self, number: Int, entry: Entry) {
  claim @entries.get(number) == entry
  claim differs_only_at(self, old self, number)

  @entries[number] = entry
  @next_number = max(@next_number, number + 1)
}

// An entry as it was when a form or a question showed it. Another tab may have changed or removed
// it since.
pub data Original { number: Int, entry: Entry }

// Adds each of these, with the first as the oldest.
pub fn Roster.add_all(edit self, entries: [Entry]) -> List<Original> {
  // Each is saved just once, under a number that has never been used, and no other is touched.
  claim result.map(added => added.entry) == entries
  claim @entries.values() == (old @entries).values() + entries
  claim every added in result {
    added.number >= old @next_number and @entries.get(added.number) == added.entry
  }

  claim every i in 1..result.size { result[i - 1].number < result[i].number }
  claim every number, saved in old @entries { @entries.get(number) == saved }

  var added = List<Original>()
  for at, entry in entries {
    invariant @entries.values() == (old @entries).values() + entries[..at]

    added.push(Original { number: @add(entry), entry })
  }

  added
}

// Saves what was changed from the original, or with none, adds an entry.
pub fn Roster.save(edit self, original: Original?, typed: Entry) -> Int {
  claim if original is some(opened) { result == opened.number } else { result >= old @next_number }
  claim differs_only_at(self, old self, result)
  claim @entries.get(result)
    == if original is some(opened) and (old @entries).get(result) is some(newest) {
      merged(opened.entry, typed, newest)
    } else {
      typed
    }

  opened = original else return @add(typed)
  @put(opened.number, merged(opened.entry, typed, @entries.get(opened.number) else opened.entry))
  opened.number
}

fn merged(opened: Entry, typed: Entry, newest: Entry) -> Entry {
  claim if newest == opened { result == typed }
  claim if typed == opened { result == newest }

  Entry {
    name: if typed.name == opened.name { newest.name } else { typed.name },
    measure: if typed.measure == opened.measure { newest.measure } else { typed.measure },
    shape: if typed.shape == opened.shape { newest.shape } else { typed.shape },
    color: if typed.color == opened.color { newest.color } else { typed.color },
  }
}

pub fn Roster.remove(edit self, number: Int) -> Entry? {
  claim result == (old @entries).get(number) and not @entries.has(number)
  claim differs_only_at(self, old self, number)

  @entries.swap_remove(number)
}

// Brings back an entry that was removed.
pub fn Roster.restore(edit self, number: Int, entry: Entry) {
  claim if not (old @entries).has(number) { @entries.get(number) == entry }
  claim differs_only_at(self, old self, number)

  // Undo never takes away anything that's saved, whatever has happened since the removal.
  claim every other, saved in old @entries { @entries.get(other) == saved }

  if not @entries.has(number) { @put(number, entry) }
}

// Adds those of someone else's entries that aren't here already.
pub fn Roster.receive(edit self, shared: [Entry]) {
  claim every number, saved in old @entries { @entries.get(number) == saved }
  claim every number, _ in @entries { (old @entries).has(number) or number >= old @next_number }

  var ours = @entries.values()
  for offered in shared {
    if not pair_off(edit ours, offered) { @add(offered) }
  }
}

// The entries that aren't among these. If only one of two twins is, it's the newer that's left
// over.
pub fn Roster.surplus(self, shared: [Entry]) -> List<Original> {
  var theirs: List<Entry> = copy shared
  numbers = @oldest_first().filter(number => not pair_off(edit theirs, @entries[number]))
  numbers.map(number => Original { number, entry: @entries[number] })
}

// Swaps the entries that were named for someone else's, and returns those that it removed.
pub fn Roster.replace(edit self, named: [Original], shared: [Entry]) -> List<Original> {
  // An entry goes just if it was named, and is still as it was then.
  claim every number, entry in old @entries {
    if named.has(Original { number, entry }) {
      not @entries.has(number) and result.has(Original { number, entry })
    } else {
      @entries.get(number) == entry
    }
  }

  removed = named.filter(shown => @entries.get(shown.number) == shown.entry)
  @withdraw(named)
  @receive(shared)
  removed
}

// Removes these entries, but spares any that have been changed since.
pub fn Roster.withdraw(edit self, named: [Original]) {
  claim every number, entry in old @entries {
    @entries.has(number) == not named.has(Original { number, entry })
  }

  claim every number, entry in @entries { (old @entries).get(number) == entry }

  @entries.retain((number, entry) => not named.has(Original { number, entry }))
}

// Makes entries of one size stand as they do in a link. One that's too old for its place there is
// ranked as if it were new.
pub fn Roster.follow_order(edit self, shared: [Entry]) {
  claim @entries == old @entries

  var unpaired = @oldest_first(), latest = Map<Length, Int>()
  for offered in shared {
    at = unpaired.find_where(ours => @entries.get(ours) == offered) else continue
    number = unpaired.remove(at)
    length = offered.measure.length()
    if latest.get(length) is some(before) and @rank(number) < before { @renew(number) }
    latest[length] = @rank(number)
  }
}

fn Roster.renew(edit self, number: Int) {
  require @entries.has(number)

  @ranks[number] = @next_number
  @next_number += 1
}

// Takes out one entry that's just like this, if there is one, so that it can't stand for two twins.
fn pair_off(edit unpaired: List<Entry>, entry: Entry) -> Bool {
  unpaired.remove(unpaired.find(entry) else return false)
  true
}

// How many of these things have this id.
pub spec fn appearances(things: [Thing], id: Id) -> Int { things.count(thing => thing.id == id) }

// Nests the entries among the examples. If `is_sparse`, examples only fill the empty stretches.
pub fn Roster.nest(self, examples: Ladder, is_sparse: Bool) -> Ladder {
  require examples.additions().is_empty()

  // Each entry is on the ladder exactly once, and just as it was typed.
  claim every number: Int {
    appearances(result.additions(), :addition(number)) == if @entries.has(number) { 1 } else { 0 }
  }

  claim every thing in result.additions() {
    thing.id is :addition(number)
      and @entries.get(number) == thing.entry
      and thing.rank == @rank(number)
  }

  var ladder = examples
  ladder.insert_all(@things())
  if is_sparse { ladder.drop_spare_examples() }
  ladder
}

// The oldest comes first. That's how a link keeps the order of ties, and a removal would shuffle
// the Map's order.
pub fn Roster.things(self) -> List<Thing> {
  claim every number: Int {
    appearances(result, :addition(number)) == if @entries.has(number) { 1 } else { 0 }
  }

  claim every thing in result {
    thing.id is :addition(number)
      and @entries.get(number) == thing.entry
      and thing.rank == @rank(number)
  }

  var things = List<Thing>()
  for number, entry in @entries {
    things.push(Thing(:addition(number), entry, rank: @rank(number)))
  }

  things.sorted_by(thing => thing.rank)
}
