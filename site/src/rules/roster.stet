// The class's own entries, and the edits that are made to them.
import json { Json }
import ./ladder { Ladder }
import ./length { Length }
import ./thing { Entry, Id, Thing }

part roster/nesting, roster/rebuilding, roster/receiving

// A number is never given out twice, so a removed entry can be put back under its own.
pub type Roster {
  // The ranks that a link's order has changed, by number. They outlast a removal, for its Undo, and
  // are saved first, so that a save that's cut short still has them.
  ranks: Map<Int, Int> = Map(),
  pub readonly entries: Map<Int, Entry>,
  // This gives out ranks as well as numbers, so that each is newer than all that came before it.
  next_number: Int,
}
  claim every number, _ in @entries { number < @next_number }
  claim every number, rank in @ranks { number < @next_number and rank < @next_number }
  claim every method { @next_number >= old @next_number }
  // Forms and Undo know an entry by its number, so it keeps that until it's removed. The three
  // methods that remove entries each claim just which ones go.
  claim every method except [remove, withdraw, replace] {
    every number, _ in old @entries { @entries.has(number) }
  }
  // Nothing but a link's order makes an entry newer.
  claim every method except [replace, follow_order, rank_as_newest] { @ranks == old @ranks }

pub Roster is Json

pub fn Roster.new() -> Roster { Roster { entries: Map(), next_number: 1 } }

// Entries of one size stand in the order of their ranks, and the lowest counts as the oldest. An
// entry's rank is its number, until a link's order changes it.
pub fn Roster.rank(self, number: Int) -> Int { @ranks.get(number) else number }

// The entries' numbers, by rank. The Map's own order won't do, since a removal shuffles it.
fn Roster.oldest_first(self) -> List<Int> {
  claim every number: Int {
    result.count_of(number) == if @entries.has(number) { 1 } else { 0 }
  }

  @entries.keys().sorted_by(number => @rank(number))
}

fn Roster.take_number_or_rank(edit self) -> Int {
  @next_number += 1
  @next_number - 1
}

// No other entry has been added, changed or lost.
spec fn differs_only_at(now: Roster, before: Roster, number: Int) -> Bool {
  every other: Int {
    other == number or now.entries.get(other) == before.entries.get(other)
  }
}

pub fn Roster.add(edit self, entry: Entry) -> ignorable Int {
  claim not (old @entries).has(result) and @entries.get(result) == entry
  claim result >= old @next_number
  claim every other, _ in old @entries { @rank(other) < @rank(result) }
  claim differs_only_at(self, old self, result)

  number = @take_number_or_rank()
  @entries[number] = entry
  number
}

fn Roster.put(edit self, number: Int, entry: Entry) {
  claim @entries.get(number) == entry
  claim differs_only_at(self, old self, number)

  @entries[number] = entry
  @next_number = max(@next_number, number + 1)
}

// An entry as it was at some moment, such as when a form opened on it, or when it was added or
// removed. Another tab may have done anything to it since.
pub data Snapshot { number: Int, entry: Entry }

// Adds each of these, with the first as the oldest.
pub fn Roster.add_all(edit self, entries: [Entry]) -> List<Snapshot> {
  // Each is saved just once, under a number that has never been used, and no other is touched.
  claim result.map(added => added.entry) == entries
  claim @entries.values() == (old @entries).values() + entries
  claim every added in result {
    added.number >= old @next_number and @entries.get(added.number) == added.entry
  }

  claim every i in 1..result.size { result[i - 1].number < result[i].number }
  claim every number, saved in old @entries { @entries.get(number) == saved }

  var added = List<Snapshot>()
  for at, entry in entries {
    invariant @entries.values() == (old @entries).values() + entries[..at]

    added.push(Snapshot { number: @add(entry), entry })
  }

  added
}

// Saves what was changed from the original, or with none, adds an entry.
pub fn Roster.save(edit self, original: Snapshot?, typed: Entry) -> Int {
  claim if original is some(opened) { result == opened.number } else { result >= old @next_number }
  claim differs_only_at(self, old self, result)
  claim @entries.get(result)
    == if original is some(opened) and (old @entries).get(result) is some(newest) {
      merged(opened.entry, typed, newest)
    } else {
      typed
    }

  opened = original else return @add(typed)
  @put(opened.number, merged(opened.entry, typed, @entries.get(opened.number) else opened.entry))
  opened.number
}

fn merged(opened: Entry, typed: Entry, newest: Entry) -> Entry {
  claim if newest == opened { result == typed }
  claim if typed == opened { result == newest }

  Entry {
    name: if typed.name == opened.name { newest.name } else { typed.name },
    measure: if typed.measure == opened.measure { newest.measure } else { typed.measure },
    shape: if typed.shape == opened.shape { newest.shape } else { typed.shape },
    color: if typed.color == opened.color { newest.color } else { typed.color },
  }
}

pub fn Roster.remove(edit self, number: Int) -> Entry? {
  claim result == (old @entries).get(number) and not @entries.has(number)
  claim differs_only_at(self, old self, number)

  @entries.swap_remove(number)
}

// Brings back an entry that was removed.
pub fn Roster.restore(edit self, number: Int, entry: Entry) {
  claim if not (old @entries).has(number) { @entries.get(number) == entry }
  claim differs_only_at(self, old self, number)

  // Undo never takes away anything that's saved, whatever has happened since the removal.
  claim every other, saved in old @entries { @entries.get(other) == saved }

  if not @entries.has(number) { @put(number, entry) }
}

// Removes these entries, but spares any that have been changed since.
pub fn Roster.withdraw(edit self, named: [Snapshot]) {
  claim every number, entry in old @entries {
    @entries.has(number) == not named.has(Snapshot { number, entry })
  }

  claim every number, entry in @entries { (old @entries).get(number) == entry }

  @entries.retain((number, entry) => not named.has(Snapshot { number, entry }))
}
