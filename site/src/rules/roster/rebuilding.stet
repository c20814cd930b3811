// Makes a roster of what could be read of a damaged save.
part of roster

// What could be read of one saved entry. A number past an i32 can only have come from damage, and
// might leave no room for the next.
pub data SavedRow { number: i32?, entry: Entry? }

// An entry keeps its number, and with it its rank, unless that's unreadable or taken.
pub fn Roster.rebuild(rows: [SavedRow], ranks: [(i32, i32)], next_number: i32?) -> Roster {
  // Whatever is wrong with the rest, it has each entry that can be read, twins too, and no others.
  claim is_permutation(result.entries.values(), rows.filter_map(row => row.entry))

  var roster = Roster { entries: Map(), next_number: next_number else 1 }
  for row in rows {
    if row.number is some(number) {
      roster.next_number = max(roster.next_number, Int(number) + 1)
    }
  }

  for (number, rank) in ranks {
    roster.next_number = max(roster.next_number, Int(max(number, rank)) + 1)
    roster.ranks[number] = rank
  }

  for at, row in rows {
    invariant is_permutation(roster.entries.values(), rows[..at].filter_map(done => done.entry))

    entry = row.entry else continue
    spec before = roster.entries.values()
    if row.number is some(number) and not roster.entries.has(number) {
      roster.put(number, entry)
    } else {
      roster.add(entry)
    }

    // These steps spare the proof a long search.
    prove roster.entries.values() == before + [entry]
    prove rows[..at + 1].filter_map(done => done.entry)
      == rows[..at].filter_map(done => done.entry) + [entry]
  }

  roster
}
