// Takes in the entries of a link, for "Add to mine" and "Replace mine".
part of roster

// Adds those of someone else's entries that aren't here already.
pub fn Roster.receive(edit self, shared: [Entry]) {
  claim every number, saved in old @entries { @entries.get(number) == saved }
  claim every number, _ in @entries { (old @entries).has(number) or number >= old @next_number }

  var ours = @entries.values()
  for offered in shared {
    if not pair_off(edit ours, offered) { @add(offered) }
  }
}

// The entries that aren't among these. If only one of two twins is, it's the newer that's left
// over.
pub fn Roster.surplus(self, shared: [Entry]) -> List<Snapshot> {
  var theirs: List<Entry> = copy shared
  numbers = @oldest_first().filter(number => not pair_off(edit theirs, @entries[number]))
  numbers.map(number => Snapshot { number, entry: @entries[number] })
}

// Swaps the entries that were named for someone else's, with ties in that person's order. Returns
// those that it removed.
pub fn Roster.replace(edit self, named: [Snapshot], shared: [Entry]) -> List<Snapshot> {
  // An entry goes just if it was named, and is still as it was then.
  claim every number, entry in old @entries {
    if named.has(Snapshot { number, entry }) {
      not @entries.has(number) and result.has(Snapshot { number, entry })
    } else {
      @entries.get(number) == entry
    }
  }

  removed = named.filter(shown => @entries.get(shown.number) == shown.entry)
  @withdraw(named)
  @receive(shared)
  @follow_order(shared)
  removed
}

// Makes entries of one size stand as they do in a link. One that's too old for its place there is
// ranked as if it were new.
fn Roster.follow_order(edit self, shared: [Entry]) {
  claim @entries == old @entries

  var unpaired = @oldest_first(), latest = Map<Length, Int>()
  for offered in shared {
    at = unpaired.find_where(ours => @entries.get(ours) == offered) else continue
    number = unpaired.remove(at)
    length = offered.measure.length()
    if latest.get(length) is some(before) and @rank(number) < before { @rank_as_newest(number) }
    latest[length] = @rank(number)
  }
}

fn Roster.rank_as_newest(edit self, number: Int) {
  require @entries.has(number)

  rank = @take_number_or_rank()
  @ranks[number] = rank
}

// Takes out one entry that's just like this, if there is one, so that it can't stand for two twins.
fn pair_off(edit unpaired: List<Entry>, entry: Entry) -> Bool {
  unpaired.remove(unpaired.find(entry) else return false)
  true
}
