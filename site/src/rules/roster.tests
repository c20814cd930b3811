import json
import ./examples { bare_ladder, entry }

// With so few sizes, entries are often just alike.
type Yards = Int where 1 <= it <= 3
type Step = add(Yards) | change(pick: u8, yards: Yards) | remove(pick: u8) | undo | reload
type Steps = List<Step> where it.size <= 24

fn box_of(yards: Yards) -> Entry { entry("Box", "{yards}", :yard, :box, :red) }

test "after any edits, the ladder has just the entries that a plain list has" (steps: Steps) {
  var roster = Roster(), kept = List<(Int, Entry)>(), removed = List<(Int, Entry)>()
  for step in steps {
    match step {
      :add(yards) => kept.push((roster.save(none, box_of(yards)), box_of(yards)))
      :change(pick, yards) => if not kept.is_empty() {
        edit row = kept[Int(pick) % kept.size]
        expect roster.save(Snapshot { number: row.0, entry: row.1 }, box_of(yards)) == row.0
        row.1 = box_of(yards)
      }
      :remove(pick) => if not kept.is_empty() {
        row = kept.remove(Int(pick) % kept.size)
        expect roster.remove(row.0) == row.1
        removed.push(row)
      }
      :undo => if removed.pop() is some(row) {
        roster.restore(row.0, row.1)
        kept.push(row)
      }
      :reload => roster = json.decode<Roster>(json.encode(roster))
    }
  }

  // They go up in size, with the oldest first among equals, whatever has come and gone.
  kept.sort_by(((number, saved)) => (saved.measure.amount.digits, number))
  expect roster.nest(bare_ladder(), false).additions().map(thing => (thing.id, thing.entry))
    == kept.map(((number, saved)) => (Id.addition(number), saved))
}

fn boxes_in(roster: Roster, yards: Yards) -> Int {
  roster.entries.count((_, saved) => saved == box_of(yards))
}

test "a link makes up just what's missing, and replacing leaves just what it has" (
  ours: List<Yards>,
  theirs: List<Yards>,
  yards: Yards,
) {
  var roster = Roster()
  for size in ours { roster.add(box_of(size)) }
  shared = theirs.map(box_of)
  (had, sent) = (ours.count(size => size == yards), theirs.count(size => size == yards))
  var replaced = copy roster
  _ = replaced.replace(roster.surplus(shared), shared)
  expect boxes_in(replaced, yards) == sent

  roster.receive(shared)
  expect boxes_in(roster, yards) == max(had, sent)

  _ = roster.replace(roster.surplus(shared), shared)
  expect boxes_in(roster, yards) == sent
}

type Pupils = List<(Yards, Bool)> where it.size <= 8

fn roster_of(pupils: Pupils) -> Roster {
  var roster = Roster()
  for (yards, is_lee) in pupils {
    roster.add(entry(if is_lee { "Lee" } else { "Roy" }, "{yards}", :yard, :person, :red))
  }

  roster
}

fn standing(roster: Roster) -> List<Entry> {
  roster.nest(bare_ladder(), false).additions().map(thing => thing.entry)
}

test "after replacing, things stand just as they do for the sender" (ours: Pupils, theirs: Pupils) {
  var roster = roster_of(ours)
  shared = roster_of(theirs).things().map(thing => thing.entry)
  _ = roster.replace(roster.surplus(shared), shared)
  expect standing(roster) == standing(roster_of(theirs))

  // A reload keeps that order, and so does a link that's made from here.
  roster = json.decode<Roster>(json.encode(roster))
  expect standing(roster) == standing(roster_of(theirs))
  var next_class = Roster()
  next_class.receive(roster.things().map(thing => thing.entry))
  expect standing(next_class) == standing(roster_of(theirs))
}

// What another tab may do that leaves a thing on the ladder.
type Meddling = replace(Pupils) | receive(Pupils) | remove_and_undo(pick: u8) | reload
type Meddlings = List<Meddling> where it.size <= 4

test "whatever another tab has done, a change alters that one thing, just where it stands" (
  ours: Pupils,
  pick: u8,
  meddlings: Meddlings,
) {
  var roster = roster_of(ours)
  if ours.is_empty() { return }
  thing = roster.things()[Int(pick) % ours.size]
  :addition(opened_number) = thing.id else panic("it's an entry")
  opened = Snapshot { number: opened_number, entry: thing.entry }
  for meddling in meddlings {
    match meddling {
      :replace(theirs) => {
        shared = standing(roster_of(theirs))
        _ = roster.replace(roster.surplus(shared).filter(named => named != opened), shared)
      }
      :receive(theirs) => roster.receive(standing(roster_of(theirs)))
      :remove_and_undo(which) => {
        before = standing(roster)
        number = roster.entries.keys()[Int(which) % before.size]
        roster.restore(number, roster.remove(number) else panic("it's there"))
        expect standing(roster) == before
      }
      :reload => roster = json.decode<Roster>(json.encode(roster))
    }
  }

  typed = Entry { ..opened.entry, name: "Changed" }
  expected = roster.nest(bare_ladder(), false)
    .additions()
    .map(shown => if shown.id == thing.id { typed } else { shown.entry })
  _ = roster.save(opened, typed)
  expect standing(roster) == expected
}

test "a save from before there were ranks has its ties in the order of their numbers" {
  (lee, roy) = (entry("Lee", "1", :yard, :person, :red), entry("Roy", "3", :foot, :person, :red))
  rows = "[[6,{json.encode(lee)}],[5,{json.encode(roy)}]]"
  expect standing(json.decode<Roster>(`{"entries":` + rows + `,"next_number":7}`)) == [roy, lee]
}
