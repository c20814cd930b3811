import ./examples { entry }

// What may happen to one saved row, and whether its entry can still be read.
table Damage   | is_readable: Bool {
  unharmed     | true
  no_number    | true
  taken_number | true
  vast_number  | true
  new_shape    | false
  blank_name   | false
  no_name      | false
  too_large    | false
  lost_quote   | false
  cut_short    | false
}

type Damages = List<Damage> where 1 <= it.size <= 6
type Counter = right | too_low | missing | cut_off

// The name has punctuation that could be mistaken for the end of its row.
fn name_of(number: Int) -> Text { "Box {number} " + `"}],[7,{"name":` }

fn damaged_row(number: Int, damage: Damage) -> Text {
  saved = json.encode(entry(name_of(number), "{number}", :meter, :box, :red))
  row = "[{number},{saved}]"
  match damage {
    :unharmed => row
    :no_number => "[null,{saved}]"
    :taken_number => "[2,{saved}]"
    :vast_number => "[9223372036854775807,{saved}]"
    :new_shape => row.replace(`"box"`, `"seahorse"`)
    :blank_name => row.replace(json.quote(name_of(number)), `" "`)
    :no_name => row.replace(`"name"`, `"title"`)
    :too_large => row.replace(`"exponent":0`, `"exponent":30`)
    :lost_quote => row.replace(`"box"`, `"box`)
    :cut_short => row[..row.size - 20]
  }
}

test "whatever is damaged, each entry that can be read is rescued, and the rest are counted" (
  damages: Damages,
  counter: Counter,
) {
  var rows = List<Text>(), readable = List<Text>()
  for i, damage in damages {
    rows.push(damaged_row(i + 1, damage))
    if damage.is_readable { readable.push(name_of(i + 1)) }
  }

  ending = match counter {
    :right => `],"next_number":7}`
    :too_low => `],"next_number":1}`
    :missing => `]}`
    :cut_off => `],"next_`
  }

  found = rescue(`{"entries":[` + rows.join(",") + ending)
  expect (found is none) == readable.is_empty()
  Rescue { roster, lost } = found else return
  expect roster.entries.values().map(saved => saved.name).sorted() == readable
  expect lost == damages.size - readable.size
  expect json.try_decode<Roster>(json.encode(roster)) == roster
}

test "entries keep their numbers, and a lost one's isn't given out again" {
  rows = [
    damaged_row(3, :unharmed),
    damaged_row(9, each(Damage.new_shape, Damage.lost_quote)),
    damaged_row(1, :unharmed),
  ]
  var roster = rescue(`{"entries":[` + rows.join(",") + `]}`)?.roster else panic("two can be read")
  expect roster.entries.keys() == [3, 1]
  expect roster.add(entry("Ant", "4", :millimeter, :bug, :red)) == 10
}

test "ties keep a link's order in a damaged save, and a new one comes after them" {
  [ava, dev, eli] = ["Ava", "Dev", "Eli"].map(
    name => entry(name, "129", :centimeter, :person, :red)
  ) else panic("there are three")
  var roster = Roster()
  _ = roster.add_all([ava, dev, entry("Our goldfish", "4", :inch, :fish, :red)])
  _ = roster.replace([], [dev, ava])
  text = json.encode(roster)
  damaged = each(json.pretty(text).replace(`"fish"`, `"seahorse"`), text[..text.size - 40])
  roster = rescue(damaged)?.roster else panic("two can be read")
  roster.add(eli)
  expect roster.things().map(thing => thing.entry) == [dev, ava, eli]
}
