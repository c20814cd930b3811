import ./examples { entry }

fn fates(text: Str, ours: [Entry] = [], shape: Shape? = none) -> List<Fate> {
  Paste { text, shape }.lines(ours).map(line => line.fate)
}

test "the name ends at a tab, or else at a comma or a colon that isn't inside a number" {
  (text, name, number, unit) = each(
    ("Ava\t129", "Ava", "129", Unit.centimeter),
    ("  Ben : 1.4 m ", "Ben", "1.4", Unit.meter),
    ("Eli,129", "Eli", "129", Unit.centimeter),
    ("Pupil 1, 1,210 mm", "Pupil 1", "1210", Unit.millimeter),
    ("The 1:50 model,9", "The 1:50 model", "9", Unit.centimeter),
    ("Lee, Ava\t51\tin\t", "Lee, Ava", "51", Unit.inch),
    ("Zoë\t4\tft\t7\tin", "Zoë", "55", Unit.inch),
  )

  expect fates(text) == [:new(entry(name, number, unit, :ball, :orange))]
}

test "a line that can't be read is refused, with its reason" {
  (text, problem) = each(
    ("Mount Kenya 5,199 m", Problem.no_size),
    ("Pupil 1,121", Problem.no_size),
    ("Lee, Ava, 129", Problem.not_a_number),
    (", 129", Problem.no_name),
    ("\tAva\t129", Problem.no_name),
    ("Ben,", Problem.not_a_number),
    ("Ben\t4\t7", Problem.not_a_number),
    ("{"n".repeat(41)}, 129", Problem.long_name),
    ("Quark, 1e-19 m", Problem.too_small),
  )

  expect fates(text) == [:refused(problem)]
}

test "blank lines are skipped, but they count in a line's number" {
  lines = Paste { text: "\nAva, 1\r\n \t\u{a0}\n Oops \nBen, 2\nAgain\n\n" }.lines([])
  expect lines.map(line => line.number) == [2, 4, 5, 6]
  expect new_entries(lines).map(added => added.name) == ["Ava", "Ben"]
  expect refused_text(lines) == " Oops \nAgain"
}

test "each name suggests its shape and color, as it does in the form" {
  expect fates("Our school bus, 12 m\nMount Kenya, 5,199 m") == [
    :new(entry("Our school bus", "12", :meter, :bus, :yellow)),
    :new(entry("Mount Kenya", "5199", :meter, :mountain, :gray)),
  ]
}

test "with a chosen shape, only the things that are added take a turn at the colors" {
  text = "Oops\nBus, 1\n" + "Bus, 2\n".repeat(12)
  lines = Paste { text, shape: :person }.lines([entry("Bus", "10", :millimeter, :bus, :red)])
  expect new_entries(lines).map(added => added.color) == Color.all[..] + [Color.red]
  expect new_entries(lines).all(added => added.shape == :person)
}

// With so few of each, lines and things are often alike.
type Pupil = ava | lower_case_ava | ben
type Feet = Int where 1 <= it <= 2
data Row { pupil: Pupil, feet: Feet, is_in_inches: Bool }
type Rows = List<Row> where it.size <= 10

table name_of(pupil: Pupil) -> Str {
  :ava            => "Ava"
  :lower_case_ava => "ava"
  :ben            => "Ben"
}

fn Row.entry(self) -> Entry {
  (number, unit) = if @is_in_inches { (12 * @feet, Unit.inch) } else { (@feet, Unit.foot) }
  entry(name_of(@pupil), "{number}", unit, :cat, :pink)
}

fn paste_of(rows: [Row]) -> Paste {
  lines = rows.map(row => row.entry()).map(it => {
    "{it.name}: {it.measure.amount.as_typed()} {it.measure.unit.symbol}"
  })

  Paste { text: lines.join("\n") }
}

test "each thing answers for the earliest line of its name and length" (ours: Rows, rows: Rows) {
  lines = paste_of(rows).lines(ours.map(row => row.entry()))
  expect lines.size == rows.size
  for at, row in rows {
    earlier = rows[..at].count(other => other.pupil == row.pupil and other.feet == row.feet)
    had = ours.count(other => other.pupil == row.pupil and other.feet == row.feet)
    written = Entry { ..row.entry(), shape: :ball, color: :orange }
    expect lines[at].fate == if earlier < had { Fate.already_here(written) } else { :new(written) }
  }
}

test "no text makes a line go missing" (text: Text) {
  expect Paste { text }.lines([]).size == text.lines().count(line => not line.is_blank())
}

fn roster_of(rows: [Row]) -> Roster {
  var roster = Roster()
  for row in rows { roster.add(row.entry()) }
  roster
}

test "earlier lines are older, and pasting a list again adds nothing" (ours: Rows, rows: Rows) {
  var roster = roster_of(ours)
  previewed = new_entries(paste_of(rows).lines(roster.entries.values()))
  _ = paste_of(rows).add_to(edit roster)
  expect roster.things().map(thing => thing.entry) == ours.map(row => row.entry()) + previewed
  expect paste_of(rows).add_to(edit roster).added.is_empty()
}

type Meddling = add(Row) | change(pick: u8) | remove(pick: u8)
type Meddlings = List<Meddling> where it.size <= 8

test "Undo removes just what was added and hasn't changed, whatever else has happened" (
  ours: Rows,
  rows: Rows,
  meddlings: Meddlings,
) {
  var roster = roster_of(ours)
  added = paste_of(rows).add_to(edit roster).added
  var spared = List.filled_by(ours.size, i => i + 1)
  for meddling in meddlings {
    numbers = roster.entries.keys()
    match meddling {
      :add(row) => spared.push(roster.add(Entry { ..row.entry(), shape: :ball, color: :orange }))
      :change(pick) => if not numbers.is_empty() {
        number = numbers[Int(pick) % numbers.size]
        entry = copy roster.entries[number]
        spared.push(roster.save(Snapshot { number, entry }, Entry { ..entry, color: :white }))
      }
      :remove(pick) => if not numbers.is_empty() {
        _ = roster.remove(numbers[Int(pick) % numbers.size])
      }
    }
  }

  expected = roster.things().filter(thing => thing.id is :addition(number) and spared.has(number))
  roster.withdraw(added)
  expect roster.things() == expected
}
