// A pasted list, with one thing on each line.
import ./draft { Draft }
import ./length { Length, Unit }
import ./problem { Problem }
import ./roster { Snapshot, Roster }
import ./shapes { Color, Shape }
import ./thing { Entry }

// With no shape, each name suggests its own.
pub data Paste { text: Text = "", unit: Unit = :centimeter, shape: Shape? = none }

pub type Fate = new(Entry) | already_here(Entry) | refused(Problem)

// `number` counts from 1, and counts blank lines too.
pub data Line { number: Int, text: Text, fate: Fate }

// What a line and a thing have in common, if the line is already here.
data Identity { name: Text, length: Length }

fn identity(entry: Entry) -> Identity {
  Identity { name: entry.name, length: entry.measure.length() }
}

pub proof fn units_and_looks_are_ignored(a: Entry, b: Entry) {
  claim (identity(a) == identity(b))
    == (a.name == b.name and a.measure.value() == b.measure.value())

  a.measure.length().ticks.equals_by_value(b.measure.length().ticks)
}

spec fn Paste.identity_in(self, text: Str) -> Identity? {
  if not text.is_blank() and @entry_in(text) returns entry { identity(entry) } else { none }
}

// How many of these lines give this name and length.
spec fn Paste.wanted(self, texts: [Str], alike: Identity) -> Int {
  texts.count(text => @identity_in(text) == alike)
}

spec fn have(entries: [Entry], alike: Identity) -> Int {
  entries.count(entry => identity(entry) == alike)
}

// It's refused just if it can't be read, and otherwise has the name, size and shape that it gives.
spec fn Paste.is_fair(self, text: Str, fate: Fate) -> Bool {
  match fate {
    :new(entry) | :already_here(entry) => @entry_in(text) returns written
      and entry.name == written.name
      and entry.measure == written.measure
      and entry.shape == written.shape
    :refused(_) => not @entry_in(text) succeeds
  }
}

// What would become of each line that isn't blank, if it were added to these entries.
pub fn Paste.lines(self, ours: [Entry]) -> List<Line> {
  // No line is dropped, repeated or moved.
  claim result.map(line => line.text[..]) == @text.lines().filter(text => not text.is_blank())
  claim every line in result { @is_fair(line.text, line.fate) }

  // The new lines make up just what's missing, so twins each count.
  claim every alike: Identity {
    have(new_entries(result), alike) == max(0, @wanted(@text.lines(), alike) - have(ours, alike))
  }

  var lines = List<Line>(), unpaired = ours.map(identity), turn = 0
  texts = @text.lines()
  for index, text in texts {
    invariant lines.map(line => line.text[..]) == texts[..index].filter(done => not done.is_blank())
    invariant every line in lines { @is_fair(line.text, line.fate) }
    invariant every alike: Identity {
      have(new_entries(lines), alike) == max(0, @wanted(texts[..index], alike) - have(ours, alike))
        and unpaired.count_of(alike) == max(0, have(ours, alike) - @wanted(texts[..index], alike))
    }

    if text.is_blank() { continue }
    fate = @fate_of(text, edit unpaired, turn)
    if fate is :new(_) { turn += 1 }
    lines.push(Line { number: index + 1, text, fate })
  }

  lines
}

// A thing that answers for this line is taken out of `unpaired`, so that it can't stand for twins.
fn Paste.fate_of(self, text: Str, edit unpaired: List<Identity>, turn: Size) -> Fate {
  proved require not text.is_blank()

  claim @is_fair(text, result)
  claim match result {
    :new(entry) =>
      @identity_in(text) == identity(entry) and (old unpaired).count_of(identity(entry)) == 0
    :already_here(entry) => @identity_in(text) == identity(entry)
    :refused(_) => @identity_in(text) is none
  }

  claim every alike: Identity {
    unpaired.count_of(alike)
      == (old unpaired).count_of(alike)
        - if result is :already_here(_) and @identity_in(text) == alike { 1 } else { 0 }
  }

  var entry = @entry_in(text) catch problem { return :refused(problem) }
  if unpaired.find(identity(entry)) is some(at) {
    unpaired.remove(at)
    return :already_here(entry)
  }

  // allow(slow-guard): an Entry's size is checked again, which is one more sum for each line.
  if @shape is not none { entry.color = Color.all[turn % Color.all.size] }
  :new(entry)
}

// A line is read just as the form would read its name and its size.
fn Paste.entry_in(self, text: Str) -> Entry {
  end = name_end(text) else fail Problem.no_size
  Draft { name: text[..end], size: text[end + 1..], unit: @unit, picked_shape: @shape }.entry()
}

fn name_end(text: [u8]) -> Size? {
  if text.has('\t') { return text.find('\t') }
  for at, c in text {
    is_in_number = 0 < at < text.size - 1 and text[at - 1].is_digit() and text[at + 1].is_digit()
    if c is ',' | ':' and not is_in_number { return at }
  }

  none
}

pub fn new_entries(lines: [Line]) -> List<Entry> {
  lines.filter_map(line => if line.fate is :new(entry) { some(entry) } else { none })
}

fn refused_text(lines: [Line]) -> Text {
  lines.filter(line => line.fate is :refused(_)).map(line => line.text).join("\n")
}

// `left_over` has the lines that stay in the box.
pub data Outcome { added: List<Snapshot>, left_over: Text }

// The lines are judged afresh, since another tab may have changed the roster since the preview.
pub fn Paste.add_to(self, edit roster: Roster) -> Outcome {
  spec judged = @lines((old roster).entries.values())

  claim roster.entries.values() == (old roster).entries.values() + new_entries(judged)
  claim result.added.map(added => added.entry) == new_entries(judged)
  claim every number, saved in (old roster).entries { roster.entries.get(number) == saved }

  // So Undo finds what was added, and can't take anything that was here before.
  claim every added in result.added {
    roster.entries.get(added.number) == added.entry and not (old roster).entries.has(added.number)
  }

  lines = @lines(roster.entries.values())
  Outcome { added: roster.add_all(new_entries(lines)), left_over: refused_text(lines) }
}

// Once a list's new lines have joined the entries, it has no new lines.
pub proof fn pasting_again_adds_nothing(paste: Paste, ours: [Entry], now: [Entry]) {
  require now == ours + new_entries(paste.lines(ours))

  spec again = new_entries(paste.lines(now))

  claim again.is_empty()

  if again.size > 0 {
    spec alike = identity(again[0])
    prove have(now, alike) == have(ours, alike) + have(new_entries(paste.lines(ours)), alike)
    prove have(again, alike) == 0
    prove have(again, alike) > 0
  }
}
