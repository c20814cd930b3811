// A pasted list, with one thing on each line.
import ./draft { Draft, Problem }
import ./length { Length, Unit }
import ./roster { Original, Roster }
import ./shapes { Color, Shape }
import ./thing { Entry }

// With no shape, each name suggests its own.
pub data Paste { text: Text = "", unit: Unit = :centimeter, shape: Shape? = none }

pub type Fate = new(Entry) | already_here(Entry) | refused(Problem)

// `number` counts from 1, and counts blank lines too.
pub data Line { number: Int, text: Text, fate: Fate }

// What a line and a thing have in common, if the line is already here.
data Identity { name: Text, length: Length }

fn identity(entry: Entry) -> Identity {
  Identity { name: entry.name, length: entry.measure.length() }
}

// What would become of each line that isn't blank, if it were added to these entries.
pub fn Paste.lines(self, ours: [Entry]) -> List<Line> {
  var lines = List<Line>(), unpaired = ours.map(identity), turn = 0
  for index, text in @text.lines() {
    if text.is_blank() { continue }
    fate = @fate_of(text, edit unpaired, turn)
    if fate is :new(_) { turn += 1 }
    lines.push(Line { number: index + 1, text, fate })
  }

  lines
}

// A thing that answers for this line is taken out of `unpaired`, so that it can't stand for twins.
fn Paste.fate_of(self, text: Str, edit unpaired: List<Identity>, turn: Size) -> Fate {
  var entry = @entry_in(text) catch problem { return :refused(problem) }
  if unpaired.find(identity(entry)) is some(at) {
    unpaired.remove(at)
    return :already_here(entry)
  }

  if @shape is not none { entry.color = Color.all[turn % Color.all.size] }
  :new(entry)
}

// A line is read just as the form would read its name and its size.
fn Paste.entry_in(self, text: Str) -> Entry {
  end = name_end(text) else fail Problem.no_size
  Draft { name: text[..end], number: text[end + 1..], unit: @unit, picked_shape: @shape }.entry()
}

fn name_end(text: [u8]) -> Size? {
  if text.has('\t') { return text.find('\t') }
  for at, c in text {
    is_in_number = 0 < at < text.size - 1 and text[at - 1].is_digit() and text[at + 1].is_digit()
    if c is ',' | ':' and not is_in_number { return at }
  }

  none
}

pub fn new_entries(lines: [Line]) -> List<Entry> {
  lines.filter_map(line => if line.fate is :new(entry) { some(entry) } else { none })
}

fn refused_text(lines: [Line]) -> Text {
  lines.filter(line => line.fate is :refused(_)).map(line => line.text).join("\n")
}

// `left_over` has the lines that stay in the box.
pub data Outcome { added: List<Original>, left_over: Text }

// The lines are judged afresh, since another tab may have changed the roster since the preview.
pub fn Paste.add_to(self, edit roster: Roster) -> Outcome {
  lines = @lines(roster.entries.values())
  Outcome { added: roster.add_all(new_entries(lines)), left_over: refused_text(lines) }
}
