// Reads what can still be read of a saved roster that's damaged.
import json
import ./roster { Roster, SavedRow }
import ./thing { Entry }

// `lost` is how many entries couldn't be read.
pub data Rescue { roster: Roster, lost: Int }

// Returns none if no entry can be read.
pub fn rescue(text: Str) -> Rescue? {
  (rows, next_number) = parse_rows(text) catch _ { (scan_rows(text), none) }
  roster = Roster.rebuild(rows, scan_ranks(text) else [], next_number)
  if roster.entries.is_empty() { return none }

  // A row whose start is damaged isn't found, but its size still shows that it was there.
  saved = max(rows.size, text.split_text(`"measure":`).list().size - 1)
  Rescue { roster, lost: saved - roster.entries.size }
}

fn parse_rows(text: Str) -> (List<SavedRow>, i32?) {
  saved = json.parse(text)
  var rows = List<SavedRow>()
  for row in saved.at("entries").items() {
    rows.push(SavedRow {
      number: json.try_decode<i32>(row.item(0).json()),
      entry: json.try_decode<Entry>(row.item(1).json()),
    })
  }

  (rows, json.try_decode<i32>(saved.at("next_number").json()))
}

// A name can't hold this, since its quotes would be escaped.
const entry_start = `,{"name":`

// Finds the rows in a text that's no longer JSON. Each was written as `[7,{"name":…}]`.
fn scan_rows(text: Str) -> List<SavedRow> {
  pieces = text.split_text(entry_start).list()
  List.filled_by(pieces.size - 1, i => SavedRow {
    number: json.try_decode<i32>(pieces[i].cut_last('[').1 else ""),
    entry: leading_entry(entry_start[1..] + pieces[i + 1]),
  })
}

// They were written as `"ranks":[[4,6],[5,7]]`, which a name can't hold either.
fn scan_ranks(text: Str) -> List<(i32, i32)>? {
  (pairs, _) = (try text.cut_text(`"ranks":`).1).cut('"')
  json.try_decode<List<(i32, i32)>>(pairs.trim().trim_suffix(","))
}

fn leading_entry(text: Str) -> Entry? {
  for at, byte in text.bytes {
    if byte == '}' and json.try_decode<Entry>(text[..at + 1]) is some(entry) { return entry }
  }

  none
}
