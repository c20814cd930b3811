import json
import test_tabs { BrowserTab, css, open_tab }
import ./reading { add, listed, open_class }
import ./rules/examples { entry }

with test_tabs

fn saved_text(tab: BrowserTab) -> Text {
  tab.stored(:local, "roster") else panic("it's been saved")
}

fn notices(tab: BrowserTab) -> List<Text> { tab.texts(css("aside .alert")) }

test "a goldfish that can't be read doesn't take Ava and Ben with it" {
  tab = open_class()
  damaged = saved_text(tab).replace(`"fish"`, `"seahorse"`)
  tab.store(:local, "roster", damaged)
  tab.reload()
  expect listed(tab) == ["Ava", "Ben"]
  expect notices(tab) == ["1 saved thing can't be read."]
  tab.click("Take the tour")
  expect tab.is_visible("Stop 1 of 2") and saved_text(tab) == damaged

  add(tab, "Ant", "4", "millimeters")
  tab.reload()
  expect listed(tab) == ["Ant", "Ava", "Ben"] and notices(tab).is_empty()
  expect tab.stored(:local, "roster.unread") == damaged
}

// What may happen to one saved row, and whether its entry can still be read.
table Damage   | is_readable: Bool {
  unharmed     | true
  no_number    | true
  taken_number | true
  vast_number  | true
  new_shape    | false
  blank_name   | false
  no_name      | false
  too_large    | false
  lost_quote   | false
  cut_short    | false
}

type Damages = List<Damage> where 1 <= it.size <= 6
type Counter = right | too_low | missing | cut_off

// The name has punctuation that could be mistaken for the end of its row.
fn name_of(number: Int) -> Text { "Box {number} " + `"}],[7,{"name":` }

fn damaged_row(number: Int, damage: Damage) -> Text {
  saved = json.encode(entry(name_of(number), "{number}", :meter, :box, :red))
  row = "[{number},{saved}]"
  match damage {
    :unharmed => row
    :no_number => "[null,{saved}]"
    :taken_number => "[2,{saved}]"
    :vast_number => "[9223372036854775807,{saved}]"
    :new_shape => row.replace(`"box"`, `"seahorse"`)
    :blank_name => row.replace(json.quote(name_of(number)), `" "`)
    :no_name => row.replace(`"name"`, `"title"`)
    :too_large => row.replace(`"exponent":0`, `"exponent":30`)
    :lost_quote => row.replace(`"box"`, `"box`)
    :cut_short => row[..row.size - 20]
  }
}

test "whatever is damaged, each entry that can be read is shown, and outlasts a save" (
  damages: Damages,
  counter: Counter,
) {
  var rows = List<Text>(), readable = List<Text>()
  for i, damage in damages {
    rows.push(damaged_row(i + 1, damage))
    if damage.is_readable { readable.push(name_of(i + 1)) }
  }

  ending = match counter {
    :right => `],"next_number":7}`
    :too_low => `],"next_number":1}`
    :missing => `]}`
    :cut_off => `],"next_`
  }

  (tab, text) = (open_tab("/"), `{"entries":[` + rows.join(",") + ending)
  tab.store(:local, "roster", text)
  if readable.is_empty() {
    expect listed(tab) == ["A grain of sand", "A poodle", "Our school"]
    expect notices(tab)
      == ["The things that were saved in this browser can't be read, so these are the samples."]
    return
  }

  lost = damages.size - readable.size
  expect listed(tab) == readable
  expect notices(tab).join("") == match lost {
    0 => ""
    1 => "1 saved thing can't be read."
    else => "{lost} saved things can't be read."
  }

  tab.click("Remove {readable[0]}")
  tab.reload()
  expect listed(tab) == readable[1..] and notices(tab).is_empty()
  if lost > 0 { expect tab.stored(:local, "roster.unread") == text }
}
