// Helpers that read the scene back from what the page has drawn.
import json
import test_tabs { BrowserTab, css, open_blank_tab }
import ./rules/examples { entry }
import ./rules/roster { Roster }
import ./rules/shapes { Shape }
import ./rules/thing { Entry }

// Opens the page with its animations off, so that every move ends at once.
pub fn open_still(address: Str = "/", browser: Str = "tab") -> BrowserTab {
  tab = open_blank_tab(browser: browser)
  tab.set_reduced_motion(true)
  tab.visit(address)
  tab
}

pub data Drawn { left: F64, top: F64, size: F64 }

pub fn figure(name: Str) -> Text { css(".thing[data-name=\"{name}\"]") }

pub fn drawn(tab: BrowserTab, name: Str) -> Drawn {
  transform = tab.attribute(figure(name), "transform") else panic("it has no transform")
  spaced = transform.replace("(", " ").replace(")", " ")
  numbers = spaced.words().list().filter_map(word => word.to_float())
  Drawn { left: numbers[0], top: numbers[1], size: 100.0 * numbers[2] }
}

pub fn drawn_ratio(tab: BrowserTab, name: Str, other: Str) -> F64 {
  drawn(tab, name).size / drawn(tab, other).size
}

// test/drawings.mjs shows that a symbol's paint fills its viewBox. This shows that the thing uses
// that symbol, unstretched, and stands on the ground.
pub fn expect_drawn_as(tab: BrowserTab, name: Str, shape: Shape) {
  room = "[width='{shape.width}'][height='{shape.height}']"
  expect tab.attribute(css(".thing[data-name=\"{name}\"] > use{room}"), "href")
    == "#shape-{shape.name}"
  expect tab.attribute(css("#shape-{shape.name}"), "viewBox") == "0 0 {shape.width} {shape.height}"

  box = drawn(tab, name)
  ground =
    tab.attribute(css("#stage > rect[height='1']"), "y")?.to_float() else panic("it has a ground")
  expect (box.top + box.size * F64(shape.height) / 100.0).is_near(ground, 1e-6)
}

pub fn caption_title(tab: BrowserTab) -> Text { tab.texts(css(".caption h2")).join("") }

pub fn listed(tab: BrowserTab) -> List<Text> { tab.texts(css("aside li b")) }

pub fn fill_in(tab: BrowserTab, name: Str, number: Str, unit: Str) {
  tab.type("Name", name)
  tab.type("Longest side", number)
  tab.type("Unit", unit)
}

pub fn add(tab: BrowserTab, name: Str, number: Str, unit: Str) {
  tab.click("Add a thing")
  fill_in(tab, name, number, unit)
  tab.click("Put it on the ladder")
}

// Opens a browser that has saved just these things, in this order.
pub fn open_with(entries: [Entry]) -> BrowserTab {
  var roster = Roster()
  for saved in entries { roster.add(saved) }
  tab = open_still()
  tab.store(:local, "roster", json.encode(roster))
  tab
}

pub const ava = entry("Ava", "129", :centimeter, :person, :teal)

pub fn open_class() -> BrowserTab {
  open_with([
    ava,
    entry("Ben", "140", :centimeter, :person, :blue),
    entry("Our goldfish", "4", :inch, :fish, :orange),
  ])
}

pub fn compare_with(tab: BrowserTab, search: Str) {
  tab.type("Stand it beside", search)
  tab.press("enter")
}

pub fn paste(tab: BrowserTab, text: Str) {
  tab.click("Paste a list")
  tab.paste("One thing on each line", text)
}

pub const seven_lines = "Name\tHeight\nAva\t129\nBen: 1.4 m\n\nCara, 4'7\"\nDev, 1,29 m\nEli,129"

// Adds Ava, Ben, Cara and Eli.
pub fn paste_class(tab: BrowserTab) {
  paste(tab, seven_lines)
  tab.type("Shape", "person")
  tab.click("Add 4 things")
  tab.reload()
}
