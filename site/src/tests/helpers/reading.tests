// Reads back what the page shows, and what it has saved.
import json
import test_tabs { BrowserTab, css }
import ../../rules/roster { Roster }
import ../../rules/shapes { Shape }

pub data Drawn { left: F64, top: F64, size: F64 }

pub fn figure(name: Str) -> Text { css(".thing[data-name=\"{name}\"]") }

pub fn drawn(tab: BrowserTab, name: Str) -> Drawn {
  transform = tab.attribute(figure(name), "transform") else panic("it has no transform")
  spaced = transform.replace("(", " ").replace(")", " ")
  numbers = spaced.words().list().filter_map(word => word.to_float())
  Drawn { left: numbers[0], top: numbers[1], size: 100.0 * numbers[2] }
}

pub fn drawn_ratio(tab: BrowserTab, name: Str, other: Str) -> F64 {
  drawn(tab, name).size / drawn(tab, other).size
}

// test/drawings.mjs shows that a symbol's paint fills its viewBox. This shows that the thing uses
// that symbol, unstretched, and stands on the ground.
pub fn expect_drawn_as(tab: BrowserTab, name: Str, shape: Shape) {
  room = "[width='{shape.width}'][height='{shape.height}']"
  expect tab.attribute(css(".thing[data-name=\"{name}\"] > use{room}"), "href")
    == "#shape-{shape.name}"
  expect tab.attribute(css("#shape-{shape.name}"), "viewBox") == "0 0 {shape.width} {shape.height}"

  box = drawn(tab, name)
  ground =
    tab.attribute(css("#stage > rect[height='1']"), "y")?.to_float() else panic("it has a ground")
  expect (box.top + box.size * F64(shape.height) / 100.0).is_near(ground, 1e-6)
}

pub fn caption_title(tab: BrowserTab) -> Text { tab.texts(css(".caption h2")).join("") }

pub fn listed(tab: BrowserTab) -> List<Text> { tab.texts(css("aside li b")) }

// The names of the two things that stand side by side, if there's a comparison.
pub fn compared(tab: BrowserTab) -> List<Text> {
  if tab.is_visible("Put them back") { tab.texts(css(".label .name")) } else { [] }
}

pub fn counts(tab: BrowserTab) -> List<Text> { tab.texts(css(".span-count")) }

// What a pasted list's preview says under each line.
pub fn remarks(tab: BrowserTab) -> List<Text> { tab.texts(css("dialog li small")) }

pub fn saved_text(tab: BrowserTab) -> Text {
  tab.stored(:local, "roster") else panic("it has been saved")
}

pub fn saved_roster(tab: BrowserTab) -> Roster { json.decode<Roster>(saved_text(tab)) }
