// The things and lists that several subjects' tests share.
import test_tabs { BrowserTab }
import ../../rules/examples { entry }
import ./opening { open_still, open_with }
import ./steps { paste_people }

pub const ava = entry("Ava", "129", :centimeter, :person, :teal)

pub fn open_class() -> BrowserTab {
  open_with([
    ava,
    entry("Ben", "140", :centimeter, :person, :blue),
    entry("Our goldfish", "4", :inch, :fish, :orange),
  ])
}

// Ava, Ben, Cara and Eli can be read, and two lines are refused.
pub const seven_lines = "Name\tHeight\nAva\t129\nBen: 1.4 m\n\nCara, 4'7\"\nDev, 1,29 m\nEli,129"

// Opens a browser that has the samples, and the four pupils of those lines.
pub fn open_pasted_class() -> BrowserTab {
  tab = open_still()
  paste_people(tab, seven_lines)
  tab.click("Add 4 things")
  tab.reload()
  tab
}

// Pupil 1 is 121 cm, and each is a centimeter taller than the last.
pub fn pupil_lines(count: Size) -> Text {
  List.filled_by(count, i => "Pupil {i + 1}, {i + 121}").join("\n")
}
