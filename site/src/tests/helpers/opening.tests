// Opens the page in a browser.
import json
import test_tabs { BrowserTab, open_blank_tab }
import ../../rules/link { pack }
import ../../rules/roster { Roster }
import ../../rules/thing { Entry }

// Opens the page with its animations off, so that every move ends at once.
pub fn open_still(address: Str = "/", browser: Str = "tab") -> BrowserTab {
  tab = open_blank_tab(browser: browser)
  tab.set_reduced_motion(true)
  tab.visit(address)
  tab
}

// Opens a browser that has saved just these things, in this order.
pub fn open_with(entries: [Entry]) -> BrowserTab {
  var roster = Roster()
  for saved in entries { roster.add(saved) }
  tab = open_still()
  tab.store(:local, "roster", json.encode(roster))
  tab
}

// The address of a link that has just these things.
pub fn link_with(entries: List<Entry>) -> Text { "/#{pack(entries)}" }
