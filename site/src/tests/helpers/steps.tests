// Things that a person does on the page.
import test_tabs { BrowserTab }

pub fn fill_in(tab: BrowserTab, name: Str, size: Str, unit: Str) {
  tab.type("Name", name)
  tab.type("Longest side", size)
  tab.type("Unit", unit)
}

pub fn add(tab: BrowserTab, name: Str, size: Str, unit: Str) {
  tab.click("Add a thing")
  fill_in(tab, name, size, unit)
  tab.click("Put it on the ladder")
}

pub fn compare_with(tab: BrowserTab, search: Str) {
  tab.type("Stand it beside", search)
  tab.press("enter")
}

pub fn paste(tab: BrowserTab, text: Str) {
  tab.click("Paste a list")
  tab.paste("One thing on each line", text)
}

pub fn paste_people(tab: BrowserTab, text: Str) {
  paste(tab, text)
  tab.type("Shape", "person")
}

// Clicks Share, and returns its link as an address that another tab can visit.
pub fn share(tab: BrowserTab) -> Text {
  tab.click("Share")
  "/#{tab.value("Link").cut('#').1 else panic("the link has things")}"
}
