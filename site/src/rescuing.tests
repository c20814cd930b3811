import test_tabs { BrowserTab, css }
import ./reading { add, listed, open_class }

with test_tabs

fn saved_text(tab: BrowserTab) -> Text {
  tab.stored(:local, "roster") else panic("it's been saved")
}

fn notices(tab: BrowserTab) -> List<Text> { tab.texts(css("aside .alert")) }

test "a goldfish that can't be read doesn't take Ava and Ben with it" {
  tab = open_class()
  damaged = saved_text(tab).replace(`"fish"`, `"seahorse"`)
  tab.store(:local, "roster", damaged)
  tab.reload()
  expect listed(tab) == ["Ava", "Ben"]
  expect notices(tab) == ["1 saved thing can't be read."]
  tab.click("Take the tour")
  expect tab.is_visible("Stop 1 of 2") and saved_text(tab) == damaged

  add(tab, "Ant", "4", "millimeters")
  tab.reload()
  expect listed(tab) == ["Ant", "Ava", "Ben"] and notices(tab).is_empty()
  expect tab.stored(:local, "roster.unread") == damaged
}
