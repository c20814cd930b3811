// What the browser has saved, and what the page does when that is damaged.
import json
import test_tabs { BrowserTab, css }
import ./helpers/fixtures { open_class }
import ./helpers/opening { open_still }
import ./helpers/reading { listed, saved_text }
import ./helpers/steps { add }

with test_tabs

fn notices(tab: BrowserTab) -> List<Text> { tab.texts(css("aside .alert")) }

test "saved things that can't be read don't give way to the samples without a word" {
  tab = open_still()
  add(tab, "Our class goldfish", "4", "inches")
  expect tab.count(css("aside .alert")) == 0
  tab.store(:local, "roster", saved_text(tab).replace(`"fish"`, `"seahorse"`))
  tab.reload()
  expect tab.count(css("aside .alert"), showing: "can't be read") == 1

  add(tab, "Ant", "4", "millimeters")
  expect tab.stored(:local, "roster.unread")?.contains("Our class goldfish") == true
}

test "a goldfish that can't be read doesn't take Ava and Ben with it" {
  tab = open_class()
  damaged = saved_text(tab).replace(`"fish"`, `"seahorse"`)
  tab.store(:local, "roster", damaged)
  tab.reload()
  expect listed(tab) == ["Ava", "Ben"]
  expect notices(tab) == ["1 saved thing can't be read."]
  tab.click("Take the tour")
  expect tab.is_visible("Stop 1 of 2") and saved_text(tab) == damaged

  add(tab, "Ant", "4", "millimeters")
  tab.reload()
  expect listed(tab) == ["Ant", "Ava", "Ben"] and notices(tab).is_empty()
  expect tab.stored(:local, "roster.unread") == damaged
}

test "a save keeps what can be read, even if this tab hadn't heard of the damage" {
  tab = open_class()
  damaged = json.pretty(saved_text(tab)).replace(`"fish"`, `"seahorse"`)
  tab.store(:local, "roster", damaged, is_heard: false)
  tab.click("Remove Ava")
  expect listed(tab) == ["Ben"] and tab.stored(:local, "roster.unread") == damaged
}

test "while the storage is full, changes build on what was rescued, and the old text stays" {
  tab = open_class()
  damaged = saved_text(tab).replace(`"fish"`, `"seahorse"`)
  tab.store(:local, "roster", damaged)
  tab.set_storage_full(true)
  tab.click("Remove Ava")
  add(tab, "Ant", "4", "millimeters")
  expect listed(tab) == ["Ant", "Ben"] and saved_text(tab) == damaged

  tab.set_storage_full(false)
  tab.click("Undo")
  tab.reload()
  expect listed(tab) == ["Ant", "Ava", "Ben"] and tab.stored(:local, "roster.unread") == damaged
}

test "an open tab shows what can be read of the newest text, and not what it had before" {
  tab = open_class()
  newest =
    saved_text(tab).replace("Ben", "Cara").replace(`"teal"`, `"mauve"`).replace(`"fish"`, `"fish`)
  tab.store(:local, "roster", newest)
  expect listed(tab) == ["Cara"] and notices(tab) == ["2 saved things can't be read."]
}

test "if no entry can be read, the page says so and shows the samples" {
  tab = open_class()
  tab.store(:local, "roster", each("junk", saved_text(tab).replace("shape", "form")))
  tab.reload()
  expect listed(tab) == ["A grain of sand", "A poodle", "Our school"]
  expect notices(tab)
    == ["The things that were saved in this browser can't be read, so these are the samples."]
}
