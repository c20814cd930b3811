import test_tabs { BrowserTab, becomes_true, css, open_tab, wait }
import ./reading { caption_title, figure, paste }

with test_tabs

fn is_in_scene(tab: BrowserTab, name: Str) -> Bool { tab.count(figure(name)) == 1 }

// The trip has just begun. It's still on its way after half a second, and there within five.
fn expect_glide_to(tab: BrowserTab, name: Str) {
  wait(500ms)
  expect not is_in_scene(tab, name)
  wait(4.5s)
  expect is_in_scene(tab, name)
}

test "with 500 pupils, the tour's first stop and the school's row each take under 5 seconds" {
  set_time_limit(120s)

  tab = open_tab("/")
  tab.set_frame_rate(4)
  paste(tab, List.filled_by(500, i => "Pupil {i + 1}, {i + 121}").join("\n"))
  tab.type("Shape", "person")
  tab.click("Add 500 things")
  tab.click("Go to Our school")
  expect becomes_true(1m, () => caption_title(tab) == "Our school")

  tab.click("Take the tour")
  expect tab.is_visible("Stop 1 of 503")
  expect_glide_to(tab, "A grain of sand")

  tab.click("End the tour")
  tab.click("Go to Pupil 1")
  wait(5s)
  expect caption_title(tab) == "Pupil 1"
  tab.click("Go to Our school")
  expect_glide_to(tab, "Our school")
}
