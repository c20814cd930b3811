import test_tabs { BrowserTab, css, open_tab, wait }
import ./rules/examples { entry }
import ./tests/helpers/fixtures { open_class }
import ./tests/helpers/opening { open_with }
import ./tests/helpers/reading { caption_title, figure }
import ./tests/helpers/steps { compare_with }

with test_tabs

fn headings(tab: BrowserTab) -> List<Text> {
  tab.texts(css(".eyebrow, .caption > button, .caption h2"))
}

fn tour_to_second_stop() -> BrowserTab {
  tab = open_class()
  tab.click("Take the tour")
  tab.click("Next stop")
  tab
}

test "going elsewhere pauses the tour, and its button resumes it at that stop" {
  tab = tour_to_second_stop()
  tab.press("end")
  expect headings(tab) == ["Back to stop 2 of 3", "A patch of the cosmic web"]
  tab.press("left")
  expect headings(tab) == ["Back to stop 2 of 3", "Laniakea"]
  tab.click("Back to stop 2 of 3")
  expect headings(tab) == ["Stop 2 of 3", "Ava"]
  tab.click("Next stop")
  expect headings(tab) == ["Stop 3 of 3", "Ben"]
}

type Way = home | button | ruler | wheel | sky | drawing | row

fn wander(tab: BrowserTab, way: Way) {
  match way {
    :home => tab.press("home")
    :button => tab.click("Larger")
    :ruler => tab.type("Power of ten, in meters", "7")
    :wheel => for _ in 0..4 { tab.scroll_by(css("#stage"), 0.0, 120.0) }
    :sky => {
      tab.point_at(css("#stage"), 800.0, 10.0)
      tab.pointer_down()
      tab.point_at(css("#stage"), 450.0, 10.0)
      tab.pointer_up()
    }
    :drawing => tab.click(css(".thing.stacked + .thing"))
    :row => tab.click("Go to home")
  }
}

test "each entry has one stop, whichever way the tour is left, and however often" {
  set_time_limit(120s)

  tab = open_with(Way.all.map(way => entry(way.name, "130", :centimeter, :person, :red)))
  tab.click("Take the tour")
  for i, way in Way.all {
    for _ in 0..2 {
      wait(2s)
      wander(tab, way)
      expect caption_title(tab) != way.name
      tab.click("Back to stop {i + 1} of 7")
      expect headings(tab) == ["Stop {i + 1} of 7", way.name]
    }

    tab.press("right")
  }

  expect tab.is_visible("Take the tour")
}

test "neither coming back to the stop nor a comparison resumes the tour" {
  tab = tour_to_second_stop()
  tab.click("Go to Ben")
  tab.press("left")
  wait(5s)
  expect headings(tab) == ["Back to stop 2 of 3", "Ava"] and tab.count(css(".copy")) == 0
  compare_with(tab, "whale")
  tab.click("Put them back")
  expect headings(tab) == ["Back to stop 2 of 3", "Ava"]
}

test "whatever ends a tour ends a paused one, and the next starts afresh" {
  tab = tour_to_second_stop()
  tab.press("end")
  match each(0..3) {
    0 => tab.press("escape")
    1 => tab.click("End the tour")
    else => tab.click("Remove Ben")
  }

  expect headings(tab) == ["A patch of the cosmic web"]
  tab.click("Take the tour")
  expect headings(tab)[0].starts_with("Stop 1 of")
}

test "a comparison doesn't pause the tour, and nor does a zoom that stays with the stop" {
  tab = open_class()
  tab.click("Take the tour")
  tab.click("Show me that")
  tab.press("left")
  tab.press("end")
  tab.click(figure("Ava"))
  tab.click("Put them back")
  expect headings(tab) == ["Stop 1 of 3", "Our goldfish"]
  tab.scroll_by(css("#stage"), 0.0, 20.0)
  expect headings(tab) == ["Stop 1 of 3", "Our goldfish"]
}

test "the tour's own travel doesn't pause it, but cutting that short does" {
  tab = open_tab("/")
  tab.set_frame_rate(4)
  tab.click("Take the tour")
  always(() => headings(tab) == ["Stop 1 of 3", "A grain of sand"], () => wait(8s))
  tab.click("Next stop")
  wait(500ms)
  tab.scroll_by(css("#stage"), 0.0, 20.0)
  wait(5s)
  expect headings(tab)[0] == "Back to stop 2 of 3" and caption_title(tab) != "A poodle"
}
