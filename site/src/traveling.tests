import test_tabs { BrowserTab, becomes_true, css, open_tab, wait }
import ./rules/examples { entry }
import ./tests/helpers/fixtures { pupil_lines }
import ./tests/helpers/opening { open_with }
import ./tests/helpers/reading { caption_title, drawn, figure }
import ./tests/helpers/steps { add, compare_with, paste, paste_people }

with test_tabs

fn is_in_scene(tab: BrowserTab, name: Str) -> Bool { tab.count(figure(name)) == 1 }

// The trip has just begun. It's still on its way after half a second, and there within five.
fn expect_glide_to(tab: BrowserTab, name: Str) {
  wait(500ms)
  expect not is_in_scene(tab, name)
  wait(4.5s)
  expect is_in_scene(tab, name)
}

test "with 500 pupils, the tour's first stop and the school's row each take under 5 seconds" {
  set_time_limit(120s)

  tab = open_tab("/")
  tab.set_frame_rate(4)
  paste_people(tab, pupil_lines(500))
  tab.click("Add 500 things")
  tab.click("Go to Our school")
  expect becomes_true(1m, () => caption_title(tab) == "Our school")

  tab.click("Take the tour")
  expect tab.is_visible("Stop 1 of 503")
  expect_glide_to(tab, "A grain of sand")

  tab.click("End the tour")
  tab.click("Go to Pupil 1")
  wait(5s)
  expect caption_title(tab) == "Pupil 1"
  tab.click("Go to Our school")
  expect_glide_to(tab, "Our school")
}

// The stops are Least, Speck, the pupils, and Most, which is where the camera starts.
fn open_long_ladder(pupils: Int) -> BrowserTab {
  tab = open_with(
    [
      entry("Least", "1", :femtometer, :ball, :red),
      entry("Speck", "1", :millimeter, :ball, :red),
      entry("Most", "1e25", :meter, :ball, :red),
    ] + List.filled_by(pupils, i => entry("Pupil {i + 1}", "{i + 121}", :centimeter, :person, :red))
  )

  tab.set_frame_rate(4)
  tab.click("Go to Most")
  tab
}

type Trip =
  | tour
  | resumed_tour
  | next_on_the_way
  | turning_back
  | row
  | home
  | addition
  | change
  | pasted_list

// Sets out with animations on, and returns the name of the destination.
fn set_out(tab: BrowserTab, trip: Trip) -> Text {
  tab.set_reduced_motion(false)
  match trip {
    :tour => tab.click("Take the tour")
    :resumed_tour => {
      tab.click("Take the tour")
      tab.type("Power of ten, in meters", "20")
      tab.click("Back to stop 1 of 203")
    }
    :next_on_the_way => {
      tab.click("Take the tour")
      tab.click("Next stop")
      return "Speck"
    }
    :turning_back => {
      tab.press("home")
      wait(1.5s)
      tab.press("end")
      wait(1s)
      tab.click("Take the tour")
    }
    :row => tab.click("Go to Least")
    :home => tab.press("home")
    :addition => {
      add(tab, "Mite", "2", "femtometers")
      return "Mite"
    }
    :change => {
      tab.click("Change Least")
      tab.click("Save")
    }
    :pasted_list => {
      paste(tab, "Mite, 2 fm")
      tab.click("Add 1 thing")
      return "Mite"
    }
  }

  "Least"
}

test "every kind of trip down a long ladder glides, and is there within 5 seconds" {
  set_time_limit(120s)

  tab = open_long_ladder(200)
  expect_glide_to(tab, set_out(tab, each(Trip.all)))
}

test "so does the widest comparison" {
  tab = open_long_ladder(0)
  tab.set_reduced_motion(false)
  compare_with(tab, "Least")
  expect_glide_to(tab, "Most")
  expect drawn(tab, "Most").size < tab.bounding_box(css("#stage")).height
}

test "the ride between neighboring stops keeps its pace, however long it is, and either way" {
  set_time_limit(120s)

  tab = open_long_ladder(0)
  tab.click("Take the tour")
  tab.click("Next stop")
  tab.set_reduced_motion(false)
  var powers = List<Text>()
  for (button, time) in [("Next stop", 5s), ("Back", 3s), ("Next stop", 5s)] {
    tab.click(button)
    wait(time)
    powers.push(tab.value("Power of ten, in meters"))
  }

  expect powers == ["5", "0.5", "8.5"]
}
