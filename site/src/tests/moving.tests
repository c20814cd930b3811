// Zooming along the ladder, and how long a trip takes.
import test_tabs { BrowserTab, becomes_true, css, open_blank_tab, open_tab, wait }
import ../rules/examples { entry }
import ./helpers/fixtures { pupil_lines }
import ./helpers/opening { open_still, open_with }
import ./helpers/reading { caption_title, compared, counts, drawn, drawn_ratio, figure }
import ./helpers/steps { add, compare_with, paste, paste_people }

with test_tabs

test "the wheel zooms out smoothly, and sizes stay true on the way" {
  tab = open_tab("/")
  before = drawn(tab, "A poodle").size
  tab.scroll_by(css("#stage"), 0.0, 300.0)
  wait(80ms)
  midway = drawn(tab, "A poodle").size
  expect drawn_ratio(tab, "A grown-up", "A poodle").is_near(170.0 / 75.0, 1e-6)
  wait(1s)
  expect before > midway > drawn(tab, "A poodle").size
}

test "the buttons and the keys climb a rung at a time, and stop at the ends" {
  tab = open_still()
  tab.click("Larger")
  expect caption_title(tab) == "A grown-up"
  expect tab.texts(css(".measure")) == ["1.7 m tall"]
  expect counts(tab) == ["It takes about 2.65 of these to span a car."]
  tab.press("left")
  tab.press("left")
  expect caption_title(tab) == "A soccer ball"
  tab.press("home")
  tab.click("Smaller")
  expect caption_title(tab) == "A proton"
  tab.press("end")
  tab.press("right")
  expect caption_title(tab) == "A patch of the cosmic web"
  expect tab.count(css(".span-count")) == 0
}

test "the ruler goes to a power of ten, and a click goes to a thing" {
  tab = open_still()
  tab.type("Power of ten, in meters", "7")
  expect caption_title(tab) == "The Earth"
  tab.click(figure("The Moon"))
  expect caption_title(tab) == "The Moon"
  expect tab.value("Power of ten, in meters") == "6.5"
}

test "the ruler marks an addition at its power of ten" {
  tab = open_still()
  add(tab, "Trip", "100", "kilometers")
  expect tab.count(css("nav circle.ours")) == 4
  (track, mark) = (tab.bounding_box(css(".track")), tab.bounding_boxes(css("nav circle.ours"))[3])
  expect (mark.x + mark.width / 2.0).is_near(track.x + track.width / 2.0, 0.5)
}

test "dragging the sky moves along the ladder" {
  tab = open_still()
  tab.point_at(css("#stage"), 650.0, 280.0)
  tab.pointer_down()
  tab.point_at(css("#stage"), 320.0, 280.0)
  tab.pointer_up()
  expect caption_title(tab) == "A grown-up" and compared(tab).is_empty()
}

test "a pinch that starts on a thing zooms, and doesn't carry it" {
  tab = open_blank_tab()
  tab.add_touch_screen()
  tab.set_reduced_motion(true)
  tab.visit("/")
  before = drawn(tab, "A poodle")
  (x, y) = (before.left + before.size / 2.0, before.top + before.size / 2.0)
  tab.finger_down(css("#stage"), x, y)
  tab.finger_down(css("#stage"), x, y - 100.0, finger: 2)
  tab.finger_move(css("#stage"), x, y + 50.0)
  tab.finger_move(css("#stage"), x, y - 150.0, finger: 2)
  expect tab.count(css(".tag")) == 0
  tab.cancel_touch()
  expect drawn(tab, "A poodle").size > 1.5 * before.size
}

test "the arrow keys don't move the scene while a control is using them" {
  tab = open_still()
  tab.press_in(each("Our things", "Stand it beside", "Power of ten, in meters"), "left")
  expect caption_title(tab) == "A poodle"
}

fn is_in_scene(tab: BrowserTab, name: Str) -> Bool { tab.count(figure(name)) == 1 }

// The trip has just begun. It's still on its way after half a second, and there within five.
fn expect_glide_to(tab: BrowserTab, name: Str) {
  wait(500ms)
  expect not is_in_scene(tab, name)
  wait(4.5s)
  expect is_in_scene(tab, name)
}

test "with 500 pupils, the tour's first stop and the school's row each take under 5 seconds" {
  set_time_limit(120s)

  tab = open_tab("/")
  tab.set_frame_rate(4)
  paste_people(tab, pupil_lines(500))
  tab.click("Add 500 things")
  tab.click("Go to Our school")
  expect becomes_true(1m, () => caption_title(tab) == "Our school")

  tab.click("Take the tour")
  expect tab.is_visible("Stop 1 of 503")
  expect_glide_to(tab, "A grain of sand")

  tab.click("End the tour")
  tab.click("Go to Pupil 1")
  wait(5s)
  expect caption_title(tab) == "Pupil 1"
  tab.click("Go to Our school")
  expect_glide_to(tab, "Our school")
}

// The stops are Least, Speck, the pupils, and Most, which is where the camera starts.
fn open_long_ladder(pupils: Int) -> BrowserTab {
  tab = open_with(
    [
      entry("Least", "1", :femtometer, :ball, :red),
      entry("Speck", "1", :millimeter, :ball, :red),
      entry("Most", "1e25", :meter, :ball, :red),
    ] + List.filled_by(pupils, i => entry("Pupil {i + 1}", "{i + 121}", :centimeter, :person, :red))
  )

  tab.set_frame_rate(4)
  tab.click("Go to Most")
  tab
}

type Trip =
  | tour
  | resumed_tour
  | next_on_the_way
  | turning_back
  | row
  | home
  | addition
  | change
  | pasted_list

// Sets out with animations on, and returns the name of the destination.
fn set_out(tab: BrowserTab, trip: Trip) -> Text {
  tab.set_reduced_motion(false)
  match trip {
    :tour => tab.click("Take the tour")
    :resumed_tour => {
      tab.click("Take the tour")
      tab.type("Power of ten, in meters", "20")
      tab.click("Back to stop 1 of 203")
    }
    :next_on_the_way => {
      tab.click("Take the tour")
      tab.click("Next stop")
      return "Speck"
    }
    :turning_back => {
      tab.press("home")
      wait(1.5s)
      tab.press("end")
      wait(1s)
      tab.click("Take the tour")
    }
    :row => tab.click("Go to Least")
    :home => tab.press("home")
    :addition => {
      add(tab, "Mite", "2", "femtometers")
      return "Mite"
    }
    :change => {
      tab.click("Change Least")
      tab.click("Save")
    }
    :pasted_list => {
      paste(tab, "Mite, 2 fm")
      tab.click("Add 1 thing")
      return "Mite"
    }
  }

  "Least"
}

test "every kind of trip down a long ladder glides, and is there within 5 seconds" {
  set_time_limit(120s)

  tab = open_long_ladder(200)
  expect_glide_to(tab, set_out(tab, each(Trip.all)))
}

test "so does the widest comparison" {
  tab = open_long_ladder(0)
  tab.set_reduced_motion(false)
  compare_with(tab, "Least")
  expect_glide_to(tab, "Most")
  expect drawn(tab, "Most").size < tab.bounding_box(css("#stage")).height
}

test "the ride between neighboring stops keeps its pace, however long it is, and either way" {
  set_time_limit(120s)

  tab = open_long_ladder(0)
  tab.click("Take the tour")
  tab.click("Next stop")
  tab.set_reduced_motion(false)
  var powers = List<Text>()
  for (button, time) in [("Next stop", 5s), ("Back", 3s), ("Next stop", 5s)] {
    tab.click(button)
    wait(time)
    powers.push(tab.value("Power of ten, in meters"))
  }

  expect powers == ["5", "0.5", "8.5"]
}
