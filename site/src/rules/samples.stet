// A first visit has three entries already, to show what the page is for.
import ./examples { entry }
import ./roster { Roster, Snapshot }

pub fn sample_roster() -> Roster {
  var roster = Roster()
  roster.add(entry("A poodle", "75", :centimeter, :dog, :white))
  roster.add(entry("Our school", "90", :meter, :school, :red))
  roster.add(entry("A grain of sand", "0.5", :millimeter, :grain, :tan))
  roster
}

pub fn is_untouched_sample(ours: Snapshot) -> Bool {
  sample_roster().entries.get(ours.number) == ours.entry
}
