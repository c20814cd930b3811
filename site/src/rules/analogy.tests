import ./examples { bare_ladder, entry }

test "a hill that would be 8,846 m isn't said to be more than Everest" {
  bead = Thing(:addition(1), entry("A bead", "1", :millimeter, :ball, :red))
  hill = Thing(:addition(2), entry("Our hill", "884.6", :meter, :mountain, :gray))
  expect pea_analogy(bead, hill, bare_ladder(), :metric)
    == "If a bead were the size of a pea, our hill would measure 8.85 km. That's more than the Golden Gate Bridge."
}
