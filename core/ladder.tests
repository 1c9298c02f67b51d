expect evenly_spaced(600, 750, 50) == [600, 650, 700, 750]
expect evenly_spaced(600, 749, 50) == [600, 650, 700]
expect evenly_spaced(700, 600, 50).is_empty()

test "settings may be unsorted or repeated, and off is always one of them" {
  ladder = Ladder.new([900, 600, 900])
  expect ladder.at_least(1) == 600 and ladder.at_least(601) == 900
  expect ladder.at_least(901) is none
  expect ladder.at_most(599) == 0 and ladder.at_most(900) == 900
}

fn step_by_100(level: Millivolts, bound: Millivolts) -> Millivolts? {
  Ladder.new(evenly_spaced(600, 1200, 25)).step(level, bound, 100)
}

test step_by_100 {
  600, 1200 => 700
  600, 660  => 650
  600, 620  => none
  600, 600  => none
  900, 0    => 800
  900, 840  => 850
  650, 0    => 600
  0, 1200   => 600
  0, 599    => none
  600, 0    => 0
}
