// The voltages that one regulator can be set to.

// A rail at 0 mV is off.
pub type Millivolts = Int where 0 <= it < 1 << 32

pub type Ladder { pub readonly rungs: List<Millivolts> }
  claim @rungs.has(0)
  claim every i in 0..@rungs.size, j in i..@rungs.size { @rungs[i] <= @rungs[j] }

// The settings may be in any order. Every regulator can also be off.
pub fn Ladder.new(settings: [Millivolts]) -> Ladder {
  claim every level: Millivolts {
    result.rungs.has(level) == (level == 0 or settings.has(level))
  }

  var rungs = copy settings
  rungs.push(0)
  rungs.sort()
  Ladder { rungs }
}

// Returns the lowest rung that isn't below `floor`.
pub fn Ladder.at_least(self, floor: Int) -> Millivolts? {
  claim if result is some(found) { @rungs.has(found) and found >= floor }
  claim every rung in @rungs {
    if rung >= floor { result is some(found) and found <= rung }
  }

  @rungs.get(@rungs.partition_point(rung => rung < floor))
}

// Returns the highest rung that isn't above `ceiling`.
pub fn Ladder.at_most(self, ceiling: Int) -> Millivolts? {
  claim if result is some(found) { @rungs.has(found) and found <= ceiling }
  claim every rung in @rungs {
    if rung <= ceiling { result is some(found) and found >= rung }
  }

  @rungs.get(@rungs.partition_point(rung => rung <= ceiling) - 1)
}

// Returns the rung that one step from `level` towards `bound` reaches, without passing `bound`. The
// step is at most `max_step`, unless even the nearest rung is further away than that.
pub fn Ladder.step(
  self,
  level: Millivolts,
  bound: Millivolts,
  max_step: Millivolts,
) -> Millivolts? {
  claim if result is some(next) {
    @rungs.has(next) and (level < next <= bound or bound <= next < level)
  }

  claim if result is some(next) and (next - level).abs() > max_step {
    every rung in @rungs { not min(level, next) < rung < max(level, next) }
  }

  // It goes as far as it may.
  claim if result is some(next) {
    every rung in @rungs {
      if next < rung <= bound or bound <= rung < next { (rung - level).abs() > max_step }
    }
  }

  claim if result is none {
    every rung in @rungs { not level < rung <= bound and not bound <= rung < level }
  }

  if bound > level {
    nearest = try @at_least(level + 1)
    if nearest > bound { return none }
    @at_most(min(bound, max(nearest, level + max_step)))
  } else {
    nearest = try @at_most(level - 1)
    if nearest < bound { return none }
    @at_least(max(bound, min(nearest, level - max_step)))
  }
}

// Returns the settings of a regulator that goes from `lowest` up to `highest` in equal steps.
pub fn evenly_spaced(
  lowest: Millivolts,
  highest: Millivolts,
  spacing: Millivolts,
) -> List<Millivolts> {
  require spacing > 0

  var settings = List<Millivolts>()
  for level in lowest..=highest by spacing { settings.push(level) }
  settings
}
