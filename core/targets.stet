// Chooses the voltage that each rail settles at.

import ./board { Board }
import ./ladder { Millivolts }
import ./parts { Chip, Pin, Supply }
import ./refusal { Refusal }

// The range that one chip accepts on one rail.
pub data Demand { chip: Text, rail: Size, low: Millivolts, high: Millivolts }

pub fn demands_of(board: Board, chips: [Chip]) -> List<Demand> {
  claim every d in result { d.rail < board.rails.size }

  // No chip's range is lost, and none is made up.
  claim every chip in chips {
    every supply in chip.supplies {
      any d in result { states(board, d, chip, supply) }
    }
  }

  claim every d in result {
    any chip in chips {
      any supply in chip.supplies { states(board, d, chip, supply) }
    }
  }

  chips.flat_map(chip => chip.supplies.map(supply => Demand {
    chip: chip.name,
    rail: board.rails.find_where(rail => rail.name == supply.rail)
      else panic("the board was built for these chips"),
    low: supply.low,
    high: supply.high,
  }))
}

spec fn states(board: Board, d: Demand, chip: Chip, supply: Supply) -> Bool {
  d.chip == chip.name
    and d.rail < board.rails.size
    and board.rails[d.rail].name == supply.rail
    and d.low == supply.low
    and d.high == supply.high
}

// A chip's new range for one of its supplies.
pub data Request { chip: Text, rail: Text, low: Millivolts, high: Millivolts }

// Returns the demands with the requested ranges in place of the old ones.
pub fn with_requests(board: Board, demands: [Demand], requests: [Request]) -> List<Demand>
    fails Refusal {
  require every d in demands { d.rail < board.rails.size }

  var changed = copy demands
  for request in requests {
    edit demand = changed.first_where(
      d => d.chip == request.chip and board.rails[d.rail].name == request.rail
    ) else fail :unknown_supply(Pin { chip: request.chip, rail: request.rail })
    demand.low = request.low
    demand.high = request.high
  }

  changed
}

// Whether the regulators can give these voltages, and every chip accepts them.
pub spec fn is_accepted(board: Board, demands: [Demand], levels: [Millivolts]) -> Bool {
  board.can_give(levels) and board.keeps_gaps(levels) and every d in demands {
    d.rail < levels.size and levels[d.rail] > 0 and d.low <= levels[d.rail] <= d.high
  }
}

// Whether no accepted choice has any rail lower than these levels do.
pub spec fn is_lower_bound(board: Board, demands: [Demand], levels: [Millivolts]) -> Bool {
  every other: List<Millivolts> {
    if is_accepted(board, demands, other) {
      levels.size == other.size and every i in 0..levels.size { levels[i] <= other[i] }
    }
  }
}

// Returns the accepted choice in which every rail is as low as it can be. It starts with all the
// rails off, and only raises one as far as some rule forces it to.
pub fn lowest_accepted(board: Board, demands: [Demand]) -> List<Millivolts> fails Refusal {
  require every d in demands { d.rail < board.rails.size }

  claim if succeeds {
    is_accepted(board, demands, result) and is_lower_bound(board, demands, result)
  }

  claim if fails {
    every other: List<Millivolts> { not is_accepted(board, demands, other) }
  }

  var levels = List<Millivolts>.filled(board.rails.size, 0)
  for done, d in demands {
    invariant board.can_give(levels) and is_lower_bound(board, demands, levels)
    invariant every e in demands[..done] { levels[e.rail] >= max(e.low, 1) }

    rail = board.rails[d.rail]
    floor = max(max(d.low, 1), levels[d.rail])
    levels[d.rail] = rail.ladder.at_least(floor) else fail :no_common_setting(rail.name)
  }

  if first_exceeded(demands, levels) is some(d) {
    fail :no_common_setting(board.rails[d.rail].name)
  }

  while board.couplings.first_where(c => (levels[c.a] - levels[c.b]).abs() > c.limit) is some(c) {
    invariant board.can_give(levels) and is_lower_bound(board, demands, levels)
    invariant every e in demands { levels[e.rail] >= max(e.low, 1) }

    lower = if levels[c.a] < levels[c.b] { c.a } else { c.b }
    rail = board.rails[lower]
    floor = levels[c.other(lower)] - c.limit
    levels[lower] = rail.ladder.at_least(floor) else fail :no_setting_within_gap(rail.name)
  }

  if first_exceeded(demands, levels) is some(d) {
    fail :no_setting_within_gap(board.rails[d.rail].name)
  }

  levels
}

fn first_exceeded(demands: [Demand], levels: [Millivolts]) -> read Demand? {
  demands.first_where(d => levels[d.rail] > d.high)
}
