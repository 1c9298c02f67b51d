// Chooses the voltage that each rail settles at when every chip is switched on.

part targets_proofs

import ./board { Board }
import ./ladder { Millivolts }
import ./ranges { Demand }
import ./refusal { Refusal }

// Whether the regulators can give these voltages, and every chip accepts them.
spec fn is_accepted(board: Board, demands: [Demand], levels: [Millivolts]) -> Bool {
  board.can_give(levels) and board.keeps_gaps(levels) and every d in demands {
    d.rail < levels.size and levels[d.rail] > 0 and d.low <= levels[d.rail] <= d.high
  }
}

// Whether no accepted choice has any rail lower than these levels do.
spec fn is_lower_bound(board: Board, demands: [Demand], levels: [Millivolts]) -> Bool {
  every other: List<Millivolts> {
    if is_accepted(board, demands, other) {
      levels.size == other.size and every i in 0..levels.size { levels[i] <= other[i] }
    }
  }
}

pub spec fn is_lowest(board: Board, demands: [Demand], levels: [Millivolts]) -> Bool {
  is_accepted(board, demands, levels) and is_lower_bound(board, demands, levels)
}

pub spec fn accepts_nothing(board: Board, demands: [Demand]) -> Bool {
  every levels: List<Millivolts> { not is_accepted(board, demands, levels) }
}

// Returns the accepted choice in which every rail is as low as it can be. It starts with all the
// rails off, and only raises one as far as some rule forces it to.
pub fn lowest_accepted(board: Board, demands: [Demand]) -> List<Millivolts> fails Refusal {
  proved require every d in demands { d.rail < board.rails.size }

  claim if succeeds { is_lowest(board, demands, result) } else { accepts_nothing(board, demands) }

  // A refusal names a rail that's part of the conflict.
  claim if fails :no_common_setting(name) { has_no_common_setting(board, demands, name) }
  claim if fails :no_setting_within_gap(name) { has_impossible_gap(board, demands, name) }

  var levels = List<Millivolts>.filled(board.rails.size, 0)
  for done, d in demands {
    // No rail is ever raised past a setting that its users accept, so the result is the lowest.
    invariant board.can_give(levels) and every i, rail in board.rails {
      every rung in rail.ladder.rungs { rung >= levels[i] or is_ruled_out(demands, i, rung) }
    }

    invariant every e in demands[..done] { levels[e.rail] >= max(e.low, 1) }

    rail = board.rails[d.rail]
    floor = max(max(d.low, 1), levels[d.rail])
    levels[d.rail] = rail.ladder.at_least(floor) else fail :no_common_setting(rail.name)
  }

  if first_exceeded(demands, levels) is some(d) {
    fail :no_common_setting(board.rails[d.rail].name)
  }

  // The gaps are added one at a time, to find the one that makes a board impossible.
  for done, c in board.couplings {
    invariant is_lowest_to_suit(board, demands, done, levels)

    rail = board.rails[c.lower(levels)]
    if not close_gaps(board, demands, done + 1, edit levels) {
      fail :no_setting_within_gap(rail.name)
    }
  }

  prove every other: List<Millivolts> {
    is_accepted(board, demands, other) == suits(board, demands, board.couplings.size, other)
  }

  levels
}

// Raises rails just far enough to meet the first `count` gaps, given levels that meet all but the
// last of them. Returns false if no settings that the chips accept do.
fn close_gaps(board: Board, demands: [Demand], count: Size, edit levels: List<Millivolts>) -> Bool {
  proved require count <= board.couplings.size, is_lowest_to_suit(board, demands, count - 1, levels)

  claim if result {
    is_lowest_to_suit(board, demands, count, levels)
  } else {
    every other: List<Millivolts> { not suits(board, demands, count, other) }
  }

  gaps = board.couplings[..count]
  while gaps.first_where(c => (levels[c.a] - levels[c.b]).abs() > c.limit) is some(c) {
    invariant board.can_give(levels) and is_below_all(board, demands, count, levels)
    invariant every e in demands { levels[e.rail] >= max(e.low, 1) }

    lower = c.lower(levels)
    floor = levels[c.other(lower)] - c.limit
    levels[lower] = board.rails[lower].ladder.at_least(floor) else return false
  }

  first_exceeded(demands, levels) is none
}

fn first_exceeded(demands: [Demand], levels: [Millivolts]) -> read Demand? {
  proved require every d in demands { d.rail < levels.size }

  demands.first_where(d => levels[d.rail] > d.high)
}
