// The words that only the proofs in targets.stet need, to say which rail a refusal may name.

part of targets

// Whether every chip would accept these voltages, if the board had only its first `count` gaps.
spec fn suits_first_gaps(
  board: Board,
  demands: [Demand],
  count: Int,
  levels: [Millivolts],
) -> Bool {
  board.can_give(levels)
    and (every d in demands {
      d.rail < levels.size and levels[d.rail] > 0 and d.low <= levels[d.rail] <= d.high
    })
    and every i, c in board.couplings { i >= count or (levels[c.a] - levels[c.b]).abs() <= c.limit }
}

// Whether one of this rail's gaps can't be met along with those before it, though they can be.
spec fn has_impossible_gap(board: Board, demands: [Demand], name: Str) -> Bool {
  any i, c in board.couplings {
    (board.rails[c.a].name == name or board.rails[c.b].name == name)
      and (any levels: List<Millivolts> { suits_first_gaps(board, demands, i, levels) })
      and every levels: List<Millivolts> { not suits_first_gaps(board, demands, i + 1, levels) }
  }
}

// Whether each of this rail's settings is off, or is outside the range of one of its users.
spec fn has_no_common_setting(board: Board, demands: [Demand], name: Str) -> Bool {
  any i, rail in board.rails {
    rail.name == name and every level in rail.ladder.rungs { is_ruled_out(demands, i, level) }
  }
}

spec fn is_ruled_out(demands: [Demand], rail: Int, level: Millivolts) -> Bool {
  any d in demands { d.rail == rail and not max(d.low, 1) <= level <= d.high }
}

// Whether no rail has been raised past a setting that its users accept.
spec fn skips_no_setting(board: Board, demands: [Demand], levels: [Millivolts]) -> Bool {
  levels.size == board.rails.size and every i, rail in board.rails {
    every rung in rail.ladder.rungs { rung >= levels[i] or is_ruled_out(demands, i, rung) }
  }
}

spec fn is_lowest_for_first_gaps(
  board: Board,
  demands: [Demand],
  count: Int,
  levels: [Millivolts],
) -> Bool {
  suits_first_gaps(board, demands, count, levels) and every other: List<Millivolts> {
    if suits_first_gaps(board, demands, count, other) { is_nowhere_above(levels, other) }
  }
}
