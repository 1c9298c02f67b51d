// The words that only the proofs in targets.stet need, to say which rail a refusal may name.

part of targets

// Whether every chip would accept these voltages, if the board had only its first `count` gaps.
spec fn suits(board: Board, demands: [Demand], count: Int, levels: [Millivolts]) -> Bool {
  board.can_give(levels)
    and (every d in demands {
      d.rail < levels.size and levels[d.rail] > 0 and d.low <= levels[d.rail] <= d.high
    })
    and every i, c in board.couplings { i >= count or (levels[c.a] - levels[c.b]).abs() <= c.limit }
}

// Whether one of this rail's gaps can't be met along with those before it, though they can be.
spec fn has_impossible_gap(board: Board, demands: [Demand], name: Str) -> Bool {
  any i, c in board.couplings {
    (board.rails[c.a].name == name or board.rails[c.b].name == name)
      and (any levels: List<Millivolts> { suits(board, demands, i, levels) })
      and every levels: List<Millivolts> { not suits(board, demands, i + 1, levels) }
  }
}

// Whether each of this rail's settings is off, or is outside the range of one of its users.
spec fn has_no_common_setting(board: Board, demands: [Demand], name: Str) -> Bool {
  any i, rail in board.rails {
    rail.name == name and every level in rail.ladder.rungs { is_ruled_out(demands, i, level) }
  }
}

spec fn is_ruled_out(demands: [Demand], rail: Int, level: Millivolts) -> Bool {
  any d in demands { d.rail == rail and not max(d.low, 1) <= level <= d.high }
}

// Whether no choice that suits the chips has any rail lower than these levels do.
spec fn is_below_all(board: Board, demands: [Demand], count: Int, levels: [Millivolts]) -> Bool {
  every other: List<Millivolts> {
    if suits(board, demands, count, other) {
      levels.size == other.size and every i in 0..levels.size { levels[i] <= other[i] }
    }
  }
}

spec fn is_lowest_to_suit(
  board: Board,
  demands: [Demand],
  count: Int,
  levels: [Millivolts],
) -> Bool {
  suits(board, demands, count, levels) and is_below_all(board, demands, count, levels)
}
