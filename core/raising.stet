// Finds the lowest levels that keep some gaps and orders, by only raising a rail as far as one of
// them forces it to go. A rail's floor is the lowest that it may be while it's on.

import ./board { Board, Coupling, Order }
import ./ladder { Millivolts }

// Raises a rail to its lowest setting that reaches `needed`, unless it's that high already. Returns
// false if it has no such setting.
pub fn raise_rail(board: Board, rail: Size, needed: Int, edit levels: List<Millivolts>) -> Bool {
  proved require board.can_give(levels), rail < levels.size

  claim board.can_give(levels) and levels == (old levels).with_item_at(rail, levels[rail])
  claim result == (levels[rail] >= needed) and levels[rail] >= (old levels)[rail]
  claim result or levels == old levels
  claim every rung in board.rails[rail].ladder.rungs {
    rung < needed or (result and levels[rail] <= max(rung, (old levels)[rail]))
  }

  if levels[rail] < needed {
    levels[rail] = board.rails[rail].ladder.at_least(needed) else return false
  }

  true
}

// Raises rails just far enough to keep these gaps and orders. Returns false if that would take one
// beyond its highest setting.
pub fn raise_to_keep(
  board: Board,
  gaps: [Coupling],
  orders: [Order],
  floors: [Millivolts],
  edit levels: List<Millivolts>,
) -> Bool {
  proved require keeps_floors(board, floors, levels), every floor in floors { floor > 0 }
  proved require every c in gaps { c.a < levels.size and c.b < levels.size }
  proved require every o in orders { o.first < levels.size and o.then < levels.size }

  claim keeps_floors(board, floors, levels) and is_nowhere_above(old levels, levels)
  claim if result { keeps_rules(gaps, orders, levels) }
  claim every other: List<Millivolts> {
    if is_answer(board, gaps, orders, floors, old levels, other) {
      result and is_nowhere_above(levels, other)
    }
  }

  // The passes go each way in turn, so that a chain takes only a few, whichever way it's listed.
  var has_risen = true, is_backward = true
  while has_risen {
    // Each raise is forced, so the first levels that keep every rule are the lowest that do.
    invariant is_on_the_way(board, gaps, orders, floors, old levels, levels)

    has_risen = false
    for done in 0..gaps.size {
      invariant is_on_the_way(board, gaps, orders, floors, old levels, levels)
      invariant has_risen or every i, c in gaps {
        nth(i, gaps.size, is_backward) >= done or (levels[c.a] - levels[c.b]).abs() <= c.limit
      }

      c = gaps[nth(done, gaps.size, is_backward)]
      if (levels[c.a] - levels[c.b]).abs() <= c.limit { continue }

      lower = c.lower(levels)
      needed = max(levels[c.other(lower)] - c.limit, floors[lower])
      if not raise_rail(board, lower, needed, edit levels) { return false }
      has_risen = true
    }

    for done in 0..orders.size {
      invariant is_on_the_way(board, gaps, orders, floors, old levels, levels)
      invariant has_risen or every c in gaps { (levels[c.a] - levels[c.b]).abs() <= c.limit }
      invariant has_risen or every i, o in orders {
        nth(i, orders.size, is_backward) >= done or levels[o.then] == 0 or levels[o.first] > 0
      }

      o = orders[nth(done, orders.size, is_backward)]
      if levels[o.then] == 0 or levels[o.first] > 0 { continue }

      if not raise_rail(board, o.first, floors[o.first], edit levels) { return false }
      has_risen = true
    }

    is_backward = not is_backward
  }

  true
}

// Returns the position that a pass over `size` items visits after `done` others.
fn nth(done: Size, size: Size, is_backward: Bool) -> Int {
  if is_backward { size - 1 - done } else { done }
}

pub spec fn is_nowhere_above(levels: [Millivolts], other: [Millivolts]) -> Bool {
  levels.size == other.size and every i in 0..levels.size { levels[i] <= other[i] }
}

// Whether the regulators can give these levels, and each rail that's on has reached its floor.
pub spec fn keeps_floors(board: Board, floors: [Millivolts], levels: [Millivolts]) -> Bool {
  board.can_give(levels)
    and floors.size == levels.size
    and every i, level in levels { level == 0 or level >= floors[i] }
}

spec fn keeps_rules(gaps: [Coupling], orders: [Order], levels: [Millivolts]) -> Bool {
  (every c in gaps {
    c.a < levels.size and c.b < levels.size and (levels[c.a] - levels[c.b]).abs() <= c.limit
  })
    and every o in orders {
      o.first < levels.size
        and o.then < levels.size
        and (levels[o.then] == 0 or levels[o.first] > 0)
    }
}

// Whether raising some rails from `start` could give these levels, and they keep all that's asked.
pub spec fn is_answer(
  board: Board,
  gaps: [Coupling],
  orders: [Order],
  floors: [Millivolts],
  start: [Millivolts],
  levels: [Millivolts],
) -> Bool {
  keeps_floors(board, floors, levels)
    and keeps_rules(gaps, orders, levels)
    and is_nowhere_above(start, levels)
}

// Whether rails have only been raised from `start`, and none has been raised past any answer.
spec fn is_on_the_way(
  board: Board,
  gaps: [Coupling],
  orders: [Order],
  floors: [Millivolts],
  start: [Millivolts],
  levels: [Millivolts],
) -> Bool {
  keeps_floors(board, floors, levels)
    and is_nowhere_above(start, levels)
    and every other: List<Millivolts> {
      if is_answer(board, gaps, orders, floors, start, other) { is_nowhere_above(levels, other) }
    }
}
