// What it means for a goal to be reachable, and why a ramp to or from one never gets stuck. This is
// all for proofs, and none of it runs.

import ./board { Board }
import ./ladder { Millivolts }

// The levels before the first command, and after each one.
pub spec data Route { stops: List<List<Millivolts>> }

// Whether levels are safe, and no rail is on until those before it are at their goals.
pub spec fn is_allowed(board: Board, goal: [Millivolts], levels: [Millivolts]) -> Bool {
  board.is_safe(levels)
    and goal.size == levels.size
    and every o in board.orders { levels[o.then] == 0 or levels[o.first] == goal[o.first] }
}

spec fn is_one_command(from: [Millivolts], to: [Millivolts]) -> Bool {
  from.size == to.size
    and every i in 0..to.size, j in 0..to.size { i == j or from[i] == to[i] or from[j] == to[j] }
}

// A route starts from off. Its commands may be of any size, and in either direction.
spec fn Route.is_valid(self, board: Board, goal: [Millivolts]) -> Bool {
  @stops.size > 0
    and (every level in @stops[0] { level == 0 })
    and (every stop in @stops { is_allowed(board, goal, stop) })
    and every k in 1..@stops.size { is_one_command(@stops[k - 1], @stops[k]) }
}

spec fn Route.leads_to(self, board: Board, goal: [Millivolts], levels: [Millivolts]) -> Bool {
  @is_valid(board, goal) and @stops[@stops.size - 1] == levels
}

// Whether some route towards the goal gets as far as these levels.
pub spec fn gets_to(board: Board, goal: [Millivolts], levels: [Millivolts]) -> Bool {
  opaque

  claim if result { is_allowed(board, goal, levels) }

  any route: Route { route.leads_to(board, goal, levels) }
}

// Whether any sequence of commands at all takes the board safely from off to the goal.
pub spec fn is_reachable(board: Board, goal: [Millivolts]) -> Bool { gets_to(board, goal, goal) }

// Whether `next` is a setting nearer to a rail's goal, and the gaps and orders let it go there now.
pub spec fn may_step(
  board: Board,
  levels: [Millivolts],
  goal: [Millivolts],
  rail: Int,
  next: Millivolts,
) -> Bool {
  levels.size == board.rails.size
    and goal.size == levels.size
    and 0 <= rail < levels.size
    and board.rails[rail].ladder.rungs.has(next)
    and (levels[rail] < next <= goal[rail] or goal[rail] <= next < levels[rail])
    and (every c in board.couplings {
      (c.a != rail or (next - levels[c.b]).abs() <= c.limit)
        and (c.b != rail or (next - levels[c.a]).abs() <= c.limit)
    })
    and every o in board.orders {
      (o.then != rail or levels[rail] > 0 or 0 < levels[o.first] == goal[o.first])
        and (o.first != rail or goal[rail] > 0 or levels[o.then] == 0)
    }
}

pub spec fn has_step(board: Board, levels: [Millivolts], goal: [Millivolts], rail: Int) -> Bool {
  opaque

  any next: Millivolts { may_step(board, levels, goal, rail, next) }
}

// Whether the gaps and orders allow a rail no longer step than the one to `next`.
pub spec fn is_longest_step(
  board: Board,
  levels: [Millivolts],
  goal: [Millivolts],
  rail: Int,
  next: Millivolts,
) -> Bool {
  opaque

  every other: Millivolts {
    if may_step(board, levels, goal, rail, other) {
      (other - levels[rail]).abs() <= (next - levels[rail]).abs()
    }
  }
}

pub spec fn can_move(board: Board, levels: [Millivolts], goal: [Millivolts]) -> Bool {
  any rail in 0..levels.size { has_step(board, levels, goal, rail) }
}

pub proof fn route_starts(board: Board, goal: [Millivolts], off: [Millivolts]) {
  require board.is_safe(off), goal.size == off.size, every level in off { level == 0 }

  claim gets_to(board, goal, off)

  prove Route { stops: [off] }.leads_to(board, goal, off)
}

pub proof fn route_goes_on(
  board: Board,
  goal: [Millivolts],
  levels: [Millivolts],
  rail: Int,
  next: Millivolts,
) {
  require gets_to(board, goal, levels), may_step(board, levels, goal, rail, next)

  claim gets_to(board, goal, levels.with_item_at(rail, next))

  after = levels.with_item_at(rail, next)
  prove every route: Route {
    if route.leads_to(board, goal, levels) { gets_to(board, goal, after) }
  } by {
    prove Route { stops: route.stops + [after] }.leads_to(board, goal, after)
  }
}

// A rail that's on keeps its step when another moves, unless that's a partner, or starts after it.
pub proof fn step_remains(
  board: Board,
  levels: [Millivolts],
  goal: [Millivolts],
  rail: Size,
  other: Size,
  next: Millivolts,
) {
  require levels.size == board.rails.size, rail < levels.size, other < levels.size, other != rail
  require levels[rail] > 0, has_step(board, levels, goal, rail)
  require every c in board.rails[other].couplings { c.other(other) != rail }
  require every o in board.orders { o.first != rail or o.then != other or levels[other] > 0 }

  claim has_step(board, levels.with_item_at(other, next), goal, rail)
}

// Whether a rail that's on has a step doesn't depend on the other rails' goals.
pub proof fn step_ignores_other_goals(
  board: Board,
  levels: [Millivolts],
  goal: [Millivolts],
  other_goal: [Millivolts],
  rail: Size,
) {
  require rail < levels.size, goal.size == levels.size, other_goal.size == levels.size
  require levels[rail] > 0, other_goal[rail] == goal[rail], has_step(board, levels, goal, rail)

  claim has_step(board, levels, other_goal, rail)
}

// While some rail is below a reachable goal, one of them can move.
pub proof fn can_rise(board: Board, levels: [Millivolts], goal: [Millivolts], low: Int) {
  require is_reachable(board, goal), board.is_safe(levels), starts_from_below(board, levels, goal)
  require 0 <= low < levels.size, levels[low] < goal[low]

  claim can_move(board, levels, goal)

  prove every route: Route {
    if route.leads_to(board, goal, goal) { can_move(board, levels, goal) }
  } by {
    rises_along(board, levels, goal, route, route.stops.size - 1, low)
  }
}

// Whether no rail that's waiting to start comes after one that's above its goal.
spec fn starts_from_below(board: Board, levels: [Millivolts], goal: [Millivolts]) -> Bool {
  levels.size == board.rails.size and goal.size == levels.size and every o in board.orders {
    if levels[o.then] == 0 and goal[o.then] > 0 { levels[o.first] <= goal[o.first] }
  }
}

// Go back along the route to the command that first takes a rail above these levels. All the other
// rails are at least as high now as they were then, so that rail can take the same step now.
proof fn rises_along(
  board: Board,
  levels: [Millivolts],
  goal: [Millivolts],
  route: Route,
  k: Int,
  rail: Int,
) {
  require route.is_valid(board, goal), board.is_safe(goal)
  require board.is_safe(levels), starts_from_below(board, levels, goal)
  require 0 <= k < route.stops.size, 0 <= rail < levels.size
  require levels[rail] < min(route.stops[k][rail], goal[rail])
  decreases k

  claim can_move(board, levels, goal)

  (before, after) = (route.stops[k - 1], route.stops[k])
  prove every i in 0..levels.size {
    if levels[i] < min(before[i], goal[i]) { can_move(board, levels, goal) }
  } by {
    rises_along(board, levels, goal, route, k - 1, i)
  }

  if not can_move(board, levels, goal) {
    // That command moved only this rail, so none of its partners is too low for it now.
    prove every i in 0..levels.size { i == rail or levels[i] >= min(after[i], goal[i]) }
    prove may_step(board, levels, goal, rail, min(after[rail], goal[rail]))
  }
}

// On the way down from reachable levels to any safe ones, some rail can always move.
proof fn can_fall(
  board: Board,
  top: [Millivolts],
  levels: [Millivolts],
  goal: [Millivolts],
  high: Int,
) {
  require is_reachable(board, top), board.is_safe(levels), board.is_safe(goal)
  require every i, level in levels { goal[i] <= level <= max(top[i], goal[i]) }
  require 0 <= high < levels.size, levels[high] > goal[high]

  claim can_move(board, levels, goal)

  prove every route: Route {
    if route.leads_to(board, top, top) { can_move(board, levels, goal) }
  } by {
    falls_along(board, top, levels, goal, route, route.stops.size - 1, high)
  }
}

// Go back along the route to the command that brought the last of the rails up to these levels.
// That rail can undo it now, or stop at its goal if that's higher.
proof fn falls_along(
  board: Board,
  top: [Millivolts],
  levels: [Millivolts],
  goal: [Millivolts],
  route: Route,
  k: Int,
  high: Int,
) {
  require route.is_valid(board, top), board.is_safe(levels), board.is_safe(goal)
  require every i, level in levels { goal[i] <= level <= max(top[i], goal[i]) }
  require 0 <= high < levels.size, levels[high] > goal[high]
  require 0 <= k < route.stops.size
  require every i, level in levels { level <= max(route.stops[k][i], goal[i]) }
  decreases k

  claim can_move(board, levels, goal)

  (before, after) = (route.stops[k - 1], route.stops[k])
  prove every rail in 0..levels.size {
    if levels[rail] > max(before[rail], goal[rail]) { can_move(board, levels, goal) }
  } by {
    // That command moved only this rail, so none of its partners is too high for it now.
    prove every i in 0..levels.size { i == rail or levels[i] <= max(before[i], goal[i]) }
    prove may_step(board, levels, goal, rail, max(before[rail], goal[rail]))
  }

  if not can_move(board, levels, goal) { falls_along(board, top, levels, goal, route, k - 1, high) }
}

pub spec fn is_between(levels: [Millivolts], start: [Millivolts], goal: [Millivolts]) -> Bool {
  levels.size == start.size
    and goal.size == start.size
    and every i, level in levels { min(start[i], goal[i]) <= level <= max(start[i], goal[i]) }
}

// Whether some rail has a step wherever a ramp from `start` has got to, until it's at the goal. So
// it doesn't matter which rail moves when.
pub spec fn never_sticks(board: Board, start: [Millivolts], goal: [Millivolts]) -> Bool {
  opaque

  every levels: List<Millivolts> {
    if board.is_safe(levels) and is_between(levels, start, goal) {
      levels == goal or can_move(board, levels, goal)
    }
  }
}

// The rails that are too high can always fall first, and then the others can rise.
pub proof fn ramp_never_sticks(board: Board, start: [Millivolts], goal: [Millivolts]) {
  require is_reachable(board, start), is_reachable(board, goal)

  claim never_sticks(board, start, goal)

  prove every levels: List<Millivolts> {
    if board.is_safe(levels)
        and is_between(levels, start, goal)
        and not can_move(board, levels, goal) {
      levels == goal
    }
  } by {
    prove every i in 0..levels.size { levels[i] <= goal[i] } by {
      can_fall_first(board, start, levels, goal, i)
    }

    prove every i in 0..levels.size { levels[i] >= goal[i] } by { can_rise(board, levels, goal, i) }
  }
}

// While some rail is above its goal, one of them can fall, even if no other rail rises.
proof fn can_fall_first(
  board: Board,
  start: [Millivolts],
  levels: [Millivolts],
  goal: [Millivolts],
  high: Int,
) {
  require is_reachable(board, start), board.is_safe(levels), board.is_safe(goal)
  require is_between(levels, start, goal), 0 <= high < levels.size, levels[high] > goal[high]

  claim can_move(board, levels, goal)

  fallen = capped(levels, goal)
  can_fall(board, start, levels, fallen, high)
}

// The levels with each rail brought down to its cap, if it's above that.
spec fn capped(levels: [Millivolts], caps: [Millivolts]) -> [Millivolts] {
  opaque

  require caps.size == levels.size

  claim result.size == levels.size
  claim every i in 0..levels.size { result[i] == min(levels[i], caps[i]) }

  range_list(0, levels.size).map(i => if levels[i] < caps[i] { levels[i] } else { caps[i] })
}

proof fn capped_is_safe(board: Board, levels: [Millivolts], caps: [Millivolts]) {
  require board.is_safe(levels), board.is_safe(caps)

  claim board.is_safe(capped(levels, caps))
}

// Safe levels are reachable if some higher ones are. Follow the route to those, with every stop
// capped at the goal.
pub proof fn lower_is_reachable(board: Board, top: [Millivolts], goal: [Millivolts]) {
  require is_reachable(board, top), board.is_safe(goal), every i, level in goal { level <= top[i] }

  claim is_reachable(board, goal)

  prove every route: Route {
    if route.leads_to(board, top, top) { is_reachable(board, goal) }
  } by {
    prove every stop in route.stops { is_allowed(board, goal, capped(stop, goal)) } by {
      capped_is_safe(board, stop, goal)
    }

    prove Route { stops: route.stops.map(stop => capped(stop, goal)) }.leads_to(board, goal, goal)
  }
}

// Backing out starts from levels that may not be reachable themselves, so it follows the route to
// some that are.
pub proof fn fall_never_sticks(
  board: Board,
  top: [Millivolts],
  start: [Millivolts],
  goal: [Millivolts],
) {
  require is_reachable(board, top), board.is_safe(goal), start.size == goal.size
  require every i, level in start { goal[i] <= level <= max(top[i], goal[i]) }

  claim never_sticks(board, start, goal)

  prove every levels: List<Millivolts> {
    if board.is_safe(levels)
        and is_between(levels, start, goal)
        and not can_move(board, levels, goal) {
      levels == goal
    }
  } by {
    prove every i in 0..levels.size { levels[i] <= goal[i] } by {
      can_fall(board, top, levels, goal, i)
    }
  }
}
