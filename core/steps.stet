// Decides how far a rail may move next, without regard to time.
//
// No search is needed, because a safe step towards the goal is never a mistake. Given two safe sets
// of levels, taking the higher of each rail's two is safe as well, and so is taking the lower. So a
// safe route can be bent to pass through any step that has been taken, in either direction.

import ./board { Board, Coupling, Order }
import ./ladder { Millivolts }
import ./refusal { Refusal }
import ./routes

pub type Pace =
  // Each step keeps to its rail's `max_step`.
  | gentle
  // Each step goes as far as the gaps allow.
  | quick

// Returns the level that a rail's next step reaches, or none if it's at its goal or has to wait for
// another rail. The pace only changes how far it goes, and never whether it has a step.
pub fn next_level(
  board: Board,
  levels: [Millivolts],
  goal: [Millivolts],
  rail: Size,
  pace: Pace = :gentle,
) -> Millivolts? {
  require levels.size == board.rails.size, goal.size == board.rails.size, rail < board.rails.size

  claim if result is some(next) and board.is_safe(levels) {
    board.is_safe(levels.with_item_at(rail, next))
  }

  // A rail never overshoots its goal, or moves away from it.
  claim if result is some(next) and board.is_safe(levels) {
    levels[rail] < next <= goal[rail] or goal[rail] <= next < levels[rail]
  }

  // It only waits if the rules leave it no step at all.
  claim if board.is_safe(levels) {
    (result is not none) == routes.has_step(board, levels, goal, rail)
  }

  claim if result is some(next) and board.is_safe(levels) {
    routes.may_step(board, levels, goal, rail, next)
  }

  claim if result is some(next) and board.is_safe(levels) and pace is :quick {
    routes.is_longest_step(board, levels, goal, rail, next)
  }

  level = levels[rail]
  if level == goal[rail] { return none }

  wired = board.rails[rail]
  if not wired.orders.all(order => order_allows(order, levels, goal, rail)) { return none }

  bound = furthest_within_gaps(wired.couplings, levels, rail, goal[rail])
  max_step = if pace is :quick { (bound - level).abs() } else { wired.max_step }
  wired.ladder.step(level, bound, max_step)
}

// Returns how far a rail could go towards its goal while the others stay where they are.
fn furthest_within_gaps(
  couplings: [Coupling],
  levels: [Millivolts],
  rail: Size,
  goal: Millivolts,
) -> Millivolts {
  require rail < levels.size
  proved require every c in couplings { c.a < levels.size and c.b < levels.size }

  spec is_within = every c in couplings { (levels[rail] - levels[c.other(rail)]).abs() <= c.limit }

  claim if is_within { min(levels[rail], goal) <= result <= max(levels[rail], goal) }
  claim if is_within {
    every c in couplings { (result - levels[c.other(rail)]).abs() <= c.limit }
  }

  claim every level: Millivolts {
    if every c in couplings { (level - levels[c.other(rail)]).abs() <= c.limit } {
      min(level, goal) <= result <= max(level, goal)
    }
  }

  var bound = goal
  for c in couplings {
    partner = levels[c.other(rail)]
    bound = bound.clamp(partner - c.limit, partner + c.limit)
  }

  bound
}

// Returns the rail that an order makes this one wait for, if there is one.
pub fn awaited(order: Order, levels: [Millivolts], goal: [Millivolts], rail: Size) -> Size? {
  require rail < levels.size, goal.size == levels.size

  if rail == order.then and levels[rail] == 0 { return order.first }
  if rail == order.first and goal[rail] == 0 { return order.then }
  none
}

fn order_allows(order: Order, levels: [Millivolts], goal: [Millivolts], rail: Size) -> Bool {
  require rail < levels.size, goal.size == levels.size
  proved require order.first < levels.size, order.then < levels.size

  other = awaited(order, levels, goal, rail) else return true
  if goal[rail] == 0 {
    levels[other] == 0
  } else {
    levels[other] > 0 and levels[other] == goal[other]
  }
}

// Fails unless the rails can be ramped from off to the goal. The same steps in reverse then lead
// back to off, and so there's also a way between any two goals that pass.
pub fn check_reachable(board: Board, goal: [Millivolts]) fails Refusal {
  require goal.size == board.rails.size

  claim succeeds == routes.is_reachable(board, goal)

  var levels = board.all_off(), has_moved = true
  proof routes.route_starts(board, goal, levels)
  while has_moved {
    invariant routes.gets_to(board, goal, levels) and every i, level in levels { level <= goal[i] }
    invariant has_moved or not routes.can_move(board, levels, goal)

    has_moved = false
    for rail in 0..levels.size {
      invariant has_moved or every i in 0..rail { not routes.has_step(board, levels, goal, i) }

      next = next_level(board, levels, goal, rail) else continue
      proof routes.route_goes_on(board, goal, levels, rail, next)
      levels[rail] = next
      has_moved = true
    }
  }

  prove every i in 0..levels.size {
    if routes.is_reachable(board, goal) { levels[i] == goal[i] }
  } by {
    routes.can_rise(board, levels, goal, i)
  }

  var stuck = List<Text>()
  for i, rail in board.rails {
    invariant stuck.is_empty() == every j in 0..i { levels[j] == goal[j] }

    if levels[i] != goal[i] { stuck.push(rail.name) }
  }

  if not stuck.is_empty() { fail :no_safe_ramp(stuck) }
}
