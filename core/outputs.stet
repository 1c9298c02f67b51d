// The levels that the regulators were last given. This is the only code that commands them, so the
// type's claim covers every command.

import ../regulators { Regulators }
import ./board { Board }
import ./ladder { Millivolts }
import ./routes
import ./steps { Pace }

// It's unique because a copy would go stale as soon as the original sent a command.
pub unique type Outputs { pub readonly board: Board, pub readonly levels: List<Millivolts> }
  claim @board.is_safe(@levels)

pub fn Outputs.new(take board: Board) -> Outputs {
  claim identical(result.board, board) and result.is_off()
  claim routes.is_reachable(board, result.levels)

  levels = board.all_off()
  proof routes.route_starts(board, levels, levels)
  Outputs { board, levels }
}

pub fn Outputs.is_off(self) -> Bool {
  claim result == every level in @levels { level == 0 }

  @levels.all(level => level == 0)
}

// Whether these are rails of the board, and the board is off if there are any.
pub spec fn Outputs.may_be_unconfirmed(self, rails: [Size]) -> Bool {
  (rails.is_empty() or @is_off()) and every rail in rails { rail < @levels.size }
}

// Commands a rail off again, in case it didn't get there.
pub fn Outputs.resend_off(self, rail: Size) {
  proved require rail < @levels.size, @levels[rail] == 0

  // It changes no level, so it can't break a gap or an order.
  claim before Regulators.set(commanded, level) { commanded == rail and level == @levels[rail] }

  Regulators.set(rail, 0)
}

// Commands a rail's next step towards its goal, if it can take one now, and returns its new level.
pub fn Outputs.step(edit self, goal: [Millivolts], rail: Size, pace: Pace) -> Millivolts? {
  require goal.size == @levels.size, rail < @levels.size

  // No command puts two coupled rails further apart than their limit.
  claim before Regulators.set(commanded, level) {
    spec after = (old @levels).with_item_at(commanded, level)
    every c in (old @board).couplings { (after[c.a] - after[c.b]).abs() <= c.limit }
  }

  // No rail starts until those before it are at their goals.
  claim before Regulators.set(commanded, _) {
    every o in (old @board).orders {
      if o.then == commanded and (old @levels)[commanded] == 0 {
        0 < (old @levels)[o.first] == goal[o.first]
      }
    }
  }

  // A command moves its rail towards the goal, and never past it.
  claim before Regulators.set(commanded, level) {
    spec was = (old @levels)[commanded]
    was < level <= goal[commanded] or goal[commanded] <= level < was
  }

  // A gentle step is only larger than `max_step` where there's no setting in between.
  claim before Regulators.set(commanded, level) {
    spec was = (old @levels)[commanded]
    spec wired = (old @board).rails[commanded]
    pace is :quick
      or (level - was).abs() <= wired.max_step
      or every rung in wired.ladder.rungs { not min(was, level) < rung < max(was, level) }
  }

  // A quick step goes as far as it can.
  claim before Regulators.set(commanded, level) {
    pace is :gentle or routes.is_longest_step(old @board, old @levels, goal, commanded, level)
  }

  // The levels follow the commands exactly.
  claim before Regulators.set(commanded, level) {
    commanded == rail and steps.next_level(old @board, old @levels, goal, rail, pace) == level
  }

  claim result == steps.next_level(@board, old @levels, goal, rail, pace)
  claim if result is some(level) { Regulators.set(rail, level) called }
  claim Regulators.set.calls.size == if result is none { 0 } else { 1 }
  claim @levels
    == if result is some(level) { (old @levels).with_item_at(rail, level) } else { old @levels }
  claim identical(@board, old @board)

  level = try steps.next_level(@board, @levels, goal, rail, pace)
  Regulators.set(rail, level)
  @levels[rail] = level
  level
}
