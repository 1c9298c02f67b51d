// Words for claims about what one call has sent to the regulators and heard from them so far. They
// go by the port's calls, so a slip in the sequencer's own notes can't make them true.
//
// `start` is always the levels that the call began with.

import ../regulators { Regulators }
import ./board { Board }
import ./ladder { Millivolts }

// Whether this is the level of a rail's latest command, or where it started if it has had none.
pub spec fn is_set_to(start: [Millivolts], rail: Size, level: Millivolts) -> Bool {
  (start[rail] == level and not Regulators.set(rail) called)
    or (last Regulators.set(rail, latest) returned _ and latest == level)
}

pub spec fn is_lowering(start: [Millivolts], rail: Size, level: Millivolts) -> Bool {
  (level < start[rail] and not Regulators.set(rail) called)
    or (last Regulators.set(rail, latest) returned _ and level < latest)
}

// Whether every command took its rail from where it started towards its goal, and no further. So a
// rail that started at its goal has had none.
pub spec fn has_kept_course(start: [Millivolts], goal: [Millivolts]) -> Bool {
  every Regulators.set(rail, level) returned _ {
    rail < start.size
      and rail < goal.size
      and (start[rail] < level <= goal[rail] or goal[rail] <= level < start[rail])
  }
}

// Whether the interrupts have been read, and no command has been sent since.
pub spec fn has_fresh_news() -> Bool {
  Regulators.wait called and after Regulators.set(_, _) returned _ { Regulators.wait called }
}

// Whether a rail has reported power-good at this level since its latest command, and its settling
// delay has then passed.
pub spec fn has_settled(board: Board, rail: Size, level: Millivolts) -> Bool {
  after Regulators.set(commanded, _) returned _ {
    commanded != rail
      or any Regulators.wait(_) returned good {
        good.interrupts.has(:power_good(rail, level))
          and any Regulators.wait(_) returned later {
            later.at >= good.at + board.rails[rail].settle
          }
      }
  }
}

// Whether a rail has started already, or each rail before it has been set to its goal and settled.
pub spec fn may_start(board: Board, start: [Millivolts], goal: [Millivolts], rail: Size) -> Bool {
  start[rail] > 0 or Regulators.set(rail) called or every o in board.orders {
    o.then != rail
      or (is_set_to(start, o.first, goal[o.first]) and has_settled(board, o.first, goal[o.first]))
  }
}

// Whether a rail hasn't reported lost power since it was first on.
pub spec fn has_kept_power(start: [Millivolts], rail: Size) -> Bool {
  (start[rail] == 0 or is_never_lost(rail))
    and after Regulators.set(commanded, _) returned _ { commanded != rail or is_never_lost(rail) }
}

pub spec fn is_never_lost(rail: Size) -> Bool {
  every Regulators.wait(_) returned wakeup { not wakeup.interrupts.has(:power_lost(rail)) }
}

// Whether every command that a rail has had was followed by a power-good at 0 mV.
pub spec fn has_answered_off(rail: Size) -> Bool {
  after Regulators.set(commanded, _) returned _ { commanded != rail or has_reported_off(rail) }
}

pub spec fn has_reported_off(rail: Size) -> Bool {
  any Regulators.wait(_) returned wakeup { wakeup.interrupts.has(:power_good(rail, 0)) }
}
