// The words and lemmas that only the ramp's proofs need.

part of ramp

// What's true of a run whenever it waits, times a step out, or chooses a rail. It has an entry for
// each rail, and isn't waiting for one that has lost power, except in its step to off.
spec fn Run.fits(self, outputs: Outputs) -> Bool {
  @phases.size == outputs.levels.size
    and @last_turns.size == outputs.levels.size
    and @has_lost_power.size == outputs.levels.size
    and every rail, is_lost in @has_lost_power {
      if is_lost {
        @has_failed and (outputs.levels[rail] == 0 or @phases[rail] is :steady)
      }
    }
}

spec fn Run.has_no_loss_beyond(self, later: Run) -> Bool {
  later.has_lost_power.size == @has_lost_power.size
    and every rail, is_lost in @has_lost_power { not is_lost or later.has_lost_power[rail] }
}

// Whether a rail's latest off has timed out.
spec fn Run.has_missed_off(self, rail: Size) -> Bool {
  @owed.second_offs.has(rail) or @unconfirmed.has(rail)
}

// Whether a rail is in the middle of its step to off, and that hasn't been resent.
spec fn Run.is_in_first_off(self, outputs: Outputs, rail: Size) -> Bool {
  @phases.size == outputs.levels.size
    and rail < @phases.size
    and outputs.levels[rail] == 0
    and @phases[rail] is :stepping(step)
    and not step.is_resent_off
}

// Whether each rail that's commanded off is still awaited, has missed its off, or has answered.
// That includes those that were awaited or had missed it `earlier`, when the rails were at `start`.
spec fn Run.follows_offs(self, outputs: Outputs, start: [Millivolts], earlier: Run) -> Bool {
  start.size == @phases.size
    and earlier.phases.size == @phases.size
    and @fits(outputs)
    and every rail, level in outputs.levels {
      level > 0
        or @phases[rail] is :stepping(_)
        or @has_missed_off(rail)
        or (has_answered_off(rail)
          and (start[rail] > 0
            or (earlier.phases[rail] is not :stepping(_) and not earlier.has_missed_off(rail))
            or has_reported_off(rail)))
    }
}

// Whether a rail is in the middle of a step, or is owed a command out of turn.
spec fn Run.holds_partners(self, rail: Size) -> Bool {
  @phases[rail] is :stepping(_) or @owed.turn_backs.has(rail) or @owed.second_offs.has(rail)
}

// Whether each rail that's stepping or is owed a command has no partner that is too. That's what
// makes it safe to send an owed command without waiting.
spec fn Run.keeps_partners_still(self, outputs: Outputs) -> Bool {
  opaque

  @fits(outputs)
    and (every rail in @owed.second_offs { rail < @phases.size and outputs.levels[rail] == 0 })
    and (every rail in @owed.turn_backs {
      rail < @phases.size
        and outputs.levels[rail] > 0
        and @phases[rail] is :steady
        and @owed.turn_backs.count(other => other == rail) == 1
    })
    and every c in outputs.board.couplings { not @holds_partners(c.a) or not @holds_partners(c.b) }
}

// Whether each rail that's in the middle of a step up from `start` has a step back down.
spec fn Run.can_turn_back(self, outputs: Outputs, start: [Millivolts]) -> Bool {
  @phases.size == outputs.levels.size
    and start.size == @phases.size
    and every rail, phase in @phases {
      if phase is :stepping(_) and outputs.levels[rail] > start[rail] {
        has_step(outputs.board, outputs.levels, start, rail)
      }
    }
}

// Whether each rail that was off at `start` has got to its goal before any rail after it came on.
spec fn starts_in_order(
  board: Board,
  start: [Millivolts],
  goal: [Millivolts],
  levels: [Millivolts],
) -> Bool {
  start.size == board.rails.size
    and goal.size == start.size
    and levels.size == start.size
    and every o in board.orders {
      levels[o.then] == 0 or start[o.first] > 0 or levels[o.first] == goal[o.first]
    }
}

spec fn Run.is_overdue(self, now: Duration) -> Bool {
  any phase in @phases { phase is :stepping(step) and step.deadline <= now }
}

// Whether a rail has a step, and need not wait for its last one, a rail before it or a partner.
spec fn Run.may_go(self, outputs: Outputs, goal: [Millivolts], rail: Size) -> Bool {
  rail < @phases.size
    and @phases[rail] is :steady
    and has_step(outputs.board, outputs.levels, goal, rail)
    and (every o in outputs.board.orders {
      if o.then == rail and outputs.levels[rail] == 0 { @phases[o.first] is :steady }
    })
    and every c in outputs.board.rails[rail].couplings {
      @phases[c.other(rail)] is not :stepping(_)
    }
}

// Whether each rail that has been commanded is on, unless its goal is off.
spec fn stays_on(levels: [Millivolts], goal: [Millivolts]) -> Bool {
  levels.size == goal.size and every rail, level in levels {
    level > 0 or goal[rail] == 0 or not Regulators.set(rail) called
  }
}

// Whether a rail's settling delay ends at `until`, counted from a power-good at this level.
spec fn settles_at(board: Board, rail: Size, level: Millivolts, until: Duration) -> Bool {
  after Regulators.set(commanded, _) returned _ {
    commanded != rail
      or any Regulators.wait(_) returned good {
        good.interrupts.has(:power_good(rail, level))
          and until == good.at + board.rails[rail].settle
      }
  }
}

// Whether a rail has no step, or else one that has waited longer has a step too.
spec fn is_excused(outputs: Outputs, last_turns: [Size], goal: [Millivolts], rail: Int) -> Bool {
  0 <= rail < last_turns.size
    and (not has_step(outputs.board, outputs.levels, goal, rail)
      or any other in 0..last_turns.size {
        last_turns[other] < last_turns[rail]
          and has_step(outputs.board, outputs.levels, goal, other)
      })
}

// Of the rails that have a step, the one that has waited longest has no excuse.
proof fn someone_goes_first(outputs: Outputs, last_turns: [Size], goal: [Millivolts], rail: Int) {
  require 0 <= rail < last_turns.size
  require every i in 0..last_turns.size { is_excused(outputs, last_turns, goal, i) }
  decreases last_turns[rail]

  claim not has_step(outputs.board, outputs.levels, goal, rail)

  prove every other in 0..last_turns.size {
    if last_turns[other] < last_turns[rail] {
      not has_step(outputs.board, outputs.levels, goal, other)
    }
  } by {
    someone_goes_first(outputs, last_turns, goal, other)
  }
}

// A step that's taken in its turn can be undone if it's up, and leaves the others their way back.
proof fn rises_can_turn_back(
  board: Board,
  start: [Millivolts],
  goal: [Millivolts],
  levels: [Millivolts],
  phases: [Phase],
  rail: Size,
  next: Millivolts,
) {
  require board.is_safe(levels), is_between(levels, start, goal), phases.size == levels.size
  require starts_in_order(board, start, goal, levels),
    routes.may_step(board, levels, goal, rail, next)
  require every o in board.orders {
    o.then != rail or levels[rail] > 0 or phases[o.first] is :steady
  }

  require every c in board.rails[rail].couplings { phases[c.other(rail)] is not :stepping(_) }
  require every i, phase in phases {
    if phase is :stepping(_) and levels[i] > start[i] { has_step(board, levels, start, i) }
  }

  spec after = levels.with_item_at(rail, next)

  claim starts_in_order(board, start, goal, after)
  claim if next > start[rail] { has_step(board, after, start, rail) }
  claim every i, phase in phases {
    if i != rail and phase is :stepping(_) and levels[i] > start[i] {
      has_step(board, after, start, i)
    }
  }
}
