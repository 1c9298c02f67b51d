// The words and lemmas that only the proofs in ramp.stet need.

part of ramp

// What's true of a run whenever it waits, times a step out, or chooses a rail. It has an entry for
// each rail, and isn't waiting for one that has lost power, except in its step to off.
spec fn Run.fits(self, outputs: Outputs) -> Bool {
  @phases.size == outputs.levels.size
    and @last_turns.size == outputs.levels.size
    and @has_lost_power.size == outputs.levels.size
    and @has_had_second_off.size == outputs.levels.size
    and every rail, is_lost in @has_lost_power {
      if is_lost {
        @has_failed and (outputs.levels[rail] == 0 or @phases[rail] is :steady)
      }
    }
}

spec fn Run.has_no_loss_beyond(self, later: Run) -> Bool {
  later.has_lost_power.size == @has_lost_power.size
    and every rail, is_lost in @has_lost_power { not is_lost or later.has_lost_power[rail] }
}

// Whether each rail that's commanded off is still awaited, is unconfirmed, or has answered. That
// includes the steps that were under way in `phases`, when the rails were at `start`.
spec fn Run.follows_offs(self, outputs: Outputs, start: [Millivolts], phases: [Phase]) -> Bool {
  start.size == @phases.size
    and phases.size == @phases.size
    and @fits(outputs)
    and every rail, level in outputs.levels {
      level > 0
        or @phases[rail] is :stepping(_)
        or @unconfirmed.has(rail)
        or (has_answered_off(rail)
          and (start[rail] > 0 or phases[rail] is not :stepping(_) or has_reported_off(rail)))
    }
}

spec fn Run.is_idle(self) -> Bool {
  every phase in @phases { phase is :steady }
}

// Whether a rail has a step, and need not wait for its last one, a rail before it or a partner.
spec fn Run.may_go(self, outputs: Outputs, goal: [Millivolts], rail: Size) -> Bool {
  rail < @phases.size
    and @phases[rail] is :steady
    and has_step(outputs.board, outputs.levels, goal, rail)
    and (every o in outputs.board.orders {
      if o.then == rail and outputs.levels[rail] == 0 { @phases[o.first] is :steady }
    })
    and every c in outputs.board.rails[rail].couplings {
      @phases[c.other(rail)] is not :stepping(_)
    }
}

// Whether each rail that has been commanded is on, unless its goal is off.
spec fn stays_on(levels: [Millivolts], goal: [Millivolts]) -> Bool {
  levels.size == goal.size and every rail, level in levels {
    level > 0 or goal[rail] == 0 or not Regulators.set(rail) called
  }
}

// Whether a rail's settling delay ends at `until`, counted from a power-good at this level.
spec fn settles_at(board: Board, rail: Size, level: Millivolts, until: Duration) -> Bool {
  after Regulators.set(commanded, _) returned _ {
    commanded != rail
      or any Regulators.wait(_) returned good {
        good.interrupts.has(:power_good(rail, level))
          and until == good.at + board.rails[rail].settle
      }
  }
}

// Whether a rail has no step, or else one that has waited longer has a step too.
spec fn is_excused(outputs: Outputs, last_turns: [Size], goal: [Millivolts], rail: Int) -> Bool {
  0 <= rail < last_turns.size
    and (not has_step(outputs.board, outputs.levels, goal, rail)
      or any other in 0..last_turns.size {
        last_turns[other] < last_turns[rail]
          and has_step(outputs.board, outputs.levels, goal, other)
      })
}

// Of the rails that have a step, the one that has waited longest has no excuse.
proof fn someone_goes_first(outputs: Outputs, last_turns: [Size], goal: [Millivolts], rail: Int) {
  require 0 <= rail < last_turns.size
  require every i in 0..last_turns.size { is_excused(outputs, last_turns, goal, i) }
  decreases last_turns[rail]

  claim not has_step(outputs.board, outputs.levels, goal, rail)

  prove every other in 0..last_turns.size {
    if last_turns[other] < last_turns[rail] {
      not has_step(outputs.board, outputs.levels, goal, other)
    }
  } by {
    someone_goes_first(outputs, last_turns, goal, other)
  }
}
