// Whose turn it is to take a step.
//
// A step isn't over until its power-good arrives, and a rail holds still while a partner is in the
// middle of one. So the real voltages keep the gaps too, as long as each step is done within its
// timeout. The exception is a rail that has lost power, which may never answer, and is only waited
// for in its step to off.

part of ramp

// Steps the rails in their turns until they have all settled at the goal, or else until the run's
// first failure, which leaves them wherever they have got to.
fn Run.move_to(edit self, edit outputs: Outputs, goal: [Millivolts]) {
  require goal.size == outputs.levels.size
  proved require @fits(outputs), routes.never_sticks(outputs.board, outputs.levels, goal)
  proved require @is_idle(), not @has_failed

  claim identical(outputs.board, old outputs.board) and @fits(outputs)
  claim before Regulators.set(rail, level) {
    rail < goal.size and level <= max((old outputs.levels)[rail], goal[rail])
  }

  claim is_between(outputs.levels, old outputs.levels, goal)
  claim has_kept_course(old outputs.levels, goal)
  claim if not @has_failed { outputs.levels == goal and @is_idle() }
  claim @keeps_partners_still(outputs) and @can_turn_back(outputs, old outputs.levels)
  claim @follows_offs(outputs, old outputs.levels, old self)
  claim every rail, level in outputs.levels { is_set_to(old outputs.levels, rail, level) }
  claim before Regulators.set(rail, _) {
    may_start(old outputs.board, old outputs.levels, goal, rail)
  }

  claim if not @has_failed {
    every rail, level in goal { level == 0 or has_settled(outputs.board, rail, level) }
  }

  claim if not @has_failed { is_all_well(old outputs.levels, goal) }
  claim before Regulators.set(_, _) { is_all_well(old outputs.levels, goal) }
  claim before Regulators.set(rail, level) {
    goal[rail] > (old outputs.levels)[rail] or is_lowering(old outputs.levels, rail, level)
  }

  claim before Regulators.set(_, _) { has_fresh_news() }
  claim before Outputs.step(_, _, _, used) { used == old @pace }

  // From the wakeup that says a rail has lost power, only its step to off is awaited or timed out.
  claim before Run.time_out_steps(run, held, _) {
    every rail, level in held.levels {
      level == 0 or run.phases[rail] is :steady or has_kept_power(old outputs.levels, rail)
    }
  }

  // Every step that's overdue at a wakeup has been timed out before any command is sent.
  claim before Run.start_step(run, _, _, _) {
    last Regulators.wait returned wakeup and not run.is_overdue(wakeup.at)
  }

  spec start = outputs.levels
  prove @keeps_partners_still(outputs)
  loop {
    invariant @fits(outputs) and not @has_failed
    invariant @follows_offs(outputs, old outputs.levels, old self)
    invariant every rail, level in outputs.levels {
      level == 0 or @has_lost_power[rail] or has_kept_power(old outputs.levels, rail)
    }

    invariant stays_on(outputs.levels, goal)
    invariant not is_failure_recorded()
    invariant every rail, level in goal { level == 0 or has_kept_power(old outputs.levels, rail) }
    invariant is_between(outputs.levels, old outputs.levels, goal)
    invariant has_kept_course(old outputs.levels, goal)
    invariant every rail, level in outputs.levels { is_set_to(old outputs.levels, rail, level) }
    invariant every rail, phase in @phases {
      if phase is :settling(end) { settles_at(outputs.board, rail, goal[rail], end) }
    }

    invariant every rail, phase in @phases {
      if phase is :steady and 0 < outputs.levels[rail] == goal[rail] {
        has_settled(outputs.board, rail, goal[rail])
      }
    }

    invariant @keeps_partners_still(outputs)
    invariant @can_turn_back(outputs, old outputs.levels)
    invariant starts_in_order(outputs.board, old outputs.levels, goal, outputs.levels)

    now = @wake(outputs, goal)

    // This and the next step like it spare the prover a long search.
    prove @can_turn_back(outputs, start)
    @end_settling(outputs, now)
    prove @keeps_partners_still(outputs)
    prove @can_turn_back(outputs, start)
    if @has_failed { return }

    if @next_rail(outputs, goal) is some(rail) {
      // Nothing is owed out of turn before a failure. Saying so spares the prover a long search.
      prove @owed.is_empty()
      prove every c in outputs.board.rails[rail].couplings { not @holds_partners(c.other(rail)) }

      spec levels = outputs.levels
      spec phases = @phases
      @start_step(edit outputs, goal, rail)
      prove @keeps_partners_still(outputs)
      proof rises_can_turn_back(
        outputs.board,
        start,
        goal,
        levels,
        phases,
        rail,
        outputs.levels[rail],
      )
    } else if @is_idle() {
      break
    }
  }

  prove not routes.can_move(outputs.board, outputs.levels, goal)
  prove outputs.levels == goal by {
    unfold routes.never_sticks(outputs.board, old outputs.levels, goal)
  }
}

// Returns the rail that has waited longest, of those that may take a step now. That keeps any from
// hogging a slow bus.
fn Run.next_rail(self, outputs: Outputs, goal: [Millivolts]) -> Size? {
  proved require @fits(outputs), goal.size == @phases.size

  claim if result is some(rail) { @may_go(outputs, goal, rail) }

  // The rails never all wait for each other.
  claim if result is none and @is_idle() {
    not routes.can_move(outputs.board, outputs.levels, goal)
  }

  var chosen: Size? = none
  for rail, turn in @last_turns {
    invariant if chosen is none and @is_idle() {
      every i in 0..rail { is_excused(outputs, @last_turns, goal, i) }
    }

    if chosen is some(other) and @last_turns[other] <= turn { continue }
    if not @is_ready(outputs, goal, rail) or @must_yield(outputs, goal, rail) { continue }
    if steps.next_level(outputs.board, outputs.levels, goal, rail) is not none { chosen = rail }
  }

  prove every i in 0..@phases.size {
    if chosen is none and @is_idle() { not has_step(outputs.board, outputs.levels, goal, i) }
  } by {
    someone_goes_first(outputs, @last_turns, goal, i)
  }

  chosen
}

// Whether a rail has further to go, and neither it nor a rail that an order makes it wait for is
// busy.
fn Run.is_ready(self, outputs: Outputs, goal: [Millivolts], rail: Size) -> Bool {
  proved require @fits(outputs), goal.size == @phases.size, rail < @phases.size

  @phases[rail] is :steady
    and outputs.levels[rail] != goal[rail]
    and outputs.board.rails[rail].orders.all(order => {
      other = steps.awaited(order, outputs.levels, goal, rail) else return true
      @phases[other] is :steady
    })
}

// Whether a rail has a partner that's moving, or that has waited longer for a step that it can
// take.
fn Run.must_yield(self, outputs: Outputs, goal: [Millivolts], rail: Size) -> Bool {
  proved require @fits(outputs), goal.size == @phases.size, rail < @phases.size

  claim if result and @is_idle() { is_excused(outputs, @last_turns, goal, rail) }
  claim every c in outputs.board.rails[rail].couplings {
    result or @phases[c.other(rail)] is not :stepping(_)
  }

  outputs.board.rails[rail].couplings.any(coupling => {
    partner = coupling.other(rail)
    if @phases[partner] is :stepping(_) { return true }

    @last_turns[partner] < @last_turns[rail]
      and @is_ready(outputs, goal, partner)
      and steps.next_level(outputs.board, outputs.levels, goal, partner) is not none
  })
}

fn Run.start_step(edit self, edit outputs: Outputs, goal: [Millivolts], rail: Size) {
  proved require @fits(outputs), goal.size == @phases.size, @may_go(outputs, goal, rail)

  claim Regulators.set.calls.size == 1
  claim Regulators.set(rail) called
  claim (@phases[rail] is :stepping(_)) == (outputs.levels[rail] == 0 or not @has_lost_power[rail])
  claim @fits(outputs)
  claim outputs.levels == (old outputs.levels).with_item_at(rail, outputs.levels[rail])
  claim routes.may_step(outputs.board, old outputs.levels, goal, rail, outputs.levels[rail])
  claim @phases == (old @phases).with_item_at(rail, @phases[rail])
  claim every i, level in outputs.levels { is_set_to(old outputs.levels, i, level) }
  claim @follows_offs(outputs, old outputs.levels, old self)
  claim if (old self).keeps_partners_still(old outputs)
      and not @owed.turn_backs.has(rail)
      and (goal[rail] == 0 or not @owed.second_offs.has(rail))
      and every c in outputs.board.rails[rail].couplings {
        not (old self).holds_partners(c.other(rail))
      } {
    @keeps_partners_still(outputs)
  }

  // No rail is commanded while a partner is in the middle of a step.
  claim before Regulators.set(commanded, _) {
    every c in (old outputs.board).rails[commanded].couplings {
      (old @phases)[c.other(commanded)] is not :stepping(_)
    }
  }

  if outputs.step(goal, rail, @pace) is none { return }  // The first claim rules this out.
  @note_command(outputs, rail, is_resent_off: false)
  @last_turns[rail] = @timeline.events.size
}
