// How a run that has failed gets every rail to off.

part of ramp

// Turns every rail off, without raising any. The rails that this run has raised go back to where
// they started first, since only the levels at either end of a ramp are known to have a way to off.
fn Run.back_out(
  edit self,
  edit outputs: Outputs,
  start: [Millivolts],
  goal: ProofOnly<List<Millivolts>>,
) {
  require @has_failed
  proved require @fits(outputs), is_between(outputs.levels, start, goal)
  proved require is_reachable(outputs.board, start), is_reachable(outputs.board, goal)
  proved require @pace is :gentle or every level in goal { level == 0 }
  proved require @keeps_partners_still(outputs)
  proved require @owed.turn_backs.is_empty(), @can_turn_back(outputs, start)

  claim identical(outputs.board, old outputs.board)
  claim @has_failed and outputs.is_off() and is_reachable(outputs.board, outputs.levels)
  claim every rail, level in outputs.levels { is_set_to(old outputs.levels, rail, level) }
  claim @is_idle() and @owed.is_empty() and @follows_offs(outputs, old outputs.levels, old self)
  claim before Regulators.set(rail, level) {
    rail < start.size
      and ((old @pace is :gentle and level == 0) or level < (old outputs.levels)[rail])
  }

  claim before Regulators.set(_, _) { has_fresh_news() }
  claim before Regulators.set(rail, level) {
    (old @pace is :gentle and level == 0) or is_lowering(old outputs.levels, rail, level)
  }

  claim before Outputs.step(_, _, _, used) { used == old @pace }

  // A quick run has raised nothing, and has no time to hold every rail for the steps under way.
  if @pace is :gentle {
    lowered = List.filled_by(start.size, rail => Millivolts(min(start[rail], outputs.levels[rail])))
    proof routes.fall_never_sticks(outputs.board, goal, outputs.levels, lowered)
    @cut_rises_short(outputs, start)
    prove every rail in @owed.turn_backs {
      has_step(outputs.board, outputs.levels, lowered, rail)
    } by {
      routes.step_ignores_other_goals(outputs.board, outputs.levels, start, lowered, rail)
    }

    @fall_to(edit outputs, lowered)
  }

  off = outputs.board.all_off()
  proof routes.fall_never_sticks(outputs.board, start, outputs.levels, off)
  @fall_to(edit outputs, off)
  proof routes.route_starts(outputs.board, off, off)
}

// Lowers the rails of a run that has failed until they're at the goal. Whatever is owed out of turn
// goes first. Later failures are recorded, but don't stop it.
fn Run.fall_to(edit self, edit outputs: Outputs, goal: [Millivolts]) {
  require goal.size == outputs.levels.size
  proved require @fits(outputs), routes.never_sticks(outputs.board, outputs.levels, goal)
  proved require @has_failed, every rail, level in outputs.levels { goal[rail] <= level }
  proved require @keeps_partners_still(outputs)
  proved require every rail in @owed.turn_backs {
    has_step(outputs.board, outputs.levels, goal, rail)
  }

  claim identical(outputs.board, old outputs.board) and @fits(outputs)
  claim @has_failed and outputs.levels == goal and if outputs.is_off() { @is_idle() }
  claim @owed.is_empty() and @keeps_partners_still(outputs)
  claim @follows_offs(outputs, old outputs.levels, old self)
  claim every rail, level in outputs.levels { is_set_to(old outputs.levels, rail, level) }
  claim before Regulators.set(rail, level) {
    rail < goal.size
      and ((old @pace is :gentle and level == 0) or level < (old outputs.levels)[rail])
  }

  claim before Regulators.set(rail, level) {
    (old @pace is :gentle and level == 0) or is_lowering(old outputs.levels, rail, level)
  }

  claim before Regulators.set(_, _) { has_fresh_news() }
  claim before Outputs.step(_, _, _, used) { used == old @pace }

  claim before Outputs.resend_off(_, _) { old @pace is :gentle }

  // Lost rails and overdue steps are treated as they are in `move_to`.
  claim before Run.time_out_steps(run, held, _) {
    every rail, level in held.levels {
      level == 0 or run.phases[rail] is :steady or has_kept_power(old outputs.levels, rail)
    }
  }

  claim before Run.note_command(run, _, _, _) {
    last Regulators.wait returned wakeup and not run.is_overdue(wakeup.at)
  }

  // It's never left with nothing to send and nothing to wait for.
  claim before Run.wake(run, _, _) { not run.may_sleep or not run.is_idle() }

  @may_sleep = false  // The goal is new, so a command may be due at once.
  loop {
    invariant @pace == old @pace
    invariant not @may_sleep or not @is_idle()
    invariant @fits(outputs) and @has_failed
    invariant is_between(outputs.levels, old outputs.levels, goal)
    invariant @keeps_partners_still(outputs)
    invariant every rail in @owed.turn_backs { has_step(outputs.board, outputs.levels, goal, rail) }
    invariant every rail, level in outputs.levels { is_set_to(old outputs.levels, rail, level) }
    invariant @follows_offs(outputs, old outputs.levels, old self)
    invariant every rail, level in outputs.levels {
      level == 0 or @has_lost_power[rail] or has_kept_power(old outputs.levels, rail)
    }

    _ = @wake(outputs, goal)
    prove every rail, level in outputs.levels {
      level == 0 or @has_lost_power[rail] or has_kept_power(old outputs.levels, rail)
    }

    prove @keeps_partners_still(outputs)
    prove every rail, level in outputs.levels { is_set_to(old outputs.levels, rail, level) }
    prove @follows_offs(outputs, old outputs.levels, old self)

    if not @owed.is_empty() {
      prove old @pace is :gentle and has_fresh_news()
      @send_owed(edit outputs, goal)
      prove every i, level in outputs.levels { is_set_to(old outputs.levels, i, level) }
      prove @follows_offs(outputs, old outputs.levels, old self)
    } else if @next_rail(outputs, goal) is some(rail) {
      @start_step(edit outputs, goal, rail)
      prove every i, level in outputs.levels { is_set_to(old outputs.levels, i, level) }
      prove @follows_offs(outputs, old outputs.levels, old self)
      prove @keeps_partners_still(outputs)
    } else {
      prove if @is_idle() { outputs.levels == goal } by {
        unfold routes.never_sticks(outputs.board, old outputs.levels, goal)
      }

      if @has_fallen_to(outputs, goal) { break }
    }
  }
}

// Whether the rails are at the goal, and their steps are over. A second off only holds up its
// partners and the rails before it, so it isn't waited for here until the whole board is off.
fn Run.has_fallen_to(self, outputs: Outputs, goal: [Millivolts]) -> Bool {
  claim if result {
    outputs.levels == goal and if outputs.is_off() { @is_idle() }
  }

  claim if outputs.levels == goal and @is_idle() { result }

  @phases.all(phase => phase is :steady or phase.is_awaiting_resent_off())
    and outputs.levels == goal
    and (@is_idle() or not outputs.is_off())
}
