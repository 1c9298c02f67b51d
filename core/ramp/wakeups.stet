// When a run wakes, and what it makes of the interrupts and of the deadlines that have passed.
//
// Each wakeup leads to at most one command, since a command takes time on a bus, and a rail may
// fail meanwhile.

part of ramp

// Reads the interrupts, times out the steps that are overdue, and returns the time. If there's
// nothing to do but wait, it first sleeps until an interrupt comes or the next phase runs out.
fn Run.wake(edit self, outputs: Outputs, goal: [Millivolts]) -> Duration {
  proved require @fits(outputs), goal.size == @phases.size

  claim @fits(outputs) and @may_sleep and if old @has_failed { @has_failed }
  claim last Regulators.wait returned wakeup and result == wakeup.at
  claim not @is_overdue(result) and @owed.turn_backs == old @owed.turn_backs
  claim if (old self).keeps_partners_still(outputs) { @keeps_partners_still(outputs) }
  claim every rail in old @owed.second_offs { @owed.second_offs.has(rail) }
  claim every rail in @owed.second_offs {
    (old @owed.second_offs).has(rail) or (old self).is_in_first_off(outputs, rail)
  }

  claim every rail, phase in @phases { phase is not :stepping(_) or phase == (old @phases)[rail] }

  // A rail that's commanded off is waited for until it answers or times out.
  claim every rail, level in outputs.levels {
    level > 0
      or @phases[rail] == (old @phases)[rail]
      or (@phases[rail] is :steady and (@has_missed_off(rail) or has_reported_off(rail)))
  }

  claim every rail, level in outputs.levels {
    level == 0 or @has_lost_power[rail] or is_never_lost(rail)
  }

  // The start of the call has passed, so a wait for it only collects what's pending.
  until = if @may_sleep and @next_deadline() is some(deadline) { deadline } else { @began }
  wakeup = Regulators.wait(until)
  @take_interrupts(outputs, goal, wakeup)
  @time_out_steps(outputs, wakeup.at)
  @may_sleep = true
  wakeup.at
}

// Ignores an interrupt that's a repeat, a late answer, or from a regulator that isn't on our list.
fn Run.take_interrupts(edit self, outputs: Outputs, goal: [Millivolts], wakeup: Wakeup) {
  proved require @fits(outputs), goal.size == @phases.size

  claim @fits(outputs) and if old @has_failed { @has_failed }
  claim every rail, phase in @phases {
    phase == (old @phases)[rail]
      or (@has_failed and outputs.levels[rail] > 0 and phase is :steady)
      or (wakeup.interrupts.has(:power_good(rail, outputs.levels[rail]))
        and if 0 < outputs.levels[rail] == goal[rail] {
          phase is :settling(end) and end == wakeup.at + outputs.board.rails[rail].settle
        } else {
          phase is :steady
        })
  }

  claim if is_failure_recorded() { @has_failed }
  claim if (old self).keeps_partners_still(outputs) { @keeps_partners_still(outputs) }
  claim every rail, level in outputs.levels {
    if level > 0 and wakeup.interrupts.has(:power_lost(rail)) { @has_lost_power[rail] }
  }

  for interrupt in wakeup.interrupts {
    match interrupt {
      :power_good(rail, level) => if @phases.get(rail) is some(:stepping(_))
          and level == outputs.levels[rail] {
        @record(outputs, wakeup.at, rail, :power_good(level))
        must_settle = level == goal[rail] and level > 0 and not @has_failed
        settle = outputs.board.rails[rail].settle
        @phases[rail] = if must_settle { :settling(wakeup.at + settle) } else { :steady }
      }
      // A rail that has been turned off is meant to lose power.
      :power_lost(rail) => if outputs.levels.get(rail) is some(level) and level > 0 {
        @record(outputs, wakeup.at, rail, :power_lost)
        @has_lost_power[rail] = true
        @phases[rail] = :steady
      }
    }
  }
}

fn Run.time_out_steps(edit self, outputs: Outputs, now: Duration) {
  proved require @fits(outputs)

  claim @fits(outputs) and not @is_overdue(now) and @has_lost_power == old @has_lost_power
  claim @has_failed == (old @has_failed or (old self).is_overdue(now))
  claim @has_failed or (@phases == old @phases and not is_failure_recorded())
  claim every rail, phase in @phases {
    phase == (old @phases)[rail]
      or (phase is :steady and (outputs.levels[rail] > 0 or @has_missed_off(rail)))
  }

  claim every rail in @unconfirmed {
    (old @unconfirmed).has(rail)
      or (outputs.levels[rail] == 0 and (old @phases)[rail] is :stepping(_))
  }

  claim @owed.turn_backs == old @owed.turn_backs
  claim every rail in old @owed.second_offs { @owed.second_offs.has(rail) }
  claim every rail in @owed.second_offs {
    (old @owed.second_offs).has(rail) or (old self).is_in_first_off(outputs, rail)
  }

  claim if (old self).keeps_partners_still(outputs) { @keeps_partners_still(outputs) }

  var overdue = List<(Duration, Size)>()
  for rail, phase in @phases {
    invariant overdue.is_empty() or @is_overdue(now)
    invariant every entry in overdue { entry.1 < rail and @phases[entry.1] is :stepping(_) }
    invariant every i in 0..rail {
      if @phases[i] is :stepping(step) and step.deadline <= now { overdue.has((step.deadline, i)) }
    }

    if phase is :stepping(step) and step.deadline <= now { overdue.push((step.deadline, rail)) }
  }

  overdue.sort()  // After a late wakeup, the rail that failed first still has to come first.
  for (_, rail) in overdue {
    invariant @fits(outputs) and @pace == old @pace
    invariant every i in @unconfirmed {
      (old @unconfirmed).has(i) or (outputs.levels[i] == 0 and (old @phases)[i] is :stepping(_))
    }

    @record(outputs, now, rail, :timed_out(outputs.levels[rail]))
    if outputs.levels[rail] == 0 { @note_missed_off(outputs, rail) }
    @phases[rail] = :steady
  }
}

// After a failure the rails are on their way to off, so nothing waits for them to settle.
fn Run.end_settling(edit self, outputs: Outputs, now: Duration) {
  proved require @fits(outputs)

  claim @fits(outputs) and @has_failed == old @has_failed and not is_failure_recorded()
  claim if @is_overdue(now) { (old self).is_overdue(now) }
  claim every rail, phase in @phases { phase is :steady or phase == (old @phases)[rail] }
  claim if (old self).keeps_partners_still(outputs) { @keeps_partners_still(outputs) }
  claim every rail, phase in old @phases {
    if phase is :stepping(_) { @phases[rail] == phase }
  }

  claim every rail, phase in @phases {
    @has_failed
      or phase == (old @phases)[rail]
      or (phase is :steady and (old @phases)[rail] is :settling(end) and end <= now)
  }

  for rail in 0..@phases.size {
    if @phases[rail] is :settling(until) and (until <= now or @has_failed) {
      if not @has_failed { @record(outputs, now, rail, :settled(outputs.levels[rail])) }
      @phases[rail] = :steady
    }
  }
}

// Whether no rail is in the middle of a step or a settling delay.
fn Run.is_idle(self) -> Bool {
  claim result == every phase in @phases { phase is :steady }

  @phases.all(phase => phase is :steady)
}

fn Run.next_deadline(self) -> Duration? {
  claim (result is none) == @is_idle()

  var soonest: Duration? = none
  for phase in @phases {
    match phase {
      :stepping(Step { deadline: until, .. }) | :settling(until) =>
        soonest = min(soonest else until, until)
      :steady => {}
    }
  }

  soonest
}
