// Moves the rails to a goal, with as many of them moving at once as is safe.
//
// A step isn't over until its power-good arrives, and a rail holds still while a partner is in the
// middle of one. So the real voltages keep the gaps too, as long as each step is done within its
// timeout. The exception is a rail that has lost power, which may never answer, and is only waited
// for in its step to off.
//
// Each wakeup sends at most one command, since a command takes time on a bus, and a rail may fail
// meanwhile. At the first failure, each step up that's under way is cut short, and the next
// commands turn those rails back.
//
// A rail whose latest off timed out is unconfirmed, and may still be on. Those rails are listed in
// the order that they timed out, so each is behind any that has to go off before it. The bus may
// have lost the off, so unless the ramp is quick, a rail that comes after another gets a second one
// before the rails ahead of it fall.

part ramp_proofs

import ../regulators { Regulators, Wakeup }
import ./board { Board }
import ./ladder { Millivolts }
import ./outputs { Outputs }
import ./routes { has_step, is_between, is_reachable }
import ./steps { Pace }
import ./timeline { Event, Happening, Timeline }
import ./traffic {
  has_answered_off, has_fresh_news, has_kept_course, has_kept_power, has_reported_off, has_settled,
  is_lowering, is_never_lost, is_set_to, may_start,
}

// The time is when the phase runs out, on the regulators' clock.
type Phase = steady | stepping(Duration) | settling(Duration)

// What one call of a sequencer keeps track of.
type Run {
  began: Duration,
  phases: List<Phase>,
  // For each rail, how long the timeline was just after its latest step. A repeated off isn't one.
  last_turns: List<Size>,
  has_lost_power: List<Bool>,
  has_had_second_off: List<Bool>,
  // The rails that were rising at the first failure and have yet to turn back, oldest step first.
  cut_short: List<Size> = [],
  // The rails whose latest off has timed out in this call.
  unconfirmed: List<Size> = [],
  timeline: Timeline = Timeline {},
  has_failed: Bool = false,
}
  claim @has_failed == @timeline.events.any(event => event.what.is_failure())
  claim @has_failed or @unconfirmed.is_empty()
  claim every rail in @unconfirmed { rail < @phases.size }
  // A rail that has lost power is never trusted again in the same call.
  claim every method { (old self).has_no_loss_beyond(self) }
  // Nor is one whose off has timed out, except by way of a second off.
  claim every method except [reach, back_out, fall_to, send_second_off] {
    every rail in old @unconfirmed { @unconfirmed.has(rail) }
  }

// Returns once every rail has settled at its goal, which has to be reachable, or else once a rail
// has failed and they have all been turned off. Nothing moves until every unconfirmed rail has
// answered a repeated off. Only a ramp to off may be quick.
pub fn ramp(
  edit outputs: Outputs,
  edit unconfirmed: List<Size>,
  goal: [Millivolts],
  pace: Pace,
) -> Timeline {
  require goal.size == outputs.levels.size
  proved require pace is :gentle or every level in goal { level == 0 }
  proved require outputs.may_be_unconfirmed(unconfirmed)
  proved require is_reachable(outputs.board, outputs.levels), is_reachable(outputs.board, goal)

  claim identical(outputs.board, old outputs.board)
  claim is_reachable(outputs.board, outputs.levels)
  claim if result.first_failure() is none { outputs.levels == goal } else { outputs.is_off() }
  claim every rail, level in outputs.levels { is_set_to(old outputs.levels, rail, level) }
  claim outputs.may_be_unconfirmed(unconfirmed)
  claim if result.first_failure() is none { unconfirmed.is_empty() }

  // No level changes until every unconfirmed rail has been commanded off again, and has answered.
  claim before Run.reach(_, _, _, _) {
    every rail in old unconfirmed { Regulators.set(rail) called and has_answered_off(rail) }
  }

  // They all get their repeated off, even after a failure, and no other rail gets one.
  claim every rail in old unconfirmed { Regulators.set(rail) called }
  claim before Outputs.repeat_off(_, rail) { (old unconfirmed).has(rail) }

  // No rail is taken to be off unless it has said so.
  claim every rail, level in outputs.levels {
    level > 0 or unconfirmed.has(rail) or has_answered_off(rail)
  }

  // Unless a rail fails or an off is repeated, only the rails that have to move are commanded.
  claim if result.first_failure() is none and (old unconfirmed).is_empty() {
    has_kept_course(old outputs.levels, goal)
  }

  // A quick ramp sends no second off.
  claim before Outputs.second_off(_, _) { pace is :gentle }

  // A failure never changes the pace.
  claim before Outputs.step(_, _, _, used) { used == pace }

  // A quick ramp never raises a rail.
  claim before Regulators.set(rail, level) {
    pace is :gentle or level == 0 or is_lowering(old outputs.levels, rail, level)
  }

  // No command is sent blind, however many are due.
  claim before Regulators.set(_, _) { has_fresh_news() }

  // Only `reach` changes a level, so what it claims holds from the first step to the last.
  claim never uses Outputs.step except [Run.reach]
  claim Run.reach.calls.size <= 1
  claim if result.first_failure() is none { Run.reach called }

  var run = Run.begin(goal.size)
  if not unconfirmed.is_empty() { run.repeat_offs(outputs, unconfirmed) }
  if not run.has_failed { run.reach(edit outputs, goal, pace) }
  unconfirmed = run.unconfirmed
  take run.timeline
}

// Takes every rail to its goal, or else backs out to off at the first failure.
fn Run.reach(edit self, edit outputs: Outputs, goal: [Millivolts], pace: Pace) {
  require goal.size == outputs.levels.size
  proved require @fits(outputs), @is_idle(), not @has_failed, @cut_short.is_empty()
  proved require pace is :gentle or every level in goal { level == 0 }
  proved require is_reachable(outputs.board, outputs.levels), is_reachable(outputs.board, goal)

  claim identical(outputs.board, old outputs.board)
  claim is_reachable(outputs.board, outputs.levels)
  claim if @has_failed { outputs.is_off() } else { outputs.levels == goal }
  claim every rail, level in outputs.levels { is_set_to(old outputs.levels, rail, level) }

  claim every rail, level in outputs.levels {
    level > 0 or @unconfirmed.has(rail) or has_answered_off(rail)
  }

  // No rail starts until those before it have reached their goals and settled there.
  claim before Regulators.set(rail, level) {
    level == 0 or may_start(old outputs.board, old outputs.levels, goal, rail)
  }

  // Nor does the call return until every rail has settled, unless one fails.
  claim if not @has_failed {
    every rail, level in goal { level == 0 or has_settled(outputs.board, rail, level) }
  }

  // From the wakeup that brings a failure, every command lowers its rail or is an off.
  claim before Regulators.set(rail, level) {
    is_all_well(old outputs.levels, goal)
      or level == 0
      or is_lowering(old outputs.levels, rail, level)
  }

  claim before Outputs.step(_, _, _, used) { used == pace }
  claim before Regulators.set(rail, level) {
    pace is :gentle or is_lowering(old outputs.levels, rail, level)
  }

  claim before Regulators.set(rail, _) { rail < goal.size }
  claim before Regulators.set(_, _) { has_fresh_news() }
  claim if not @has_failed { has_kept_course(old outputs.levels, goal) }

  // No failure is kept from the caller.
  claim if not @has_failed { is_all_well(old outputs.levels, goal) }

  start = outputs.levels
  proof routes.ramp_never_sticks(outputs.board, start, goal)
  @move_to(edit outputs, goal, pace)
  prove every rail, level in outputs.levels { is_set_to(start, rail, level) }
  if @has_failed { @back_out(edit outputs, start, proof_only(goal), pace) }
}

// Holds the rails where they are for some time, unless one fails and they all have to be turned
// off.
pub fn watch(edit outputs: Outputs, edit unconfirmed: List<Size>, duration: Duration) -> Timeline {
  proved require outputs.may_be_unconfirmed(unconfirmed)
  proved require is_reachable(outputs.board, outputs.levels)

  claim identical(outputs.board, old outputs.board)
  claim is_reachable(outputs.board, outputs.levels)
  claim if result.first_failure() is none {
    identical(outputs, old outputs) and unconfirmed == old unconfirmed
  } else {
    outputs.is_off()
  }

  claim outputs.may_be_unconfirmed(unconfirmed)
  claim every rail, level in outputs.levels { is_set_to(old outputs.levels, rail, level) }
  claim before Regulators.set(_, _) { has_fresh_news() }
  claim before Outputs.step(_, _, _, pace) { pace is :gentle }

  // No rail is taken to be off unless it has said so.
  claim every rail in old unconfirmed { unconfirmed.has(rail) }
  claim every rail, level in outputs.levels {
    level > 0 or unconfirmed.has(rail) or has_answered_off(rail)
  }

  // It never raises a rail, and never misses one that reports lost power.
  claim before Regulators.set(rail, level) {
    level == 0 or is_lowering(old outputs.levels, rail, level)
  }

  claim if result.first_failure() is none {
    every rail, level in old outputs.levels { level == 0 or is_never_lost(rail) }
  }

  start = outputs.levels
  var run = Run.begin(start.size)
  until = run.began + duration
  loop {
    wakeup = Regulators.wait(until)
    run.take_interrupts(outputs, start, wakeup)
    if run.has_failed or wakeup.at >= until { break }
  }

  if run.has_failed {
    run.back_out(edit outputs, start, proof_only(start), :gentle)
  }

  unconfirmed.extend(run.unconfirmed)
  take run.timeline
}

// Whether no failure has been recorded, and no rail that's meant to stay on has reported lost power
// since it was turned on.
spec fn is_all_well(start: [Millivolts], goal: [Millivolts]) -> Bool {
  not is_failure_recorded()
    and every rail, level in goal { level == 0 or has_kept_power(start, rail) }
}

spec fn is_failure_recorded() -> Bool {
  any Run.record(what: what) returned _ { what is :timed_out(_) | :power_lost }
}

fn Run.begin(rail_count: Size) -> Run {
  Run {
    began: Regulators.now(),
    phases: List.filled(rail_count, Phase.steady),
    last_turns: List.filled(rail_count, 0),
    has_lost_power: List.filled(rail_count, false),
    has_had_second_off: List.filled(rail_count, false),
  }
}

// Commands each of these rails off again, once, and waits for it to answer or time out.
fn Run.repeat_offs(edit self, outputs: Outputs, rails: [Size]) {
  proved require @fits(outputs), outputs.is_off(), outputs.may_be_unconfirmed(rails)

  claim @fits(outputs) and @is_idle()
  claim before Outputs.repeat_off(_, rail) { rails.has(rail) }
  claim before Regulators.set(_, level) { level == 0 }
  claim every rail in rails { Regulators.set(rail) called }
  claim every rail, level in outputs.levels { is_set_to(outputs.levels, rail, level) }
  claim every rail in 0..outputs.levels.size { @unconfirmed.has(rail) or has_answered_off(rail) }
  claim @has_failed or every rail in rails { has_answered_off(rail) }

  // As with any step, no timeout is overlooked, and no partner is in the middle of a step.
  claim before Run.note_command(run, _, rail) {
    last Regulators.wait returned wakeup
      and not run.is_overdue(wakeup.at)
      and every c in outputs.board.rails[rail].couplings { run.phases[c.other(rail)] is :steady }
  }

  var queue = copy rails, until = @began
  loop {
    invariant @fits(outputs) and outputs.may_be_unconfirmed(queue)
    invariant every rail in queue { rails.has(rail) }
    invariant every rail in rails { queue.has(rail) or Regulators.set(rail) called }
    invariant every rail, level in outputs.levels { is_set_to(outputs.levels, rail, level) }
    invariant every rail, phase in @phases {
      phase is :stepping(_) or @unconfirmed.has(rail) or has_answered_off(rail)
    }

    wakeup = Regulators.wait(until)
    @take_interrupts(outputs, outputs.levels, wakeup)
    @time_out_steps(outputs, wakeup.at)
    if @next_repeat(outputs, queue) is some(place) {
      rail = queue.remove(place)
      outputs.repeat_off(rail)
      @note_command(outputs, rail)
      until = @began
    } else {
      until = @next_deadline() else break
    }
  }

  prove every rail in rails {
    @phases[rail] is :steady and (@unconfirmed.has(rail) or has_answered_off(rail))
  }
}

// Returns the first place in the queue whose rail may be commanded now. A command that was lost
// takes effect when it's repeated, so this waits for partners and orders as any step to off does.
fn Run.next_repeat(self, outputs: Outputs, queue: [Size]) -> Size? {
  proved require @fits(outputs), outputs.may_be_unconfirmed(queue)

  claim if result is some(place) { place < queue.size }
  claim if result is none and @is_idle() { queue.is_empty() }

  var is_ahead = List.filled(@phases.size, false)
  for place, rail in queue {
    wired = outputs.board.rails[rail]
    if wired.couplings.all(coupling => @phases[coupling.other(rail)] is :steady)
        and wired.orders.all(order => @phases[order.then] is :steady and not is_ahead[order.then]) {
      return place
    }

    is_ahead[rail] = true
  }

  none
}

// Turns every rail off, without raising any. The rails that this run has raised go back to where
// they started first, since only the levels at either end of a ramp are known to have a way to off.
fn Run.back_out(
  edit self,
  edit outputs: Outputs,
  start: [Millivolts],
  goal: ProofOnly<List<Millivolts>>,
  pace: Pace,
) {
  require @has_failed
  proved require @fits(outputs), is_between(outputs.levels, start, goal)
  proved require is_reachable(outputs.board, start), is_reachable(outputs.board, goal)
  proved require pace is :gentle or every level in goal { level == 0 }
  proved require pace is :quick or @may_skip_turns(outputs)
  proved require @cut_short.is_empty(), @can_turn_back(outputs, start)

  claim identical(outputs.board, old outputs.board)
  claim @has_failed and outputs.is_off() and is_reachable(outputs.board, outputs.levels)
  claim every rail, level in outputs.levels { is_set_to(old outputs.levels, rail, level) }
  claim @is_idle() and @follows_offs(outputs, old outputs.levels, old @phases, old @unconfirmed)
  claim before Regulators.set(rail, level) {
    rail < start.size and ((pace is :gentle and level == 0) or level < (old outputs.levels)[rail])
  }

  claim before Regulators.set(_, _) { has_fresh_news() }
  claim before Regulators.set(rail, level) {
    (pace is :gentle and level == 0) or is_lowering(old outputs.levels, rail, level)
  }

  claim before Outputs.step(_, _, _, used) { used == pace }

  // A quick run has raised nothing, and has no time to hold every rail for the steps under way.
  if pace is :gentle {
    lowered = List.filled_by(start.size, rail => Millivolts(min(start[rail], outputs.levels[rail])))
    proof routes.fall_never_sticks(outputs.board, goal, outputs.levels, lowered)
    @cut_rises_short(outputs, start)
    prove every rail in @cut_short { has_step(outputs.board, outputs.levels, lowered, rail) } by {
      routes.step_ignores_other_goals(outputs.board, outputs.levels, start, lowered, rail)
    }

    @fall_to(edit outputs, lowered, pace)
  }

  off = outputs.board.all_off()
  proof routes.fall_never_sticks(outputs.board, start, outputs.levels, off)
  @fall_to(edit outputs, off, pace)
  proof routes.route_starts(outputs.board, off, off)
}

// Stops waiting for each step up that's under way, and queues its rail to be turned back.
fn Run.cut_rises_short(edit self, outputs: Outputs, start: [Millivolts]) {
  proved require @fits(outputs), start.size == @phases.size, @cut_short.is_empty()

  claim @fits(outputs) and if (old self).may_skip_turns(outputs) { @may_skip_turns(outputs) }
  claim every rail in @cut_short {
    rail < @phases.size
      and (old @phases)[rail] is :stepping(_)
      and outputs.levels[rail] > start[rail]
  }

  claim every rail, level in outputs.levels {
    if level > start[rail] and (old @phases)[rail] is :stepping(_) {
      @cut_short.has(rail) and @phases[rail] is :steady
    } else {
      @phases[rail] == (old @phases)[rail]
    }
  }

  for rail, level in outputs.levels {
    invariant every i in @cut_short {
      i < rail and (old @phases)[i] is :stepping(_) and outputs.levels[i] > start[i]
    }

    invariant every i in @cut_short { @cut_short.count(other => other == i) == 1 }

    if level > start[rail] and @phases[rail] is :stepping(_) {
      @phases[rail] = :steady
      @cut_short.push(rail)
    }
  }

  @cut_short.sort_by(rail => @last_turns[rail])
}

spec fn Run.is_overdue(self, now: Duration) -> Bool {
  any phase in @phases { phase is :stepping(deadline) and deadline <= now }
}

// Stops short at the run's first failure.
fn Run.move_to(edit self, edit outputs: Outputs, goal: [Millivolts], pace: Pace) {
  require goal.size == outputs.levels.size
  proved require @fits(outputs), routes.never_sticks(outputs.board, outputs.levels, goal)
  proved require @is_idle(), not @has_failed, @cut_short.is_empty()

  claim identical(outputs.board, old outputs.board) and @fits(outputs)
  claim before Regulators.set(rail, level) {
    rail < goal.size and level <= max((old outputs.levels)[rail], goal[rail])
  }

  claim is_between(outputs.levels, old outputs.levels, goal)
  claim has_kept_course(old outputs.levels, goal)
  claim if not @has_failed { outputs.levels == goal and @is_idle() }
  claim @may_skip_turns(outputs) and @can_turn_back(outputs, old outputs.levels)
  claim @follows_offs(outputs, old outputs.levels, old @phases, old @unconfirmed)
  claim every rail, level in outputs.levels { is_set_to(old outputs.levels, rail, level) }
  claim before Regulators.set(rail, _) {
    may_start(old outputs.board, old outputs.levels, goal, rail)
  }

  claim if not @has_failed {
    every rail, level in goal { level == 0 or has_settled(outputs.board, rail, level) }
  }

  claim if not @has_failed { is_all_well(old outputs.levels, goal) }
  claim before Regulators.set(_, _) { is_all_well(old outputs.levels, goal) }
  claim before Regulators.set(rail, level) {
    goal[rail] > (old outputs.levels)[rail] or is_lowering(old outputs.levels, rail, level)
  }

  claim before Regulators.set(_, _) { has_fresh_news() }
  claim before Outputs.step(_, _, _, used) { used == pace }

  // From the wakeup that says a rail has lost power, only its step to off is awaited or timed out.
  claim before Run.time_out_steps(run, held, _) {
    every rail, level in held.levels {
      level == 0 or run.phases[rail] is :steady or has_kept_power(old outputs.levels, rail)
    }
  }

  // Every step that's overdue at a wakeup has been timed out before any command is sent.
  claim before Run.start_step(run, _, _, _, _) {
    last Regulators.wait returned wakeup and not run.is_overdue(wakeup.at)
  }

  spec start = outputs.levels
  prove @may_skip_turns(outputs)
  var until = @began  // That has passed, so a wait for it only collects what's pending.
  loop {
    invariant @fits(outputs) and not @has_failed
    invariant @follows_offs(outputs, old outputs.levels, old @phases, old @unconfirmed)
    invariant every rail, level in outputs.levels {
      level == 0 or @has_lost_power[rail] or has_kept_power(old outputs.levels, rail)
    }

    invariant stays_on(outputs.levels, goal)
    invariant not is_failure_recorded()
    invariant every rail, level in goal { level == 0 or has_kept_power(old outputs.levels, rail) }
    invariant is_between(outputs.levels, old outputs.levels, goal)
    invariant has_kept_course(old outputs.levels, goal)
    invariant every rail, level in outputs.levels { is_set_to(old outputs.levels, rail, level) }
    invariant every rail, phase in @phases {
      if phase is :settling(end) { settles_at(outputs.board, rail, goal[rail], end) }
    }

    invariant every rail, phase in @phases {
      if phase is :steady and 0 < outputs.levels[rail] == goal[rail] {
        has_settled(outputs.board, rail, goal[rail])
      }
    }

    invariant @may_skip_turns(outputs)
    invariant @can_turn_back(outputs, old outputs.levels)
    invariant starts_in_order(outputs.board, old outputs.levels, goal, outputs.levels)

    wakeup = Regulators.wait(until)
    @take_interrupts(outputs, goal, wakeup)
    prove @may_skip_turns(outputs)
    @time_out_steps(outputs, wakeup.at)
    prove @may_skip_turns(outputs)
    @end_settling(outputs, wakeup.at)
    prove @may_skip_turns(outputs)
    if @has_failed { return }

    if @next_rail(outputs, goal) is some(rail) {
      // Nothing is owed out of turn before a failure. Saying so spares the prover a long search.
      prove @cut_short.is_empty() and @unconfirmed.is_empty()
      prove every c in outputs.board.rails[rail].couplings {
        not @holds_partners(outputs.board, c.other(rail))
      }

      spec levels = outputs.levels
      spec phases = @phases
      @start_step(edit outputs, goal, rail, pace)
      prove @may_skip_turns(outputs)
      proof rises_can_turn_back(
        outputs.board,
        start,
        goal,
        levels,
        phases,
        rail,
        outputs.levels[rail],
      )
      until = @began
    } else {
      until = @next_deadline() else break
    }
  }

  prove not routes.can_move(outputs.board, outputs.levels, goal)
  prove outputs.levels == goal by {
    unfold routes.never_sticks(outputs.board, old outputs.levels, goal)
  }
}

// The same for a run that has failed, and only lowers rails. Later failures are recorded, but don't
// stop it. The rails that were cut short go first, and then any second offs.
fn Run.fall_to(edit self, edit outputs: Outputs, goal: [Millivolts], pace: Pace) {
  require goal.size == outputs.levels.size
  proved require @fits(outputs), routes.never_sticks(outputs.board, outputs.levels, goal)
  proved require @has_failed, every rail, level in outputs.levels { goal[rail] <= level }
  proved require if pace is :quick { @cut_short.is_empty() } else { @may_skip_turns(outputs) }
  proved require every rail in @cut_short { has_step(outputs.board, outputs.levels, goal, rail) }

  claim identical(outputs.board, old outputs.board) and @fits(outputs)
  claim @has_failed and outputs.levels == goal and if outputs.is_off() { @is_idle() }
  claim @cut_short.is_empty() and (pace is :quick or @may_skip_turns(outputs))
  claim @follows_offs(outputs, old outputs.levels, old @phases, old @unconfirmed)
  claim every rail, level in outputs.levels { is_set_to(old outputs.levels, rail, level) }
  claim before Regulators.set(rail, level) {
    rail < goal.size and ((pace is :gentle and level == 0) or level < (old outputs.levels)[rail])
  }

  claim before Regulators.set(rail, level) {
    (pace is :gentle and level == 0) or is_lowering(old outputs.levels, rail, level)
  }

  claim before Regulators.set(_, _) { has_fresh_news() }
  claim before Outputs.step(_, _, _, used) { used == pace }

  claim before Outputs.second_off(_, _) { pace is :gentle }

  // Lost rails and overdue steps are treated as they are in `move_to`.
  claim before Run.time_out_steps(run, held, _) {
    every rail, level in held.levels {
      level == 0 or run.phases[rail] is :steady or has_kept_power(old outputs.levels, rail)
    }
  }

  claim before Run.note_command(run, _, _) {
    last Regulators.wait returned wakeup and not run.is_overdue(wakeup.at)
  }

  var until = @began
  loop {
    invariant @fits(outputs) and @has_failed
    invariant is_between(outputs.levels, old outputs.levels, goal)
    invariant if pace is :quick { @cut_short.is_empty() } else { @may_skip_turns(outputs) }
    invariant every rail in @cut_short { has_step(outputs.board, outputs.levels, goal, rail) }
    invariant every rail, level in outputs.levels { is_set_to(old outputs.levels, rail, level) }
    invariant @follows_offs(outputs, old outputs.levels, old @phases, old @unconfirmed)
    invariant every rail, level in outputs.levels {
      level == 0 or @has_lost_power[rail] or has_kept_power(old outputs.levels, rail)
    }

    wakeup = Regulators.wait(until)
    @take_interrupts(outputs, goal, wakeup)
    prove pace is :quick or @may_skip_turns(outputs)
    @time_out_steps(outputs, wakeup.at)
    prove pace is :quick or @may_skip_turns(outputs)
    @end_settling(outputs, wakeup.at)
    prove pace is :quick or @may_skip_turns(outputs)
    prove every rail, level in outputs.levels { is_set_to(old outputs.levels, rail, level) }
    prove @follows_offs(outputs, old outputs.levels, old @phases, old @unconfirmed)

    until = @began
    if not @cut_short.is_empty() {
      @turn_back(edit outputs, goal)
      prove every i, level in outputs.levels { is_set_to(old outputs.levels, i, level) }
      prove @follows_offs(outputs, old outputs.levels, old @phases, old @unconfirmed)
    } else if @next_second_off(outputs, pace) is some(place) {
      @send_second_off(outputs, place)
      prove every i, level in outputs.levels { is_set_to(old outputs.levels, i, level) }
      prove @follows_offs(outputs, old outputs.levels, old @phases, old @unconfirmed)
    } else if @next_rail(outputs, goal) is some(rail) {
      @start_step(edit outputs, goal, rail, pace)
      prove every i, level in outputs.levels { is_set_to(old outputs.levels, i, level) }
      prove @follows_offs(outputs, old outputs.levels, old @phases, old @unconfirmed)
      prove pace is :quick or @may_skip_turns(outputs)
    } else if @may_back_out_further(outputs, goal) {
      return
    } else {
      until = @next_deadline() else break
    }
  }

  prove not routes.can_move(outputs.board, outputs.levels, goal)
  prove outputs.levels == goal by {
    unfold routes.never_sticks(outputs.board, old outputs.levels, goal)
  }
}

// Ignores an interrupt that's a repeat, a late answer, or from a regulator that isn't on our list.
fn Run.take_interrupts(edit self, outputs: Outputs, goal: [Millivolts], wakeup: Wakeup) {
  proved require @fits(outputs), goal.size == @phases.size

  claim @fits(outputs) and if old @has_failed { @has_failed }
  claim every rail, phase in @phases {
    phase == (old @phases)[rail]
      or (@has_failed and outputs.levels[rail] > 0 and phase is :steady)
      or (wakeup.interrupts.has(:power_good(rail, outputs.levels[rail]))
        and if 0 < outputs.levels[rail] == goal[rail] {
          phase is :settling(end) and end == wakeup.at + outputs.board.rails[rail].settle
        } else {
          phase is :steady
        })
  }

  claim if is_failure_recorded() { @has_failed }
  claim if (old self).may_skip_turns(outputs) { @may_skip_turns(outputs) }
  claim every rail, level in outputs.levels {
    if level > 0 and wakeup.interrupts.has(:power_lost(rail)) { @has_lost_power[rail] }
  }

  for interrupt in wakeup.interrupts {
    match interrupt {
      :power_good(rail, level) => if @phases.get(rail) is some(:stepping(_))
          and level == outputs.levels[rail] {
        @record(outputs, wakeup.at, rail, :power_good(level))
        has_arrived = level == goal[rail] and level > 0
        settle = outputs.board.rails[rail].settle
        @phases[rail] = if has_arrived { :settling(wakeup.at + settle) } else { :steady }
      }
      // A rail that has been turned off is meant to lose power.
      :power_lost(rail) => if outputs.levels.get(rail) is some(level) and level > 0 {
        @record(outputs, wakeup.at, rail, :power_lost)
        @has_lost_power[rail] = true
        @phases[rail] = :steady
      }
    }
  }
}

fn Run.time_out_steps(edit self, outputs: Outputs, now: Duration) {
  proved require @fits(outputs)

  claim @fits(outputs) and not @is_overdue(now) and @has_lost_power == old @has_lost_power
  claim @has_failed == (old @has_failed or (old self).is_overdue(now))
  claim @has_failed or (@phases == old @phases and not is_failure_recorded())
  claim every rail, phase in @phases {
    phase == (old @phases)[rail]
      or (phase is :steady and (outputs.levels[rail] > 0 or @unconfirmed.has(rail)))
  }

  claim every rail in @unconfirmed {
    (old @unconfirmed).has(rail)
      or (outputs.levels[rail] == 0 and (old @phases)[rail] is :stepping(_))
  }

  claim if (old self).may_skip_turns(outputs) { @may_skip_turns(outputs) }

  var overdue = List<(Duration, Size)>()
  for rail, phase in @phases {
    invariant overdue.is_empty() or @is_overdue(now)
    invariant every entry in overdue { entry.1 < rail and @phases[entry.1] is :stepping(_) }
    invariant every i in 0..rail {
      if @phases[i] is :stepping(due) and due <= now { overdue.has((due, i)) }
    }

    if phase is :stepping(deadline) and deadline <= now { overdue.push((deadline, rail)) }
  }

  overdue.sort()  // After a late wakeup, the rail that failed first still has to come first.
  for (_, rail) in overdue {
    invariant every i in @unconfirmed {
      (old @unconfirmed).has(i) or (outputs.levels[i] == 0 and (old @phases)[i] is :stepping(_))
    }

    @record(outputs, now, rail, :timed_out(outputs.levels[rail]))
    if outputs.levels[rail] == 0 { @unconfirmed.push(rail) }
    @phases[rail] = :steady
  }
}

// After a failure the rails are on their way to off, so nothing waits for them to settle.
fn Run.end_settling(edit self, outputs: Outputs, now: Duration) {
  proved require @fits(outputs)

  claim @fits(outputs) and @has_failed == old @has_failed and not is_failure_recorded()
  claim if @is_overdue(now) { (old self).is_overdue(now) }
  claim every rail, phase in @phases { phase is :steady or phase == (old @phases)[rail] }
  claim if (old self).may_skip_turns(outputs) { @may_skip_turns(outputs) }
  claim every rail, phase in old @phases {
    if phase is :stepping(_) { @phases[rail] == phase }
  }

  claim every rail, phase in @phases {
    @has_failed
      or phase == (old @phases)[rail]
      or (phase is :steady and (old @phases)[rail] is :settling(end) and end <= now)
  }

  for rail in 0..@phases.size {
    if @phases[rail] is :settling(until) and (until <= now or @has_failed) {
      if not @has_failed { @record(outputs, now, rail, :settled(outputs.levels[rail])) }
      @phases[rail] = :steady
    }
  }
}

// Returns the rail that has waited longest, of those that may take a step now. That keeps any from
// hogging a slow bus.
fn Run.next_rail(self, outputs: Outputs, goal: [Millivolts]) -> Size? {
  proved require @fits(outputs), goal.size == @phases.size

  claim if result is some(rail) { @may_go(outputs, goal, rail) }

  // The rails never all wait for each other.
  claim if result is none and @is_idle() {
    not routes.can_move(outputs.board, outputs.levels, goal)
  }

  var chosen: Size? = none
  for rail, turn in @last_turns {
    invariant if chosen is none and @is_idle() {
      every i in 0..rail { is_excused(outputs, @last_turns, goal, i) }
    }

    if chosen is some(other) and @last_turns[other] <= turn { continue }
    if not @is_ready(outputs, goal, rail) or @must_yield(outputs, goal, rail) { continue }
    if steps.next_level(outputs.board, outputs.levels, goal, rail) is not none { chosen = rail }
  }

  prove every i in 0..@phases.size {
    if chosen is none and @is_idle() { not has_step(outputs.board, outputs.levels, goal, i) }
  } by {
    someone_goes_first(outputs, @last_turns, goal, i)
  }

  chosen
}

fn Run.start_step(edit self, edit outputs: Outputs, goal: [Millivolts], rail: Size, pace: Pace) {
  proved require @fits(outputs), goal.size == @phases.size, @may_go(outputs, goal, rail)

  claim Regulators.set.calls.size == 1
  claim Regulators.set(rail) called
  claim (@phases[rail] is :stepping(_)) == (outputs.levels[rail] == 0 or not @has_lost_power[rail])
  claim @fits(outputs)
  claim outputs.levels == (old outputs.levels).with_item_at(rail, outputs.levels[rail])
  claim routes.may_step(outputs.board, old outputs.levels, goal, rail, outputs.levels[rail])
  claim @phases == (old @phases).with_item_at(rail, @phases[rail])
  claim every i, level in outputs.levels { is_set_to(old outputs.levels, i, level) }
  claim @follows_offs(outputs, old outputs.levels, old @phases, old @unconfirmed)
  claim if (old self).may_skip_turns(old outputs)
      and not @cut_short.has(rail)
      and (goal[rail] == 0 or not @unconfirmed.has(rail))
      and every c in outputs.board.rails[rail].couplings {
        not (old self).holds_partners(outputs.board, c.other(rail))
      } {
    @may_skip_turns(outputs)
  }

  // No rail is commanded while a partner is in the middle of a step.
  claim before Regulators.set(commanded, _) {
    every c in (old outputs.board).rails[commanded].couplings {
      (old @phases)[c.other(commanded)] is not :stepping(_)
    }
  }

  if outputs.step(goal, rail, pace) is none { return }  // The first claim rules this out.
  @note_command(outputs, rail)
  @last_turns[rail] = @timeline.events.size
}

// Takes a usual step down with the first of the rails that were cut short.
fn Run.turn_back(edit self, edit outputs: Outputs, goal: [Millivolts]) {
  proved require @fits(outputs), goal.size == @phases.size, @may_skip_turns(outputs)
  proved require not @cut_short.is_empty()
  proved require every rail in @cut_short { has_step(outputs.board, outputs.levels, goal, rail) }

  spec first = (old @cut_short)[0]

  claim @fits(outputs) and @may_skip_turns(outputs) and @has_failed == old @has_failed
  claim every rail in @cut_short { has_step(outputs.board, outputs.levels, goal, rail) }
  claim identical(outputs.board, old outputs.board)
  claim Regulators.set.calls.size == 1 and Regulators.set(first, outputs.levels[first]) called
  claim outputs.levels == (old outputs.levels).with_item_at(first, outputs.levels[first])
  claim routes.may_step(outputs.board, old outputs.levels, goal, first, outputs.levels[first])
  claim @phases == (old @phases).with_item_at(first, @phases[first])
  claim outputs.levels[first] > 0 or @phases[first] is :stepping(_)
  claim every rail, level in outputs.levels { is_set_to(old outputs.levels, rail, level) }
  claim @follows_offs(outputs, old outputs.levels, old @phases, old @unconfirmed)

  rail = @cut_short.remove(0)
  prove not @cut_short.has(rail)
  prove every c in outputs.board.rails[rail].couplings {
    not @holds_partners(outputs.board, c.other(rail))
  }

  prove @may_skip_turns(outputs)
  @start_step(edit outputs, goal, rail, :gentle)
  prove every other in @cut_short { has_step(outputs.board, outputs.levels, goal, other) } by {
    routes.step_remains(outputs.board, old outputs.levels, goal, other, rail, outputs.levels[rail])
  }
}

// Returns the first place among the unconfirmed rails whose rail is owed a second off.
fn Run.next_second_off(self, outputs: Outputs, pace: Pace) -> Size? {
  proved require @fits(outputs)

  claim if result is some(place) {
    pace is :gentle
      and place < @unconfirmed.size
      and @is_owed_second_off(outputs.board, @unconfirmed[place])
  } else {
    pace is :quick or every rail in @unconfirmed { not @is_owed_second_off(outputs.board, rail) }
  }

  if pace is :quick { return none }
  @unconfirmed.find_where(rail => {
    not @has_had_second_off[rail]
      and outputs.board.rails[rail].orders.any(order => order.then == rail)
  })
}

fn Run.send_second_off(edit self, outputs: Outputs, place: Size) {
  proved require @fits(outputs), @may_skip_turns(outputs), @cut_short.is_empty()
  proved require place < @unconfirmed.size, @is_owed_second_off(outputs.board, @unconfirmed[place])

  spec owed = (old @unconfirmed)[place]

  claim @fits(outputs) and @may_skip_turns(outputs) and @has_failed == old @has_failed
  claim Regulators.set.calls.size == 1 and Regulators.set(owed, 0) called
  claim before Regulators.set(rail, level) {
    rail == owed and rail < outputs.levels.size and level == 0 and outputs.levels[rail] == 0
  }

  claim @phases == (old @phases).with_item_at(owed, @phases[owed]) and @phases[owed] is :stepping(_)
  claim every rail in old @unconfirmed { @unconfirmed.has(rail) or rail == owed }
  claim every rail, level in outputs.levels { is_set_to(outputs.levels, rail, level) }
  claim @follows_offs(outputs, outputs.levels, old @phases, old @unconfirmed)

  // As with any step, no partner is in the middle of one.
  claim before Regulators.set(commanded, _) {
    every c in outputs.board.rails[commanded].couplings {
      (old @phases)[c.other(commanded)] is not :stepping(_)
    }
  }

  rail = @unconfirmed.remove(place)
  @has_had_second_off[rail] = true
  outputs.second_off(rail)
  @note_command(outputs, rail)
}

// Whether backing out has got to a goal that's short of off, and only second offs are under way.
// Those hold up their partners and the rails before them, but not the whole board.
fn Run.may_back_out_further(self, outputs: Outputs, goal: [Millivolts]) -> Bool {
  proved require @fits(outputs)

  claim if result { outputs.levels == goal and not outputs.is_off() }

  for rail, phase in @phases {
    if phase is not :steady and not @has_had_second_off[rail] { return false }
  }

  outputs.levels == goal and not outputs.is_off()
}

// Records the command that a rail has just been given, and starts its timeout.
fn Run.note_command(edit self, outputs: Outputs, rail: Size) {
  proved require @fits(outputs), rail < @phases.size

  claim @fits(outputs) and @has_failed == old @has_failed and not is_failure_recorded()
  claim @phases == (old @phases).with_item_at(rail, @phases[rail])
  claim if outputs.levels[rail] > 0 and @has_lost_power[rail] {
    @phases[rail] is :steady
  } else {
    @phases[rail] is :stepping(_)
  }

  level = outputs.levels[rail]
  now = Regulators.now()  // The time that the bus took doesn't count against the regulator.
  @record(outputs, now, rail, :commanded(level))
  is_awaited = level == 0 or not @has_lost_power[rail]
  @phases[rail] = if is_awaited {
    :stepping(now + outputs.board.rails[rail].timeout)
  } else {
    :steady
  }
}

// Whether a rail has further to go, and neither it nor a rail that an order makes it wait for is
// busy.
fn Run.is_ready(self, outputs: Outputs, goal: [Millivolts], rail: Size) -> Bool {
  proved require @fits(outputs), goal.size == @phases.size, rail < @phases.size

  @phases[rail] is :steady
    and outputs.levels[rail] != goal[rail]
    and outputs.board.rails[rail].orders.all(order => {
      other = steps.awaited(order, outputs.levels, goal, rail) else return true
      @phases[other] is :steady
    })
}

// Whether a rail has a partner that's moving, or that has waited longer for a step that it can
// take.
fn Run.must_yield(self, outputs: Outputs, goal: [Millivolts], rail: Size) -> Bool {
  proved require @fits(outputs), goal.size == @phases.size, rail < @phases.size

  claim if result and @is_idle() { is_excused(outputs, @last_turns, goal, rail) }
  claim every c in outputs.board.rails[rail].couplings {
    result or @phases[c.other(rail)] is not :stepping(_)
  }

  outputs.board.rails[rail].couplings.any(coupling => {
    partner = coupling.other(rail)
    if @phases[partner] is :stepping(_) { return true }

    @last_turns[partner] < @last_turns[rail]
      and @is_ready(outputs, goal, partner)
      and steps.next_level(outputs.board, outputs.levels, goal, partner) is not none
  })
}

fn Run.next_deadline(self) -> Duration? {
  claim (result is none) == @is_idle()

  var soonest: Duration? = none
  for phase in @phases {
    if phase is :stepping(until) | :settling(until) { soonest = min(soonest else until, until) }
  }

  soonest
}

fn Run.record(edit self, outputs: Outputs, now: Duration, rail: Size, what: Happening) {
  proved require rail < outputs.levels.size

  @timeline.events.push(Event { at: now - @began, rail: outputs.board.rails[rail].name, what })
  if what.is_failure() { @has_failed = true }
}
