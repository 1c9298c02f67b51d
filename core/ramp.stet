// Moves the rails to a goal, with as many of them moving at once as is safe.
//
// This file is the outline of a call. It repeats the offs that earlier calls left unconfirmed,
// moves the rails towards the goal, and backs out if one fails. The parts in ramp/ do that work.

part ramp/wakeups, ramp/turns, ramp/repeated_offs, ramp/backing_out, ramp/out_of_turn, ramp/proofs

import ../regulators { Regulators, Wakeup }
import ./board { Board }
import ./ladder { Millivolts }
import ./outputs { Outputs }
import ./routes { has_step, is_between, is_reachable }
import ./steps { Pace }
import ./timeline { Event, Happening, Timeline }
import ./traffic {
  has_answered_off, has_fresh_news, has_kept_course, has_kept_power, has_reported_off, has_settled,
  is_lowering, is_never_lost, is_set_to, may_start,
}

type Phase =
  | steady
  // The rail has had a command, and its power-good is awaited.
  | stepping(Step)
  // The rail is good at its goal, and will have settled at this time.
  | settling(Duration)

// Times are on the regulators' clock. A second off or a repeated one is a resent off.
data Step { deadline: Duration, is_resent_off: Bool }

fn Phase.is_awaiting_resent_off(self) -> Bool { self is :stepping(step) and step.is_resent_off }

// What one call of a sequencer keeps track of.
type Run {
  began: Duration,
  pace: Pace,
  phases: List<Phase>,
  // For each rail, how long the timeline was just after its latest step. A resent off isn't one.
  last_turns: List<Size>,
  has_lost_power: List<Bool>,
  owed: Owed = Owed {},
  // The rails whose last off in this call has timed out, for the next call to repeat.
  unconfirmed: List<Size> = [],
  timeline: Timeline = Timeline {},
  has_failed: Bool = false,
  // Whether the latest wakeup has led to no command, so that there's nothing to do but wait.
  may_sleep: Bool = false,
}
  claim @has_failed == @timeline.events.any(event => event.what.is_failure())
  claim @has_failed or @unconfirmed.is_empty()
  claim @owed.is_empty() or (@has_failed and @pace is :gentle)
  claim every rail in @unconfirmed { rail < @phases.size }
  claim every method { @pace == old @pace }
  // A rail that has lost power is never trusted again in the same call.
  claim every method { (old self).has_no_loss_beyond(self) }
  // Nor is one that's unconfirmed.
  claim every method {
    every rail in old @unconfirmed { @unconfirmed.has(rail) }
  }

// Returns once every rail has settled at its goal, which has to be reachable, or else once a rail
// has failed and they have all been turned off. Nothing moves until every unconfirmed rail has
// answered a repeated off. Only a ramp to off may be quick.
pub fn ramp(
  edit outputs: Outputs,
  edit unconfirmed: List<Size>,
  goal: [Millivolts],
  pace: Pace,
) -> Timeline {
  require goal.size == outputs.levels.size
  proved require pace is :gentle or every level in goal { level == 0 }
  proved require outputs.may_be_unconfirmed(unconfirmed)
  proved require is_reachable(outputs.board, outputs.levels), is_reachable(outputs.board, goal)

  claim identical(outputs.board, old outputs.board)
  claim is_reachable(outputs.board, outputs.levels)
  claim if result.first_failure() is none { outputs.levels == goal } else { outputs.is_off() }
  claim every rail, level in outputs.levels { is_set_to(old outputs.levels, rail, level) }
  claim outputs.may_be_unconfirmed(unconfirmed)
  claim if result.first_failure() is none { unconfirmed.is_empty() }

  // No level changes until every unconfirmed rail has been commanded off again, and has answered.
  claim before Run.reach(_, _, _) {
    every rail in old unconfirmed { Regulators.set(rail) called and has_answered_off(rail) }
  }

  // They all get their repeated off, even after a failure, and no other rail gets one.
  claim every rail in old unconfirmed { Regulators.set(rail) called }
  claim before Run.repeat_offs(_, _, rails) { rails == old unconfirmed }

  // No rail is taken to be off unless it has said so.
  claim every rail, level in outputs.levels {
    level > 0 or unconfirmed.has(rail) or has_answered_off(rail)
  }

  // Unless a rail fails or an off is repeated, only the rails that have to move are commanded.
  claim if result.first_failure() is none and (old unconfirmed).is_empty() {
    has_kept_course(old outputs.levels, goal)
  }

  // Any other off that's resent is a second off, and a quick ramp sends none.
  claim never uses Outputs.resend_off except [Run.repeat_offs, Run.send_second_off]
  claim before Run.send_second_off(_, _) { pace is :gentle }

  // A failure never changes the pace.
  claim before Outputs.step(_, _, _, used) { used == pace }

  // A quick ramp never raises a rail.
  claim before Regulators.set(rail, level) {
    pace is :gentle or level == 0 or is_lowering(old outputs.levels, rail, level)
  }

  // No command is sent blind, however many are due.
  claim before Regulators.set(_, _) { has_fresh_news() }

  // Only `reach` changes a level, so what it claims holds from the first step to the last.
  claim never uses Outputs.step except [Run.reach]
  claim Run.reach.calls.size <= 1
  claim if result.first_failure() is none { Run.reach called }

  var run = Run.begin(goal.size, pace)
  if not unconfirmed.is_empty() { run.repeat_offs(outputs, unconfirmed) }
  if not run.has_failed { run.reach(edit outputs, goal) }
  unconfirmed = run.unconfirmed
  take run.timeline
}

// Holds the rails where they are for some time, unless one fails and they all have to be turned
// off.
pub fn watch(edit outputs: Outputs, edit unconfirmed: List<Size>, duration: Duration) -> Timeline {
  proved require outputs.may_be_unconfirmed(unconfirmed)
  proved require is_reachable(outputs.board, outputs.levels)

  claim identical(outputs.board, old outputs.board)
  claim is_reachable(outputs.board, outputs.levels)
  claim if result.first_failure() is none {
    identical(outputs, old outputs) and unconfirmed == old unconfirmed
  } else {
    outputs.is_off()
  }

  claim outputs.may_be_unconfirmed(unconfirmed)
  claim every rail, level in outputs.levels { is_set_to(old outputs.levels, rail, level) }
  claim before Regulators.set(_, _) { has_fresh_news() }
  claim before Outputs.step(_, _, _, pace) { pace is :gentle }
  claim never uses Outputs.resend_off except [Run.send_second_off]

  // No rail is taken to be off unless it has said so.
  claim every rail in old unconfirmed { unconfirmed.has(rail) }
  claim every rail, level in outputs.levels {
    level > 0 or unconfirmed.has(rail) or has_answered_off(rail)
  }

  // It never raises a rail, and never misses one that reports lost power.
  claim before Regulators.set(rail, level) {
    level == 0 or is_lowering(old outputs.levels, rail, level)
  }

  claim if result.first_failure() is none {
    every rail, level in old outputs.levels { level == 0 or is_never_lost(rail) }
  }

  start = outputs.levels
  var run = Run.begin(start.size, :gentle)
  until = run.began + duration
  loop {
    wakeup = Regulators.wait(until)
    run.take_interrupts(outputs, start, wakeup)
    if run.has_failed or wakeup.at >= until { break }
  }

  if run.has_failed { run.back_out(edit outputs, start, proof_only(start)) }

  unconfirmed.extend(run.unconfirmed)
  take run.timeline
}

// Takes every rail to its goal, or else backs out to off at the first failure.
fn Run.reach(edit self, edit outputs: Outputs, goal: [Millivolts]) {
  require goal.size == outputs.levels.size
  proved require @fits(outputs), @is_idle(), not @has_failed
  proved require @pace is :gentle or every level in goal { level == 0 }
  proved require is_reachable(outputs.board, outputs.levels), is_reachable(outputs.board, goal)

  claim identical(outputs.board, old outputs.board)
  claim is_reachable(outputs.board, outputs.levels)
  claim if @has_failed { outputs.is_off() } else { outputs.levels == goal }
  claim every rail, level in outputs.levels { is_set_to(old outputs.levels, rail, level) }

  claim every rail, level in outputs.levels {
    level > 0 or @unconfirmed.has(rail) or has_answered_off(rail)
  }

  // No rail starts until those before it have reached their goals and settled there.
  claim before Regulators.set(rail, level) {
    level == 0 or may_start(old outputs.board, old outputs.levels, goal, rail)
  }

  // Nor does the call return until every rail has settled, unless one fails.
  claim if not @has_failed {
    every rail, level in goal { level == 0 or has_settled(outputs.board, rail, level) }
  }

  // From the wakeup that brings a failure, every command lowers its rail or is an off.
  claim before Regulators.set(rail, level) {
    is_all_well(old outputs.levels, goal)
      or level == 0
      or is_lowering(old outputs.levels, rail, level)
  }

  claim before Outputs.step(_, _, _, used) { used == old @pace }
  claim before Regulators.set(rail, level) {
    old @pace is :gentle or is_lowering(old outputs.levels, rail, level)
  }

  claim before Regulators.set(rail, _) { rail < goal.size }
  claim before Regulators.set(_, _) { has_fresh_news() }
  claim if not @has_failed { has_kept_course(old outputs.levels, goal) }

  // No failure is kept from the caller.
  claim if not @has_failed { is_all_well(old outputs.levels, goal) }

  start = outputs.levels
  proof routes.ramp_never_sticks(outputs.board, start, goal)
  @move_to(edit outputs, goal)
  prove every rail, level in outputs.levels { is_set_to(start, rail, level) }
  if @has_failed { @back_out(edit outputs, start, proof_only(goal)) }
}

// Whether no failure has been recorded, and no rail that's meant to stay on has reported lost power
// since it was turned on.
spec fn is_all_well(start: [Millivolts], goal: [Millivolts]) -> Bool {
  not is_failure_recorded()
    and every rail, level in goal { level == 0 or has_kept_power(start, rail) }
}

spec fn is_failure_recorded() -> Bool {
  any Run.record(what: what) returned _ { what is :timed_out(_) | :power_lost }
}

fn Run.begin(rail_count: Size, pace: Pace) -> Run {
  Run {
    began: Regulators.now(),
    pace,
    phases: List.filled(rail_count, Phase.steady),
    last_turns: List.filled(rail_count, 0),
    has_lost_power: List.filled(rail_count, false),
  }
}

// Records the command that a rail has just been given, and starts its timeout.
fn Run.note_command(edit self, outputs: Outputs, rail: Size, is_resent_off: Bool) {
  proved require @fits(outputs), rail < @phases.size

  claim @fits(outputs) and @has_failed == old @has_failed and not is_failure_recorded()
  claim @phases == (old @phases).with_item_at(rail, @phases[rail]) and not @may_sleep
  claim if outputs.levels[rail] > 0 and @has_lost_power[rail] {
    @phases[rail] is :steady
  } else {
    @phases[rail] is :stepping(step) and step.is_resent_off == is_resent_off
  }

  level = outputs.levels[rail]
  now = Regulators.now()  // The time that the bus took doesn't count against the regulator.
  @record(outputs, now, rail, :commanded(level))
  @may_sleep = false
  is_awaited = level == 0 or not @has_lost_power[rail]
  @phases[rail] = if is_awaited {
    :stepping(Step { deadline: now + outputs.board.rails[rail].timeout, is_resent_off })
  } else {
    :steady
  }
}

fn Run.record(edit self, outputs: Outputs, now: Duration, rail: Size, what: Happening) {
  proved require rail < outputs.levels.size

  @timeline.events.push(Event { at: now - @began, rail: outputs.board.rails[rail].name, what })
  if what.is_failure() { @has_failed = true }
}
