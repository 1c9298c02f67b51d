// Ramps a board's supply rails in a safe order.

pub module

// A panic in the middle of a ramp would leave the board half powered.
must only panic explicitly

import ./core/board { Board }
import ./core/ladder
import ./core/outputs { Outputs }
import ./core/parts
import ./core/ramp
import ./core/ranges { Demand }
import ./core/refusal
import ./core/routes
import ./core/steps { Pace }
import ./core/switching { Switches }
import ./core/targets
import ./core/timeline
import ./core/traffic
import ./regulators { Regulators }

// Every command goes through the two functions that are proved to keep the gaps and the orders.
claim never uses Regulators.set except [Outputs.step, Outputs.resend_off]

// Their only callers are those that are proved to wait for settling, and to stop at a failure.
claim never uses Outputs.step except [ramp.ramp, ramp.watch]
claim never uses Outputs.resend_off except [ramp.ramp, ramp.watch]

pub type Millivolts = ladder.Millivolts
pub type Rail = parts.Rail
pub type Chip = parts.Chip
pub type Supply = parts.Supply
pub type Gap = parts.Gap
pub type Pin = parts.Pin
pub type BadBoard = parts.BadBoard
pub type Request = ranges.Request
pub type Switch = switching.Switch
pub type Refusal = refusal.Refusal
pub type Timeline = timeline.Timeline
pub type Event = timeline.Event
pub type Happening = timeline.Happening

// Returns the settings of a regulator that goes from `lowest` up to `highest` in equal steps.
pub fn evenly_spaced(
  lowest: Millivolts,
  highest: Millivolts,
  spacing: Millivolts,
) -> List<Millivolts> {
  require spacing > 0

  ladder.evenly_spaced(lowest, highest, spacing)
}

pub unique type Sequencer {
  outputs: Outputs,
  demands: List<Demand>,
  switches: Switches,
  // The levels can't say this, since a running board may have every chip switched off.
  is_running: Bool = false,
  // The rails whose latest command to off timed out, so that they may still be on.
  unconfirmed: List<Size> = [],
}
  claim @outputs.may_be_unconfirmed(@unconfirmed)
  claim if @is_running { @unconfirmed.is_empty() }
  claim every d in @demands { d.rail < @outputs.board.rails.size }
  // Between calls, a running board is at the lowest levels that are allowed, and any other is off.
  claim if @is_running {
    targets.is_lowest_for_switches(@outputs.board, @demands, @switches, @outputs.levels)
  } else {
    @outputs.is_off()
  }
  // With every chip switched on, those are the lowest settings that the chips accept.
  claim if @is_running and every d in @demands { @switches.get(d.chip) == true } {
    targets.is_lowest_for_every_chip(@outputs.board, @demands, @outputs.levels)
  }
  // Every chip of a running board could be switched on.
  claim if @is_running { can_meet(@outputs.board, @demands) }
  // Wherever a call leaves the board, there's a safe route between that and off.
  claim routes.is_reachable(@outputs.board, @outputs.levels)
  // No call changes the board, so the gaps and orders that it keeps are the ones that were given.
  claim every pub method { identical(@outputs.board, old @outputs.board) }
  // A call is at most one ramp or one watch, so what those claim holds for the whole call.
  claim every pub method { ramp.ramp.calls.size + ramp.watch.calls.size <= 1 }
  // Only a quick power-down may ignore a rail's largest step, even while backing out.
  claim every pub method except [power_down_quickly] {
    before Outputs.step(_, _, _, pace) { pace is :gentle }
  }
  // No call takes a rail to be off unless it has said so, or confirms one without a new command.
  claim every pub method {
    every rail, level in @outputs.levels {
      level > 0 or @unconfirmed.has(rail) or traffic.has_answered_off(rail)
    }
  }
  claim every pub method {
    every rail in old @unconfirmed { @unconfirmed.has(rail) or Regulators.set(rail) called }
  }

// Sends no command. Every rail has to be off, and nothing else may command them from now on. Every
// chip starts switched on.
pub fn Sequencer.new(rails: [Rail], chips: [Chip]) -> Sequencer fails BadBoard {
  claim if succeeds {
    identical(result.outputs.board, Board.new(rails, chips))
      and result.demands == ranges.demands_of(result.outputs.board, chips)
      and result.outputs.is_off()
      and not result.is_running
  }

  claim if succeeds {
    every name: Text {
      if chips.any(chip => chip.name == name) {
        result.switches.get(name) == true
      } else {
        not result.switches.has(name)
      }
    }
  }

  wired = Board.new(rails, chips)
  demands = ranges.demands_of(wired, chips)
  switches = Map.of(chips, chip => (chip.name, true))
  Sequencer { outputs: Outputs.new(wired), demands, switches }
}

// Returns the level that a rail was last given, or none if there's no such rail.
pub fn Sequencer.level(self, rail: Str) -> Millivolts? {
  spec rails = @outputs.board.rails

  claim if result is some(level) {
    any i, wired in rails { wired.name == rail and level == @outputs.levels[i] }
  } else {
    every wired in rails { wired.name != rail }
  }

  @outputs.levels[try @outputs.board.rails.find_where(wired => wired.name == rail)]
}

// Returns whether a chip is switched on, or none if there's no such chip.
pub fn Sequencer.is_switched_on(self, chip: Str) -> Bool? { @switches.get(chip) }

// Returns the rails that are on although none of their users is switched on, in the board's order.
pub fn Sequencer.held_rails(self) -> List<Text> {
  var is_held = @outputs.levels.map(level => level > 0)
  for d in @demands {
    if @switches.get(d.chip) == true { is_held[d.rail] = false }
  }

  var names = List<Text>()
  for rail, wired in @outputs.board.rails {
    if is_held[rail] { names.push(wired.name) }
  }

  names
}

// Raises each rail that the switches call for to the lowest setting that all its users accept. If a
// rail fails, every rail is turned off, and the timeline's `first_failure` says which it was. A
// rail whose off has timed out is first commanded off again, and nothing is raised until it
// answers.
pub fn Sequencer.power_up(edit self) -> Timeline fails Refusal uses Regulators {
  claim if fails { identical(self, old self) and Regulators.set never called }
  claim (fails :no_common_setting(_) or fails :no_setting_within_gap(_))
    == targets.accepts_nothing(@outputs.board, @demands)
  claim succeeds == can_meet(@outputs.board, @demands)
  claim @demands == old @demands and identical(@switches, old @switches)
  claim if succeeds {
    if result.first_failure() is none {
      @is_running
        and targets.is_lowest_for_switches(@outputs.board, @demands, @switches, @outputs.levels)
    } else {
      not @is_running and @outputs.is_off()
    }
  }

  claim before ramp.ramp(_, _, aim, _) {
    targets.is_lowest_for_switches(old @outputs.board, old @demands, old @switches, aim)
  }

  claim before ramp.ramp(_, repeats, _, _) { repeats == old @unconfirmed }
  claim if succeeds { ramp.ramp called }

  check_demands(@outputs.board, @demands)
  goal = plan(@outputs.board, @demands, @switches)
  story = ramp.ramp(edit @outputs, edit @unconfirmed, goal, :gentle)
  @is_running = story.first_failure() is none
  story
}

// Changes some chips' ranges, all together, and moves the rails up or down to suit. If the board
// isn't running it stays off, and the ranges apply when it's next powered up. If a rail fails,
// every rail is turned off, and the old ranges stand.
pub fn Sequencer.request(edit self, requests: [Request]) -> Timeline fails Refusal uses Regulators {
  claim if fails { identical(self, old self) and Regulators.set never called }
  claim if succeeds {
    if result.first_failure() is none {
      @demands == ranges.with_requests(@outputs.board, old @demands, requests)
        and @is_running == old @is_running
    } else {
      @demands == old @demands and not @is_running and @outputs.is_off()
    }
  }

  claim identical(@switches, old @switches)
  claim if ranges.with_requests(old @outputs.board, old @demands, requests) returns wanted {
    (fails :no_common_setting(_) or fails :no_setting_within_gap(_))
      == targets.accepts_nothing(@outputs.board, wanted)
  }

  claim if ranges.with_requests(old @outputs.board, old @demands, requests) returns wanted {
    succeeds == can_meet(@outputs.board, wanted)
  }

  claim if not old @is_running {
    @unconfirmed == old @unconfirmed and Regulators.set never called
  }

  claim before ramp.ramp(_, _, aim, _) { last plan returned planned and aim == planned }
  claim if succeeds and result.first_failure() is none {
    traffic.has_kept_course(old @outputs.levels, @outputs.levels)
  }

  demands = ranges.with_requests(@outputs.board, @demands, requests)
  check_demands(@outputs.board, demands)
  @change_to(demands, @switches)
}

// Switches some chips on or off, all together, and starts or stops rails to suit. If the board
// isn't running it stays off, and the switches apply when it's next powered up. If a rail fails,
// every rail is turned off, and the old switches stand.
pub fn Sequencer.switch(edit self, changes: [Switch]) -> Timeline fails Refusal uses Regulators {
  claim if fails { identical(self, old self) and Regulators.set never called }
  claim if changes.first_where(change => not (old @switches).has(change.chip)) is some(unknown) {
    fails :unknown_chip(name) and name == unknown.chip
  } else {
    succeeds
  }

  claim @demands == old @demands
  claim if succeeds {
    if result.first_failure() is none {
      switching.has_last_changes(old @switches, changes, @switches)
        and @is_running == old @is_running
    } else {
      identical(@switches, old @switches) and not @is_running
    }
  }

  claim if not old @is_running {
    @unconfirmed == old @unconfirmed and Regulators.set never called
  }

  claim before ramp.ramp(_, _, aim, _) { last plan returned planned and aim == planned }
  claim if succeeds and result.first_failure() is none {
    traffic.has_kept_course(old @outputs.levels, @outputs.levels)
  }

  // Unless a rail fails, no command takes a chip that stays on out of its ranges.
  claim if succeeds and result.first_failure() is none {
    every Regulators.set(rail, level) returned _ {
      every d in @demands {
        if d.rail == rail
            and (old @switches).get(d.chip) == true
            and @switches.get(d.chip) == true {
          level > 0 and d.low <= level <= d.high
        }
      }
    }
  }

  switches = switching.with_changes(@switches, changes)
  @change_to(@demands, switches)
}

// Moves a running board's rails to suit these ranges and switches, and keeps them unless one fails.
fn Sequencer.change_to(edit self, take demands: List<Demand>, take switches: Switches) -> Timeline {
  proved require every d in demands { d.rail < @outputs.board.rails.size }
  proved require if @is_running { can_meet(@outputs.board, demands) }

  story = if @is_running {
    goal = plan(@outputs.board, demands, switches)
    ramp.ramp(edit @outputs, edit @unconfirmed, goal, :gentle)
  } else {
    Timeline {}
  }

  if story.first_failure() is none {
    @demands = demands
    @switches = switches
  } else {
    @is_running = false
  }

  story
}

// Watches the interrupts for some time, and turns every rail off if one loses power. Nothing
// watches them between calls. With a duration of 0, it just looks at those that are pending.
pub fn Sequencer.watch(edit self, duration: Duration) -> Timeline uses Regulators {
  claim if result.first_failure() is none {
    identical(self, old self)
  } else {
    not @is_running and @outputs.is_off()
  }

  claim @demands == old @demands and identical(@switches, old @switches)
  claim never uses ramp.ramp

  story = ramp.watch(edit @outputs, edit @unconfirmed, duration)
  if story.first_failure() is not none { @is_running = false }
  story
}

// Turns every rail off, keeping the same gaps, and the orders in reverse. A failure is recorded,
// but doesn't stop it. Any rail whose off timed out in an earlier call is commanded off again.
pub fn Sequencer.power_down(edit self) -> Timeline uses Regulators {
  claim not @is_running and @outputs.is_off()
  claim @demands == old @demands and identical(@switches, old @switches)
  claim before ramp.ramp(_, _, aim, _) { aim.all(level => level == 0) }
  claim before ramp.ramp(_, repeats, _, _) { repeats == old @unconfirmed }
  claim ramp.ramp called

  @turn_off(:gentle)
}

// Turns every rail off as `power_down` does, but each command goes as far as the gaps allow,
// whatever the rail's `max_step`. It has only the usual timeout for that, so a slow rail may time
// out here although it wouldn't in `power_down`. An off that times out isn't sent a second time.
pub fn Sequencer.power_down_quickly(edit self) -> Timeline uses Regulators {
  claim not @is_running and @outputs.is_off()
  claim @demands == old @demands and identical(@switches, old @switches)
  claim before ramp.ramp(_, _, aim, _) { aim.all(level => level == 0) }
  claim before ramp.ramp(_, repeats, _, _) { repeats == old @unconfirmed }
  claim ramp.ramp called

  // Whatever fails, every step goes as far as it can, and no command raises a rail.
  claim before Outputs.step(_, _, _, pace) { pace is :quick }
  claim before Regulators.set(rail, level) {
    level == 0 or traffic.is_lowering(old @outputs.levels, rail, level)
  }

  @turn_off(:quick)
}

fn Sequencer.turn_off(edit self, pace: Pace) -> Timeline {
  @is_running = false
  goal = @outputs.board.all_off()
  proof routes.route_starts(@outputs.board, goal, goal)
  ramp.ramp(edit @outputs, edit @unconfirmed, goal, pace)
}

// Whether there are lowest settings that the chips accept, and a safe route from off to them.
spec fn can_meet(wired: Board, demands: [Demand]) -> Bool {
  opaque

  any goal: List<Millivolts> {
    targets.is_lowest_for_every_chip(wired, demands, goal) and routes.is_reachable(wired, goal)
  }
}

// This goes by the levels with every chip on, so that any chip can be switched on later. They have
// to be reachable from off even if the board is running, or there'd be no safe way down.
fn check_demands(wired: Board, demands: [Demand]) fails Refusal {
  proved require every d in demands { d.rail < wired.rails.size }

  claim (fails :no_common_setting(_) or fails :no_setting_within_gap(_))
    == targets.accepts_nothing(wired, demands)
  claim succeeds == can_meet(wired, demands)

  steps.check_reachable(wired, targets.lowest_for_every_chip(wired, demands))
}

// A board that can have every chip on can have any of them on, so this needs no check of its own.
fn plan(wired: Board, demands: [Demand], switches: Switches) -> List<Millivolts> {
  proved require every d in demands { d.rail < wired.rails.size }
  proved require can_meet(wired, demands)

  claim targets.is_lowest_for_switches(wired, demands, switches, result)
    and routes.is_reachable(wired, result)
  claim if every d in demands { switches.get(d.chip) == true } {
    targets.is_lowest_for_every_chip(wired, demands, result)
  }

  goal = targets.lowest_for_switches(wired, demands, switches)
  prove every top: List<Millivolts> {
    if targets.is_lowest_for_every_chip(wired, demands, top) and routes.is_reachable(wired, top) {
      routes.is_reachable(wired, goal)
    }
  } by {
    // The levels with every chip on are allowed too, so the goal is no higher than they are.
    prove targets.suits_switches(wired, demands, switches, top)
    routes.lower_is_reachable(wired, top, goal)
  }

  goal
}
