// Simulated regulators, with a clock of their own that only moves when the driver waits or sends a
// command. Each output travels in a straight line to its setting, and then raises power-good.

pub module

import ./rails { BadBoard, Millivolts, Rail }
import ./regulators { Interrupt, Regulators, Wakeup }

// How fast an output moves, in millivolts per millisecond.
pub type Slew = Int where 1 <= it < 1 << 32

pub type Fault =
  // The output can't rise past this level, as if it were overloaded.
  | stalls_at(Millivolts)
  // The output drops to 0 at this time on the simulator's clock, and stays there.
  | collapses_at(Duration)
  // The output works, but its interrupts never arrive.
  | silent

pub type Simulator { regulators: List<Regulator>, command_time: Duration, clock: Duration = 0s }

type Regulator {
  rail: Rail,
  slew: Slew,
  fault: Fault? = none,
  commanded: Millivolts = 0,
  // The output's latest move began from this level at this time.
  origin: Millivolts = 0,
  since: Duration = 0s,
  owes_power_good: Bool = false,
  owes_power_lost: Bool = false,
}

// Every rail starts off. `command_time` is how long the bus takes to deliver one command.
pub fn Simulator.new(rails: [Rail], slew: Slew = 10_000, command_time: Duration = 0s) -> Simulator {
  require command_time >= 0s

  Simulator { regulators: rails.map(rail => Regulator { rail, slew }), command_time }
}

// Returns the voltage that's really on a rail, which trails the commanded one, or none if there's
// no such rail.
pub fn Simulator.output(self, rail: Str) -> Millivolts? {
  @regulators[try @position(rail)].output(@clock)
}

pub fn Simulator.set_slew(edit self, rail: Str, slew: Slew) fails BadBoard {
  position = @position(rail) else fail :unknown_rail(rail)
  edit regulator = @regulators[position]
  regulator.begin_move(@clock)
  regulator.slew = slew
}

// Gives a rail a fault from now on, or repairs it if that's none.
pub fn Simulator.set_fault(edit self, rail: Str, fault: Fault?) fails BadBoard {
  position = @position(rail) else fail :unknown_rail(rail)
  edit regulator = @regulators[position]
  regulator.begin_move(@clock)
  regulator.fault = fault
  regulator.owes_power_lost = fault is some(:collapses_at(_))
}

fn Simulator.position(self, name: Str) -> Size? {
  @regulators.find_where(regulator => regulator.rail.name == name)
}

pub Simulator is Regulators {
  fn set(edit self, rail: Size, millivolts: Millivolts) {
    @clock += @command_time
    edit regulator = @regulators[rail]
    if millivolts != 0 and not regulator.rail.settings.has(millivolts) {
      panic("{regulator.rail.name} has no setting of {millivolts} mV")
    }

    regulator.begin_move(@clock)
    regulator.commanded = millivolts
    regulator.owes_power_good = true
  }

  fn now(self) -> Duration { @clock }

  fn wait(edit self, until: Duration) -> Wakeup {
    var wake_at = until
    for regulator in @regulators {
      if regulator.power_good_at() is some(at) { wake_at = min(wake_at, at) }
      if regulator.power_lost_at() is some(at) { wake_at = min(wake_at, at) }
    }

    @clock = max(@clock, wake_at)
    var raised = List<(Duration, Interrupt)>()
    for rail, edit regulator in @regulators {
      if regulator.power_good_at() is some(at) and at <= @clock {
        regulator.owes_power_good = false
        raised.push((at, :power_good(rail, regulator.commanded)))
      }

      if regulator.power_lost_at() is some(at) and at <= @clock {
        regulator.owes_power_lost = false
        raised.push((at, :power_lost(rail)))
      }
    }

    raised.sort_by(((at, _)) => at)
    Wakeup { at: @clock, interrupts: raised.map(((_, interrupt)) => interrupt) }
  }
}

fn Regulator.begin_move(edit self, now: Duration) {
  @origin = @output(now)
  @since = now
}

// Where the output is heading.
fn Regulator.aim(self) -> Millivolts {
  if @fault is some(:stalls_at(ceiling)) {
    min(@commanded, max(ceiling, @origin))
  } else {
    @commanded
  }
}

fn Regulator.arrives_at(self) -> Duration {
  @since + ((@aim() - @origin).abs() * 1000).ceil_div(@slew) * 1us
}

fn Regulator.output(self, now: Duration) -> Millivolts {
  if @fault is some(:collapses_at(at)) and at <= now { return 0 }
  if now >= @arrives_at() { return @aim() }

  moved = (now - @since).micros() * @slew / 1000
  if @aim() > @origin { @origin + moved } else { @origin - moved }
}

fn Regulator.power_good_at(self) -> Duration? {
  if not @owes_power_good or @fault is some(:silent) { return none }

  at = @arrives_at()
  if @output(at) == @commanded { at } else { none }
}

fn Regulator.power_lost_at(self) -> Duration? {
  if @owes_power_lost and @fault is some(:collapses_at(at)) { at } else { none }
}
