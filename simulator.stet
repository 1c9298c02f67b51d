// Simulated regulators, with a clock of their own that only moves when the driver waits or sends a
// command. Each output travels in a straight line to its setting, and then raises power-good.
// Repeating its command, slew or fault doesn't alter its voltage at any time.

pub module

import ./rails { BadBoard, Millivolts, Rail }
import ./regulators { Interrupt, Regulators, Wakeup }

// How fast an output moves, in millivolts per millisecond.
pub type Slew = Int where 1 <= it < 1 << 32

// A slew is also in microvolts per microsecond, so an output is always at a whole number of these.
type Microvolts = Int where 0 <= it < 1000 << 32

pub type Fault =
  // The output can't rise past this level, as if it were overloaded.
  | stalls_at(Millivolts)
  // The output drops to 0 at this time on the simulator's clock, and stays there.
  | collapses_at(Duration)
  // The output works, but its interrupts never arrive.
  | silent

pub type Simulator {
  regulators: List<Regulator>,
  command_time: Duration,
  clock: Duration = 0s,
  // The interrupts that have been raised but not delivered, each with its time.
  pending: List<(Duration, Interrupt)> = [],
}

type Regulator {
  rail: Rail,
  slew: Slew,
  fault: Fault? = none,
  commanded: Millivolts = 0,
  // The output's latest move began from this level at this time.
  origin: Microvolts = 0,
  since: Duration = 0s,
  // What `output` read at that time, which `origin` can't tell. An output at 1.5 mV reads 1 if it
  // got there from below, and 2 if it got there from above.
  origin_reading: Millivolts = 0,
  owes_power_good: Bool = false,
  power_lost_at: Duration? = none,
}

// Every rail starts off. `command_time` is how long the bus takes to deliver one command.
pub fn Simulator.new(rails: [Rail], slew: Slew = 10_000, command_time: Duration = 0s) -> Simulator {
  require command_time >= 0s

  Simulator { regulators: rails.map(rail => Regulator { rail, slew }), command_time }
}

// Returns the voltage that's really on a rail, which trails the commanded one, or none if there's
// no such rail.
pub fn Simulator.output(self, rail: Str) -> Millivolts? {
  @regulators[try @position(rail)].output(@clock)
}

pub fn Simulator.set_slew(edit self, rail: Str, slew: Slew) fails BadBoard {
  position = @position(rail) else fail :unknown_rail(rail)
  @begin_move(position)
  @regulators[position].slew = slew
}

// Gives a rail a fault from now on, or repairs it if that's none.
pub fn Simulator.set_fault(edit self, rail: Str, fault: Fault?) fails BadBoard {
  position = @position(rail) else fail :unknown_rail(rail)
  @begin_move(position)
  edit regulator = @regulators[position]
  regulator.fault = fault
  regulator.power_lost_at = if fault is some(:collapses_at(at)) { max(at, @clock) } else { none }
}

fn Simulator.position(self, name: Str) -> Size? {
  @regulators.find_where(regulator => regulator.rail.name == name)
}

pub Simulator is Regulators {
  fn set(edit self, rail: Size, millivolts: Millivolts) {
    @clock += @command_time
    @begin_move(rail)
    edit regulator = @regulators[rail]
    if millivolts != 0 and not regulator.rail.settings.has(millivolts) {
      panic("{regulator.rail.name} has no setting of {millivolts} mV")
    }

    regulator.commanded = millivolts
    regulator.owes_power_good = true
  }

  fn now(self) -> Duration { @clock }

  fn wait(edit self, until: Duration) -> Wakeup {
    var wake_at = if @pending.is_empty() { until } else { @clock }
    for regulator in @regulators {
      if regulator.power_good_at() is some(at) { wake_at = min(wake_at, at) }
      if regulator.power_lost_at is some(at) { wake_at = min(wake_at, at) }
    }

    @clock = max(@clock, wake_at)
    for rail in 0..@regulators.size { @raise_due(rail) }
    var raised = replace(edit @pending, [])
    raised.sort_by(((at, _)) => at)
    Wakeup { at: @clock, interrupts: raised.map(((_, interrupt)) => interrupt) }
  }
}

// This comes before any change to a regulator, so that the change can't undo what has happened.
fn Simulator.begin_move(edit self, rail: Size) {
  @raise_due(rail)
  edit regulator = @regulators[rail]
  regulator.origin_reading = regulator.output(@clock)
  regulator.origin = regulator.exact_output(@clock)
  regulator.since = @clock
}

fn Simulator.raise_due(edit self, rail: Size) {
  edit regulator = @regulators[rail]
  if regulator.power_good_at() is some(at) and at <= @clock {
    regulator.owes_power_good = false
    @pending.push((at, :power_good(rail, regulator.commanded)))
  }

  if regulator.power_lost_at is some(at) and at <= @clock {
    regulator.power_lost_at = none
    @pending.push((at, :power_lost(rail)))
  }
}

// Where the output is heading.
fn Regulator.aim(self) -> Microvolts {
  if @fault is some(:stalls_at(ceiling)) {
    min(@commanded * 1000, max(ceiling * 1000, @origin))
  } else {
    @commanded * 1000
  }
}

fn Regulator.arrives_at(self) -> Duration {
  @since + (@aim() - @origin).abs().ceil_div(@slew) * 1us
}

fn Regulator.exact_output(self, now: Duration) -> Microvolts {
  if @fault is some(:collapses_at(at)) and at <= now { return 0 }
  if now >= @arrives_at() { return @aim() }

  moved = (now - @since).micros() * @slew
  if @aim() > @origin { @origin + moved } else { @origin - moved }
}

// Returns the last whole millivolt that the output reached. So it rounds down if the output is
// above its reading at the start of the move, and otherwise up. The move's direction wouldn't do,
// since an output that rose to 1.5 mV and turned back would then read 2 mV, which it never reached.
fn Regulator.output(self, now: Duration) -> Millivolts {
  exact = @exact_output(now)
  if exact > @origin_reading * 1000 { exact / 1000 } else { exact.ceil_div(1000) }
}

fn Regulator.power_good_at(self) -> Duration? {
  if not @owes_power_good or @fault is some(:silent) { return none }

  at = @arrives_at()
  if @exact_output(at) == @commanded * 1000 { at } else { none }
}
