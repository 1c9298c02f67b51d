// Stands between the sequencer and the simulator, and checks the voltages whenever they may have
// changed.

import rails { Chip, Event, Millivolts, Rail, Timeline }
import rails/regulators { Regulators, Wakeup }
import rails/simulator { Simulator, Slew }
import ./referee { Referee, number }
import ./support/helpers { time_on }

pub fn keeps_gaps(chips: [Chip], levels: [Millivolts]) -> Bool {
  chips.all(
    chip => chip.gaps.all(gap => (levels[number(gap.a)] - levels[number(gap.b)]).abs() <= gap.limit)
  )
}

pub fn keeps_orders(chips: [Chip], levels: [Millivolts]) -> Bool {
  chips.all(chip => chip.supplies.all(supply => {
    levels[number(supply.rail)] == 0 or supply.after.all(first => levels[number(first)] > 0)
  }))
}

pub data Command { at: Duration, rail: Size, from: Millivolts, to: Millivolts, is_lost: Bool }

pub data Probe {
  hardware: Simulator,
  board: List<Rail>,
  chips: List<Chip>,
  // Each rail's speed while it's healthy, which is enough for any step within its `max_step`.
  slews: List<Slew>,
  commanded: List<Millivolts>,
  referee: Referee,
  // How long the sequencer oversleeps, so that several things can happen before it wakes.
  lateness: Duration,
  commands: List<Command> = [],
  // No sequencer can keep a real gap once a rail has collapsed, is too slow for its timeout, or has
  // missed a command.
  may_stray: Bool = false,
  broken: Set<Text> = Set(),
  // How many more offs the bus delivers before it loses one.
  offs_before_loss: Size? = none,
}

pub Probe is Regulators {
  fn set(edit self, rail: Size, millivolts: Millivolts) {
    is_starting_up = millivolts > 0 and @commanded.all(level => level == 0)
    for other, level in @real() {
      // One switch may start a rail while an unrelated one is still on its step to off.
      is_stopping = @commands.any(command => command.rail == other and command.from > 0)
      if is_starting_up and level > 0 and not is_stopping {
        panic("the board was powered up over a live rail: {@real()}")
      }
    }

    if millivolts == 0 and @commanded[rail] > 0 and not @referee.is_quick { @check_stop(rail) }

    is_lost = millivolts == 0 and @offs_before_loss == 0
    if millivolts == 0 and @offs_before_loss is some(n) { @offs_before_loss = Size.of(n - 1) }
    if not is_lost {
      with Regulators = edit @hardware { Regulators.set(rail, millivolts) }
    }

    command = Command { at: @time(), rail, from: @commanded[rail], to: millivolts, is_lost }
    @may_stray |= is_lost or @is_too_far(command)
    @commands.push(command)
    @commanded[rail] = millivolts
    @referee.see_command(@time(), rail, millivolts)
    @check()
  }

  fn now(self) -> Duration { @time() }

  fn wait(edit self, until: Duration) -> Wakeup {
    if @referee.has_failed and until > @time() { @check_none_rises() }
    @referee.see_wait(@time(), until)
    var wakeup = @sleep(until)
    awake_at = wakeup.at + @lateness
    while wakeup.at < awake_at {
      more = @sleep(awake_at)
      wakeup = Wakeup { at: more.at, interrupts: wakeup.interrupts + more.interrupts }
    }

    @referee.see_wakeup(wakeup)
    wakeup
  }
}

// A rail is only turned off once the healthy ones after it are really off, even if an off was lost.
fn Probe.check_stop(self, rail: Size) {
  for then in @referee.followers(rail) {
    if @real()[then] > 0 and not @broken.has(@board[then].name) {
      panic("rail {rail} was turned off under rail {then}: {@real()}")
    }
  }
}

// Once a failure is known, no healthy rail is left to climb while the sequencer sleeps.
fn Probe.check_none_rises(self) {
  for rail, level in @real() {
    if level < @commanded[rail] and not @broken.has(@board[rail].name) {
      panic("rail {rail} was left rising after a failure: {@real()}")
    }
  }
}

// Whether a quick power-down's command takes even a healthy rail longer than its timeout.
fn Probe.is_too_far(self, command: Command) -> Bool {
  @referee.is_quick
    and (command.from - command.to) * 1ms > @slews[command.rail] * @board[command.rail].timeout
}

fn Probe.sleep(edit self, until: Duration) -> Wakeup {
  wakeup = with Regulators = edit @hardware { Regulators.wait(until) }
  @check()
  wakeup
}

pub fn Probe.time(self) -> Duration { time_on(@hardware) }

pub fn Probe.real(self) -> List<Millivolts> {
  @board.map(rail => @hardware.output(rail.name) else panic("it has the same rails"))
}

fn Probe.check(self) {
  if not keeps_gaps(@chips, @commanded) { panic("a command broke a gap: {@commanded}") }
  if not keeps_orders(@chips, @commanded) { panic("a command broke an order: {@commanded}") }
  if @may_stray { return }

  real = @real()
  if not keeps_gaps(@chips, real) { panic("the real voltages broke a gap: {real}") }
  if not keeps_orders(@chips, real) { panic("a rail is on too early or too late: {real}") }
}

// Checks what a call commanded and reported. It began at the time `began`.
pub fn check_call(probe: Probe, story: Timeline, began: Duration) {
  told = story.events.filter_map(event => {
    :commanded(level) = event.what else return none
    (began + event.at, number(event.rail), level)
  })

  expect told == probe.commands.map(command => (command.at, command.rail, command.to))
  expect story.events.map(event => event.at).is_sorted()

  for command in probe.commands {
    rail = probe.board[command.rail]
    (low, high) = (min(command.from, command.to), max(command.from, command.to))
    if not probe.referee.is_quick {
      expect high - low <= rail.max_step or not rail.settings.any(level => low < level < high)
    }

    if command.from == 0 and command.to > 0 {
      check_start(probe.chips, story, rail.name, command.at - began)
    }

    if story.first_failure() is some(failure) and command.at > began + failure.at {
      expect command.to < command.from or command.to == 0
    }
  }
}

// A rail starts only when those before it have been good, at their last level, for long enough.
fn check_start(chips: [Chip], story: Timeline, rail: Str, at: Duration) {
  supplies = chips.flat_map(chip => chip.supplies)
  for first in supplies.filter(supply => supply.rail == rail).flat_map(supply => supply.after) {
    // If this call didn't move it, it settled in an earlier one. `Probe.check` sees that it's on.
    if not story.events.any(
      event => event.rail == first and event.what is :commanded(_) and event.at <= at
    ) {
      continue
    }

    settled = story.events.first_where(event => event.rail == first and event.what is :settled(_))
      else panic("rail {first} never settled")
    good = story.events.last_where(
      event => event.rail == first and event.what is :power_good(_) and event.at <= settled.at
    ) else panic("rail {first} was never good")
    expect supplies.all(supply => supply.rail != first or good.at + supply.settle <= at)
  }
}

// Whether the rail that's blamed was broken, or else its command was lost or went too far.
pub fn Probe.explains(self, failure: Event) -> Bool {
  @broken.has(failure.rail) or @commands.any(command => {
    (command.is_lost or @is_too_far(command))
      and command.rail == number(failure.rail)
      and failure.what == :timed_out(command.to)
  })
}
