// A board whose regulators' clock only ticks each millisecond.

import rails { Chip, Millivolts, Sequencer, Supply }
import rails/regulators { Regulators, Wakeup }
import rails/simulator { Simulator }
import ./support/boards { core, cpu, handset, io }

// The bus takes no time, so the real time only moves in a wait.
type Ticking {
  hardware: Simulator,
  real_time: Duration = 0s,
  core_good_at: Duration? = none,
  io_set_at: Duration? = none,
}

Ticking is Regulators {
  fn set(edit self, rail: Size, millivolts: Millivolts) {
    if rail == 1 { @io_set_at = @real_time }
    with Regulators = edit @hardware { Regulators.set(rail, millivolts) }
  }

  fn now(self) -> Duration { @real_time.ms() * 1ms }

  fn wait(edit self, until: Duration) -> Wakeup {
    wakeup = with Regulators = edit @hardware { Regulators.wait(until) }
    @real_time = wakeup.at
    if wakeup.interrupts.has(:power_good(0, 800)) { @core_good_at = @real_time }
    Wakeup { ..wakeup, at: @real_time.ms() * 1ms }
  }
}

with Regulators = Ticking { hardware: Simulator.new(handset) }

test "a settling delay of 1 ms may be nearly a tick short, unless a tick is added to it" {
  (settle, real_delay) = each((1ms, 20us), (2ms, 1020us))
  var power = Sequencer.new(handset, [Chip { ..cpu, supplies: [Supply { ..core, settle }, io] }])
  _ = Regulators.wait(900us)
  expect power.power_up().first_failure() is none
  expect Regulators.core_good_at == 980us and Regulators.io_set_at == 980us + real_delay
}
