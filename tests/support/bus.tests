// The handset's regulators, on a bus that takes 100 us for each command, and may lose some.

import rails { Millivolts }
import rails/regulators { Regulators, Wakeup }
import rails/simulator { Simulator }
import ./boards { handset, stepped }
import ./helpers { time_on }

pub data Bus {
  hardware: Simulator,
  // How many of the next commands are lost. They go to a spare regulator, to take their time.
  to_lose: Size = 0,
  // Io's highest voltage at any command. It only turns back at one, so that's its peak.
  io_peak: Millivolts = 0,
}

pub fn Bus.new() -> Bus {
  Bus { hardware: Simulator.new(handset + [stepped("spare")], command_time: 100us) }
}

pub Bus is Regulators {
  fn set(edit self, rail: Size, millivolts: Millivolts) {
    is_lost = @to_lose > 0
    if is_lost { @to_lose -= 1 }
    with Regulators = edit @hardware {
      if is_lost { Regulators.set(handset.size, 0) } else { Regulators.set(rail, millivolts) }
    }

    @io_peak = max(@io_peak, @voltages()[1])
  }

  fn now(self) -> Duration { time_on(@hardware) }

  fn wait(edit self, until: Duration) -> Wakeup {
    with Regulators = edit @hardware { Regulators.wait(until) }
  }
}

pub fn Bus.voltages(self) -> List<Millivolts> {
  handset.filter_map(rail => @hardware.output(rail.name))
}
