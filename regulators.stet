// The hardware that a sequencer drives. A rail's number is its position in the board's list.

pub module

import ./rails { Millivolts }

pub port Regulators {
  // Starts moving a rail to one of its settings, or turns it off if that's 0. A command that's lost
  // needs no report, since its power-good won't come. An off may be repeated, and has to be
  // answered with a new power-good each time, even if the rail is off already.
  set(rail: Size, millivolts: Millivolts)

  // The time since any fixed moment. It never goes backward. A settling delay or a timeout may be
  // up to one of its ticks short.
  now() readonly -> Duration

  // Returns as soon as an interrupt is pending, or else when `now` reaches `until`.
  wait(until: Duration) -> Wakeup
}

// Every interrupt that was raised up to the time `at` and hasn't been delivered yet, oldest first.
pub data Wakeup { at: Duration, interrupts: List<Interrupt> }

pub type Interrupt =
  // The rail has reached this level, which may be 0. Naming the level keeps a late answer to one
  // command from passing for an answer to the next.
  | power_good(Size, Millivolts)
  // The rail has dropped out of regulation.
  | power_lost(Size)
