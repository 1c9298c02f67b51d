// The record of what one call of a sequencer did and saw.

import ./ladder { Millivolts }

pub type Happening =
  | commanded(Millivolts)
  | power_good(Millivolts)
  // The rail has been good at its target for the whole of its settling delay.
  | settled(Millivolts)

// `at` counts from the start of the call.
pub data Event { at: Duration, rail: Text, what: Happening }

// The events are oldest first.
pub data Timeline { events: List<Event> = [] }

// Returns the time of the last event.
pub fn Timeline.duration(self) -> Duration { @events.last()?.at else 0s }

Event is Shown {
  fn text(self) -> Text {
    what = match @what {
      :commanded(level) => "set to {level} mV"
      :power_good(level) => "good at {level} mV"
      :settled(level) => "settled at {level} mV"
    }

    "{"{@at.micros()}".pad_start(7)} us  {@rail} {what}"
  }
}

Timeline is Shown {
  fn text(self) -> Text { @events.map(event => "{event}").join("\n") }
}
