// The record of what one call of a sequencer did and saw.

import ./ladder { Millivolts }

pub type Happening =
  | commanded(Millivolts)
  | power_good(Millivolts)
  // The rail has been good at its target for the whole of its settling delay.
  | settled(Millivolts)
  // Power-good didn't come in time after the command for this level.
  | timed_out(Millivolts)
  | power_lost

pub fn Happening.is_failure(self) -> Bool {
  claim result == (self is not :commanded(_) | :power_good(_) | :settled(_))

  self is :timed_out(_) | :power_lost
}

// `at` counts from the start of the call.
pub data Event { at: Duration, rail: Text, what: Happening }

// The events are oldest first.
pub data Timeline { events: List<Event> = [] }

// Returns the event that made the sequencer back out, or none if the call did what was asked.
pub fn Timeline.first_failure(self) -> read Event? {
  claim if result is some(found) {
    any i, event in @events {
      event == found
        and event.what.is_failure()
        and every j in 0..i { not @events[j].what.is_failure() }
    }
  } else {
    every event in @events { not event.what.is_failure() }
  }

  @events.first_where(event => event.what.is_failure())
}

// Returns the time of the last event.
pub fn Timeline.duration(self) -> Duration { @events.last()?.at else 0s }

Event is Shown {
  fn text(self) -> Text {
    what = match @what {
      :commanded(level) => "set to {level} mV"
      :power_good(level) => "good at {level} mV"
      :settled(level) => "settled at {level} mV"
      :timed_out(level) => "FAILED: no power-good at {level} mV"
      :power_lost => "FAILED: lost power"
    }

    "{"{@at.micros()}".pad_start(7)} us  {@rail} {what}"
  }
}

Timeline is Shown {
  fn text(self) -> Text { @events.map(event => "{event}").join("\n") }
}
