// Short ways for the fixed cases to call a sequencer, and to read its timelines.

import rails { Chip, Event, Happening, Millivolts, Rail, Request, Sequencer, Switch, Timeline }
import rails/regulators { Regulators }
import rails/simulator { Simulator }

// Returns a sequencer whose board has just had a healthy `power_up`.
pub fn running(board: [Rail], chips: [Chip]) -> Sequencer {
  var power = Sequencer.new(board, chips)
  expect power.power_up().first_failure() is none
  power
}

pub fn wants(chip: Str, rail: Str, low: Millivolts, high: Millivolts) -> Request {
  Request { chip, rail, low, high }
}

pub fn on(chip: Str) -> Switch { Switch { chip, is_on: true } }

pub fn off(chip: Str) -> Switch { Switch { chip, is_on: false } }

pub fn event_at(at: Duration, rail: Str, what: Happening) -> Event { Event { at, rail, what } }

// Lists the commands, each as in "io0@100", which sets io to 0 mV at 100 us.
pub fn commands(story: Timeline) -> List<Text> {
  story.events.filter_map(event => {
    :commanded(level) = event.what else return none
    "{event.rail}{level}@{event.at.micros()}"
  })
}

pub fn levels_sent(story: Timeline, rail: Str) -> List<Millivolts> {
  story.events.filter_map(event => {
    if event.rail == rail and event.what is :commanded(level) { level } else { none }
  })
}

// Returns the rails that were commanded, in the order of their first commands.
pub fn rails_commanded(story: Timeline) -> List<Text> {
  var names = List<Text>()
  for event in story.events {
    if event.what is :commanded(_) { names.push_unique(event.rail) }
  }

  names
}

pub fn history(story: Timeline, rail: Str) -> List<(Duration, Happening)> {
  story.events.filter(event => event.rail == rail).map(event => (event.at, event.what))
}

pub fn failures(story: Timeline) -> List<Event> {
  story.events.filter(event => event.what.is_failure())
}

// Returns the first failure as it's printed, or "none".
pub fn failure_line(story: Timeline) -> Text { "{story.first_failure() else return "none"}".trim() }

pub fn place_of(story: Timeline, rail: Str, what: Happening) -> Size {
  story.events.find_where(event => event.rail == rail and event.what == what)
    else panic("{rail} has no such event in:\n{story}")
}

pub fn time_of(story: Timeline, rail: Str, what: Happening) -> Duration {
  story.events[place_of(story, rail, what)].at
}

// Reads a simulator's clock, for a provider that wraps one. The clock can only be read through the
// port, and `with` has to be able to edit its provider, which the wrapper's `now` can't. So this
// reads it from a copy.
pub fn time_on(hardware: Simulator) -> Duration {
  var editable = copy hardware
  with Regulators = edit editable { Regulators.now() }
}
