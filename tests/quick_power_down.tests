// A device on a slow bus, which has about a millisecond to turn off when its battery is pulled.

import rails {
  Chip, Event, Gap, Happening, Millivolts, Rail, Request, Sequencer, Supply, Switch, Timeline,
}
import rails/regulators { Regulators }
import rails/simulator { Simulator }

const board: List<Rail> = [
  Rail { name: "core", settings: rails.evenly_spaced(100, 1000, 100), max_step: 100, timeout: 1ms },
  Rail { name: "io", settings: [1800], max_step: 1800, timeout: 1ms },
  Rail { name: "rf", settings: rails.evenly_spaced(100, 1000, 100), max_step: 100, timeout: 1ms },
]

const core = Supply { rail: "core", low: 800, high: 1000 }
const io = Supply { rail: "io", low: 1800, high: 1800, after: ["core"] }
const rf = Supply { rail: "rf", low: 900, high: 1000 }

const cpu = Chip { name: "cpu", supplies: [core, io] }
const radio = Chip { name: "radio", supplies: [rf] }

const modem = Chip {
  name: "modem",
  supplies: [core, rf],
  gaps: [Gap { a: "core", b: "rf", limit: 250 }],
}

// When a command was sent, its rail and its level.
type Command = (Duration, Text, Millivolts)

const three_offs: List<Command> = [(100us, "io", 0), (200us, "rf", 0), (380us, "core", 0)]

with Regulators = Simulator.new(board, command_time: 100us)

fn running(chips: [Chip] = [cpu, radio]) -> Sequencer {
  var power = Sequencer.new(board, chips)
  expect power.power_up().first_failure() is none
  power
}

fn commands(story: Timeline) -> List<Command> {
  story.events.filter_map(event => {
    :commanded(level) = event.what else return none
    (event.at, event.rail, level)
  })
}

fn levels_sent(story: Timeline, rail: Str) -> List<Millivolts> {
  commands(story).filter_map(((_, name, level)) => if name == rail { level } else { none })
}

fn event_at(at: Duration, rail: Str, what: Happening) -> Event { Event { at, rail, what } }

test "each rail goes off in one command, and a second call sends nothing" {
  var power = running()
  story = power.power_down_quickly()
  expect commands(story) == three_offs and story.first_failure() is none
  expect story.events.last() == event_at(460us, "core", :power_good(0))
  expect power.power_down_quickly().events.is_empty()
}

test "the calls that follow take small steps again" {
  var power = running()
  _ = power.power_down_quickly()
  up = power.power_up()
  expect levels_sent(up, "core") == [100, 200, 300, 400, 500, 600, 700, 800]
  expect levels_sent(up, "rf") == [100, 200, 300, 400, 500, 600, 700, 800, 900]
  down = power.power_down()
  expect commands(down).size == 18 and down.duration() == 1820us
}

test "the switches are kept, and the board isn't running afterwards" {
  var power = running()
  _ = power.switch([Switch { chip: "radio", is_on: false }])
  expect commands(power.power_down_quickly()) == [(100us, "io", 0), (380us, "core", 0)]
  expect power.is_switched_on("radio") == false
  expect power.switch([Switch { chip: "radio", is_on: true }]).events.is_empty()
}

test "the ranges are kept" {
  var power = running()
  _ = power.request([Request { chip: "cpu", rail: "core", low: 1000, high: 1000 }])
  _ = power.power_down_quickly()
  expect power.power_up().first_failure() is none
  expect Regulators.output("core") == 1000
}

test "a rail that has collapsed is recorded, and delays nothing" {
  var power = running()
  Regulators.set_fault("rf", :collapses_at(Regulators.now()))
  story = power.power_down_quickly()
  expect story.first_failure() == event_at(0us, "rf", :power_lost)
  expect commands(story) == three_offs
}

test "a failure doesn't make a rail wait for an unrelated step that's under way" {
  var power = running()
  Regulators.set_fault("rf", :collapses_at(Regulators.now() + 50us))
  story = power.power_down_quickly()
  expect story.first_failure() == event_at(100us, "rf", :power_lost)
  expect commands(story) == three_offs
}

test "it carries on quickly past a silent rail, and the next call repeats that off" {
  var power = running()
  Regulators.set_fault("io", :silent)
  story = power.power_down_quickly()
  expect story.first_failure() == event_at(1100us, "io", :timed_out(0))
  expect commands(story) == [(100us, "io", 0), (200us, "rf", 0), (1200us, "core", 0)]

  Regulators.set_fault("io", none)
  again = power.power_down_quickly()
  expect commands(again) == [(100us, "io", 0)] and again.first_failure() is none
}

test "a slow rail has only its usual timeout, and is confirmed by the next power-up" {
  var power = running()
  Regulators.set_slew("rf", 500)
  story = power.power_down_quickly()
  expect story.events.has(event_at(460us, "core", :power_good(0)))
  expect story.first_failure() == event_at(1200us, "rf", :timed_out(0))

  up = power.power_up()
  expect up.events[0] == event_at(100us, "rf", :commanded(0))
  expect up.events[1] == event_at(800us, "rf", :power_good(0))
  expect up.first_failure() is none and Regulators.output("rf") == 900
  expect power.power_down().first_failure() is none
}

test "a watch still backs out in small steps" {
  var power = running()
  Regulators.set_fault("rf", :collapses_at(Regulators.now()))
  story = power.watch(100us)
  expect commands(story).size == 18 and story.duration() == 1810us
}

test "coupled rails take turns to fall as far as their gap allows, even if one has collapsed" {
  var power = running([modem])
  if each(false, true) { Regulators.set_fault("rf", :collapses_at(Regulators.now())) }
  expect commands(power.power_down_quickly()).map(((_, rail, level)) => "{rail} {level}")
    == ["core 700", "rf 500", "core 300", "rf 100", "core 0", "rf 0"]
}
