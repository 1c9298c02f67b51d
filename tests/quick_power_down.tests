// The quick power-down, on a handset that has about a millisecond to turn off when its battery is
// pulled.

import rails { Chip, Gap }
import rails/regulators { Regulators }
import rails/simulator { Simulator }
import ./support/boards { core, cpu, faster_core, handset, radio, rf }
import ./support/bus { Bus }
import ./support/helpers { commands, event_at, history, levels_sent, off, on, running }

const modem = Chip {
  name: "modem",
  supplies: [core, rf],
  gaps: [Gap { a: "core", b: "rf", limit: 250 }],
}

const three_offs: List<Text> = ["io0@100", "rf0@200", "core0@380"]

with Regulators = Simulator.new(handset, command_time: 100us)

test "each rail goes off in one command, and a second call sends nothing" {
  var power = running(handset, [cpu, radio])
  story = power.power_down_quickly()
  expect commands(story) == three_offs and story.first_failure() is none
  expect story.events.last() == event_at(460us, "core", :power_good(0))
  expect power.power_down_quickly().events.is_empty()
}

test "the calls that follow take small steps again" {
  var power = running(handset, [cpu, radio])
  _ = power.power_down_quickly()
  up = power.power_up()
  expect levels_sent(up, "core") == [100, 200, 300, 400, 500, 600, 700, 800]
  expect levels_sent(up, "rf") == [100, 200, 300, 400, 500, 600, 700, 800, 900]
  down = power.power_down()
  expect commands(down).size == 18 and down.duration() == 1820us
}

test "the switches are kept, and the board isn't running afterwards" {
  var power = running(handset, [cpu, radio])
  _ = power.switch([off("radio")])
  expect commands(power.power_down_quickly()) == ["io0@100", "core0@380"]
  expect power.is_switched_on("radio") == false
  expect power.switch([on("radio")]).events.is_empty()
}

test "the ranges are kept" {
  var power = running(handset, [cpu, radio])
  _ = power.request([faster_core])
  _ = power.power_down_quickly()
  expect power.power_up().first_failure() is none
  expect Regulators.output("core") == 1000
}

test "a rail that has collapsed is recorded, and delays nothing" {
  var power = running(handset, [cpu, radio])
  Regulators.set_fault("rf", :collapses_at(Regulators.now()))
  story = power.power_down_quickly()
  expect story.first_failure() == event_at(0us, "rf", :power_lost)
  expect commands(story) == three_offs
}

test "a failure doesn't make a rail wait for an unrelated step that's under way" {
  var power = running(handset, [cpu, radio])
  Regulators.set_fault("rf", :collapses_at(Regulators.now() + 50us))
  story = power.power_down_quickly()
  expect story.first_failure() == event_at(100us, "rf", :power_lost)
  expect commands(story) == three_offs
}

test "it carries on quickly past a silent rail, and the next call repeats that off" {
  var power = running(handset, [cpu, radio])
  Regulators.set_fault("io", :silent)
  story = power.power_down_quickly()
  expect story.first_failure() == event_at(1100us, "io", :timed_out(0))
  expect commands(story) == ["io0@100", "rf0@200", "core0@1200"]

  Regulators.set_fault("io", none)
  again = power.power_down_quickly()
  expect commands(again) == ["io0@100"] and again.first_failure() is none
}

test "a slow rail has only its usual timeout, and is confirmed by the next power-up" {
  var power = running(handset, [cpu, radio])
  Regulators.set_slew("rf", 500)
  story = power.power_down_quickly()
  expect story.events.has(event_at(460us, "core", :power_good(0)))
  expect story.first_failure() == event_at(1200us, "rf", :timed_out(0))

  up = power.power_up()
  expect up.events[0] == event_at(100us, "rf", :commanded(0))
  expect up.events[1] == event_at(800us, "rf", :power_good(0))
  expect up.first_failure() is none and Regulators.output("rf") == 900
  expect power.power_down().first_failure() is none
}

test "a watch still backs out in small steps" {
  var power = running(handset, [cpu, radio])
  Regulators.set_fault("rf", :collapses_at(Regulators.now()))
  story = power.watch(100us)
  expect commands(story).size == 18 and story.duration() == 1810us
}

test "coupled rails take turns to fall as far as their gap allows, even if one has collapsed" {
  var power = running(handset, [modem])
  if each(false, true) { Regulators.set_fault("rf", :collapses_at(Regulators.now())) }
  expect commands(power.power_down_quickly()).map(command => copy command.cut('@').0)
    == ["core700", "rf500", "core300", "rf100", "core0", "rf0"]
}

test "an off that's lost in a quick power-down leaves its rail on until the next call"
    with Regulators = Bus.new() {
  var power = running(handset, [cpu, radio])
  Regulators.to_lose = 1
  story = power.power_down_quickly()
  expect story.first_failure() == event_at(1100us, "io", :timed_out(0))
  expect history(story, "core").first() == (1200us, :commanded(0))
  expect Regulators.voltages() == [0, 1800, 0]
  expect power.power_down().events
    == [event_at(100us, "io", :commanded(0)), event_at(280us, "io", :power_good(0))]
}
