// The off that a later call sends to a rail that was left unconfirmed.

import rails { Chip, Gap, Rail, Request, Sequencer }
import rails/regulators { Regulators, Wakeup }
import rails/simulator { Simulator }
import ../core/samples { chip, supply }
import ./support/boards { computer, core, cpu, faster_core, handset, io, processor, rf }
import ./support/bus { Bus }
import ./support/helpers { commands, event_at, failures, history, running }

with Regulators = Simulator.new(computer)

test "nothing is raised over a rail that never went off, until it confirms a repeated off" {
  var power = running(computer, [processor])
  Regulators.set_slew("sram", 10)
  _ = power.power_down()
  expect power.power_up().events
    == [event_at(0us, "sram", :commanded(0)), event_at(1000us, "sram", :timed_out(0))]
  expect Regulators.output("sram") == 800

  Regulators.set_slew("sram", 10_000)
  story = power.power_up()
  expect story.events[..2]
    == [event_at(0us, "sram", :commanded(0)), event_at(80us, "sram", :power_good(0))]
  expect commands(story)[1] == "core100@80" and failures(story).is_empty()
  expect computer.map(rail => Regulators.output(rail.name) else 0) == [900, 900, 1800]
}

test "requests and watches neither repeat an off nor confirm one, and powering down does both" {
  var power = running(computer, [processor])
  Regulators.set_fault("sram", :silent)
  _ = power.power_down()
  sent = Regulators.set.calls.size
  expect power.request([faster_core]).events.is_empty()
  expect power.request([Request { ..faster_core, high: 900 }]) fails :no_common_setting("core")
  expect power.watch(100us).events.is_empty()

  Regulators.set_fault("sram", none)  // It now answers the old command.
  if each(false, true) { expect power.watch(100us).events.is_empty() }
  expect Regulators.set.calls.size == sent

  expect power.power_down().events
    == [event_at(0us, "sram", :commanded(0)), event_at(0us, "sram", :power_good(0))]
  expect power.power_down().events.is_empty() and Regulators.set.calls.size == sent + 1
}

test "each unconfirmed rail gets its repeated off, even after another has timed out" {
  var power = running(computer, [processor])
  for rail in ["core", "sram"] { Regulators.set_fault(rail, :silent) }
  _ = power.power_down()
  story = power.power_up()
  expect commands(story) == ["sram0@0", "core0@1000"]
  expect failures(story)
    == [event_at(1000us, "sram", :timed_out(0)), event_at(2000us, "core", :timed_out(0))]
}

test "a rail that confirms its repeated off is trusted again, though another doesn't" {
  var power = running(computer, [processor])
  for rail in ["core", "sram"] { Regulators.set_fault(rail, :silent) }
  _ = power.power_down()
  Regulators.set_fault("core", none)
  expect commands(power.power_up()) == ["sram0@0", "core0@1000"]
  expect commands(power.power_up()) == ["sram0@0"]
}

test "only a power-good at 0 mV that's read after the repeated off confirms a rail" {
  var power = running(computer, [processor])
  Regulators.set_fault("sram", :silent)
  _ = power.power_down()
  at = Regulators.now()
  Regulators.wait.answer_next(Wakeup { at, interrupts: [:power_good(1, 0)] })
  Regulators.wait.answer_next(Wakeup {
    at,
    interrupts: [:power_good(1, 100), :power_good(0, 0), :power_lost(1)],
  })

  expect power.power_up().events
    == [event_at(0us, "sram", :commanded(0)), event_at(1000us, "sram", :timed_out(0))]
}

test "repeated offs keep the orders in reverse, and unrelated ones go together" {
  var power = running(computer, [processor])
  for rail in ["core", "sram", "io"] { Regulators.set_fault(rail, :silent) }
  _ = power.power_down()
  expect commands(power.power_down()) == ["io0@0", "sram0@0", "core0@1000"]
}

test "an off that timed out is remembered, whichever call was backing out" {
  var power = running(computer, [processor])
  Regulators.set_fault("io", :silent)
  Regulators.set_fault("sram", :collapses_at(Regulators.now()))
  _ = match each(0, 1, 2) {
    0 => power.watch(0us)
    1 => power.request([faster_core])
    else => power.power_up()
  }

  expect commands(power.power_up()) == ["io0@0"]
}

test "once every off is confirmed, the rails rise just as they did the first time" {
  var power = Sequencer.new(computer, [processor])
  first = power.power_up().events
  rail = each("core", "sram", "io")
  Regulators.set_fault(rail, :silent)
  _ = power.power_down()
  Regulators.set_fault(rail, none)
  expect power.power_up().events[2..] == first
}

test "a rail that drains slowly gets to off on time, however often that's retried" {
  (slew, off_after) = each((4, 300_000us), (9, 133_334us))
  board = [Rail { name: "rf", settings: [600, 1200], max_step: 600, timeout: 200us }]
  var power = Sequencer.new(board, [chip("radio", [supply("rf", 1100, 1300)])])
  with Regulators = Simulator.new(board) {
    _ = power.power_up()
    Regulators.set_slew("rf", slew)
    began = Regulators.now()
    while power.power_down().first_failure() is not none {
      expect Regulators.now() - began < off_after
    }

    expect Regulators.now() - began == off_after and Regulators.output("rf") == 0
  }
}

test "a repeated off drops a rail that missed its commands in one step, whatever its gap"
    with Regulators = Bus.new() {
  var power = running(handset, [
    Chip { ..cpu, supplies: [core, io, rf], gaps: [Gap { a: "core", b: "rf", limit: 250 }] },
  ])
  Regulators.to_lose = 100
  expect power.power_down().first_failure() is not none
  expect Regulators.voltages() == [800, 1800, 900]

  Regulators.to_lose = 0
  story = power.power_down()
  expect commands(story) == ["io0@100", "rf0@200", "core0@390"]
  expect history(story, "rf").last() == (290us, :power_good(0)) and story.first_failure() is none
}
