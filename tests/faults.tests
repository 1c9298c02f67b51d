// What becomes of a running processor board when one of its rails dies, or won't go off.

import rails { Rail, Request, Sequencer }
import rails/regulators { Regulators, Wakeup }
import rails/simulator { Simulator }
import ../core/samples { chip, supply }
import ./support/boards { computer, faster_core, processor }
import ./support/helpers { commands, event_at, failures, levels_sent, running }

with Regulators = Simulator.new(computer)

test "a shorted rail is stepped down in its order, and isn't waited for" {
  var power = running(computer, [processor])
  Regulators.set_fault("core", :collapses_at(Regulators.now()))
  story = power.watch(100us)
  expect failures(story) == [event_at(0us, "core", :power_lost)]
  expect levels_sent(story, "core") == [800, 700, 600, 500, 400, 300, 200, 100, 0]
  io_off = story.events.find_where(event => event.rail == "io" and event.what == :power_good(0))
    else panic("io never went off")
  expect not story.events[..io_off].any(
    event => event.rail == "core" and event.what is :commanded(_)
  )
  expect story.duration() <= 340us and computer.all(rail => Regulators.output(rail.name) == 0)
}

test "a step that's under way isn't waited for once its rail is lost" {
  var power = running(computer, [processor])
  Regulators.set_fault("core", :collapses_at(Regulators.now() + 5us))
  story = power.request([faster_core])
  expect failures(story) == [event_at(5us, "core", :power_lost)]
  expect story.duration() <= 400us and computer.all(rail => Regulators.output(rail.name) == 0)
}

test "powering down doesn't wait for a shorted rail, and the next call trusts it again" {
  var power = running(computer, [processor])
  Regulators.set_fault("core", :collapses_at(Regulators.now()))
  down = power.power_down()
  expect failures(down) == [event_at(0us, "core", :power_lost)]
  expect down.duration() <= 340us and computer.all(rail => Regulators.output(rail.name) == 0)

  Regulators.set_fault("core", none)
  up = power.power_up()
  expect failures(up).is_empty() and not up.events.any(event => event.what == :commanded(0))
  expect up.events.count(event => event.rail == "core" and event.what is :power_good(_)) == 9
  expect computer.map(rail => Regulators.output(rail.name) else 0) == [900, 900, 1800]
}

test "a lost rail's step to off is still waited for" {
  var power = running(computer, [processor])
  Regulators.set_fault("core", :silent)
  Regulators.wait.answer_next(Wakeup { at: Regulators.now(), interrupts: [:power_lost(0)] })
  story = power.watch(100us)
  expect failures(story).map(event => event.what) == [:power_lost, :timed_out(0)]
}

test "every step of a rail that has only timed out is waited for" {
  var power = running(computer, [processor])
  Regulators.set_fault("sram", :silent)
  story = power.power_down()
  expect failures(story).map(event => event.rail) == List<Text>.filled(9, "sram")
  expect story.duration() == 9090us
}

test "nothing is raised over a rail that never went off, until it confirms a repeated off" {
  var power = running(computer, [processor])
  Regulators.set_slew("sram", 10)
  _ = power.power_down()
  expect power.power_up().events
    == [event_at(0us, "sram", :commanded(0)), event_at(1000us, "sram", :timed_out(0))]
  expect Regulators.output("sram") == 800

  Regulators.set_slew("sram", 10_000)
  story = power.power_up()
  expect story.events[..2]
    == [event_at(0us, "sram", :commanded(0)), event_at(80us, "sram", :power_good(0))]
  expect commands(story)[1] == "core100@80" and failures(story).is_empty()
  expect computer.map(rail => Regulators.output(rail.name) else 0) == [900, 900, 1800]
}

test "requests and watches neither repeat an off nor confirm one, and powering down does both" {
  var power = running(computer, [processor])
  Regulators.set_fault("sram", :silent)
  _ = power.power_down()
  sent = Regulators.set.calls.size
  expect power.request([faster_core]).events.is_empty()
  expect power.request([Request { ..faster_core, high: 900 }]) fails :no_common_setting("core")
  expect power.watch(100us).events.is_empty()

  Regulators.set_fault("sram", none)  // It now answers the old command.
  if each(false, true) { expect power.watch(100us).events.is_empty() }
  expect Regulators.set.calls.size == sent

  expect power.power_down().events
    == [event_at(0us, "sram", :commanded(0)), event_at(0us, "sram", :power_good(0))]
  expect power.power_down().events.is_empty() and Regulators.set.calls.size == sent + 1
}

test "each unconfirmed rail gets its repeated off, even after another has timed out" {
  var power = running(computer, [processor])
  for rail in ["core", "sram"] { Regulators.set_fault(rail, :silent) }
  _ = power.power_down()
  story = power.power_up()
  expect commands(story) == ["sram0@0", "core0@1000"]
  expect failures(story)
    == [event_at(1000us, "sram", :timed_out(0)), event_at(2000us, "core", :timed_out(0))]
}

test "a rail that confirms its repeated off is trusted again, though another doesn't" {
  var power = running(computer, [processor])
  for rail in ["core", "sram"] { Regulators.set_fault(rail, :silent) }
  _ = power.power_down()
  Regulators.set_fault("core", none)
  expect commands(power.power_up()) == ["sram0@0", "core0@1000"]
  expect commands(power.power_up()) == ["sram0@0"]
}

test "only a power-good at 0 mV that's read after the repeated off confirms a rail" {
  var power = running(computer, [processor])
  Regulators.set_fault("sram", :silent)
  _ = power.power_down()
  at = Regulators.now()
  Regulators.wait.answer_next(Wakeup { at, interrupts: [:power_good(1, 0)] })
  Regulators.wait.answer_next(Wakeup {
    at,
    interrupts: [:power_good(1, 100), :power_good(0, 0), :power_lost(1)],
  })

  expect power.power_up().events
    == [event_at(0us, "sram", :commanded(0)), event_at(1000us, "sram", :timed_out(0))]
}

test "repeated offs keep the orders in reverse, and unrelated ones go together" {
  var power = running(computer, [processor])
  for rail in ["core", "sram", "io"] { Regulators.set_fault(rail, :silent) }
  _ = power.power_down()
  expect commands(power.power_down()) == ["io0@0", "sram0@0", "core0@1000"]
}

test "an off that timed out is remembered, whichever call was backing out" {
  var power = running(computer, [processor])
  Regulators.set_fault("io", :silent)
  Regulators.set_fault("sram", :collapses_at(Regulators.now()))
  _ = match each(0, 1, 2) {
    0 => power.watch(0us)
    1 => power.request([faster_core])
    else => power.power_up()
  }

  expect commands(power.power_up()) == ["io0@0"]
}

test "once every off is confirmed, the rails rise just as they did the first time" {
  var power = Sequencer.new(computer, [processor])
  first = power.power_up().events
  rail = each("core", "sram", "io")
  Regulators.set_fault(rail, :silent)
  _ = power.power_down()
  Regulators.set_fault(rail, none)
  expect power.power_up().events[2..] == first
}

test "a rail that drains slowly gets to off on time, however often that's retried" {
  (slew, off_after) = each((4, 300_000us), (9, 133_334us))
  board = [Rail { name: "rf", settings: [600, 1200], max_step: 600, timeout: 200us }]
  var power = Sequencer.new(board, [chip("radio", [supply("rf", 1100, 1300)])])
  with Regulators = Simulator.new(board) {
    _ = power.power_up()
    Regulators.set_slew("rf", slew)
    began = Regulators.now()
    while power.power_down().first_failure() is not none {
      expect Regulators.now() - began < off_after
    }

    expect Regulators.now() - began == off_after and Regulators.output("rf") == 0
  }
}
