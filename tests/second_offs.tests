// The off that's sent again in the same call, when a rail's step to off times out.

import rails { Chip, Rail, Sequencer, Supply }
import rails/regulators { Regulators }
import ./support/boards { core, cpu, handset, io, radio, rf }
import ./support/bus { Bus }
import ./support/helpers { commands, event_at, history, off, on, running }

with Regulators = Bus.new()

test "a lost off is sent again before the rail ahead of it falls" {
  var power = running(handset, [cpu, radio])
  Regulators.to_lose = 1
  story = power.power_down()
  expect Regulators.voltages() == [0, 0, 0]
  expect story.first_failure() == event_at(1100us, "io", :timed_out(0))
  expect history(story, "io")[2..] == [(1200us, :commanded(0)), (1380us, :power_good(0))]
  expect history(story, "core").first() == (1480us, :commanded(700))
  expect history(story, "core").last() == (2260us, :power_good(0))
  expect power.power_down().events.is_empty()
}

test "a rail that misses its second off too is unconfirmed, and gets one off in a later call" {
  var power = running(handset, [cpu, radio])
  Regulators.hardware.set_fault("io", :silent)
  story = power.power_down()
  expect history(story, "io") == [
    (100us, :commanded(0)),
    (1100us, :timed_out(0)),
    (1200us, :commanded(0)),
    (2200us, :timed_out(0)),
  ]
  expect history(story, "core").first() == (2300us, :commanded(700))
  expect power.power_down().events
    == [event_at(100us, "io", :commanded(0)), event_at(1100us, "io", :timed_out(0))]
}

test "an off that's lost while backing out is sent again too" {
  var power = running(handset, [cpu, radio])
  Regulators.hardware.set_fault("rf", :collapses_at(Regulators.now()))
  Regulators.to_lose = 1
  story = power.watch(100us)
  expect Regulators.voltages() == [0, 0, 0]
  expect story.first_failure() == event_at(0us, "rf", :power_lost)
  expect history(story, "io")[2] == (1200us, :commanded(0))
  expect history(story, "core").first() == (1480us, :commanded(700))
}

test "a rail that comes after no other gets no second off" {
  var power = running(handset, [cpu, radio])
  Regulators.hardware.set_fault("rf", :silent)
  story = power.power_down()
  expect commands(story).filter(command => command.starts_with("rf0@")) == ["rf0@9000"]
  expect story.events.last() == event_at(10_000us, "rf", :timed_out(0))
}

test "second offs go in the order that they timed out, and a late answer doesn't stop one" {
  timeouts = [handset[0], Rail { ..handset[1], timeout: 1100us }, handset[2]]
  var power = Sequencer.new(timeouts, [
    Chip { ..cpu, supplies: [core, io, Supply { ..rf, low: 100, after: ["core"] }] },
  ])
  _ = power.power_up()
  Regulators.to_lose = 1
  Regulators.hardware.set_slew("rf", 95)  // It gets to 0 mV while io's second off is on the bus.
  story = power.power_down()
  expect commands(story)[..5] == ["io0@100", "rf0@200", "io0@1300", "rf0@1400", "core700@1580"]
  expect history(story, "rf").last() == (1400us, :power_good(0))
}

test "an unrelated rail doesn't wait for a second off" {
  var power = running(handset, [cpu, radio])
  Regulators.hardware.set_fault("io", :silent)
  Regulators.hardware.set_slew("rf", 250)  // Each step takes 400 us.
  expect commands(power.power_down())[..6]
    == ["io0@100", "rf800@200", "rf700@700", "io0@1200", "rf600@1300", "rf500@1800"]
}

test "a switch that needs a second off doesn't hold up an unrelated rail, and isn't kept" {
  var power = running(handset, [cpu, radio])
  Regulators.hardware.set_fault("io", :silent)
  story = power.switch([off("cpu")])
  expect history(story, "io") == [
    (100us, :commanded(0)),
    (1100us, :timed_out(0)),
    (1200us, :commanded(0)),
    (2200us, :timed_out(0)),
  ]
  expect history(story, "rf").first() == (1300us, :commanded(800))
  expect history(story, "core").first() == (2300us, :commanded(700))
  expect power.is_switched_on("cpu") == true
}

test "a rising rail is turned back ahead of a second off" {
  var power = Sequencer.new(handset, [cpu, radio])
  _ = power.switch([off("radio")])
  _ = power.power_up()
  Regulators.to_lose = 1
  Regulators.hardware.set_slew("rf", 200)
  story = power.switch([off("cpu"), on("radio")])
  expect story.first_failure() == event_at(1100us, "io", :timed_out(0))
  expect commands(story)[..5] == ["io0@100", "rf100@200", "rf200@800", "rf100@1200", "io0@1300"]
  expect Regulators.voltages() == [0, 0, 0]
}
