// What's sent first when a rail fails, on a slow bus that may lose commands.

import rails { Chip, Gap, Rail, Sequencer, Supply }
import rails/regulators { Regulators }
import ./support/boards { core, cpu, handset, io, radio, rf }
import ./support/bus { Bus }
import ./support/helpers { commands, event_at, history, off, on, running, wants }

with Regulators = Bus.new()

test "a lost off is sent again before the rail ahead of it falls" {
  var power = running(handset, [cpu, radio])
  Regulators.to_lose = 1
  story = power.power_down()
  expect Regulators.voltages() == [0, 0, 0]
  expect story.first_failure() == event_at(1100us, "io", :timed_out(0))
  expect history(story, "io")[2..] == [(1200us, :commanded(0)), (1380us, :power_good(0))]
  expect history(story, "core").first() == (1480us, :commanded(700))
  expect history(story, "core").last() == (2260us, :power_good(0))
  expect power.power_down().events.is_empty()
}

test "a rail that misses its second off too is unconfirmed, and gets one off in a later call" {
  var power = running(handset, [cpu, radio])
  Regulators.hardware.set_fault("io", :silent)
  story = power.power_down()
  expect history(story, "io") == [
    (100us, :commanded(0)),
    (1100us, :timed_out(0)),
    (1200us, :commanded(0)),
    (2200us, :timed_out(0)),
  ]
  expect history(story, "core").first() == (2300us, :commanded(700))
  expect power.power_down().events
    == [event_at(100us, "io", :commanded(0)), event_at(1100us, "io", :timed_out(0))]
}

test "an off that's lost while backing out is sent again too" {
  var power = running(handset, [cpu, radio])
  Regulators.hardware.set_fault("rf", :collapses_at(Regulators.now()))
  Regulators.to_lose = 1
  story = power.watch(100us)
  expect Regulators.voltages() == [0, 0, 0]
  expect story.first_failure() == event_at(0us, "rf", :power_lost)
  expect history(story, "io")[2] == (1200us, :commanded(0))
  expect history(story, "core").first() == (1480us, :commanded(700))
}

test "a rail that comes after no other gets no second off" {
  var power = running(handset, [cpu, radio])
  Regulators.hardware.set_fault("rf", :silent)
  story = power.power_down()
  expect commands(story).filter(command => command.starts_with("rf0@")) == ["rf0@9000"]
  expect story.events.last() == event_at(10_000us, "rf", :timed_out(0))
}

test "second offs go in the order that they timed out, and a late answer doesn't stop one" {
  timeouts = [handset[0], Rail { ..handset[1], timeout: 1100us }, handset[2]]
  var power = Sequencer.new(timeouts, [
    Chip { ..cpu, supplies: [core, io, Supply { ..rf, low: 100, after: ["core"] }] },
  ])
  _ = power.power_up()
  Regulators.to_lose = 1
  Regulators.hardware.set_slew("rf", 95)  // It gets to 0 mV while io's second off is on the bus.
  story = power.power_down()
  expect commands(story)[..5] == ["io0@100", "rf0@200", "io0@1300", "rf0@1400", "core700@1580"]
  expect history(story, "rf").last() == (1400us, :power_good(0))
}

test "an unrelated rail doesn't wait for a second off" {
  var power = running(handset, [cpu, radio])
  Regulators.hardware.set_fault("io", :silent)
  Regulators.hardware.set_slew("rf", 250)  // Each step takes 400 us.
  expect commands(power.power_down())[..6]
    == ["io0@100", "rf800@200", "rf700@700", "io0@1200", "rf600@1300", "rf500@1800"]
}

test "a rail that's rising when another fails is turned back by the next command" {
  (collapse, read_at, peak) = each((1650us, 1700us, 200), (1900us, 1900us, 600))
  Regulators.hardware.set_slew("io", 2000)
  Regulators.hardware.set_fault("core", :collapses_at(collapse))
  var power = Sequencer.new(handset, [cpu, radio])
  story = power.power_up()
  expect Regulators.io_peak == peak
  expect story.first_failure() == event_at(read_at, "core", :power_lost)
  expect story.events.first_where(event => event.at > read_at)
    == event_at(read_at + 100us, "io", :commanded(0))
  expect history(story, "io").map(((_, what)) => what)
    == [:commanded(1800), :commanded(0), :power_good(0)]
}

test "rising rails are turned back oldest step first, in a usual step, even one that arrives" {
  wide_core = Rail { ..handset[0], max_step: 200 }
  supplies = [Supply { ..core, low: 300 }, Supply { ..io, after: [] }, rf].list()
  var power = Sequencer.new([wide_core, handset[1], handset[2]], [Chip { ..cpu, supplies }])
  Regulators.hardware.set_slew("core", 500)  // It gets to 300 mV while rf's off is on the bus.
  Regulators.hardware.set_slew("rf", 150)
  Regulators.hardware.set_fault("io", :collapses_at(750us))
  story = power.power_up()
  expect commands(story)[2..6] == ["rf100@300", "core300@600", "rf0@850", "core100@950"]
  expect history(story, "core")[2..4] == [(600us, :commanded(300)), (950us, :commanded(100))]
}

test "a rising rail is turned back ahead of a second off" {
  var power = Sequencer.new(handset, [cpu, radio])
  _ = power.switch([off("radio")])
  _ = power.power_up()
  Regulators.to_lose = 1
  Regulators.hardware.set_slew("rf", 200)
  story = power.switch([off("cpu"), on("radio")])
  expect story.first_failure() == event_at(1100us, "io", :timed_out(0))
  expect commands(story)[..5] == ["io0@100", "rf100@200", "rf200@800", "rf100@1200", "io0@1300"]
  expect Regulators.voltages() == [0, 0, 0]
}

test "a repeated off drops a rail that missed its commands in one step, whatever its gap" {
  var power = running(handset, [
    Chip { ..cpu, supplies: [core, io, rf], gaps: [Gap { a: "core", b: "rf", limit: 250 }] },
  ])
  Regulators.to_lose = 100
  expect power.power_down().first_failure() is not none
  expect Regulators.voltages() == [800, 1800, 900]

  Regulators.to_lose = 0
  story = power.power_down()
  expect commands(story) == ["io0@100", "rf0@200", "core0@390"]
  expect history(story, "rf").last() == (290us, :power_good(0)) and story.first_failure() is none
}

test "a switch that needs a second off doesn't hold up an unrelated rail, and isn't kept" {
  var power = running(handset, [cpu, radio])
  Regulators.hardware.set_fault("io", :silent)
  story = power.switch([off("cpu")])
  expect history(story, "io") == [
    (100us, :commanded(0)),
    (1100us, :timed_out(0)),
    (1200us, :commanded(0)),
    (2200us, :timed_out(0)),
  ]
  expect history(story, "rf").first() == (1300us, :commanded(800))
  expect history(story, "core").first() == (2300us, :commanded(700))
  expect power.is_switched_on("cpu") == true
}

test "lost power is named ahead of a timeout at the same wakeup, whose second off comes next" {
  var power = running(handset, [cpu, radio])
  Regulators.hardware.set_fault("io", :silent)
  Regulators.hardware.set_slew("rf", 3000)
  Regulators.hardware.set_fault("core", :collapses_at(Regulators.now() + 1120us))
  story = power.power_down()
  expect story.first_failure() == event_at(1138us, "core", :power_lost)
  expect story.events.has(event_at(1138us, "io", :timed_out(0)))
  expect story.events.first_where(event => event.at > 1138us and event.what is :commanded(_))
    == event_at(1238us, "io", :commanded(0))
}

test "an off that's lost in a quick power-down leaves its rail on until the next call" {
  var power = running(handset, [cpu, radio])
  Regulators.to_lose = 1
  story = power.power_down_quickly()
  expect story.first_failure() == event_at(1100us, "io", :timed_out(0))
  expect history(story, "core").first() == (1200us, :commanded(0))
  expect Regulators.voltages() == [0, 1800, 0]
  expect power.power_down().events
    == [event_at(100us, "io", :commanded(0)), event_at(280us, "io", :power_good(0))]
}

test "a refusal leaves a lost rail unnoticed, and even a watch of less than no time finds it" {
  var power = running(handset, [cpu, radio])
  Regulators.hardware.set_fault("core", :collapses_at(Regulators.now()))
  expect power.request([wants("cpu", "core", 5000, 6000)]) fails :no_common_setting("core")
  expect Regulators.voltages() == [0, 1800, 900]

  story = power.watch(-5us)
  expect story.first_failure() == event_at(0us, "core", :power_lost)
  expect commands(story).first() == "io0@100" and Regulators.voltages() == [0, 0, 0]
}

test "a new sequencer takes a running board to be off" {
  _ = running(handset, [cpu, radio])
  var power = Sequencer.new(handset, [cpu, radio])
  expect power.power_down().events.is_empty() and power.power_down_quickly().events.is_empty()
  expect handset.all(rail => power.level(rail.name) == 0)
  expect Regulators.voltages() == [800, 1800, 900]
}

test "a chip that's switched off still has its settling delay on a shared rail" {
  sensor = Chip { name: "sensor", supplies: [Supply { ..core, settle: 500us }] }
  var power = Sequencer.new(handset, [cpu, radio, sensor])
  _ = power.switch([off("sensor"), off("radio")])
  story = power.power_up()
  expect history(story, "core").last_items(2)
    == [(880us, :power_good(800)), (1380us, :settled(800))]
  expect history(story, "io").first() == (1480us, :commanded(1800))
  expect history(story, "rf").is_empty() and power.held_rails().is_empty()
}

test "a rail with no settings stays off, unless a chip uses it, and then the board is refused" {
  with_spare = handset + [Rail { ..handset[0], name: "spare", settings: [] }]
  var power = Sequencer.new(with_spare, [cpu, radio])
  story = power.power_up()
  expect story.first_failure() is none and history(story, "spare").is_empty()
  expect Regulators.voltages() == [800, 1800, 900]

  needy = Chip { ..radio, supplies: [rf, Supply { rail: "spare", low: 0, high: 1000 }] }
  var refused = Sequencer.new(with_spare, [cpu, needy])
  if each(false, true) { _ = refused.switch([off("radio")]) }
  expect refused.power_up() fails :no_common_setting("spare")
}
