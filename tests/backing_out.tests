// How a board gets to off once a rail has failed, and which steps are waited for on the way.

import rails { Chip, Rail, Sequencer, Supply }
import rails/regulators { Regulators, Wakeup }
import rails/simulator { Fault, Simulator }
import ../core/samples { chip, gap, rails_named }
import ./support/boards {
  abc, computer, core, cpu, exactly, faster_core, handset, io, one_chip, processor, radio, rf,
}
import ./support/bus { Bus }
import ./support/helpers {
  commands, event_at, failure_line, failures, history, levels_sent, running, wants,
}

with Regulators = Simulator.new(abc)

test "a stalled rail holds back its partner, and after the timeout everything unwinds" {
  Regulators.set_fault("b", :stalls_at(150))
  var power =
    one_chip([exactly("a", 900), exactly("b", 900), exactly("c", 100)], [gap("a", "b", 100)])
  story = power.power_up()
  expect failure_line(story) == "1030 us  b FAILED: no power-good at 200 mV"
  expect commands(story) == [
    "a100@0", "c100@0", "b100@10", "a200@20", "b200@30", "c0@1030", "a100@1030", "b100@1040",
    "a0@1045", "b0@1055",
  ]
  expect ["a", "b", "c"].all(name => power.level(name) == 0 and Regulators.output(name) == 0)
}

test "backing out doesn't wait for another rail's settling delay" {
  Regulators.set_fault("b", :stalls_at(0))
  var power = one_chip([Supply { ..exactly("a", 100), settle: 1s }, exactly("b", 100)])
  expect commands(power.power_up()) == ["a100@0", "b100@0", "a0@1000", "b0@1000"]
}

test "powering down carries on past a rail that doesn't answer" {
  var power = one_chip([exactly("a", 100), Supply { ..exactly("b", 200), after: ["a"] }])
  _ = power.power_up()
  Regulators.set_fault("b", :silent)
  story = power.power_down()
  expect failure_line(story) == "1000 us  b FAILED: no power-good at 100 mV"
  expect commands(story) == ["b100@0", "b0@1000", "b0@2000", "a0@3000"]
}

// With a and c both high, neither b nor d could be turned off, and each has to be before its own
// first rail may fall.
test "a request that fails halfway between two safe states still gets to off" {
  rails = rails_named(["a", "b", "c", "d"])
  supplies = [
    exactly("a", 600),
    Supply { ..exactly("b", 400), after: ["a"] },
    exactly("c", 300),
    Supply { ..exactly("d", 400), after: ["c"] },
  ].list()
  var power =
    Sequencer.new(rails, [chip("cpu", supplies, [gap("a", "d", 300), gap("c", "b", 300)])])
  var hardware = Simulator.new(rails)
  with Regulators = edit hardware { expect failure_line(power.power_up()) == "none" }

  hardware.set_fault("a", :silent)
  story = with Regulators = edit hardware {
    power.request([wants("cpu", "a", 300, 300), wants("cpu", "c", 600, 600)])
  }

  expect story.first_failure()?.rail == "a"
  expect story.events.any(event => event.rail == "c" and event.what == :power_good(600))
  expect rails.all(each_rail => hardware.output(each_rail.name) == 0)
}

test "a board can be powered up again once its fault has gone" {
  Regulators.set_fault("a", each(Fault.silent, :stalls_at(0), :collapses_at(15us)))
  var power = one_chip([exactly("a", 300)])
  expect power.power_up().first_failure()?.rail == "a"
  Regulators.set_fault("a", none)
  expect failure_line(power.power_up()) == "none"
  expect Regulators.output("a") == 300
}

test "a shorted rail is stepped down in its order, and isn't waited for"
    with Regulators = Simulator.new(computer) {
  var power = running(computer, [processor])
  Regulators.set_fault("core", :collapses_at(Regulators.now()))
  story = power.watch(100us)
  expect failures(story) == [event_at(0us, "core", :power_lost)]
  expect levels_sent(story, "core") == [800, 700, 600, 500, 400, 300, 200, 100, 0]
  io_off = story.events.find_where(event => event.rail == "io" and event.what == :power_good(0))
    else panic("io never went off")
  expect not story.events[..io_off].any(
    event => event.rail == "core" and event.what is :commanded(_)
  )
  expect story.duration() <= 340us and computer.all(rail => Regulators.output(rail.name) == 0)
}

test "a step that's under way isn't waited for once its rail is lost"
    with Regulators = Simulator.new(computer) {
  var power = running(computer, [processor])
  Regulators.set_fault("core", :collapses_at(Regulators.now() + 5us))
  story = power.request([faster_core])
  expect failures(story) == [event_at(5us, "core", :power_lost)]
  expect story.duration() <= 400us and computer.all(rail => Regulators.output(rail.name) == 0)
}

test "powering down doesn't wait for a shorted rail, and the next call trusts it again"
    with Regulators = Simulator.new(computer) {
  var power = running(computer, [processor])
  Regulators.set_fault("core", :collapses_at(Regulators.now()))
  down = power.power_down()
  expect failures(down) == [event_at(0us, "core", :power_lost)]
  expect down.duration() <= 340us and computer.all(rail => Regulators.output(rail.name) == 0)

  Regulators.set_fault("core", none)
  up = power.power_up()
  expect failures(up).is_empty() and not up.events.any(event => event.what == :commanded(0))
  expect up.events.count(event => event.rail == "core" and event.what is :power_good(_)) == 9
  expect computer.map(rail => Regulators.output(rail.name) else 0) == [900, 900, 1800]
}

test "a lost rail's step to off is still waited for" with Regulators = Simulator.new(computer) {
  var power = running(computer, [processor])
  Regulators.set_fault("core", :silent)
  Regulators.wait.answer_next(Wakeup { at: Regulators.now(), interrupts: [:power_lost(0)] })
  story = power.watch(100us)
  expect failures(story).map(event => event.what) == [:power_lost, :timed_out(0)]
}

test "every step of a rail that has only timed out is waited for"
    with Regulators = Simulator.new(computer) {
  var power = running(computer, [processor])
  Regulators.set_fault("sram", :silent)
  story = power.power_down()
  expect failures(story).map(event => event.rail) == List<Text>.filled(9, "sram")
  expect story.duration() == 9090us
}

test "a rail that's rising when another fails is turned back by the next command"
    with Regulators = Bus.new() {
  (collapse, read_at, peak) = each((1650us, 1700us, 200), (1900us, 1900us, 600))
  Regulators.hardware.set_slew("io", 2000)
  Regulators.hardware.set_fault("core", :collapses_at(collapse))
  var power = Sequencer.new(handset, [cpu, radio])
  story = power.power_up()
  expect Regulators.io_peak == peak
  expect story.first_failure() == event_at(read_at, "core", :power_lost)
  expect story.events.first_where(event => event.at > read_at)
    == event_at(read_at + 100us, "io", :commanded(0))
  expect history(story, "io").map(((_, what)) => what)
    == [:commanded(1800), :commanded(0), :power_good(0)]
}

test "rising rails are turned back oldest step first, in a usual step, even one that arrives"
    with Regulators = Bus.new() {
  wide_core = Rail { ..handset[0], max_step: 200 }
  supplies = [Supply { ..core, low: 300 }, Supply { ..io, after: [] }, rf].list()
  var power = Sequencer.new([wide_core, handset[1], handset[2]], [Chip { ..cpu, supplies }])
  Regulators.hardware.set_slew("core", 500)  // It gets to 300 mV while rf's off is on the bus.
  Regulators.hardware.set_slew("rf", 150)
  Regulators.hardware.set_fault("io", :collapses_at(750us))
  story = power.power_up()
  expect commands(story)[2..6] == ["rf100@300", "core300@600", "rf0@850", "core100@950"]
  expect history(story, "core")[2..4] == [(600us, :commanded(300)), (950us, :commanded(100))]
}
