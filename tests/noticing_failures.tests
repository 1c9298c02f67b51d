// What counts as a failure, when it's noticed, and which one the timeline names.

import rails { BadBoard, Rail, Sequencer, Supply }
import rails/regulators { Interrupt, Regulators, Wakeup }
import rails/simulator { Simulator }
import ../core/samples { chip, rail }
import ./support/boards { abc, cpu, exactly, handset, one_chip, radio, running_pair }
import ./support/bus { Bus }
import ./support/helpers { commands, event_at, failure_line, running, wants }

with Regulators = Simulator.new(abc)

// Returns three independent rails that each take one step. The first has only 50 us to answer.
fn hurried_a() -> Sequencer fails BadBoard {
  rails = [Rail { ..rail("a"), timeout: 50us }, rail("b"), rail("c")]
  Sequencer.new(rails, [chip("cpu", [exactly("a", 100), exactly("b", 100), exactly("c", 100)])])
}

test "power-good right at the deadline is in time" {
  Regulators.set_slew("a", 100)
  Regulators.set_slew("b", 99)
  var power = one_chip([exactly("a", 100), exactly("b", 100)])
  story = power.power_up()
  expect failure_line(story) == "1000 us  b FAILED: no power-good at 100 mV"
  expect not story.events.any(event => event.rail == "a" and event.what.is_failure())
}

test "of two timeouts that are noticed together, the earlier is named" {
  // There's a wakeup before each of the two commands, and then a late one.
  for at in [0s, 0s, 5ms] { Regulators.wait.answer_next(Wakeup { at, interrupts: [] }) }
  rails = [rail("a"), Rail { ..rail("b"), timeout: 500us }]
  var power = Sequencer.new(rails, [chip("cpu", [exactly("a", 100), exactly("b", 100)])])
  expect power.power_up().first_failure()?.rail == "b"
}

test "a late rail doesn't get extra time because others have commands due"
    with Regulators = Simulator.new(abc, command_time: 100us) {
  Regulators.set_slew("a", 625)  // Its step takes 160 us.
  var power = hurried_a()
  expect failure_line(power.power_up()) == "200 us  a FAILED: no power-good at 100 mV"
}

test "a timeout is named ahead of a loss that comes a command later"
    with Regulators = Simulator.new(abc, command_time: 100us) {
  Regulators.set_fault("a", :stalls_at(0))
  Regulators.set_fault("b", :collapses_at(250us))
  var power = hurried_a()
  expect power.power_up().first_failure()?.rail == "a"
}

test "lost power is named ahead of a timeout at the same wakeup, whose second off comes next"
    with Regulators = Bus.new() {
  var power = running(handset, [cpu, radio])
  Regulators.hardware.set_fault("io", :silent)
  Regulators.hardware.set_slew("rf", 3000)
  Regulators.hardware.set_fault("core", :collapses_at(Regulators.now() + 1120us))
  story = power.power_down()
  expect story.first_failure() == event_at(1138us, "core", :power_lost)
  expect story.events.has(event_at(1138us, "io", :timed_out(0)))
  expect story.events.first_where(event => event.at > 1138us and event.what is :commanded(_))
    == event_at(1238us, "io", :commanded(0))
}

test "a stray interrupt doesn't pass for power-good, or for a failure" {
  Regulators.set_fault("a", :stalls_at(0))
  stray: List<Interrupt> = [
    :power_good(0, 50),
    :power_good(1, 0),
    :power_good(7, 100),
    :power_lost(1),
    :power_lost(7),
  ]
  Regulators.wait.answer_next(Wakeup { at: 0s, interrupts: [:power_good(0, 100), :power_lost(0)] })
  Regulators.wait.answer_next(Wakeup { at: 0s, interrupts: stray })
  var power = one_chip([exactly("a", 200)])
  story = power.power_up()
  expect failure_line(story) == "1000 us  a FAILED: no power-good at 100 mV"
  expect commands(story) == ["a100@0", "a0@1000"]
}

test "a rail never starts if the one before it loses power while it settles" {
  Regulators.set_fault("a", :collapses_at(each(50us, 310us)))
  var power = one_chip([
    Supply { ..exactly("a", 100), settle: 300us },
    Supply { ..exactly("b", 100), after: ["a"] },
  ])
  story = power.power_up()
  expect story.events.map(event => event.what)
    == [:commanded(100), :power_good(100), :power_lost, :commanded(0), :power_good(0)]
  expect story.events.all(event => event.rail == "a")
}

test "a rail never starts if the one before it was lost while another command was being sent"
    with Regulators = Simulator.new(abc, command_time: 100us) {
  Regulators.set_fault("a", :collapses_at(150us))
  var power = one_chip([
    exactly("a", 100),
    Supply { ..exactly("b", 100), after: ["a"] },
    Supply { ..exactly("c", 100), after: ["a"] },
  ])
  story = power.power_up()
  expect commands(story) == ["a100@100", "b100@210", "b0@310", "a0@420"]
  expect failure_line(story) == "210 us  a FAILED: lost power"
}

test "watching a healthy board takes the whole time, and sends nothing" {
  var power = running_pair()
  began = Regulators.now()
  Regulators.wait.answer_next(Wakeup { at: began, interrupts: [:power_good(0, 600)] })
  expect power.watch(5ms).events.is_empty()
  expect Regulators.now() == began + 5ms and power.level("a") == 600
}

test "a rail that's lost while it's watched takes the board down" {
  var power = running_pair()
  Regulators.set_fault("b", :collapses_at(Regulators.now() + 2ms))
  expect failure_line(power.watch(5ms)) == "2000 us  b FAILED: lost power"
  expect power.level("a") == 0 and power.level("b") == 0
}

test "a rail that was lost between calls is noticed before anything is raised" {
  var power = running_pair()
  Regulators.set_fault("b", :collapses_at(0s))
  story = match each(0, 1, 2) {
    0 => power.watch(0s)
    1 => power.power_up()
    else => power.request([wants("gpu", "a", 900, 1200)])
  }

  expect failure_line(story) == "0 us  b FAILED: lost power"
  expect commands(story)[0] == "a500@0" and power.level("a") == 0
}

test "a rail that collapsed is reported, even if it was repaired before anyone looked" {
  var power = running_pair()
  Regulators.set_fault("b", :collapses_at(Regulators.now()))
  Regulators.set_fault("b", none)
  expect Regulators.output("b") == 0
  expect failure_line(power.watch(1ms)) == "0 us  b FAILED: lost power"
}

test "a refusal leaves a lost rail unnoticed, and even a watch of less than no time finds it"
    with Regulators = Bus.new() {
  var power = running(handset, [cpu, radio])
  Regulators.hardware.set_fault("core", :collapses_at(Regulators.now()))
  expect power.request([wants("cpu", "core", 5000, 6000)]) fails :no_common_setting("core")
  expect Regulators.voltages() == [0, 1800, 900]

  story = power.watch(-5us)
  expect story.first_failure() == event_at(0us, "core", :power_lost)
  expect commands(story).first() == "io0@100" and Regulators.voltages() == [0, 0, 0]
}
