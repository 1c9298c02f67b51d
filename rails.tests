import ./regulators { Interrupt, Wakeup }
import ./simulator { Fault, Simulator }
import ./core/samples { chip, gap, rail, rails_named, supply }
import ./tests/support/boards { abc, exactly, one_chip, running_pair }
import ./tests/support/helpers { commands, failure_line, wants }

with Regulators = Simulator.new(abc)

test "independent rails rise together, and an unused one stays off" {
  var power = one_chip([exactly("a", 300), exactly("b", 150)])
  story = power.power_up()
  expect commands(story) == ["a100@0", "b100@0", "a200@10", "b150@10", "a300@20"]
  expect story.duration() == 30us
  expect power.level("a") == 300 and power.level("c") == 0 and power.level("d") is none
  expect Regulators.output("a") == 300 and Regulators.output("b") == 150
}

test "a slow rail doesn't hold up an independent one" {
  Regulators.set_slew("a", 1000)
  var power = one_chip([exactly("a", 200), exactly("b", 300)])
  expect commands(power.power_up()) == ["a100@0", "b100@0", "b200@10", "b300@20", "a200@100"]
}

test "coupled rails take turns in both directions, even with room to spare" {
  var power =
    one_chip([exactly("a", 200), exactly("b", 300), exactly("c", 200)], [gap("a", "b", 1000)])
  expect commands(power.power_up())
    == ["a100@0", "c100@0", "b100@10", "c200@10", "a200@20", "b200@30", "b300@40"]
  expect commands(power.power_down())
    == ["a100@0", "c100@0", "b200@10", "c0@10", "a0@20", "b100@30", "b0@40"]
}

test "a rail between two others gets its turn, though one of them is always moving" {
  Regulators.set_slew("c", 4000)
  supplies = [exactly("a", 200), exactly("b", 200), exactly("c", 200)].list()
  var power = one_chip(supplies, [gap("a", "b", 1000), gap("b", "c", 1000)])
  expect commands(power.power_up())
    == ["a100@0", "c100@0", "b100@25", "a200@35", "c200@35", "b200@60"]
}

test "the tightest of several chips' gaps applies" {
  supplies = [exactly("a", 200), exactly("b", 200)].list()
  loose = chip("cpu", supplies, [gap("a", "b", 500)])
  var power = Sequencer.new(
    [Rail { ..rail("a"), max_step: 500 }, rail("b")],
    [loose, chip("ram", supplies, [gap("b", "a", 100)])],
  )
  expect commands(power.power_up()) == ["a100@0", "b100@10", "a200@20", "b200@30"]
}

test "a rail waits for the one before it to settle, and they go down in reverse" {
  var power = one_chip([
    Supply { ..exactly("a", 100), after: ["b"], settle: 5us },
    Supply { ..exactly("b", 200), settle: 300us },
  ])
  expect "{power.power_up()}" == """
          0 us  b set to 100 mV
         10 us  b good at 100 mV
         10 us  b set to 200 mV
         20 us  b good at 200 mV
        320 us  b settled at 200 mV
        320 us  a set to 100 mV
        330 us  a good at 100 mV
        335 us  a settled at 100 mV
    """
  expect commands(power.power_down()) == ["a0@0", "b100@10", "b0@20"]
}

test "powering up or down a second time does nothing" {
  var power = one_chip([exactly("a", 200)])
  expect power.power_down().events.is_empty()
  _ = power.power_up()
  expect power.power_up().events.is_empty()
}

test "a board with no common setting is refused before any rail moves" {
  cpu = chip("cpu", [exactly("a", 900), exactly("b", 900)])
  var power = Sequencer.new(abc, [cpu, chip("ram", [exactly("b", 950)])])
  expect power.power_up() fails :no_common_setting("b")
  expect Regulators.set never called
}

test "a board whose order and gap contradict each other is refused before any rail moves" {
  var power = one_chip(
    [exactly("a", 900), Supply { ..exactly("b", 900), after: ["a"] }],
    [gap("a", "b", 300)],
  )
  expect power.power_up() fails :no_safe_ramp(["a", "b"])
  expect Regulators.set never called
}

test "a stalled rail holds back its partner, and after the timeout everything unwinds" {
  Regulators.set_fault("b", :stalls_at(150))
  var power =
    one_chip([exactly("a", 900), exactly("b", 900), exactly("c", 100)], [gap("a", "b", 100)])
  story = power.power_up()
  expect failure_line(story) == "1030 us  b FAILED: no power-good at 200 mV"
  expect commands(story) == [
    "a100@0", "c100@0", "b100@10", "a200@20", "b200@30", "c0@1030", "a100@1030", "b100@1040",
    "a0@1045", "b0@1055",
  ]
  expect ["a", "b", "c"].all(name => power.level(name) == 0 and Regulators.output(name) == 0)
}

test "a board can be powered up again once its fault has gone" {
  Regulators.set_fault("a", each(Fault.silent, :stalls_at(0), :collapses_at(15us)))
  var power = one_chip([exactly("a", 300)])
  expect power.power_up().first_failure()?.rail == "a"
  Regulators.set_fault("a", none)
  expect failure_line(power.power_up()) == "none"
  expect Regulators.output("a") == 300
}

test "a rail never starts if the one before it loses power while it settles" {
  Regulators.set_fault("a", :collapses_at(each(50us, 310us)))
  var power = one_chip([
    Supply { ..exactly("a", 100), settle: 300us },
    Supply { ..exactly("b", 100), after: ["a"] },
  ])
  story = power.power_up()
  expect story.events.map(event => event.what)
    == [:commanded(100), :power_good(100), :power_lost, :commanded(0), :power_good(0)]
  expect story.events.all(event => event.rail == "a")
}

test "backing out doesn't wait for another rail's settling delay" {
  Regulators.set_fault("b", :stalls_at(0))
  var power = one_chip([Supply { ..exactly("a", 100), settle: 1s }, exactly("b", 100)])
  expect commands(power.power_up()) == ["a100@0", "b100@0", "a0@1000", "b0@1000"]
}

test "power-good right at the deadline is in time" {
  Regulators.set_slew("a", 100)
  Regulators.set_slew("b", 99)
  var power = one_chip([exactly("a", 100), exactly("b", 100)])
  story = power.power_up()
  expect failure_line(story) == "1000 us  b FAILED: no power-good at 100 mV"
  expect not story.events.any(event => event.rail == "a" and event.what.is_failure())
}

test "of two timeouts that are noticed together, the earlier is named" {
  // There's a wakeup before each of the two commands, and then a late one.
  for at in [0s, 0s, 5ms] { Regulators.wait.answer_next(Wakeup { at, interrupts: [] }) }
  rails = [rail("a"), Rail { ..rail("b"), timeout: 500us }]
  var power = Sequencer.new(rails, [chip("cpu", [exactly("a", 100), exactly("b", 100)])])
  expect power.power_up().first_failure()?.rail == "b"
}

test "a slow bus doesn't make a healthy rail time out"
    with Regulators = Simulator.new(abc, command_time: 2ms) {
  var power = one_chip([exactly("a", 200), exactly("b", 200), exactly("c", 200)])
  expect failure_line(power.power_up()) == "none"
}

fn slow_bus() -> Simulator { Simulator.new(abc, command_time: 100us) }

// Returns three independent rails that each take one step. The first has only 50 us to answer.
fn hurried_a() -> Sequencer fails BadBoard {
  rails = [Rail { ..rail("a"), timeout: 50us }, rail("b"), rail("c")]
  Sequencer.new(rails, [chip("cpu", [exactly("a", 100), exactly("b", 100), exactly("c", 100)])])
}

test "independent rails share a slow bus evenly" with Regulators = slow_bus() {
  var power = one_chip([exactly("a", 200), exactly("b", 200), exactly("c", 200)])
  expect commands(power.power_up())
    == ["a100@100", "b100@200", "c100@300", "a200@400", "b200@500", "c200@600"]
}

test "a rail never starts if the one before it was lost while another command was being sent"
    with Regulators = slow_bus() {
  Regulators.set_fault("a", :collapses_at(150us))
  var power = one_chip([
    exactly("a", 100),
    Supply { ..exactly("b", 100), after: ["a"] },
    Supply { ..exactly("c", 100), after: ["a"] },
  ])
  story = power.power_up()
  expect commands(story) == ["a100@100", "b100@210", "b0@310", "a0@420"]
  expect failure_line(story) == "210 us  a FAILED: lost power"
}

test "a late rail doesn't get extra time because others have commands due"
    with Regulators = slow_bus() {
  Regulators.set_slew("a", 625)  // Its step takes 160 us.
  var power = hurried_a()
  expect failure_line(power.power_up()) == "200 us  a FAILED: no power-good at 100 mV"
}

test "a timeout is named ahead of a loss that comes a command later" with Regulators = slow_bus() {
  Regulators.set_fault("a", :stalls_at(0))
  Regulators.set_fault("b", :collapses_at(250us))
  var power = hurried_a()
  expect power.power_up().first_failure()?.rail == "a"
}

test "a stray interrupt doesn't pass for power-good, or for a failure" {
  Regulators.set_fault("a", :stalls_at(0))
  stray: List<Interrupt> = [
    :power_good(0, 50),
    :power_good(1, 0),
    :power_good(7, 100),
    :power_lost(1),
    :power_lost(7),
  ]
  Regulators.wait.answer_next(Wakeup { at: 0s, interrupts: [:power_good(0, 100), :power_lost(0)] })
  Regulators.wait.answer_next(Wakeup { at: 0s, interrupts: stray })
  var power = one_chip([exactly("a", 200)])
  story = power.power_up()
  expect failure_line(story) == "1000 us  a FAILED: no power-good at 100 mV"
  expect commands(story) == ["a100@0", "a0@1000"]
}

test "powering down carries on past a rail that doesn't answer" {
  var power = one_chip([exactly("a", 100), Supply { ..exactly("b", 200), after: ["a"] }])
  _ = power.power_up()
  Regulators.set_fault("b", :silent)
  story = power.power_down()
  expect failure_line(story) == "1000 us  b FAILED: no power-good at 100 mV"
  expect commands(story) == ["b100@0", "b0@1000", "b0@2000", "a0@3000"]
}

test "a shared rail follows its most demanding user, and takes its partner along" {
  var power = running_pair()
  expect commands(power.request([wants("cpu", "a", 900, 1200)]))
    == ["a700@0", "b600@10", "a800@20", "b700@30", "a900@40"]
  expect power.request([wants("gpu", "a", 450, 1200)]).events.is_empty()
  expect commands(power.request([wants("cpu", "a", 400, 1200)]))
    == ["a800@0", "b600@10", "a700@20", "b500@30", "a600@40", "a500@50", "a450@60"]
}

test "a refused request changes nothing, even the parts of it that were fine" {
  var power = running_pair()
  sent = Regulators.set.calls.size
  fine = wants("cpu", "b", 700, 900)
  expect power.request([fine, wants("cpu", "a", 400, 599)]) fails :no_common_setting("a")
  expect power.request([fine, wants("gpu", "a", 1150, 1200)]) fails :no_setting_within_gap("b")
  expect power.request([fine, wants("gpu", "b", 500, 900)]) fails :unknown_supply(Pin {
    chip: "gpu",
    rail: "b",
  })

  expect power.request([]).events.is_empty()
  expect Regulators.set.calls.size == sent
}

test "changes that would each be refused alone are accepted together" {
  var power = running_pair()
  changes = [
    wants("cpu", "a", 1300, 1400),
    wants("gpu", "a", 1300, 1400),
    wants("cpu", "b", 500, 1400),
  ]
  expect power.request([changes[each(0, 1)]]) fails :no_common_setting("a")
  _ = power.request(changes)
  expect power.level("a") == 1300 and power.level("b") == 1100
}

test "a request to a board that's off is checked and kept, but turns nothing on" {
  var power = one_chip([exactly("a", 200)])
  expect power.request([wants("cpu", "a", 210, 240)]) fails :no_common_setting("a")
  expect power.request([wants("cpu", "a", 300, 300)]).events.is_empty()
  expect Regulators.set never called
  expect commands(power.power_up()) == ["a100@0", "a200@10", "a300@20"]
}

test "a request that would leave no safe way down is refused" {
  var power = one_chip(
    [exactly("a", 300), Supply { ..exactly("b", 300), after: ["a"] }],
    [gap("a", "b", 300)],
  )
  _ = power.power_up()
  expect power.request([wants("cpu", "a", 400, 400)]) fails :no_safe_ramp(["a", "b"])
}

test "a request that fails turns the board off, and the old ranges stand" {
  var power = running_pair()
  Regulators.set_fault("a", :stalls_at(750))
  expect power.request([wants("gpu", "a", 900, 1200)]).first_failure()?.what == :timed_out(800)
  expect Regulators.output("a") == 0 and Regulators.output("b") == 0
  expect failure_line(power.power_up()) == "none"
  expect power.level("a") == 600 and power.level("b") == 500
}

// With a and c both high, neither b nor d could be turned off, and each has to be before its own
// first rail may fall.
test "a request that fails halfway between two safe states still gets to off" {
  rails = rails_named(["a", "b", "c", "d"])
  supplies = [
    exactly("a", 600),
    Supply { ..exactly("b", 400), after: ["a"] },
    exactly("c", 300),
    Supply { ..exactly("d", 400), after: ["c"] },
  ].list()
  var power =
    Sequencer.new(rails, [chip("cpu", supplies, [gap("a", "d", 300), gap("c", "b", 300)])])
  var hardware = Simulator.new(rails)
  with Regulators = edit hardware { expect failure_line(power.power_up()) == "none" }

  hardware.set_fault("a", :silent)
  story = with Regulators = edit hardware {
    power.request([wants("cpu", "a", 300, 300), wants("cpu", "c", 600, 600)])
  }

  expect story.first_failure()?.rail == "a"
  expect story.events.any(event => event.rail == "c" and event.what == :power_good(600))
  expect rails.all(each_rail => hardware.output(each_rail.name) == 0)
}

test "watching a healthy board takes the whole time, and sends nothing" {
  var power = running_pair()
  began = Regulators.now()
  Regulators.wait.answer_next(Wakeup { at: began, interrupts: [:power_good(0, 600)] })
  expect power.watch(5ms).events.is_empty()
  expect Regulators.now() == began + 5ms and power.level("a") == 600
}

test "a rail that's lost while it's watched takes the board down" {
  var power = running_pair()
  Regulators.set_fault("b", :collapses_at(Regulators.now() + 2ms))
  expect failure_line(power.watch(5ms)) == "2000 us  b FAILED: lost power"
  expect power.level("a") == 0 and power.level("b") == 0
}

test "a rail that was lost between calls is noticed before anything is raised" {
  var power = running_pair()
  Regulators.set_fault("b", :collapses_at(0s))
  story = match each(0, 1, 2) {
    0 => power.watch(0s)
    1 => power.power_up()
    else => power.request([wants("gpu", "a", 900, 1200)])
  }

  expect failure_line(story) == "0 us  b FAILED: lost power"
  expect commands(story)[0] == "a500@0" and power.level("a") == 0
}

test "a rail that collapsed is reported, even if it was repaired before anyone looked" {
  var power = running_pair()
  Regulators.set_fault("b", :collapses_at(Regulators.now()))
  Regulators.set_fault("b", none)
  expect Regulators.output("b") == 0
  expect failure_line(power.watch(1ms)) == "0 us  b FAILED: lost power"
}

test "of two requests for the same supply, the last counts" {
  var power = running_pair()
  _ = power.request([wants("gpu", "a", 900, 1200), wants("gpu", "a", 700, 1200)])
  expect power.level("a") == 700
}

test "a board with no rails has nothing to do" {
  var power = Sequencer.new([], [])
  expect power.power_up().duration() == 0s and power.power_down().events.is_empty()
}

test "the largest voltages and an endless timeout don't overflow" {
  top: Millivolts = (1 << 32) - 1
  endless = Duration.from_seconds(Int.max_value())
  rails = abc.map(small => Rail { ..small, settings: [1, top], max_step: top, timeout: endless })
  var power = Sequencer.new(rails, [
    chip("cpu", [exactly("a", top), supply("b", 0, top)], [gap("a", "b", top)]),
  ])
  with Regulators = Simulator.new(rails) {
    expect failure_line(power.power_up()) == "none"
    expect power.level("a") == top and power.level("b") == 1
    expect failure_line(power.power_down()) == "none"
  }
}
