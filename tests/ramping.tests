// Powering a healthy board up and down, and the boards that `power_up` refuses.

import rails { Chip, Millivolts, Rail, Sequencer, Supply }
import rails/regulators { Regulators }
import rails/simulator { Simulator }
import ../core/samples { chip, gap, rail, supply }
import ./support/boards { abc, cpu, exactly, handset, one_chip, radio, rf }
import ./support/bus { Bus }
import ./support/helpers { commands, failure_line, history, off, running }

with Regulators = Simulator.new(abc)

test "independent rails rise together, and an unused one stays off" {
  var power = one_chip([exactly("a", 300), exactly("b", 150)])
  story = power.power_up()
  expect commands(story) == ["a100@0", "b100@0", "a200@10", "b150@10", "a300@20"]
  expect story.duration() == 30us
  expect power.level("a") == 300 and power.level("c") == 0 and power.level("d") is none
  expect Regulators.output("a") == 300 and Regulators.output("b") == 150
}

test "a slow rail doesn't hold up an independent one" {
  Regulators.set_slew("a", 1000)
  var power = one_chip([exactly("a", 200), exactly("b", 300)])
  expect commands(power.power_up()) == ["a100@0", "b100@0", "b200@10", "b300@20", "a200@100"]
}

test "independent rails share a slow bus evenly"
    with Regulators = Simulator.new(abc, command_time: 100us) {
  var power = one_chip([exactly("a", 200), exactly("b", 200), exactly("c", 200)])
  expect commands(power.power_up())
    == ["a100@100", "b100@200", "c100@300", "a200@400", "b200@500", "c200@600"]
}

test "a slow bus doesn't make a healthy rail time out"
    with Regulators = Simulator.new(abc, command_time: 2ms) {
  var power = one_chip([exactly("a", 200), exactly("b", 200), exactly("c", 200)])
  expect failure_line(power.power_up()) == "none"
}

test "coupled rails take turns in both directions, even with room to spare" {
  var power =
    one_chip([exactly("a", 200), exactly("b", 300), exactly("c", 200)], [gap("a", "b", 1000)])
  expect commands(power.power_up())
    == ["a100@0", "c100@0", "b100@10", "c200@10", "a200@20", "b200@30", "b300@40"]
  expect commands(power.power_down())
    == ["a100@0", "c100@0", "b200@10", "c0@10", "a0@20", "b100@30", "b0@40"]
}

test "a rail between two others gets its turn, though one of them is always moving" {
  Regulators.set_slew("c", 4000)
  supplies = [exactly("a", 200), exactly("b", 200), exactly("c", 200)].list()
  var power = one_chip(supplies, [gap("a", "b", 1000), gap("b", "c", 1000)])
  expect commands(power.power_up())
    == ["a100@0", "c100@0", "b100@25", "a200@35", "c200@35", "b200@60"]
}

test "the tightest of several chips' gaps applies" {
  supplies = [exactly("a", 200), exactly("b", 200)].list()
  loose = chip("cpu", supplies, [gap("a", "b", 500)])
  var power = Sequencer.new(
    [Rail { ..rail("a"), max_step: 500 }, rail("b")],
    [loose, chip("ram", supplies, [gap("b", "a", 100)])],
  )
  expect commands(power.power_up()) == ["a100@0", "b100@10", "a200@20", "b200@30"]
}

test "a rail waits for the one before it to settle, and they go down in reverse" {
  var power = one_chip([
    Supply { ..exactly("a", 100), after: ["b"], settle: 5us },
    Supply { ..exactly("b", 200), settle: 300us },
  ])
  expect "{power.power_up()}" == """
          0 us  b set to 100 mV
         10 us  b good at 100 mV
         10 us  b set to 200 mV
         20 us  b good at 200 mV
        320 us  b settled at 200 mV
        320 us  a set to 100 mV
        330 us  a good at 100 mV
        335 us  a settled at 100 mV
    """
  expect commands(power.power_down()) == ["a0@0", "b100@10", "b0@20"]
}

test "powering up or down a second time does nothing" {
  var power = one_chip([exactly("a", 200)])
  expect power.power_down().events.is_empty()
  _ = power.power_up()
  expect power.power_up().events.is_empty()
}

test "a board with no common setting is refused before any rail moves" {
  dsp = chip("dsp", [exactly("a", 900), exactly("b", 900)])
  var power = Sequencer.new(abc, [dsp, chip("ram", [exactly("b", 950)])])
  expect power.power_up() fails :no_common_setting("b")
  expect Regulators.set never called
}

test "a board whose order and gap contradict each other is refused before any rail moves" {
  var power = one_chip(
    [exactly("a", 900), Supply { ..exactly("b", 900), after: ["a"] }],
    [gap("a", "b", 300)],
  )
  expect power.power_up() fails :no_safe_ramp(["a", "b"])
  expect Regulators.set never called
}

test "a rail with no settings stays off, unless a chip uses it, and then the board is refused"
    with Regulators = Bus.new() {
  with_spare = handset + [Rail { ..handset[0], name: "spare", settings: [] }]
  var power = Sequencer.new(with_spare, [cpu, radio])
  story = power.power_up()
  expect story.first_failure() is none and history(story, "spare").is_empty()
  expect Regulators.voltages() == [800, 1800, 900]

  needy = Chip { ..radio, supplies: [rf, Supply { rail: "spare", low: 0, high: 1000 }] }
  var refused = Sequencer.new(with_spare, [cpu, needy])
  if each(false, true) { _ = refused.switch([off("radio")]) }
  expect refused.power_up() fails :no_common_setting("spare")
}

test "a board with no rails has nothing to do" {
  var power = Sequencer.new([], [])
  expect power.power_up().duration() == 0s and power.power_down().events.is_empty()
}

test "the largest voltages and an endless timeout don't overflow" {
  top: Millivolts = (1 << 32) - 1
  endless = Duration.from_seconds(Int.max_value())
  rails = abc.map(small => Rail { ..small, settings: [1, top], max_step: top, timeout: endless })
  var power = Sequencer.new(rails, [
    chip("cpu", [exactly("a", top), supply("b", 0, top)], [gap("a", "b", top)]),
  ])
  with Regulators = Simulator.new(rails) {
    expect failure_line(power.power_up()) == "none"
    expect power.level("a") == top and power.level("b") == 1
    expect failure_line(power.power_down()) == "none"
  }
}

test "a new sequencer takes a running board to be off" with Regulators = Bus.new() {
  _ = running(handset, [cpu, radio])
  var power = Sequencer.new(handset, [cpu, radio])
  expect power.power_down().events.is_empty() and power.power_down_quickly().events.is_empty()
  expect handset.all(rail => power.level(rail.name) == 0)
  expect Regulators.voltages() == [800, 1800, 900]
}
