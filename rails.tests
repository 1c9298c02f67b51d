import ./core/samples { chip, gap, rail, rails_named, supply }
import ./simulator { Simulator }

// A step of 100 mV takes 10 us.
const abc = rails_named(["a", "b", "c"])

with Regulators = Simulator.new(abc)

fn exactly(rail: Str, level: Millivolts) -> Supply { supply(rail, level, level) }

fn one_chip(take supplies: List<Supply>, take gaps: List<Gap> = []) -> Sequencer fails BadBoard {
  Sequencer.new(abc, [chip("cpu", supplies, gaps)])
}

// Lists the commands, each as in "a100@0", which sets a to 100 mV at 0 us.
fn commands(story: Timeline) -> Text {
  story.events
    .filter_map(event => {
      :commanded(level) = event.what else return none
      "{event.rail}{level}@{event.at.micros()}"
    })
    .join(" ")
}

test "independent rails rise together, and an unused one stays off" {
  var power = one_chip([exactly("a", 300), exactly("b", 150)])
  story = power.power_up()
  expect commands(story) == "a100@0 b100@0 a200@10 b150@10 a300@20"
  expect story.duration() == 30us
  expect power.level("a") == 300 and power.level("c") == 0 and power.level("d") is none
  expect Regulators.output("a") == 300 and Regulators.output("b") == 150
}

test "a slow rail doesn't hold up an independent one" {
  Regulators.set_slew("a", 1000)
  var power = one_chip([exactly("a", 200), exactly("b", 300)])
  expect commands(power.power_up()) == "a100@0 b100@0 b200@10 b300@20 a200@100"
}

test "coupled rails take turns in both directions, even with room to spare" {
  var power =
    one_chip([exactly("a", 200), exactly("b", 300), exactly("c", 200)], [gap("a", "b", 1000)])
  expect commands(power.power_up()) == "a100@0 c100@0 b100@10 c200@10 a200@20 b200@30 b300@40"
  expect commands(power.power_down()) == "a100@0 c100@0 b200@10 c0@10 a0@20 b100@30 b0@40"
}

test "a rail between two others gets its turn, though one of them is always moving" {
  Regulators.set_slew("c", 4000)
  supplies = [exactly("a", 200), exactly("b", 200), exactly("c", 200)].list()
  var power = one_chip(supplies, [gap("a", "b", 1000), gap("b", "c", 1000)])
  expect commands(power.power_up()) == "a100@0 c100@0 b100@25 a200@35 c200@35 b200@60"
}

test "the tightest of several chips' gaps applies" {
  supplies = [exactly("a", 200), exactly("b", 200)].list()
  loose = chip("cpu", supplies, [gap("a", "b", 500)])
  var power = Sequencer.new(
    [Rail { ..rail("a"), max_step: 500 }, rail("b")],
    [loose, chip("ram", supplies, [gap("b", "a", 100)])],
  )
  expect commands(power.power_up()) == "a100@0 b100@10 a200@20 b200@30"
}

test "a rail waits for the one before it to settle, and they go down in reverse" {
  var power = one_chip([
    Supply { ..exactly("a", 100), after: ["b"], settle: 5us },
    Supply { ..exactly("b", 200), settle: 300us },
  ])
  expect "{power.power_up()}" == """
          0 us  b set to 100 mV
         10 us  b good at 100 mV
         10 us  b set to 200 mV
         20 us  b good at 200 mV
        320 us  b settled at 200 mV
        320 us  a set to 100 mV
        330 us  a good at 100 mV
        335 us  a settled at 100 mV
    """
  expect commands(power.power_down()) == "a0@0 b100@10 b0@20"
}

test "powering up or down a second time does nothing" {
  var power = one_chip([exactly("a", 200)])
  expect power.power_down().events.is_empty()
  _ = power.power_up()
  expect power.power_up().events.is_empty()
}

test "a board with no common setting is refused before any rail moves" {
  cpu = chip("cpu", [exactly("a", 900), exactly("b", 900)])
  var power = Sequencer.new(abc, [cpu, chip("ram", [exactly("b", 950)])])
  expect power.power_up() fails :no_common_setting("b")
  expect Regulators.set never called
}

test "a board whose order and gap contradict each other is refused before any rail moves" {
  var power = one_chip(
    [exactly("a", 900), Supply { ..exactly("b", 900), after: ["a"] }],
    [gap("a", "b", 300)],
  )
  expect power.power_up() fails :no_safe_ramp(["a", "b"])
  expect Regulators.set never called
}
