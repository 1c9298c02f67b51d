// Changing a chip's ranges.

import rails { Pin, Supply }
import rails/regulators { Regulators }
import rails/simulator { Simulator }
import ../core/samples { gap }
import ./support/boards { abc, exactly, one_chip, running_pair }
import ./support/helpers { commands, failure_line, wants }

with Regulators = Simulator.new(abc)

test "a shared rail follows its most demanding user, and takes its partner along" {
  var power = running_pair()
  expect commands(power.request([wants("cpu", "a", 900, 1200)]))
    == ["a700@0", "b600@10", "a800@20", "b700@30", "a900@40"]
  expect power.request([wants("gpu", "a", 450, 1200)]).events.is_empty()
  expect commands(power.request([wants("cpu", "a", 400, 1200)]))
    == ["a800@0", "b600@10", "a700@20", "b500@30", "a600@40", "a500@50", "a450@60"]
}

test "of two requests for the same supply, the last counts" {
  var power = running_pair()
  _ = power.request([wants("gpu", "a", 900, 1200), wants("gpu", "a", 700, 1200)])
  expect power.level("a") == 700
}

test "a refused request changes nothing, even the parts of it that were fine" {
  var power = running_pair()
  sent = Regulators.set.calls.size
  fine = wants("cpu", "b", 700, 900)
  expect power.request([fine, wants("cpu", "a", 400, 599)]) fails :no_common_setting("a")
  expect power.request([fine, wants("gpu", "a", 1150, 1200)]) fails :no_setting_within_gap("b")
  expect power.request([fine, wants("gpu", "b", 500, 900)]) fails :unknown_supply(Pin {
    chip: "gpu",
    rail: "b",
  })

  expect power.request([]).events.is_empty()
  expect Regulators.set.calls.size == sent
}

test "changes that would each be refused alone are accepted together" {
  var power = running_pair()
  changes = [
    wants("cpu", "a", 1300, 1400),
    wants("gpu", "a", 1300, 1400),
    wants("cpu", "b", 500, 1400),
  ]
  expect power.request([changes[each(0, 1)]]) fails :no_common_setting("a")
  _ = power.request(changes)
  expect power.level("a") == 1300 and power.level("b") == 1100
}

test "a request to a board that's off is checked and kept, but turns nothing on" {
  var power = one_chip([exactly("a", 200)])
  expect power.request([wants("cpu", "a", 210, 240)]) fails :no_common_setting("a")
  expect power.request([wants("cpu", "a", 300, 300)]).events.is_empty()
  expect Regulators.set never called
  expect commands(power.power_up()) == ["a100@0", "a200@10", "a300@20"]
}

test "a request that would leave no safe way down is refused" {
  var power = one_chip(
    [exactly("a", 300), Supply { ..exactly("b", 300), after: ["a"] }],
    [gap("a", "b", 300)],
  )
  _ = power.power_up()
  expect power.request([wants("cpu", "a", 400, 400)]) fails :no_safe_ramp(["a", "b"])
}

test "a request that fails turns the board off, and the old ranges stand" {
  var power = running_pair()
  Regulators.set_fault("a", :stalls_at(750))
  expect power.request([wants("gpu", "a", 900, 1200)]).first_failure()?.what == :timed_out(800)
  expect Regulators.output("a") == 0 and Regulators.output("b") == 0
  expect failure_line(power.power_up()) == "none"
  expect power.level("a") == 600 and power.level("b") == 500
}
