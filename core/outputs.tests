import ./samples { chip, gap, rails_named, supply }

test "a step is sent and remembered, and one that has to wait sends nothing" {
  cpu = chip("cpu", [supply("a", 1, 2000), supply("b", 1, 2000)], [gap("a", "b", 100)])
  var outputs = Outputs.new(Board.new(rails_named(["a", "b"]), [cpu]))
  expect outputs.step([900, 900], 1, :gentle) == 100
  expect outputs.step([900, 900], 1, :gentle) is none
  expect outputs.levels == [0, 100]
  expect Regulators.set.calls.map(call => (call.args.rail, call.args.millivolts)) == [(1, 100)]
}
