import ./core/samples { rails_named }

with Regulators = Simulator.new(rails_named(["a", "b"]))

fn woke(at: Duration, take interrupts: List<Interrupt>) -> Wakeup { Wakeup { at, interrupts } }

test "an output travels at its slew rate, and then raises power-good once" {
  Regulators.set_slew("b", 1000)
  Regulators.set(0, 500)
  Regulators.set(1, 100)
  expect Regulators.wait(20us) == woke(20us, [])
  expect Regulators.output("a") == 200 and Regulators.output("b") == 20
  expect Regulators.wait(1s) == woke(50us, [:power_good(0, 500)])
  expect Regulators.wait(1s) == woke(100us, [:power_good(1, 100)])
  expect Regulators.wait(1s) == woke(1s, [])

  Regulators.set(0, 0)
  expect Regulators.wait(2s) == woke(1s + 50us, [:power_good(0, 0)])
}

test "a stalled rail is only good at the levels that it can reach" {
  Regulators.set_fault("a", :stalls_at(300))
  Regulators.set(0, 500)
  expect Regulators.wait(1ms) == woke(1ms, []) and Regulators.output("a") == 300
  Regulators.set(0, 200)
  expect Regulators.wait(2ms) == woke(1010us, [:power_good(0, 200)])
}

test "a silent rail moves without saying so" {
  Regulators.set_fault("a", :silent)
  Regulators.set(0, 500)
  expect Regulators.wait(1ms) == woke(1ms, []) and Regulators.output("a") == 500
}

test "a rail that collapses says so once, and stays at 0" {
  Regulators.set_fault("a", :collapses_at(30us))
  Regulators.set(0, 500)
  expect Regulators.wait(1ms) == woke(30us, [:power_lost(0)])
  expect Regulators.wait(1ms) == woke(1ms, []) and Regulators.output("a") == 0
}

test "interrupts that are raised while the bus is busy arrive together, oldest first"
    with Regulators = Simulator.new(rails_named(["a", "b", "c"]), command_time: 100us) {
  Regulators.set(1, 100)
  Regulators.set(0, 100)
  Regulators.set(2, 100)
  expect Regulators.wait(0s) == woke(300us, [:power_good(1, 100), :power_good(0, 100)])
}

test "a misspelled rail is reported" {
  expect Regulators.output("z") is none
  expect Regulators.set_slew("z", 1) fails :unknown_rail("z")
  expect Regulators.set_fault("z", :silent) fails :unknown_rail("z")
}
