import ./core/samples { rails_named }

with Regulators = Simulator.new(rails_named(["a", "b"]))

fn woke(at: Duration, take interrupts: List<Interrupt>) -> Wakeup { Wakeup { at, interrupts } }

test "an output travels at its slew rate, and then raises power-good once" {
  Regulators.set_slew("b", 1000)
  Regulators.set(0, 500)
  Regulators.set(1, 100)
  expect Regulators.wait(20us) == woke(20us, [])
  expect Regulators.output("a") == 200 and Regulators.output("b") == 20
  expect Regulators.wait(1s) == woke(50us, [:power_good(0, 500)])
  expect Regulators.wait(1s) == woke(100us, [:power_good(1, 100)])
  expect Regulators.wait(1s) == woke(1s, [])

  Regulators.set(0, 0)
  expect Regulators.wait(2s) == woke(1s + 50us, [:power_good(0, 0)])
}

test "a stalled rail is only good at the levels that it can reach" {
  Regulators.set_fault("a", :stalls_at(300))
  Regulators.set(0, 500)
  expect Regulators.wait(1ms) == woke(1ms, []) and Regulators.output("a") == 300
  Regulators.set(0, 200)
  expect Regulators.wait(2ms) == woke(1010us, [:power_good(0, 200)])
}

test "a silent rail moves without saying so" {
  Regulators.set_fault("a", :silent)
  Regulators.set(0, 500)
  expect Regulators.wait(1ms) == woke(1ms, []) and Regulators.output("a") == 500
}

test "a rail that collapses says so once, and stays at 0" {
  Regulators.set_fault("a", :collapses_at(30us))
  Regulators.set(0, 500)
  expect Regulators.wait(1ms) == woke(30us, [:power_lost(0)])
  expect Regulators.wait(1ms) == woke(1ms, []) and Regulators.output("a") == 0
}

test "interrupts that are raised while the bus is busy arrive together, oldest first"
    with Regulators = Simulator.new(rails_named(["a", "b", "c"]), command_time: 100us) {
  Regulators.set(1, 100)
  Regulators.set(0, 100)
  Regulators.set(2, 100)
  expect Regulators.wait(0s) == woke(300us, [:power_good(1, 100), :power_good(0, 100)])
}

test "a slow output keeps moving while its command, slew or fault is repeated"
    with Regulators = Simulator.new(rails_named(["a"]), slew: 500) {
  repeated = each(0, 1, 2)
  Regulators.set(0, 600)
  for micros in 1..=1200 {
    _ = Regulators.wait(micros * 1us)
    match repeated {
      0 => Regulators.set(0, 600)
      1 => Regulators.set_slew("a", 500)
      else => Regulators.set_fault("a", none)
    }

    expect Regulators.output("a") == micros / 2
  }
}

test "a misspelled rail is reported" {
  expect Regulators.output("z") is none
  expect Regulators.set_slew("z", 1) fails :unknown_rail("z")
  expect Regulators.set_fault("z", :silent) fails :unknown_rail("z")
}

type Two = Int where 0 <= it < 2
type Tenths = Int where 0 <= it <= 10
type Change = set(Tenths) | slew(Tenths) | stall(Tenths) | collapse(Tenths) | silence | repair

// Makes some changes on a slow bus, and returns each rail's interrupts in the order they came.
fn interrupts_after(changes: [(Two, Change)], is_polled: Bool) -> List<List<Interrupt>> {
  names = ["a", "b"]
  var hardware = Simulator.new(rails_named(names), command_time: 30us), heard = List<Interrupt>()
  for (rail, change) in changes {
    name = names[rail]
    match change {
      :set(n) => with Regulators = edit hardware { Regulators.set(rail, n * 100) }
      :slew(n) => hardware.set_slew(name, (n + 1) * 2000)
      :stall(n) => hardware.set_fault(name, :stalls_at(n * 100))
      :collapse(n) => hardware.set_fault(name, :collapses_at(n * 20us))
      :silence => hardware.set_fault(name, :silent)
      :repair => hardware.set_fault(name, none)
    }

    if is_polled {
      heard += with Regulators = edit hardware { Regulators.wait(0s).interrupts }
    }
  }

  heard += with Regulators = edit hardware { Regulators.wait(0s).interrupts }
  List.filled_by(2, rail => heard.filter(interrupt => match interrupt {
    :power_good(from, _) | :power_lost(from) => from == rail
  }))
}

test "a driver that looks once hears all that it would by looking after every change" (
  changes: List<(Two, Change)>,
) {
  expect interrupts_after(changes, false) == interrupts_after(changes, true)
}
