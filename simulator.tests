import ./core/samples { rails_named }

with Regulators = Simulator.new(rails_named(["a", "b"]))

fn woke(at: Duration, take interrupts: List<Interrupt>) -> Wakeup { Wakeup { at, interrupts } }

test "an output travels at its slew rate, and then raises power-good once" {
  Regulators.set_slew("b", 1000)
  Regulators.set(0, 500)
  Regulators.set(1, 100)
  expect Regulators.wait(20us) == woke(20us, [])
  expect Regulators.output("a") == 200 and Regulators.output("b") == 20
  expect Regulators.wait(1s) == woke(50us, [:power_good(0, 500)])
  expect Regulators.wait(1s) == woke(100us, [:power_good(1, 100)])
  expect Regulators.wait(1s) == woke(1s, [])

  Regulators.set(0, 0)
  expect Regulators.wait(2s) == woke(1s + 50us, [:power_good(0, 0)])
}

test "a stalled rail is only good at the levels that it can reach" {
  Regulators.set_fault("a", :stalls_at(300))
  Regulators.set(0, 500)
  expect Regulators.wait(1ms) == woke(1ms, []) and Regulators.output("a") == 300
  Regulators.set(0, 200)
  expect Regulators.wait(2ms) == woke(1010us, [:power_good(0, 200)])
}

test "a silent rail moves without saying so" {
  Regulators.set_fault("a", :silent)
  Regulators.set(0, 500)
  expect Regulators.wait(1ms) == woke(1ms, []) and Regulators.output("a") == 500
}

test "a rail that collapses says so once, and stays at 0" {
  Regulators.set_fault("a", :collapses_at(30us))
  Regulators.set(0, 500)
  expect Regulators.wait(1ms) == woke(30us, [:power_lost(0)])
  expect Regulators.wait(1ms) == woke(1ms, []) and Regulators.output("a") == 0
}

test "interrupts that are raised while the bus is busy arrive together, oldest first"
    with Regulators = Simulator.new(rails_named(["a", "b", "c"]), command_time: 100us) {
  Regulators.set(1, 100)
  Regulators.set(0, 100)
  Regulators.set(2, 100)
  expect Regulators.wait(0s) == woke(300us, [:power_good(1, 100), :power_good(0, 100)])
}

test "a slow output keeps moving while its command, slew or fault is repeated"
    with Regulators = Simulator.new(rails_named(["a"]), slew: 500) {
  repeated = each(0, 1, 2)
  Regulators.set(0, 600)
  for micros in 1..=1200 {
    _ = Regulators.wait(micros * 1us)
    match repeated {
      0 => Regulators.set(0, 600)
      1 => Regulators.set_slew("a", 500)
      else => Regulators.set_fault("a", none)
    }

    expect Regulators.output("a") == micros / 2
  }
}

test "an output that turns back between two millivolts stays at the last one that it reached"
    with Regulators = Simulator.new(rails_named(["a"]), slew: 500) {
  Regulators.set(0, 600)
  expect Regulators.wait(3us) == woke(3us, []) and Regulators.output("a") == 1
  Regulators.set(0, 0)
  for at in [3us, 4us, 5us] {
    expect Regulators.wait(at) == woke(at, []) and Regulators.output("a") == 1
  }

  expect Regulators.wait(1s) == woke(6us, [:power_good(0, 0)]) and Regulators.output("a") == 0
}

test "a rail that collapses on its way to off is only good when it would have got there" {
  Regulators.set(0, 500)
  _ = Regulators.wait(1s)
  Regulators.set(0, 0)
  Regulators.set_fault("a", :collapses_at(60us))
  expect Regulators.wait(1s) == woke(60us, [:power_lost(0)]) and Regulators.output("a") == 0
  expect Regulators.wait(1s) == woke(100us, [:power_good(0, 0)])
}

test "a misspelled rail is reported" {
  expect Regulators.output("z") is none
  expect Regulators.set_slew("z", 1) fails :unknown_rail("z")
  expect Regulators.set_fault("z", :silent) fails :unknown_rail("z")
}

type Two = Int where 0 <= it < 2
type Tenths = Int where 0 <= it <= 10
type Speed = Int where 1 <= it <= 22_000
type Change = set(Tenths) | slew(Speed) | stall(Tenths) | collapse(Tenths) | silence | repair

fn Simulator.apply(edit self, rail: Size, change: Change) {
  name = @regulators[rail].rail.name
  match change {
    :set(n) => with Regulators = edit self { Regulators.set(rail, n * 100) }
    :slew(slew) => @set_slew(name, slew)
    :stall(n) => @set_fault(name, :stalls_at(n * 100))
    :collapse(n) => @set_fault(name, :collapses_at(n * 20us))
    :silence => @set_fault(name, :silent)
    :repair => @set_fault(name, none)
  }
}

// Makes some changes on a slow bus, and returns each rail's interrupts in the order they came.
fn interrupts_after(changes: [(Two, Change)], is_polled: Bool) -> List<List<Interrupt>> {
  names = ["a", "b"]
  var hardware = Simulator.new(rails_named(names), command_time: 30us), heard = List<Interrupt>()
  for (rail, change) in changes {
    hardware.apply(rail, change)
    if is_polled {
      heard += with Regulators = edit hardware { Regulators.wait(0s).interrupts }
    }
  }

  heard += with Regulators = edit hardware { Regulators.wait(0s).interrupts }
  List.filled_by(2, rail => heard.filter(interrupt => match interrupt {
    :power_good(from, _) | :power_lost(from) => from == rail
  }))
}

test "a driver that looks once hears all that it would by looking after every change" (
  changes: List<(Two, Change)>,
) {
  expect interrupts_after(changes, false) == interrupts_after(changes, true)
}

// Lets 1 us pass, and returns the voltage of rail a.
fn Simulator.tick(edit self) -> Millivolts {
  until = @clock + 1us
  with Regulators = edit self {
    while Regulators.wait(until).at < until {}
  }

  @output("a") else panic("there's always a rail a")
}

// In these two, each change is followed by a pause of some microseconds.
test "repeating a command, a slew or a fault never alters a voltage" (
  changes: List<(Change, Tenths)>,
) {
  repeated = each(0, 1, 2)
  var latest: List<Change> = [:set(0), :slew(10_000), :repair]
  var plain = Simulator.new(rails_named(["a"])), repeating = Simulator.new(rails_named(["a"]))
  for (change, pause) in changes {
    plain.apply(0, change)
    repeating.apply(0, change)
    match change {
      :set(_) => latest[0] = change
      :slew(_) => latest[1] = change
      else => latest[2] = change
    }

    for _ in 0..pause {
      repeating.apply(0, latest[repeated])
      expect repeating.output("a") == plain.output("a")
      expect repeating.tick() == plain.tick()
    }
  }
}

test "a healthy output never jumps, and keeps up with its slew however often it's changed" (
  changes: List<(Tenths, Speed, Tenths)>,
) {
  var hardware = Simulator.new(rails_named(["a"])), microvolts = 0
  for (tenths, slew, pause) in changes {
    was = hardware.output("a")
    hardware.apply(0, :set(tenths))
    hardware.apply(0, :slew(slew))
    expect hardware.output("a") == was

    for _ in 0..pause {
      microvolts += (tenths * 100_000 - microvolts).clamp(-slew, slew)
      expect (hardware.tick() * 1000 - microvolts).abs() < 1000
    }
  }
}
