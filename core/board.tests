import ./parts { Supply }
import ./samples { chip, gap, rails_named, supply }

test "each rail gets the rules that name it, and its users' longest delay" {
  io = Supply { ..supply("io", 1800, 1800), settle: 50us, after: ["core"] }
  cpu = chip(
    "cpu",
    [supply("core", 800, 900), supply("sram", 900, 900), io],
    [gap("sram", "core", 200)],
  )
  radio = chip("radio", [Supply { ..supply("io", 1700, 1900), settle: 20us }])
  board = Board.new(rails_named(["core", "sram", "io"]), [cpu, radio])

  coupling = Coupling { a: 1, b: 0, limit: 200 }
  order = Order { first: 0, then: 2 }
  expect board.rails.map(rail => rail.couplings) == [[coupling], [coupling], []]
  expect board.rails.map(rail => rail.orders) == [[order], [], [order]]
  expect board.rails.map(rail => rail.settle) == [0s, 0s, 50us]
}

expect Board.new([], [chip("cpu", [supply("io", 1, 2)])]) fails :unknown_rail("io")
