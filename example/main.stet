import rails { Chip, Gap, Rail, Sequencer, Supply, evenly_spaced }
import rails/regulators { Regulators }
import rails/simulator { Simulator }

fn main() -> u8 {
  board = [
    Rail { name: "core", settings: evenly_spaced(100, 1200, 50), max_step: 400, timeout: 200us },
    Rail { name: "sram", settings: evenly_spaced(100, 1200, 50), max_step: 400, timeout: 200us },
    Rail { name: "io", settings: [1800, 2500, 3300], max_step: 3300, timeout: 500us },
  ]

  cpu = Chip {
    name: "cpu",
    supplies: [
      Supply { rail: "core", low: 700, high: 1100, settle: 100us },
      Supply { rail: "sram", low: 650, high: 1100 },
      Supply { rail: "io", low: 1700, high: 3400, after: ["core"] },
    ],
    gaps: [Gap { a: "core", b: "sram", limit: 300 }],
  }

  flash = Chip { name: "flash", supplies: [Supply { rail: "io", low: 2300, high: 3600 }] }

  var power = Sequencer.new(board, [cpu, flash])
  var hardware = Simulator.new(board)
  timeline = with Regulators = edit hardware { power.power_up() }
  Console.print("{timeline}")

  failure = timeline.first_failure() else return 0
  Log.line("{failure.rail} failed, and the board has been turned off")
  1
}
