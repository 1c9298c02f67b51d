// Powers a large board up and down, checks the result, and prints how long the work took. It then
// does the same with faults on every rail, switches its chips off and on, and powers down quickly.
// The argument is the number of chips, each of which has four rails.

import rails { Chip, Gap, Rail, Sequencer, Supply, Switch, evenly_spaced }
import rails/regulators { Regulators }
import rails/simulator { Simulator }

const rail_kinds: List<Text> = ["core", "sram", "pll", "io"]

// Each chip shares its neighbor's io rail as well as using its own.
fn chip(n: Int, chip_count: Int) -> Chip {
  var supplies: List<Supply> = [
    Supply { rail: "core{n}", low: 800, high: 1100, settle: 100us },
    Supply { rail: "sram{n}", low: 1100, high: 1200 },
    Supply { rail: "pll{n}", low: 1200, high: 1300 },
    Supply { rail: "io{n}", low: 1700, high: 1900, after: ["core{n}"] },
  ]

  if n + 1 < chip_count {
    supplies.push(Supply { rail: "io{n + 1}", low: 1800, high: 1900 })
  }

  Chip { name: "chip{n}", supplies, gaps: [Gap { a: "core{n}", b: "sram{n}", limit: 200 }] }
}

// Has every rail lose power and then miss its off, and returns whether the board comes back.
fn recovers(edit power: Sequencer, edit hardware: Simulator, board: [Rail]) -> Bool {
  _ = with Regulators = edit hardware { power.power_up() }
  for rail in board {
    hardware.set_fault(rail.name, :collapses_at(0s))
    hardware.set_fault(rail.name, :silent)
  }

  short = with Regulators = edit hardware { power.watch(0s) }
  retry = with Regulators = edit hardware { power.power_up() }
  for rail in board { hardware.set_fault(rail.name, none) }
  up = with Regulators = edit hardware { power.power_up() }

  // Each chip's io comes after its core, so it misses a second off too.
  io_count = board.size / rail_kinds.size
  short.events.count(event => event.what is :timed_out(_)) == board.size + io_count
    and retry.events.count(event => event.what is :commanded(_)) == board.size
    and retry.events.count(event => event.what == :timed_out(0)) == board.size
    and up.first_failure() is none
    and hardware.output("core1") == 900
}

// Has one rail collapse while the board comes up, and returns whether the others all turned back at
// once. The board has to be off, and is left off.
fn turns_back(edit power: Sequencer, edit hardware: Simulator, board: [Rail]) -> Bool {
  now = with Regulators = edit hardware { Regulators.now() }
  hardware.set_fault("pll0", :collapses_at(now + 1us))
  story = with Regulators = edit hardware { power.power_up() }
  hardware.set_fault("pll0", none)

  // Every core and pll is on its first step then.
  chip_count = board.size / rail_kinds.size
  story.events.count(event => event.at == 1us and event.what == :commanded(0)) == chip_count * 2
    and story.events.all(event => event.what != :power_good(20))
    and board.all(rail => hardware.output(rail.name) == 0)
}

// Runs the even chips and then the odd ones, and returns whether just the right rails were on.
fn takes_turns(edit power: Sequencer, edit hardware: Simulator, chip_count: Size) -> Bool {
  for turn in 0..2 {
    changes = List.filled_by(chip_count, n => Switch { chip: "chip{n}", is_on: n % 2 == turn })
    story = with Regulators = edit hardware { power.switch(changes) }
    if story.first_failure() is not none { return false }

    // A chip's neighbor keeps its io on, which holds its core, which holds its sram.
    var held = List<Text>()
    for n, change in changes {
      if (hardware.output("pll{n}") == 0) == change.is_on { return false }
      if n > 0 and not change.is_on { held.append(["core{n}", "sram{n}"]) }
    }

    if power.held_rails() != held { return false }
  }

  true
}

// Powers down quickly with rails that are too slow for that, and then with faster ones. Returns
// whether each took just a few commands, and only the first timed out.
fn stops_quickly(edit power: Sequencer, edit hardware: Simulator, board: [Rail]) -> Bool {
  chip_count = board.size / rail_kinds.size
  changes = List.filled_by(chip_count, n => Switch { chip: "chip{n}", is_on: true })
  _ = with Regulators = edit hardware { power.switch(changes) }
  slow = with Regulators = edit hardware { power.power_down_quickly() }

  for i, rail in board { hardware.set_slew(rail.name, 2000 + i * 37 % 1000) }
  _ = with Regulators = edit hardware { power.power_up() }
  fast = with Regulators = edit hardware { power.power_down_quickly() }

  // Io and pll get one command each. Sram goes to 700, 300 and 0, and core to 500, 100 and 0.
  slow.events.count(event => event.what is :commanded(_)) == chip_count * 8
    and fast.events.count(event => event.what is :commanded(_)) == chip_count * 8
    and slow.first_failure()?.what is some(:timed_out(_))
    and fast.first_failure() is none
    and board.all(rail => hardware.output(rail.name) == 0)
}

fn main() -> u8 {
  chip_count = (Env.args().first() else "64").to_int() else 0
  if chip_count < 2 {
    Log.line("give a number of chips, from 2 up")
    return 2
  }

  settings = evenly_spaced(10, 2000, 10)
  var board = List<Rail>()
  for n in 0..chip_count {
    for kind in rail_kinds {
      board.push(Rail { name: "{kind}{n}", settings, max_step: 20, timeout: 1ms })
    }
  }

  // With many different speeds, few interrupts share a wakeup.
  var hardware = Simulator.new(board)
  for i, rail in board { hardware.set_slew(rail.name, 50 + i * 37 % 1000) }

  began = Clock.monotonic()
  var power = Sequencer.new(board, List.filled_by(chip_count, n => chip(n, chip_count)))
  up = with Regulators = edit hardware { power.power_up() }
  is_up = hardware.output("core1") == 900
    and hardware.output("io0") == 1700
    and hardware.output("io1") == 1800
  down = with Regulators = edit hardware { power.power_down() }
  took = Clock.monotonic() - began

  is_down = board.all(rail => hardware.output(rail.name) == 0)
  if not is_up
      or not is_down
      or up.first_failure() is not none
      or down.first_failure() is not none {
    Log.line("the board didn't go up and down as it should")
    return 1
  }

  command_count = (up.events + down.events).count(event => event.what is :commanded(_))
  Console.print(
    "{board.size} rails, {command_count} commands, up in {up.duration()}, computed in {took}"
  )

  faults_began = Clock.monotonic()
  if not turns_back(edit power, edit hardware, board)
      or not recovers(edit power, edit hardware, board) {
    Log.line("the board didn't back out and come back as it should")
    return 1
  }

  Console.print("backed out and came back, computed in {Clock.monotonic() - faults_began}")

  switches_began = Clock.monotonic()
  if not takes_turns(edit power, edit hardware, chip_count) {
    Log.line("the rails didn't follow the switches as they should")
    return 1
  }

  Console.print("switched every chip, computed in {Clock.monotonic() - switches_began}")

  quick_began = Clock.monotonic()
  if not stops_quickly(edit power, edit hardware, board) {
    Log.line("the board didn't power down quickly as it should")
    return 1
  }

  Console.print("went up and quickly down twice, computed in {Clock.monotonic() - quick_began}")
  0
}
