// Drives random boards through random calls and faults, as a user of the package would, and holds
// every command to the rules in NOTES.md. It shares no logic with the package.

import rails {
  Chip, Event, Gap, Millivolts, Rail, Refusal, Request, Sequencer, Supply, Switch, Timeline,
}
import random { Rng }
import rails/regulators { Regulators, Wakeup }
import rails/simulator { Fault, Simulator, Slew }
import ./probe { Probe, check_call, keeps_gaps, keeps_orders }
import ./referee { Referee, number }
import ./support/helpers { wants }

fn random_rail(edit rng: Rng, name: Str) -> Rail {
  settings = rails.evenly_spaced(rng.between(1, 2) * 100, 800, rng.between(1, 2) * 100)
  Rail { name, settings, max_step: rng.between(0, 4) * 75, timeout: 1ms + rng.below(500) * 1us }
}

fn random_range(edit rng: Rng) -> (Millivolts, Millivolts) {
  (rng.below(650), if rng.chance(0.15) { rng.below(800) } else { 800 })
}

fn random_chip(edit rng: Rng, name: Str, board: [Rail]) -> Chip {
  var chip = Chip { name, supplies: [] }
  for rail in rng.sample(board, rng.between(1, board.size)) {
    (low, high) = random_range(edit rng)
    var supply = Supply { rail: rail.name, low, high, settle: rng.below(3) * 100us }
    for earlier in chip.supplies {
      if rng.chance(0.15) { supply.after.push(earlier.rail) }
      if rng.chance(0.3) {
        chip.gaps.push(Gap { a: earlier.rail, b: rail.name, limit: rng.between(150, 700) })
      }
    }

    chip.supplies.push(supply)
  }

  chip
}

fn random_fault(edit rng: Rng, now: Duration) -> Fault {
  match rng.below(3) {
    0 => :stalls_at(rng.below(800))
    1 => :collapses_at(now + rng.below(1000) * 1us)
    else => :silent
  }
}

// `switches` says whether each chip is switched on.
fn is_in_use(chips: [Chip], switches: [Bool], rail: Str) -> Bool {
  chips.any(
    chip => switches[number(chip.name)] and chip.supplies.any(supply => supply.rail == rail)
  )
}

// Tries every combination of levels that the chips accept, and returns the lowest of each rail's.
fn plain_targets(board: [Rail], chips: [Chip], switches: [Bool]) -> List<Millivolts>? {
  var choices: List<List<Millivolts>> = [[]]
  for rail in board {
    users = chips.flat_map(chip => chip.supplies.filter(supply => supply.rail == rail.name))
    var in_range = rail.settings.filter(level => users.all(user => user.low <= level <= user.high))
    if users.is_empty() { in_range.clear() }
    if not is_in_use(chips, switches, rail.name) { in_range.push(0) }
    choices = choices.flat_map(choice => in_range.map(level => choice + [level]))
  }

  choices.retain(choice => keeps_gaps(chips, choice) and keeps_orders(chips, choice))
  var lowest = List<Millivolts>()
  for i in 0..board.size { lowest.push(try choices.map(choice => choice[i]).min()) }
  lowest
}

type Call = power_up | power_down | power_down_quickly | request | switch | watch

// Something that's done to the hardware between calls.
type Tampering = break_a_rail | dip_a_rail | slow_a_rail | lose_an_off | silence_all | repair_all

type Action = call(Call) | tamper(Tampering)
type Actions = List<Action> where it.size <= 12

test "random boards keep every rule" (seed: u64, actions: Actions) {
  ending: List<Action> = [:call(:power_up), :call(:request), :call(:power_down)]
  check_board(seed, [Action.call(:power_up)].list() + actions + ending)
}

// Few of the generated lists have a rail fail while others are still on their way.
test "random boards keep every rule when rails break just before a ramp" {
  ramp = each(Call.power_up, :request, :power_down, :power_down_quickly)
  first = if ramp is :power_up { Call.power_down } else { :power_up }
  damage = each(Tampering.break_a_rail, :dip_a_rail, :silence_all)
  check_boards(500, [:call(first), :tamper(damage), :tamper(:break_a_rail), :call(ramp)])
}

// Nor do many of them retry after a power-down that left rails unconfirmed.
test "random boards keep every rule when a failed power-down is followed by retries" {
  damage = each(Tampering.slow_a_rail, :silence_all)
  between = each(Action.call(:watch), :call(:request), :call(:power_down), :tamper(:repair_all))
  check_boards(200, [
    :call(:power_up),
    :tamper(damage),
    :tamper(:slow_a_rail),
    :call(:power_down),
    between,
    :call(:power_up),
    :tamper(:repair_all),
    :call(:power_up),
    :call(:power_up),
  ])
}

// Nor do many start some rails while they stop others, or have one fail just then.
test "random boards keep every rule while their chips are switched" {
  between = each(
    Action.call(:watch),
    :tamper(:break_a_rail),
    :tamper(:dip_a_rail),
    :tamper(:slow_a_rail),
    :tamper(:silence_all),
  )
  check_boards(500, [
    :call(:switch),
    :call(:power_up),
    :call(:switch),
    :call(:request),
    :call(:switch),
    between,
    :call(:switch),
    :call(:switch),
    :tamper(:repair_all),
    :call(:power_up),
    :call(:switch),
  ])
}

test "random boards keep every rule through a quick power-down and its retries" {
  between = each(
    Action.call(:watch),
    :call(:switch),
    :tamper(:break_a_rail),
    :tamper(:slow_a_rail),
    :tamper(:silence_all),
  )
  quickly = Action.call(:power_down_quickly)
  check_boards(500, [
    :call(:power_up),
    between,
    quickly,
    quickly,
    :tamper(:repair_all),
    quickly,
    :call(:power_up),
    :call(:power_down),
  ])
}

test "random boards keep every rule when the bus loses an off" {
  between = each(Action.call(:watch), :tamper(:break_a_rail), :tamper(:dip_a_rail))
  ramp = each(Call.power_up, :power_down, :switch, :watch)
  first = if ramp is :power_up { Call.power_down } else { :power_up }
  check_boards(300, [
    :call(first),
    :tamper(:lose_an_off),
    between,
    :call(ramp),
    :tamper(:repair_all),
    :call(:power_up),
  ])
}

test "a board keeps every rule when a healthy rail is too slow for a quick power-down" {
  calls = [Call.power_up, :power_down_quickly, :power_up, :power_down]
  check_board(708, calls.map(call => Action.call(call)))
}

fn check_boards(count: Size, actions: [Action]) {
  for seed in 0..count { check_board(u64(seed), actions) }
}

// One stream of numbers draws the board and then each action's details, so a change in the order
// of the draws changes what every seed tests.
fn check_board(seed: u64, actions: [Action]) {
  var rng = random.new(seed)
  var bench = Bench.draw(edit rng)
  for action in actions {
    match action {
      :tamper(tampering) => tamper(edit bench.probe, edit rng, tampering)
      :call(call) => bench.try_call(bench.draw_attempt(edit rng, call))
    }
  }
}

// A sequencer on a random board, and the state that it ought to be in.
type Bench {
  board: List<Rail>,
  power: Sequencer,
  probe: Probe,
  chips: List<Chip>,
  switches: List<Bool>,
  is_running: Bool = false,
}

// A call and its arguments, with the ranges and switches that it leaves if it works.
data Attempt {
  call: Call,
  requests: List<Request> = [],
  changes: List<Switch> = [],
  chips: List<Chip>,
  switches: List<Bool>,
}

fn Bench.draw(edit rng: Rng) -> Bench {
  board = List.filled_by(rng.between(1, 4), i => random_rail(edit rng, "{i}"))
  chips = List.filled_by(rng.between(1, 3), i => random_chip(edit rng, "{i}", board))
  var hardware = Simulator.new(board, command_time: rng.below(3) * 7us)
  slews = board.map(_ => Slew(rng.between(400, 5000)))
  for i, rail in board { hardware.set_slew(rail.name, slews[i]) }

  off = List<Millivolts>.filled(board.size, 0)
  referee = Referee.new(board, chips, 0s, off, off)
  lateness = if rng.chance(0.3) { rng.below(400) * 1us } else { 0s }
  Bench {
    board,
    power: Sequencer.new(board, chips),
    probe: Probe { hardware, board, chips, slews, commanded: off, referee, lateness },
    chips,
    switches: List.filled(chips.size, true),
  }
}

fn tamper(edit probe: Probe, edit rng: Rng, tampering: Tampering) {
  match tampering {
    :break_a_rail => {
      rail = pick_rail_to_break(edit probe, edit rng)
      fault = random_fault(edit rng, probe.time())
      probe.hardware.set_fault(rail, fault)
      probe.may_stray |= fault is :collapses_at(_)
    }
    // It reports lost power, and then goes on answering its commands.
    :dip_a_rail => {
      rail = pick_rail_to_break(edit probe, edit rng)
      probe.hardware.set_fault(rail, :collapses_at(probe.time()))
      probe.hardware.set_fault(rail, none)
      probe.may_stray = true
    }
    :slow_a_rail => {
      rail = pick_rail_to_break(edit probe, edit rng)
      probe.hardware.set_slew(rail, rng.between(10, 150))
      probe.may_stray = true
    }
    :lose_an_off => probe.offs_before_loss = rng.below(probe.board.size)
    :silence_all => for rail in probe.board {
      probe.hardware.set_fault(rail.name, :silent)
      probe.broken.add(rail.name)
    }
    :repair_all => {
      for rail in probe.board { probe.hardware.set_fault(rail.name, none) }
      if not probe.may_stray { probe.broken.clear() }
    }
  }
}

fn pick_rail_to_break(edit probe: Probe, edit rng: Rng) -> Text {
  rail = probe.board[rng.below(probe.board.size)].name
  probe.broken.add(rail)
  rail
}

fn Bench.draw_attempt(self, edit rng: Rng, call: Call) -> Attempt {
  var attempt = Attempt { call, chips: @chips, switches: @switches }
  match call {
    :request => for edit chip in attempt.chips {
      edit supply = chip.supplies[rng.below(chip.supplies.size)]
      (supply.low, supply.high) = random_range(edit rng)
      attempt.requests.push(wants(chip.name, supply.rail, supply.low, supply.high))
    }
    :switch => for _ in 0..rng.below(6) {
      (chip, is_on) = (rng.below(@chips.size), rng.chance(0.4))
      attempt.switches[chip] = is_on
      attempt.changes.push(Switch { chip: @chips[chip].name, is_on })
    }
    :power_up | :power_down | :power_down_quickly | :watch => {}
  }

  attempt
}

// Makes a call, and checks what it did against the plain model.
fn Bench.try_call(edit self, attempt: Attempt) {
  call = attempt.call
  all_on = List.filled(@chips.size, true)
  suits_every_chip = plain_targets(@board, attempt.chips, all_on) is not none
  targets = plain_targets(@board, attempt.chips, attempt.switches)
  off = List<Millivolts>.filled(@board.size, 0)
  ends_on = call is :power_up or (@is_running and call is not :power_down | :power_down_quickly)

  began = @probe.time()
  begin_call(edit @probe, call, @chips, goal: if ends_on { targets else off } else { off })
  story = @make_call(attempt) catch refusal {
    // Whether a ramp exists is compared with a search in core/steps.tests.
    expect suits_every_chip == (refusal is :no_safe_ramp(_))
    expect @probe.commands.is_empty() and call is not :switch
    return
  }

  check_call(@probe, story, began)
  @probe.referee.see_return(story)
  if story.first_failure() is some(failure) {
    expect @probe.explains(failure)
    @is_running = false
  } else {
    if call is :power_up | :request { expect suits_every_chip }
    @is_running = ends_on
    @chips = attempt.chips
    @switches = attempt.switches
  }

  expect @probe.commanded == if @is_running { targets } else { off }
  @check_at_rest()
}

// Brings in a new referee, who takes over the unconfirmed rails from the last.
fn begin_call(edit probe: Probe, call: Call, chips: [Chip], goal: [Millivolts]) {
  next = Referee.new(
    probe.board,
    chips,
    probe.time(),
    probe.commanded,
    goal,
    is_quick: call is :power_down_quickly,
  )
  previous = replace(edit probe.referee, next)
  probe.referee.follow(previous, must_repeat: call is :power_up | :power_down | :power_down_quickly)
  probe.commands.clear()
}

fn Bench.make_call(edit self, attempt: Attempt) -> Timeline fails Refusal {
  with Regulators = edit @probe {
    match attempt.call {
      :power_up => @power.power_up()
      :power_down => @power.power_down()
      :power_down_quickly => @power.power_down_quickly()
      :request => @power.request(attempt.requests)
      :switch => @power.switch(attempt.changes)
      :watch => @power.watch(1ms)
    }
  }
}

// Checks the voltages between calls, and what the sequencer says about its chips and held rails.
fn Bench.check_at_rest(self) {
  if not @probe.may_stray { expect @probe.real() == @probe.commanded }
  expect @chips.all(chip => @power.is_switched_on(chip.name) == @switches[number(chip.name)])
  expect @power.held_rails() == @board
    .map(rail => rail.name)
    .filter(rail => @probe.commanded[number(rail)] > 0 and not is_in_use(@chips, @switches, rail))
}
