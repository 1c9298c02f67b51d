// Drives random boards through random calls and faults, as a user of the package would, and holds
// every command to the rules in NOTES.md. It shares no logic with the package.

import rails {
  Chip, Event, Gap, Millivolts, Rail, Refusal, Request, Sequencer, Supply, Switch, Timeline,
}
import random { Rng }
import rails/regulators { Regulators, Wakeup }
import rails/simulator { Fault, Simulator, Slew }
import ./referee { Referee, number }
import ./support/helpers { time_on, wants }

fn random_rail(edit rng: Rng, name: Str) -> Rail {
  settings = rails.evenly_spaced(rng.between(1, 2) * 100, 800, rng.between(1, 2) * 100)
  Rail { name, settings, max_step: rng.between(0, 4) * 75, timeout: 1ms + rng.below(500) * 1us }
}

fn random_range(edit rng: Rng) -> (Millivolts, Millivolts) {
  (rng.below(650), if rng.chance(0.15) { rng.below(800) } else { 800 })
}

fn random_chip(edit rng: Rng, name: Str, board: [Rail]) -> Chip {
  var chip = Chip { name, supplies: [] }
  for rail in rng.sample(board, rng.between(1, board.size)) {
    (low, high) = random_range(edit rng)
    var supply = Supply { rail: rail.name, low, high, settle: rng.below(3) * 100us }
    for earlier in chip.supplies {
      if rng.chance(0.15) { supply.after.push(earlier.rail) }
      if rng.chance(0.3) {
        chip.gaps.push(Gap { a: earlier.rail, b: rail.name, limit: rng.between(150, 700) })
      }
    }

    chip.supplies.push(supply)
  }

  chip
}

fn random_fault(edit rng: Rng, now: Duration) -> Fault {
  match rng.below(3) {
    0 => :stalls_at(rng.below(800))
    1 => :collapses_at(now + rng.below(1000) * 1us)
    else => :silent
  }
}

fn keeps_gaps(chips: [Chip], levels: [Millivolts]) -> Bool {
  chips.all(
    chip => chip.gaps.all(gap => (levels[number(gap.a)] - levels[number(gap.b)]).abs() <= gap.limit)
  )
}

fn keeps_orders(chips: [Chip], levels: [Millivolts]) -> Bool {
  chips.all(chip => chip.supplies.all(supply => {
    levels[number(supply.rail)] == 0 or supply.after.all(first => levels[number(first)] > 0)
  }))
}

// `switches` says whether each chip is switched on.
fn is_in_use(chips: [Chip], switches: [Bool], rail: Str) -> Bool {
  chips.any(
    chip => switches[number(chip.name)] and chip.supplies.any(supply => supply.rail == rail)
  )
}

// Tries every combination of levels that the chips accept, and returns the lowest of each rail's.
fn plain_targets(board: [Rail], chips: [Chip], switches: [Bool]) -> List<Millivolts>? {
  var choices: List<List<Millivolts>> = [[]]
  for rail in board {
    users = chips.flat_map(chip => chip.supplies.filter(supply => supply.rail == rail.name))
    var in_range = rail.settings.filter(level => users.all(user => user.low <= level <= user.high))
    if users.is_empty() { in_range.clear() }
    if not is_in_use(chips, switches, rail.name) { in_range.push(0) }
    choices = choices.flat_map(choice => in_range.map(level => choice + [level]))
  }

  choices.retain(choice => keeps_gaps(chips, choice) and keeps_orders(chips, choice))
  var lowest = List<Millivolts>()
  for i in 0..board.size { lowest.push(try choices.map(choice => choice[i]).min()) }
  lowest
}

data Command { at: Duration, rail: Size, from: Millivolts, to: Millivolts, is_lost: Bool }

// Stands between the sequencer and the simulator, and checks the voltages whenever they may have
// changed.
type Probe {
  hardware: Simulator,
  board: List<Rail>,
  chips: List<Chip>,
  // Each rail's speed while it's healthy, which is enough for any step within its `max_step`.
  slews: List<Slew>,
  commanded: List<Millivolts>,
  referee: Referee,
  // How long the sequencer oversleeps, so that several things can happen before it wakes.
  lateness: Duration,
  commands: List<Command> = [],
  // No sequencer can keep a real gap once a rail has collapsed, is too slow for its timeout, or has
  // missed a command.
  may_stray: Bool = false,
  broken: Set<Text> = Set(),
  // How many more offs the bus delivers before it loses one.
  offs_before_loss: Size? = none,
}

Probe is Regulators {
  fn set(edit self, rail: Size, millivolts: Millivolts) {
    is_starting_up = millivolts > 0 and @commanded.all(level => level == 0)
    for other, level in @real() {
      // One switch may start a rail while an unrelated one is still on its step to off.
      is_stopping = @commands.any(command => command.rail == other and command.from > 0)
      if is_starting_up and level > 0 and not is_stopping {
        panic("the board was powered up over a live rail: {@real()}")
      }
    }

    if millivolts == 0 and @commanded[rail] > 0 and not @referee.is_quick { @check_stop(rail) }

    is_lost = millivolts == 0 and @offs_before_loss == 0
    if millivolts == 0 and @offs_before_loss is some(n) { @offs_before_loss = Size.of(n - 1) }
    if not is_lost {
      with Regulators = edit @hardware { Regulators.set(rail, millivolts) }
    }

    command = Command { at: @time(), rail, from: @commanded[rail], to: millivolts, is_lost }
    @may_stray |= is_lost or @is_too_far(command)
    @commands.push(command)
    @commanded[rail] = millivolts
    @referee.see_command(@time(), rail, millivolts)
    @check()
  }

  fn now(self) -> Duration { @time() }

  fn wait(edit self, until: Duration) -> Wakeup {
    if @referee.has_failed and until > @time() { @check_none_rises() }
    @referee.see_wait(@time(), until)
    var wakeup = @sleep(until)
    awake_at = wakeup.at + @lateness
    while wakeup.at < awake_at {
      more = @sleep(awake_at)
      wakeup = Wakeup { at: more.at, interrupts: wakeup.interrupts + more.interrupts }
    }

    @referee.see_wakeup(wakeup)
    wakeup
  }
}

// A rail is only turned off once the healthy ones after it are really off, even if an off was lost.
fn Probe.check_stop(self, rail: Size) {
  for then in @referee.followers(rail) {
    if @real()[then] > 0 and not @broken.has(@board[then].name) {
      panic("rail {rail} was turned off under rail {then}: {@real()}")
    }
  }
}

// Once a failure is known, no healthy rail is left to climb while the sequencer sleeps.
fn Probe.check_none_rises(self) {
  for rail, level in @real() {
    if level < @commanded[rail] and not @broken.has(@board[rail].name) {
      panic("rail {rail} was left rising after a failure: {@real()}")
    }
  }
}

// Whether a quick power-down's command takes even a healthy rail longer than its timeout.
fn Probe.is_too_far(self, command: Command) -> Bool {
  @referee.is_quick
    and (command.from - command.to) * 1ms > @slews[command.rail] * @board[command.rail].timeout
}

fn Probe.sleep(edit self, until: Duration) -> Wakeup {
  wakeup = with Regulators = edit @hardware { Regulators.wait(until) }
  @check()
  wakeup
}

fn Probe.time(self) -> Duration { time_on(@hardware) }

fn Probe.real(self) -> List<Millivolts> {
  @board.map(rail => @hardware.output(rail.name) else panic("it has the same rails"))
}

fn Probe.check(self) {
  if not keeps_gaps(@chips, @commanded) { panic("a command broke a gap: {@commanded}") }
  if not keeps_orders(@chips, @commanded) { panic("a command broke an order: {@commanded}") }
  if @may_stray { return }

  real = @real()
  if not keeps_gaps(@chips, real) { panic("the real voltages broke a gap: {real}") }
  if not keeps_orders(@chips, real) { panic("a rail is on too early or too late: {real}") }
}

// Checks what a call commanded and reported. It began at the time `began`.
fn check_call(probe: Probe, story: Timeline, began: Duration) {
  told = story.events.filter_map(event => {
    :commanded(level) = event.what else return none
    (began + event.at, number(event.rail), level)
  })

  expect told == probe.commands.map(command => (command.at, command.rail, command.to))
  expect story.events.map(event => event.at).is_sorted()

  for command in probe.commands {
    rail = probe.board[command.rail]
    (low, high) = (min(command.from, command.to), max(command.from, command.to))
    if not probe.referee.is_quick {
      expect high - low <= rail.max_step or not rail.settings.any(level => low < level < high)
    }

    if command.from == 0 and command.to > 0 {
      check_start(probe.chips, story, rail.name, command.at - began)
    }

    if story.first_failure() is some(failure) and command.at > began + failure.at {
      expect command.to < command.from or command.to == 0
    }
  }
}

// A rail starts only when those before it have been good, at their last level, for long enough.
fn check_start(chips: [Chip], story: Timeline, rail: Str, at: Duration) {
  supplies = chips.flat_map(chip => chip.supplies)
  for first in supplies.filter(supply => supply.rail == rail).flat_map(supply => supply.after) {
    // If this call didn't move it, it settled in an earlier one. `Probe.check` sees that it's on.
    if not story.events.any(
      event => event.rail == first and event.what is :commanded(_) and event.at <= at
    ) {
      continue
    }

    settled = story.events.first_where(event => event.rail == first and event.what is :settled(_))
      else panic("rail {first} never settled")
    good = story.events.last_where(
      event => event.rail == first and event.what is :power_good(_) and event.at <= settled.at
    ) else panic("rail {first} was never good")
    expect supplies.all(supply => supply.rail != first or good.at + supply.settle <= at)
  }
}

type Call = power_up | power_down | power_down_quickly | request | switch | watch

// Something that's done to the hardware between calls.
type Tampering = break_a_rail | dip_a_rail | slow_a_rail | lose_an_off | silence_all | repair_all

type Action = call(Call) | tamper(Tampering)
type Actions = List<Action> where it.size <= 12

test "random boards keep every rule" (seed: u64, actions: Actions) {
  ending: List<Action> = [:call(:power_up), :call(:request), :call(:power_down)]
  check_board(seed, [Action.call(:power_up)].list() + actions + ending)
}

// Few of the generated lists have a rail fail while others are still on their way.
test "random boards keep every rule when rails break just before a ramp" {
  ramp = each(Call.power_up, :request, :power_down, :power_down_quickly)
  first = if ramp is :power_up { Call.power_down } else { :power_up }
  damage = each(Tampering.break_a_rail, :dip_a_rail, :silence_all)
  check_boards(500, [:call(first), :tamper(damage), :tamper(:break_a_rail), :call(ramp)])
}

// Nor do many of them retry after a power-down that left rails unconfirmed.
test "random boards keep every rule when a failed power-down is followed by retries" {
  damage = each(Tampering.slow_a_rail, :silence_all)
  between = each(Action.call(:watch), :call(:request), :call(:power_down), :tamper(:repair_all))
  check_boards(200, [
    :call(:power_up),
    :tamper(damage),
    :tamper(:slow_a_rail),
    :call(:power_down),
    between,
    :call(:power_up),
    :tamper(:repair_all),
    :call(:power_up),
    :call(:power_up),
  ])
}

// Nor do many start some rails while they stop others, or have one fail just then.
test "random boards keep every rule while their chips are switched" {
  between = each(
    Action.call(:watch),
    :tamper(:break_a_rail),
    :tamper(:dip_a_rail),
    :tamper(:slow_a_rail),
    :tamper(:silence_all),
  )
  check_boards(500, [
    :call(:switch),
    :call(:power_up),
    :call(:switch),
    :call(:request),
    :call(:switch),
    between,
    :call(:switch),
    :call(:switch),
    :tamper(:repair_all),
    :call(:power_up),
    :call(:switch),
  ])
}

test "random boards keep every rule through a quick power-down and its retries" {
  between = each(
    Action.call(:watch),
    :call(:switch),
    :tamper(:break_a_rail),
    :tamper(:slow_a_rail),
    :tamper(:silence_all),
  )
  quickly = Action.call(:power_down_quickly)
  check_boards(500, [
    :call(:power_up),
    between,
    quickly,
    quickly,
    :tamper(:repair_all),
    quickly,
    :call(:power_up),
    :call(:power_down),
  ])
}

test "random boards keep every rule when the bus loses an off" {
  between = each(Action.call(:watch), :tamper(:break_a_rail), :tamper(:dip_a_rail))
  ramp = each(Call.power_up, :power_down, :switch, :watch)
  first = if ramp is :power_up { Call.power_down } else { :power_up }
  check_boards(300, [
    :call(first),
    :tamper(:lose_an_off),
    between,
    :call(ramp),
    :tamper(:repair_all),
    :call(:power_up),
  ])
}

test "a board keeps every rule when a healthy rail is too slow for a quick power-down" {
  calls = [Call.power_up, :power_down_quickly, :power_up, :power_down]
  check_board(708, calls.map(call => Action.call(call)))
}

fn check_boards(count: Size, actions: [Action]) {
  for seed in 0..count { check_board(u64(seed), actions) }
}

// One stream of numbers draws the board and then each action's details, so a change in the order
// of the draws changes what every seed tests.
fn check_board(seed: u64, actions: [Action]) {
  var rng = random.new(seed)
  var bench = Bench.draw(edit rng)
  for action in actions {
    match action {
      :tamper(tampering) => bench.probe.tamper(edit rng, tampering)
      :call(call) => bench.try_call(bench.draw_attempt(edit rng, call))
    }
  }
}

// A sequencer on a random board, and the state that it ought to be in.
type Bench {
  board: List<Rail>,
  power: Sequencer,
  probe: Probe,
  chips: List<Chip>,
  switches: List<Bool>,
  is_running: Bool = false,
}

// A call and its arguments, with the ranges and switches that it leaves if it works.
data Attempt {
  call: Call,
  requests: List<Request> = [],
  changes: List<Switch> = [],
  chips: List<Chip>,
  switches: List<Bool>,
}

fn Bench.draw(edit rng: Rng) -> Bench {
  board = List.filled_by(rng.between(1, 4), i => random_rail(edit rng, "{i}"))
  chips = List.filled_by(rng.between(1, 3), i => random_chip(edit rng, "{i}", board))
  var hardware = Simulator.new(board, command_time: rng.below(3) * 7us)
  slews = board.map(_ => Slew(rng.between(400, 5000)))
  for i, rail in board { hardware.set_slew(rail.name, slews[i]) }

  off = List<Millivolts>.filled(board.size, 0)
  referee = Referee.new(board, chips, 0s, off, off)
  lateness = if rng.chance(0.3) { rng.below(400) * 1us } else { 0s }
  Bench {
    board,
    power: Sequencer.new(board, chips),
    probe: Probe { hardware, board, chips, slews, commanded: off, referee, lateness },
    chips,
    switches: List.filled(chips.size, true),
  }
}

fn Probe.tamper(edit self, edit rng: Rng, tampering: Tampering) {
  match tampering {
    :break_a_rail => {
      rail = @pick_rail_to_break(edit rng)
      fault = random_fault(edit rng, @time())
      @hardware.set_fault(rail, fault)
      @may_stray |= fault is :collapses_at(_)
    }
    // It reports lost power, and then goes on answering its commands.
    :dip_a_rail => {
      rail = @pick_rail_to_break(edit rng)
      @hardware.set_fault(rail, :collapses_at(@time()))
      @hardware.set_fault(rail, none)
      @may_stray = true
    }
    :slow_a_rail => {
      rail = @pick_rail_to_break(edit rng)
      @hardware.set_slew(rail, rng.between(10, 150))
      @may_stray = true
    }
    :lose_an_off => @offs_before_loss = rng.below(@board.size)
    :silence_all => for rail in @board {
      @hardware.set_fault(rail.name, :silent)
      @broken.add(rail.name)
    }
    :repair_all => {
      for rail in @board { @hardware.set_fault(rail.name, none) }
      if not @may_stray { @broken.clear() }
    }
  }
}

fn Probe.pick_rail_to_break(edit self, edit rng: Rng) -> Text {
  rail = @board[rng.below(@board.size)].name
  @broken.add(rail)
  rail
}

fn Bench.draw_attempt(self, edit rng: Rng, call: Call) -> Attempt {
  var attempt = Attempt { call, chips: @chips, switches: @switches }
  match call {
    :request => for edit chip in attempt.chips {
      edit supply = chip.supplies[rng.below(chip.supplies.size)]
      (supply.low, supply.high) = random_range(edit rng)
      attempt.requests.push(wants(chip.name, supply.rail, supply.low, supply.high))
    }
    :switch => for _ in 0..rng.below(6) {
      (chip, is_on) = (rng.below(@chips.size), rng.chance(0.4))
      attempt.switches[chip] = is_on
      attempt.changes.push(Switch { chip: @chips[chip].name, is_on })
    }
    :power_up | :power_down | :power_down_quickly | :watch => {}
  }

  attempt
}

// Makes a call, and checks what it did against the plain model.
fn Bench.try_call(edit self, attempt: Attempt) {
  call = attempt.call
  all_on = List.filled(@chips.size, true)
  suits_every_chip = plain_targets(@board, attempt.chips, all_on) is not none
  targets = plain_targets(@board, attempt.chips, attempt.switches)
  off = List<Millivolts>.filled(@board.size, 0)
  ends_on = call is :power_up or (@is_running and call is not :power_down | :power_down_quickly)

  began = @probe.time()
  @probe.begin_call(call, @chips, goal: if ends_on { targets else off } else { off })
  story = @make_call(attempt) catch refusal {
    // Whether a ramp exists is compared with a search in core/steps.tests.
    expect suits_every_chip == (refusal is :no_safe_ramp(_))
    expect @probe.commands.is_empty() and call is not :switch
    return
  }

  check_call(@probe, story, began)
  @probe.referee.see_return(story)
  if story.first_failure() is some(failure) {
    expect @probe.explains(failure)
    @is_running = false
  } else {
    if call is :power_up | :request { expect suits_every_chip }
    @is_running = ends_on
    @chips = attempt.chips
    @switches = attempt.switches
  }

  expect @probe.commanded == if @is_running { targets } else { off }
  @check_at_rest()
}

// Brings in a new referee, who takes over the unconfirmed rails from the last.
fn Probe.begin_call(edit self, call: Call, chips: [Chip], goal: [Millivolts]) {
  next =
    Referee.new(@board, chips, @time(), @commanded, goal, is_quick: call is :power_down_quickly)
  previous = replace(edit @referee, next)
  @referee.follow(previous, must_repeat: call is :power_up | :power_down | :power_down_quickly)
  @commands.clear()
}

fn Bench.make_call(edit self, attempt: Attempt) -> Timeline fails Refusal {
  with Regulators = edit @probe {
    match attempt.call {
      :power_up => @power.power_up()
      :power_down => @power.power_down()
      :power_down_quickly => @power.power_down_quickly()
      :request => @power.request(attempt.requests)
      :switch => @power.switch(attempt.changes)
      :watch => @power.watch(1ms)
    }
  }
}

// Whether the rail that's blamed was broken, or else its command was lost or went too far.
fn Probe.explains(self, failure: Event) -> Bool {
  @broken.has(failure.rail) or @commands.any(command => {
    (command.is_lost or @is_too_far(command))
      and command.rail == number(failure.rail)
      and failure.what == :timed_out(command.to)
  })
}

// Checks the voltages between calls, and what the sequencer says about its chips and held rails.
fn Bench.check_at_rest(self) {
  if not @probe.may_stray { expect @probe.real() == @probe.commanded }
  expect @chips.all(chip => @power.is_switched_on(chip.name) == @switches[number(chip.name)])
  expect @power.held_rails() == @board
    .map(rail => rail.name)
    .filter(rail => @probe.commanded[number(rail)] > 0 and not is_in_use(@chips, @switches, rail))
}
