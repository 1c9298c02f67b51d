// Drives random boards through random calls and faults, as a user of the package would, and holds
// every command to the rules in NOTES.md. It shares no logic with the package.

import rails { Chip, Gap, Millivolts, Rail, Request, Sequencer, Supply, Switch, Timeline }
import random { Rng }
import rails/regulators { Regulators, Wakeup }
import rails/simulator { Fault, Simulator, Slew }
import ./referee { Referee, number }
import ./support/helpers { time_on }

fn random_rail(edit rng: Rng, name: Str) -> Rail {
  settings = rails.evenly_spaced(rng.between(1, 2) * 100, 800, rng.between(1, 2) * 100)
  Rail { name, settings, max_step: rng.between(0, 4) * 75, timeout: 1ms + rng.below(500) * 1us }
}

fn random_range(edit rng: Rng) -> (Millivolts, Millivolts) {
  (rng.below(650), if rng.chance(0.15) { rng.below(800) } else { 800 })
}

fn random_chip(edit rng: Rng, name: Str, board: [Rail]) -> Chip {
  var chip = Chip { name, supplies: [] }
  for rail in rng.sample(board, rng.between(1, board.size)) {
    (low, high) = random_range(edit rng)
    var supply = Supply { rail: rail.name, low, high, settle: rng.below(3) * 100us }
    for earlier in chip.supplies {
      if rng.chance(0.15) { supply.after.push(earlier.rail) }
      if rng.chance(0.3) {
        chip.gaps.push(Gap { a: earlier.rail, b: rail.name, limit: rng.between(150, 700) })
      }
    }

    chip.supplies.push(supply)
  }

  chip
}

fn random_fault(edit rng: Rng, now: Duration) -> Fault {
  match rng.below(3) {
    0 => :stalls_at(rng.below(800))
    1 => :collapses_at(now + rng.below(1000) * 1us)
    else => :silent
  }
}

fn keeps_gaps(chips: [Chip], levels: [Millivolts]) -> Bool {
  chips.all(
    chip => chip.gaps.all(gap => (levels[number(gap.a)] - levels[number(gap.b)]).abs() <= gap.limit)
  )
}

fn keeps_orders(chips: [Chip], levels: [Millivolts]) -> Bool {
  chips.all(chip => chip.supplies.all(supply => {
    levels[number(supply.rail)] == 0 or supply.after.all(first => levels[number(first)] > 0)
  }))
}

// `switches` says whether each chip is switched on.
fn is_in_use(chips: [Chip], switches: [Bool], rail: Str) -> Bool {
  chips.any(
    chip => switches[number(chip.name)] and chip.supplies.any(supply => supply.rail == rail)
  )
}

// Tries every combination of levels that the chips accept, and returns the lowest of each rail's.
fn plain_targets(board: [Rail], chips: [Chip], switches: [Bool]) -> List<Millivolts>? {
  var choices: List<List<Millivolts>> = [[]]
  for rail in board {
    users = chips.flat_map(chip => chip.supplies.filter(supply => supply.rail == rail.name))
    var in_range = rail.settings.filter(level => users.all(user => user.low <= level <= user.high))
    if users.is_empty() { in_range.clear() }
    if not is_in_use(chips, switches, rail.name) { in_range.push(0) }
    choices = choices.flat_map(choice => in_range.map(level => choice + [level]))
  }

  choices.retain(choice => keeps_gaps(chips, choice) and keeps_orders(chips, choice))
  var lowest = List<Millivolts>()
  for i in 0..board.size { lowest.push(try choices.map(choice => choice[i]).min()) }
  lowest
}

data Command { at: Duration, rail: Size, from: Millivolts, to: Millivolts, is_lost: Bool }

// Stands between the sequencer and the simulator, and checks the voltages whenever they may have
// changed.
type Probe {
  hardware: Simulator,
  board: List<Rail>,
  chips: List<Chip>,
  // Each rail's speed while it's healthy, which is enough for any step within its `max_step`.
  slews: List<Slew>,
  commanded: List<Millivolts>,
  referee: Referee,
  // How long the sequencer oversleeps, so that several things can happen before it wakes.
  lateness: Duration,
  commands: List<Command> = [],
  // No sequencer can keep a real gap once a rail has collapsed, is too slow for its timeout, or has
  // missed a command.
  may_stray: Bool = false,
  broken: Set<Text> = Set(),
  // How many more offs the bus delivers before it loses one.
  offs_before_loss: Size? = none,
}

Probe is Regulators {
  fn set(edit self, rail: Size, millivolts: Millivolts) {
    is_starting_up = millivolts > 0 and @commanded.all(level => level == 0)
    for other, level in @real() {
      // One switch may start a rail while an unrelated one is still on its step to off.
      is_stopping = @commands.any(command => command.rail == other and command.from > 0)
      if is_starting_up and level > 0 and not is_stopping {
        panic("the board was powered up over a live rail: {@real()}")
      }
    }

    if millivolts == 0 and @commanded[rail] > 0 and not @referee.is_quick { @check_stop(rail) }

    is_lost = millivolts == 0 and @offs_before_loss == 0
    if millivolts == 0 and @offs_before_loss is some(n) { @offs_before_loss = Size.of(n - 1) }
    if not is_lost {
      with Regulators = edit @hardware { Regulators.set(rail, millivolts) }
    }

    command = Command { at: @time(), rail, from: @commanded[rail], to: millivolts, is_lost }
    @may_stray |= is_lost or @is_too_far(command)
    @commands.push(command)
    @commanded[rail] = millivolts
    @referee.see_command(@time(), rail, millivolts)
    @check()
  }

  fn now(self) -> Duration { @time() }

  fn wait(edit self, until: Duration) -> Wakeup {
    if @referee.has_failed and until > @time() { @check_none_rises() }
    @referee.see_wait(@time(), until)
    var wakeup = @sleep(until)
    awake_at = wakeup.at + @lateness
    while wakeup.at < awake_at {
      more = @sleep(awake_at)
      wakeup = Wakeup { at: more.at, interrupts: wakeup.interrupts + more.interrupts }
    }

    @referee.see_wakeup(wakeup)
    wakeup
  }
}

// A rail is only turned off once the healthy ones after it are really off, even if an off was lost.
fn Probe.check_stop(self, rail: Size) {
  for then in @referee.followers(rail) {
    if @real()[then] > 0 and not @broken.has(@board[then].name) {
      panic("rail {rail} was turned off under rail {then}: {@real()}")
    }
  }
}

// Once a failure is known, no healthy rail is left to climb while the sequencer sleeps.
fn Probe.check_none_rises(self) {
  for rail, level in @real() {
    if level < @commanded[rail] and not @broken.has(@board[rail].name) {
      panic("rail {rail} was left rising after a failure: {@real()}")
    }
  }
}

// Whether a quick power-down's command takes even a healthy rail longer than its timeout.
fn Probe.is_too_far(self, command: Command) -> Bool {
  @referee.is_quick
    and (command.from - command.to) * 1ms > @slews[command.rail] * @board[command.rail].timeout
}

fn Probe.sleep(edit self, until: Duration) -> Wakeup {
  wakeup = with Regulators = edit @hardware { Regulators.wait(until) }
  @check()
  wakeup
}

fn Probe.time(self) -> Duration { time_on(@hardware) }

fn Probe.real(self) -> List<Millivolts> {
  @board.map(rail => @hardware.output(rail.name) else panic("it has the same rails"))
}

fn Probe.check(self) {
  if not keeps_gaps(@chips, @commanded) { panic("a command broke a gap: {@commanded}") }
  if not keeps_orders(@chips, @commanded) { panic("a command broke an order: {@commanded}") }
  if @may_stray { return }

  real = @real()
  if not keeps_gaps(@chips, real) { panic("the real voltages broke a gap: {real}") }
  if not keeps_orders(@chips, real) { panic("a rail is on too early or too late: {real}") }
}

// Checks what a call commanded and reported. It began at the time `began`.
fn check_call(probe: Probe, story: Timeline, began: Duration) {
  told = story.events.filter_map(event => {
    :commanded(level) = event.what else return none
    (began + event.at, number(event.rail), level)
  })

  expect told == probe.commands.map(command => (command.at, command.rail, command.to))
  expect story.events.map(event => event.at).is_sorted()

  for command in probe.commands {
    rail = probe.board[command.rail]
    (low, high) = (min(command.from, command.to), max(command.from, command.to))
    if not probe.referee.is_quick {
      expect high - low <= rail.max_step or not rail.settings.any(level => low < level < high)
    }

    if command.from == 0 and command.to > 0 {
      check_start(probe.chips, story, rail.name, command.at - began)
    }

    if story.first_failure() is some(failure) and command.at > began + failure.at {
      expect command.to < command.from or command.to == 0
    }
  }
}

// A rail starts only when those before it have been good, at their last level, for long enough.
fn check_start(chips: [Chip], story: Timeline, rail: Str, at: Duration) {
  supplies = chips.flat_map(chip => chip.supplies)
  for first in supplies.filter(supply => supply.rail == rail).flat_map(supply => supply.after) {
    // If this call didn't move it, it settled in an earlier one. `Probe.check` sees that it's on.
    if not story.events.any(
      event => event.rail == first and event.what is :commanded(_) and event.at <= at
    ) {
      continue
    }

    settled = story.events.first_where(event => event.rail == first and event.what is :settled(_))
      else panic("rail {first} never settled")
    good = story.events.last_where(
      event => event.rail == first and event.what is :power_good(_) and event.at <= settled.at
    ) else panic("rail {first} was never good")
    expect supplies.all(supply => supply.rail != first or good.at + supply.settle <= at)
  }
}

type Call =
  | power_up
  | power_down
  | power_down_quickly
  | request
  | switch
  | watch
  | break_a_rail
  | dip_a_rail
  | slow_a_rail
  | lose_an_off
  | silence_all
  | repair_all

type Calls = List<Call> where it.size <= 12

test "random boards keep every rule" (seed: u64, calls: Calls) {
  check_board(seed, [Call.power_up].list() + calls + [Call.power_up, :request, :power_down])
}

// Few of the generated lists have a rail fail while others are still on their way.
test "random boards keep every rule when rails break just before a ramp" {
  ramp = each(Call.power_up, :request, :power_down, :power_down_quickly)
  first = if ramp is :power_up { Call.power_down } else { :power_up }
  damage = each(Call.break_a_rail, :dip_a_rail, :silence_all)
  for seed in 0..500 { check_board(u64(seed), [first, damage, :break_a_rail, ramp]) }
}

// Nor do many of them retry after a power-down that left rails unconfirmed.
test "random boards keep every rule when a failed power-down is followed by retries" {
  damage = each(Call.slow_a_rail, :silence_all)
  between = each(Call.watch, :request, :power_down, :repair_all)
  calls = [Call.power_up, damage, :slow_a_rail, :power_down, between, :power_up, :repair_all]
  for seed in 0..200 {
    check_board(u64(seed), calls.list() + [Call.power_up, :power_up])
  }
}

// Nor do many start some rails while they stop others, or have one fail just then.
test "random boards keep every rule while their chips are switched" {
  damage = each(Call.watch, :break_a_rail, :dip_a_rail, :slow_a_rail, :silence_all)
  calls = [Call.switch, :power_up, :switch, :request, :switch, damage, :switch, :switch]
  for seed in 0..500 {
    check_board(u64(seed), calls.list() + [Call.repair_all, :power_up, :switch])
  }
}

test "random boards keep every rule through a quick power-down and its retries" {
  damage = each(Call.watch, :switch, :break_a_rail, :slow_a_rail, :silence_all)
  calls = [Call.power_up, damage, :power_down_quickly, :power_down_quickly, :repair_all]
  for seed in 0..500 {
    check_board(u64(seed), calls.list() + [Call.power_down_quickly, :power_up, :power_down])
  }
}

test "random boards keep every rule when the bus loses an off" {
  damage = each(Call.watch, :break_a_rail, :dip_a_rail)
  ramp = each(Call.power_up, :power_down, :switch, :watch)
  first = if ramp is :power_up { Call.power_down } else { :power_up }
  for seed in 0..300 {
    check_board(u64(seed), [first, :lose_an_off, damage, ramp, :repair_all, :power_up])
  }
}

test "a board keeps every rule when a healthy rail is too slow for a quick power-down" {
  check_board(708, [Call.power_up, :power_down_quickly, :power_up, :power_down])
}

fn check_board(seed: u64, calls: [Call]) {
  var rng = random.new(seed)
  board = List.filled_by(rng.between(1, 4), i => random_rail(edit rng, "{i}"))
  var chips = List.filled_by(rng.between(1, 3), i => random_chip(edit rng, "{i}", board))
  var hardware = Simulator.new(board, command_time: rng.below(3) * 7us)
  slews = board.map(_ => Slew(rng.between(400, 5000)))
  for i, rail in board { hardware.set_slew(rail.name, slews[i]) }

  off = List<Millivolts>.filled(board.size, 0)
  var power = Sequencer.new(board, chips)
  referee = Referee.new(board, chips, 0s, off, off)
  lateness = if rng.chance(0.3) { rng.below(400) * 1us } else { 0s }
  var probe = Probe { hardware, board, chips, slews, commanded: off, referee, lateness }
  var is_on = false, switches = List.filled(chips.size, true)
  for call in calls {
    var wanted = copy chips, requests = List<Request>()
    var wanted_switches = copy switches, changes = List<Switch>()
    match call {
      :break_a_rail => {
        rail = board[rng.below(board.size)].name
        fault = random_fault(edit rng, probe.time())
        probe.hardware.set_fault(rail, fault)
        probe.may_stray |= fault is :collapses_at(_)
        probe.broken.add(rail)
        continue
      }
      // It reports lost power, and then goes on answering its commands.
      :dip_a_rail => {
        rail = board[rng.below(board.size)].name
        probe.hardware.set_fault(rail, :collapses_at(probe.time()))
        probe.hardware.set_fault(rail, none)
        probe.may_stray = true
        probe.broken.add(rail)
        continue
      }
      :slow_a_rail => {
        rail = board[rng.below(board.size)].name
        probe.hardware.set_slew(rail, rng.between(10, 150))
        probe.may_stray = true
        probe.broken.add(rail)
        continue
      }
      :lose_an_off => {
        probe.offs_before_loss = rng.below(board.size)
        continue
      }
      :silence_all => {
        for rail in board {
          probe.hardware.set_fault(rail.name, :silent)
          probe.broken.add(rail.name)
        }

        continue
      }
      :repair_all => {
        for rail in board { probe.hardware.set_fault(rail.name, none) }
        if not probe.may_stray { probe.broken.clear() }
        continue
      }
      :request => for edit chip in wanted {
        edit supply = chip.supplies[rng.below(chip.supplies.size)]
        (supply.low, supply.high) = random_range(edit rng)
        requests.push(Request {
          chip: chip.name,
          rail: supply.rail,
          low: supply.low,
          high: supply.high,
        })
      }
      :switch => for _ in 0..rng.below(6) {
        (chip, to_on) = (rng.below(chips.size), rng.chance(0.4))
        wanted_switches[chip] = to_on
        changes.push(Switch { chip: chips[chip].name, is_on: to_on })
      }
      :power_up | :power_down | :power_down_quickly | :watch => {}
    }

    targets = plain_targets(board, wanted, wanted_switches)
    suits_every_chip = plain_targets(board, wanted, List.filled(chips.size, true)) is not none
    began = probe.time()
    is_quick = call is :power_down_quickly
    turns_off = is_quick or call is :power_down
    ends_on = call is :power_up or (is_on and not turns_off)
    goal = if ends_on { targets else off } else { off }
    previous =
      replace(edit probe.referee, Referee.new(board, chips, began, probe.commanded, goal, is_quick))
    probe.referee.follow(previous, must_repeat: call is :power_up or turns_off)
    probe.commands.clear()
    story = with Regulators = edit probe {
      match call {
        :power_up => power.power_up()
        :request => power.request(requests)
        :switch => power.switch(changes)
        :watch => power.watch(1ms)
        :power_down_quickly => power.power_down_quickly()
        else => power.power_down()
      }
    } catch refusal {
      // Whether a ramp exists is compared with a search in core/steps.tests.
      expect suits_every_chip == (refusal is :no_safe_ramp(_))
      expect probe.commands.is_empty() and call is not :switch
      continue
    }

    check_call(probe, story, began)
    probe.referee.see_return(story)
    if story.first_failure() is some(failure) {
      expect probe.broken.has(failure.rail) or probe.commands.any(command => {
        (command.is_lost or probe.is_too_far(command))
          and command.rail == number(failure.rail)
          and failure.what == :timed_out(command.to)
      })

      is_on = false
    } else {
      if call is :power_up | :request { expect suits_every_chip }
      is_on = ends_on
      chips = wanted
      switches = wanted_switches
    }

    expect probe.commanded == if is_on { targets } else { off }
    if not probe.may_stray { expect probe.real() == probe.commanded }
    expect chips.all(chip => power.is_switched_on(chip.name) == switches[number(chip.name)])
    expect power.held_rails() == board
      .map(rail => rail.name)
      .filter(rail => probe.commanded[number(rail)] > 0 and not is_in_use(chips, switches, rail))
  }
}
