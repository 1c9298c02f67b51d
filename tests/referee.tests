// Follows one call of a sequencer from the regulators' side, and holds it to the rules about time.
// It sees only the commands, waits and interrupts, so it doesn't rely on the call's own timeline.

import rails { Chip, Event, Happening, Millivolts, Rail, Supply, Timeline }
import rails/regulators { Wakeup }

// Rails and chips are named after their positions.
pub fn number(name: Str) -> Size { name.to_int() else panic("names are numbers") }

pub type Referee {
  board: List<Rail>,
  chips: List<Chip>,
  began: Duration,
  tracks: List<Track>,
  // Whether the call is a quick power-down.
  pub readonly is_quick: Bool,
  // The rail that got each command, oldest first.
  turns: List<Size> = [],
  // The rails that were rising at the first failure, and have to be turned back next, in order.
  cut_short: List<Size> = [],
  // The rails that have to get a second off after those, in order.
  second_offs: List<Size> = [],
  // What the timeline has to say.
  events: List<Event> = [],
  pub readonly has_failed: Bool = false,
  // Whether all that the call raised before it failed has come back down.
  is_undone: Bool = false,
}

data Track {
  start: Millivolts,
  level: Millivolts,
  goal: Millivolts,
  // The level that its latest command was leaving.
  previous: Millivolts = 0,
  good_by: Duration? = none,
  settled_at: Duration? = none,
  has_lost_power: Bool = false,
  // Whether a command to off has timed out, in any call, and none has been answered since.
  is_unconfirmed: Bool = false,
  owes_repeat: Bool = false,
}

pub fn Referee.new(
  board: [Rail],
  chips: [Chip],
  began: Duration,
  start: [Millivolts],
  goal: [Millivolts],
  is_quick: Bool = false,
) -> Referee {
  tracks =
    List.filled_by(board.size, i => Track { start: start[i], level: start[i], goal: goal[i] })
  Referee { board, chips, began, tracks, is_quick }
}

// Takes over the rails that the previous call left unconfirmed.
pub fn Referee.follow(edit self, previous: Referee, must_repeat: Bool) {
  for rail, track in previous.tracks {
    @tracks[rail].is_unconfirmed = track.is_unconfirmed
    @tracks[rail].owes_repeat = track.is_unconfirmed and must_repeat
  }
}

pub fn Referee.see_command(edit self, now: Duration, rail: Size, level: Millivolts) {
  if level > @tracks[rail].level and @has_unconfirmed_rail() {
    @foul("rail {rail} rose while a rail was unconfirmed")
  }

  if not @cut_short.is_empty() {
    if @cut_short.remove(0) != rail { @foul("rail {rail} went ahead of one that was rising") }
    @see_turn_back(rail, level)
  } else if not @second_offs.is_empty() {
    if @second_offs.remove(0) != rail { @foul("rail {rail} went ahead of a second off") }
    @see_repeat(rail, level)
  } else if @tracks[rail].owes_repeat {
    @see_repeat(rail, level)
  } else {
    @see_step(rail, level)
  }

  @tracks[rail].previous = replace(edit @tracks[rail].level, level)
  if level == 0 or not @tracks[rail].has_lost_power {
    @tracks[rail].good_by = now + @board[rail].timeout
  }

  @note(now, rail, :commanded(level))
}

fn Referee.see_turn_back(edit self, rail: Size, level: Millivolts) {
  if level > @tracks[rail].previous or not @levels_in_reach(rail).has(level) {
    @foul("rail {rail} should have gone back at least to where it was")
  }

  if @is_held_by_an_order(rail) or @has_busy_partner(rail) {
    @foul("rail {rail} turned back while a rail that it depends on was moving")
  }

  @turns.push(rail)
}

fn Referee.see_repeat(edit self, rail: Size, level: Millivolts) {
  if level != 0 { @foul("rail {rail} should have been commanded off again") }
  if @has_busy_partner(rail) or @followers(rail).any(then => @tracks[then].is_due_to_answer()) {
    @foul("the repeated off of rail {rail} should have waited")
  }

  @tracks[rail].owes_repeat = false
}

fn Referee.see_step(edit self, rail: Size, level: Millivolts) {
  // This goes by the order of the calls, so it covers a command at the very time of the failure.
  if @has_failed and level >= @tracks[rail].level { @foul("rail {rail} rose after a failure") }
  if not @could_step(rail) { @foul("rail {rail} should have waited") }
  if @is_quick and @levels_in_reach(rail).min() != level {
    @foul("rail {rail} didn't go as far towards off as it could")
  }

  if @partner_with_the_turn(rail) is some(partner) {
    @foul("rail {rail} took the turn of rail {partner}")
  }

  for other in 0..@tracks.size {
    if @last_turn(other) < @last_turn(rail) and @is_free_to_go(other) {
      @foul("rail {rail} took the bus from rail {other}, which had waited longer")
    }
  }

  @turns.push(rail)
}

pub fn Referee.see_wait(self, now: Duration, until: Duration) {
  if until <= now { return }
  if not @cut_short.is_empty() {
    @foul("it would sleep while a rail is rising after a failure")
  }

  if not @second_offs.is_empty() { @foul("it would sleep while a second off is due") }

  is_watching = not @has_failed and @turns.is_empty()
  if not is_watching and not @tracks.any(track => track.is_busy()) {
    @foul("it would sleep with nothing to wait for")
  }

  for rail, track in @tracks {
    if (track.good_by else track.settled_at) is some(due) and due < until {
      @foul("it would sleep past {due}, when rail {rail} is due")
    }

    if @is_free_to_go(rail) { @foul("rail {rail} was left waiting for no reason") }
    if track.owes_repeat and not @has_reason_to_delay_repeat(rail) {
      @foul("the repeated off of rail {rail} was left waiting for no reason")
    }
  }
}

pub fn Referee.see_wakeup(edit self, wakeup: Wakeup) {
  had_failed = @has_failed
  @see_interrupts(wakeup)
  for rail in List
      .filled_by(@tracks.size, i => Size(i))
      .sorted_by(i => @tracks[i].good_by else 0s) {
    if @tracks[rail].good_by is some(due) and due <= wakeup.at {
      @tracks[rail].good_by = none
      if @tracks[rail].level == 0 { @see_off_time_out(rail) }
      @note(wakeup.at, rail, :timed_out(@tracks[rail].level))
      @has_failed = true
    }
  }

  if @has_failed and not had_failed { @cut_rises_short() }
  if @has_failed { @aim_for_off() }
  for rail in 0..@tracks.size {
    if @tracks[rail].settled_at is some(due) and due <= wakeup.at {
      @tracks[rail].settled_at = none
      @note(wakeup.at, rail, :settled(@tracks[rail].level))
    }
  }
}

fn Referee.cut_rises_short(edit self) {
  for rail, edit track in @tracks {
    if track.good_by is not none and track.level > track.previous {
      track.good_by = none
      @cut_short.push(rail)
    }
  }

  @cut_short = @cut_short.sorted_by(rail => @last_turn(rail))
}

fn Referee.see_off_time_out(edit self, rail: Size) {
  comes_after_another = @users(rail).any(user => not user.after.is_empty())
  if comes_after_another and not @is_quick and not @tracks[rail].is_unconfirmed {
    @second_offs.push(rail)
  }

  @tracks[rail].is_unconfirmed = true
}

// Checks that the call left nothing unfinished, and that its timeline tells just what happened.
pub fn Referee.see_return(self, story: Timeline) {
  expect @cut_short.is_empty() and @second_offs.is_empty()
  for rail, track in @tracks {
    expect track.level == track.goal and not track.is_due_to_answer()
    expect story.events.filter(event => number(event.rail) == rail)
      == @events.filter(event => number(event.rail) == rail)
  }

  failures = @events.filter(event => event.what is :timed_out(_) | :power_lost)
  expect story.first_failure() == failures.first()
}

fn Referee.see_interrupts(edit self, wakeup: Wakeup) {
  for interrupt in wakeup.interrupts {
    match interrupt {
      :power_good(rail, level) => {
        if @tracks[rail].good_by is none or level != @tracks[rail].level { continue }

        @tracks[rail].good_by = none
        if level == 0 { @tracks[rail].is_unconfirmed = false }
        @note(wakeup.at, rail, :power_good(level))
        if level == @tracks[rail].goal and level > 0 {
          @tracks[rail].settled_at = @users(rail).map(user => wakeup.at + user.settle).max()
        }
      }
      :power_lost(rail) => if @tracks[rail].level > 0 {
        @tracks[rail].has_lost_power = true
        @tracks[rail].good_by = none
        @note(wakeup.at, rail, :power_lost)
        @has_failed = true
      }
    }
  }
}

// What the call has raised goes back first, and then everything goes off, even while a second off
// is under way. A quick power-down just carries on as if nothing had failed.
fn Referee.aim_for_off(edit self) {
  for edit track in @tracks { track.settled_at = none }
  @is_undone |= @tracks.all(track => {
    track.level <= track.start and (track.is_unconfirmed or not track.is_busy())
  })

  for edit track in @tracks {
    track.goal = if @is_undone or @is_quick { 0 } else { min(track.start, track.level) }
  }
}

fn Track.is_busy(self) -> Bool { @good_by is not none or @settled_at is not none }

fn Track.is_due_to_answer(self) -> Bool { @is_busy() or @owes_repeat }

fn Referee.has_unconfirmed_rail(self) -> Bool { @tracks.any(track => track.is_unconfirmed) }

fn Referee.has_busy_partner(self, rail: Size) -> Bool {
  @partners(rail).any(((partner, _)) => @tracks[partner].is_busy())
}

fn Referee.has_reason_to_delay_repeat(self, rail: Size) -> Bool {
  @partners(rail).any(((partner, _)) => @tracks[partner].is_due_to_answer())
    or @followers(rail).any(then => @tracks[then].is_due_to_answer())
}

fn Referee.is_free_to_go(self, rail: Size) -> Bool {
  @could_step(rail) and @partner_with_the_turn(rail) is none
}

// Returns the position of a rail's latest command, or -1 if it has had none.
fn Referee.last_turn(self, rail: Size) -> Int {
  @turns.find_last_where(turn => turn == rail) else -1
}

// Whether a rail is idle, and its gaps and orders leave it some setting that's nearer its goal.
fn Referee.could_step(self, rail: Size) -> Bool {
  track = @tracks[rail]
  if track.is_busy() or @is_held_by_an_order(rail) { return false }
  if track.goal > track.level and @has_unconfirmed_rail() { return false }

  not @levels_in_reach(rail).is_empty()
}

// Returns the levels that are nearer a rail's goal, and within its gaps.
fn Referee.levels_in_reach(self, rail: Size) -> List<Millivolts> {
  track = @tracks[rail]
  partners = @partners(rail)
  (@board[rail].settings + [0]).filter(next => {
    (track.level < next <= track.goal or track.goal <= next < track.level)
      and partners.all(((partner, limit)) => (next - @tracks[partner].level).abs() <= limit)
  })
}

fn Referee.is_held_by_an_order(self, rail: Size) -> Bool {
  for chip in @chips {
    for supply in chip.supplies {
      for earlier in supply.after {
        (first, then) = (@tracks[number(earlier)], @tracks[number(supply.rail)])
        is_starting = rail == number(supply.rail) and then.level == 0
        is_stopping = rail == number(earlier) and first.goal == 0
        if is_starting and (first.level != first.goal or first.is_busy()) { return true }
        if is_stopping and (then.level != 0 or then.is_busy()) { return true }
      }
    }
  }

  false
}

// Returns a coupled rail that's in the middle of a step, or that could take one and hasn't had a
// turn since this rail's last.
fn Referee.partner_with_the_turn(self, rail: Size) -> Size? {
  own_turn = @turns.find_last_where(turn => turn == rail)
  for (partner, _) in @partners(rail) {
    is_owed = own_turn is some(turn) and not @turns[turn..].has(partner) and @could_step(partner)
    if is_owed or @tracks[partner].good_by is not none { return partner }
  }

  none
}

// Returns each rail that this one is coupled to, with their limit.
fn Referee.partners(self, rail: Size) -> List<(Size, Millivolts)> {
  @chips.flat_map(chip => chip.gaps.filter_map(gap => {
    if number(gap.a) == rail { return (number(gap.b), gap.limit) }
    if number(gap.b) == rail { return (number(gap.a), gap.limit) }
    none
  }))
}

// Returns each rail that has to come after this one.
pub fn Referee.followers(self, rail: Size) -> List<Size> {
  @chips.flat_map(chip => chip.supplies.filter_map(supply => {
    if supply.after.any(first => number(first) == rail) { number(supply.rail) } else { none }
  }))
}

fn Referee.users(self, rail: Size) -> List<Supply> {
  @chips.flat_map(chip => chip.supplies.filter(supply => number(supply.rail) == rail))
}

fn Referee.note(edit self, now: Duration, rail: Size, what: Happening) {
  @events.push(Event { at: now - @began, rail: @board[rail].name, what })
}

fn Referee.foul(self, what: Str) -> never {
  panic("{what}, after:\n{Timeline { events: @events }}")
}
