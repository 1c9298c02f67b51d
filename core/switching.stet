// Which chips are switched on, and which rails that lets the board do without.

import ./board { Board }
import ./ladder { Millivolts }
import ./ranges { Demand }
import ./refusal { Refusal }

// Whether each chip is switched on, by its name.
pub type Switches = Map<Text, Bool>

// A chip, and whether it's to be switched on or off.
pub data Switch { chip: Text, is_on: Bool }

// Returns the switches with these changes made. If several name the same chip, the last one counts.
pub fn with_changes(switches: Switches, changes: [Switch]) -> Switches fails Refusal {
  claim if changes.first_where(change => not switches.has(change.chip)) is some(unknown) {
    fails :unknown_chip(name) and name == unknown.chip
  } else {
    succeeds and has_last_changes(switches, changes, result)
  }

  var changed = copy switches
  for change in changes {
    if not switches.has(change.chip) { fail :unknown_chip(change.chip) }
    changed[change.chip] = change.is_on
  }

  changed
}

// Whether each chip got the last change that names it, or stayed as it was if none does.
pub spec fn has_last_changes(was: Switches, changes: [Switch], now: Switches) -> Bool {
  every chip: Text {
    if changes.last_where(change => change.chip == chip) is some(change) {
      now.get(chip) == change.is_on
    } else {
      now.get(chip) == was.get(chip)
    }
  }
}

// Whether these levels keep every gap and order, and each chip has each of its rails in range, or
// else is switched off and has that rail off.
pub spec fn allows(
  board: Board,
  demands: [Demand],
  switches: Switches,
  levels: [Millivolts],
) -> Bool {
  board.is_safe(levels) and every d in demands {
    d.rail < levels.size
      and if levels[d.rail] == 0 {
        switches.get(d.chip) != true
      } else {
        d.low <= levels[d.rail] <= d.high
      }
  }
}

// Whether no allowed choice has any rail lower than these levels do.
spec fn is_lower_bound(
  board: Board,
  demands: [Demand],
  switches: Switches,
  levels: [Millivolts],
) -> Bool {
  every other: List<Millivolts> {
    if allows(board, demands, switches, other) {
      levels.size == other.size and every i in 0..levels.size { levels[i] <= other[i] }
    }
  }
}

pub spec fn is_lowest(
  board: Board,
  demands: [Demand],
  switches: Switches,
  levels: [Millivolts],
) -> Bool {
  allows(board, demands, switches, levels) and is_lower_bound(board, demands, switches, levels)
}

// Returns the allowed choice in which every rail is as low as it can be. It starts with just the
// rails of the chips that are switched on, and raises others as far as a gap or an order forces it.
pub fn lowest_allowed(board: Board, demands: [Demand], switches: Switches) -> List<Millivolts> {
  proved require every d in demands { d.rail < board.rails.size }
  proved require any levels: List<Millivolts> { allows(board, demands, switches, levels) }

  claim is_lowest(board, demands, switches, result)

  floors = floors_of(board, demands)
  var levels = board.all_off()
  for done, d in demands {
    invariant is_on_the_way(board, demands, switches, floors, levels)
    invariant every e in demands[..done] { switches.get(e.chip) != true or levels[e.rail] > 0 }

    if switches.get(d.chip) == true {
      levels[d.rail] = board.rails[d.rail].ladder.round_up(floors[d.rail])
    }
  }

  var has_risen = true
  while has_risen {
    invariant is_on_the_way(board, demands, switches, floors, levels)
    invariant every d in demands { switches.get(d.chip) != true or levels[d.rail] > 0 }
    invariant has_risen or every i, level in levels { is_enough(board, levels, i, level) }

    has_risen = false
    for rail, wired in board.rails {
      invariant is_on_the_way(board, demands, switches, floors, levels)
      invariant every d in demands { switches.get(d.chip) != true or levels[d.rail] > 0 }
      invariant has_risen or every i in 0..rail { is_enough(board, levels, i, levels[i]) }

      needed = needed_by_others(board, levels, rail)
      if levels[rail] < needed {
        levels[rail] = wired.ladder.round_up(max(needed, floors[rail]))
        has_risen = true
      }
    }
  }

  levels
}

// Returns the least voltage that all of each rail's users accept, apart from off.
fn floors_of(board: Board, demands: [Demand]) -> List<Millivolts> {
  proved require every d in demands { d.rail < board.rails.size }

  claim result.size == board.rails.size
  claim every d in demands { result[d.rail] >= d.low }
  claim every rail, floor in result {
    floor == 1 or any d in demands { d.rail == rail and d.low == floor > 1 }
  }

  var floors = List<Millivolts>.filled(board.rails.size, 1)
  for d in demands { floors[d.rail] = max(floors[d.rail], d.low) }
  floors
}

// Returns the least voltage that a rail needs, for the sake of its partners and the rails after it.
fn needed_by_others(board: Board, levels: [Millivolts], rail: Size) -> Millivolts {
  proved require levels.size == board.rails.size, rail < levels.size

  claim every level: Millivolts { is_enough(board, levels, rail, level) == (level >= result) }

  wired = board.rails[rail]
  is_relied_on = wired.orders.any(order => order.first == rail and levels[order.then] > 0)
  var needed: Millivolts = if is_relied_on { 1 } else { 0 }
  for done, c in wired.couplings {
    invariant needed > 0 or not is_relied_on
    invariant every e in wired.couplings[..done] { needed >= levels[e.other(rail)] - e.limit }
    invariant every level: Millivolts {
      level >= needed or not is_enough(board, levels, rail, level)
    }

    needed = max(needed, levels[c.other(rail)] - c.limit)
  }

  needed
}

// Whether a rail at this level wouldn't be too far below a partner, or off with one after it on.
spec fn is_enough(board: Board, levels: [Millivolts], rail: Int, level: Millivolts) -> Bool {
  levels.size == board.rails.size
    and (every o in board.orders { o.first != rail or levels[o.then] == 0 or level > 0 })
    and every c in board.couplings {
      (c.a != rail or levels[c.b] - level <= c.limit)
        and (c.b != rail or levels[c.a] - level <= c.limit)
    }
}

// Whether no rail has been raised too far, and each one that's on has reached its floor.
spec fn is_on_the_way(
  board: Board,
  demands: [Demand],
  switches: Switches,
  floors: [Millivolts],
  levels: [Millivolts],
) -> Bool {
  board.can_give(levels)
    and is_lower_bound(board, demands, switches, levels)
    and floors.size == levels.size
    and every i, level in levels { level == 0 or level >= floors[i] }
}
