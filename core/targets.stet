// Chooses the voltage that each rail settles at.
//
// That's asked in two ways. Refusals go by the levels with every chip on, and a running board goes
// by its switches. Both turn on the rails that the chips need, and then have core/raising raise any
// others that the gaps and orders force up.

part targets_proofs

import ./board { Board }
import ./ladder { Millivolts }
import ./raising { is_nowhere_above, keeps_floors, raise_rail, raise_to_keep }
import ./ranges { Demand }
import ./refusal { Refusal }
import ./switching { Switches }

// Whether the regulators can give these voltages, and every chip accepts them.
spec fn suits_every_chip(board: Board, demands: [Demand], levels: [Millivolts]) -> Bool {
  board.can_give(levels) and board.keeps_gaps(levels) and every d in demands {
    d.rail < levels.size and levels[d.rail] > 0 and d.low <= levels[d.rail] <= d.high
  }
}

pub spec fn is_lowest_for_every_chip(
  board: Board,
  demands: [Demand],
  levels: [Millivolts],
) -> Bool {
  suits_every_chip(board, demands, levels) and every other: List<Millivolts> {
    if suits_every_chip(board, demands, other) { is_nowhere_above(levels, other) }
  }
}

pub spec fn accepts_nothing(board: Board, demands: [Demand]) -> Bool {
  every levels: List<Millivolts> { not suits_every_chip(board, demands, levels) }
}

// Whether these levels keep every gap and order, and each chip has each of its rails in range, or
// else is switched off and has that rail off.
pub spec fn suits_switches(
  board: Board,
  demands: [Demand],
  switches: Switches,
  levels: [Millivolts],
) -> Bool {
  board.is_safe(levels) and every d in demands {
    d.rail < levels.size
      and if levels[d.rail] == 0 {
        switches.get(d.chip) != true
      } else {
        d.low <= levels[d.rail] <= d.high
      }
  }
}

pub spec fn is_lowest_for_switches(
  board: Board,
  demands: [Demand],
  switches: Switches,
  levels: [Millivolts],
) -> Bool {
  suits_switches(board, demands, switches, levels) and every other: List<Millivolts> {
    if suits_switches(board, demands, switches, other) { is_nowhere_above(levels, other) }
  }
}

// Returns the lowest levels with every chip switched on, or fails with the reason that there are
// none. Every rail that's used is on then, so the orders have no say.
pub fn lowest_for_every_chip(board: Board, demands: [Demand]) -> List<Millivolts> fails Refusal {
  proved require every d in demands { d.rail < board.rails.size }

  claim if succeeds {
    is_lowest_for_every_chip(board, demands, result)
  } else {
    accepts_nothing(board, demands)
  }

  // A refusal names a rail that's part of the conflict.
  claim if fails :no_common_setting(name) { has_no_common_setting(board, demands, name) }
  claim if fails :no_setting_within_gap(name) { has_impossible_gap(board, demands, name) }

  // The ranges and then the gaps are added one at a time, to find the one that's impossible.
  var levels = board.all_off()
  for done, d in demands {
    invariant board.can_give(levels) and skips_no_setting(board, demands, levels)
    invariant every e in demands[..done] { levels[e.rail] >= max(e.low, 1) }

    if not raise_rail(board, d.rail, max(d.low, 1), edit levels) {
      fail :no_common_setting(board.rails[d.rail].name)
    }
  }

  if first_exceeded(demands, levels) is some(d) {
    fail :no_common_setting(board.rails[d.rail].name)
  }

  floors = floors_of(board, demands)
  for done, c in board.couplings {
    invariant is_lowest_for_first_gaps(board, demands, done, levels)

    if (levels[c.a] - levels[c.b]).abs() <= c.limit { continue }

    rail = board.rails[c.lower(levels)]
    gaps = board.couplings[..=done]
    prove every other: List<Millivolts> {
      if suits_first_gaps(board, demands, done + 1, other) {
        raising.is_answer(board, gaps, [], floors, levels, other)
      }
    }

    if not raise_to_keep(board, gaps, [], floors, edit levels)
        or first_exceeded(demands, levels) is not none {
      fail :no_setting_within_gap(rail.name)
    }
  }

  levels
}

// Returns the lowest levels with just the chips that are switched on. The other chips' rails are
// off, unless a gap or an order holds them on.
pub fn lowest_for_switches(
  board: Board,
  demands: [Demand],
  switches: Switches,
) -> List<Millivolts> {
  proved require every d in demands { d.rail < board.rails.size }
  proved require any levels: List<Millivolts> { suits_switches(board, demands, switches, levels) }

  claim is_lowest_for_switches(board, demands, switches, result)

  // Some levels are known to suit the switches, so no rail can run out of settings here.
  floors = floors_of(board, demands)
  var levels = board.all_off()
  for done, d in demands {
    invariant every e in demands[..done] { switches.get(e.chip) != true or levels[e.rail] > 0 }

    if switches.get(d.chip) == true { _ = raise_rail(board, d.rail, floors[d.rail], edit levels) }
  }

  prove every other: List<Millivolts> {
    if suits_switches(board, demands, switches, other) {
      raising.is_answer(board, board.couplings, board.orders, floors, levels, other)
    }
  }

  _ = raise_to_keep(board, board.couplings, board.orders, floors, edit levels)
  levels
}

// Returns the least voltage that all of each rail's users accept, apart from off.
fn floors_of(board: Board, demands: [Demand]) -> List<Millivolts> {
  proved require every d in demands { d.rail < board.rails.size }

  claim result.size == board.rails.size
  claim every d in demands { result[d.rail] >= d.low }
  claim every rail, floor in result {
    floor == 1 or any d in demands { d.rail == rail and d.low == floor > 1 }
  }

  var floors = List<Millivolts>.filled(board.rails.size, 1)
  for d in demands { floors[d.rail] = max(floors[d.rail], d.low) }
  floors
}

fn first_exceeded(demands: [Demand], levels: [Millivolts]) -> read Demand? {
  proved require every d in demands { d.rail < levels.size }

  demands.first_where(d => levels[d.rail] > d.high)
}
