// A board's description, with each rail's name replaced by its position. Nothing here changes once
// the board is built, since a gap or an order comes from how the chips are made and wired.

import ./ladder { Ladder, Millivolts }
import ./parts { BadBoard, Chip, Gap, Rail, Supply }

pub data Coupling { a: Size, b: Size, limit: Millivolts }

pub fn Coupling.other(self, rail: Size) -> Size {
  if rail == @a { @b } else { @a }
}

// Returns whichever of the two rails is at the lower level.
pub fn Coupling.lower(self, levels: [Millivolts]) -> Size {
  require @a < levels.size, @b < levels.size

  if levels[@a] < levels[@b] { @a } else { @b }
}

// `first` settles before `then` starts, and stays up until `then` is off.
pub data Order { first: Size, then: Size }

pub data WiredRail {
  name: Text,
  ladder: Ladder,
  max_step: Millivolts,
  timeout: Duration,
  // The longest settling delay of any of its users.
  settle: Duration,
  // Just the rules that name this rail, so that a step needn't search the whole board's.
  couplings: List<Coupling>,
  orders: List<Order>,
}

pub type Board {
  pub readonly rails: List<WiredRail>,
  pub readonly couplings: List<Coupling>,
  pub readonly orders: List<Order>,
}
  claim every c in @couplings { c.a < @rails.size and c.b < @rails.size and c.a != c.b }
  claim every o in @orders {
    o.first < @rails.size and o.then < @rails.size and o.first != o.then
  }
  claim every i, rail in @rails {
    every c: Coupling {
      rail.couplings.has(c) == (@couplings.has(c) and (c.a == i or c.b == i))
    }
  }
  claim every i, rail in @rails {
    every o: Order {
      rail.orders.has(o) == (@orders.has(o) and (o.first == i or o.then == i))
    }
  }

pub fn Board.new(rails: [Rail], chips: [Chip]) -> Board fails BadBoard {
  // The rails keep their positions, and no chip's gap or order is lost.
  claim if succeeds {
    result.rails.size == rails.size and every i, rail in rails { result.rails[i].name == rail.name }
  }

  claim if succeeds {
    every chip in chips { has_gaps(rails, result.couplings, chip.gaps) }
  }

  claim if succeeds {
    every chip in chips { has_orders(rails, result.orders, chip.supplies) }
  }

  // Nor is a setting or a gap made up, which could change what a rail settles at.
  claim if succeeds {
    every i, rail in rails {
      every level: Millivolts {
        result.rails[i].ladder.rungs.has(level) == (level == 0 or rail.settings.has(level))
      }
    }
  }

  claim if succeeds {
    every c in result.couplings { is_gap_asked_for(rails, chips, c) }
  }

  // Nor is an order, which could hold a rail back or get the board refused.
  claim if succeeds {
    every o in result.orders { is_order_asked_for(rails, chips, o) }
  }

  // Each rail keeps its step size and its timeout, and gets its users' longest settling delay.
  claim if succeeds {
    every i, rail in rails {
      result.rails[i].max_step == rail.max_step
        and result.rails[i].timeout == rail.timeout
        and is_longest_settle(chips, rail.name, result.rails[i].settle)
    }
  }

  parts.validate(rails, chips)
  couplings = couplings_of(rails, chips)
  orders = orders_of(rails, chips)
  settles = settles_of(rails, chips)
  wired = List.filled_by(rails.size, i => WiredRail {
    name: rails[i].name,
    ladder: Ladder.new(rails[i].settings),
    max_step: rails[i].max_step,
    timeout: rails[i].timeout,
    settle: settles[i],
    couplings: couplings.filter(c => c.a == i or c.b == i),
    orders: orders.filter(o => o.first == i or o.then == i),
  })

  Board { rails: wired, couplings, orders }
}

// Whether there's a level for each rail, and it's one that the rail's regulator has.
pub spec fn Board.can_give(self, levels: [Millivolts]) -> Bool {
  levels.size == @rails.size and every i in 0..levels.size { @rails[i].ladder.rungs.has(levels[i]) }
}

// Whether no two coupled rails are further apart than their limit.
pub spec fn Board.keeps_gaps(self, levels: [Millivolts]) -> Bool {
  levels.size == @rails.size
    and every c in @couplings { (levels[c.a] - levels[c.b]).abs() <= c.limit }
}

// Whether no rail is on without one that has to come before it.
pub spec fn Board.keeps_orders(self, levels: [Millivolts]) -> Bool {
  levels.size == @rails.size and every o in @orders { levels[o.then] == 0 or levels[o.first] > 0 }
}

pub spec fn Board.is_safe(self, levels: [Millivolts]) -> Bool {
  @can_give(levels) and @keeps_gaps(levels) and @keeps_orders(levels)
}

pub fn Board.all_off(self) -> List<Millivolts> {
  claim @is_safe(result) and every level in result { level == 0 }

  List.filled(@rails.size, 0)
}

spec fn is_named(rails: [Rail], rail: Int, name: Str) -> Bool {
  0 <= rail < rails.size and rails[rail].name == name
}

spec fn states(rails: [Rail], c: Coupling, gap: Gap) -> Bool {
  is_named(rails, c.a, gap.a) and is_named(rails, c.b, gap.b) and c.limit == gap.limit
}

spec fn has_gaps(rails: [Rail], couplings: [Coupling], gaps: [Gap]) -> Bool {
  every gap in gaps {
    any c in couplings { states(rails, c, gap) }
  }
}

spec fn is_gap_asked_for(rails: [Rail], chips: [Chip], c: Coupling) -> Bool {
  any chip in chips {
    any gap in chip.gaps { states(rails, c, gap) }
  }
}

spec fn has_order(rails: [Rail], orders: [Order], first: Str, then: Str) -> Bool {
  any o in orders {
    is_named(rails, o.first, first) and is_named(rails, o.then, then)
  }
}

spec fn has_orders(rails: [Rail], orders: [Order], supplies: [Supply]) -> Bool {
  every supply in supplies {
    every first in supply.after { has_order(rails, orders, first, supply.rail) }
  }
}

spec fn is_order_asked_for(rails: [Rail], chips: [Chip], o: Order) -> Bool {
  any chip in chips {
    any supply in chip.supplies {
      is_named(rails, o.then, supply.rail)
        and any first in supply.after { is_named(rails, o.first, first) }
    }
  }
}

spec fn is_long_enough(supplies: [Supply], rail: Str, settle: Duration) -> Bool {
  every supply in supplies { supply.rail != rail or supply.settle <= settle }
}

spec fn is_settle_asked_for(chips: [Chip], rail: Str, settle: Duration) -> Bool {
  settle == 0s or any chip in chips {
    any supply in chip.supplies { supply.rail == rail and supply.settle == settle }
  }
}

spec fn is_longest_settle(chips: [Chip], rail: Str, settle: Duration) -> Bool {
  is_settle_asked_for(chips, rail, settle)
    and every chip in chips { is_long_enough(chip.supplies, rail, settle) }
}

fn position(rails: [Rail], name: Str) -> Size {
  claim is_named(rails, result, name)

  rails.find_where(rail => rail.name == name) else panic("the description was validated")
}

fn couplings_of(rails: [Rail], chips: [Chip]) -> List<Coupling> {
  claim every c in result { is_gap_asked_for(rails, chips, c) }
  claim every chip in chips { has_gaps(rails, result, chip.gaps) }

  chips.flat_map(chip => chip.gaps.map(gap => Coupling {
    a: position(rails, gap.a),
    b: position(rails, gap.b),
    limit: gap.limit,
  }))
}

fn orders_of(rails: [Rail], chips: [Chip]) -> List<Order> {
  claim every o in result { is_order_asked_for(rails, chips, o) }
  claim every chip in chips { has_orders(rails, result, chip.supplies) }

  chips.flat_map(chip => chip.supplies.flat_map(supply => supply.after.map(first => Order {
    first: position(rails, first),
    then: position(rails, supply.rail),
  })))
}

fn settles_of(rails: [Rail], chips: [Chip]) -> List<Duration> {
  proved require parts.has_distinct_names(rails)

  claim result.size == rails.size
  claim every i, rail in rails { is_longest_settle(chips, rail.name, result[i]) }

  var settles = List.filled(rails.size, 0s)
  for chips_done, chip in chips {
    invariant every i, r in rails { is_settle_asked_for(chips, r.name, settles[i]) }
    invariant every i, r in rails {
      every earlier in chips[..chips_done] { is_long_enough(earlier.supplies, r.name, settles[i]) }
    }

    for done, supply in chip.supplies {
      invariant every i, r in rails { is_long_enough(chip.supplies[..done], r.name, settles[i]) }

      rail = position(rails, supply.rail)
      settles[rail] = max(settles[rail], supply.settle)
    }
  }

  settles
}
