// The range that each chip accepts on each of its rails, and the requests that change one.

import ./board { Board }
import ./ladder { Millivolts }
import ./parts { Chip, Pin, Supply }
import ./refusal { Refusal }

// The range that one chip accepts on one rail.
pub data Demand { chip: Text, rail: Size, low: Millivolts, high: Millivolts }

pub fn demands_of(board: Board, chips: [Chip]) -> List<Demand> {
  claim every d in result { d.rail < board.rails.size }

  // No chip's range is lost, and none is made up.
  claim every chip in chips {
    every supply in chip.supplies {
      any d in result { states(board, d, chip, supply) }
    }
  }

  claim every d in result {
    any chip in chips {
      any supply in chip.supplies { states(board, d, chip, supply) }
    }
  }

  chips.flat_map(chip => chip.supplies.map(supply => Demand {
    chip: chip.name,
    rail: board.rails.find_where(rail => rail.name == supply.rail)
      else panic("the board was built for these chips"),
    low: supply.low,
    high: supply.high,
  }))
}

spec fn states(board: Board, d: Demand, chip: Chip, supply: Supply) -> Bool {
  d.chip == chip.name
    and d.rail < board.rails.size
    and board.rails[d.rail].name == supply.rail
    and d.low == supply.low
    and d.high == supply.high
}

// A chip's new range for one of its supplies.
pub data Request { chip: Text, rail: Text, low: Millivolts, high: Millivolts }

// Returns the demands with the requested ranges in place of the old ones. If several requests name
// the same supply, the last one counts.
pub fn with_requests(board: Board, demands: [Demand], requests: [Request]) -> List<Demand>
    fails Refusal {
  proved require every d in demands { d.rail < board.rails.size }

  claim fails == requests.any(request => not demands.any(d => d.is_named_by(board, request)))
  claim if succeeds {
    result.size == demands.size
      and every i, d in demands { has_last_request(board, requests, d, result[i]) }
  }

  for request in requests {
    if not demands.any(d => d.is_named_by(board, request)) {
      fail :unknown_supply(Pin { chip: request.chip, rail: request.rail })
    }
  }

  demands.map(d => {
    request = requests.last_where(request => d.is_named_by(board, request)) else return d
    Demand { ..d, low: request.low, high: request.high }
  })
}

fn Demand.is_named_by(self, board: Board, request: Request) -> Bool {
  require @rail < board.rails.size

  @chip == request.chip and board.rails[@rail].name == request.rail
}

// Whether a demand got the last range that was requested for it, or stayed as it was if none was.
spec fn has_last_request(board: Board, requests: [Request], was: Demand, now: Demand) -> Bool {
  last = requests.last_where(r => r.chip == was.chip and r.rail == board.rails[was.rail].name)
  now.chip == was.chip
    and now.rail == was.rail
    and if last is some(r) { now.low == r.low and now.high == r.high } else { now == was }
}
