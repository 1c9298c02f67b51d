// Short ways for tests to describe a board.

import ./ladder { Millivolts, evenly_spaced }
import ./parts { Chip, Gap, Rail, Supply }

// Returns a rail that can be set from 100 to 2000 mV, and moves by 100 mV at a time.
pub fn rail(name: Str) -> Rail {
  Rail { name, settings: evenly_spaced(100, 2000, 50), max_step: 100, timeout: 1ms }
}

pub fn rails_named(names: [Str]) -> List<Rail> { names.map(name => rail(name)) }

pub fn supply(rail: Str, low: Millivolts, high: Millivolts) -> Supply { Supply { rail, low, high } }

pub fn gap(a: Str, b: Str, limit: Millivolts) -> Gap { Gap { a, b, limit } }

pub fn chip(name: Str, take supplies: List<Supply>, take gaps: List<Gap> = []) -> Chip {
  Chip { name, supplies, gaps }
}
