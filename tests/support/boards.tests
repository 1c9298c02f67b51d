// The boards that several files of fixed cases share.

import rails { BadBoard, Chip, Gap, Millivolts, Rail, Sequencer, Supply }
import ../../core/samples { chip, gap, rails_named, supply }
import ./helpers { running, wants }

pub fn stepped(name: Str) -> Rail {
  Rail { name, settings: rails.evenly_spaced(100, 1000, 100), max_step: 100, timeout: 1ms }
}

pub fn fixed(name: Str) -> Rail {
  Rail { name, settings: [1800], max_step: 1800, timeout: 1ms }
}

// Three rails that are alike, for tests that bring their own chips. A step of 100 mV takes 10 us.
pub const abc = rails_named(["a", "b", "c"])

pub fn exactly(rail: Str, level: Millivolts) -> Supply { supply(rail, level, level) }

pub fn one_chip(take supplies: List<Supply>, take gaps: List<Gap> = []) -> Sequencer
    fails BadBoard {
  Sequencer.new(abc, [chip("cpu", supplies, gaps)])
}

// Returns a running board on which a is shared at 600 mV, and b is at 500 and coupled to it.
pub fn running_pair() -> Sequencer {
  running(abc, [
    chip("cpu", [supply("a", 400, 1200), supply("b", 500, 900)], [gap("a", "b", 200)]),
    chip("gpu", [supply("a", 600, 1200)]),
  ])
}

// A handset, on which io comes after core, and rf has nothing to do with either.
pub const handset: List<Rail> = [stepped("core"), fixed("io"), stepped("rf")]

pub const core = Supply { rail: "core", low: 800, high: 1000 }
pub const io = Supply { rail: "io", low: 1800, high: 1800, after: ["core"] }
pub const rf = Supply { rail: "rf", low: 900, high: 1000 }

pub const cpu = Chip { name: "cpu", supplies: [core, io] }
pub const radio = Chip { name: "radio", supplies: [rf] }

// A computer, on which io comes after core, and sram is coupled to core.
pub const computer: List<Rail> = [stepped("core"), stepped("sram"), fixed("io")]

pub const processor = Chip {
  name: "cpu",
  supplies: [Supply { ..core, low: 900 }, Supply { rail: "sram", low: 900, high: 1000 }, io],
  gaps: [Gap { a: "core", b: "sram", limit: 200 }],
}

pub const faster_core = wants("cpu", "core", 1000, 1000)
