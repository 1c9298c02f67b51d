// Ramps a board's supply rails in a safe order.

pub module

import ./core/ladder
import ./core/parts

pub type Millivolts = ladder.Millivolts
pub type Rail = parts.Rail
