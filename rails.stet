// Ramps a board's supply rails in a safe order.

pub module

import ./core/ladder

pub type Millivolts = ladder.Millivolts
