// How a caller describes a board, and the mistakes that a description can have.

import ./ladder { Millivolts }

// A supply rail, and the regulator that drives it.
pub data Rail {
  name: Text,
  // What the regulator can be set to, in any order. It can also be off.
  settings: List<Millivolts>,
  // The most that one command may move the rail, wherever the settings are close enough for that.
  // Only a quick power-down ignores it.
  max_step: Millivolts,
  // How long the regulator may take to report power-good after a command.
  timeout: Duration,
}

pub data Chip { name: Text, supplies: List<Supply>, gaps: List<Gap> = [] }

// What one chip needs of one rail. It accepts any setting from `low` to `high`, apart from off.
pub data Supply {
  rail: Text,
  low: Millivolts,
  high: Millivolts,
  // How long the rail has to have been good before the chip can rely on it.
  settle: Duration = 0s,
  // The chip's other rails that have to settle before this one starts. They go down after it.
  after: List<Text> = [],
}

// Two of a chip's rails that must never be more than `limit` apart. Such rails are called coupled.
pub data Gap { a: Text, b: Text, limit: Millivolts }

pub type BadBoard =
  | repeated_rail(Text)
  | repeated_chip(Text)
  | unknown_rail(Text)
  | timeout_not_positive(Text)
  | repeated_supply(Pin)
  | negative_settle(Pin)
  | not_a_supply(Pin)
  | tied_to_itself(Pin)

// A place where a chip meets a rail.
pub data Pin { chip: Text, rail: Text }

BadBoard is Shown {
  fn text(self) -> Text {
    match self {
      :repeated_rail(rail) => "two rails are named {rail}"
      :repeated_chip(chip) => "two chips are named {chip}"
      :unknown_rail(rail) => "no rail is named {rail}"
      :timeout_not_positive(rail) => "the timeout of {rail} has to be more than 0"
      :repeated_supply(pin) => "{pin.chip} lists {pin.rail} twice"
      :negative_settle(pin) => "{pin.chip} has a negative settling delay for {pin.rail}"
      :not_a_supply(pin) =>
        "{pin.chip} has a rule about {pin.rail}, which isn't one of its supplies"
      :tied_to_itself(pin) => "{pin.chip} has a gap or an order between {pin.rail} and itself"
    }
  }
}

pub spec fn has_distinct_names(rails: [Rail]) -> Bool {
  every j in 0..rails.size, i in 0..j { rails[i].name != rails[j].name }
}

pub spec fn Chip.ties_distinct_rails(self) -> Bool {
  (every gap in @gaps { gap.a != gap.b })
    and every supply in @supplies { not supply.after.has(supply.rail) }
}

// Fails with the first mistake in a description.
pub fn validate(rails: [Rail], chips: [Chip]) fails BadBoard {
  claim if succeeds {
    has_distinct_names(rails) and every chip in chips { chip.ties_distinct_rails() }
  }

  var rail_names = Set<Text>(), chip_names = Set<Text>()
  for done, rail in rails {
    invariant every i in 0..done { rail_names.has(rails[i].name) }

    if not rail_names.add(rail.name) { fail :repeated_rail(rail.name) }
    if rail.timeout <= 0s { fail :timeout_not_positive(rail.name) }
  }

  for chip in chips {
    if not chip_names.add(chip.name) { fail :repeated_chip(chip.name) }
    chip.validate(rail_names)
  }
}

fn Chip.validate(self, rail_names: Set<Text>) fails BadBoard {
  claim if succeeds { @ties_distinct_rails() }

  var own_rails = Set<Text>()
  for supply in @supplies {
    if not rail_names.has(supply.rail) { fail :unknown_rail(supply.rail) }
    if not own_rails.add(supply.rail) { fail :repeated_supply(@pin(supply.rail)) }
    if supply.settle < 0s { fail :negative_settle(@pin(supply.rail)) }
  }

  for gap in @gaps { @validate_pair(own_rails, gap.a, gap.b) }
  for supply in @supplies {
    for first in supply.after { @validate_pair(own_rails, first, supply.rail) }
  }
}

fn Chip.validate_pair(self, own_rails: Set<Text>, a: Str, b: Str) fails BadBoard {
  if not own_rails.has(a) { fail :not_a_supply(@pin(a)) }
  if not own_rails.has(b) { fail :not_a_supply(@pin(b)) }
  if a == b { fail :tied_to_itself(@pin(a)) }
}

fn Chip.pin(self, rail: Str) -> Pin { Pin { chip: @name, rail } }
