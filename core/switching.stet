// Which chips are switched on, and the changes to that.

import ./refusal { Refusal }

// Whether each chip is switched on, by its name.
pub type Switches = Map<Text, Bool>

// A chip, and whether it's to be switched on or off.
pub data Switch { chip: Text, is_on: Bool }

// Returns the switches with these changes made. If several name the same chip, the last one counts.
pub fn with_changes(switches: Switches, changes: [Switch]) -> Switches fails Refusal {
  claim if changes.first_where(change => not switches.has(change.chip)) is some(unknown) {
    fails :unknown_chip(name) and name == unknown.chip
  } else {
    succeeds and has_last_changes(switches, changes, result)
  }

  var changed = copy switches
  for change in changes {
    if not switches.has(change.chip) { fail :unknown_chip(change.chip) }
    changed[change.chip] = change.is_on
  }

  changed
}

// Whether each chip got the last change that names it, or stayed as it was if none does.
pub spec fn has_last_changes(was: Switches, changes: [Switch], now: Switches) -> Bool {
  every chip: Text {
    if changes.last_where(change => change.chip == chip) is some(change) {
      now.get(chip) == change.is_on
    } else {
      now.get(chip) == was.get(chip)
    }
  }
}
