// Why a call was refused. A refused call has changed nothing, and has sent no command.

import ./parts { Pin }

pub type Refusal =
  // There's no such chip, or it doesn't use that rail.
  | unknown_supply(Pin)
  // No setting of this rail is in the range of every chip that uses it.
  | no_common_setting(Text)
  // This rail can't be set close enough to a rail that it's coupled to.
  | no_setting_within_gap(Text)
  // These rails can't get from off to their settings without breaking a gap or an order.
  | no_safe_ramp(List<Text>)
  // A switch names a chip that isn't on the board.
  | unknown_chip(Text)

Refusal is Shown {
  fn text(self) -> Text {
    match self {
      :unknown_supply(pin) => "no chip named {pin.chip} uses {pin.rail}"
      :no_common_setting(rail) => "{rail} has no setting that all its users accept"
      :no_setting_within_gap(rail) => "{rail} has no accepted setting that's within its gaps"
      :no_safe_ramp(rails) => "the gaps and orders leave no way to raise {rails.join(", ")}"
      :unknown_chip(chip) => "no chip is named {chip}"
    }
  }
}
