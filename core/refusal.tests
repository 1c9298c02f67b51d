fn said(refusal: Refusal) -> Text { "{refusal}" }

test said {
  :unknown_supply(Pin { chip: "cpu", rail: "io" }) => "no chip named cpu uses io"
  :no_common_setting("io")                         => "io has no setting that all its users accept"
  :no_setting_within_gap("io")                     => "io has no accepted setting that's within its gaps"
  :no_safe_ramp(["core", "io"])                    => "the gaps and orders leave no way to raise core, io"
}

expect "{Refusal.unknown_chip("gps")}" == "no chip is named gps"
