import system { FakeLog, FakeStdout }

test "the demo shows a ramp, switches, a refusal and a failure" {
  var stdout = FakeStdout.new()
  code = with Console = edit stdout, Log = FakeLog.new() { main() }
  expect code == 0
  lines = stdout.out.utf8_lossy()
    .lines()
    .filter(line => not line.is_blank() and not line.starts_with(" "))
    .join("\n")
  expect lines == """
    Powering up:
    Done in 715 us.
    Switching radio off:
    Done in 120 us.
    Switching radio on:
    Done in 170 us.
    Switching memory off:
    Done in 0 us.
    dram is held on by an order or a gap.
    Switching memory on:
    Done in 0 us.
    cpu asks for 1125 to 1150 mV on sram:
    Done in 108 us.
    cpu asks for 3000 to 3400 mV on io:
    Refused: io has no setting that all its users accept.
    Powering down:
    Done in 506 us.
    Powering up, with sram overloaded:
    sram failed first, and every rail has been turned off.
    """
}
