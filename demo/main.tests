import system { FakeLog, FakeStdout }

test "the demo shows a ramp, a refusal and a failure" {
  var stdout = FakeStdout.new()
  code = with Console = edit stdout, Log = FakeLog.new() { main() }
  expect code == 0
  lines = stdout.out.utf8_lossy()
    .lines()
    .filter(line => not line.is_blank() and not line.starts_with(" "))
    .join("\n")
  expect lines == """
    Powering up:
    Done in 545 us.
    cpu asks for 1125 to 1150 mV on sram:
    Done in 108 us.
    cpu asks for 3000 to 3400 mV on io:
    Refused: io has no setting that all its users accept.
    Powering down:
    Done in 386 us.
    Powering up, with sram overloaded:
    sram failed first, and every rail has been turned off.
    """
}
