# Reviews

## 2027-01-06, at 72376f5
**No bug found.** I tried these from a separate project that imports the package:
- README.md's example, and a provider that polls a real clock.
- 40,000 boards of up to 12 rails, each built from a known way up, with gaps as tight as that way
  allows. They had unsorted and repeated settings, many ties, odd names and buses of up to 2 ms a
  command. Some 875,000 calls of every kind met faults, early wakeups, and stray or doubled
  interrupts. No command broke a gap, an order or a step size, every quick step went as low as it
  could, and every board came up again once it was repaired.
- An empty board, a rail with no settings, the largest voltage, timeout and watch, and a power-good
  at its deadline and 1 us after it.
- Two trips up and down on large boards. A chain of 1,000 gaps or orders took under 3 s, and 64 rails
  with every pair coupled and 3,300 settings each took 10 s.

### For the owner to decide
README.md or NOTES.md allows each of these, but each could hurt a user. The likeliest come first.

They use the board of tests/quick_power_down.tests: core at 800 mV, io at 1800 mV after core, and rf
at 900 mV, with timeouts of 1,000 us and 100 us for each command. "Coupled" adds a gap of 250 mV
between core and rf. All but 6 start from a healthy `power_up`.

1. **Should a quick power-down break a real gap on a board with no fault?** Coupled, slow rf to 200 mV
   per ms. `power_down` reports no failure, and keeps the two within 100 mV. The quick one times out,
   lets them get 424 mV apart, and returns with rf still at 204 mV.
2. **Should a quick power-down keep waiting when the charge has run out?** Coupled, make rf silent.
   Each of its three steps costs a whole timeout, so core gets its first command at 1,300 us and its
   off at 2,540 us. Uncoupled, a silent io delays core's only command to 1,200 us.
3. **Should lost power count while the rail's off is still on the bus?** Collapse io 50 us into
   `power_down`, and core at 150 us. The timeline has io's off at 100 us, leaves out its loss, and
   names core as the first failure. A quick power-down reports no failure at all, though both rails
   collapsed before their offs reached them. It's the more exposed, since every command may be an off.
4. **Should the other rails fall away from one that's stuck high?** Coupled, slow rf to 1 mV per ms.
   `power_down` reports the timeout, and ends with rf at 891 mV and core at 0. Slow io to 100 mV per
   ms instead, and it's still above 1,500 mV when core is off.
5. **And from one that only dipped?** Coupled, collapse rf, repair it, let it recover, and slow it to
   100 mV per ms, which meets its timeouts. `watch` backs out with the two up to 653 mV apart.
6. **Should backing out cut short a step up that's under way?** Collapse core 1,650 us into
   `power_up`. Io's command is already on the bus, and the loss is read as it lands, at 1,700 us. Io is
   left to rise all the way to 1800 mV over the dead core, and gets its off at 2,010 us.
7. **Should there be a way to turn a board off after a restart?** A new sequencer's power-downs both
   send nothing and report no failure, with every rail still on. Coupled, its `power_up` drops core to
   100 mV while rf is at 900 and io at 1800.
8. **Should there be a way to clear an unconfirmed rail by hand?** With regulators that only interrupt
   when their level changes, lose one power-good at 0 mV. Every later `power_up` times out.
9. **Should a deadline be judged at the wakeup, on a busy bus?** Make io silent, slow rf to 3,000 mV
   per ms, and collapse core 1,120 us into `power_down`. Core is named, though io's deadline was
   1,100 us. On another board, a rail with a timeout of 10 us took 90 us, and no failure was reported.

### What's called proved
README.md's words on lost rails and coupled rails read as promises about real waiting, but their claims
only cover the sequencer's own record of the steps under way. In a scratch copy, `Run.take_interrupts`
still proved when one rail's loss also ended the wait for a healthy rail's step, and `Run.move_to`
still proved when it could sleep for up to a timeout after every command, even a lost rail's. README.md
now says so. It also said that any step past its deadline fails, which 9 shows isn't so, and that a
board that isn't running is off, where only the commands are proved.
