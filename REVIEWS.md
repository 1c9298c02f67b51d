# Reviews

## 2027-01-06, at 72376f5
**No bug found.** I tried these from a separate project that imports the package:
- README.md's example, and a provider that polls a real clock.
- 40,000 boards of up to 12 rails, each built from a known way up, with gaps as tight as that way
  allows. They had unsorted and repeated settings, many ties, odd names and buses of up to 2 ms a
  command. Some 875,000 calls of every kind met faults, early wakeups, and stray or doubled
  interrupts. No command broke a gap, an order or a step size, every quick step went as low as it
  could, and every board came up again once it was repaired.
- An empty board, a rail with no settings, the largest voltage, timeout and watch, and a power-good
  at its deadline and 1 us after it.
- Two trips up and down on large boards. A chain of 1,000 gaps or orders took under 3 s, and 64 rails
  with every pair coupled and 3,300 settings each took 10 s.

### For the owner to decide
README.md or NOTES.md allows each of these, but each could hurt a user. The likeliest come first.

They use the board of tests/quick_power_down.tests: core at 800 mV, io at 1800 mV after core, and rf
at 900 mV, with timeouts of 1,000 us and 100 us for each command. "Coupled" adds a gap of 250 mV
between core and rf. All but 6 start from a healthy `power_up`.

1. **Should a quick power-down break a real gap on a board with no fault?** Coupled, slow rf to 200 mV
   per ms. `power_down` reports no failure, and keeps the two within 100 mV. The quick one times out,
   lets them get 424 mV apart, and returns with rf still at 204 mV.
2. **Should a quick power-down keep waiting when the charge has run out?** Coupled, make rf silent.
   Each of its three steps costs a whole timeout, so core gets its first command at 1,300 us and its
   off at 2,540 us. Uncoupled, a silent io delays core's only command to 1,200 us.
3. **Should lost power count while the rail's off is still on the bus?** Collapse io 50 us into
   `power_down`, and core at 150 us. The timeline has io's off at 100 us, leaves out its loss, and
   names core as the first failure. A quick power-down reports no failure at all, though both rails
   collapsed before their offs reached them. It's the more exposed, since every command may be an off.
4. **Should the other rails fall away from one that's stuck high?** Coupled, slow rf to 1 mV per ms.
   `power_down` reports the timeout, and ends with rf at 891 mV and core at 0. Slow io to 100 mV per
   ms instead, and it's still above 1,500 mV when core is off.
5. **And from one that only dipped?** Coupled, collapse rf, repair it, let it recover, and slow it to
   100 mV per ms, which meets its timeouts. `watch` backs out with the two up to 653 mV apart.
6. **Should backing out cut short a step up that's under way?** Collapse core 1,650 us into
   `power_up`. Io's command is already on the bus, and the loss is read as it lands, at 1,700 us. Io is
   left to rise all the way to 1800 mV over the dead core, and gets its off at 2,010 us.
7. **Should there be a way to turn a board off after a restart?** A new sequencer's power-downs both
   send nothing and report no failure, with every rail still on. Coupled, its `power_up` drops core to
   100 mV while rf is at 900 and io at 1800.
8. **Should there be a way to clear an unconfirmed rail by hand?** With regulators that only interrupt
   when their level changes, lose one power-good at 0 mV. Every later `power_up` times out.
9. **Should a deadline be judged at the wakeup, on a busy bus?** Make io silent, slow rf to 3,000 mV
   per ms, and collapse core 1,120 us into `power_down`. Core is named, though io's deadline was
   1,100 us. On another board, a rail with a timeout of 10 us took 90 us, and no failure was reported.

### What's called proved
README.md's words on lost rails and coupled rails read as promises about real waiting, but their claims
only cover the sequencer's own record of the steps under way. In a scratch copy, `Run.take_interrupts`
still proved when one rail's loss also ended the wait for a healthy rail's step, and `Run.move_to`
still proved when it could sleep for up to a timeout after every command, even a lost rail's. README.md
now says so. It also said that any step past its deadline fails, which 9 shows isn't so, and that a
board that isn't running is off, where only the commands are proved.

## 2027-01-06, at f86d1dd
**One bug, in the simulator. None found in the sequencer.** I looked where the review above didn't,
again from a separate project that imports the package:
- The simulator's voltages and times, against those worked out from its slew rates, with and without
  retries.
- A bus that loses one command or all of them, and a clock that only ticks each millisecond.
- 30,000 boards of up to 7 rails, of which 22,715 could be powered up. Reversing the rails and chips
  changed no level, nor whether a board was refused. Doubling every chip, or starting the clock 57
  years on, changed no timeline. Eight switches and eight requests ended at the same levels and held
  rails as a fresh `power_up`. I also timed both power-downs on each.
- 30,000 descriptions with one field changed. `Sequencer.new` refused just the 19,337 that a plain
  model did.
- Switching off a chip whose rail is faulty, swapping two chips in one switch, a refusal just after a
  collapse, and a negative `watch`.

### Bug: a slow simulated rail stops falling while its off is repeated
**Input.** Take the board of README.md's example, where rf is at 1200 mV and has a timeout of 200 us.
Slow rf to 4 mV per ms, like an unloaded rail that's draining, and retry until it's confirmed off.

```stet fragment
var power = Sequencer.new(board, [cpu, radio]), hardware = Simulator.new(board)
with Regulators = edit hardware { _ = power.power_up() }
hardware.set_slew("rf", 4)
with Regulators = edit hardware {
  for _ in 0..=100_000 {
    if power.power_down().first_failure() is none { break }
  }
}
```

**The right answer.** Rf reaches 0 mV after 300 ms, and the call that's under way then, about the
1,500th, confirms it. simulator.stet says that each output travels in a straight line to its setting,
and that its slew is how fast it moves. Repeating the off changes neither. With a `watch` in place of
the retries, rf is at 0 mV by 301 ms, and the next `power_down` confirms it.

**What it did.** After 100,000 retries, which is 20 s on the simulator's clock, `output("rf")` was still
1200 mV, and every call had reported a timeout. So a loop that retries until it works never ends.
Retrying with `power_up` or `power_down_quickly` does the same.

Faster rails get there, but late. At 9 mV per ms rf took 240 ms where 133 ms is right, and at 99 it
took 12.6 ms where 12.1 ms is right.

It shows without a sequencer too. With a slew of 500, set a rail to 600 mV, and wait 5 ms, 1 us at a
time. It ends at 600 mV. If each wait is followed by the same `set`, by `set_slew` to the same 500, or
by `set_fault` with none, it ends at 0 mV.

### For the owner to decide
Nothing rules these out, but each could hurt a user. They carry on from the list above, with the same
board. All but 13 and 15 start from a healthy `power_up`.

10. **Should a repeated off drop a live rail in one step, whatever its gaps?** Coupled, lose every
    command of a `power_down`, which reports the timeouts. Mend the bus, and call it again. Rf falls
    from 900 mV to 0 in one command while core is at 800, against a gap of 250 and a largest step of
    100. That second call reports no failure.
11. **Should a lost off be sent again before the rails ahead of it fall?** Lose just the first command
    of `power_down`, which is io's off. The timeout is reported, but core is turned off under io. Io is
    still at 1800 mV after a `watch` of 1 s, which reports nothing.
12. **Should one faulty chip that's switched off keep the whole board down?** Make rf silent, and switch
    radio off. That fails, and turns cpu off too. Switch radio off again, which is kept. Each
    `power_up` then times out on rf's repeated off, though cpu has no gap or order with rf.
13. **Should README.md say how fine the clock has to be?** Use a clock that ticks each millisecond, a
    bus that takes no time, and cpu alone, with a settling delay of 1 ms on core. Start `power_up`
    900 us after a tick. Io starts only 20 us after core is good, and no failure is reported.
14. **Should a refused call leave a lost rail unnoticed?** Collapse core, and request 5000 to 6000 mV on
    it. The refusal says nothing of the loss, and io stays at 1800 mV until the next call.
15. **Should a switch stop one chip before it starts another?** Power up with radio off, and then
    switch cpu off and radio on together. Core and rf pass each other at 500 mV. Two chips that must
    never be on together need two calls.
16. **Should a quick power-down choose who goes first?** With only the coupled core and rf, it sends 6
    commands in 770 us. List rf before core, and it's 5 in 670 us. On a bus that takes no time, it was
    slower than `power_down` on 342 of the drawn boards, at worst 275 us against 190. That never
    happened at 50 or 100 us a command.
17. **Should a simulated rail that collapses on its way to off be good at once?** Slow rf to 500 mV per
    ms, and collapse it 199 us into a quick power-down. It's good at 0 mV at 200 us. Collapse it at
    201 us, and it times out at 1,200 us, though its output is 0 mV.
