# Notes

## Open questions about the spec
None.

## Rules that must always hold
1. No commanded step puts two coupled rails further apart than their limit, going up or down.
2. A shared rail settles at the lowest setting that all its users accept. Between calls on a running
   board, each rail is at the lowest level that the switches, ranges, gaps and orders allow.
3. A request with no such setting is refused and changes nothing. `request` and `power_up` are judged
   as if every chip were switched on, so a switch is only ever refused for an unknown name.
4. A rail is never on without the rails that have to come before it, and it doesn't start until they
   have settled.
5. Coupled rails take turns, and rails that have nothing to do with each other move together.
6. When a rail fails, nothing is raised any further, every rail is turned off, and the timeline
   names the rail that failed first.
7. Once a rail has lost power, nothing in that call waits for it, except for its step to off.
8. No rail is raised while any rail is unconfirmed, which it is from when its command to off times
   out until it answers a second off or a repeated one.
9. Unless a rail fails, no command goes to a rail whose target hasn't changed, apart from a repeated
   off. So switching one chip never takes another that stays on out of its ranges.
10. Every command keeps the gaps and orders of every chip, switched on or off.
11. A quick power-down never raises a rail, and ends with every rail commanded off, whatever fails.
12. Every other call keeps to each rail's largest step, even while backing out after a failure.
13. Repeating a simulated rail's command, slew or fault unchanged never alters its voltage.
14. Outside a quick power-down, one lost off never leaves a healthy rail on while a rail that comes
    before it is commanded off.
15. Once a call has a failure, it never waits for a step up.

## Other rules
- Every chip is wired to its rails all the time, so its gaps, orders and settling delays always apply.
  A request can only change ranges, and never switches a chip on.
- A board is running from a `power_up` that works until either kind of power-down or a failure, even
  with every chip switched off. The switches last through those, and `power_up` follows them.
- On a running board, even a switch that changes nothing reads the interrupts, as a request does. So
  it may report a rail that was lost between calls.
- Held rails go by the commanded levels. So a board that isn't running has none, even if an
  unconfirmed rail is really still on.
- A chip accepts a setting only if it also keeps the chip's gaps. If the core may be 800 to 1000 mV
  and has to stay within 200 mV of a rail at 1100 mV, it settles at 900 mV.
- A gap limits the difference in both directions, and a rail that's off counts as 0 mV.
- A gap or an order has to be between two of that chip's own supplies, and a chip lists a rail once.
- Voltages are whole millivolts, and can't be negative. A chip that's switched on never accepts off,
  even if its range starts at 0. One that's switched off accepts off or its range, on each rail
  separately. A rail that no chip uses stays off.
- Outside a quick power-down, a step is larger than `max_step` only where the regulator has no
  setting in between, as from off to its lowest setting. It still has to keep the gaps.
- In a quick power-down, "as far as it can go" is as far as the gaps and orders allow. So coupled
  rails may need several commands each, and a rail doesn't move until those after it have answered
  their offs or timed out.
- The interrupts are read before every command, so a failure is noticed at most one command late.
- Of the rails that could take a step, the one that has waited longest gets the next command.
- Each step has the rail's whole timeout, from when its command was sent. Power-good counts if it has
  arrived by the time that the sequencer wakes.
- A shared rail waits out the longest of its users' settling delays, whenever it reaches a new
  target. There's no delay on the way to off.
- Orders apply to turning on and off. While both rails are on, either may move. A rail that's
  starting waits for those before it to settle at their new targets, even if those are lower.
- A request is refused if its voltages couldn't be reached from off, even when the board is running,
  since there would be no safe way down from them.
- When the gaps can't all be met, the refusal goes by the first one, in the chips' order, that can't
  be met along with those before it, and names the lower of its two rails.
- A request or a switch to a board that isn't running is checked and kept, and sends nothing. If it
  names a supply or a chip twice, the last entry counts. If a rail fails during one, the old ranges
  and switches stand.
- A failure turns the whole board off, even if it was running before the call, and even if it's a
  timeout on one rail's way to off.
- Lost power from a rail that's commanded off is ignored, on a running board too. So a rail that
  shorts while it's off shows as a timeout on its first step up.
- Going down carries on past a step that isn't confirmed. If that rail is really stuck high, its
  partners and the rails before it fall away from it.
- A rail that has lost power is still commanded down in the call's usual steps. Those above 0 mV,
  including one that was under way, get no power-good or timeout in the timeline. A rail that has
  only timed out is waited for at every step, and the timeline has each timeout.
- Backing out first turns back the rails that are rising. It then returns the rails that the call
  raised to where they were, waits for every step down that's under way, and turns all off. A quick
  power-down doesn't pause like that at a failure.
- A step up is only cut short if it's still under way after the wakeup that brings the first failure.
  So a rail that was good, timed out or lost power by then waits for its usual turn. One that's cut
  short is turned back whatever it reports afterwards, and that counts as its turn.
- Of failures that are noticed at the same wakeup, lost power comes first, and then timeouts in the
  order of their deadlines. So lost power is named even if the timeout really came a little earlier.
- A second off is sent even if a late answer to the first has come meanwhile. It only holds up the
  rail's partners and the rails before it, so backing out doesn't pause for it as for other steps.
- Offs are repeated in the order that they last timed out. As with any step, a rail waits for a
  partner's answer or timeout, and for those of the rails after it. Unrelated rails go together.
- A repeated off doesn't count as a rail's turn, so the ramp that follows is the usual one.
- A new sequencer can't take over a running board, since the port can't read a rail's level.
- An interrupt from a regulator that isn't on the board's list is ignored.
- A simulated rail's `output` is the last whole millivolt that it reached. It keeps the fraction
  through any change of its command or slew.
