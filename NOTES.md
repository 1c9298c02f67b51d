# Notes

## Open questions about the spec
None.

## Rules that must always hold
1. No command puts two coupled rails further apart than their limit, or leaves a rail on without
   those that come before it. That goes for every chip, switched on or off, going up or down.
2. A rail doesn't start until the rails before it have settled.
3. Between calls on a running board, each rail is at the lowest level that the switches, ranges, gaps
   and orders allow. So a shared rail settles at the lowest setting that all its users accept.
4. A request with no such setting is refused and changes nothing. `request` and `power_up` are judged
   as if every chip were switched on, so a switch is only ever refused for an unknown name.
5. Coupled rails take turns, and rails that have nothing to do with each other move together.
6. Every call but a quick power-down keeps to each rail's largest step, even while backing out.
7. Unless a rail fails, no command goes to a rail whose target hasn't changed, apart from a repeated
   off. So switching one chip never takes another that stays on out of its ranges.
8. When a rail fails, no rail is raised any further and no step up is waited for. Every rail is turned
   off, and the timeline names the rail that failed first.
9. Once a rail has lost power, nothing in that call waits for it, except for its step to off.
10. Outside a quick power-down, one lost off never leaves a healthy rail on while a rail that comes
    before it is commanded off.
11. No rail is raised while any rail is unconfirmed, which it is from when its command to off times
    out until it answers a second off or a repeated one.
12. A quick power-down never raises a rail, and ends with every rail commanded off, whatever fails.
13. Repeating a simulated rail's command, slew or fault unchanged never alters its voltage.

## Other rules
Boards and targets
- A gap or an order has to be between two of that chip's own supplies, and a chip lists a rail once.
- A gap limits the difference in both directions, and a rail that's off counts as 0 mV.
- Voltages are whole millivolts, and can't be negative. A chip that's switched on never accepts off,
  even if its range starts at 0. A rail that no chip uses stays off.
- A request is refused if its voltages couldn't be reached from off, even when the board is running,
  since there would be no safe way down from them.
- When the gaps can't all be met, the refusal goes by the first one, in the chips' order, that can't
  be met along with those before it, and names the lower of its two rails.
- If a request names a supply twice, the last entry counts.
- Held rails are listed in the board's order, and go by the commanded levels. So a board that isn't
  running has none, even if an unconfirmed rail is really still on.

Steps
- Of the rails that could take a step, the one that has waited longest gets the next command.
- Each step has the rail's whole timeout, from when its command was sent.
- A rail waits out its settling delay whenever it reaches a new target, except for off.
- Orders apply to turning on and off. While both rails are on, either may move.
- A quick power-down doesn't look for the fastest order. On a very fast bus, coupled rails can take
  longer than in `power_down`.

Failures
- On a running board, even a switch or a request that changes nothing reads the interrupts, so it may
  report a rail that was lost between calls.
- Lost power from a rail that's commanded off is ignored, on a running board too. So a rail that
  shorts while it's off shows as a timeout on its first step up.
- An interrupt from a regulator that isn't on the board's list is ignored.
- Of failures that are noticed at the same wakeup, timeouts are in the order of their deadlines.
- Backing out first turns back the rails that are rising, oldest step first, each in a usual step and
  at least to the level that it was leaving. Second offs come next, in the order of their timeouts. It
  then returns the rails that the call raised to where they were, waits for every step down that's
  under way, and turns all off.
- A step up is only cut short if it's still under way after the wakeup that brings the first failure.
  So a rail that was good, timed out or lost power by then waits for its usual turn. One that's cut
  short gets no power-good or timeout in the timeline. Its rail is turned back whatever it reports
  afterwards, and that counts as its turn.
- A lost rail's steps above 0 mV, including one that was under way, get no power-good or timeout in
  the timeline. A rail that has only timed out is waited for at every step, and each timeout is listed.
- A second off is sent even if a late answer to the first has come meanwhile, and the first timeout is
  still a failure. It has the rail's whole timeout, but only holds up the rail's partners and the rails
  before it, so backing out doesn't pause for it as for other steps.
- Offs are repeated in the order that they last timed out. As with any step, a rail waits for a
  partner's answer or timeout, and for those of the rails after it. Unrelated rails go together.
- Only a power-good at 0 mV that's read after a repeated off confirms its rail. If it times out, that's
  the call's failure, and the other unconfirmed rails still get theirs.
- A repeated off doesn't count as a rail's turn, so the ramp that follows is the usual one.
- An unconfirmed rail can't be cleared by hand. It keeps the whole board down until it answers, even
  if all its users are switched off.

The simulator
- A rail's `output` is the last whole millivolt that it reached. It keeps the fraction through any
  change of its command or slew.
- A rail that collapses on its way to off is only good at 0 mV when it would have got there anyway, so
  it may time out although its output is 0 mV.
