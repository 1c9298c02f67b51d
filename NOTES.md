# Notes

## Open questions about the spec
- **Does a chip "accept" a setting that's in its range, but breaks one of its gaps?** We say no. If
  the core may be 800 to 1000 mV and has to stay within 200 mV of a rail at 1100 mV, it settles at
  900 mV. The other reading would refuse that board, though it has a safe setting.
- **How far does a failure unwind?** We turn every rail off, even if the board was running before
  the call, since its chips can't be trusted to run with a supply that has failed.
- **What if a rail doesn't confirm a step on the way down?** We record it and carry on to off. If
  that rail is really stuck high, its partners and the rails before it fall away from it: a slow core
  was left at 764 mV with its partner at 0, against a gap of 200. The next `power_up` takes it to be
  off, too. The other choice would leave a failed board powered.
- **Which failed first, if one wakeup brings both a timeout and lost power?** We name the lost power,
  which may be wrong by up to one command's time, or by however late the wakeup was. To tell, each
  interrupt would need its own time, which every provider would have to supply.
- **Should a new sequencer be able to take over a running board?** It can't, since the port can't
  read a rail's level. After a restart, `power_down` sends nothing, and `power_up` drops each live
  rail to its first step, whatever the gaps. The caller has to cut the power first.

## Rules that must always hold
1. No commanded step puts two coupled rails further apart than their limit, going up or down.
2. A shared rail settles at the lowest setting that all its users accept.
3. A request with no such setting is refused and changes nothing.
4. A rail is never on without the rails that have to come before it, and it doesn't start until they
   have settled.
5. Coupled rails take turns, and rails that have nothing to do with each other rise together.
6. When a rail fails, nothing is raised any further, every rail is turned off, and the timeline
   names the rail that failed first.
7. Once a rail has lost power, nothing in that call waits for it, except for its step to off.

## Other rules
- Every chip is wired to its rails all the time, so its gaps and orders always apply, and the board
  is powered as a whole. A request can only change ranges.
- A gap limits the difference in both directions, and a rail that's off counts as 0 mV.
- A gap or an order has to be between two of that chip's own supplies, and a chip lists a rail once.
- Voltages are whole millivolts, and can't be negative. No chip accepts off, even if its range starts
  at 0. A rail that no chip uses stays off.
- A step is larger than `max_step` only where the regulator has no setting in between, as from off
  to its lowest setting. It still has to keep the gaps.
- The interrupts are read before every command, so a failure is noticed at most one command late.
- Of the rails that could take a step, the one that has waited longest gets the next command.
- Each step has the rail's whole timeout, from when its command was sent. Power-good counts if it has
  arrived by the time that the sequencer wakes.
- A shared rail waits out the longest of its users' settling delays, whenever it reaches a new
  target. There's no delay on the way to off.
- Orders apply to turning on and off. While both rails are on, either may move.
- A request is refused if its voltages couldn't be reached from off, even when the board is running,
  since there would be no safe way down from them.
- When the gaps can't all be met, the refusal goes by the first one, in the chips' order, that can't
  be met along with those before it, and names the lower of its two rails.
- A request to a board that's off is checked and kept, and turns nothing on. If it names a supply
  twice, the last range counts. If a rail fails during a request, the old ranges stand.
- A rail that has lost power is still commanded down in small steps. Those above 0 mV, including one
  that was under way, get no power-good or timeout in the timeline. A rail that has only timed out
  is waited for at every step, and the timeline has each timeout.
- Lost power only counts for a rail that's commanded on, since one that's off is meant to have none.
- Backing out first returns the rails that the call raised to where they were, and then turns all off.
- Of failures that are noticed at the same wakeup, lost power comes first, and then timeouts in the
  order of their deadlines.
- An interrupt from a regulator that isn't on the board's list is ignored.
