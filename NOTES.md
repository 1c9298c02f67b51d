# Notes

## Open questions about the spec
- **Does a chip "accept" a setting that's in its range, but breaks one of its gaps?** We say no. If
  the core may be 800 to 1000 mV and has to stay within 200 mV of a rail at 1100 mV, it settles at
  900 mV. The other reading would refuse that board, though it has a safe setting.
- **How far does a failure unwind?** We turn every rail off, even if the board was running before
  the call, since its chips can't be trusted to run with a supply that has failed.

## Rules that must always hold
1. No commanded step puts two coupled rails further apart than their limit, going up or down.
2. A shared rail settles at the lowest setting that all its users accept.
3. A request with no such setting is refused and changes nothing.
4. A rail is never on without the rails that have to come before it, and it doesn't start until they
   have settled.
5. Coupled rails take turns, and rails that have nothing to do with each other rise together.
6. When a rail fails, nothing is raised any further, every rail is turned off, and the timeline
   names the rail that failed first.
