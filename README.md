# rails
A power sequencer. You describe a board's supply rails and what each chip needs of them. It picks
each rail's voltage, ramps the regulators in small steps, waits for their power-good interrupts, and
backs out if a rail fails. Every call returns a timeline of what happened.

Add it to a project with `stet add PATH_TO_THIS_FOLDER power/rails`.

```stet
import power/rails { Chip, Gap, Rail, Sequencer, Supply, Switch, Timeline, evenly_spaced }
import power/rails/regulators { Regulators }
import power/rails/simulator { Simulator }

fn main() -> u8 {
  board = [
    Rail { name: "core", settings: evenly_spaced(300, 1300, 25), max_step: 200, timeout: 200us },
    Rail { name: "sram", settings: evenly_spaced(300, 1300, 25), max_step: 200, timeout: 200us },
    Rail { name: "io", settings: [1800, 3300], max_step: 1800, timeout: 500us },
    Rail { name: "rf", settings: [600, 1200], max_step: 600, timeout: 200us },
  ]

  cpu = Chip {
    name: "cpu",
    supplies: [
      Supply { rail: "core", low: 750, high: 1100, settle: 100us },
      Supply { rail: "sram", low: 850, high: 1150 },
      Supply { rail: "io", low: 1700, high: 3400, after: ["core"] },
    ],
    gaps: [Gap { a: "core", b: "sram", limit: 300 }],
  }

  radio = Chip { name: "radio", supplies: [Supply { rail: "rf", low: 1100, high: 1300 }] }

  var power = Sequencer.new(board, [cpu, radio])
  var hardware = Simulator.new(board)
  with Regulators = edit hardware {
    if not report(power.power_up()) { return 1 }

    // Only rf goes off, and the processor keeps running.
    if not report(power.switch([Switch { chip: "radio", is_on: false }])) { return 1 }
  }

  0
}

// Prints a call's timeline, and returns whether the call worked.
fn report(timeline: Timeline) -> Bool {
  Console.print("{timeline}")
  failure = timeline.first_failure() else return true
  Log.line("{failure.rail} failed, and the board has been turned off")
  false
}
```

Voltages are in millivolts. For a longer demo, with a shared rail, switches, a refusal and a failure,
run `stet run demo/main.stet`.

| Call | What it does |
|-|-|
| `Sequencer.new(rails, chips)` | Takes the whole board, which has to be off. It fails with a `BadBoard` for a mistake such as a misspelled rail. |
| `power_up()` | Raises every rail that the switches call for, and returns when they have settled. |
| `switch(changes)` | Switches some chips on or off, all together, and starts or stops a running board's rails to suit. |
| `request(requests)` | Changes some chips' ranges, and moves a running board's rails to suit. |
| `watch(duration)` | Watches a running board for a rail that loses power. Nothing watches between calls. |
| `power_down()` | Turns every rail off, with the same gaps, and the orders in reverse. |
| `power_down_quickly()` | The same, for when the battery is pulled. Each command takes a rail as far towards off as the gaps allow, whatever its `max_step`. |
| `level(rail)` | Returns the voltage that a rail was last set to. |
| `is_switched_on(chip)` | Returns whether a chip is switched on, or none if there's no such chip. |
| `held_rails()` | Lists the rails that are on although none of their users is switched on, in the board's order. |

`power_up` and `request` fail with a `Refusal` if there's no setting that the chips accept, or no
safe way to reach it. If a rail times out or loses power during any call, every rail is turned off,
and the call still returns its timeline, so **always look at `first_failure()`**.

Every chip starts switched on. One that's switched off is still wired to its rails. It accepts off or
its usual range on each, and its gaps, orders and settling delays still apply. So its rail is *held*
on if it has to come before a rail that's on, or if a gap keeps it from 0 mV. `power_up` and `request`
are refused as if every chip were switched on, so `switch` is only refused for an `unknown_chip`.

A board is *running* from a `power_up` that works until either kind of power-down or a failure, even
with every chip switched off. At other times a switch sends nothing, and is kept for the next
`power_up`. If a rail fails during a switch, the old switches stand.

`power_down_quickly` is never refused, and keeps the ranges and switches for the next `power_up`. It
records a failure, and carries on just as quickly. Each command has the rail's usual timeout, however
far the rail has to fall, so **a slow rail may time out here although it wouldn't in `power_down`.**
Its partners and the rails before it then fall without it, so the real voltages may break a gap or an
order. The call has no deadline of its own. Coupled rails still take turns, and a rail that doesn't
answer holds up its partners and the rails before it for its whole timeout.

At a call's first failure, each step up that's under way is *cut short*. The next commands take those
rails down, oldest step first, each in a usual step and at least to the level that it was leaving. A
step that's cut short gets no power-good or timeout in the timeline.

The bus may lose an off. So when a rail that comes after another times out in its step to off, it
gets a *second off* as the next command, with its whole timeout, and its partners and the rails before
it wait again. The first timeout is still a failure. A quick power-down sends no second off, so
**there one lost off can leave a rail on without those before it.**

A rail whose last off in a call times out may still be on, and the sequencer remembers it as
*unconfirmed*. `power_up` and both power-downs first command each such rail off again, once, and give
it its whole timeout. Only a power-good at 0 mV that's read after that command confirms it. If one
times out again, that's the call's failure, and nothing is raised. `request`, `switch`, `watch` and a
refused call leave an unconfirmed rail as it is. A lost command looks just like a lost answer, so **a
repeated off goes straight to 0 mV from wherever the rail really is, whatever its gaps and largest
step,** and that isn't reported as a failure. The same goes for a second off.

A rail that has lost power is stepped down without waiting for it, except in its step to off, so a
short doesn't hold the board on. The limit is that **a rail that only dipped may trail its commands,
so its real voltage may leave a gap.**

A new sequencer takes every rail to be off, and can't take over a running board. **After a restart,
cut the power first.** Otherwise `power_down` sends nothing, and `power_up` drops each live rail to
its first step, whatever the gaps.

`Simulator` has its own clock, and lets you set each rail's slew rate, or make it stall, collapse or
go silent. To drive something else, provide the three operations in regulators.stet. A ramp can't
be canceled halfway, so `wait` may not sleep as a task does, and on a real clock it has to poll.
**A repeated off has to be answered too,** with a new power-good at 0 mV, even if the rail is off
already. Otherwise the board can't be powered up again. Every time is measured on the regulators'
clock. So **a settling delay or a timeout may be up to one tick of that clock short,** and you should
add a tick to each.

## What's proved
The proofs are about the commands that are sent and the interrupts that are delivered, counted from
a board that's off. They hold whatever interrupts arrive. A *wakeup* is each time that the sequencer
reads the interrupts, and a rail's *partners* are the rails that it's coupled to by a gap.

- **The board.** A sequencer has just the settings, ranges, gaps and orders that you described. Each
  rail keeps its step size and timeout, and gets its users' longest settling delay. No call changes
  any of that, except that a request that works changes the ranges that it names.
- **Each command** is one of its regulator's settings, or off. It never puts two coupled rails
  further apart than their limit, or leaves a rail on without one that has to come before it, going
  up, going down at either speed or backing out. That goes for every chip's gaps and orders, whether
  it's switched on or off.
- **Small steps.** In every call but `power_down_quickly`, each command is within `max_step` unless
  there's no setting in between, even while backing out.
- **A quick power-down** never raises a rail, and ends with every rail commanded off, whatever fails.
  Each of its steps takes a rail as low as the gaps and orders allow, even after a failure, and it
  sends no second off.
- **Orders.** A rail doesn't start until each rail before it has been set to its target, has then
  reported power-good there, and has had its settling delay since, by the regulators' clock. A call
  that reports no failure has waited like that for every rail that it moved and left on.
- **Targets.** Between calls, a running board has each rail at the lowest level that the switches,
  ranges, gaps and orders allow. With every chip switched on, that's the lowest setting that's within
  all its users' ranges and gaps. A board that isn't running has every rail commanded off.
- **Refusals.** `power_up`, or a request that names real supplies, is refused exactly when there's no
  such setting with every chip on, or no sequence of commands gets there safely from off. The refusal
  says which of the two it was, and if there's no such setting, it names a rail that's part of the
  conflict. A switch is refused exactly when a name isn't a chip's, and gives the first such name. A
  refused call sends no command and changes nothing.
- **Switches.** Every chip starts switched on. Only a switch that reports no failure changes that, and
  only for the chips that it names. If it names one twice, the last entry counts. It sends nothing
  unless the board is running.
- **Other rails are left alone.** A switch or a request that reports no failure has commanded only the
  rails whose targets changed, and only from the old target towards the new one. So none of such a
  switch's commands takes a chip that stays on out of its ranges.
- **It never runs out of safe steps.** A ramp ends at its goal, or else reports a failure and ends
  with every rail commanded off. No index or sum in the sequencer can panic. Its only two `panic`
  lines are lookups in `Sequencer.new`, of names that it has just validated.
- **Failures.** The interrupts are read before every command. Once a failure is recorded, every
  command in that call lowers its rail or is an off. Two things are always recorded as failures
  before the next command: lost power from a rail that's on and meant to stay on, and a step that's
  still unanswered at a wakeup at or after its deadline. `watch` never raises a rail.
- **Lost rails.** Once a rail that's on reports lost power, none of its steps in that call counts as
  under way, except the one to off.
- **Unconfirmed rails.** After any call, each rail that it commanded off has reported power-good at
  0 mV since, or is remembered as unconfirmed. Both power-downs, and a `power_up` that isn't
  refused, begin by commanding each unconfirmed rail off again, and no other. No rail's level changes
  until they have all reported power-good at 0 mV after that. `request`, `switch` and `watch` repeat
  no earlier call's off, and confirm no rail that it left unconfirmed.
- **Coupled rails.** No rail is commanded while a partner's step counts as under way. That goes for
  a second off too, and for a rail whose step was cut short.

## Where the proofs stop
- A failure counts from the wakeup that brings it. If a rail is lost just after a wakeup, the one
  command that follows it still goes out. If that's the rail's own off, the loss isn't reported. A
  late power-good still counts if it has arrived by the wakeup.
- Which steps count as under way is the sequencer's own record. It's only tested that a lost rail
  causes no other delay, and that coupled rails still wait for each other after a failure.
- They allow second offs and steps that are cut short, but that those happen when they should is only
  tested.
- They don't say how long a call takes, even a quick power-down, or that it returns at all. If the
  regulators' clock stands still, it could wait forever.
- They don't say that a healthy board comes up, since they would allow a failure that's made up.
- Nothing is proved about the simulator, or about real voltages.

## What's only tested
Random boards are driven through random calls, faults, lost offs and late wakeups, while a referee
follows each call from the regulators' side (tests/referee.tests). Along with fixed cases, they test:
- That coupled rails take turns, and that no rail waits without a reason, so independent ones move
  together, and share a slow bus evenly. A quick power-down doesn't pause at a failure.
- That a step's deadline is its rail's timeout after the command, and that the sequencer never sleeps
  past a deadline or the end of a settling delay, or with nothing to wait for.
- That on the way down, a rail waits for those after it to confirm that they're off, or time out.
  That includes second offs and repeated offs.
- That just the right rails get a second off, in the right order. Outside a quick power-down, one lost
  off never leaves a voltage on a healthy rail when a rail before it is commanded off.
- That a call that has a failure never waits for a step up. Each rising rail is turned back first,
  oldest step first, and at least to the level that it was leaving.
- That a rail is only unconfirmed if its off timed out, that it gets just one repeated off in a call,
  and that no board is started while a simulated rail still has a voltage on it.
- That `held_rails` and `is_switched_on` give the right answers.
- That a call in which a rail fails has left the rails with unchanged targets alone until then.
- That the timeline is right, names the rail that failed first, and never blames a healthy one,
  unless a quick power-down's step is too far for its timeout. If one wakeup brings both lost power
  and a timeout, it names the lost power.
- That the simulated voltages, which trail the commands, keep the gaps and orders too, even if a rail
  stalls or goes silent. It doesn't hold for a rail that collapses, dips, misses a command, or takes
  longer than its timeout to fall.

Drawn changes test that the simulator keeps each interrupt until it's read, that a healthy rail keeps
up with its slew, and that repeating a rail's command, slew or fault never alters its voltage.

Fixed cases alone test which descriptions `Sequencer.new` refuses, which rails `no_safe_ramp` names,
and what a coarse clock does to a settling delay.

## Speed
test/large_board.stet times a board going up and down, with the simulator's own work included. A
command took about 3 us of processor time with 32 rails, and 40 us with 1,000. Each wakeup looks at
every rail, and there's one before each command.
