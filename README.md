# rails
This package turns a board's supply rails on and off in a safe order. You describe the rails and what
each chip needs of them. It picks each rail's voltage, moves the regulators there in small steps, and
turns everything off if a rail fails. Every call returns a timeline of what happened.

## Describing a board
- A *rail* is a supply voltage, and its regulator can be off or at one of a list of *settings*, in
  millivolts. A *step* is one command to move it, usually by no more than its `max_step`, and an *off*
  is a command to go to 0 mV. The regulator has to answer each with a *power-good* interrupt, within
  the rail's timeout.
- A chip accepts a range of voltages on each rail that it uses. A rail's *target* is the lowest
  setting that suits all its users.
- A *gap* is the most that two rails may ever differ by. Two rails with a gap are *coupled*, and are
  each other's *partners*. Partners take turns to move, while unrelated rails move together.
- A rail has *settled* once it has been good at its target for its *settling delay*.
- An *order* says that one rail comes after another. It starts when the other has settled, and is
  off before the other falls.

## Powering it up
This program is example/main.stet. It powers up two chips on simulated regulators.

```stet
import rails { Chip, Gap, Rail, Sequencer, Supply, evenly_spaced }
import rails/regulators { Regulators }
import rails/simulator { Simulator }

fn main() -> u8 {
  board = [
    Rail { name: "core", settings: evenly_spaced(100, 1200, 50), max_step: 400, timeout: 200us },
    Rail { name: "sram", settings: evenly_spaced(100, 1200, 50), max_step: 400, timeout: 200us },
    Rail { name: "io", settings: [1800, 2500, 3300], max_step: 3300, timeout: 500us },
  ]

  cpu = Chip {
    name: "cpu",
    supplies: [
      Supply { rail: "core", low: 700, high: 1100, settle: 100us },
      Supply { rail: "sram", low: 650, high: 1100 },
      Supply { rail: "io", low: 1700, high: 3400, after: ["core"] },
    ],
    gaps: [Gap { a: "core", b: "sram", limit: 300 }],
  }

  flash = Chip { name: "flash", supplies: [Supply { rail: "io", low: 2300, high: 3600 }] }

  var power = Sequencer.new(board, [cpu, flash])
  var hardware = Simulator.new(board)
  timeline = with Regulators = edit hardware { power.power_up() }
  Console.print("{timeline}")

  failure = timeline.first_failure() else return 0
  Log.line("{failure.rail} failed, and the board has been turned off")
  1
}
```

Run it from this folder with `stet run example/main.stet`, and it prints this timeline:

```text
      0 us  core set to 300 mV
     30 us  core good at 300 mV
     30 us  sram set to 400 mV
     70 us  sram good at 400 mV
     70 us  core set to 700 mV
    110 us  core good at 700 mV
    110 us  sram set to 650 mV
    135 us  sram good at 650 mV
    135 us  sram settled at 650 mV
    210 us  core settled at 700 mV
    210 us  io set to 2500 mV
    460 us  io good at 2500 mV
    460 us  io settled at 2500 mV
```

Core and sram take turns, and stay within their gap. Io waits for core to settle, and goes to the
lowest setting that both chips accept. For a longer tour, run `stet run demo/main.stet`.

To use the package in your own project, run `stet add PATH_TO_THIS_FOLDER power/rails`, and import
`power/rails` in place of `rails`. To drive real hardware, provide the three operations in
regulators.stet. `Simulator` provides them for tests, and can make a rail slow, stall, collapse or go
silent.

## The calls
| Call | What it does |
|-|-|
| `Sequencer.new(rails, chips)` | It takes a board that's off, and fails with a `BadBoard` for a mistake such as a misspelled rail. |
| `power_up()` | It raises the rails, and returns when they have settled. |
| `request(requests)` | It changes some chips' ranges, and moves the rails to suit. |
| `switch(changes)` | It switches some chips on or off, and starts or stops rails to suit. |
| `watch(duration)` | It watches for a rail that loses power. |
| `power_down()` | It turns every rail off, keeping the gaps and orders. |
| `power_down_quickly()` | It does the same in the longest steps that those allow, for when the battery is pulled. |
| `level(rail)` | It returns the voltage that a rail was last set to. |
| `is_switched_on(chip)` | It returns whether a chip is switched on, or none if there's no such chip. |
| `held_rails()` | It lists the rails that are on although none of their users is switched on. |

`power_up` and `request` fail with a `Refusal` if the chips have no setting in common, or there's no
safe way to reach it.

A board is *running* from a `power_up` that works until a power-down or a failure, even with every
chip switched off. At other times, a request or a switch sends nothing, and is kept for the next
`power_up`.

A chip that's switched off is still wired to its rails. It accepts off or its usual range on each,
and its gaps, orders and settling delays still apply, so they may hold one of its rails on.

## When a rail fails
A rail fails if it loses power, or if a step times out. The call then *backs out*: it turns back the
rails that are rising, and steps every rail down to off. It doesn't wait for a rail that has lost
power, except in its off.

An off that times out may have been lost on the bus. If the rail comes after another, it gets a
*second off* before that one falls. A rail whose last off timed out is *unconfirmed*. The next
`power_up` or power-down sends it one *repeated off*, and no rail is raised until it answers.

## Warnings
- **Always look at `first_failure()`.** A call in which a rail fails still returns its timeline.
- **Nothing watches between calls,** and a refused call doesn't look either. Until your next call, a
  rail that has lost power leaves the others on.
- **After a restart, cut the power first.** A new sequencer can't read the rails, and takes them to be
  off. So `power_down` sends nothing, and `power_up` drops each live rail to its first step, whatever
  the gaps.
- **Two chips that must never be on together need two calls,** since one switch doesn't stop one chip
  before it starts another.
- **Going down carries on past a step that times out.** If that rail is really stuck high, its
  partners and the rails before it fall away from it.
- **A rail that only dipped may leave its gap.** It isn't waited for once it has reported lost power,
  so its real voltage may trail its commands.
- **A second or repeated off goes straight to 0 mV,** from wherever the rail really is, whatever its
  gaps and `max_step`. That's a long way if its earlier commands were lost, and it isn't reported as a
  failure.
- **A slow rail may time out in a quick power-down,** since its longer steps have only the usual
  timeout. The others then fall without it, so the real voltages may break a gap or an order.
- **A quick power-down sends no second off,** so one lost off can leave a rail on without those
  before it.
- **A quick power-down has no deadline.** Coupled rails still take turns, and a rail that doesn't
  answer holds up its partners and the rails before it for its whole timeout.
- **Your regulators have to answer every off** with a new power-good at 0 mV, even if the rail is off
  already. Otherwise an unconfirmed rail keeps the board from ever powering up again.
- **Add one tick of the regulators' clock to each settling delay and timeout,** since either may be up
  to a tick short. If that clock stands still, a call could wait forever.
- **Your `wait` has to poll,** and may not sleep as a task does, since a ramp can't be canceled
  halfway.

## What's proved
The proofs are about the commands that are sent and the interrupts that are delivered, from a board
that's off. They hold whatever interrupts arrive. A *wakeup* is each time that the interrupts are read.

- **The board is as you described it.** A shared rail gets its users' longest settling delay. No call
  changes the description, except that a request that works changes the ranges that it names.
- **Each command is safe.** It's one of the regulator's settings or off, and keeps every chip's gaps
  and orders. No rail is commanded while a partner's step counts as under way.
- **Steps are small.** Outside a quick power-down, each is within `max_step`, unless there's no
  setting in between.
- **A rail waits for those before it** to be set to their targets, report power-good there, and have
  their settling delays. A call that reports no failure has waited like that for every rail that it
  moved and left on.
- **The levels are the lowest.** Between calls, a running board has each rail at the lowest level that
  the switches, ranges, gaps and orders allow. Any other board has every rail commanded off.
- **Refusals are exact, and change nothing.** `power_up`, or a request that names real supplies, is
  refused just when no settings suit every chip, as if all were switched on, or no safe commands reach
  them from off. The refusal says which, and in the first case names a rail in the conflict. A switch
  is refused just for an unknown chip, and names the first.
- **Every chip starts switched on.** Only a switch that reports no failure changes that, and only for
  the chips that it names. If it names one twice, the last entry counts.
- **Other rails are left alone.** A switch or a request that reports no failure has only moved rails
  from their old targets towards new ones. So such a switch takes no chip that stays on out of its
  ranges.
- **A ramp never runs out of safe steps.** It ends at its targets, or reports a failure and ends with
  every rail commanded off. The sequencer can't panic, except at two lookups of names that
  `Sequencer.new` has just validated.
- **Failures are noticed.** A wakeup comes before every command. It records a failure for lost power
  from a rail that's on and meant to stay on, and for a step that's due and still unanswered. Every
  later command in that call lowers its rail or is an off. `watch` never raises a rail.
- **A lost rail's steps don't count as under way,** except for its off.
- **No rail is just assumed to be off.** After any call, each rail that it commanded off has answered,
  or is unconfirmed. Both power-downs, and a `power_up` that isn't refused, repeat the offs of just
  those rails, and change no level until all have answered. No other call repeats or confirms one.
- **A quick power-down takes the longest steps down** that the gaps and orders allow, with no second
  off, and ends with every rail commanded off, whatever fails.

The proofs don't say that a call returns, how long it takes, or that a healthy board comes up. They
say nothing about the simulator or about real voltages. Which steps count as under way is the
sequencer's own record.

A failure only counts from the wakeup that brings it. So one command may still go out after a rail is
lost, and if that's the rail's own off, the loss isn't reported. A late power-good counts if it has
arrived by the wakeup.

## What's only tested
Fixed cases and random boards, with faults, lost offs and late wakeups, test these:
- Coupled rails take turns, even after a failure. No rail waits without a reason, so unrelated ones
  move together and share a slow bus evenly, and a lost rail causes no delay.
- Each step gets its rail's timeout, and the sequencer never sleeps past a deadline, or with nothing to
  wait for. A quick power-down doesn't pause at a failure.
- On the way down, a rail waits for those after it to answer their offs or time out.
- Rising rails are turned back, and second offs are sent, just when they should be. Outside a quick
  power-down, one lost off never leaves a healthy rail on without those before it.
- A rail is only unconfirmed if its off timed out, and gets one repeated off in a call. No board is
  started while a simulated rail still has a voltage on it.
- A call in which a rail fails has left the rails with unchanged targets alone until then.
- The timeline is right, and names the rail that failed first, or the lost power if one wakeup also
  brings a timeout. It only blames a healthy rail for a lost command, or a quick step that's too long.
- `held_rails` and `is_switched_on` give the right answers.
- The simulated voltages keep the gaps and orders too, unless a rail collapses, dips, misses a
  command, or takes longer than its timeout to fall.

Drawn changes test that the simulator keeps each interrupt until it's read, that a healthy rail keeps
up with its speed, and that repeating a command, speed or fault never alters a voltage. Fixed cases
alone test which descriptions are refused, which rails `no_safe_ramp` names, and a coarse clock.

## Speed
In test/large_board.stet, a command took about 3 us of processor time with 32 rails, and 40 us with
1,000, including the simulator's work. Each wakeup looks at every rail.
