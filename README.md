# rails
A power sequencer. You describe a board's supply rails and what each chip needs of them. It picks
each rail's voltage, ramps the regulators in small steps, waits for their power-good interrupts, and
backs out if a rail fails. Every call returns a timeline of what happened.

Add it to a project with `stet add PATH_TO_THIS_FOLDER power/rails`.

```stet
import power/rails { Chip, Gap, Rail, Sequencer, Supply, evenly_spaced }
import power/rails/regulators { Regulators }
import power/rails/simulator { Simulator }

fn main() -> u8 {
  board = [
    Rail { name: "core", settings: evenly_spaced(300, 1300, 25), max_step: 200, timeout: 200us },
    Rail { name: "sram", settings: evenly_spaced(300, 1300, 25), max_step: 200, timeout: 200us },
    Rail { name: "io", settings: [1800, 3300], max_step: 1800, timeout: 500us },
  ]

  cpu = Chip {
    name: "cpu",
    supplies: [
      Supply { rail: "core", low: 750, high: 1100, settle: 100us },
      Supply { rail: "sram", low: 850, high: 1150 },
      Supply { rail: "io", low: 1700, high: 3400, after: ["core"] },
    ],
    gaps: [Gap { a: "core", b: "sram", limit: 300 }],
  }

  var power = Sequencer.new(board, [cpu])
  var hardware = Simulator.new(board)
  timeline = with Regulators = edit hardware { power.power_up() }
  Console.print("{timeline}")
  if timeline.first_failure() is some(failure) {
    Log.line("{failure.rail} failed, and the board has been turned off")
    return 1
  }

  0
}
```

Voltages are in millivolts. For a longer demo, with a shared rail, a refusal and a failure, run
`stet run demo/main.stet`.

| Call | What it does |
|-|-|
| `Sequencer.new(rails, chips)` | Takes the whole board, which has to be off. It fails with a `BadBoard` for a mistake such as a misspelled rail. |
| `power_up()` | Raises every rail that a chip uses, and returns when they have settled. |
| `request(requests)` | Changes some chips' ranges, and moves a running board's rails to suit. |
| `watch(duration)` | Watches a running board for a rail that loses power. Nothing watches between calls. |
| `power_down()` | Turns every rail off, with the same gaps, and the orders in reverse. |
| `level(rail)` | Returns the voltage that a rail was last set to. |

`power_up` and `request` fail with a `Refusal` if there's no setting that the chips accept, or no
safe way to reach it. If a rail times out or loses power during any call, every rail is turned off,
and the call still returns its timeline, so **always look at `first_failure()`**.

`Simulator` has its own clock, and lets you set each rail's slew rate, or make it stall, collapse or
go silent. To drive something else, provide the three operations in regulators.stet. A ramp can't
be canceled halfway, so `wait` may not sleep as a task does, and on a real clock it has to poll.

## What's proved
- No command puts two coupled rails further apart than their limit, or leaves a rail on without one
  that has to come before it. That holds going up, going down and backing out, whatever interrupts
  arrive. It's about the commanded voltages, counted from a board that's off.
- Every command is one of its regulator's settings, or off.
- Between calls, the board is either off, or has each rail at the lowest setting that's within all
  its users' ranges and gaps.
- If there's no such setting, the request is refused, and it's never refused for lack of a setting
  when there is one. A refusal sends no command and changes nothing.
- Once it has begun to back out, it never sets a rail above where that rail was then.

## What's checked on every call
A ramp reaches its goal if no rail fails, and otherwise ends with every rail commanded off. The
sequencer would panic if it ran out of safe steps before that. That it never does is only tested.

## What's only tested
- Timing: settling delays, timeouts, backing out as soon as a failure is noticed, coupled rails taking
  turns, and independent ones rising together.
- That a step is within `max_step`, that the timeline is right, and that it names the first failure.
- That a request is refused for having no safe ramp exactly when there is none. This is compared
  with a search of every route on small boards.
- That the simulated voltages, which trail the commands, keep the gaps and orders too, even if a rail
  stalls or goes silent. Random boards are driven through random calls and faults for this. It doesn't
  hold for a rail that collapses, or that takes longer than its timeout to fall.

## Speed
test/large_board.stet times a board going up and down, with the simulator's own work included. A
command took about 1 us of processor time with 32 rails, and 4 us with 1,000. Each wakeup looks at
every rail.
