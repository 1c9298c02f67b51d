// Powers a small board up, switches chips off and on, changes a voltage, and then shows a refusal
// and a failure.

import rails { Chip, Gap, Rail, Request, Sequencer, Supply, Switch, Timeline, evenly_spaced }
import rails/regulators { Regulators }
import rails/simulator { Simulator }

const board: List<Rail> = [
  Rail { name: "core", settings: evenly_spaced(300, 1300, 25), max_step: 200, timeout: 200us },
  Rail { name: "sram", settings: evenly_spaced(300, 1300, 25), max_step: 200, timeout: 200us },
  Rail { name: "dram", settings: evenly_spaced(400, 1500, 50), max_step: 400, timeout: 200us },
  Rail { name: "io", settings: [1800, 2500, 3300], max_step: 800, timeout: 500us },
  Rail { name: "rf", settings: evenly_spaced(400, 1500, 50), max_step: 400, timeout: 200us },
]

const cpu = Chip {
  name: "cpu",
  supplies: [
    Supply { rail: "core", low: 750, high: 1100, settle: 100us },
    Supply { rail: "sram", low: 850, high: 1150 },
    Supply { rail: "io", low: 1700, high: 3400, after: ["core"] },
  ],
  gaps: [Gap { a: "core", b: "sram", limit: 300 }],
}

const memory = Chip {
  name: "memory",
  supplies: [
    Supply { rail: "dram", low: 1060, high: 1170 },
    Supply { rail: "io", low: 2375, high: 2750, settle: 50us, after: ["dram"] },
  ],
}

const radio = Chip {
  name: "radio",
  supplies: [
    Supply { rail: "io", low: 1700, high: 3400 },
    Supply { rail: "rf", low: 1200, high: 1300, settle: 50us, after: ["io"] },
  ],
}

fn show(title: Str, timeline: Timeline) {
  Console.print("{title}\n{timeline}")
  if timeline.first_failure() is some(failure) {
    Console.print("{failure.rail} failed first, and every rail has been turned off.\n")
  } else {
    Console.print("Done in {timeline.duration().micros()} us.\n")
  }
}

fn ask(edit power: Sequencer, request: Request) {
  title = "{request.chip} asks for {request.low} to {request.high} mV on {request.rail}:"
  timeline = power.request([request]) catch refusal {
    Console.print("{title}\nRefused: {refusal}.\n")
    return
  }

  show(title, timeline)
}

fn switch(edit power: Sequencer, change: Switch) {
  show("Switching {change.chip} {if change.is_on { "on" } else { "off" }}:", power.switch([change]))
  for rail in power.held_rails() { Console.print("{rail} is held on by an order or a gap.\n") }
}

fn main() {
  var power = Sequencer.new(board, [cpu, memory, radio])
  var hardware = Simulator.new(board)
  with Regulators = edit hardware {
    show("Powering up:", power.power_up())
    for chip in ["radio", "memory"] {
      switch(edit power, Switch { chip, is_on: false })
      switch(edit power, Switch { chip, is_on: true })
    }

    ask(edit power, Request { chip: "cpu", rail: "sram", low: 1125, high: 1150 })
    ask(edit power, Request { chip: "cpu", rail: "io", low: 3000, high: 3400 })
    show("Powering down:", power.power_down())
  }

  hardware.set_fault("sram", :stalls_at(600))
  with Regulators = edit hardware { show("Powering up, with sram overloaded:", power.power_up()) }
}
