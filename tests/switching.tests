// Switching chips off and on, mostly on a battery device with four of them.

import rails { Chip, Gap, Millivolts, Rail, Sequencer, Supply }
import rails/regulators { Regulators }
import rails/simulator { Simulator }
import ./support/boards { core, cpu, fixed, handset, radio, stepped }
import ./support/bus { Bus }
import ./support/helpers {
  event_at, history, off, on, place_of, rails_commanded, running, time_of, wants,
}

const board: List<Rail> = [
  stepped("core"),
  stepped("mem"),
  stepped("ana"),
  stepped("rf"),
  fixed("io"),
  fixed("pa"),
]

fn io_after(take after: List<Text>) -> Supply {
  Supply { rail: "io", low: 1800, high: 1800, after }
}

const chips: List<Chip> = [
  Chip {
    name: "cpu",
    supplies: [Supply { rail: "core", low: 700, high: 1000 }, io_after(["core"])],
  },
  Chip {
    name: "dsp",
    supplies: [
      Supply { rail: "core", low: 800, high: 1000 },
      Supply { rail: "mem", low: 900, high: 1000 },
    ],
    gaps: [Gap { a: "core", b: "mem", limit: 800 }],
  },
  Chip {
    name: "sensor",
    supplies: [Supply { rail: "ana", low: 500, high: 600 }, io_after(["ana"])],
  },
  Chip {
    name: "radio",
    supplies: [
      io_after([]),
      Supply { rail: "rf", low: 900, high: 1000, settle: 50us, after: ["io"] },
      Supply { rail: "pa", low: 1800, high: 1800, after: ["rf"] },
    ],
  },
]

with Regulators = Simulator.new(board)

fn outputs() -> List<Millivolts> {
  board.map(rail => Regulators.output(rail.name) else panic("it has the same rails"))
}

test "every chip starts switched on" {
  _ = running(board, chips)
  expect outputs() == [800, 900, 500, 900, 1800, 1800]
}

test "a chip's own rails go off and come back in their order, and no other rail is commanded" {
  var power = running(board, chips)
  down = power.switch([off("radio")])
  expect rails_commanded(down) == ["pa", "rf"] and power.is_switched_on("radio") == false
  expect time_of(down, "pa", :power_good(0)) == 180us
  expect time_of(down, "rf", :commanded(800)) == 180us
  expect time_of(down, "rf", :power_good(0)) == 270us and power.held_rails().is_empty()
  expect power.switch([off("radio")]).events.is_empty() and power.switch([]).events.is_empty()

  up = power.switch([on("radio")])
  expect rails_commanded(up) == ["rf", "pa"] and power.is_switched_on("radio") == true
  expect time_of(up, "rf", :settled(900)) == 140us and time_of(up, "pa", :settled(1800)) == 320us
}

test "an order holds a rail until the one after it goes off" {
  var power = running(board, chips)
  expect power.switch([off("sensor")]).events.is_empty() and power.level("ana") == 500
  expect power.held_rails() == ["ana"]

  story = power.switch([off("cpu"), off("radio")])
  expect rails_commanded(story) == ["pa", "rf", "io", "ana"] and story.duration() == 500us
  expect outputs() == [800, 900, 0, 0, 0, 0] and power.held_rails().is_empty()
}

test "a request starts a rail that a gap now holds, and stops it when it's no longer held" {
  var power = running(board, chips)
  expect rails_commanded(power.switch([off("dsp")])) == ["mem"]
  expect outputs() == [800, 0, 500, 900, 1800, 1800]

  faster = power.request([wants("cpu", "core", 900, 1000)])
  expect place_of(faster, "mem", :power_good(100)) < place_of(faster, "core", :commanded(900))
  expect outputs() == [900, 900, 500, 900, 1800, 1800] and power.is_switched_on("dsp") == false
  expect power.held_rails() == ["mem"]

  slower = power.request([wants("cpu", "core", 700, 1000)])
  expect place_of(slower, "core", :power_good(800)) < place_of(slower, "mem", :commanded(0))
  expect outputs() == [800, 0, 500, 900, 1800, 1800] and power.held_rails().is_empty()
}

test "a board keeps running with every chip off, and one call can start and stop rails" {
  var power = running(board, chips)
  _ = power.switch(chips.map(chip => off(chip.name)))
  expect outputs() == [0, 0, 0, 0, 0, 0]
  expect rails_commanded(power.switch([on("dsp")])) == ["core", "mem"]
  expect outputs() == [800, 900, 0, 0, 0, 0]

  story = power.switch([off("dsp"), on("radio")])
  expect time_of(story, "mem", :commanded(800)) == 0us
  expect time_of(story, "ana", :commanded(100)) == 0us
  expect not rails_commanded(story).has("core") and outputs() == [800, 0, 500, 900, 1800, 1800]
  expect power.held_rails() == ["core", "ana"]

  _ = power.power_down()
  expect power.held_rails().is_empty()
}

test "the first unknown chip is refused, and of two entries for a chip, the last counts" {
  var power = running(board, chips)
  sent = Regulators.set.calls.size
  expect power.switch([off("radio"), on("gps"), off("camera")]) fails :unknown_chip("gps")
  expect power.is_switched_on("radio") == true and power.is_switched_on("gps") is none
  expect Regulators.set.calls.size == sent

  _ = power.switch([on("radio"), off("radio")])
  expect power.is_switched_on("radio") == false and outputs() == [800, 900, 500, 0, 1800, 0]
}

test "a request for a chip that's switched off is judged as if it were on, and is kept" {
  var power = running(board, chips)
  _ = power.switch([off("radio")])
  expect power.request([wants("radio", "rf", 1100, 1200)]) fails :no_common_setting("rf")
  expect power.request([wants("radio", "rf", 1000, 1000)]).events.is_empty()
  _ = power.switch([on("radio")])
  expect outputs() == [800, 900, 500, 1000, 1800, 1800]
}

test "powering up follows the switches, and lost power from a rail that's off is ignored" {
  var power = Sequencer.new(board, chips)
  expect power.switch([off("radio")]).events.is_empty() and Regulators.set never called
  expect rails_commanded(power.power_up()) == ["core", "ana", "mem", "io"]

  Regulators.set_fault("rf", :collapses_at(Regulators.now()))
  expect power.watch(100us).events.is_empty()
  Regulators.set_fault("rf", none)
  _ = power.power_down()
  expect power.is_switched_on("radio") == false
  expect power.switch([on("radio")]).events.is_empty()
  _ = power.power_up()
  expect outputs() == [800, 900, 500, 900, 1800, 1800]
}

test "a failure while a chip is switched on stops the board, and the chip stays switched off" {
  var power = running(board, chips)
  _ = power.switch([off("radio")])
  Regulators.set_fault("rf", :stalls_at(300))
  story = power.switch([on("radio")])
  expect story.first_failure() == event_at(1030us, "rf", :timed_out(400))
  expect outputs() == [0, 0, 0, 0, 0, 0] and not rails_commanded(story).has("pa")
  expect power.is_switched_on("radio") == false
  expect power.power_up().first_failure() is none and outputs() == [800, 900, 500, 0, 1800, 0]
}

test "a timeout on one rail's way to off stops the board, and a switch doesn't confirm it" {
  var power = running(board, chips)
  Regulators.set_fault("pa", :silent)
  story = power.switch([off("radio")])
  expect story.first_failure() == event_at(1000us, "pa", :timed_out(0))
  expect outputs() == [0, 0, 0, 0, 0, 0] and power.is_switched_on("radio") == true
  expect power.switch([off("radio")]).events.is_empty()

  Regulators.set_fault("pa", none)
  up = power.power_up()
  expect place_of(up, "pa", :commanded(0)) == 0 and place_of(up, "pa", :power_good(0)) == 1
  expect outputs() == [800, 900, 500, 0, 1800, 0]
}

test "whichever call notices a failure, a later switch doesn't start the board again" {
  var power = running(board, chips)
  Regulators.set_fault("ana", :collapses_at(Regulators.now()))
  story = match each(0..5) {
    0 => power.watch(0us)
    1 => power.request([])
    2 => power.switch([])
    3 => power.power_up()
    else => power.power_down()
  }

  expect story.first_failure()?.rail == "ana"
  expect power.switch([on("dsp")]).events.is_empty() and outputs() == [0, 0, 0, 0, 0, 0]
}

test "a board that can't have every chip on may be switched, but not powered up" {
  misfit = Chip { name: "misfit", supplies: [Supply { rail: "rf", low: 100, high: 200 }] }
  var power = Sequencer.new(board, chips + [misfit])
  expect power.switch([off("misfit"), off("radio")]).events.is_empty()
  expect power.power_up() fails :no_common_setting("rf")
  expect power.switch([on("cpu")]).events.is_empty() and Regulators.set never called
}

test "a chip with no supplies can be switched too" {
  var power = Sequencer.new(board, [Chip { name: "spare", supplies: [] }])
  expect power.is_switched_on("spare") == true
  expect power.switch([off("spare")]).events.is_empty() and power.is_switched_on("spare") == false
}

test "a rail that's starting waits for the one before it to fall to its new target" {
  slow_core = Supply { rail: "core", low: 300, high: 1000, settle: 70us }
  dsp = Chip {
    name: "dsp",
    supplies: [slow_core, Supply { rail: "mem", low: 900, high: 1000 }],
    gaps: [Gap { a: "core", b: "mem", limit: 300 }],
  }

  var power =
    Sequencer.new(board, [Chip { name: "cpu", supplies: [slow_core, io_after(["core"])] }, dsp])
  _ = power.switch([off("cpu")])
  _ = power.power_up()
  expect outputs() == [600, 900, 0, 0, 0, 0]

  story = power.switch([off("dsp"), on("cpu")])
  expect time_of(story, "io", :commanded(1800)) == time_of(story, "core", :power_good(300)) + 70us
  expect outputs() == [300, 0, 0, 0, 1800, 0]
}

test "a chip that's switched off still has its settling delay on a shared rail"
    with Regulators = Bus.new() {
  sensor = Chip { name: "sensor", supplies: [Supply { ..core, settle: 500us }] }
  var power = Sequencer.new(handset, [cpu, radio, sensor])
  _ = power.switch([off("sensor"), off("radio")])
  story = power.power_up()
  expect history(story, "core").last_items(2)
    == [(880us, :power_good(800)), (1380us, :settled(800))]
  expect history(story, "io").first() == (1480us, :commanded(1800))
  expect history(story, "rf").is_empty() and power.held_rails().is_empty()
}
