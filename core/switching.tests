import ./parts { BadBoard, Chip, Supply }
import ./samples { chip, gap, rails_named, supply }

// Returns the targets of the rails a, b, c and d, with one chip switched on and the other off.
fn targets_with(on: Supply, take off: Chip) -> List<Millivolts> fails BadBoard {
  chips = [chip("on", [on]), off]
  board = Board.new(rails_named(["a", "b", "c", "d"]), chips)
  lowest_allowed(
    board,
    ranges.demands_of(board, chips),
    Map.of_pairs([("on", true), ("off", false)]),
  )
}

test "a chip that's switched off lets its own rails go, but keeps its range on a shared one" {
  off = chip("off", [supply("a", 810, 1000), supply("b", 900, 1000)])
  expect targets_with(supply("a", 0, 1000), off) == [850, 0, 0, 0]
}

test "a gap only holds a rail that can't be at 0 mV, and then holds it in its range" {
  off = chip("off", [supply("a", 0, 2000), supply("b", 400, 2000)], [gap("a", "b", 500)])
  expect targets_with(supply("a", 500, 2000), off) == [500, 0, 0, 0]
  expect targets_with(supply("a", 550, 2000), off) == [550, 400, 0, 0]
  expect targets_with(supply("a", 1200, 2000), off) == [1200, 700, 0, 0]
}

test "a held rail can raise the rail that holds it" {
  off = chip("off", [supply("a", 0, 2000), supply("b", 1500, 2000)], [gap("a", "b", 500)])
  expect targets_with(supply("a", 550, 2000), off) == [1000, 1500, 0, 0]
}

test "orders and gaps chain, and an order only holds the rail that comes first" {
  supplies: List<Supply> = [
    supply("a", 0, 2000),
    Supply { ..supply("b", 200, 2000), after: ["a"] },
    supply("c", 900, 2000),
    Supply { ..supply("d", 0, 2000), after: ["c"] },
  ]
  off = chip("off", supplies, [gap("b", "c", 600)])
  expect targets_with(supply("d", 0, 2000), off) == [100, 300, 900, 100]
  expect targets_with(supply("a", 0, 2000), off) == [100, 0, 0, 0]
}
