import ./parts { BadBoard, Chip, Supply }
import ./ranges { demands_of }
import ./samples { chip, gap, rails_named, supply }

// Returns the targets of the rails a, b and c, which have a setting every 50 mV up to 2000.
fn targets(chips: [Chip]) -> List<Millivolts> fails Refusal | BadBoard {
  board = Board.new(rails_named(["a", "b", "c"]), chips)
  lowest_for_every_chip(board, demands_of(board, chips))
}

fn user_of_a(name: Str, low: Millivolts, high: Millivolts) -> Chip {
  chip(name, [supply("a", low, high)])
}

test "a shared rail gets the lowest setting in every user's range, and an unused one stays off" {
  expect targets([user_of_a("cpu", 800, 1200), user_of_a("ram", 1010, 1500)]) == [1050, 0, 0]
  expect targets([user_of_a("cpu", 800, 1000), user_of_a("ram", 1000, 1500)]) == [1000, 0, 0]
}

test "a chip doesn't accept off, even if its range starts at 0" {
  expect targets([user_of_a("cpu", 0, 500)]) == [100, 0, 0]
}

test "ranges with no setting in common are refused" {
  (low, high) = each((1250, 1500), (1010, 1040), (1000, 900), (2001, 3000), (0, 0))
  expect targets([user_of_a("cpu", 0, 1200), user_of_a("ram", low, high)]) fails :no_common_setting(
    "a"
  )
}

test "of two rails with no setting high enough, the refusal names the one that's asked for first" {
  cpu = chip("cpu", [supply("a", 500, 3000), supply("b", 2001, 3000)])
  expect targets([cpu, user_of_a("ram", 2001, 3000)]) fails :no_common_setting("b")
}

fn chain(a_high: Millivolts) -> Chip {
  supplies = [supply("a", 500, a_high), supply("b", 500, 2000), supply("c", 1500, 1500)].list()
  chip("cpu", supplies, [gap("a", "b", 220), gap("c", "b", 300)])
}

test "a gap raises a rail just far enough, and that can raise the next" {
  expect targets([chain(1000)]) == [1000, 1200, 1500]
}

test "a gap can't raise a rail beyond what its users accept" {
  // It's b that can't be close enough to both a and c.
  expect targets([chain(999)]) fails :no_setting_within_gap("b")
}

test "a gap can't raise a rail beyond its highest setting" {
  rails = [parts.Rail { ..samples.rail("a"), settings: [500] }, samples.rail("b")]
  cpu = chip("cpu", [supply("a", 500, 2000), supply("b", 900, 900)], [gap("a", "b", 300)])
  board = Board.new(rails, [cpu])
  expect lowest_for_every_chip(board, demands_of(board, [cpu])) fails :no_setting_within_gap("a")
}

// No setting that a's users accept is close enough to b, whether or not c is on the board.
test "a refusal doesn't blame a rail that's only coupled to the one at fault" {
  coarse = parts.Rail { ..samples.rail("a"), settings: [500, 2000] }
  supplies = [supply("c", 100, 1000), supply("a", 500, each(600, 2000)), supply("b", 900, 900)]
  gaps = [gap("a", "b", 300), gap("a", "c", 600)]
  cpu = chip("cpu", supplies.list(), if each(true, false) { gaps.list() } else { gaps.reversed() })
  board = Board.new([coarse, samples.rail("b"), samples.rail("c")], [cpu])
  expect lowest_for_every_chip(board, demands_of(board, [cpu])) fails :no_setting_within_gap("a")
}

// Returns the targets of the rails a, b, c and d, with one chip switched on and the other off.
fn targets_with(on: Supply, take off: Chip) -> List<Millivolts> fails BadBoard {
  chips = [chip("on", [on]), off]
  board = Board.new(rails_named(["a", "b", "c", "d"]), chips)
  lowest_for_switches(board, demands_of(board, chips), Map.of_pairs([("on", true), ("off", false)]))
}

test "a chip that's switched off lets its own rails go, but keeps its range on a shared one" {
  off = chip("off", [supply("a", 810, 1000), supply("b", 900, 1000)])
  expect targets_with(supply("a", 0, 1000), off) == [850, 0, 0, 0]
}

test "a gap only holds a rail that can't be at 0 mV, and then holds it in its range" {
  off = chip("off", [supply("a", 0, 2000), supply("b", 400, 2000)], [gap("a", "b", 500)])
  expect targets_with(supply("a", 500, 2000), off) == [500, 0, 0, 0]
  expect targets_with(supply("a", 550, 2000), off) == [550, 400, 0, 0]
  expect targets_with(supply("a", 1200, 2000), off) == [1200, 700, 0, 0]
}

test "a held rail can raise the rail that holds it" {
  off = chip("off", [supply("a", 0, 2000), supply("b", 1500, 2000)], [gap("a", "b", 500)])
  expect targets_with(supply("a", 550, 2000), off) == [1000, 1500, 0, 0]
}

test "orders and gaps chain, and an order only holds the rail that comes first" {
  supplies: List<Supply> = [
    supply("a", 0, 2000),
    Supply { ..supply("b", 200, 2000), after: ["a"] },
    supply("c", 900, 2000),
    Supply { ..supply("d", 0, 2000), after: ["c"] },
  ]
  off = chip("off", supplies, [gap("b", "c", 600)])
  expect targets_with(supply("d", 0, 2000), off) == [100, 300, 900, 100]
  expect targets_with(supply("a", 0, 2000), off) == [100, 0, 0, 0]
}
