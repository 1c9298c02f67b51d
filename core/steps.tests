import ./parts { Chip, Rail, Supply }
import ./samples { chip, gap, rail, rails_named, supply }

fn coupled(limit: Millivolts) -> Board fails parts.BadBoard {
  cpu = chip("cpu", [supply("a", 1, 2000), supply("b", 1, 2000)], [gap("a", "b", limit)])
  Board.new(rails_named(["a", "b"]), [cpu])
}

fn after(rail: Str, first: Str) -> Supply { Supply { ..supply(rail, 1, 2000), after: [first] } }

test "a step stops at the gap's limit, going up or down" {
  board = coupled(160)
  expect next_level(board, [500, 500], [900, 900], 0) == 600
  expect next_level(board, [600, 500], [900, 900], 0) == 650
  expect next_level(board, [650, 500], [900, 900], 0) is none
  expect next_level(board, [600, 500], [0, 0], 1) == 450
  expect next_level(board, [600, 450], [0, 0], 1) is none
}

test "a quick step goes to the lowest setting that's within the gap" {
  board = coupled(360)
  expect next_level(board, [900, 700], [0, 0], 0, :quick) == 350
  expect next_level(board, [350, 700], [0, 0], 0, :quick) is none
  expect next_level(board, [350, 700], [0, 0], 1, :quick) == 0
  expect next_level(board, [400, 700], [0, 0], 1, :quick) == 100
}

test "a rail starts once the one before it has arrived, and is off before that one falls" {
  board = Board.new(rails_named(["a", "b"]), [chip("cpu", [supply("a", 1, 2000), after("b", "a")])])
  expect next_level(board, [800, 0], [900, 900], 1) is none
  expect next_level(board, [900, 0], [900, 900], 1) == 100
  expect next_level(board, [900, 100], [0, 0], 0) is none
  expect next_level(board, [900, 0], [0, 0], 0) == 800
}

test "a gap that's narrower than the first setting leaves no way up" {
  expect check_reachable(coupled(100), [900, 900]) succeeds
  expect check_reachable(coupled(99), [900, 900]) fails :no_safe_ramp(["a", "b"])
}

test "orders that go round in a circle leave no way up" {
  cpu = chip("cpu", [after("a", "b"), after("b", "a"), supply("c", 1, 2000)])
  board = Board.new(rails_named(["a", "b", "c"]), [cpu])
  expect check_reachable(board, [900, 900, 900]) fails :no_safe_ramp(["a", "b"])
}

type Three = Int where 0 <= it < 3
type Small = Int where 1 <= it <= 6
type Rule = within_gap(Three, Three, Small) | comes_before(Three, Three)
type Rules = List<Rule> where it.size <= 4

fn obeys(rules: [Rule], levels: [Millivolts], goal: [Millivolts]) -> Bool {
  rules.all(rule => match rule {
    :within_gap(a, b, limit) => (levels[a] - levels[b]).abs() <= limit
    :comes_before(first, then) => first == then or levels[then] == 0 or levels[first] == goal[first]
  })
}

// The plain version tries every order of commands, of any size and in either direction.
fn has_route(settings: [[Small; 3]], rules: [Rule], goal: [Millivolts]) -> Bool {
  var seen: List<List<Millivolts>> = [[0, 0, 0]], done = 0
  while done < seen.size {
    for moved in 0..3 {
      for level in settings[moved].map(own => Millivolts(own)) + [0] {
        var next = copy seen[done]
        next[moved] = level
        if obeys(rules, next, goal) { seen.push_unique(next) }
      }
    }

    done += 1
  }

  seen.any(levels => levels == goal)
}

test "a goal is refused only if no route at all leads to it" (
  settings: [[Small; 3]; 3],
  rules: Rules,
  max_step: Small,
) {
  var cpu = chip("cpu", List.filled_by(3, i => supply("{i}", 1, 6)))
  for rule in rules {
    match rule {
      :within_gap(a, b, limit) => if a != b { cpu.gaps.push(gap("{a}", "{b}", limit)) }
      :comes_before(first, then) => if first != then { cpu.supplies[then].after.push("{first}") }
    }
  }

  rails = List.filled_by(3, i => Rail {
    ..rail("{i}"),
    settings: settings[i].map(level => Millivolts(level)),
    max_step,
  })

  board = Board.new(rails, [cpu])
  goal = settings.map(own => Millivolts(own[0]))
  if has_route(settings, rules, goal) {
    expect check_reachable(board, goal) succeeds
  } else {
    expect check_reachable(board, goal) fails :no_safe_ramp(_)
  }
}
