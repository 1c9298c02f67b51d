import ./samples { chip, gap, rail, rails_named, supply }

fn mistake(rails: [Rail], chips: [Chip]) -> Text {
  validate(rails, chips) catch e { return "{e}" }
  "none"
}

fn mistake_in_cpu(take supplies: List<Supply>, take gaps: List<Gap> = []) -> Text {
  mistake(rails_named(["core", "io"]), [chip("cpu", supplies, gaps)])
}

test "rails and chips need names of their own" {
  expect mistake([], []) == "none"
  expect mistake(rails_named(["io", "io"]), []) == "two rails are named io"
  expect mistake([], [chip("cpu", []), chip("cpu", [])]) == "two chips are named cpu"
}

test "a timeout has to leave some time" {
  expect mistake([Rail { ..rail("io"), timeout: each(0s, -1us) }], [])
    == "the timeout of io has to be more than 0"
}

test "a supply names a rail of the board, once" {
  core = supply("core", 800, 900)
  expect mistake_in_cpu([supply("cor", 800, 900)]) == "no rail is named cor"
  expect mistake_in_cpu([core, core]) == "cpu lists core twice"
  expect mistake_in_cpu([Supply { ..core, settle: -1us }])
    == "cpu has a negative settling delay for core"
}

test "a gap or an order is between two of the chip's own supplies" {
  core = supply("core", 800, 900)
  io = supply("io", 1800, 1800)
  expect mistake_in_cpu([Supply { ..core, after: ["io"] }, io], [gap("io", "core", 1000)]) == "none"

  not_its_own = "cpu has a rule about io, which isn't one of its supplies"
  expect mistake_in_cpu([core], [gap("core", "io", 100)]) == not_its_own
  expect mistake_in_cpu([Supply { ..core, after: ["io"] }]) == not_its_own

  tied = "cpu has a gap or an order between core and itself"
  expect mistake_in_cpu([core], [gap("core", "core", 100)]) == tied
  expect mistake_in_cpu([Supply { ..core, after: ["core"] }]) == tied
}
