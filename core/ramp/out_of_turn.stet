// The commands that go ahead of the usual turns, once a run has failed.
//
// At the first failure, each step up that's under way is cut short, and the next commands turn
// those rails back. The bus may have lost an off that timed out, so unless the ramp is quick, a
// rail that comes after another gets a second one before the rails ahead of it fall.

part of ramp

// Stops waiting for each step up that's under way, and queues its rail to be turned back.
fn Run.cut_rises_short(edit self, outputs: Outputs, start: [Millivolts]) {
  proved require @fits(outputs), start.size == @phases.size, @cut_short.is_empty()

  claim @fits(outputs) and if (old self).may_skip_turns(outputs) { @may_skip_turns(outputs) }
  claim every rail in @cut_short {
    rail < @phases.size
      and (old @phases)[rail] is :stepping(_)
      and outputs.levels[rail] > start[rail]
  }

  claim every rail, level in outputs.levels {
    if level > start[rail] and (old @phases)[rail] is :stepping(_) {
      @cut_short.has(rail) and @phases[rail] is :steady
    } else {
      @phases[rail] == (old @phases)[rail]
    }
  }

  for rail, level in outputs.levels {
    invariant every i in @cut_short {
      i < rail and (old @phases)[i] is :stepping(_) and outputs.levels[i] > start[i]
    }

    invariant every i in @cut_short { @cut_short.count(other => other == i) == 1 }

    if level > start[rail] and @phases[rail] is :stepping(_) {
      @phases[rail] = :steady
      @cut_short.push(rail)
    }
  }

  @cut_short.sort_by(rail => @last_turns[rail])
}

// Takes a usual step down with the first of the rails that were cut short.
fn Run.turn_back(edit self, edit outputs: Outputs, goal: [Millivolts]) {
  proved require @fits(outputs), goal.size == @phases.size, @may_skip_turns(outputs)
  proved require not @cut_short.is_empty()
  proved require every rail in @cut_short { has_step(outputs.board, outputs.levels, goal, rail) }

  spec first = (old @cut_short)[0]

  claim @fits(outputs) and @may_skip_turns(outputs) and @has_failed == old @has_failed
  claim every rail in @cut_short { has_step(outputs.board, outputs.levels, goal, rail) }
  claim identical(outputs.board, old outputs.board)
  claim Regulators.set.calls.size == 1 and Regulators.set(first, outputs.levels[first]) called
  claim outputs.levels == (old outputs.levels).with_item_at(first, outputs.levels[first])
  claim routes.may_step(outputs.board, old outputs.levels, goal, first, outputs.levels[first])
  claim @phases == (old @phases).with_item_at(first, @phases[first])
  claim outputs.levels[first] > 0 or @phases[first] is :stepping(_)
  claim every rail, level in outputs.levels { is_set_to(old outputs.levels, rail, level) }
  claim @follows_offs(outputs, old outputs.levels, old @phases, old @unconfirmed)

  rail = @cut_short.remove(0)
  prove not @cut_short.has(rail)
  prove every c in outputs.board.rails[rail].couplings {
    not @holds_partners(outputs.board, c.other(rail))
  }

  prove @may_skip_turns(outputs)
  @start_step(edit outputs, goal, rail, :gentle)
  prove every other in @cut_short { has_step(outputs.board, outputs.levels, goal, other) } by {
    routes.step_remains(outputs.board, old outputs.levels, goal, other, rail, outputs.levels[rail])
  }
}

// Returns the first place among the unconfirmed rails whose rail is owed a second off.
fn Run.next_second_off(self, outputs: Outputs, pace: Pace) -> Size? {
  proved require @fits(outputs)

  claim if result is some(place) {
    pace is :gentle
      and place < @unconfirmed.size
      and @is_owed_second_off(outputs.board, @unconfirmed[place])
  } else {
    pace is :quick or every rail in @unconfirmed { not @is_owed_second_off(outputs.board, rail) }
  }

  if pace is :quick { return none }
  @unconfirmed.find_where(rail => {
    not @has_had_second_off[rail]
      and outputs.board.rails[rail].orders.any(order => order.then == rail)
  })
}

fn Run.send_second_off(edit self, outputs: Outputs, place: Size) {
  proved require @fits(outputs), @may_skip_turns(outputs), @cut_short.is_empty()
  proved require place < @unconfirmed.size, @is_owed_second_off(outputs.board, @unconfirmed[place])

  spec owed = (old @unconfirmed)[place]

  claim @fits(outputs) and @may_skip_turns(outputs) and @has_failed == old @has_failed
  claim Regulators.set.calls.size == 1 and Regulators.set(owed, 0) called
  claim before Regulators.set(rail, level) {
    rail == owed and rail < outputs.levels.size and level == 0 and outputs.levels[rail] == 0
  }

  claim @phases == (old @phases).with_item_at(owed, @phases[owed]) and @phases[owed] is :stepping(_)
  claim every rail in old @unconfirmed { @unconfirmed.has(rail) or rail == owed }
  claim every rail, level in outputs.levels { is_set_to(outputs.levels, rail, level) }
  claim @follows_offs(outputs, outputs.levels, old @phases, old @unconfirmed)

  // As with any step, no partner is in the middle of one.
  claim before Regulators.set(commanded, _) {
    every c in outputs.board.rails[commanded].couplings {
      (old @phases)[c.other(commanded)] is not :stepping(_)
    }
  }

  rail = @unconfirmed.remove(place)
  @has_had_second_off[rail] = true
  outputs.second_off(rail)
  @note_command(outputs, rail)
}
