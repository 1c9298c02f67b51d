// What a rail is owed out of turn once a run has failed, and how that's sent. A quick run owes
// nothing, since it raises no rail, and has no time for a second off.
//
// A rail that's owed a command was in the middle of a step until then, and owed commands go ahead
// of any other. So its partners haven't moved since, and it needn't wait for them.

part of ramp

type Owed {
  // The rails whose step up was cut short at the first failure, oldest step first. Each is owed a
  // step down.
  turn_backs: List<Size> = [],
  // The rails that are owed a second off, in the order that their first ones timed out.
  second_offs: List<Size> = [],
}

fn Owed.is_empty(self) -> Bool { @turn_backs.is_empty() and @second_offs.is_empty() }

// Stops waiting for each step up that's under way, and queues its rail to be turned back.
fn Run.cut_rises_short(edit self, outputs: Outputs, start: [Millivolts]) {
  proved require @fits(outputs), start.size == @phases.size, @owed.turn_backs.is_empty()
  proved require @has_failed, @pace is :gentle

  claim @fits(outputs)
    and if (old self).keeps_partners_still(outputs) { @keeps_partners_still(outputs) }
  claim every rail in @owed.turn_backs {
    rail < @phases.size
      and (old @phases)[rail] is :stepping(_)
      and outputs.levels[rail] > start[rail]
  }

  claim every rail, level in outputs.levels {
    if level > start[rail] and (old @phases)[rail] is :stepping(_) {
      @owed.turn_backs.has(rail) and @phases[rail] is :steady
    } else {
      @phases[rail] == (old @phases)[rail]
    }
  }

  for rail, level in outputs.levels {
    invariant every i in @owed.turn_backs {
      i < rail and (old @phases)[i] is :stepping(_) and outputs.levels[i] > start[i]
    }

    invariant every i in @owed.turn_backs { @owed.turn_backs.count(other => other == i) == 1 }

    if level > start[rail] and @phases[rail] is :stepping(_) {
      @phases[rail] = :steady
      @owed.turn_backs.push(rail)
    }
  }

  @owed.turn_backs.sort_by(rail => @last_turns[rail])
}

// The bus may have lost an off that has timed out. A rail that comes after another is owed one more
// before that one falls, unless the run is quick. Any other is left unconfirmed.
fn Run.note_missed_off(edit self, outputs: Outputs, rail: Size) {
  proved require @has_failed, rail < @phases.size, rail < outputs.levels.size

  claim @has_missed_off(rail) and @owed.turn_backs == old @owed.turn_backs
  claim if @pace is :gentle
      and (@phases[rail] is :stepping(step) and not step.is_resent_off)
      and any o in outputs.board.orders { o.then == rail } {
    @owed.second_offs == old @owed.second_offs + [rail] and @unconfirmed == old @unconfirmed
  } else {
    @owed.second_offs == old @owed.second_offs and @unconfirmed == old @unconfirmed + [rail]
  }

  is_first_off = @phases[rail] is :stepping(step) and not step.is_resent_off
  comes_after_another = outputs.board.rails[rail].orders.any(order => order.then == rail)
  if is_first_off and comes_after_another and @pace is :gentle {
    @owed.second_offs.push(rail)
  } else {
    @unconfirmed.push(rail)
  }
}

// Sends the next command that's owed. A rail that's still rising is the more urgent.
fn Run.send_owed(edit self, edit outputs: Outputs, goal: [Millivolts]) {
  proved require @fits(outputs), goal.size == @phases.size, @keeps_partners_still(outputs)
  proved require not @owed.is_empty()
  proved require every rail in @owed.turn_backs {
    has_step(outputs.board, outputs.levels, goal, rail)
  }

  claim @fits(outputs) and @keeps_partners_still(outputs) and @has_failed and not @may_sleep
  claim identical(outputs.board, old outputs.board)
  claim is_between(outputs.levels, old outputs.levels, goal)
  claim every rail in @owed.turn_backs { has_step(outputs.board, outputs.levels, goal, rail) }
  claim every rail, level in outputs.levels { is_set_to(old outputs.levels, rail, level) }
  claim @follows_offs(outputs, old outputs.levels, old self)
  claim Regulators.set.calls.size == 1

  if @owed.turn_backs.is_empty() {
    @send_second_off(outputs)
  } else {
    @turn_back(edit outputs, goal)
  }
}

// Takes a usual step down with the first of the rails that were cut short.
fn Run.turn_back(edit self, edit outputs: Outputs, goal: [Millivolts]) {
  proved require @fits(outputs), goal.size == @phases.size, @keeps_partners_still(outputs)
  proved require not @owed.turn_backs.is_empty()
  proved require every rail in @owed.turn_backs {
    has_step(outputs.board, outputs.levels, goal, rail)
  }

  spec first = (old @owed.turn_backs)[0]

  claim @fits(outputs) and @keeps_partners_still(outputs) and @has_failed == old @has_failed
  claim every rail in @owed.turn_backs { has_step(outputs.board, outputs.levels, goal, rail) }
  claim identical(outputs.board, old outputs.board)
  claim Regulators.set.calls.size == 1 and Regulators.set(first, outputs.levels[first]) called
  claim outputs.levels == (old outputs.levels).with_item_at(first, outputs.levels[first])
  claim routes.may_step(outputs.board, old outputs.levels, goal, first, outputs.levels[first])
  claim @phases == (old @phases).with_item_at(first, @phases[first])
  claim outputs.levels[first] > 0 or @phases[first] is :stepping(_)
  claim every rail, level in outputs.levels { is_set_to(old outputs.levels, rail, level) }
  claim @follows_offs(outputs, old outputs.levels, old self)

  rail = @owed.turn_backs.remove(0)
  prove not @owed.turn_backs.has(rail)
  prove every c in outputs.board.rails[rail].couplings { not @holds_partners(c.other(rail)) }

  prove @keeps_partners_still(outputs)
  @start_step(edit outputs, goal, rail)
  prove every other in @owed.turn_backs {
    has_step(outputs.board, outputs.levels, goal, other)
  } by {
    routes.step_remains(outputs.board, old outputs.levels, goal, other, rail, outputs.levels[rail])
  }
}

fn Run.send_second_off(edit self, outputs: Outputs) {
  proved require @fits(outputs), @keeps_partners_still(outputs), not @owed.second_offs.is_empty()

  spec owed = (old @owed.second_offs)[0]

  claim @fits(outputs) and @keeps_partners_still(outputs) and @has_failed == old @has_failed
  claim Regulators.set.calls.size == 1 and Regulators.set(owed, 0) called
  claim before Regulators.set(rail, level) {
    rail == owed and rail < outputs.levels.size and level == 0 and outputs.levels[rail] == 0
  }

  claim @phases == (old @phases).with_item_at(owed, @phases[owed]) and @phases[owed] is :stepping(_)
  claim every rail in old @owed.second_offs { @owed.second_offs.has(rail) or rail == owed }
  claim @owed.turn_backs == old @owed.turn_backs and not @may_sleep
  claim every rail, level in outputs.levels { is_set_to(outputs.levels, rail, level) }
  claim @follows_offs(outputs, outputs.levels, old self)

  // As with any step, no partner is in the middle of one.
  claim before Regulators.set(commanded, _) {
    every c in outputs.board.rails[commanded].couplings {
      (old @phases)[c.other(commanded)] is not :stepping(_)
    }
  }

  rail = @owed.second_offs.remove(0)
  outputs.resend_off(rail)
  @note_command(outputs, rail, is_resent_off: true)
}
