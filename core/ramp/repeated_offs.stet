// How a call begins if an earlier one left some rails unconfirmed.
//
// A rail whose latest off timed out is unconfirmed, and may still be on. Those rails are listed in
// the order that they timed out, so each is behind any that has to go off before it.

part of ramp

// Commands each of these rails off again, once, and waits for it to answer or time out.
fn Run.repeat_offs(edit self, outputs: Outputs, rails: [Size]) {
  proved require @fits(outputs), outputs.is_off(), outputs.may_be_unconfirmed(rails)
  proved require @is_idle(), not @has_failed

  claim @fits(outputs) and @is_idle()
  claim before Outputs.resend_off(_, rail) { rails.has(rail) }
  claim before Regulators.set(_, level) { level == 0 }
  claim every rail in rails { Regulators.set(rail) called }
  claim every rail, level in outputs.levels { is_set_to(outputs.levels, rail, level) }
  claim every rail in 0..outputs.levels.size { @unconfirmed.has(rail) or has_answered_off(rail) }
  claim @has_failed or every rail in rails { has_answered_off(rail) }

  // As with any step, no timeout is overlooked, and no partner is in the middle of a step.
  claim before Run.note_command(run, _, rail, _) {
    last Regulators.wait returned wakeup
      and not run.is_overdue(wakeup.at)
      and every c in outputs.board.rails[rail].couplings { run.phases[c.other(rail)] is :steady }
  }

  var queue = copy rails
  loop {
    invariant @owed.is_empty()
      and every phase in @phases { phase is :steady or phase.is_awaiting_resent_off() }

    invariant every rail in rails { queue.has(rail) or Regulators.set(rail) called }
    invariant every rail, phase in @phases {
      phase is :stepping(_) or @unconfirmed.has(rail) or has_answered_off(rail)
    }

    _ = @wake(outputs, outputs.levels)
    prove @owed.second_offs.first() is none
    if @next_repeat(outputs, queue) is some(place) {
      rail = queue.remove(place)
      outputs.resend_off(rail)
      @note_command(outputs, rail, is_resent_off: true)
    } else if @is_idle() {
      break
    }
  }

  prove every rail in rails {
    @phases[rail] is :steady and (@unconfirmed.has(rail) or has_answered_off(rail))
  }
}

// Returns the first place in the queue whose rail may be commanded now. A command that was lost
// takes effect when it's repeated, so this waits for partners and orders as any step to off does.
fn Run.next_repeat(self, outputs: Outputs, queue: [Size]) -> Size? {
  proved require @fits(outputs), outputs.may_be_unconfirmed(queue)

  claim if result is some(place) { place < queue.size }
  claim if result is none and @is_idle() { queue.is_empty() }

  var is_ahead = List.filled(@phases.size, false)
  for place, rail in queue {
    wired = outputs.board.rails[rail]
    if wired.couplings.all(coupling => @phases[coupling.other(rail)] is :steady)
        and wired.orders.all(order => @phases[order.then] is :steady and not is_ahead[order.then]) {
      return place
    }

    is_ahead[rail] = true
  }

  none
}
