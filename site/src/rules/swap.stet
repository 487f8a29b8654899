// A show as it would be once two dancers have swapped outfits, beside the show as it is.
import ./dressing
import ./needs { Need, needs_of }
import ./pinning { changes_one_show, pinned_down }
import ./plan { Plan }
import ./promises { suits }
import ./register { Register }
import ./report { Report }
import ./show { Show, ShowId, Slot }
import ./trade {
  Trade, has_distinct_dances, has_distinct_slots, is_in_use, refusal_for, traded, uses_cast_slots,
}
import ./wardrobe { DancerId, PieceId }

// Whether the plan has this place, and has this piece in it.
spec fn wears(plan: Plan, slot: Slot, id: PieceId) -> Bool {
  is_in_use(plan.needs, slot)
    and every at, need in plan.needs { need.slot != slot or plan.given[at] == id }
}

// Who's to wear the piece that's given for a need, by the owner's words.
spec fn next_wearer(show: Show, trade: Trade, need: Need) -> DancerId {
  require need.position < show.dances.size

  cast = show.dances[need.position].cast
  if cast.get(trade.one) != trade.costume or cast.get(trade.other) != trade.costume {
    need.slot.dancer
  } else if need.slot.dancer == trade.one {
    trade.other
  } else if need.slot.dancer == trade.other {
    trade.one
  } else {
    need.slot.dancer
  }
}

// `after` is the very report that the page will show, so a preview can't differ from what follows.
pub type Swap { pub readonly trade: Trade, pub readonly before: Report, pub readonly after: Report }
  claim identical(@after.show, Show { ..@before.show, pins: @after.show.pins })
  // The swap is whole. Each gets all that the other had, and every other piece stays where it is.
  claim every at, need in @before.plan.needs {
    if @before.plan.given[at] is some(id) {
      wears(@after.plan, Slot { ..need.slot, dancer: next_wearer(@before.show, @trade, need) }, id)
    }
  }
  // No third dancer has a piece changed or taken away.
  claim every at, need in @before.plan.needs {
    if need.slot.dancer != @trade.one
        and need.slot.dancer != @trade.other
        and @before.plan.given[at] is some(id) {
      wears(@after.plan, need.slot, id)
    }
  }
  // Nobody is handed a piece that doesn't fit, is in repair or isn't of the costume.
  claim every at, need in @after.plan.needs {
    if @after.plan.given[at] is some(id) {
      suits(@before.register, need.slot, id) or wears(@before.plan, need.slot, id)
    }
  }
  // All that's worn is pinned, and no pin is held back.
  claim every at, need in @after.plan.needs {
    @after.plan.given[at] == @after.show.pins.get(need.slot)
  }
  // A pin that isn't in use, such as that of someone who's out, stays.
  claim every slot, id in @before.show.pins {
    is_in_use(@before.plan.needs, slot) or @after.show.pins.get(slot) == id
  }

// This fails with the Refusal, if there is one.
pub fn swap_for(before: Report, show_id: ShowId, trade: Trade) -> Swap {
  require before.register.shows.get(show_id) == before.show
  require has_distinct_dances(before.show)
  claim fails == (refusal_for(before, trade) is not none)
  claim if succeeds { identical(result.before, before) and result.trade == trade }

  // No dancer, costume, piece or other show changes.
  claim if succeeds { changes_one_show(before.register, show_id, result.after) }

  if refusal_for(before, trade) is some(refusal) { fail refusal }

  (register, show) = (before.register, traded(before, trade))
  wanted = needs_of(register, show)
  proposal = dressing.around_pins(register, wanted, it => trade.takes_in(register, show, it.slot))
  after = pinned_down(register, show_id, show, wanted, proposal)
  prove every need in before.plan.needs {
    trade.counterpart(register, before.show, need.slot)
      == Slot { ..need.slot, dancer: next_wearer(before.show, trade, need) }
  }

  prove every need in before.plan.needs {
    is_in_use(after.plan.needs, trade.counterpart(register, before.show, need.slot))
  } by {
    uses_cast_slots(before.plan.needs, before.register, before.show, need.slot)
    uses_cast_slots(
      after.plan.needs,
      after.register,
      after.show,
      trade.counterpart(register, before.show, need.slot),
    )
  }

  prove every need in after.plan.needs {
    is_in_use(before.plan.needs, trade.counterpart(register, before.show, need.slot))
  } by {
    uses_cast_slots(after.plan.needs, after.register, after.show, need.slot)
    uses_cast_slots(
      before.plan.needs,
      before.register,
      before.show,
      trade.counterpart(register, before.show, need.slot),
    )
  }

  // A traded piece was found to suit its new wearer, and any other is on the dancer who had it.
  prove every need in after.plan.needs { is_in_use(wanted, need.slot) } by {
    uses_cast_slots(after.plan.needs, after.register, after.show, need.slot)
    uses_cast_slots(wanted, register, show, need.slot)
  }

  prove every need in after.plan.needs {
    if trade.takes_in(register, before.show, need.slot) and show.pins.get(need.slot) is some(id) {
      suits(register, need.slot, id)
    }
  }

  proof has_distinct_slots(before)
  prove every need in before.plan.needs {
    if not trade.takes_in(register, before.show, need.slot)
        and show.pins.get(need.slot) is some(id) {
      wears(before.plan, need.slot, id)
    }
  }

  Swap { trade, before, after }
}

// Makes the change, and returns whether it did.
pub fn Swap.confirm(self, edit register: Register) -> Bool {
  // All of it is saved or none is, and only over the register that it was worked out for.
  claim result == (old register).is_same_as(@before.register)
  claim identical(register, if result { @after.register } else { old register })

  if not register.is_same_as(@before.register) { return false }
  register = @after.register
  true
}
