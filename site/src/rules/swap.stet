// A show as it would be once two dancers have swapped outfits, beside the show as it is.
import ./dressing
import ./needs { Need, needs_of }
import ./plan { Plan }
import ./promises { suits }
import ./report { Report }
import ./revision { Revision, changes_one_show, revise }
import ./show { Show, ShowId, Slot }
import ./trade {
  Trade, has_distinct_dances, has_distinct_slots, is_in_use, refusal_for, traded, uses_cast_slots,
}
import ./wardrobe { DancerId, PieceId }

// Whether the plan has this place, and has this piece in it.
spec fn wears(plan: Plan, slot: Slot, id: PieceId) -> Bool {
  is_in_use(plan.needs, slot)
    and every at, need in plan.needs { need.slot != slot or plan.given[at] == id }
}

// Who's to wear the piece that's given for a need, worked out from the casts alone.
spec fn next_wearer(show: Show, trade: Trade, need: Need) -> DancerId {
  require need.position < show.dances.size

  cast = show.dances[need.position].cast
  if cast.get(trade.one) != trade.costume or cast.get(trade.other) != trade.costume {
    need.slot.dancer
  } else if need.slot.dancer == trade.one {
    trade.other
  } else if need.slot.dancer == trade.other {
    trade.one
  } else {
    need.slot.dancer
  }
}

pub type Swap { pub readonly trade: Trade, pub readonly revision: Revision }
  claim identical(@revision.after.show, Show {
    ..@revision.before.show,
    pins: @revision.after.show.pins,
  })
  // The swap is whole. Each gets all that the other had, and every other piece stays where it is.
  claim every at, need in @revision.before.plan.needs {
    if @revision.before.plan.given[at] is some(id) {
      wears(
        @revision.after.plan,
        Slot { ..need.slot, dancer: next_wearer(@revision.before.show, @trade, need) },
        id,
      )
    }
  }
  // No third dancer has a piece changed or taken away.
  claim every at, need in @revision.before.plan.needs {
    if need.slot.dancer != @trade.one
        and need.slot.dancer != @trade.other
        and @revision.before.plan.given[at] is some(id) {
      wears(@revision.after.plan, need.slot, id)
    }
  }
  // Nobody is handed a piece that doesn't fit, is in repair or isn't of the costume.
  claim every at, need in @revision.after.plan.needs {
    if @revision.after.plan.given[at] is some(id) {
      suits(@revision.before.register, need.slot, id) or wears(@revision.before.plan, need.slot, id)
    }
  }
  // A pin that isn't in use, such as that of someone who's out, stays.
  claim every slot, id in @revision.before.show.pins {
    is_in_use(@revision.before.plan.needs, slot) or @revision.after.show.pins.get(slot) == id
  }

// This fails with the Refusal, if there is one.
pub fn swap_for(before: Report, show_id: ShowId, trade: Trade) -> Swap {
  require before.register.shows.get(show_id) == before.show
  require has_distinct_dances(before.show)
  claim fails == (refusal_for(before, trade) is not none)
  claim if succeeds {
    identical(result.revision.before, before) and result.trade == trade
  }

  // No dancer, costume, piece or other show changes.
  claim if succeeds {
    changes_one_show(before.register, show_id, result.revision.after)
  }

  if refusal_for(before, trade) is some(refusal) { fail refusal }

  (register, show) = (before.register, traded(before, trade))
  wanted = needs_of(register, show)
  proposal = dressing.around_pins(register, wanted, it => trade.takes_in(register, show, it.slot))
  revision = revise(before, show_id, show, wanted, proposal)
  spec after = revision.after
  prove every need in before.plan.needs {
    trade.counterpart(register, before.show, need.slot)
      == Slot { ..need.slot, dancer: next_wearer(before.show, trade, need) }
  }

  prove every need in before.plan.needs {
    is_in_use(after.plan.needs, trade.counterpart(register, before.show, need.slot))
  } by {
    uses_cast_slots(before.plan.needs, before.register, before.show, need.slot)
    uses_cast_slots(
      after.plan.needs,
      after.register,
      after.show,
      trade.counterpart(register, before.show, need.slot),
    )
  }

  prove every need in after.plan.needs {
    is_in_use(before.plan.needs, trade.counterpart(register, before.show, need.slot))
  } by {
    uses_cast_slots(after.plan.needs, after.register, after.show, need.slot)
    uses_cast_slots(
      before.plan.needs,
      before.register,
      before.show,
      trade.counterpart(register, before.show, need.slot),
    )
  }

  // A traded piece was found to suit its new wearer, and any other is on the dancer who had it.
  prove every need in after.plan.needs { is_in_use(wanted, need.slot) } by {
    uses_cast_slots(after.plan.needs, after.register, after.show, need.slot)
    uses_cast_slots(wanted, register, show, need.slot)
  }

  prove every need in after.plan.needs {
    if trade.takes_in(register, before.show, need.slot) and show.pins.get(need.slot) is some(id) {
      suits(register, need.slot, id)
    }
  }

  proof has_distinct_slots(before)
  prove every need in before.plan.needs {
    if not trade.takes_in(register, before.show, need.slot)
        and show.pins.get(need.slot) is some(id) {
      wears(before.plan, need.slot, id)
    }
  }

  prove every at, need in before.plan.needs {
    if before.plan.given[at] is some(id) {
      wears(after.plan, trade.counterpart(register, before.show, need.slot), id)
    }
  }

  prove every at, need in after.plan.needs {
    if after.plan.given[at] is some(id) {
      suits(register, need.slot, id) or show.pins.get(need.slot) == id
    }
  }

  Swap { trade, revision }
}
