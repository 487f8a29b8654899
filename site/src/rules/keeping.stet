// Two ways to keep a plan: as pins for this show, or as history for the next.
import ./plan { Plan }
import ./planner { known_plan, plan_show }
import ./register { Register }
import ./report { Report }
import ./show { Show, ShowId }
import ./wardrobe { DancerId, PieceId }

// Pins every assignment, so that later changes to the register can't reshuffle printed rack lists.
pub fn pin_all(edit show: Show, plan: Plan) {
  claim identical(show, Show { ..old show, pins: show.pins })
  claim every at, need in plan.needs { plan.given[at] is none or show.pins.has(need.slot) }

  claim every slot, id in show.pins {
    (old show).pins.get(slot) == id
      or any at, need in plan.needs { need.slot == slot and plan.given[at] == id }
  }

  // With this show's own plan, no pin of the keeper's moves, even one that's held back.
  claim if every need in plan.needs { need.pin == (old show).pins.get(need.slot) } {
    every slot, piece in (old show).pins { show.pins.get(slot) == piece }
  }

  for at, need in plan.needs {
    if plan.given[at] is some(id) { show.pins[need.slot] = id }
  }
}

spec fn is_given(plan: Plan, dancer: DancerId, piece: PieceId) -> Bool {
  any at, need in plan.needs { need.slot.dancer == dancer and plan.given[at] == piece }
}

fn given_to(plan: Plan, dancer: DancerId) -> List<PieceId> {
  claim every piece: PieceId { result.has(piece) == is_given(plan, dancer, piece) }

  var pieces = List<PieceId>()
  for at, need in plan.needs {
    if need.slot.dancer == dancer and plan.given[at] is some(id) and not pieces.has(id) {
      pieces.push(id)
    }
  }

  pieces
}

// Records the plan that the keeper has `seen`, and returns whether it did. This pins it too, since
// new histories can lead the search to another plan.
pub fn record_as_worn(edit register: Register, show_id: ShowId, seen: Report) -> Bool {
  require seen.register.shows.get(show_id) == seen.show

  // What was on screen is only true of the register that it was worked out for.
  claim result == (old register).is_same_as(seen.register)
  claim result or identical(register, old register)

  // Nobody's piece changes.
  claim if result {
    register.shows.get(show_id) is some(show)
      and known_plan(register, show)?.given == seen.plan.given
  }

  // Each history gains just what was on screen.
  claim every id, before in (old register).dancers {
    register.dancers.get(id) is some(after) and every piece: PieceId {
      after.wore.has(piece)
        == (before.wore.has(piece) or (result and is_given(seen.plan, id, piece)))
    }
  }

  // All that's worn is pinned, and no other show changes.
  claim if result {
    every at, need in seen.plan.needs {
      seen.plan.given[at] is none or register.shows[show_id].pins.has(need.slot)
    }
  }

  claim every id, show in (old register).shows { id == show_id or register.shows.get(id) == show }

  if not register.is_same_as(seen.register) { return false }
  for id, edit dancer in register.dancers { dancer.record(given_to(seen.plan, id)) }
  pin_all(edit register.shows[show_id], seen.plan)
  if plan_show(register, register.shows[show_id]).given != seen.plan.given {
    panic("a plan that's pinned stays as it is")
  }

  true
}
