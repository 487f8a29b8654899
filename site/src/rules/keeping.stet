// Two ways to keep a plan: as pins for this show, or as history for the next.
import ./plan { Plan }
import ./planner { known_plan }
import ./register { Register }
import ./report { Report }
import ./show { Show, ShowId }
import ./wardrobe { DancerId, PieceId }

// Pins every assignment, so that later changes to the register can't reshuffle printed rack lists.
pub fn pin_all(edit show: Show, plan: Plan) {
  claim identical(show, Show { ..old show, pins: show.pins })
  claim every at, need in plan.needs { plan.given[at] is none or show.pins.has(need.slot) }

  claim every slot, id in show.pins {
    (old show).pins.get(slot) == id
      or any at, need in plan.needs { need.slot == slot and plan.given[at] == id }
  }

  // With this show's own plan, no pin of the keeper's moves, even one that's held back.
  claim if every need in plan.needs { need.pin == (old show).pins.get(need.slot) } {
    every slot, piece in (old show).pins { show.pins.get(slot) == piece }
  }

  for at, need in plan.needs {
    if plan.given[at] is some(id) { show.pins[need.slot] = id }
  }
}

spec fn is_given(plan: Plan, dancer: DancerId, piece: PieceId) -> Bool {
  any at, need in plan.needs { need.slot.dancer == dancer and plan.given[at] == piece }
}

// Records the plan that the keeper has `seen`, and returns whether it did.
pub fn record_as_worn(edit register: Register, show_id: ShowId, seen: Report) -> Bool {
  require seen.register.shows.get(show_id) == seen.show

  // What was on screen is only true of the register that it was worked out for.
  claim result == (old register == seen.register)
  claim result or identical(register, old register)

  // Nobody's piece changes.
  claim if result {
    register.shows.get(show_id) is some(show)
      and known_plan(register, show)?.given == seen.plan.given
  }

  // Each history gains just what was on screen.
  claim every id, before in (old register).dancers {
    register.dancers.get(id) is some(after) and every piece: PieceId {
      after.wore.has(piece)
        == (before.wore.has(piece) or (result and is_given(seen.plan, id, piece)))
    }
  }

  for at, need in seen.plan.needs {
    id = seen.plan.given[at] else continue
    if edit register.dancers.get(need.slot.dancer) is some(dancer) and not dancer.wore.has(id) {
      dancer.wore.push(id)
    }
  }

  true
}
