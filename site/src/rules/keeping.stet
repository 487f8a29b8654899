// Two ways to keep a plan: as pins for this show, or as history for the next.
import ./plan { Plan }
import ./register { Register }
import ./show { Show }

// Pins every assignment, so that later changes to the register can't reshuffle printed rack lists.
pub fn pin_all(edit show: Show, plan: Plan) {
  claim identical(show, Show { ..old show, pins: show.pins })
  claim every at, need in plan.needs { plan.given[at] is none or show.pins.has(need.slot) }

  claim every slot, id in show.pins {
    (old show).pins.get(slot) == id
      or any at, need in plan.needs { need.slot == slot and plan.given[at] == id }
  }

  // With this show's own plan, no pin of the keeper's moves, even one that's held back.
  claim if every need in plan.needs { need.pin == (old show).pins.get(need.slot) } {
    every slot, piece in (old show).pins { show.pins.get(slot) == piece }
  }

  for at, need in plan.needs {
    if plan.given[at] is some(id) { show.pins[need.slot] = id }
  }
}

pub fn record_as_worn(edit register: Register, plan: Plan) {
  for at, need in plan.needs {
    id = plan.given[at] else continue
    if edit register.dancers.get(need.slot.dancer) is some(dancer) and not dancer.wore.has(id) {
      dancer.wore.push(id)
    }
  }
}
