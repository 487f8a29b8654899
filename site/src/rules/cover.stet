// A show as it would be once a dancer is covered for, beside the show as it is.
import ./absence { Absence, clash_among, has_chosen_casts, held_back, only_adds_pins, recast }
import ./dressing
import ./needs { needs_of }
import ./pinning { changes_one_show, pinned_down }
import ./plan { Plan }
import ./register { Register }
import ./report { Report }
import ./show { ShowId }

// `after` is the very report that the page will show, so a preview can't differ from what follows.
pub type Cover {
  pub readonly absence: Absence,
  pub readonly before: Report,
  pub readonly after: Report,
}
  claim has_chosen_casts(@before, @absence, @after.show)
  claim only_adds_pins(@before.register, @before.show, @after.show)
  // Everyone keeps every piece in every dance that they stay in.
  claim every at, need in @before.plan.needs {
    every later, same in @after.plan.needs {
      if same.slot == need.slot and @before.plan.given[at] is some(id) {
        @after.plan.given[later] == id
      }
    }
  }
  // All that's worn is pinned, and no pin is held back.
  claim every at, need in @after.plan.needs {
    @after.plan.given[at] == @after.show.pins.get(need.slot)
  }

// This is none while a pin is held back, or if the choices would make one clash.
pub fn cover_for(before: Report, show_id: ShowId, absence: Absence) -> Cover? {
  require before.register.shows.get(show_id) == before.show
  claim if result is some(cover) {
    identical(cover.before, before) and identical(cover.absence, absence)
  }

  claim if not held_back(before).is_empty() { result is none }

  // No dancer, costume, piece or other show changes.
  claim if result is some(cover) { changes_one_show(before.register, show_id, cover.after) }

  show = recast(before, absence)
  wanted = needs_of(before.register, show)
  if not held_back(before).is_empty() or clash_among(before, wanted) is not none { return none }

  proposal = dressing.propose(before, absence.dancer, wanted)
  after = pinned_down(before.register, show_id, show, wanted, proposal)
  if not keeps_pieces(before.plan, after.plan) { panic("a piece that's pinned stays where it is") }
  Cover { absence, before, after }
}

fn keeps_pieces(before: Plan, after: Plan) -> Bool {
  claim result == every at, need in before.needs {
    every later, same in after.needs {
      if same.slot == need.slot and before.given[at] is some(id) { after.given[later] == id }
    }
  }

  for at, need in before.needs {
    id = before.given[at] else continue
    for later, same in after.needs {
      if same.slot == need.slot and after.given[later] != id { return false }
    }
  }

  true
}

// Makes the change, and returns whether it did.
pub fn Cover.confirm(self, edit register: Register) -> Bool {
  // A preview is only true of the register that it was worked out for.
  claim result == (old register).is_same_as(@before.register)
  claim identical(register, if result { @after.register } else { old register })

  if not register.is_same_as(@before.register) { return false }
  register = @after.register
  true
}
