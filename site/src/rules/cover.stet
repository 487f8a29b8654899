// A show as it would be once a dancer is covered for, beside the show as it is.
import ./absence { Absence, clash_among, held_back, recast }
import ./dressing
import ./keeping
import ./needs { needs_of }
import ./plan { with_pins }
import ./register { Register }
import ./report { Report, report_on }
import ./show { ShowId }

// `after` is the very report that the page will show, so a preview can't differ from what follows.
pub type Cover {
  pub readonly show_id: ShowId,
  pub readonly before: Report,
  pub readonly after: Report,
}

// This is none while a pin is held back, or if the choices would make one clash.
pub fn cover_for(before: Report, show_id: ShowId, absence: Absence) -> Cover? {
  require before.register.shows.get(show_id) == before.show

  var show = recast(before, absence)
  wanted = needs_of(before.register, show)
  if not held_back(before).is_empty() or clash_among(before, wanted) is not none { return none }

  var dressed = with_pins(wanted, before.register.pieces)
  dressed.complete(dressing.propose(before, absence.dancer, wanted))
  keeping.pin_all(edit show, dressed)

  var register = before.register
  register.shows[show_id] = show
  after = report_on(register, show)
  if after.plan.given != dressed.given { panic("a plan that's pinned throughout stays as it is") }
  Cover { show_id, before, after }
}

// Makes the change, and returns whether it did.
pub fn Cover.confirm(self, edit register: Register) -> Bool {
  // A preview is only true of the register that it was worked out for.
  claim result == (old register == @before.register)
  claim identical(register, if result { @after.register } else { old register })

  if register != @before.register { return false }
  register = @after.register
  true
}
