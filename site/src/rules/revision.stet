// What a cover and a swap both come to: the show dressed around its pins and pinned throughout,
// which isn't saved until the keeper confirms it.
import ./keeping
import ./needs { Need, is_faithful }
import ./pins { only_adds_pins }
import ./plan { Plan, with_pins }
import ./planner
import ./promises { suits }
import ./register { Register }
import ./report { Report, report_on }
import ./show { Show, ShowId }
import ./wardrobe { PieceId }

// `after` is the very report that the page will show, so a preview can't differ from what follows.
pub type Revision { pub readonly before: Report, pub readonly after: Report }
  // All that's worn is pinned, and no pin is held back.
  claim every at, need in @after.plan.needs {
    @after.plan.given[at] == @after.show.pins.get(need.slot)
  }

// Whether `after` is a report on the same register, but for this one show.
pub spec fn changes_one_show(before: Register, show_id: ShowId, after: Report) -> Bool {
  identical(after.register, Register { ..before, shows: after.register.shows })
    and every id: ShowId {
      after.register.shows.get(id)
        == if id == show_id { some(after.show) } else { before.shows.get(id) }
    }
}

// Puts `show` in the place of the one in `before`. `wanted` are its needs, whose pins mustn't
// clash, and `proposal` is for those that have no pin.
pub fn revise(
  before: Report,
  show_id: ShowId,
  show: Show,
  wanted: List<Need>,
  proposal: [PieceId?],
) -> Revision {
  proved require every need in wanted { is_faithful(need, before.register, show) }
  claim identical(result.before, before)
  claim changes_one_show(before.register, show_id, result.after)
  claim identical(result.after.show, Show { ..show, pins: result.after.show.pins })
  claim only_adds_pins(before.register, show, result.after.show)

  register = before.register
  var dressed = with_pins(wanted, register.pieces)
  dressed.complete(proposal)
  prove every at, need in dressed.needs {
    if dressed.given[at] is some(id) { show.pins.has(need.slot) or suits(register, need.slot, id) }
  } by {
    if dressed.given[at] is some(id) { planner.choice_agrees(register, show, need, id) }
  }

  var pinned = show, changed = register
  keeping.pin_all(edit pinned, dressed)
  changed.shows[show_id] = pinned
  after = report_on(changed, pinned)
  if not is_pinned_throughout(after.plan) {
    panic("a plan that's pinned throughout stays as it is")
  }

  Revision { before, after }
}

fn is_pinned_throughout(plan: Plan) -> Bool {
  claim result == every at, need in plan.needs { plan.given[at] == need.pin }

  plan.given == plan.needs.map(need => need.pin)
}

// Makes the change, and returns whether it did.
pub fn Revision.confirm(self, edit register: Register) -> Bool {
  // All of it is saved or none is, and only over the register that it was worked out for.
  claim result == (old register).is_same_as(@before.register)
  claim identical(register, if result { @after.register } else { old register })

  if not register.is_same_as(@before.register) { return false }
  register = @after.register
  true
}
