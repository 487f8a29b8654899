// How a cover and a swap both end, with the show dressed around its pins and pinned throughout.
import ./absence { only_adds_pins }
import ./keeping
import ./needs { Need, is_faithful }
import ./plan { Plan, with_pins }
import ./planner
import ./promises { suits }
import ./register { Register }
import ./report { Report, report_on }
import ./show { Show, ShowId }
import ./wardrobe { PieceId }

// Whether `after` is a report on the same register, but for this one show.
pub spec fn changes_one_show(before: Register, show_id: ShowId, after: Report) -> Bool {
  identical(after.register, Register { ..before, shows: after.register.shows })
    and every id: ShowId {
      after.register.shows.get(id)
        == if id == show_id { some(after.show) } else { before.shows.get(id) }
    }
}

// `wanted` are the needs of `show`, whose pins mustn't clash, and `proposal` is for those with
// none.
pub fn pinned_down(
  register: Register,
  show_id: ShowId,
  show: Show,
  wanted: List<Need>,
  proposal: [PieceId?],
) -> Report {
  proved require every need in wanted { is_faithful(need, register, show) }
  claim changes_one_show(register, show_id, result)
  claim identical(result.show, Show { ..show, pins: result.show.pins })
  claim only_adds_pins(register, show, result.show)
  claim every at, need in result.plan.needs {
    result.plan.given[at] == result.show.pins.get(need.slot)
  }

  var dressed = with_pins(wanted, register.pieces)
  dressed.complete(proposal)
  prove every at, need in dressed.needs {
    if dressed.given[at] is some(id) { show.pins.has(need.slot) or suits(register, need.slot, id) }
  } by {
    if dressed.given[at] is some(id) { planner.choice_agrees(register, show, need, id) }
  }

  var pinned = show, changed = register
  keeping.pin_all(edit pinned, dressed)
  changed.shows[show_id] = pinned
  after = report_on(changed, pinned)
  if not is_pinned_throughout(after.plan) {
    panic("a plan that's pinned throughout stays as it is")
  }

  after
}

fn is_pinned_throughout(plan: Plan) -> Bool {
  claim result == every at, need in plan.needs { plan.given[at] == need.pin }

  plan.given == plan.needs.map(need => need.pin)
}
