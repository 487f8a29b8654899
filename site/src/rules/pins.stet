// The keeper's pins as a plan meets them, and what a cover or a swap may do to them.
import ./needs { Need }
import ./promises { suits }
import ./register { Register }
import ./report { Report }
import ./show { Show, Slot }
import ./wardrobe { PieceId }

pub data Pin { slot: Slot, position: Size, piece: PieceId }

pub fn pin_of(need: Need) -> Pin? {
  Pin { slot: need.slot, position: need.position, piece: try need.pin }
}

// These can't be worn until the keeper settles them, and there's no cover or swap until then.
pub fn held_back(report: Report) -> List<Pin> {
  claim result.is_empty()
    == every at, need in report.plan.needs { need.pin is none or report.plan.given[at] is not none }

  var pins = List<Pin>()
  for at, need in report.plan.needs {
    if report.plan.given[at] is none and pin_of(need) is some(pin) { pins.push(pin) }
  }

  pins
}

// Whether every pin stays, and each new one is of a piece that the page may choose for its place.
pub spec fn only_adds_pins(register: Register, before: Show, after: Show) -> Bool {
  (every slot, id in before.pins { after.pins.get(slot) == id })
    and every slot, id in after.pins { before.pins.has(slot) or suits(register, slot, id) }
}
