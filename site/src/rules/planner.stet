// Plans a show from the register. Every plan that the page shows comes from here.
import ./fit { fits }
import ./needs { covers_dance, is_faithful }
import ./plan { Plan }
import ./register { Register }
import ./search
import ./show { Show }

pub fn plan_show(register: Register, show: Show) -> Plan {
  // The plan is for this show and this wardrobe, and leaves nobody out.
  claim identical(result.pieces, register.pieces)
  claim every need in result.needs { is_faithful(need, register, show) }
  claim every position in 0..show.dances.size {
    covers_dance(result.needs, register, show, position)
  }

  // The keeper's assignments stay put, and a gap is only left where no piece can be added.
  claim every at in 0..result.needs.size { result.respects_pin(at) and result.is_settled(at) }

  // Whatever the changing times are, nobody in a dance wears what another is wearing in it.
  claim every i, a in result.needs {
    every j, b in result.needs {
      if a.position == b.position and a.slot.dancer != b.slot.dancer {
        result.given[i] is none or result.given[i] != result.given[j]
      }
    }
  }

  // The page never sends anyone on stage in a piece that doesn't fit them, or is being mended.
  claim every at, need in result.needs {
    if not show.pins.has(need.slot) and result.given[at] is some(id) {
      register.pieces.get(id) is some(piece)
        and register.dancers.get(need.slot.dancer) is some(dancer)
        and piece.kind == need.slot.kind
        and not piece.is_in_repair
        and fits(piece.ranges, dancer.body)
    }
  }

  // What the keeper ticked as matching is from one set, on one dancer or along a uniform line.
  claim every i, a in result.needs {
    every j, b in result.needs {
      if i != j
          and a.position == b.position
          and a.slot.costume == b.slot.costume
          and register.costumes.get(a.slot.costume) is some(costume)
          and costume.matched.has(a.slot.kind)
          and costume.matched.has(b.slot.kind)
          and (costume.is_uniform or a.slot.dancer == b.slot.dancer)
          and result.given[i] is some(one)
          and result.given[j] is some(other) {
        register.pieces.get(one)?.set is some(set) and register.pieces.get(other)?.set == set
      }
    }
  }

  var planned = plan.with_pins(needs.needs_of(register, show), register.pieces)
  planned.complete(search.propose(planned, register.dancers))
  planned
}
