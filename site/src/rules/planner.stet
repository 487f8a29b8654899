// Plans a show from the register. Every plan that the page shows comes from here.
import ./needs { Need, can_share, covers_dance, is_faithful, is_in_order, must_match }
import ./plan { Plan, is_eligible }
import ./promises { are_matched, clash, leaves_time, share_a_set, suits }
import ./register { Register }
import ./search
import ./show { Show }
import ./wardrobe { PieceId }

pub fn plan_show(register: Register, show: Show) -> Plan {
  claim terminates

  // The plan is for this show and this wardrobe, follows the program, and leaves nobody out.
  claim identical(result.pieces, register.pieces)
  claim every need in result.needs { is_faithful(need, register, show) }
  claim is_in_order(result.needs)
  claim every position in 0..show.dances.size {
    covers_dance(result.needs, register, show, position)
  }

  // Whatever the changing times are, nobody in a dance wears what another is wearing in it.
  claim every i, a in result.needs {
    every j, b in result.needs {
      if a.position == b.position and a.slot.dancer != b.slot.dancer {
        result.given[i] is none or result.given[i] != result.given[j]
      }
    }
  }

  // A piece that goes to another dancer has the show's changing time for its kind.
  claim every i, a in result.needs {
    every j, b in result.needs {
      if a.position < b.position
          and a.slot.dancer != b.slot.dancer
          and result.given[i] is not none
          and result.given[i] == result.given[j] {
        leaves_time(show, a, b)
      }
    }
  }

  // What the keeper ticked as matching is from one set, on one dancer or along a uniform line.
  claim every i, a in result.needs {
    every j, b in result.needs {
      if i != j
          and are_matched(register, a, b)
          and result.given[i] is some(one)
          and result.given[j] is some(other) {
        share_a_set(register, one, other)
      }
    }
  }

  // A dancer wears what was pinned, or else something of their costume that fits and is in order.
  claim every at, need in result.needs {
    if result.given[at] is some(id) {
      if show.pins.get(need.slot) is some(pinned) {
        id == pinned
      } else {
        suits(register, need.slot, id)
      }
    }
  }

  // A pin is worn, unless it clashes with an earlier pin that is, or its piece has gone.
  claim every at, need in result.needs {
    if show.pins.get(need.slot) is some(pinned)
        and register.pieces.has(pinned)
        and result.given[at] != pinned {
      any earlier in 0..at {
        result.given[earlier] is some(worn)
          and show.pins.get(result.needs[earlier].slot) == worn
          and clash(register, show, need, pinned, result.needs[earlier], worn)
      }
    }
  }

  // Any other gap is only left if each piece that suits it would clash with what's being worn.
  claim every at, need in result.needs {
    every id, _ in register.pieces {
      if result.given[at] is none
          and not show.pins.has(need.slot)
          and suits(register, need.slot, id) {
        any other, rival in result.needs {
          result.given[other] is some(worn) and clash(register, show, need, id, rival, worn)
        }
      }
    }
  }

  var planned = plan.with_pins(needs.needs_of(register, show), register.pieces)
  planned.complete(search.propose(planned, register.dancers))
  prove every a in planned.needs {
    every b in planned.needs {
      can_share(a, b)
          == (a.slot.dancer == b.slot.dancer or leaves_time(show, a, b) or leaves_time(show, b, a))
        and must_match(a, b) == are_matched(register, a, b)
    }
  } by {
    pair_agrees(register, show, a, b)
  }

  prove every need in planned.needs {
    every id: PieceId {
      if not show.pins.has(need.slot) {
        is_eligible(planned.pieces, need, id) == suits(register, need.slot, id)
      }
    }
  } by {
    choice_agrees(register, show, need, id)
  }

  planned
}

// A proof reads this as none if planning panics, so a claim needn't show that it never does.
pub fn known_plan(register: Register, show: Show) -> Plan? { plan_show(register, show) }

pub spec fn is_plan_for(plan: Plan, register: Register, show: Show) -> Bool {
  identical(known_plan(register, show), some(plan))
}

// The planner's own tests, on two needs and on one piece, say just what the promises do.
pub proof fn pair_agrees(register: Register, show: Show, a: Need, b: Need) {
  require is_faithful(a, register, show) and is_faithful(b, register, show)
  claim can_share(a, b)
    == (a.slot.dancer == b.slot.dancer or leaves_time(show, a, b) or leaves_time(show, b, a))
  claim must_match(a, b) == are_matched(register, a, b)
}

pub proof fn choice_agrees(register: Register, show: Show, need: Need, id: PieceId) {
  require is_faithful(need, register, show)
  claim if not show.pins.has(need.slot) {
    is_eligible(register.pieces, need, id) == suits(register, need.slot, id)
  }
}
