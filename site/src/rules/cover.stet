// A show as it would be once a dancer is covered for, beside the show as it is.
import ./absence { Absence, clash_among, has_chosen_casts, is_taken_over, recast }
import ./dressing
import ./needs { Need, needs_of }
import ./pins { held_back, only_adds_pins }
import ./plan { Plan }
import ./report { Report }
import ./revision { Revision, changes_one_show, revise }
import ./show { ShowId }
import ./wardrobe { DancerId, Kind, PieceId }

pub type Cover { pub readonly absence: Absence, pub readonly revision: Revision }
  claim has_chosen_casts(@revision.before, @absence, @revision.after.show)
  claim only_adds_pins(@revision.before.register, @revision.before.show, @revision.after.show)
  // Everyone keeps every piece in every dance that they stay in.
  claim every at, need in @revision.before.plan.needs {
    every later, same in @revision.after.plan.needs {
      if same.slot == need.slot and @revision.before.plan.given[at] is some(id) {
        @revision.after.plan.given[later] == id
      }
    }
  }

// This is none while a pin is held back, or if the choices would make one clash.
pub fn cover_for(before: Report, show_id: ShowId, absence: Absence) -> Cover? {
  require before.register.shows.get(show_id) == before.show
  claim if result is some(cover) {
    identical(cover.revision.before, before) and identical(cover.absence, absence)
  }

  claim if not held_back(before).is_empty() { result is none }

  // No dancer, costume, piece or other show changes.
  claim if result is some(cover) {
    changes_one_show(before.register, show_id, cover.revision.after)
  }

  show = recast(before, absence)
  wanted = needs_of(before.register, show)
  if not held_back(before).is_empty() or clash_among(before, wanted) is not none { return none }

  revision =
    revise(before, show_id, show, wanted, dress_substitutes(before, absence.dancer, wanted))
  if not keeps_pieces(before.plan, revision.after.plan) {
    panic("a piece that's pinned stays where it is")
  }

  Cover { absence, revision }
}

// A proposal for `wanted`, the needs of the recast show, in which all that's kept is pinned.
pub fn dress_substitutes(before: Report, absent: DancerId, wanted: [Need]) -> List<PieceId?> {
  left = pieces_left_by(before, absent)
  var inherited = Map<Size, PieceId>()
  for at, need in wanted {
    if is_taken_over(before.show, need) and left.get((need.position, need.slot.kind)) is some(id) {
      inherited[at] = id
    }
  }

  dressing.around_pins(
    before.register,
    wanted,
    need => is_taken_over(before.show, need),
    inherited: inherited,
  )
}

fn pieces_left_by(before: Report, absent: DancerId) -> Map<(Size, Kind), PieceId> {
  var left = Map<(Size, Kind), PieceId>()
  for at, need in before.plan.needs {
    if need.slot.dancer == absent and before.plan.given[at] is some(id) {
      left[(need.position, need.slot.kind)] = id
    }
  }

  left
}

fn keeps_pieces(before: Plan, after: Plan) -> Bool {
  claim result == every at, need in before.needs {
    every later, same in after.needs {
      if same.slot == need.slot and before.given[at] is some(id) { after.given[later] == id }
    }
  }

  for at, need in before.needs {
    id = before.given[at] else continue
    for later, same in after.needs {
      if same.slot == need.slot and after.given[later] != id { return false }
    }
  }

  true
}
