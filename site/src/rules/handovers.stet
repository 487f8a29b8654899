// The moments when a piece goes from one dancer to another backstage.
import ./needs { time_between }
import ./plan { Plan }
import ./show { Dance, DanceId, Seconds, Show, max_seconds }
import ./wardrobe { PieceId }

// A handover that the plan makes. `from` and `to` are the places in the plan of the two needs.
// There are `seconds` between them, and the piece takes `needed` to change hands.
pub data Handover { piece: PieceId, from: Size, to: Size, seconds: Int, needed: Int }

// Whether the next to wear the piece that's given for `from` is another dancer, at `to`.
pub spec fn changes_hands(plan: Plan, from: Int, to: Int) -> Bool {
  0 <= from < to < plan.needs.size
    and plan.given[to] is not none
    and plan.given[from] == plan.given[to]
    and plan.needs[from].slot.dancer != plan.needs[to].slot.dancer
    and every between in from + 1..to { plan.given[between] != plan.given[to] }
}

// Whether these are all of the plan's handovers, once each and in order, and no others.
pub spec fn is_cue_sheet(plan: Plan, cues: [Handover]) -> Bool {
  (every it in cues {
    changes_hands(plan, it.from, it.to) and plan.given[it.to] == it.piece
  })
    and (every to in 0..plan.needs.size {
      every from in 0..to {
        if changes_hands(plan, from, to) {
          any it in cues { it.from == from and it.to == to }
        }
      }
    })
    and every later in 1..cues.size { cues[later - 1].to < cues[later].to }
}

// The handovers that the plan relies on, in the order that the pieces are due on stage.
pub fn handovers_in(plan: Plan) -> List<Handover> {
  claim is_cue_sheet(plan, result)
  claim every it in result { it.seconds >= it.needed }
  claim every it in result {
    it.to < plan.needs.size
      and it.from < it.to
      and it.seconds == time_between(plan.needs[it.from], plan.needs[it.to])
      and it.needed == plan.needs[it.to].changing_time
  }

  // Nobody is due on stage in a piece that another dancer had, unless it's handed to them after
  // that.
  claim every at, need in plan.needs {
    every earlier in 0..at {
      if plan.given[at] is some(id)
          and plan.given[earlier] == id
          and plan.needs[earlier].slot.dancer != need.slot.dancer {
        any it in result {
          it.piece == id
            and earlier < it.to <= at
            and plan.needs[it.to].slot.dancer == need.slot.dancer
        }
      }
    }
  }

  var found = List<Handover>()
  for to, need in plan.needs {
    piece = plan.given[to] else continue
    from = plan.given[..to].find_last_where(id => id == piece) else continue
    if plan.needs[from].slot.dancer != need.slot.dancer {
      seconds = time_between(plan.needs[from], need)
      found.push(Handover { piece, from, to, seconds, needed: need.changing_time })
    }
  }

  found
}

// Lengthens the pause before a piece is due on stage, just enough for its handover.
pub fn make_time(edit show: Show, due_in: DanceId, seconds: Int) {
  claim identical(show, Show { ..old show, dances: show.dances })

  // Nothing changes but the one pause, which gets just that much longer.
  spec due_at = (old show).dances.find_where(dance => dance.id == due_in)
  claim show.dances.size == (old show).dances.size
  claim every at, dance in (old show).dances {
    spec grows = due_at == at + 1 and 0 <= dance.pause + seconds <= max_seconds
    show.dances[at].pause == dance.pause + (if grows { seconds } else { 0 })
      and show.dances[at] == Dance { ..dance, pause: show.dances[at].pause }
  }

  position = show.dances.find_where(dance => dance.id == due_in) else return
  if position == 0 { return }

  edit before = show.dances[position - 1]
  before.pause = Seconds.of(before.pause + seconds) else return
}
