// The moments when a piece goes from one dancer to another backstage.
import ./gaps { Gap }
import ./needs { time_between }
import ./plan { Plan }
import ./show { DanceId, Seconds, Show }
import ./wardrobe { PieceId }

// `from` and `to` are the places in the plan of the two needs.
pub data Handover { piece: PieceId, from: Size, to: Size, seconds: Int, needed: Int }

pub fn Handover.spare(self) -> Int { @seconds - @needed }

// The handovers that the plan relies on, in the order that the pieces are due on stage.
pub fn handovers_in(plan: Plan) -> List<Handover> {
  claim every it in result { it.seconds >= it.needed }

  var found = List<Handover>()
  for to, need in plan.needs {
    piece = plan.given[to] else continue
    from = plan.given[..to].find_last_where(id => id == piece) else continue
    if plan.needs[from].slot.dancer != need.slot.dancer {
      seconds = time_between(plan.needs[from], need)
      found.push(Handover { piece, from, to, seconds, needed: need.changing_time })
    }
  }

  found
}

// The handovers that would fill a gap if only there were time. The plan makes none of them.
pub fn too_quick(plan: Plan, gaps: [Gap]) -> List<Handover> {
  var found = List<Handover>()
  for gap in gaps {
    nearest = gap.nearest else continue
    if plan.needs[gap.at].pin is none and not nearest.only_lacks_time() { continue }

    // The piece may have to come from someone and go on to someone. The worst of each is first.
    for is_earlier in [true, false] {
      worst = nearest.obstacles.first_where(
        it => it is :too_quick(at, _, _) and (at < gap.at) == is_earlier
      )
      some(:too_quick(other, seconds, needed)) = worst else continue
      (from, to) = (min(other, gap.at), max(other, gap.at))
      found.push(Handover { piece: nearest.id, from, to, seconds, needed })
    }
  }

  found
}

// Lengthens the pause before a piece is due on stage, just enough for its handover.
pub fn make_time(edit show: Show, due_in: DanceId, seconds: Int) {
  position = show.dances.find_where(dance => dance.id == due_in) else return
  if position == 0 { return }

  edit before = show.dances[position - 1]
  before.pause = Seconds.of(before.pause + seconds) else return
}
