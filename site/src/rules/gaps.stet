// The needs that a plan leaves open, and what stands in the way of each.
import ./fit { Misfit }
import ./needs { Need, can_share, is_for, time_between }
import ./plan { Plan }
import ./promises { takes_in }
import ./wardrobe { Piece, PieceId }

// What's wrong with a piece itself for a need, whoever else wants it.
pub type Flaw = in_repair | misfit(Misfit) | other_costume

// Why a piece can't be given for a need. `other` is the place in the plan of the need in the way.
pub type Obstacle =
  | too_quick(other: Size, seconds: Int, needed: Int)
  | other_set(other: Size)
  | on_stage(other: Size)
  | flaw(Flaw)

// The higher this is, the less hope there is of getting past the obstacle.
fn Obstacle.weight(self) -> (Int, Int) {
  match self {
    :too_quick(_, seconds, needed) => (1, needed - seconds)
    :flaw(:in_repair) => (2, 0)
    :flaw(:misfit(:unmeasured(_))) => (3, 0)
    :on_stage(_) => (4, 0)
    :other_set(_) => (5, 0)
    :flaw(:misfit(:off(_, excess))) => (6, excess.abs())
    :flaw(:other_costume) => (7, 0)
  }
}

// The need that this obstacle comes from, if it's from one.
pub fn Obstacle.rival(self) -> Size? {
  match self {
    :too_quick(other, _, _) | :other_set(other) | :on_stage(other) => other
    :flaw(_) => none
  }
}

// The worst comes first.
pub fn flaws(need: Need, piece: Piece) -> List<Flaw> {
  claim result.is_empty() == need.accepts(piece)
  claim result.has(:in_repair) == piece.is_in_repair
  claim result.has(:other_costume) != is_for(piece, need.slot)
  claim result.any(it => it is :misfit(_)) != takes_in(piece.ranges, need.body)

  var found = fit.misfits(piece.ranges, need.body).map(misfit => Flaw.misfit(misfit))
  if piece.is_in_repair { found.push(:in_repair) }
  if not is_for(piece, need.slot) { found.push(:other_costume) }
  found.sort_with((a, b) => Obstacle.flaw(a).weight() > Obstacle.flaw(b).weight())
  found
}

// All that keeps a piece from the need at `at`, with the worst first.
pub fn obstacles(plan: Plan, at: Size, id: PieceId) -> List<Obstacle> {
  need = plan.needs[at]
  var found = flaws(need, plan.pieces[id]).map(flaw => Obstacle.flaw(flaw))
  for other, rival in plan.needs {
    if not plan.blocks(other, at, id) { continue }
    if plan.given[other] != id or can_share(need, rival) {
      found.push(:other_set(other))
    } else if rival.position == need.position {
      found.push(:on_stage(other))
    } else {
      found.push(:too_quick(other, time_between(need, rival), need.changing_time))
    }
  }

  found.sort_with((a, b) => a.weight() > b.weight())
  found
}

pub data Candidate { key id: PieceId, obstacles: List<Obstacle> }

// Every piece of the right kind and costume for a need, with the most hopeful first.
pub fn candidates(plan: Plan, at: Size) -> List<Candidate> {
  var found = List<Candidate>()
  for id, piece in plan.pieces {
    if is_for(piece, plan.needs[at].slot) or plan.needs[at].pin == id {
      found.push(Candidate { id, obstacles: obstacles(plan, at, id) })
    }
  }

  found.sort_by(it => (it.obstacles.first()?.weight() else (0, 0), it.obstacles.size))
  found
}

// `nearest` is the pinned piece, or else the one that came closest, if the wardrobe has any.
pub data Gap { key at: Size, nearest: Candidate? }

pub fn gaps_in(plan: Plan) -> List<Gap> {
  // Nobody is left without a piece in silence, and nobody who has one is listed.
  claim every at in 0..plan.needs.size {
    (plan.given[at] is none) == result.any(gap => gap.at == at)
  }

  var gaps = List<Gap>()
  for at in 0..plan.needs.size {
    if plan.given[at] is none {
      gaps.push(Gap { at, nearest: nearest_piece(plan, at, gaps) })
    }
  }

  gaps
}

fn nearest_piece(plan: Plan, at: Size, earlier: [Gap]) -> Candidate? {
  if plan.needs[at].pin is some(id) {
    if not plan.pieces.has(id) { return none }

    // Only another pin holds a pin back, so its size and its state are beside the point.
    clashes = obstacles(plan, at, id).filter(it => is_from_pin(plan, it))
    return Candidate { id, obstacles: clashes }
  }

  // Two dancers in one dance aren't pointed to the same handover while there's another.
  position = plan.needs[at].position
  taken = earlier.filter(gap => plan.needs[gap.at].position == position).map(gap => gap.nearest?.id)
  all = candidates(plan, at)
  all.first_where(it => it.only_lacks_time() and not taken.has(it.id)) else try all.first()
}

// Whether an obstacle is another of the keeper's pins, which the page can't move out of the way.
fn is_from_pin(plan: Plan, obstacle: Obstacle) -> Bool {
  obstacle.rival() is some(other) and plan.needs[other].pin is not none
}

pub fn Candidate.only_lacks_time(self) -> Bool {
  not @obstacles.is_empty() and @obstacles.all(it => it is :too_quick(_, _, _))
}
