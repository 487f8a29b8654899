// The handovers that would fill a gap if only there were time. The plan makes none of them, and the
// page flags them as too quick.
import ./gaps { Gap, Obstacle }
import ./needs { matched_with }
import ./pairing { Offer }
import ./plan { Plan, is_eligible }
import ./search/draft { Draft }
import ./search/moves { improve, is_dressed }
import ./wardrobe { Dancer, DancerId, PieceId }

// This outweighs any likely number of missing seconds.
const cost_of_pointing_twice = 1_000_000_000

// `from` and `to` are the places in the plan of the two needs. There are `seconds` between them,
// and the piece would take `needed` to change hands.
pub data MissedHandover {
  piece: PieceId,
  from: Size,
  to: Size,
  seconds: Int,
  needed: Int,
  // The gap that this would fill, if that's by letting dancers swap their pieces around.
  makes_way_for: Size? = none,
}

pub fn MissedHandover.lack(self) -> Int { @needed - @seconds }

pub fn too_quick(plan: Plan, gaps: [Gap], dancers: Map<DancerId, Dancer>) -> List<MissedHandover> {
  var found = List<MissedHandover>()
  for gap in gaps {
    nearest = gap.nearest else continue
    if plan.needs[gap.at].pin is not none or nearest.only_lacks_time() {
      found.append(missed_for(gap.at, nearest.id, nearest.obstacles))
    }
  }

  // A piece that has to match may only be of use with the rest of its set.
  var seen = Set<Size>()
  for gap in gaps {
    group = matched_with(plan.needs, gap.at)
    if group.size > 1 and seen.add(group[0]) { found.append(missed_for_set(plan, group, found)) }
  }

  found + missed_by_others(plan, gaps, dancers, found)
}

// For a gap that nothing is flagged for, the late piece may be one that would suit someone else in
// the dance, who could then give up their own.
fn missed_by_others(
  plan: Plan,
  open: [Gap],
  dancers: Map<DancerId, Dancer>,
  flagged: [MissedHandover],
) -> List<MissedHandover> {
  waiting = Set.of(flagged.map(it => if plan.given[it.from] == it.piece { it.to } else { it.from }))
  unexplained = open.map(gap => gap.at).filter(at => {
    plan.needs[at].pin is none
      and not waiting.has(at)
      and not matched_with(plan.needs, at).any(other => waiting.has(other))
  })

  var found = List<MissedHandover>(), seen = Set.of(flagged.map(it => (it.piece, it.from, it.to)))
  for way in given_time(plan, dancers, unexplained) {
    for (at, piece) in way.pieces {
      for it in missed_for(at, piece, gaps.obstacles(plan, at, piece)) {
        if seen.add((piece, it.from, it.to)) {
          found.push(MissedHandover { ..it, makes_way_for: way.gap })
        }
      }
    }
  }

  found
}

// What a dance would wear to fill the gap at `gap`, where that differs from the plan.
data Rearrangement { gap: Size, pieces: List<(Size, PieceId)> }

// How the other dancers in its dance could make way for each of these gaps, and the rest of its
// set, if any piece could change hands at once. A gap is left out if that wouldn't help.
fn given_time(plan: Plan, dancers: Map<DancerId, Dancer>, gaps: [Size]) -> List<Rearrangement> {
  var draft = Draft(plan, dancers), found = List<Rearrangement>(), tried = Set<Size>()
  draft.sharing = :between_any_dances
  for gap in gaps {
    (group, mark) = (copy draft.group_of[gap], draft.mark())
    if not tried.add(group) { continue }

    improve(edit draft, group)
    if is_dressed(draft, group) {
      var pieces = List<(Size, PieceId)>()
      for need, piece in draft.proposal() {
        if piece is some(id) and plan.given[need] != id { pieces.push((need, id)) }
      }

      found.push(Rearrangement { gap, pieces })
    }

    draft.rewind(mark)
  }

  found
}

// The piece may have to come from someone and go on to someone. The worst of each is first.
fn missed_for(at: Size, piece: PieceId, obstacles: [Obstacle]) -> List<MissedHandover> {
  [true, false].filter_map(is_earlier => {
    worst =
      obstacles.first_where(it => it is :too_quick(other, _, _) and (other < at) == is_earlier)
    some(:too_quick(other, seconds, needed)) = worst else return none
    MissedHandover { piece, from: min(other, at), to: max(other, at), seconds, needed }
  })
}

// What's still to be flagged for one set that would meet all of a group's needs, given time.
fn missed_for_set(plan: Plan, group: [Size], flagged: [MissedHandover]) -> List<MissedHandover> {
  suitable =
    group.map(at => plan.pieces.keys().filter(id => is_eligible(plan.pieces, plan.needs[at], id)))
  outfits = Set.of(suitable[0].filter_map(id => plan.pieces[id].set)).filter_map(set => {
    pairing.cheapest(List.filled_by(group.size, member => {
      suitable[member]
        .filter(id => plan.pieces[id].set == set)
        .filter_map(id => offer_for(plan, group, group[member], id, flagged))
    }))
  })

  outfit = outfits.min_by(offers => offers.sum(it => it.cost)) else return []
  var found = List<MissedHandover>()
  for member, offer in outfit {
    at = group[member]
    if offer.cost > 0 {
      found.append(missed_for(at, offer.piece, gaps.obstacles(plan, at, offer.piece)))
    }
  }

  found
}

// A piece costs the seconds that it lacks, or nothing if it's flagged for this need already.
// This is none if someone outside the group has it in the same dance.
fn offer_for(
  plan: Plan,
  group: [Size],
  at: Size,
  id: PieceId,
  flagged: [MissedHandover],
) -> Offer? {
  obstacles = gaps.obstacles(plan, at, id)
  if obstacles.any(it => it is :on_stage(other) and not group.has(other)) { return none }

  ends = flagged.filter(it => it.piece == id).flat_map(it => [it.from, it.to])
  lacking = missed_for(at, id, obstacles).sum(it => it.lack())
  if lacking == 0 or ends.has(at) { return Offer { piece: id, cost: 0 } }

  // Two dancers in one dance aren't pointed to the same handover while there's another.
  is_taken = ends.any(other => plan.needs[other].position == plan.needs[at].position)
  Offer { piece: id, cost: lacking + if is_taken { cost_of_pointing_twice } else { 0 } }
}
