// The moments when a piece goes from one dancer to another backstage.
import ./gaps { Gap, Obstacle }
import ./needs { matched_with, time_between }
import ./pairing { Offer }
import ./plan { Plan, is_eligible }
import ./search/draft { Draft }
import ./search/moves { improve, is_dressed }
import ./show { Dance, DanceId, Seconds, Show, max_seconds }
import ./wardrobe { Dancer, DancerId, PieceId }

// This outweighs any likely number of missing seconds.
const cost_of_pointing_twice = 1_000_000_000

// `from` and `to` are the places in the plan of the two needs.
pub data Handover {
  piece: PieceId,
  from: Size,
  to: Size,
  seconds: Int,
  needed: Int,
  // The gap that this would fill, if that's by letting dancers swap their pieces around.
  makes_way_for: Size? = none,
}

// This only follows the piece. A Cue has the time that its receiver has to spare.
pub fn Handover.spare(self) -> Int { @seconds - @needed }

// Whether the next to wear the piece that's given for `from` is another dancer, at `to`.
pub spec fn changes_hands(plan: Plan, from: Int, to: Int) -> Bool {
  0 <= from < to < plan.needs.size
    and plan.given[to] is not none
    and plan.given[from] == plan.given[to]
    and plan.needs[from].slot.dancer != plan.needs[to].slot.dancer
    and every between in from + 1..to { plan.given[between] != plan.given[to] }
}

// Whether these are all of the plan's handovers, once each and in order, and no others.
pub spec fn is_cue_sheet(plan: Plan, cues: [Handover]) -> Bool {
  (every it in cues {
    changes_hands(plan, it.from, it.to) and plan.given[it.to] == it.piece
  })
    and (every to in 0..plan.needs.size {
      every from in 0..to {
        if changes_hands(plan, from, to) {
          any it in cues { it.from == from and it.to == to }
        }
      }
    })
    and every later in 1..cues.size { cues[later - 1].to < cues[later].to }
}

// The handovers that the plan relies on, in the order that the pieces are due on stage.
pub fn handovers_in(plan: Plan) -> List<Handover> {
  claim is_cue_sheet(plan, result)
  claim every it in result { it.seconds >= it.needed }
  claim every it in result {
    it.to < plan.needs.size
      and it.from < it.to
      and it.seconds == time_between(plan.needs[it.from], plan.needs[it.to])
      and it.needed == plan.needs[it.to].changing_time
  }

  // Nobody is due on stage in a piece that another dancer had, unless it's handed to them after
  // that.
  claim every at, need in plan.needs {
    every earlier in 0..at {
      if plan.given[at] is some(id)
          and plan.given[earlier] == id
          and plan.needs[earlier].slot.dancer != need.slot.dancer {
        any it in result {
          it.piece == id
            and earlier < it.to <= at
            and plan.needs[it.to].slot.dancer == need.slot.dancer
        }
      }
    }
  }

  var found = List<Handover>()
  for to, need in plan.needs {
    piece = plan.given[to] else continue
    from = plan.given[..to].find_last_where(id => id == piece) else continue
    if plan.needs[from].slot.dancer != need.slot.dancer {
      seconds = time_between(plan.needs[from], need)
      found.push(Handover { piece, from, to, seconds, needed: need.changing_time })
    }
  }

  found
}

// The handovers that would fill a gap if only there were time. The plan makes none of them.
pub fn too_quick(plan: Plan, gaps: [Gap], dancers: Map<DancerId, Dancer>) -> List<Handover> {
  var found = List<Handover>()
  for gap in gaps {
    nearest = gap.nearest else continue
    if plan.needs[gap.at].pin is not none or nearest.only_lacks_time() {
      found.append(missed_for(gap.at, nearest.id, nearest.obstacles))
    }
  }

  // A piece that has to match may only be of use with the rest of its set.
  var seen = Set<Size>()
  for gap in gaps {
    group = matched_with(plan.needs, gap.at)
    if group.size > 1 and seen.add(group[0]) { found.append(missed_for_set(plan, group, found)) }
  }

  found + missed_by_others(plan, gaps, dancers, found)
}

// For a gap that nothing is flagged for, the late piece may be one that would suit someone else in
// the dance, who could then give up their own.
fn missed_by_others(
  plan: Plan,
  open: [Gap],
  dancers: Map<DancerId, Dancer>,
  flagged: [Handover],
) -> List<Handover> {
  waiting = Set.of(flagged.map(it => if plan.given[it.from] == it.piece { it.to } else { it.from }))
  unexplained = open.map(gap => gap.at).filter(at => {
    plan.needs[at].pin is none
      and not waiting.has(at)
      and not matched_with(plan.needs, at).any(other => waiting.has(other))
  })

  var found = List<Handover>(), seen = Set.of(flagged.map(it => (it.piece, it.from, it.to)))
  for way in given_time(plan, dancers, unexplained) {
    for (at, piece) in way.pieces {
      for it in missed_for(at, piece, gaps.obstacles(plan, at, piece)) {
        if seen.add((piece, it.from, it.to)) {
          found.push(Handover { ..it, makes_way_for: way.gap })
        }
      }
    }
  }

  found
}

// What a dance would wear to fill the gap at `gap`, where that differs from the plan.
data Rearrangement { gap: Size, pieces: List<(Size, PieceId)> }

// How the other dancers in its dance could make way for each of these gaps, and the rest of its
// set, if any piece could change hands at once. A gap is left out if that wouldn't help.
fn given_time(plan: Plan, dancers: Map<DancerId, Dancer>, gaps: [Size]) -> List<Rearrangement> {
  var draft = Draft(plan, dancers), found = List<Rearrangement>(), tried = Set<Size>()
  draft.sharing = :between_any_dances
  for gap in gaps {
    (group, mark) = (copy draft.group_of[gap], draft.mark())
    if not tried.add(group) { continue }

    improve(edit draft, group)
    if is_dressed(draft, group) {
      var pieces = List<(Size, PieceId)>()
      for need, piece in draft.proposal() {
        if piece is some(id) and plan.given[need] != id { pieces.push((need, id)) }
      }

      found.push(Rearrangement { gap, pieces })
    }

    draft.rewind(mark)
  }

  found
}

// The piece may have to come from someone and go on to someone. The worst of each is first.
fn missed_for(at: Size, piece: PieceId, obstacles: [Obstacle]) -> List<Handover> {
  [true, false].filter_map(is_earlier => {
    worst =
      obstacles.first_where(it => it is :too_quick(other, _, _) and (other < at) == is_earlier)
    some(:too_quick(other, seconds, needed)) = worst else return none
    Handover { piece, from: min(other, at), to: max(other, at), seconds, needed }
  })
}

// What's still to be flagged for one set that would meet all of a group's needs, given time.
fn missed_for_set(plan: Plan, group: [Size], flagged: [Handover]) -> List<Handover> {
  suitable =
    group.map(at => plan.pieces.keys().filter(id => is_eligible(plan.pieces, plan.needs[at], id)))
  outfits = Set.of(suitable[0].filter_map(id => plan.pieces[id].set)).filter_map(set => {
    pairing.cheapest(List.filled_by(group.size, member => {
      suitable[member]
        .filter(id => plan.pieces[id].set == set)
        .filter_map(id => offer_for(plan, group, group[member], id, flagged))
    }))
  })

  outfit = outfits.min_by(offers => offers.sum(it => it.cost)) else return []
  var found = List<Handover>()
  for member, offer in outfit {
    at = group[member]
    if offer.cost > 0 {
      found.append(missed_for(at, offer.piece, gaps.obstacles(plan, at, offer.piece)))
    }
  }

  found
}

// A piece costs the seconds that it lacks, or nothing if it's flagged for this need already.
// This is none if someone outside the group has it in the same dance.
fn offer_for(plan: Plan, group: [Size], at: Size, id: PieceId, flagged: [Handover]) -> Offer? {
  obstacles = gaps.obstacles(plan, at, id)
  if obstacles.any(it => it is :on_stage(other) and not group.has(other)) { return none }

  ends = flagged.filter(it => it.piece == id).flat_map(it => [it.from, it.to])
  lacking = missed_for(at, id, obstacles).sum(it => -it.spare())
  if lacking == 0 or ends.has(at) { return Offer { piece: id, cost: 0 } }

  // Two dancers in one dance aren't pointed to the same handover while there's another.
  is_taken = ends.any(other => plan.needs[other].position == plan.needs[at].position)
  Offer { piece: id, cost: lacking + if is_taken { cost_of_pointing_twice } else { 0 } }
}

// Lengthens the pause before a piece is due on stage, just enough for its handover.
pub fn make_time(edit show: Show, due_in: DanceId, seconds: Int) {
  claim identical(show, Show { ..old show, dances: show.dances })

  // Nothing changes but the one pause, which gets just that much longer.
  spec due_at = (old show).dances.find_where(dance => dance.id == due_in)
  claim show.dances.size == (old show).dances.size
  claim every at, dance in (old show).dances {
    spec grows = due_at == at + 1 and 0 <= dance.pause + seconds <= max_seconds
    show.dances[at].pause == dance.pause + (if grows { seconds } else { 0 })
      and show.dances[at] == Dance { ..dance, pause: show.dances[at].pause }
  }

  position = show.dances.find_where(dance => dance.id == due_in) else return
  if position == 0 { return }

  edit before = show.dances[position - 1]
  before.pause = Seconds.of(before.pause + seconds) else return
}
