// The search's first stage, which dresses as many as it can.
import ../plan { Plan }
import ../wardrobe { Dancer, DancerId }
import ./draft { Draft }
import ./moves { improve, is_dressed, most_rounds, reclaim, try_each_set }

pub fn first_draft(pinned: Plan, dancers: Map<DancerId, Dancer>) -> Draft {
  var draft = Draft(pinned, dancers)
  groups = List.filled_by(draft.groups.size, group => Size(group))
  dress_whole_outfits(edit draft, groups)
  refine(edit draft)

  var has_changed = false
  for costume in Set.of(draft.needs.map(need => need.slot.costume)) {
    own = groups.filter(it => draft.needs[draft.groups[it].members[0]].slot.costume == costume)
    if start_afresh(edit draft, own) { has_changed = true }
  }

  if has_changed { refine(edit draft) }
  draft
}

// Whole outfits come first, so that half of one never spoils another dancer's.
fn dress_whole_outfits(edit draft: Draft, groups: [Size]) {
  for group in groups {
    mark = draft.mark()
    improve(edit draft, group)
    if not is_dressed(draft, group) { draft.rewind(mark) }
  }
}

// A round can lose ground, so the scores may go in a circle. The search ends when it comes back
// to one, unless that's on the way down.
fn refine(edit draft: Draft) {
  var reached = Set<Int>()
  for _ in 0..most_rounds {
    before = copy draft.score
    reached.add(before)
    for group in 0..draft.groups.size { improve(edit draft, group) }
    for need in 0..draft.needs.size { reclaim(edit draft, need) }
    for need in 0..draft.needs.size { stop_sharing(edit draft, need) }
    if draft.score >= before and reached.has(draft.score) { break }
  }
}

// Handovers can tie dances into a knot that no chain of swaps undoes. So these groups begin again
// from pieces that nobody shares, and stay that way if it leaves fewer gaps.
fn start_afresh(edit draft: Draft, groups: [Size]) -> Bool {
  if groups.all(group => is_dressed(draft, group)) { return false }

  (mark, gaps_before) = (draft.mark(), draft.worn.count(piece => piece is none))
  for group in groups { draft.start_over(group, none) }
  draft.sharing = :not_at_all
  dress_whole_outfits(edit draft, groups)
  draft.sharing = :if_there_is_time
  for group in groups { improve(edit draft, group) }

  is_better = draft.worn.count(piece => piece is none) < gaps_before
  if not is_better { draft.rewind(mark) }
  is_better
}

// Moves a dancer out of a shared piece in all of their dances at once, if that saves handovers.
// Moving in one dance alone would never look like a gain.
fn stop_sharing(edit draft: Draft, need: Size) {
  wearers = copy draft.wearers[draft.worn[need] else return]
  own = wearers.filter(it => draft.needs[it].slot.dancer == draft.needs[need].slot.dancer)
  if own.size < 2 or own.size == wearers.size or own.min() != need { return }

  (mark, before) = (draft.mark(), copy draft.score)
  groups = own.map(it => draft.group_of[it])
  for group in groups { draft.start_over(group, none) }
  for group in groups { try_each_set(edit draft, group, may_displace: false) }
  if draft.score <= before { draft.rewind(mark) }
}
