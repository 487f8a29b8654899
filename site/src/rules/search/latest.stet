// The search's last stage, which gives dancers back the pieces that they wore most recently.
import ./draft { Draft }
import ./moves { change_into, improve, is_dressed, most_rounds, try_each_set, wear_throughout }
import ./sharing_out { share_out }

// The draft has to be one that weighs ages.
pub fn prefer_latest(edit draft: Draft) {
  var settled = copy draft.score
  groups = List.filled_by(draft.groups.size, group => Size(group))
  dress_in_latest(edit draft, groups)

  // One costume that's short of pieces mustn't keep the others from their latest.
  costumes = groups.group_by(it => draft.needs[draft.groups[it].members[0]].slot.costume)
  if costumes.size > 1 {
    for _, own in costumes { dress_in_latest(edit draft, own) }
  }

  for _ in 0..most_rounds {
    for need in 0..draft.needs.size { bring_back(edit draft, need) }
    if draft.score == settled { return }

    share_out(edit draft)
    settled = draft.score
  }
}

// Starts these groups again from what their dancers last wore, and keeps that if it's better. Whole
// lines may have to move at once for anyone to gain.
fn dress_in_latest(edit draft: Draft, groups: [Size]) {
  needs = groups.flat_map(group => draft.groups[group].members)
  if needs.all(need => draft.later_pieces(need).is_empty()) { return }

  (mark, before) = (draft.mark(), draft.standing())
  for group in groups { draft.start_over(group, none) }
  for group in groups {
    start = draft.mark()
    try_each_set(edit draft, group, may_displace: false)
    if not is_in_latest(draft, group) { draft.rewind(start) }
  }

  for group in groups {
    if not is_dressed(draft, group) { improve(edit draft, group) }
  }

  if not draft.standing().beats(before) { draft.rewind(mark) }
}

// Whether all that the page has given a group is what its dancers last wore.
fn is_in_latest(draft: Draft, group: Size) -> Bool {
  draft.groups[group].members.all(need => {
    piece = draft.worn[need] else return true
    draft.is_pinned(need) or draft.age_of(need, piece) == 0
  })
}

// Changes a dancer into a piece that they wore later, for one dance or for a run of them, if the
// plan as a whole is better for it.
fn bring_back(edit draft: Draft, need: Size) {
  if draft.worn[need] is none { return }

  (mark, score) = (draft.mark(), copy draft.score)
  for piece in draft.later_pieces(need) {
    if not change_into(edit draft, need, piece, may_displace: true) { continue }
    if draft.score <= score {
      _ = wear_throughout(edit draft, need, piece, may_displace: true)
    }

    if draft.score > score { return }
    draft.rewind(mark)
  }
}
