// The search's second stage, which spares dancers the changes that they haven't time for.
import ./draft { Draft }
import ./moves { keep_if_better, most_rounds, reclaim, try_each_set, wear_throughout }

// Doing away with one hurried change may cause another. This many in a row are dealt with as one.
const longest_knock_on = 2

// The draft has to be one that weighs hurried changes.
pub fn avoid_hurried_changes(edit draft: Draft) {
  for round in 0..most_rounds {
    before = copy draft.score
    keep_pieces_on(edit draft)
    if round == 0 and draft.score == before { return }

    use_freed_pieces(edit draft)
    if draft.score == before { return }
  }
}

pub fn keep_pieces_on(edit draft: Draft) {
  for need in 0..draft.needs.size { keep_on(edit draft, need, longest_knock_on) }
}

// Looks for one piece that a dancer could wear on both sides of a hurried change after `need`.
fn keep_on(edit draft: Draft, need: Size, reach: Size) {
  claim terminates
  decreases reach

  if reach == 0 or not draft.is_hurried_after(need) { return }
  next = copy (draft.neighbors[need].after else return)
  pieces = [need, next].filter_map(it => draft.worn[it]) + draft.choices[need]
  for may_displace in [false, true] {
    for piece in Set.of(pieces) {
      if not draft.may_wear(need, piece) or not draft.may_wear(next, piece) { continue }

      (mark, score) = (draft.mark(), copy draft.score)
      if wear_throughout(edit draft, need, piece, may_displace) {
        for moved in Set.of(draft.undressed_since(mark)) {
          keep_on(edit draft, moved, reach - 1)
          if copy draft.neighbors[moved].before is some(it) { keep_on(edit draft, it, reach - 1) }
        }
      }

      keep_if_better(edit draft, mark, score)
    }

    if not draft.is_hurried_after(need) { return }
  }
}

// The pieces that were given up may be of use to others.
pub fn use_freed_pieces(edit draft: Draft) {
  for group in 0..draft.groups.size {
    (mark, score) = (draft.mark(), copy draft.score)
    try_each_set(edit draft, group, may_displace: false)
    for need in copy draft.groups[group].members { reclaim(edit draft, need) }
    keep_if_better(edit draft, mark, score)
  }
}
