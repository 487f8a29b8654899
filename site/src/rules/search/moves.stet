// The steps that the search's stages are made of.
import ./chains
import ./draft { Draft }

// A stage takes a handful of rounds. This is so that no show can keep the page waiting for ever.
pub const most_rounds = 50

fn open_needs(draft: Draft, group: Size) -> List<Size> {
  draft.groups[group].members.filter(need => draft.worn[need] is none and not draft.is_pinned(need))
}

pub fn is_dressed(draft: Draft, group: Size) -> Bool { open_needs(draft, group).is_empty() }

// Dresses a group from the best of its sets. Others are only disturbed if what's free won't do.
pub fn improve(edit draft: Draft, group: Size) {
  try_each_set(edit draft, group, may_displace: false)
  if not is_dressed(draft, group) { try_each_set(edit draft, group, may_displace: true) }
}

pub fn try_each_set(edit draft: Draft, group: Size, may_displace: Bool) {
  var best: Size? = none, best_score = copy draft.score
  for at, set in copy draft.groups[group].sets {
    mark = draft.mark()
    draft.start_over(group, set)
    fill(edit draft, group, may_displace)
    if draft.score > best_score { (best, best_score) = (at, draft.score) }
    draft.rewind(mark)
  }

  draft.start_over(group, copy draft.groups[group].sets[best else return])
  fill(edit draft, group, may_displace)
}

fn fill(edit draft: Draft, group: Size, may_displace: Bool) {
  for need in open_needs(draft, group) {
    if may_displace {
      chains.find_piece(edit draft, need)
    } else {
      chains.take_free_piece(edit draft, need)
    }
  }
}

// Wins back a piece that the dancer wore before, if the plan as a whole is better for it.
pub fn reclaim(edit draft: Draft, need: Size) {
  for wanted in copy draft.familiar[need] {
    if draft.worn[need] is some(piece) and draft.was_worn_before(need, piece) { return }

    (mark, before) = (draft.mark(), copy draft.score)
    is_won = win(edit draft, need, wanted, may_displace: true)
    if not is_won or draft.score <= before { draft.rewind(mark) }
  }
}

// Takes a piece for a need, and moves its group to that set. If it fails, the caller has to rewind.
fn win(edit draft: Draft, need: Size, piece: Size, may_displace: Bool) -> Bool {
  (group, set) = (copy draft.group_of[need], copy draft.set_of[piece])
  if not draft.groups[group].sets.any(it => it is none or it == set) { return false }
  if draft.groups[group].members.size > 1 and draft.groups[group].chosen != set {
    draft.start_over(group, set)
  }

  draft.wear(need, none)
  is_won = chains.win_piece(edit draft, need, piece)
  if is_won { fill(edit draft, group, may_displace) }
  is_won
}

// Gives a dancer one piece for as far each way from `need` as it can be had. Moving in one dance
// alone would only move the change. Returns whether that did away with the one after `need`.
pub fn wear_throughout(edit draft: Draft, need: Size, piece: Size, may_displace: Bool) -> Bool {
  if not change_into(edit draft, need, piece, may_displace) { return false }
  for is_forward in [true, false] {
    var at = need
    for _ in 0..draft.needs.size {
      at = (if is_forward { draft.neighbors[at].after } else { draft.neighbors[at].before })
        else break
      if not change_into(edit draft, at, piece, may_displace) { break }
    }

    if draft.is_hurried_after(need) { return false }
  }

  true
}

// Meets a need with this piece, and the rest of its group from the same set, or changes nothing.
pub fn change_into(edit draft: Draft, need: Size, piece: Size, may_displace: Bool) -> Bool {
  if draft.worn[need] == piece { return true }
  if not draft.may_wear(need, piece) { return false }

  mark = draft.mark()
  is_done = (may_displace or draft.rivals(need, piece).is_empty())
    and win(edit draft, need, piece, may_displace)
    and not leaves_without(draft, mark)
  if not is_done { draft.rewind(mark) }
  is_done
}

// Takes back all since `mark`, unless it beats `score` and leaves nobody without who had a piece.
pub fn keep_if_better(edit draft: Draft, mark: Size, score: Int) {
  if draft.score <= score or leaves_without(draft, mark) { draft.rewind(mark) }
}

fn leaves_without(draft: Draft, mark: Size) -> Bool {
  draft.undressed_since(mark).any(need => draft.worn[need] is none)
}
