// Looks for a good way to hand out the pieces. It only proposes, and a Plan decides what to take,
// so a mistake here can make a plan poorer but can't make it break a rule.
import ./draft { Draft }
import ./passing
import ./plan { Plan }
import ./wardrobe { Dancer, DancerId, PieceId }

// The most dancers that are asked, one after another, to give up a piece for someone else.
const longest_chain = 40

// A search takes a handful of rounds. This is so that no show can keep the page waiting for ever.
const most_rounds = 50

// Doing away with one hurried change may cause another. This many in a row are dealt with as one.
const longest_knock_on = 2

// An attempt contests each piece once in each dance, and moves each group once.
type Attempt { contested: Set<(Size, Size)> = Set(), moved: Set<Size> = Set() }

pub fn propose(pinned: Plan, dancers: Map<DancerId, Dancer>) -> List<PieceId?> {
  var draft = first_draft(pinned, dancers)
  share_out(edit draft)
  if draft.mind_ages(pinned.pieces, dancers) { prefer_latest(edit draft) }
  draft.proposal()
}

fn first_draft(pinned: Plan, dancers: Map<DancerId, Dancer>) -> Draft {
  var draft = Draft(pinned, dancers)
  groups = List.filled_by(draft.groups.size, group => Size(group))
  dress_whole_outfits(edit draft, groups)
  refine(edit draft)

  var has_changed = false
  for costume in Set.of(draft.needs.map(need => need.slot.costume)) {
    own = groups.filter(it => draft.needs[draft.groups[it].members[0]].slot.costume == costume)
    if start_afresh(edit draft, own) { has_changed = true }
  }

  if has_changed { refine(edit draft) }
  avoid_hurried_changes(edit draft)
  draft
}

// Whole outfits come first, so that half of one never spoils another dancer's.
fn dress_whole_outfits(edit draft: Draft, groups: [Size]) {
  for group in groups {
    mark = draft.mark()
    improve(edit draft, group)
    if not is_dressed(draft, group) { draft.rewind(mark) }
  }
}

// A round can lose ground, so the scores may go in a circle. The search ends when it comes back
// to one, unless that's on the way down.
fn refine(edit draft: Draft) {
  var reached = Set<Int>()
  for _ in 0..most_rounds {
    before = copy draft.score
    reached.add(before)
    for group in 0..draft.groups.size { improve(edit draft, group) }
    for need in 0..draft.needs.size { reclaim(edit draft, need) }
    for need in 0..draft.needs.size { stop_sharing(edit draft, need) }
    if draft.score >= before and reached.has(draft.score) { break }
  }
}

// Handovers can tie dances into a knot that no chain of swaps undoes. So these groups begin again
// from pieces that nobody shares, and stay that way if it leaves fewer gaps.
fn start_afresh(edit draft: Draft, groups: [Size]) -> Bool {
  if groups.all(group => is_dressed(draft, group)) { return false }

  (mark, gaps_before) = (draft.mark(), draft.worn.count(piece => piece is none))
  for group in groups { draft.start_over(group, none) }
  draft.sharing = :not_at_all
  dress_whole_outfits(edit draft, groups)
  draft.sharing = :if_there_is_time
  for group in groups { improve(edit draft, group) }

  is_better = draft.worn.count(piece => piece is none) < gaps_before
  if not is_better { draft.rewind(mark) }
  is_better
}

// This comes late, and takes no step that leaves anyone without, so filling gaps comes first.
fn avoid_hurried_changes(edit draft: Draft) {
  draft.mind_hurried_changes()
  for round in 0..most_rounds {
    before = copy draft.score
    for need in 0..draft.needs.size { keep_on(edit draft, need, longest_knock_on) }
    if round == 0 and draft.score == before { return }

    use_freed_pieces(edit draft)
    if draft.score == before { return }
  }
}

// The pieces that were given up may be of use to others.
fn use_freed_pieces(edit draft: Draft) {
  for group in 0..draft.groups.size {
    (mark, score) = (draft.mark(), copy draft.score)
    try_each_set(edit draft, group, may_displace: false)
    for need in copy draft.groups[group].members { reclaim(edit draft, need) }
    keep_if_better(edit draft, mark, score)
  }
}

// Settles who goes without. Whatever is mended after a pass may call for another, so passing has
// the last word, even if the rounds run out.
fn share_out(edit draft: Draft) {
  passing.give_leftovers(edit draft)
  var start = draft.mark()
  if not passing.pass_pieces(edit draft) { return }

  for _ in 0..most_rounds {
    before = copy draft.score
    make_up_for_passes(edit draft, start)
    if draft.score == before { return }

    start = draft.mark()
    passing.pass_pieces(edit draft)
  }
}

// Looks for other pieces for whoever has lost one since `start`, and for what the passes have
// hurried or freed. It leaves nobody else without.
fn make_up_for_passes(edit draft: Draft, start: Size) {
  for group in Set.of(draft.undressed_since(start).map(need => draft.group_of[need])) {
    (mark, score) = (draft.mark(), copy draft.score)
    improve(edit draft, group)
    keep_if_better(edit draft, mark, score)
  }

  for need in 0..draft.needs.size { keep_on(edit draft, need, longest_knock_on) }
  use_freed_pieces(edit draft)
}

// This comes last, and only takes steps that are no worse in the aims that come ahead of it.
fn prefer_latest(edit draft: Draft) {
  var settled = copy draft.score
  groups = List.filled_by(draft.groups.size, group => Size(group))
  dress_in_latest(edit draft, groups)

  // One costume that's short of pieces mustn't keep the others from their latest.
  costumes = groups.group_by(it => draft.needs[draft.groups[it].members[0]].slot.costume)
  if costumes.size > 1 {
    for _, own in costumes { dress_in_latest(edit draft, own) }
  }

  for _ in 0..most_rounds {
    for need in 0..draft.needs.size { bring_back(edit draft, need) }
    if draft.score == settled { return }

    share_out(edit draft)
    settled = draft.score
  }
}

// Starts these groups again from what their dancers last wore, and keeps that if it's better. Whole
// lines may have to move at once for anyone to gain.
fn dress_in_latest(edit draft: Draft, groups: [Size]) {
  needs = groups.flat_map(group => draft.groups[group].members)
  if needs.all(need => draft.later_pieces(need).is_empty()) { return }

  (mark, before) = (draft.mark(), standing(draft))
  for group in groups { draft.start_over(group, none) }
  for group in groups {
    start = draft.mark()
    try_each_set(edit draft, group, may_displace: false)
    if not is_in_latest(draft, group) { draft.rewind(start) }
  }

  for group in groups {
    if not is_dressed(draft, group) { improve(edit draft, group) }
  }

  if standing(draft) <= before { draft.rewind(mark) }
}

// Whether all that the page has given a group is what its dancers last wore.
fn is_in_latest(draft: Draft, group: Size) -> Bool {
  draft.groups[group].members.all(need => {
    piece = draft.worn[need] else return true
    draft.is_pinned(need) or draft.age_of(need, piece) == 0
  })
}

// The higher this is, the better. When a whole show changes at once, the score alone could let many
// small gains outweigh a large loss.
fn standing(draft: Draft) -> (Int, Int, Int, Int) {
  needs = List.filled_by(draft.needs.size, need => Size(need))
  (
    needs.count(need => draft.worn[need] is not none),
    -needs.count(need => is_hurried_after(draft, need)),
    needs.count(need => draft.worn[need] is some(piece) and draft.was_worn_before(need, piece)),
    draft.score,
  )
}

// Changes a dancer into a piece that they wore later, for one dance or for a run of them, if the
// plan as a whole is better for it.
fn bring_back(edit draft: Draft, need: Size) {
  if draft.worn[need] is none { return }

  (mark, score) = (draft.mark(), copy draft.score)
  for piece in draft.later_pieces(need) {
    if not change_into(edit draft, need, piece, may_displace: true) { continue }
    if draft.score <= score {
      _ = wear_throughout(edit draft, need, piece, may_displace: true)
    }

    if draft.score > score { return }
    draft.rewind(mark)
  }
}

fn keep_if_better(edit draft: Draft, mark: Size, score: Int) {
  if draft.score <= score or leaves_without(draft, mark) { draft.rewind(mark) }
}

fn leaves_without(draft: Draft, mark: Size) -> Bool {
  draft.undressed_since(mark).any(need => draft.worn[need] is none)
}

fn is_hurried_after(draft: Draft, need: Size) -> Bool {
  draft.worn[need] is some(piece) and draft.differs(draft.neighbors[need].after, piece)
}

// Looks for one piece that a dancer could wear on both sides of a hurried change after `need`.
fn keep_on(edit draft: Draft, need: Size, reach: Size) {
  claim terminates
  decreases reach

  if reach == 0 or not is_hurried_after(draft, need) { return }
  next = copy (draft.neighbors[need].after else return)
  pieces = [need, next].filter_map(it => draft.worn[it]) + draft.choices[need]
  for may_displace in [false, true] {
    for piece in Set.of(pieces) {
      if not draft.may_wear(need, piece) or not draft.may_wear(next, piece) { continue }

      (mark, score) = (draft.mark(), copy draft.score)
      if wear_throughout(edit draft, need, piece, may_displace) {
        for moved in Set.of(draft.undressed_since(mark)) {
          keep_on(edit draft, moved, reach - 1)
          if copy draft.neighbors[moved].before is some(it) { keep_on(edit draft, it, reach - 1) }
        }
      }

      keep_if_better(edit draft, mark, score)
    }

    if not is_hurried_after(draft, need) { return }
  }
}

// Gives a dancer one piece for as far each way from `need` as it can be had. Moving in one dance
// alone would only move the change. Returns whether that did away with the one after `need`.
fn wear_throughout(edit draft: Draft, need: Size, piece: Size, may_displace: Bool) -> Bool {
  if not change_into(edit draft, need, piece, may_displace) { return false }
  for is_forward in [true, false] {
    var at = need
    for _ in 0..draft.needs.size {
      at = (if is_forward { draft.neighbors[at].after } else { draft.neighbors[at].before })
        else break
      if not change_into(edit draft, at, piece, may_displace) { break }
    }

    if is_hurried_after(draft, need) { return false }
  }

  true
}

// Meets a need with this piece, and the rest of its group from the same set, or changes nothing.
fn change_into(edit draft: Draft, need: Size, piece: Size, may_displace: Bool) -> Bool {
  if draft.worn[need] == piece { return true }
  if not draft.may_wear(need, piece) { return false }

  mark = draft.mark()
  is_done = (may_displace or draft.rivals(need, piece).is_empty())
    and win(edit draft, need, piece, may_displace)
    and not leaves_without(draft, mark)
  if not is_done { draft.rewind(mark) }
  is_done
}

// What a dance would wear to fill the gap at `gap`, where that differs from the plan.
pub data Rearrangement { gap: Size, pieces: List<(Size, PieceId)> }

// How the other dancers in its dance could make way for each of these gaps, and the rest of its
// set, if any piece could change hands at once. A gap is left out if that wouldn't help.
pub fn given_time(plan: Plan, dancers: Map<DancerId, Dancer>, gaps: [Size]) -> List<Rearrangement> {
  var draft = Draft(plan, dancers), found = List<Rearrangement>(), tried = Set<Size>()
  draft.sharing = :between_any_dances
  for gap in gaps {
    (group, mark) = (copy draft.group_of[gap], draft.mark())
    if not tried.add(group) { continue }

    improve(edit draft, group)
    if is_dressed(draft, group) {
      var pieces = List<(Size, PieceId)>()
      for need, piece in draft.proposal() {
        if piece is some(id) and plan.given[need] != id { pieces.push((need, id)) }
      }

      found.push(Rearrangement { gap, pieces })
    }

    draft.rewind(mark)
  }

  found
}

fn open_needs(draft: Draft, group: Size) -> List<Size> {
  draft.groups[group].members.filter(need => draft.worn[need] is none and not draft.is_pinned(need))
}

fn is_dressed(draft: Draft, group: Size) -> Bool { open_needs(draft, group).is_empty() }

// Dresses a group from the best of its sets. Others are only disturbed if what's free won't do.
fn improve(edit draft: Draft, group: Size) {
  try_each_set(edit draft, group, may_displace: false)
  if not is_dressed(draft, group) { try_each_set(edit draft, group, may_displace: true) }
}

fn try_each_set(edit draft: Draft, group: Size, may_displace: Bool) {
  var best: Size? = none, best_score = copy draft.score
  for at, set in copy draft.groups[group].sets {
    mark = draft.mark()
    draft.start_over(group, set)
    fill(edit draft, group, may_displace)
    if draft.score > best_score { (best, best_score) = (at, draft.score) }
    draft.rewind(mark)
  }

  draft.start_over(group, copy draft.groups[group].sets[best else return])
  fill(edit draft, group, may_displace)
}

fn fill(edit draft: Draft, group: Size, may_displace: Bool) {
  for need in open_needs(draft, group) {
    if may_displace {
      var attempt = Attempt { moved: Set.of([group]) }
      attempt.place(edit draft, need, longest_chain)
    } else {
      take_free_piece(edit draft, need)
    }
  }
}

fn take_free_piece(edit draft: Draft, need: Size) -> ignorable Bool {
  options = draft.options(need)
  piece = options.first_where(piece => draft.rivals(need, piece).is_empty()) else return false
  draft.wear(need, piece)
  true
}

// Wins back a piece that the dancer wore before, if the plan as a whole is better for it.
fn reclaim(edit draft: Draft, need: Size) {
  for wanted in copy draft.familiar[need] {
    if draft.worn[need] is some(piece) and draft.was_worn_before(need, piece) { return }

    (mark, before) = (draft.mark(), copy draft.score)
    is_won = win(edit draft, need, wanted, may_displace: true)
    if not is_won or draft.score <= before { draft.rewind(mark) }
  }
}

// Takes a piece for a need, and moves its group to that set. If it fails, the caller has to rewind.
fn win(edit draft: Draft, need: Size, piece: Size, may_displace: Bool) -> Bool {
  (group, set) = (copy draft.group_of[need], copy draft.set_of[piece])
  if not draft.groups[group].sets.any(it => it is none or it == set) { return false }
  if draft.groups[group].members.size > 1 and draft.groups[group].chosen != set {
    draft.start_over(group, set)
  }

  draft.wear(need, none)
  var attempt = Attempt { moved: Set.of([group]) }
  is_won = attempt.contest(edit draft, need, piece, longest_chain)
  if is_won { fill(edit draft, group, may_displace) }
  is_won
}

// Moves a dancer out of a shared piece in all of their dances at once, if that saves handovers.
// Moving in one dance alone would never look like a gain.
fn stop_sharing(edit draft: Draft, need: Size) {
  wearers = copy draft.wearers[draft.worn[need] else return]
  own = wearers.filter(it => draft.needs[it].slot.dancer == draft.needs[need].slot.dancer)
  if own.size < 2 or own.size == wearers.size or own.min() != need { return }

  (mark, before) = (draft.mark(), copy draft.score)
  groups = own.map(it => draft.group_of[it])
  for group in groups { draft.start_over(group, none) }
  for group in groups { try_each_set(edit draft, group, may_displace: false) }
  if draft.score <= before { draft.rewind(mark) }
}

// Meets a need from its group's set, by moving other dancers into other pieces if it has to.
// `reach` is how much longer the chain of dancers may get.
fn Attempt.place(edit self, edit draft: Draft, need: Size, reach: Size) -> ignorable Bool {
  decreases (reach, 1)

  if take_free_piece(edit draft, need) { return true }
  for piece in draft.options(need) {
    if @contest(edit draft, need, piece, reach) { return true }
  }

  false
}

// Takes a piece from those who have it, provided that all of them can be given something else.
fn Attempt.contest(edit self, edit draft: Draft, need: Size, piece: Size, reach: Size) -> Bool {
  decreases (reach, 0)

  key = (piece, copy draft.needs[need].position)
  rivals = draft.rivals(need, piece)
  if reach == 0 or @contested.has(key) { return false }
  if rivals.any(rival => draft.is_pinned(rival)) { return false }

  @contested.add(key)
  mark = draft.mark()
  for rival in rivals { draft.wear(rival, none) }
  draft.wear(need, piece)

  is_won = rivals.all(rival => {
    @place(edit draft, rival, reach - 1) or @change_set(edit draft, rival, reach - 1)
  })

  if not is_won { draft.rewind(mark) }
  is_won
}

// Meets a need by moving its whole group to another set, without losing anything that it has.
fn Attempt.change_set(edit self, edit draft: Draft, need: Size, reach: Size) -> Bool {
  claim terminates
  decreases (reach, 2)

  group = copy draft.group_of[need]
  if @moved.has(group) { return false }
  @moved.add(group)

  wanted = draft.groups[group].members.filter(it => it == need or draft.worn[it] is not none)
  for set in draft.groups[group].sets.filter(it => it != draft.groups[group].chosen) {
    // Trying a set that only half fits would use up the attempt's one contest for that half.
    if not wanted.all(member => draft.has_choice_in(member, set)) { continue }

    mark = draft.mark()
    draft.start_over(group, set)
    if wanted.all(member => @place(edit draft, member, reach)) { return true }
    draft.rewind(mark)
  }

  false
}
