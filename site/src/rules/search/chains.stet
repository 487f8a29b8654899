// Finds a piece for one need, by a chain of dancers who each give theirs up for another. A chain
// that would leave anyone without isn't made.
import ./draft { Draft }

// The most dancers that are asked, one after another, to give up a piece for someone else.
const longest_chain = 40

// An attempt contests each piece once in each dance, and moves each group once.
type Attempt { contested: Set<(Size, Size)> = Set(), moved: Set<Size> = Set() }

// Meets a need from its group's set, if any chain can.
pub fn find_piece(edit draft: Draft, need: Size) {
  var attempt = Attempt { moved: Set.of([draft.group_of[need]]) }
  attempt.place(edit draft, need, longest_chain)
}

// Meets a need with this very piece, and returns whether any chain could.
pub fn win_piece(edit draft: Draft, need: Size, piece: Size) -> Bool {
  var attempt = Attempt { moved: Set.of([draft.group_of[need]]) }
  attempt.contest(edit draft, need, piece, longest_chain)
}

pub fn take_free_piece(edit draft: Draft, need: Size) -> ignorable Bool {
  options = draft.options(need)
  piece = options.first_where(piece => draft.rivals(need, piece).is_empty()) else return false
  draft.wear(need, piece)
  true
}

// Meets a need from its group's set, by moving other dancers into other pieces if it has to.
// `reach` is how much longer the chain of dancers may get.
fn Attempt.place(edit self, edit draft: Draft, need: Size, reach: Size) -> ignorable Bool {
  decreases (reach, 1)

  if take_free_piece(edit draft, need) { return true }
  for piece in draft.options(need) {
    if @contest(edit draft, need, piece, reach) { return true }
  }

  false
}

// Takes a piece from those who have it, provided that all of them can be given something else.
fn Attempt.contest(edit self, edit draft: Draft, need: Size, piece: Size, reach: Size) -> Bool {
  decreases (reach, 0)

  key = (piece, copy draft.needs[need].position)
  rivals = draft.rivals(need, piece)
  if reach == 0 or @contested.has(key) { return false }
  if rivals.any(rival => draft.is_pinned(rival)) { return false }

  @contested.add(key)
  mark = draft.mark()
  for rival in rivals { draft.wear(rival, none) }
  draft.wear(need, piece)

  is_won = rivals.all(rival => {
    @place(edit draft, rival, reach - 1) or @change_set(edit draft, rival, reach - 1)
  })

  if not is_won { draft.rewind(mark) }
  is_won
}

// Meets a need by moving its whole group to another set, without losing anything that it has.
fn Attempt.change_set(edit self, edit draft: Draft, need: Size, reach: Size) -> Bool {
  claim terminates
  decreases (reach, 2)

  group = copy draft.group_of[need]
  if @moved.has(group) { return false }
  @moved.add(group)

  wanted = draft.groups[group].members.filter(it => it == need or draft.worn[it] is not none)
  for set in draft.groups[group].sets.filter(it => it != draft.groups[group].chosen) {
    // Trying a set that only half fits would use up the attempt's one contest for that half.
    if not wanted.all(member => draft.has_choice_in(member, set)) { continue }

    mark = draft.mark()
    draft.start_over(group, set)
    if wanted.all(member => @place(edit draft, member, reach)) { return true }
    draft.rewind(mark)
  }

  false
}
