// The scratch paper that the search works on: a plan that can be changed, scored and rewound.
// Needs, pieces, sets and groups are all known here by their positions, which is faster than ids.
import ../fit { Body }
import ../needs { Need, can_share, is_for, must_match, time_between }
import ../plan { Plan }
import ../show { Slot }
import ../wardrobe { Dancer, DancerId, Piece, PieceId }
import ./aims {
  Standing, Tally, cost_of_age, cost_of_another_piece, cost_of_hurried_change, cost_of_sharing,
  reward_for_need_met, reward_for_worn_before,
}

// Needs that have to be met from one set. A need that matches nothing is a group by itself.
pub data Group {
  members: List<Size>,
  // The sets worth trying, where none stands for any piece at all.
  sets: List<Size?> = [],
  chosen: Size? = none,
}

type Undo = wore(need: Size, piece: Size?) | chose(group: Size, set: Size?)

// A dancer's needs for the same kind of piece in their last dance and their next, where there's too
// little time in between to change it.
pub data Neighbors { before: Size? = none, after: Size? = none }

// When the search lets a piece go from one dancer to another.
pub type Sharing = if_there_is_time | not_at_all | between_any_dances

// A draft weighs the same aims for as long as it lasts. A new one leaves out hurried changes and
// the pieces' ages, and a stage that needs either begins another from it.
pub type Draft {
  pub sharing: Sharing = :if_there_is_time,
  pub readonly needs: List<Need>,
  // The pieces that would do for each need, and those of them that its dancer wore before.
  pub readonly choices: List<List<Size>>,
  pub readonly familiar: List<List<Size>>,
  pub readonly groups: List<Group>,
  pub readonly group_of: List<Size>,
  pub readonly set_of: List<Size>,
  pub readonly worn: List<Size?>,
  // What has been gained since this draft was begun, by the weights in aims.stet.
  pub readonly score: Int = 0,
  pub readonly wearers: List<List<Size>>,
  // These are all empty, unless this draft weighs hurried changes.
  pub readonly neighbors: List<Neighbors>,
  // The age of each familiar piece. These are all 0, unless this draft weighs ages.
  ages: List<List<Size>>,
  ids: List<PieceId>,
  journal: List<Undo> = [],
}

// Starts from what a plan has given, of which only the keeper's pins have to stay.
pub fn Draft.new(start: Plan, dancers: Map<DancerId, Dancer>) -> Draft {
  (ids, pieces) = (start.pieces.keys(), start.pieces.values())
  (groups, group_of) = group_needs(start.needs)
  choices = start.needs.map(need => choices_for(need, pieces))
  familiar = List.filled_by(choices.size, need => {
    dancer = dancers.get(start.needs[need].slot.dancer)
      else panic("a need is for a dancer in the register")
    choices[need].filter(piece => dancer.wore.has(ids[piece]))
  })

  var draft = Draft {
    needs: start.needs,
    choices,
    ages: familiar.map(own => List.filled(own.size, Size(0))),
    familiar,
    groups,
    group_of,
    set_of: number_sets(pieces),
    worn: List.filled(start.needs.size, none),
    wearers: List.filled(ids.size, []),
    neighbors: List.filled(start.needs.size, Neighbors {}),
    ids,
  }

  for need, given in start.given {
    piece = draft.ids.find(given else continue) else panic("a plan gives its own pieces")
    draft.wear(need, piece)
    draft.choose_set_of(need, piece)
  }

  for group in 0..draft.groups.size {
    draft.groups[group].sets = draft.sets_for(draft.groups[group].members)
  }

  draft
}

// A set is numbered by its first piece, so a piece that's in no set is a set of its own.
fn number_sets(pieces: [Piece]) -> List<Size> {
  var firsts = Map<Text, Size>(), numbers = List<Size>()
  for at, piece in pieces {
    numbers.push(if piece.set is some(name) { firsts.get_or_insert(name, at) } else { at })
  }

  numbers
}

fn group_needs(all: [Need]) -> (List<Group>, List<Size>) {
  var groups = List<Group>(), group_of = List<Size>()
  for at, need in all {
    found = groups.find_last_where(group => must_match(all[group.members[0]], need))
    group_of.push(found else groups.size)
    if found is some(group) {
      groups[group].members.push(at)
    } else {
      groups.push(Group { members: [at] })
    }
  }

  (groups, group_of)
}

// The pieces that would do for a need, with the most comfortable first.
fn choices_for(need: Need, pieces: [Piece]) -> List<Size> {
  var found = List<Size>()
  if need.pin is not none { return found }

  for at, piece in pieces {
    if need.accepts(piece) { found.push(at) }
  }

  found.sort_by(piece => distance_from_middle(pieces[piece], need.body))
  found
}

pub fn distance_from_middle(piece: Piece, body: Body) -> Int {
  var total = 0
  for measure, span in piece.ranges {
    if body.get(measure) is some(size) { total += (Int(span.low) + span.high - size * 2).abs() }
  }

  total
}

// A pin decides its group's set. So does one that's held back, since the keeper may yet free it.
fn Draft.sets_for(self, members: [Size]) -> List<Size?> {
  if members.size == 1 { return [none] }

  honored = members.filter(need => @is_pinned(need)).filter_map(need => @worn[need])
  wanted = members.filter_map(need => @ids.find(try @needs[need].pin))
  if (honored.first() else wanted.first()) is some(piece) { return [@set_of[piece]] }

  var sets = List<Size?>()
  for piece in members.flat_map(need => @choices[need]) {
    if not sets.has(@set_of[piece]) { sets.push(@set_of[piece]) }
  }

  sets
}

// A new draft with everyone dressed as in this one, which also weighs hurried changes.
pub fn Draft.weighing_hurried_changes(take self) -> Draft {
  var neighbors = List.filled(@needs.size, Neighbors {})
  for at, need in @needs {
    last = @needs[..at].last_where(it => {
      it.slot.dancer == need.slot.dancer and it.position < need.position
    }) else continue

    if time_between(last, need) >= need.changing_time { continue }
    slot = Slot { ..last.slot, kind: need.slot.kind }
    before = @needs[..at].find_last_where(it => it.slot == slot) else continue
    neighbors[at].before = before
    neighbors[before].after = at
  }

  Draft { ..self, neighbors, score: 0, journal: [] }
}

// A new draft with everyone dressed as in this one, which also weighs the pieces' ages.
pub fn Draft.weighing_ages(
  take self,
  pieces: Map<PieceId, Piece>,
  dancers: Map<DancerId, Dancer>,
) -> Draft {
  var ages = List<List<Size>>.filled(@needs.size, [])
  for at, need in @needs {
    if @familiar[at].is_empty() { continue }
    shows = recordings_for(need.slot, pieces, dancers)
    ages[at] = @familiar[at].map(piece => {
      shows.find_where(show => show.has(@ids[piece])) else max(shows.size, 1)
    })
  }

  Draft { ..self, ages, score: 0, journal: [] }
}

// Whether any need that has a familiar piece also has a recording to go by.
pub fn Draft.has_recordings(
  self,
  pieces: Map<PieceId, Piece>,
  dancers: Map<DancerId, Dancer>,
) -> Bool {
  for at, need in @needs {
    if @familiar[at].is_empty() { continue }
    if not recordings_for(need.slot, pieces, dancers).is_empty() { return true }
  }

  false
}

// The recorded shows in which a slot's dancer had such a piece, with the latest first.
fn recordings_for(
  slot: Slot,
  pieces: Map<PieceId, Piece>,
  dancers: Map<DancerId, Dancer>,
) -> List<List<PieceId>> {
  dancers[slot.dancer].recorded.filter(show => show.any(id => is_for(pieces[id], slot)))
}

// How many shows back a need's dancer wore this piece, counting only those with such a place. What
// was typed in is older than any of them. This is none if they never wore it.
pub fn Draft.age_of(self, need: Size, piece: Size) -> Size? {
  @ages[need][try @familiar[need].find(piece)]
}

// The pieces that a need's dancer wore later than what they have for it, with the latest first.
pub fn Draft.later_pieces(self, need: Size) -> List<Size> {
  now = @worn[need].map(piece => @age_of(need, piece)) else none
  aged = List.filled_by(@ages[need].size, at => (@ages[need][at], @familiar[need][at]))
  aged.filter(it => not (now is some(age) and it.0 >= age)).sorted_by(it => it.0).map(it => it.1)
}

// Whether `neighbor` is met by some other piece than this one.
pub fn Draft.differs(self, neighbor: Size?, piece: Size) -> Bool {
  neighbor is some(need) and @worn[need] is some(other) and other != piece
}

pub fn Draft.is_hurried_after(self, need: Size) -> Bool {
  @worn[need] is some(piece) and @differs(@neighbors[need].after, piece)
}

// Whether a piece is the one that's pinned and worn for a need, or else would do for it.
pub fn Draft.may_wear(self, need: Size, piece: Size) -> Bool {
  @worn[need] == piece or @choices[need].has(piece)
}

pub fn Draft.is_pinned(self, need: Size) -> Bool { @needs[need].pin is not none }

// Those who would have to give this piece up for it to serve `need`.
pub fn Draft.rivals(self, need: Size, piece: Size) -> List<Size> {
  @wearers[piece].filter(other => match @sharing {
    :if_there_is_time => not can_share(@needs[need], @needs[other])
    :between_any_dances => @needs[need].position == @needs[other].position
    :not_at_all => @needs[need].slot.dancer != @needs[other].slot.dancer
  })
}

// Whether a set has any piece that would do for a need, whoever is wearing it.
pub fn Draft.has_choice_in(self, need: Size, set: Size?) -> Bool {
  @choices[need].any(piece => set is none or set == @set_of[piece])
}

// The pieces in its group's chosen set that would do for an open need, with the best first.
pub fn Draft.options(self, need: Size) -> List<Size> {
  set = @groups[@group_of[need]].chosen
  var pieces = @choices[need].filter(piece => set is none or set == @set_of[piece])
  pieces.sort_by(piece => -@gain(need, piece))
  pieces
}

pub fn Draft.was_worn_before(self, need: Size, piece: Size) -> Bool { @familiar[need].has(piece) }

pub fn Draft.standing(self) -> Standing {
  all = List.filled_by(@needs.size, need => Size(need))
  tally = Tally {
    gaps: all.count(need => @worn[need] is none),
    hurried: all.count(need => @is_hurried_after(need)),
    familiar: all.count(need => @worn[need] is some(piece) and @was_worn_before(need, piece)),
  }

  Standing { tally, score: @score }
}

// What the score would rise by if an open need got this piece.
fn Draft.gain(self, need: Size, piece: Size) -> Int {
  dancer = @needs[need].slot.dancer
  var gain = reward_for_need_met
  if @age_of(need, piece) is some(age) { gain += reward_for_worn_before - cost_of_age * age }
  if @differs(@neighbors[need].before, piece) { gain -= cost_of_hurried_change }
  if @differs(@neighbors[need].after, piece) { gain -= cost_of_hurried_change }
  if not @wearers[piece].any(other => @needs[other].slot.dancer == dancer) {
    gain -= cost_of_another_piece
    if not @wearers[piece].is_empty() { gain -= cost_of_sharing }
  }

  gain
}

pub fn Draft.wear(edit self, need: Size, piece: Size?) {
  @journal.push(:wore(need, @worn[need]))
  @put(need, piece)
}

fn Draft.put(edit self, need: Size, piece: Size?) {
  if copy @worn[need] is some(before) {
    @wearers[before].retain(other => other != need)
    @score -= @gain(need, before)
  }

  @worn[need] = piece
  if piece is some(after) {
    @score += @gain(need, after)
    @wearers[after].push(need)
  }
}

// Takes back all that the page gave a group, so that it can start again in this set.
pub fn Draft.start_over(edit self, group: Size, set: Size?) {
  for need in copy @groups[group].members {
    if not @is_pinned(need) { @wear(need, none) }
  }

  @choose(group, set)
}

// Has a need's group go on in this piece's set. A need that's alone may still have any piece.
pub fn Draft.choose_set_of(edit self, need: Size, piece: Size) {
  group = copy @group_of[need]
  if @groups[group].members.size > 1 { @choose(group, copy @set_of[piece]) }
}

fn Draft.choose(edit self, group: Size, set: Size?) {
  @journal.push(:chose(group, @groups[group].chosen))
  @groups[group].chosen = set
}

// Marks a moment that `rewind` can go back to.
pub fn Draft.mark(self) -> Size { @journal.size }

// The needs that have had a piece taken from them since a mark, whatever they have now.
pub fn Draft.undressed_since(self, mark: Size) -> List<Size> {
  @journal[mark..].filter_map(undo => if undo is :wore(need, some(_)) { need } else { none })
}

pub fn Draft.rewind(edit self, mark: Size) {
  while @journal.size > mark {
    match @journal.pop() else break {
      :wore(need, piece) => @put(need, piece)
      :chose(group, set) => @groups[group].chosen = set
    }
  }
}

pub fn Draft.proposal(self) -> List<PieceId?> { @worn.map(piece => piece.map(at => @ids[at])) }
