// Who wears what. A Plan can't be made to break the wardrobe's rules, whatever is asked of it.
import ./needs { Need, can_share, must_match }
import ./wardrobe { Piece, PieceId }

// `given` has a place for each need, which is none where the dancer has nothing.
pub type Plan {
  pub readonly needs: List<Need>,
  pub readonly pieces: Map<PieceId, Piece>,
  pub readonly given: List<PieceId?>,
}
  claim @given.size == @needs.size
  // A piece that two dancers wear comes off one in time to go on the other.
  claim every i, a in @needs {
    every j, b in @needs {
      if @given[i] is not none and @given[i] == @given[j] and a.slot.dancer != b.slot.dancer {
        needed = max(a.changing_time, b.changing_time)
        a.end + needed <= b.start or b.end + needed <= a.start
      }
    }
  }
  // Pieces that must match come from one set.
  claim every i, a in @needs {
    every j, b in @needs {
      if i != j and must_match(a, b) and @given[i] is some(one) and @given[j] is some(other) {
        set_of(@pieces, one) is not none and set_of(@pieces, one) == set_of(@pieces, other)
      }
    }
  }
  // A pinned slot never gets another piece, and any other slot only gets one that fits.
  claim every i, need in @needs {
    if @given[i] is some(id) { is_eligible(@pieces, need, id) }
  }

pub fn set_of(pieces: Map<PieceId, Piece>, id: PieceId) -> read Text? { pieces.get(id)?.set }

// The keeper's word is final, so a pinned piece doesn't have to fit.
pub fn is_eligible(pieces: Map<PieceId, Piece>, need: Need, id: PieceId) -> Bool {
  piece = pieces.get(id) else return false
  if need.pin is some(pinned) { pinned == id } else { need.accepts(piece) }
}

pub fn Plan.new(take needs: List<Need>, take pieces: Map<PieceId, Piece>) -> Plan {
  claim identical(result.needs, needs) and identical(result.pieces, pieces)
  claim every id in result.given { id is none }

  given = List<PieceId?>.filled(needs.size, none)
  Plan { needs, pieces, given }
}

// Whether what was given for the need at `other` rules out this piece for the need at `at`.
pub fn Plan.blocks(self, other: Size, at: Size, id: PieceId) -> Bool {
  require other < @needs.size and at < @needs.size

  worn = @given[other] else return false
  other != at and are_at_odds(@pieces, @needs[at], id, @needs[other], worn)
}

// Whether it would break a rule to give `one` for `a` and `other` for `b`.
pub fn are_at_odds(
  pieces: Map<PieceId, Piece>,
  a: Need,
  one: PieceId,
  b: Need,
  other: PieceId,
) -> Bool {
  if one == other and not can_share(a, b) { return true }
  must_match(a, b) and not is_one_set(pieces, one, other)
}

// A piece that's in no set matches nothing.
fn is_one_set(pieces: Map<PieceId, Piece>, one: PieceId, other: PieceId) -> Bool {
  set_of(pieces, one) is not none and set_of(pieces, one) == set_of(pieces, other)
}

pub fn Plan.is_blocked(self, at: Size, id: PieceId) -> Bool {
  require at < @needs.size
  claim result == any other in 0..@needs.size { @blocks(other, at, id) }

  for other in 0..@needs.size {
    if @blocks(other, at, id) { return true }
  }

  false
}

fn Plan.allows(self, at: Size, id: PieceId) -> Bool {
  require at < @needs.size

  @given[at] is none and is_eligible(@pieces, @needs[at], id) and not @is_blocked(at, id)
}

// Gives a piece for an open need, unless that would break a rule. Nothing is ever taken back.
pub fn Plan.offer(edit self, at: Size, id: PieceId) {
  require at < @needs.size
  claim identical(@needs, old @needs) and identical(@pieces, old @pieces)
  claim every i in 0..@needs.size {
    @given[i] == if i == at and (old self).allows(at, id) { some(id) } else { old @given[i] }
  }

  if @allows(at, id) { @given[at] = id }
}

// Whether a pin is honored, or else is kept out by nothing less than an earlier pin.
pub spec fn Plan.respects_pin(self, at: Int) -> Bool {
  pinned = @needs[at].pin else return true

  @given[at] == pinned
    or not @pieces.has(pinned)
    or any other in 0..at { @needs[other].pin is not none and @blocks(other, at, pinned) }
}

// Whether a need is met, or else every piece that would do for it is ruled out.
pub spec fn Plan.is_settled(self, at: Int) -> Bool {
  @given[at] is not none or every id, _ in @pieces {
    not is_eligible(@pieces, @needs[at], id) or @is_blocked(at, id)
  }
}

// Starts a plan with the keeper's own assignments. Of two that clash, the earlier is honored.
pub fn with_pins(take needs: List<Need>, take pieces: Map<PieceId, Piece>) -> Plan {
  claim identical(result.needs, needs) and identical(result.pieces, pieces)
  claim every at in 0..needs.size { result.respects_pin(at) }

  var plan = Plan(needs, pieces)
  for at in 0..plan.needs.size {
    invariant every i, id in plan.given { id is none or plan.needs[i].pin is not none }

    if plan.needs[at].pin is some(pinned) { plan.offer(at, pinned) }
  }

  plan
}

// Takes as much of a proposal as the rules allow, and then fills any need that can still be met.
pub fn Plan.complete(edit self, proposal: [PieceId?]) {
  claim identical(@needs, old @needs) and identical(@pieces, old @pieces)
  claim every at in 0..@needs.size {
    if old @given[at] is some(id) { @given[at] == id }
  }

  claim every at in 0..@needs.size { @is_settled(at) }

  for at in 0..min(proposal.size, @needs.size) {
    if proposal[at] is some(id) { @offer(at, id) }
  }

  for at in 0..@needs.size {
    invariant every done in 0..at { @is_settled(done) }

    @settle(at)
  }
}

// Gives an open need the first piece in the wardrobe that the rules allow, if there is one.
fn Plan.settle(edit self, at: Size) {
  require at < @needs.size
  claim identical(@needs, old @needs) and identical(@pieces, old @pieces)
  claim every i in 0..@needs.size {
    if old @given[i] is some(id) { @given[i] == id }
  }

  claim @is_settled(at)

  if @given[at] is not none { return }
  ids = @pieces.keys()
  if ids.first_where(id => @allows(at, id)) is some(id) { @offer(at, id) }
}
