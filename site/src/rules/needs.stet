// Turns a show into the list of pieces that it needs, and states the rules between two of them.
import ./fit { Body }
import ./promises { time_to_change }
import ./register { Register }
import ./show { Seconds, Show, Slot }
import ./wardrobe { Costume, DancerId, Kind, Piece, PieceId }

// Which other pieces in the same dance and costume have to be from this one's set.
pub type Matching = free | own_outfit | whole_line

// A slot, with all that the rules have to know about it.
pub data Need {
  slot: Slot,
  // The dance's place in the program, and its times in seconds from the curtain.
  position: Size,
  start: Int,
  end: Int,
  changing_time: Seconds,
  matching: Matching,
  body: Body,
  pin: PieceId?,
} where 0 <= start < end

fn matching_of(costume: Costume, kind: Kind) -> Matching {
  claim (result != :free) == costume.matched.has(kind)
  claim (result == :whole_line) == (costume.matched.has(kind) and costume.is_uniform)

  if not costume.matched.has(kind) { return :free }
  if costume.is_uniform { :whole_line } else { :own_outfit }
}

// Whether a need says just what the keeper recorded.
pub spec fn is_faithful(need: Need, register: Register, show: Show) -> Bool {
  dance = show.dances.get(need.position) else return false
  dancer = register.dancers.get(need.slot.dancer) else return false
  costume = register.costumes.get(need.slot.costume) else return false

  need.slot.dance == dance.id
    and dance.cast.get(need.slot.dancer) == need.slot.costume
    and costume.kinds.has(need.slot.kind)
    and need.start == show.dances[..need.position].sum(it => Int(it.length) + it.pause)
    and need.end == need.start + dance.length
    and need.changing_time == time_to_change(show, need.slot.kind)
    and need.matching == matching_of(costume, need.slot.kind)
    and need.body == dancer.body
    and need.pin == show.pins.get(need.slot)
}

// Whether every piece of this dancer's costume is among the needs for the dance at `position`.
pub spec fn covers(needs: [Need], position: Int, dancer: DancerId, costume: Costume) -> Bool {
  every kind in costume.kinds {
    any need in needs {
      need.position == position and need.slot.dancer == dancer and need.slot.kind == kind
    }
  }
}

// Whether nobody in the dance at `position` is left out.
pub spec fn covers_dance(needs: [Need], register: Register, show: Show, position: Int) -> Bool {
  every dancer, costume_id in show.dances[position].cast {
    if register.dancers.has(dancer) and register.costumes.get(costume_id) is some(costume) {
      covers(needs, position, dancer, costume)
    }
  }
}

pub spec fn is_same_outfit(a: Need, b: Need) -> Bool {
  a.position == b.position and a.slot.dancer == b.slot.dancer
}

// The needs follow the program, each dancer's in a dance are together, and none comes twice.
pub spec fn is_in_order(needs: [Need]) -> Bool {
  every later in 0..needs.size {
    every earlier in 0..later {
      needs[earlier].position <= needs[later].position
        and if is_same_outfit(needs[earlier], needs[later]) {
          is_same_outfit(needs[later - 1], needs[later])
            and needs[earlier].slot.kind != needs[later].slot.kind
        }
    }
  }
}

pub fn needs_of(register: Register, show: Show) -> List<Need> {
  claim every need in result { is_faithful(need, register, show) }
  claim every position in 0..show.dances.size { covers_dance(result, register, show, position) }
  claim is_in_order(result)

  var needs = List<Need>()
  for position in 0..show.dances.size {
    invariant is_in_order(needs) and every need in needs { need.position < position }

    needs.append(needs_in_dance(register, show, position))
  }

  needs
}

fn needs_in_dance(register: Register, show: Show, position: Size) -> List<Need> {
  require position < show.dances.size
  claim every need in result { is_faithful(need, register, show) }
  claim covers_dance(result, register, show, position)
  claim is_in_order(result) and every need in result { need.position == position }

  dance = show.dances[position]
  start = show.start_of(position)
  var needs = List<Need>()
  for dancer_id, costume_id in dance.cast {
    invariant every id, worn in dance.cast {
      if not _rest.has(id)
          and register.dancers.has(id)
          and register.costumes.get(worn) is some(it) {
        covers(needs, position, id, it)
      }
    }

    invariant every need in needs {
      need.position == position and not _rest.has(need.slot.dancer)
    }

    dancer = register.dancers.get(dancer_id) else continue
    costume = register.costumes.get(costume_id) else continue
    needs.append(costume.layers().map(kind => {
      slot = Slot { dance: dance.id, dancer: dancer_id, costume: costume_id, kind }
      Need {
        slot,
        position,
        start,
        end: start + dance.length,
        changing_time: show.changing_time.of(kind),
        matching: matching_of(costume, kind),
        body: dancer.body,
        pin: show.pins.get(slot),
      }
    }))
  }

  needs
}

// Whether a piece is the right garment for the slot, whatever its size or its state.
pub fn is_for(piece: Piece, slot: Slot) -> Bool {
  piece.kind == slot.kind and piece.costumes.has(slot.costume)
}

// Whether the page may choose this piece by itself.
pub fn Need.accepts(self, piece: Piece) -> Bool {
  is_for(piece, @slot) and not piece.is_in_repair and fit.fits(piece.ranges, @body)
}

// The time from the end of the earlier dance to the start of the later. It's negative in one dance.
pub fn time_between(a: Need, b: Need) -> Int { max(a.start, b.start) - min(a.end, b.end) }

// Whether one piece can serve both needs.
pub fn can_share(a: Need, b: Need) -> Bool {
  // Exactly the changing time is enough, and a dancer needs none to keep a piece on.
  spec needed = max(a.changing_time, b.changing_time)
  claim result
    == (a.slot.dancer == b.slot.dancer or a.end + needed <= b.start or b.end + needed <= a.start)

  a.slot.dancer == b.slot.dancer or time_between(a, b) >= max(a.changing_time, b.changing_time)
}

pub fn must_match(a: Need, b: Need) -> Bool {
  a.position == b.position
    and a.slot.costume == b.slot.costume
    and a.matching != :free
    and b.matching != :free
    and (a.slot.dancer == b.slot.dancer or a.matching == :whole_line or b.matching == :whole_line)
}

// The places of the needs that must match the one at `at`. That includes it, unless it's free.
pub fn matched_with(needs: [Need], at: Size) -> List<Size> {
  var found = List<Size>()
  for other, need in needs {
    if must_match(needs[at], need) { found.push(other) }
  }

  found
}
