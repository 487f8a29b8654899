// Two dancers' trade of outfits: where it applies, the pins that follow, and what would stop it.
import ./absence { Pin, held_back }
import ./gaps { Obstacle }
import ./handovers { Handover }
import ./keeping
import ./needs { Need, needs_of, time_between }
import ./plan { are_at_odds }
import ./register { Register }
import ./report { Report }
import ./show { Dance, Show, Slot }
import ./wardrobe { CostumeId, DancerId, PieceId }

pub data Trade { one: DancerId, other: DancerId, costume: CostumeId } where one != other

// Those that a dancer could trade with in this dance.
pub fn partners_in(dance: Dance, dancer: DancerId) -> List<DancerId> {
  claim every id: DancerId {
    result.has(id)
      == (id != dancer and dance.cast.has(id) and dance.cast.get(id) == dance.cast.get(dancer))
  }

  dance.cast.keys().filter(id => id != dancer and dance.cast.get(id) == dance.cast.get(dancer))
}

pub fn Trade.is_in(self, dance: Dance) -> Bool {
  dance.cast.get(@one) == @costume and dance.cast.get(@other) == @costume
}

// Whether this is a place of one of the two, in a dance where both wear the costume.
pub fn Trade.takes_in(self, register: Register, show: Show, slot: Slot) -> Bool {
  (slot.dancer == @one or slot.dancer == @other)
    and slot.costume == @costume
    and register.costumes.get(@costume) is some(costume)
    and costume.kinds.has(slot.kind)
    and show.dances.any(dance => dance.id == slot.dance and @is_in(dance))
}

// Where the piece in this place goes, which is also where its next piece comes from.
fn Trade.counterpart(self, register: Register, show: Show, slot: Slot) -> Slot {
  if not @takes_in(register, show, slot) { return slot }
  Slot { ..slot, dancer: if slot.dancer == @one { @other } else { @one } }
}

// The show with a pin on each piece that's worn, and the two dancers' pins exchanged.
pub fn traded(before: Report, trade: Trade) -> Show {
  var show = before.show
  keeping.pin_all(edit show, before.plan)

  var pins = Map<Slot, PieceId>()
  for slot, id in show.pins {
    pins[trade.counterpart(before.register, before.show, slot)] = id
  }

  Show { ..show, pins }
}

// A piece that its new wearer can't be given.
pub data Unsuitable { dancer: DancerId, piece: PieceId, flaws: List<Obstacle> }

// Dancers are `apart` if they share no dance in the costume, as after another tab's change.
pub type Refusal = apart | held_back(List<Pin>) | unsuitable(List<Unsuitable>) | too_quick(Handover)

pub fn refusal_for(before: Report, trade: Trade) -> Refusal? {
  if not before.show.dances.any(dance => trade.is_in(dance)) { return :apart }

  held = held_back(before)
  if not held.is_empty() { return :held_back(held) }

  wanted = needs_of(before.register, traded(before, trade))
  unsuitable = unsuitable_among(before, trade, wanted)
  if not unsuitable.is_empty() { return :unsuitable(unsuitable) }
  :too_quick(try late_among(before, trade, wanted))
}

// `wanted` are the needs of the traded show. A piece is listed once, however many dances it's in.
fn unsuitable_among(before: Report, trade: Trade, wanted: [Need]) -> List<Unsuitable> {
  var found = List<Unsuitable>()
  for need in wanted {
    piece = need.pin else continue
    if not trade.takes_in(before.register, before.show, need.slot) { continue }

    flaws = gaps.flaws(need, before.register.pieces[piece])
    it = Unsuitable { dancer: need.slot.dancer, piece, flaws }
    if not flaws.is_empty() and not found.has(it) { found.push(it) }
  }

  found
}

// Outfits are traded whole, so their sets still match, and only time can set two pins at odds.
fn late_among(before: Report, trade: Trade, wanted: [Need]) -> Handover? {
  for at, need in wanted {
    piece = need.pin else continue
    if not trade.takes_in(before.register, before.show, need.slot) { continue }

    for other, rival in wanted {
      if other != at
          and rival.pin is some(it)
          and are_at_odds(before.register.pieces, need, piece, rival, it) {
        return Handover {
          piece,
          from: min(at, other),
          to: max(at, other),
          seconds: time_between(need, rival),
          needed: need.changing_time,
        }
      }
    }
  }

  none
}
