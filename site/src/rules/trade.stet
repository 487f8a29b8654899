// Two dancers' trade of outfits: where it applies, the pins that follow, and what would stop it.
import ./gaps { Flaw }
import ./keeping
import ./missed_handovers { MissedHandover }
import ./needs { Need, covers_dance, is_faithful, needs_of, time_between }
import ./pins { Pin, held_back }
import ./plan { are_at_odds }
import ./planner
import ./promises { clash, suits }
import ./register { Register }
import ./report { Report }
import ./show { Dance, Show, Slot }
import ./wardrobe { CostumeId, DancerId, PieceId }

pub data Trade { one: DancerId, other: DancerId, costume: CostumeId } where one != other

// Those that a dancer could trade with in this dance.
pub fn partners_in(dance: Dance, dancer: DancerId) -> List<DancerId> {
  claim every id: DancerId {
    result.has(id)
      == (id != dancer and dance.cast.has(id) and dance.cast.get(id) == dance.cast.get(dancer))
  }

  dance.cast.keys().filter(id => id != dancer and dance.cast.get(id) == dance.cast.get(dancer))
}

pub fn Trade.is_in(self, dance: Dance) -> Bool {
  dance.cast.get(@one) == @costume and dance.cast.get(@other) == @costume
}

// Another tab may have deleted one of the two, or changed the casts, since they were chosen.
pub fn Trade.is_possible(self, register: Register, show: Show) -> Bool {
  register.dancers.has(@one) and register.dancers.has(@other) and show.dances.any(it => @is_in(it))
}

// Whether this is a place of one of the two, in a dance where both wear the costume.
pub fn Trade.takes_in(self, register: Register, show: Show, slot: Slot) -> Bool {
  (slot.dancer == @one or slot.dancer == @other)
    and slot.costume == @costume
    and register.costumes.get(@costume) is some(costume)
    and costume.kinds.has(slot.kind)
    and show.dances.any(dance => dance.id == slot.dance and @is_in(dance))
}

// Where the piece in this place goes, which is also where its next piece comes from.
pub fn Trade.counterpart(self, register: Register, show: Show, slot: Slot) -> Slot {
  if not @takes_in(register, show, slot) { return slot }
  Slot { ..slot, dancer: if slot.dancer == @one { @other } else { @one } }
}

// A saved register is checked for this, and without it two places could share a pin.
pub fn has_distinct_dances(show: Show) -> Bool {
  claim result == every later in 0..show.dances.size {
    every earlier in 0..later { show.dances[earlier].id != show.dances[later].id }
  }

  for later, dance in show.dances {
    if show.dances[..later].any(it => it.id == dance.id) { return false }
  }

  true
}

pub spec fn is_in_use(wanted: [Need], slot: Slot) -> Bool {
  any need in wanted { need.slot == slot }
}

// A show's needs have a place just for each piece of each cast dancer's costume.
pub proof fn uses_cast_slots(wanted: [Need], register: Register, show: Show, slot: Slot) {
  require every need in wanted { is_faithful(need, register, show) }
  require every position in 0..show.dances.size { covers_dance(wanted, register, show, position) }
  claim is_in_use(wanted, slot)
    == (register.dancers.has(slot.dancer)
      and register.costumes.get(slot.costume) is some(costume)
      and costume.kinds.has(slot.kind)
      and any dance in show.dances {
        dance.id == slot.dance and dance.cast.get(slot.dancer) == slot.costume
      })
}

pub proof fn has_distinct_slots(report: Report) {
  require has_distinct_dances(report.show)
  claim every at, need in report.plan.needs {
    every other, rival in report.plan.needs { at == other or need.slot != rival.slot }
  }
}

// The show with a pin on each piece that's worn, and the two dancers' pins exchanged.
pub fn traded(before: Report, trade: Trade) -> Show {
  require has_distinct_dances(before.show) and trade.is_possible(before.register, before.show)
  claim identical(result, Show { ..before.show, pins: result.pins })
  claim every at, need in before.plan.needs {
    result.pins.get(trade.counterpart(before.register, before.show, need.slot))
      == (before.plan.given[at] else need.pin)
  }

  claim every slot: Slot {
    is_in_use(before.plan.needs, slot) or result.pins.get(slot) == before.show.pins.get(slot)
  }

  var show = before.show
  keeping.pin_all(edit show, before.plan)
  proof has_distinct_slots(before)
  prove every at, need in before.plan.needs {
    show.pins.get(need.slot) == (before.plan.given[at] else need.pin)
  }

  prove every slot: Slot {
    is_in_use(before.plan.needs, slot) or show.pins.get(slot) == before.show.pins.get(slot)
  }

  prove every slot: Slot {
    is_in_use(before.plan.needs, slot) or not trade.takes_in(before.register, before.show, slot)
  } by {
    uses_cast_slots(before.plan.needs, before.register, before.show, slot)
  }

  var pins = Map<Slot, PieceId>()
  for slot, id in show.pins {
    invariant every it: Slot {
      pins.get(trade.counterpart(before.register, before.show, it))
        == if _rest.has(it) { none } else { show.pins.get(it) }
    }

    pins[trade.counterpart(before.register, before.show, slot)] = id
  }

  Show { ..show, pins }
}

// A piece that its new wearer can't be given.
pub data Unsuitable { dancer: DancerId, piece: PieceId, flaws: List<Flaw> }

// Dancers are `apart` if they share no dance in the costume.
pub type Refusal =
  | apart
  | held_back(List<Pin>)
  | unsuitable(List<Unsuitable>)
  | too_quick(MissedHandover)

// Whether each traded piece suits its new wearer, and breaks no rule beside any other pin.
spec fn is_wearable(before: Report, trade: Trade, wanted: [Need]) -> Bool {
  every at, need in wanted {
    if trade.takes_in(before.register, before.show, need.slot) and need.pin is some(id) {
      suits(before.register, need.slot, id) and every other, rival in wanted {
        if other != at and rival.pin is some(it) {
          not clash(before.register, before.show, need, id, rival, it)
        }
      }
    }
  }
}

pub fn refusal_for(before: Report, trade: Trade) -> Refusal? {
  require has_distinct_dances(before.show)
  claim (result is none)
    == (trade.is_possible(before.register, before.show)
      and held_back(before).is_empty()
      and is_wearable(before, trade, needs_of(before.register, traded(before, trade))))

  if not trade.is_possible(before.register, before.show) { return :apart }

  held = held_back(before)
  if not held.is_empty() { return :held_back(held) }

  show = traded(before, trade)
  wanted = needs_of(before.register, show)
  prove every need in wanted {
    every id: PieceId {
      suits(before.register, need.slot, id)
        == (before.register.pieces.get(id) is some(it) and need.accepts(it))
    }
  }

  prove every need in wanted {
    every rival in wanted {
      if need.pin is some(one) and rival.pin is some(other) {
        are_at_odds(before.register.pieces, need, one, rival, other)
          == clash(before.register, before.show, need, one, rival, other)
      }
    }
  } by {
    planner.pair_agrees(before.register, show, need, rival)
  }

  unsuitable = unsuitable_among(before, trade, wanted)
  if not unsuitable.is_empty() { return :unsuitable(unsuitable) }
  :too_quick(try late_among(before, trade, wanted))
}

// `wanted` are the needs of the traded show. A piece is listed once, however many dances it's in.
fn unsuitable_among(before: Report, trade: Trade, wanted: [Need]) -> List<Unsuitable> {
  claim result.is_empty() == every need in wanted {
    if trade.takes_in(before.register, before.show, need.slot) and need.pin is some(id) {
      before.register.pieces.get(id) is some(it) and need.accepts(it)
    }
  }

  var found = List<Unsuitable>()
  for need in wanted {
    piece = need.pin else continue
    if not trade.takes_in(before.register, before.show, need.slot) { continue }

    flaws = gaps.flaws(need, before.register.pieces[piece])
    it = Unsuitable { dancer: need.slot.dancer, piece, flaws }
    if not flaws.is_empty() and not found.has(it) { found.push(it) }
  }

  found
}

// Outfits are traded whole, so their sets still match, and only time can set two pins at odds.
fn late_among(before: Report, trade: Trade, wanted: [Need]) -> MissedHandover? {
  claim (result is none) == every at, need in wanted {
    every other, rival in wanted {
      if other != at
          and trade.takes_in(before.register, before.show, need.slot)
          and need.pin is some(one)
          and rival.pin is some(it) {
        not are_at_odds(before.register.pieces, need, one, rival, it)
      }
    }
  }

  for at, need in wanted {
    piece = need.pin else continue
    if not trade.takes_in(before.register, before.show, need.slot) { continue }

    for other, rival in wanted {
      if other != at
          and rival.pin is some(it)
          and are_at_odds(before.register.pieces, need, piece, rival, it) {
        return MissedHandover {
          piece,
          from: min(at, other),
          to: max(at, other),
          seconds: time_between(need, rival),
          needed: need.changing_time,
        }
      }
    }
  }

  none
}
