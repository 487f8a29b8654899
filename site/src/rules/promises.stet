// The wardrobe's rules in the register's own terms, for claims to use. Nothing here calls the code
// that it judges, and only a Need's slot and position are read, so one slip can't change both.
import ./fit { Body, Ranges }
import ./needs { Need }
import ./register { Register }
import ./show { Show, Slot }
import ./wardrobe { Kind, PieceId }

pub spec fn time_to_change(show: Show, kind: Kind) -> Int {
  match kind {
    :blouse | :shirt | :skirt | :dress | :trousers | :jacket => show.changing_time.clothes
    :apron | :sash | :rebozo | :sarape | :headpiece | :hat => show.changing_time.accessories
  }
}

// The pause after the earlier dance, and each dance and pause that comes before the later one.
pub spec fn time_backstage(show: Show, earlier: Int, later: Int) -> Int {
  require 0 <= earlier < later < show.dances.size

  show.dances[earlier].pause + show.dances[earlier + 1..later].sum(it => Int(it.length) + it.pause)
}

// Whether a piece that's worn for `a` can be handed over for `b`, in a later dance.
pub spec fn leaves_time(show: Show, a: Need, b: Need) -> Bool {
  a.position < b.position < show.dances.size
    and time_backstage(show, a.position, b.position) >= time_to_change(show, a.slot.kind)
    and time_backstage(show, a.position, b.position) >= time_to_change(show, b.slot.kind)
}

// Whether the keeper ticked both as matching, on one dancer or along a uniform line.
pub spec fn are_matched(register: Register, a: Need, b: Need) -> Bool {
  a.position == b.position
    and a.slot.costume == b.slot.costume
    and register.costumes.get(a.slot.costume) is some(costume)
    and costume.matched.has(a.slot.kind)
    and costume.matched.has(b.slot.kind)
    and (costume.is_uniform or a.slot.dancer == b.slot.dancer)
}

pub spec fn share_a_set(register: Register, one: PieceId, other: PieceId) -> Bool {
  register.pieces.get(one)?.set is some(set) and register.pieces.get(other)?.set == set
}

// Whether it would break a rule to wear `one` for `a` and `other` for `b`.
pub spec fn clash(
  register: Register,
  show: Show,
  a: Need,
  one: PieceId,
  b: Need,
  other: PieceId,
) -> Bool {
  changes_hands = one == other and a.slot.dancer != b.slot.dancer
  (changes_hands and not leaves_time(show, a, b) and not leaves_time(show, b, a))
    or (are_matched(register, a, b) and not share_a_set(register, one, other))
}

pub spec fn takes_in(ranges: Ranges, body: Body) -> Bool {
  every measure, span in ranges {
    body.get(measure) is some(size) and span.low <= size <= span.high
  }
}

// Whether the page may choose this piece for the slot by itself.
pub spec fn suits(register: Register, slot: Slot, id: PieceId) -> Bool {
  register.pieces.get(id) is some(piece)
    and register.dancers.get(slot.dancer) is some(dancer)
    and piece.kind == slot.kind
    and piece.costumes.has(slot.costume)
    and not piece.is_in_repair
    and takes_in(piece.ranges, dancer.body)
}
