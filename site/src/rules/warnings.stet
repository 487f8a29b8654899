// What a ticket would cost other dancers, if it were marked as done now.
import time
import ./fit { fits }
import ./plan { Plan }
import ./planner { known_plan, plan_show }
import ./promises { takes_in }
import ./register { Register }
import ./show { Show, ShowId, Slot }
import ./wardrobe { DancerId, PieceId }
import ./worklist { Alteration, with_sewn }

// A dancer who's pinned to a piece in a show, in however many of its dances.
pub data PinnedDancer { piece: PieceId, dancer: DancerId, show: ShowId }

// `opens` has the places in the plan that would lose their piece if this were the first to be done.
pub data Ticket { alteration: Alteration, opens: List<Size>, spoils: Set<PinnedDancer> }

// Whether these are just the places that have a piece now, and have none in the plan for `after`.
spec fn opens_just(plan: Plan, after: Register, show: Show, opens: [Size]) -> Bool {
  known_plan(after, show) is some(next)
    and next.needs == plan.needs
    and (every at in opens { at < plan.needs.size })
    and every at in 0..plan.needs.size {
      opens.has(at) == (plan.given[at] is not none and next.given[at] is none)
    }
}

// Whether a slot's dancer is in that dance's cast, in a costume that has such a piece.
spec fn is_cast(register: Register, show: Show, slot: Slot) -> Bool {
  register.costumes.get(slot.costume) is some(costume)
    and costume.kinds.has(slot.kind)
    and any dance in show.dances {
      dance.id == slot.dance and dance.cast.get(slot.dancer) == slot.costume
    }
}

// Whether sewing stops a piece fitting a cast dancer who's pinned to it in a show that isn't over.
spec fn is_spoiled(before: Register, after: Register, today: time.Date, pin: PinnedDancer) -> Bool {
  show = before.shows.get(pin.show) else return false
  dancer = before.dancers.get(pin.dancer) else return false
  piece = before.pieces.get(pin.piece) else return false
  sewn = after.pieces.get(pin.piece) else return false

  not (show.date is some(day) and day < today)
    and takes_in(piece.ranges, dancer.body)
    and not takes_in(sewn.ranges, dancer.body)
    and any slot, id in show.pins {
      id == pin.piece and slot.dancer == pin.dancer and is_cast(before, show, slot)
    }
}

// Whether a ticket names just the gaps that it would open and the pins that it would spoil.
pub spec fn is_frank(
  register: Register,
  show: Show,
  plan: Plan,
  today: time.Date,
  ticket: Ticket,
) -> Bool {
  sewn = with_sewn(register, ticket.alteration.pieces)
  opens_just(plan, sewn, show, ticket.opens) and every pin: PinnedDancer {
    ticket.spoils.has(pin) == is_spoiled(register, sewn, today, pin)
  }
}

pub fn ticket_for(
  register: Register,
  show: Show,
  plan: Plan,
  today: time.Date,
  alteration: Alteration,
) -> Ticket {
  claim identical(result.alteration, alteration) and is_frank(register, show, plan, today, result)

  sewn = with_sewn(register, alteration.pieces)
  Ticket {
    alteration,
    opens: opened_gaps(plan, sewn, show),
    spoils: spoiled_pins(register, sewn, today),
  }
}

// The gaps that sewing would open in a plan, where `after` is the register once it's done.
fn opened_gaps(plan: Plan, after: Register, show: Show) -> List<Size> {
  claim opens_just(plan, after, show, result)

  next = plan_show(after, show)
  if next.needs != plan.needs { panic("sewing doesn't change what a show needs") }

  var opened = List<Size>()
  for at, id in plan.given {
    if id is not none and next.given[at] is none { opened.push(at) }
  }

  opened
}

// The pins that sewing would spoil, where `after` is the register once it's done.
pub fn spoiled_pins(before: Register, after: Register, today: time.Date) -> Set<PinnedDancer> {
  claim every pin: PinnedDancer { result.has(pin) == is_spoiled(before, after, today, pin) }

  var found = Set<PinnedDancer>()
  for show_id, show in before.shows {
    invariant every pin: PinnedDancer {
      found.has(pin) == (not _rest.has(pin.show) and is_spoiled(before, after, today, pin))
    }

    if show.date is some(day) and day < today { continue }
    spec earlier = found
    for slot, piece in show.pins {
      invariant every pin: PinnedDancer {
        found.has(pin)
          == (earlier.has(pin)
            or (pin.show == show_id
              and stops_fitting(before, after, pin.dancer, pin.piece)
              and any done, id in show.pins {
                not _rest.has(done)
                  and id == pin.piece
                  and done.dancer == pin.dancer
                  and is_cast(before, show, done)
              }))
      }

      if stops_fitting(before, after, slot.dancer, piece) and applies(before, show, slot) {
        found.add(PinnedDancer { piece, dancer: slot.dancer, show: show_id })
      }
    }
  }

  found
}

fn stops_fitting(before: Register, after: Register, dancer: DancerId, id: PieceId) -> Bool {
  body = before.dancers.get(dancer)?.body else return false
  before.pieces.get(id) is some(piece)
    and after.pieces.get(id) is some(sewn)
    and fits(piece.ranges, body)
    and not fits(sewn.ranges, body)
}

// A pin is kept for someone who's taken out of the cast, but nobody is going to wear it.
fn applies(register: Register, show: Show, slot: Slot) -> Bool {
  claim result == is_cast(register, show, slot)

  show.dances.any(dance => dance.id == slot.dance and dance.cast.get(slot.dancer) == slot.costume)
    and register.costumes.get(slot.costume) is some(costume)
    and costume.kinds.has(slot.kind)
}
