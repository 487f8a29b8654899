// What a ticket would cost other dancers, if it were marked as done now.
import time
import ./promises { takes_in }
import ./register { Register }
import ./show { Show, ShowId, Slot }
import ./wardrobe { DancerId, PieceId }
import ./worklist { Alteration }

// A dancer who's pinned to a piece in a show, in however many of its dances.
pub data Pin { piece: PieceId, dancer: DancerId, show: ShowId }

pub data Ticket { alteration: Alteration, spoils: List<Pin> }

// Whether a slot's dancer is in that dance's cast, in a costume that has such a piece.
spec fn is_cast(register: Register, show: Show, slot: Slot) -> Bool {
  register.costumes.get(slot.costume) is some(costume)
    and costume.kinds.has(slot.kind)
    and any dance in show.dances {
      dance.id == slot.dance and dance.cast.get(slot.dancer) == slot.costume
    }
}

// Whether sewing stops a piece fitting a cast dancer who's pinned to it in a show that isn't over.
pub spec fn is_spoiled(before: Register, after: Register, today: time.Date, pin: Pin) -> Bool {
  show = before.shows.get(pin.show) else return false
  dancer = before.dancers.get(pin.dancer) else return false
  piece = before.pieces.get(pin.piece) else return false
  sewn = after.pieces.get(pin.piece) else return false

  not (show.date is some(day) and day < today)
    and takes_in(piece.ranges, dancer.body)
    and not takes_in(sewn.ranges, dancer.body)
    and any slot, id in show.pins {
      id == pin.piece and slot.dancer == pin.dancer and is_cast(before, show, slot)
    }
}
