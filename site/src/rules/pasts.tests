// Gives a drawn company some recorded shows, and keeps a log of them that's apart from the
// register.
import random
import ./company { Company }
import ./keeping { pin_all }
import ./model { Wearing, wearings }
import ./wardrobe { Dancer, DancerId, PieceId }

// `log` has the number of the last show in which a dancer wore a piece. `last` is the latest show.
pub data Past { company: Company, log: Map<(DancerId, PieceId), Int>, last: List<Wearing> }

// The same company, with these histories typed in.
pub fn with_typed(take company: Company, history: fn(Dancer) -> List<PieceId>) -> Company {
  for _, edit dancer in company.register.dancers {
    dancer = Dancer { name: dancer.name, body: dancer.body, wore: history(dancer) }
  }

  company
}

// The show is given up to three times, in pieces that the keeper pins, and each time is recorded.
pub fn with_past(company: Company, seed: u32) -> Past {
  var rng = random.new(seed), past = Past { company, log: Map(), last: [] }
  pieces = company.register.pieces.keys()
  for number in 1..=1 + rng.below(3) {
    other = with_typed(company, _ => pieces.filter(_ => rng.below(3) == 0))
    plan = other.plan()
    pin_all(edit past.company.register.shows[company.show_id], plan)
    past.last = wearings(past.company)
    for it in past.last { past.log[(it.slot.dancer, it.piece)] = number }

    past.company.record_as_worn()
    past.company.register.shows[company.show_id] = company.show()
  }

  past
}
