// Gives each of several places a piece of its own, at the least cost in all.
import ./wardrobe { PieceId }

pub data Offer { piece: PieceId, cost: Int }

// The last step in a chain of moves, where `place` takes an offer. `total` is what the chain costs.
data Step { place: Size, offer: Offer, total: Int }

// Picks one of the offers for each place. This is none if the pieces can't go round.
pub fn cheapest(offers: [List<Offer>]) -> List<Offer>? {
  var chosen = List<Offer>()
  for newcomer in 0..offers.size {
    chains = cheapest_chains(offers, chosen)
    ends = chains.values().filter(it => holder_of(chosen, it.offer.piece) is none)

    // The chain is followed back from a free piece, and each place hands on the one that it had.
    var step = try ends.min_by(it => it.total)
    for _ in 0..newcomer {
      if step.place == newcomer { break }
      step = chains[replace(edit chosen[step.place], step.offer).piece]
    }

    if step.place != newcomer { panic("a cheapest chain moves each place once") }
    chosen.push(step.offer)
  }

  chosen
}

fn holder_of(chosen: [Offer], piece: PieceId) -> Size? {
  chosen.find_where(it => it.piece == piece)
}

// The cheapest way to reach each piece, when the next place takes one, its holder another, and so
// on.
fn cheapest_chains(offers: [List<Offer>], chosen: [Offer]) -> Map<PieceId, Step> {
  var chains = Map<PieceId, Step>(), displaced: List<(Size, Int)> = [(chosen.size, 0)]

  // Each round makes the chains one step longer, and a cheapest chain moves each place once.
  for _ in 0..=chosen.size {
    for (place, so_far) in replace(edit displaced, []) {
      for offer in offers[place] {
        total = so_far + offer.cost
        if chains.get(offer.piece) is some(known) and known.total <= total { continue }

        chains[offer.piece] = Step { place, offer, total }
        if holder_of(chosen, offer.piece) is some(holder) {
          displaced.push((holder, total - chosen[holder].cost))
        }
      }
    }
  }

  chains
}
