import random

// The least that these places can cost without the pieces in `taken`, found by trying every way.
fn least_cost(offers: [List<Offer>], taken: List<PieceId>) -> Int? {
  first = offers.first() else return 0
  first
    .filter(it => not taken.has(it.piece))
    .filter_map(it => it.cost + try least_cost(offers[1..], taken + [it.piece]))
    .min()
}

test "each place gets a piece of its own, and no other way costs less" (seed: u32) {
  var rng = random.new(seed)
  pieces = List.filled_by(6, number => PieceId(number))
  offers = List.filled_by(rng.below(7), _ => {
    pieces.filter(_ => rng.below(2) == 0).map(piece => Offer { piece, cost: rng.below(5) })
  })

  expect cheapest(offers)?.sum(it => it.cost) == least_cost(offers, [])
  chosen = cheapest(offers) else return
  expect Set.of(chosen.map(it => it.piece)).size == offers.size
  for place, offer in chosen { expect offers[place].has(offer) }
}
