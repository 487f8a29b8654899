// Small companies made from a seed, with few enough pieces that dancers compete for them.
import random
import ./company { Company }
import ./wardrobe { Kind }

pub fn world(seed: u32, most_dancers: Int = 4, most_dances: Int = 3) -> Company {
  var rng = random.new(seed)
  kinds: List<Kind> = [:blouse, :skirt, :hat]
  matched = kinds[..rng.below(4)]
  var company = Company(kinds: kinds, matched: matched, is_uniform: rng.below(3) == 0)

  for kind in kinds {
    for number in 0..rng.below(most_dancers + 3) {
      low = 60 + rng.below(10)
      set = if rng.below(8) == 0 { none } else { some("Set {rng.below(2)}") }
      high = low + 4 + rng.below(10)
      company.piece(
        "{kind.label} {number}",
        low,
        high,
        kind: kind,
        set: set,
        allowance: rng.below(5),
      )
    }
  }

  pieces = company.register.pieces.keys()
  dancers = List.filled_by(1 + rng.below(most_dancers), number => {
    wore = pieces.filter(_ => rng.below(4) == 0)
    company.dancer("Dancer {number}", 64 + rng.below(10), wore: wore)
  })

  for _ in 0..=rng.below(most_dances) {
    cast = dancers.filter(_ => rng.below(3) > 0)
    dance = company.dance(cast, pause: [0, 40, 45, 179, 180][rng.below(5)])
    for dancer in cast {
      if not pieces.is_empty() and rng.below(5) == 0 {
        company.pin(dance, dancer, pieces[rng.below(pieces.size)])
      }
    }
  }

  company
}
