// Small companies made from a seed, with few enough pieces that dancers compete for them.
import random
import ./company { Company }
import ./wardrobe { Kind }

pub fn world(seed: u32, most_dancers: Int = 4, most_dances: Int = 3) -> Company {
  var rng = random.new(seed)
  kinds: List<Kind> = [:blouse, :skirt, :hat]
  matched = kinds[..rng.below(4)]
  var company = Company(kinds: kinds, matched: matched, is_uniform: rng.below(3) == 0)

  for kind in kinds {
    for number in 0..rng.below(most_dancers + 3) {
      low = 60 + rng.below(10)
      set = if rng.below(8) == 0 { none } else { some("Set {rng.below(2)}") }
      high = low + 4 + rng.below(10)
      company.piece(
        "{kind.label} {number}",
        low,
        high,
        kind: kind,
        set: set,
        allowance: rng.below(5),
      )
    }
  }

  pieces = company.register.pieces.keys()
  dancers = List.filled_by(1 + rng.below(most_dancers), number => {
    wore = pieces.filter(_ => rng.below(4) == 0)
    company.dancer("Dancer {number}", 64 + rng.below(10), wore: wore)
  })

  for _ in 0..=rng.below(most_dances) {
    cast = dancers.filter(_ => rng.below(3) > 0)
    dance = company.dance(cast, pause: [0, 40, 45, 179, 180][rng.below(5)])
    for dancer in cast {
      if not pieces.is_empty() and rng.below(5) == 0 {
        company.pin(dance, dancer, pieces[rng.below(pieces.size)])
      }
    }
  }

  company
}

// A company whose sets are each cut near one size, so that dancers often get half of an outfit.
pub fn world_of_sets(seed: u32) -> Company {
  var rng = random.new(seed)
  kinds = [Kind.blouse, :skirt, :hat][..2 + rng.below(2)]
  var company = Company(kinds: kinds, matched: kinds, is_uniform: rng.below(4) == 0)

  for set in ["Rosa", "Azul", "Verde"][..2 + rng.below(2)] {
    size = 62 + rng.below(5)
    for kind in kinds {
      for number in 0..[0, 1, 1, 1, 1, 2, 2][rng.below(7)] {
        low = size + rng.below(4)
        (tag, high) = ("{set} {kind.name} {number}", low + 2 + rng.below(6))
        id = company.piece(tag, low, high, kind: kind, set: set, allowance: rng.below(5))
        company.register.pieces[id].is_in_repair = rng.below(20) == 0
      }
    }
  }

  pieces = company.register.pieces.keys()
  dancers = List.filled_by(1 + rng.below(4), number => {
    company.dancer(
      "Dancer {number}",
      67 + rng.below(5),
      wore: pieces.filter(_ => rng.below(8) == 0),
    )
  })

  for _ in 0..=rng.below(3) {
    cast = dancers.filter(_ => rng.below(2) == 0)
    dance = company.dance(cast, pause: [0, 30, 30, 45, 180][rng.below(5)])
    for dancer in cast {
      if not pieces.is_empty() and rng.below(10) == 0 {
        company.pin(dance, dancer, pieces[rng.below(pieces.size)])
      }
    }
  }

  company
}

// Eight dancers in six dances, who keep the search moving them between too few outfits.
pub fn crowded_world(seed: u32) -> Company {
  var rng = random.new(seed)
  kinds: List<Kind> = [:blouse, :skirt]
  var company = Company(kinds: kinds, matched: kinds)
  for kind in kinds {
    for number in 0..8 {
      low = 62 + rng.below(6)
      (high, set) = (low + 3 + rng.below(6), "Set {rng.below(3)}")
      company.piece("{kind.label} {number}", low, high, kind: kind, set: set)
    }
  }

  pieces = company.register.pieces.keys()
  dancers = List.filled_by(8, number => {
    company.dancer(
      "Dancer {number}",
      66 + rng.below(6),
      wore: pieces.filter(_ => rng.below(8) == 0),
    )
  })

  for _ in 0..6 { company.dance(dancers.filter(_ => rng.below(3) > 0)) }
  company
}
