// Small companies made from a seed, with few enough pieces that dancers compete for them.
import random
import ./alterations
import ./company { Company, today }
import ./fit { Body, Measure, Ranges, Span }
import ./show { ChangingTime, Seconds, Slot }
import ./wardrobe { Costume, CostumeId, Dancer, Kind, Piece }

pub fn world(seed: u32, most_dancers: Int = 4, most_dances: Int = 3) -> Company {
  var rng = random.new(seed)
  kinds: List<Kind> = [:blouse, :skirt, :hat]
  matched = kinds[..rng.below(4)]
  var company = Company(kinds: kinds, matched: matched, is_uniform: rng.below(3) == 0)

  for kind in kinds {
    for number in 0..rng.below(most_dancers + 3) {
      low = 60 + rng.below(10)
      set = if rng.below(8) == 0 { none } else { some("Set {rng.below(2)}") }
      high = low + 4 + rng.below(10)
      company.piece(
        "{kind.label} {number}",
        low,
        high,
        kind: kind,
        set: set,
        allowance: rng.below(5),
      )
    }
  }

  pieces = company.register.pieces.keys()
  dancers = List.filled_by(1 + rng.below(most_dancers), number => {
    wore = pieces.filter(_ => rng.below(4) == 0)
    company.dancer("Dancer {number}", 64 + rng.below(10), wore: wore)
  })

  for _ in 0..=rng.below(most_dances) {
    cast = dancers.filter(_ => rng.below(3) > 0)
    dance = company.dance(cast, pause: [0, 40, 45, 179, 180][rng.below(5)])
    for dancer in cast {
      if not pieces.is_empty() and rng.below(5) == 0 {
        company.pin(dance, dancer, pieces[rng.below(pieces.size)])
      }
    }
  }

  company
}

// A company whose sets are each cut near one size, so that dancers often get half of an outfit.
pub fn world_of_sets(seed: u32) -> Company {
  var rng = random.new(seed)
  kinds = [Kind.blouse, :skirt, :hat][..2 + rng.below(2)]
  var company = Company(kinds: kinds, matched: kinds, is_uniform: rng.below(4) == 0)

  for set in ["Rosa", "Azul", "Verde"][..2 + rng.below(2)] {
    size = 62 + rng.below(5)
    for kind in kinds {
      for number in 0..[0, 1, 1, 1, 1, 2, 2][rng.below(7)] {
        low = size + rng.below(4)
        (tag, high) = ("{set} {kind.name} {number}", low + 2 + rng.below(6))
        id = company.piece(tag, low, high, kind: kind, set: set, allowance: rng.below(5))
        company.register.pieces[id].is_in_repair = rng.below(20) == 0
      }
    }
  }

  pieces = company.register.pieces.keys()
  dancers = List.filled_by(1 + rng.below(4), number => {
    company.dancer(
      "Dancer {number}",
      67 + rng.below(5),
      wore: pieces.filter(_ => rng.below(8) == 0),
    )
  })

  for _ in 0..=rng.below(3) {
    cast = dancers.filter(_ => rng.below(2) == 0)
    dance = company.dance(cast, pause: [0, 30, 30, 45, 180][rng.below(5)])
    for dancer in cast {
      if not pieces.is_empty() and rng.below(10) == 0 {
        company.pin(dance, dancer, pieces[rng.below(pieces.size)])
      }
    }
  }

  company
}

// Eight dancers in six dances, who keep the search moving them between too few outfits.
pub fn crowded_world(seed: u32) -> Company {
  var rng = random.new(seed)
  kinds: List<Kind> = [:blouse, :skirt]
  var company = Company(kinds: kinds, matched: kinds)
  for kind in kinds {
    for number in 0..8 {
      low = 62 + rng.below(6)
      (high, set) = (low + 3 + rng.below(6), "Set {rng.below(3)}")
      company.piece("{kind.label} {number}", low, high, kind: kind, set: set)
    }
  }

  pieces = company.register.pieces.keys()
  dancers = List.filled_by(8, number => {
    company.dancer(
      "Dancer {number}",
      66 + rng.below(6),
      wore: pieces.filter(_ => rng.below(8) == 0),
    )
  })

  for _ in 0..6 { company.dance(dancers.filter(_ => rng.below(3) > 0)) }
  company
}

// Ten dancers who each have an outfit that fits, though others often fit it or half of it.
pub fn fitted_world(seed: u32) -> Company {
  var rng = random.new(seed)
  kinds: List<Kind> = [:blouse, :skirt]
  (is_matched, is_uniform) =
    [(false, false), (true, false), (true, false), (true, true)][rng.below(4)]
  var company =
    Company(kinds: kinds, matched: if is_matched { kinds } else { [] }, is_uniform: is_uniform)

  dancers = List.filled_by(10, number => {
    (chest, waist) = (84 + rng.below(12), 64 + rng.below(12))
    set: Text = if is_uniform { "Line" } else { "Set {number}" }
    (low, high) = (chest - rng.below(7), chest + rng.below(7))
    company.piece("Blouse {number}", low, high, kind: :blouse, set: set, measure: :chest)
    company.piece("Skirt {number}", waist - rng.below(7), waist + rng.below(7), set: set)
    company.dancer("Dancer {number}", waist, chest: chest)
  })

  for _ in 0..6 { company.dance(dancers.filter(_ => rng.below(3) > 0)) }
  company
}

// A line in which most dancers have an outfit that they've worn before, and the rest have none.
pub fn short_world(seed: u32) -> Company {
  var rng = random.new(seed)
  kinds = [Kind.blouse, :skirt, :hat][..1 + rng.below(3)]
  (matched, is_uniform) = (kinds[..rng.below(kinds.size + 1)], rng.below(3) == 0)
  var company = Company(kinds: kinds, matched: matched, is_uniform: is_uniform)

  sets = 1 + rng.below(if is_uniform { 2 } else { 5 })
  dancers = List.filled_by(3 + rng.below(4), number => {
    (waist, has_outfit) = (66 + rng.below(6), rng.below(3) > 0)
    borrowed = company.register.pieces.keys().filter(_ => rng.below(6) == 0)
    own = kinds.filter(_ => has_outfit).map(kind => {
      (low, high) = (waist - rng.below(5), waist + rng.below(5))
      company.piece("{kind.label} {number}", low, high, kind: kind, set: "Set {number % sets}")
    })

    company.dancer("Dancer {number}", waist, wore: own + borrowed)
  })

  (pieces, pin_odds) = (company.register.pieces.keys(), [6, 1000][rng.below(2)])
  for _ in 0..=rng.below(5) {
    var cast = dancers.filter(_ => rng.below(3) > 0)
    rng.shuffle(edit cast)
    dance = company.dance(cast, pause: [15, 15, 45, 180][rng.below(4)])
    for dancer in cast {
      if not pieces.is_empty() and rng.below(pin_odds) == 0 {
        company.pin(dance, dancer, pieces[rng.below(pieces.size)])
      }
    }
  }

  company
}

// Six dancers and six skirts that fit few of them, with enough allowance for several tickets.
pub fn world_to_sew(seed: u32) -> Company {
  var rng = random.new(seed), company = Company()
  for number in 0..6 {
    low = 60 + rng.below(12)
    company.piece("Skirt {number}", low, low + rng.below(8), allowance: rng.below(6))
  }

  dancers = List.filled_by(6, number => company.dancer("Dancer {number}", 60 + rng.below(18)))
  for _ in 0..3 {
    company.dance(dancers.filter(_ => rng.below(2) == 0), pause: [30, 600][rng.below(2)])
  }

  company
}

// A company with all that the others leave out: several costumes that share pieces, any kind of
// piece, every measurement, some of them missing, repairs, and its own lengths and changing times.
pub fn mixed_world(seed: u32) -> Company {
  var rng = random.new(seed), company = Company(), all_kinds = Kind.all.list()
  rng.shuffle(edit all_kinds)
  kinds = all_kinds[..2 + rng.below(3)]

  costumes = List.filled_by(1 + rng.below(3), number => {
    worn = kinds.filter(kind => kind == kinds[0] or rng.below(4) > 0)
    matched = worn.filter(_ => rng.below(2) == 0)
    is_uniform = rng.below(4) == 0
    company.register.put_costume(Costume {
      name: "Region {number}",
      kinds: worn,
      matched,
      is_uniform,
    })
  })

  for kind in kinds {
    for number in 0..1 + rng.below(6) {
      company.register.put_piece(drawn_piece(edit rng, "{kind.label} {number}", kind, costumes))
    }
  }

  pieces = company.register.pieces.keys()
  dancers = List.filled_by(2 + rng.below(4), number => {
    var body = Body()
    for measure in Measure.all {
      if rng.below(15) > 0 { body[measure] = usual_size(measure) + rng.below(5) }
    }

    wore = pieces.filter(_ => rng.below(6) == 0)
    company.register.put_dancer(Dancer { name: "Dancer {number}", body, wore })
  })

  times: List<Seconds> = [0, 1, 20, 45, 100, 180]
  company.register.shows[company.show_id].changing_time = ChangingTime {
    clothes: times[rng.below(6)],
    accessories: times[rng.below(6)],
  }

  pin_odds = [3, 10, 1000][rng.below(3)]
  for position in 0..=rng.below(5) {
    id = company.dance([], pause: max(0, times[rng.below(6)] - rng.below(2)))
    edit show = company.register.shows[company.show_id]
    show.dances[position].length = [1, 19, 60, 200][rng.below(4)]
    for dancer in dancers {
      costume = costumes[rng.below(costumes.size)]
      if rng.below(3) > 0 { show.dances[position].cast[dancer] = costume }

      // A pin may be of any size, state or costume, and for someone who's no longer in the cast.
      for kind in kinds {
        ids = pieces.filter(it => company.register.pieces[it].kind == kind)
        if rng.below(pin_odds) == 0 {
          show.pins[Slot { dance: id, dancer, costume, kind }] = ids[rng.below(ids.size)]
        }
      }
    }
  }

  company
}

// These are far apart, so that nothing fits if one measurement is taken for another.
table usual_size(measure: Measure) -> Int {
  :height => 165
  :chest  => 86
  :waist  => 68
  :hips   => 98
  :head   => 54
}

fn drawn_piece(edit rng: random.Rng, tag: Text, kind: Kind, costumes: [CostumeId]) -> Piece {
  var ranges = Ranges()
  for measure in kind.measures {
    low = usual_size(measure) - 2 + rng.below(4)
    if rng.below(5) > 0 { ranges[measure] = Span { low, high: low + 2 + rng.below(5) } }
  }

  Piece {
    tag,
    kind,
    costumes: costumes.filter(_ => rng.below(4) > 0),
    set: if rng.below(8) == 0 { none } else { some("Set {rng.below(2)}") },
    ranges,
    allowance: rng.below(4),
    is_in_repair: rng.below(8) == 0,
  }
}

// One company of each sort that's small enough to be judged by trying everything.
pub fn small_worlds(seed: u32) -> List<Company> {
  [world(seed), world_of_sets(seed), short_world(seed)]
    + List.filled_by(4, step => mixed_world(seed *% 4 +% u32(step)))
}

// A test on drawn companies shows little if they never get into trouble.
test "mixed companies often have handovers, clashing pins and sewing to do" {
  companies = List.filled_by(200, seed => mixed_world(u32(seed)))
  reports = companies.map(it => it.report())
  expect reports.count(it => not it.handovers.is_empty()) >= 20
  expect reports.count(it => not it.rushes.is_empty()) >= 10
  expect reports.count(it => not it.too_quick.is_empty()) >= 20
  expect reports.count(it => not it.doubtful_pins().is_empty()) >= 20
  expect reports.count(it => it.gaps.any(gap => it.plan.needs[gap.at].pin is not none)) >= 20
  expect companies.count(it => {
    plan = it.report().plan
    not alterations.suggest(it.register, it.show(), plan, today).is_empty()
  }) >= 20
}
