// Tries every way to pass a piece or an outfit to a dancer who has a gap, on drawn companies.
import random
import ./company { Company }
import ./model { Wearing, clash, hurried_changes, slots_in, suits, wearings }
import ./pasts { with_past }
import ./show { Slot }
import ./wardrobe { Kind, PieceId }
import ./worlds { crowded_world, short_world, small_worlds }

fn drawn(seed: u32) -> List<Company> {
  small_worlds(seed)
    + [crowded_world(seed)]
    + [crowded_world(seed), short_world(seed)].map(it => with_past(it, seed).company)
    + List.filled_by(8, step => short_world(seed *% 8 +% u32(step)))
}

// Each piece that suits this slot's dancer, and each choice of matching pieces from one set.
fn things_to_pass(company: Company, slot: Slot) -> List<List<PieceId>> {
  (pieces, costume) = (company.register.pieces, company.register.costumes[slot.costume])
  suitable = pieces.keys().filter(id => {
    costume.kinds.has(pieces[id].kind)
      and suits(company, Slot { ..slot, kind: pieces[id].kind }, id)
  })

  var found = suitable.map(id => [id].list())
  for set in company.register.set_names() {
    var outfits: List<List<PieceId>> = [[]]
    for kind in costume.matched {
      ids = suitable.filter(id => pieces[id].set == set and pieces[id].kind == kind)
      outfits += outfits.flat_map(outfit => ids.map(id => outfit + [id]))
    }

    found += outfits.filter(outfit => outfit.size > 1)
  }

  found
}

// What's worn once these are, and whoever is in their way goes without. It's none if that's a pin.
fn once_passed(company: Company, all: [Wearing], passed: [Wearing]) -> List<Wearing>? {
  lost = all.filter(worn => {
    passed.any(it => it.slot == worn.slot or clash(company, it, worn) or clash(company, worn, it))
  })

  if lost.any(it => company.show().pins.has(it.slot)) { return none }
  all.filter(it => not lost.has(it)) + passed
}

// What would be worn after each pass, whether it's for one dance or for all in that costume.
fn after_each_pass(company: Company, all: [Wearing]) -> List<List<Wearing>> {
  show = company.show()
  positions = List.filled_by(show.dances.size, it => Size(it))
  var found = List<List<Wearing>>()
  for position in positions {
    for gap in slots_in(company, position) {
      if show.pins.has(gap) or all.any(it => it.slot == gap) { continue }

      in_costume = positions.filter(it => show.dances[it].cast.get(gap.dancer) == gap.costume)
      for dances in [[position].list(), in_costume] {
        for ids in things_to_pass(company, gap) {
          passed = dances.flat_map(at => ids.map(piece => {
            kind = company.register.pieces[piece].kind
            Wearing { position: at, slot: Slot { ..gap, dance: show.dances[at].id, kind }, piece }
          }))

          unpinned = passed.filter(it => not show.pins.has(it.slot))
          if once_passed(company, all, unpinned) is some(after) { found.push(after) }
        }
      }
    }
  }

  found
}

test "nobody goes without where passing them a piece or an outfit would leave fewer gaps" (
  seed: u32,
) {
  for company in drawn(seed) {
    all = wearings(company)
    for after in after_each_pass(company, all) { expect after.size <= all.size }
  }
}

fn worn_before(company: Company, all: [Wearing]) -> Int {
  all.count(it => company.register.dancers[it.slot.dancer].wore.has(it.piece))
}

test "nobody goes without where a pass would give more of what was worn before, at no cost" (
  seed: u32,
) {
  for company in drawn(seed) {
    all = wearings(company)
    for after in after_each_pass(company, all) {
      if after.size == all.size and worn_before(company, after) > worn_before(company, all) {
        expect hurried_changes(company, after) > hurried_changes(company, all)
      }
    }
  }
}

test "a newcomer who joins six dancers in their own outfits is the only one to go without" (
  seed: u32,
) {
  var rng = random.new(seed)
  kinds: List<Kind> = [:blouse, :skirt]
  var company = Company(kinds: kinds, matched: if each(false, true) { kinds } else { [] })
  line = List.filled_by(6, number => {
    waist = 64 + rng.below(10)
    company.dancer("Dancer {number}", waist, wore: kinds.map(kind => {
      (low, high) = (waist - rng.below(7), waist + rng.below(7))
      company.piece("{kind.label} {number}", low, high, kind: kind, set: "Set {number}")
    }))
  })

  var cast = line + [company.dancer("Eva", 64 + rng.below(10))]
  rng.shuffle(edit cast)
  for _ in 0..=rng.below(3) { company.dance(cast, pause: 15) }

  all = wearings(company)
  expect all.size == 12 * company.show().dances.size and all.all(it => line.has(it.slot.dancer))
}
