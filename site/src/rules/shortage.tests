// Tries every way to pass a piece or an outfit to a dancer who has a gap, on drawn companies.
import ./company { Company }
import ./model { Wearing, clash, slots_in, suits, wearings }
import ./show { Slot }
import ./wardrobe { PieceId }
import ./worlds { crowded_world, short_world, small_worlds }

fn drawn(seed: u32) -> List<Company> {
  small_worlds(seed)
    + [crowded_world(seed)]
    + List.filled_by(8, step => short_world(seed *% 8 +% u32(step)))
}

// Each piece that suits this slot's dancer, and each choice of matching pieces from one set.
fn things_to_pass(company: Company, slot: Slot) -> List<List<PieceId>> {
  (pieces, costume) = (company.register.pieces, company.register.costumes[slot.costume])
  suitable = pieces.keys().filter(id => {
    costume.kinds.has(pieces[id].kind)
      and suits(company, Slot { ..slot, kind: pieces[id].kind }, id)
  })

  var found = suitable.map(id => [id].list())
  for set in company.register.set_names() {
    var outfits: List<List<PieceId>> = [[]]
    for kind in costume.matched {
      ids = suitable.filter(id => pieces[id].set == set and pieces[id].kind == kind)
      outfits += outfits.flat_map(outfit => ids.map(id => outfit + [id]))
    }

    found += outfits.filter(outfit => outfit.size > 1)
  }

  found
}

// What's worn once these are, and whoever is in their way goes without. It's none if that's a pin.
fn once_passed(company: Company, all: [Wearing], passed: [Wearing]) -> List<Wearing>? {
  lost = all.filter(worn => {
    passed.any(it => it.slot == worn.slot or clash(company, it, worn) or clash(company, worn, it))
  })

  if lost.any(it => company.show().pins.has(it.slot)) { return none }
  all.filter(it => not lost.has(it)) + passed
}

// What would be worn after each pass, whether it's for one dance or for all in that costume.
fn after_each_pass(company: Company, all: [Wearing]) -> List<List<Wearing>> {
  show = company.show()
  positions = List.filled_by(show.dances.size, it => Size(it))
  var found = List<List<Wearing>>()
  for position in positions {
    for gap in slots_in(company, position) {
      if show.pins.has(gap) or all.any(it => it.slot == gap) { continue }

      in_costume = positions.filter(it => show.dances[it].cast.get(gap.dancer) == gap.costume)
      for dances in [[position].list(), in_costume] {
        for ids in things_to_pass(company, gap) {
          passed = dances.flat_map(at => ids.map(piece => {
            kind = company.register.pieces[piece].kind
            Wearing { position: at, slot: Slot { ..gap, dance: show.dances[at].id, kind }, piece }
          }))

          unpinned = passed.filter(it => not show.pins.has(it.slot))
          if once_passed(company, all, unpinned) is some(after) { found.push(after) }
        }
      }
    }
  }

  found
}

test "nobody goes without where passing them a piece or an outfit would leave fewer gaps" (
  seed: u32,
) {
  for company in drawn(seed) {
    all = wearings(company)
    for after in after_each_pass(company, all) { expect after.size <= all.size }
  }
}
