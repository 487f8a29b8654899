import ./company { Company, today }
import ./wardrobe { Costume, DancerId, Kind }
import ./worlds { mixed_world, world, world_of_sets }

fn suggested(company: Company) -> List<Alteration> {
  suggest(company.register, company.show(), company.plan(), today)
}

fn tickets(company: Company) -> List<Text> {
  suggested(company).map(ticket => {
    lines = ticket.pieces.flat_map(it => {
      sewing.stitches(it.before, it.after).map(stitch => "{it.before.tag} by {stitch.shift}")
    })

    lines.join(", ")
  })
}

test "the smallest alteration is chosen, and it fills the dancer's gaps in every dance" {
  var company = Company()
  company.piece("far", 60, 68, allowance: 5)
  company.piece("near", 74, 80, allowance: 5)
  company.piece("nearest, with no seam to spare", 60, 71)
  ana = company.dancer("Ana", 72)
  for _ in 0..2 { company.dance([ana]) }
  expect tickets(company) == ["near by -2"]
  expect suggested(company)[0].fills == [0, 1]
}

test "a spare is altered for one dancer, to free her skirt for another" {
  var company = Company()
  company.piece("wide", 64, 80)
  company.piece("spare", 56, 64, allowance: 2)
  company.dance([company.dancer("Ana", 66), company.dancer("Bea", 80)])
  expect tickets(company) == ["spare by 2"]
}

test "nothing is suggested that would leave someone else without, pinned or not" {
  var company = Company()
  skirt = company.piece("hers", 66, 70, allowance: 5)
  ana = company.dancer("Ana", 66)
  dance = company.dance([ana], pause: 600)
  if each(false, true) { company.pin(dance, ana, skirt) }
  bea = company.dancer("Bea", 72)
  for _ in 0..2 { company.dance([bea]) }
  expect tickets(company) == []
}

test "only a set that can be finished is sewn" {
  var company = Company(kinds: [:blouse, :skirt], matched: [:blouse, :skirt])
  company.piece("rosa blouse", 50, 60, kind: :blouse, set: "Rosa")
  company.piece("rosa skirt", 60, 71, set: "Rosa", allowance: 4)
  company.piece("azul blouse", 60, 70, kind: :blouse, set: "Azul", allowance: 4)
  company.piece("azul skirt", 60, 69, set: "Azul", allowance: 4)
  company.dance([company.dancer("Ana", 72)])
  expect tickets(company) == ["azul blouse by 2", "azul skirt by 3"]
}

// A dancer in an Azul blouse alone, who has outgrown each piece of a set of her own by 1 cm.
fn add_outgrown(edit company: Company, waist: Int, kinds: [Kind]) -> ignorable DancerId {
  company.piece("azul", waist, waist, kind: :blouse, set: "Azul")
  for kind in kinds {
    company.piece(kind.name, waist - 4, waist - 1, kind: kind, set: "Rosa {waist}", allowance: 1)
  }

  dancer = company.dancer("Dancer {waist}", waist)
  company.dance([dancer])
  dancer
}

fn matching(kinds: List<Kind>) -> Company { Company(kinds: kinds, matched: kinds) }

test "an outfit is one ticket, which names its gaps in every dance" {
  var company = matching([:blouse, :skirt, :apron])
  company.dance([add_outgrown(edit company, 70, [:blouse, :skirt, :apron])])
  expect tickets(company) == ["blouse by 1, skirt by 1, apron by 1"]
  expect suggested(company)[0].fills == [1, 2, 4, 5]
}

test "two pieces that fill a gap are offered, though the set lacks a third" {
  var company = matching([:blouse, :skirt, :apron])
  add_outgrown(edit company, 70, [:blouse, :skirt])
  expect tickets(company) == ["blouse by 1, skirt by 1"]
}

test "a blouse is offered alone if it gets her into a skirt, even where two would take less sewing" {
  var company = matching([:blouse, :skirt])
  add_outgrown(edit company, 70, [:blouse, :skirt])
  company.piece("verde blouse", 60, 67, kind: :blouse, set: "Verde", allowance: 3)
  company.piece("verde skirt", 66, 70, set: "Verde")
  expect company.plan().given.map(id => id is none) == [false, true]
  expect tickets(company) == ["verde blouse by 3"]
}

test "an outfit counts as one of the eight, even after single pieces have had all their trials" {
  var company = matching([:blouse, :skirt])
  for number in 0..each(9, 30) {
    add_outgrown(edit company, 60 + number * 6, [:blouse, :skirt])
  }

  expect tickets(company) == List.filled(8, "blouse by 1, skirt by 1")
}

test "a late trial isn't put off by the gaps in another costume" {
  var company = matching([:blouse, :skirt])
  for number in 0..30 {
    add_outgrown(edit company, 60 + number * 6, [:blouse, :skirt])
  }

  company.costume = company.register.put_costume(Costume { name: "Veracruz", kinds: [:dress] })
  company.dance(company.register.dancers.keys())
  expect tickets(company) == List.filled(8, "blouse by 1, skirt by 1")
}

// Puts a dancer with this waist in a piece in another show, before the test's own has any dances.
fn pin_elsewhere(edit company: Company, piece: PieceId, waist: Int) {
  dancer = company.dancer("Pinned", waist)
  company.pin(company.dance([dancer]), dancer, piece)
  company.start_another_show("Gala")
}

test "a piece that spoils a pin is still offered, however many harmless ones are of no use" {
  var company = Company()
  pin_elsewhere(edit company, company.piece("pinned", 64, 72, allowance: 4), 64)
  line = List.filled_by(30, number => {
    company.piece("worn", 74, 80, allowance: 4)
    company.dancer("Dancer {number}", 80)
  })

  company.dance(line + [company.dancer("Bea", 73)])
  expect tickets(company) == ["pinned by 1"]
}

test "a piece that spoils a pin is only offered for the gaps that harmless ones leave" {
  var company = Company()
  pin_elsewhere(edit company, company.piece("pinned", 76, 84, allowance: 4), 84)
  company.piece("for Bea", 68, 69, allowance: 4)
  has_third = each(false, true)
  if has_third { company.piece("for Cata", 79, 79, allowance: 4) }
  for (name, waist) in [("Bea", 73), ("Cata", 75)] {
    company.dance([company.dancer(name, waist)], pause: 600)
  }

  expect tickets(company).sorted()
    == ["for Bea by 4", if has_third { "for Cata by -4" } else { "pinned by -1" }]
}

test "a harmless blouse that gets her into a skirt is preferred to a skirt that spoils a pin" {
  var company = matching([:blouse, :skirt])
  company.piece("azul blouse", 60, 80, kind: :blouse, set: "Azul")
  pin_elsewhere(edit company, company.piece("azul skirt", 60, 69, set: "Azul", allowance: 4), 60)
  company.piece("verde blouse", 60, 67, kind: :blouse, set: "Verde", allowance: 3)
  company.piece("verde skirt", 66, 70, set: "Verde")
  company.dance([company.dancer("Bea", 70)])
  expect tickets(company) == ["verde blouse by 3"]
}

fn check_list(take company: Company) {
  var open = company.plan().given.map(id => id is none)
  for alteration in suggested(company) {
    expect not alteration.fills.is_empty() and alteration.fills.all(at => open[at])
    for at in alteration.fills { open[at] = false }
    for it in alteration.pieces {
      // Each piece starts from what's in the register, so that its allowance is only spent once.
      expect company.register.pieces[it.id] == it.before and not it.before.is_in_repair
      expect it.before.set == alteration.pieces[0].before.set
      company.register.pieces[it.id] = it.after
    }

    plan = company.plan()
    expect plan.given.map(id => id is none) == open

    // No allowance is spent in vain: someone now wears each piece who couldn't have before.
    for it in alteration.pieces {
      expect any at in 0..plan.needs.size {
        plan.given[at] == it.id and not fits(it.before.ranges, plan.needs[at].body)
      }
    }
  }
}

test "doing the list in order fills just the gaps that it says" (seed: u32) {
  check_list(each(world(seed), world_of_sets(seed), mixed_world(seed)))
}

// In each of these, sewing a piece that nobody would wear leads the search to a better plan.
test "nothing is sewn that would only hang on the rail" {
  check_list(
    each(world(3599), world_of_sets(25934), world_of_sets(34457), world_of_sets(3444371238))
  )
}

// A dancer's gaps that are filled by altering these pieces, if that does nobody any harm. Several
// pieces only count as altered for the dancer in a dance where they'd wear them all.
fn filled_by(take company: Company, dancer: DancerId, ids: [PieceId]) -> List<Size> {
  before = company.plan()
  for id in ids {
    after =
      altered_for(company.register.pieces[id], company.register.dancers[dancer].body) else return []
    if before.needs.any(it => it.pin == id and not fits(after.ranges, it.body)) { return [] }
    company.register.pieces[id] = after
  }

  plan = company.plan()
  var filled = List<Size>(), worn = List<(Size, PieceId?)>()
  for at, id in plan.given {
    if id is none and before.given[at] is not none { return [] }
    if plan.needs[at].slot.dancer != dancer { continue }
    if id is not none and before.given[at] is none { filled.push(at) }
    worn.push((plan.needs[at].position, id))
  }

  filled.filter(at => ids.size == 1 or ids.all(id => worn.has((plan.needs[at].position, some(id)))))
}

// Every choice of pieces from one set, with at most one of a kind, that don't fit a dancer.
fn choices_to_sew(company: Company, dancer: DancerId) -> List<List<PieceId>> {
  (pieces, body) = (company.register.pieces, company.register.dancers[dancer].body)
  company.register.set_names().flat_map(set => {
    var choices: List<List<PieceId>> = [[]]
    for kind in company.register.costumes[company.costume].matched {
      ids = pieces.keys().filter(id => {
        pieces[id].set == set and pieces[id].kind == kind and not fits(pieces[id].ranges, body)
      })

      choices += choices.flat_map(choice => ids.map(id => choice + [id]))
    }

    choices
  })
}

test "no pieces are overlooked that would fill a dancer's gap together" (seed: u32) {
  for step in 0..10 {
    var company = world_of_sets(seed *% 10 +% u32(step))
    listed = suggested(company)
    if listed.size == longest_list { continue }

    // What's left is looked for once the list is done, among the pieces that aren't on it.
    for it in listed.flat_map(ticket => ticket.pieces) {
      company.register.pieces[it.id] = Piece { ..it.after, allowance: 0 }
    }

    plan = company.plan()
    for dancer in company.register.dancers.keys() {
      for ids in choices_to_sew(company, dancer) {
        if ids.size < 2 or ids.any(id => plan.pieces[id].is_in_repair) { continue }
        for gap in filled_by(company, dancer, ids) {
          expect ids.any(id => filled_by(company, dancer, [id]).has(gap))
        }
      }
    }
  }
}
