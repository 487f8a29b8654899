import ./company { Company }
import ./wardrobe { DancerId }
import ./worlds { world, world_of_sets }

fn suggested(company: Company) -> List<Alteration> {
  suggest(company.register, company.show(), planner.plan_show(company.register, company.show()))
}

fn tickets(company: Company) -> List<Text> {
  suggested(company).map(ticket => {
    lines = ticket.pieces.flat_map(it => {
      sewing.stitches(it.before, it.after).map(stitch => "{it.before.tag} by {stitch.shift}")
    })

    lines.join(", ")
  })
}

test "the smallest alteration is chosen, and it fills the dancer's gaps in every dance" {
  var company = Company()
  company.piece("far", 60, 68, allowance: 5)
  company.piece("near", 74, 80, allowance: 5)
  company.piece("nearest, with no seam to spare", 60, 71)
  ana = company.dancer("Ana", 72)
  for _ in 0..2 { company.dance([ana]) }
  expect tickets(company) == ["near by -2"]
  expect suggested(company)[0].fills == [0, 1]
}

test "a spare is altered for one dancer, to free her skirt for another" {
  var company = Company()
  company.piece("wide", 64, 80)
  company.piece("spare", 56, 64, allowance: 2)
  company.dance([company.dancer("Ana", 66), company.dancer("Bea", 80)])
  expect tickets(company) == ["spare by 2"]
}

test "nothing is suggested that would leave someone else without, pinned or not" {
  var company = Company()
  skirt = company.piece("hers", 66, 70, allowance: 5)
  ana = company.dancer("Ana", 66)
  dance = company.dance([ana], pause: 600)
  if each(false, true) { company.pin(dance, ana, skirt) }
  bea = company.dancer("Bea", 72)
  for _ in 0..2 { company.dance([bea]) }
  expect tickets(company) == []
}

test "only a set that can be finished is sewn" {
  var company = Company(kinds: [:blouse, :skirt], matched: [:blouse, :skirt])
  company.piece("rosa blouse", 50, 60, kind: :blouse, set: "Rosa")
  company.piece("rosa skirt", 60, 71, set: "Rosa", allowance: 4)
  company.piece("azul blouse", 60, 70, kind: :blouse, set: "Azul", allowance: 4)
  company.piece("azul skirt", 60, 69, set: "Azul", allowance: 4)
  company.dance([company.dancer("Ana", 72)])
  expect tickets(company) == ["azul blouse by 2", "azul skirt by 3"]
}

test "doing the list in order fills just the gaps that it says" (seed: u32) {
  var company = world(seed)
  var open = planner.plan_show(company.register, company.show()).given.map(id => id is none)
  for alteration in suggested(company) {
    expect not alteration.fills.is_empty() and alteration.fills.all(at => open[at])
    for at in alteration.fills { open[at] = false }
    for it in alteration.pieces { company.register.pieces[it.id] = it.after }
    expect planner.plan_show(company.register, company.show()).given.map(id => id is none) == open
  }
}

fn plan_of(company: Company) -> Plan { planner.plan_show(company.register, company.show()) }

// The gaps that are filled by altering these pieces for a dancer, if that does nobody any harm.
fn filled_by(take company: Company, dancer: DancerId, ids: [PieceId]) -> List<Size> {
  before = plan_of(company)
  for id in ids {
    after =
      altered_for(company.register.pieces[id], company.register.dancers[dancer].body) else return []
    if before.needs.any(it => it.pin == id and not fits(after.ranges, it.body)) { return [] }
    company.register.pieces[id] = after
  }

  var filled = List<Size>()
  for at, id in plan_of(company).given {
    if id is none and before.given[at] is not none { return [] }
    if id is not none and before.given[at] is none { filled.push(at) }
  }

  filled
}

// Every choice of pieces from one set, with at most one of a kind, that don't fit a dancer.
fn choices_to_sew(company: Company, dancer: DancerId) -> List<List<PieceId>> {
  (pieces, body) = (company.register.pieces, company.register.dancers[dancer].body)
  company.register.set_names().flat_map(set => {
    var choices: List<List<PieceId>> = [[]]
    for kind in company.register.costumes[company.costume].matched {
      ids = pieces.keys().filter(id => {
        pieces[id].set == set and pieces[id].kind == kind and not fits(pieces[id].ranges, body)
      })

      choices += choices.flat_map(choice => ids.map(id => choice + [id]))
    }

    choices
  })
}

test "no pieces are overlooked that would fill a dancer's gap together" (seed: u32) {
  for step in 0..10 {
    var company = world_of_sets(seed *% 10 +% u32(step))
    listed = suggested(company)
    if listed.size == longest_list { continue }

    // What's left is looked for once the list is done, among the pieces that aren't on it.
    for it in listed.flat_map(ticket => ticket.pieces) {
      company.register.pieces[it.id] = Piece { ..it.after, allowance: 0 }
    }

    plan = plan_of(company)
    for dancer in company.register.dancers.keys() {
      for ids in choices_to_sew(company, dancer) {
        if ids.size < 2 or ids.any(id => plan.pieces[id].is_in_repair) { continue }
        for gap in filled_by(company, dancer, ids) {
          expect plan.needs[gap].slot.dancer != dancer
            or ids.any(id => filled_by(company, dancer, [id]).has(gap))
        }
      }
    }
  }
}
