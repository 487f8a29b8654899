import ./company { Company }
import ./worlds { world }

fn suggested(company: Company) -> List<Alteration> {
  suggest(company.register, company.show(), planner.plan_show(company.register, company.show()))
}

fn tickets(company: Company) -> List<Text> {
  suggested(company).flat_map(it => {
    sewing.stitches(it.before, it.after).map(stitch => "{it.before.tag} by {stitch.shift}")
  })
}

test "the smallest alteration is chosen, and it fills the dancer's gaps in every dance" {
  var company = Company()
  company.piece("far", 60, 68, allowance: 5)
  company.piece("near", 74, 80, allowance: 5)
  company.piece("nearest, with no seam to spare", 60, 71)
  ana = company.dancer("Ana", 72)
  for _ in 0..2 { company.dance([ana]) }
  expect tickets(company) == ["near by -2"]
  expect suggested(company)[0].fills == [0, 1]
}

test "a spare is altered for one dancer, to free her skirt for another" {
  var company = Company()
  company.piece("wide", 64, 80)
  company.piece("spare", 56, 64, allowance: 2)
  company.dance([company.dancer("Ana", 66), company.dancer("Bea", 80)])
  expect tickets(company) == ["spare by 2"]
}

test "nothing is suggested that would leave someone else without, pinned or not" {
  var company = Company()
  skirt = company.piece("hers", 66, 70, allowance: 5)
  ana = company.dancer("Ana", 66)
  dance = company.dance([ana], pause: 600)
  if each(false, true) { company.pin(dance, ana, skirt) }
  bea = company.dancer("Bea", 72)
  for _ in 0..2 { company.dance([bea]) }
  expect tickets(company) == []
}

test "only a set that can be finished is sewn" {
  var company = Company(kinds: [:blouse, :skirt], matched: [:blouse, :skirt])
  company.piece("rosa blouse", 50, 60, kind: :blouse, set: "Rosa")
  company.piece("rosa skirt", 60, 71, set: "Rosa", allowance: 4)
  company.piece("azul blouse", 60, 70, kind: :blouse, set: "Azul", allowance: 4)
  company.piece("azul skirt", 60, 69, set: "Azul", allowance: 4)
  company.dance([company.dancer("Ana", 72)])
  expect tickets(company) == ["azul blouse by 2", "azul skirt by 3"]
}

test "doing the list in order fills just the gaps that it says" (seed: u32) {
  var company = world(seed)
  var open = planner.plan_show(company.register, company.show()).given.map(id => id is none)
  for alteration in suggested(company) {
    expect not alteration.fills.is_empty() and alteration.fills.all(at => open[at])
    for at in alteration.fills { open[at] = false }
    company.register.pieces[alteration.id] = alteration.after
    expect planner.plan_show(company.register, company.show()).given.map(id => id is none) == open
  }
}
