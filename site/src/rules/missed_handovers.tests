import ./company { Company }
import ./handovers { handovers_in }

test "a handover that's too quick is flagged and isn't made, whichever end is pinned" {
  var company = Company()
  (ana, bea) = (company.dancer("Ana", 66), company.dancer("Bea", 66))
  piece = company.piece("red", 60, 70)
  (first, second) = (company.dance([ana], pause: 40), company.dance([bea]))
  if each(false, true) { company.pin(first, ana, piece) }
  if each(false, true) { company.pin(second, bea, piece) }

  plan = company.plan()
  expect handovers_in(plan).is_empty()
  expect too_quick(plan, gaps.gaps_in(plan), company.register.dancers)
    == [MissedHandover { piece, from: 0, to: 1, seconds: 40, needed: 180 }]
}

fn flags(company: Company) -> List<Text> {
  plan = company.plan()
  too_quick(plan, gaps.gaps_in(plan), company.register.dancers).map(it => {
    names = [it.from, it.to].map(at => company.register.dancers[plan.needs[at].slot.dancer].name)
    "{plan.pieces[it.piece].tag}: {names.join(" to ")}"
  })
}

// Ana and Bea dance in Rosa and Verde, which fit everyone. Each Azul blouse only fits a waist
// of 70.
fn after_rosa_and_verde(azul_blouses: Int) -> Company {
  var company = Company(kinds: [:blouse, :skirt], matched: [:blouse, :skirt])
  for set in ["Rosa", "Verde"] {
    company.piece("{set} blouse", 60, 70, kind: :blouse, set: set)
    company.piece("{set} skirt", 60, 70, set: set)
  }

  for _ in 0..azul_blouses {
    company.piece("Azul blouse", 70, 70, kind: :blouse, set: "Azul")
  }

  company.dance([company.dancer("Ana", 66), company.dancer("Bea", 66)])
  company
}

test "one set is flagged for each dancer, and not the same one while there's another" {
  var company = after_rosa_and_verde(3)
  company.dance(["Cata", "Dora", "Eva"].map(name => company.dancer(name, 70)))
  expect flags(company) == [
    "Rosa blouse: Ana to Cata",
    "Rosa skirt: Ana to Cata",
    "Verde blouse: Bea to Dora",
    "Verde skirt: Bea to Dora",
    "Rosa blouse: Ana to Eva",
    "Rosa skirt: Ana to Eva",
  ]
}

test "a set whose handovers are flagged already isn't joined by another" {
  var company = after_rosa_and_verde(0)
  company.dance([company.dancer("Cata", 70)])
  expect flags(company) == ["Rosa blouse: Ana to Cata", "Rosa skirt: Ana to Cata"]
}
