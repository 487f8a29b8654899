import ./company { Company }

fn start(company: Company) -> Plan {
  with_pins(needs.needs_of(company.register, company.show()), company.register.pieces)
}

test "a proposal to put one skirt on two dancers is only half taken" {
  var company = Company()
  (ana, bea) = (company.dancer("Ana", 66), company.dancer("Bea", 66))
  (red, blue) = (company.piece("red", 60, 70), company.piece("blue", 60, 70))
  company.dance([ana, bea])

  var plan = start(company)
  plan.complete([blue, blue])
  expect plan.given == [blue, red]
}

test "a proposal to mix sets, or to wear what doesn't fit, is turned down" {
  var company = Company(kinds: [:blouse, :skirt], matched: [:blouse, :skirt])
  company.dance([company.dancer("Ana", 66)])
  blouse = company.piece("blouse", 60, 70, kind: :blouse, set: "Rosa")
  other_set = company.piece("other set", 60, 70, set: "Azul")
  no_set = company.piece("no set", 60, 70)
  too_small = company.piece("too small", 60, 65, set: "Rosa")

  var plan = start(company)
  plan.complete([blouse, each(other_set, no_set, too_small)])
  expect plan.given == [blouse, none]
}

test "a pin is honored even if it doesn't fit, and a clashing pin gets no substitute" {
  var company = Company()
  (ana, bea) = (company.dancer("Ana", 80), company.dancer("Bea", 66))
  (red, blue) = (company.piece("red", 60, 70), company.piece("blue", 60, 90))
  company.pin(company.dance([ana]), ana, red)
  company.pin(company.dance([bea]), bea, red)

  var plan = start(company)
  plan.complete([blue, blue])
  expect plan.given == [red, none]
}
