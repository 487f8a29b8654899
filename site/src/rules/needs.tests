import ./company { Company }

test "each dancer needs each piece of the costume, at the dance's own time" {
  var company = Company(kinds: [:hat, :skirt])
  (ana, bea) = (company.dancer("Ana", 66), company.dancer("Bea", 70))
  company.dance([ana, bea], pause: 50)
  company.dance([bea])
  needs = needs_of(company.register, company.show())

  expect needs.map(it => (it.slot.dancer, it.slot.kind, it.start, it.end, Int(it.changing_time)))
    == [
      (ana, :skirt, 0, 100, 180),
      (ana, :hat, 0, 100, 45),
      (bea, :skirt, 0, 100, 180),
      (bea, :hat, 0, 100, 45),
      (bea, :skirt, 150, 250, 180),
      (bea, :hat, 150, 250, 45),
    ]
}

test "exactly the changing time is enough for a handover" {
  pause = each(0, 179, 180)
  var company = Company()
  (ana, bea) = (company.dancer("Ana", 66), company.dancer("Bea", 70))
  company.dance([ana], pause: pause)
  company.dance([ana, bea])
  [first, ana_again, then_bea] = needs_of(company.register, company.show()) else panic("three")

  expect can_share(first, then_bea) == (pause == 180)
  expect can_share(then_bea, first) == (pause == 180)
  expect can_share(first, ana_again)
  expect not can_share(ana_again, then_bea)
}
