import ./company { Company }

test "a handover is from the last dancer who wore the piece, and counts the dances between" {
  var company = Company()
  (ana, bea) = (company.dancer("Ana", 66), company.dancer("Bea", 66))
  piece = company.piece("red", 60, 70)
  company.dance([ana])
  company.dance([ana], pause: 40)
  company.dance([], pause: 50)
  company.dance([bea])

  expect handovers_in(company.plan())
    == [Handover { piece, from: 1, to: 2, seconds: 190, needed: 180 }]
  expect company.report().too_quick.is_empty()
}
