import ./company { Company }
import ./planner

test "a handover is from the last dancer who wore the piece, and counts the dances between" {
  var company = Company()
  (ana, bea) = (company.dancer("Ana", 66), company.dancer("Bea", 66))
  piece = company.piece("red", 60, 70)
  company.dance([ana])
  company.dance([ana], pause: 40)
  company.dance([], pause: 50)
  company.dance([bea])

  plan = planner.plan_show(company.register, company.show())
  expect handovers_in(plan) == [Handover { piece, from: 1, to: 2, seconds: 190, needed: 180 }]
  expect too_quick(plan, gaps.gaps_in(plan)).is_empty()
}

test "a handover that's too quick is flagged and isn't made, whichever end is pinned" {
  var company = Company()
  (ana, bea) = (company.dancer("Ana", 66), company.dancer("Bea", 66))
  piece = company.piece("red", 60, 70)
  (first, second) = (company.dance([ana], pause: 40), company.dance([bea]))
  if each(false, true) { company.pin(first, ana, piece) }
  if each(false, true) { company.pin(second, bea, piece) }

  plan = planner.plan_show(company.register, company.show())
  expect handovers_in(plan).is_empty()
  expect too_quick(plan, gaps.gaps_in(plan))
    == [Handover { piece, from: 0, to: 1, seconds: 40, needed: 180 }]
}
