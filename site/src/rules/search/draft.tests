import ../company { Company }

fn draft_of(company: Company) -> Draft {
  register = company.register
  Draft(plan.with_pins(needs.needs_of(register, company.show()), register.pieces), register.dancers)
}

test "matched pieces are grouped by the dancer, or by the whole line" {
  is_uniform = each(false, true)
  var company =
    Company(kinds: [:blouse, :skirt, :hat], matched: [:blouse, :skirt], is_uniform: is_uniform)
  company.dance([company.dancer("Ana", 66), company.dancer("Bea", 66)])

  expected: List<List<Size>> = if is_uniform {
    [[0, 1, 3, 4], [2], [5]]
  } else {
    [[0, 1], [2], [3, 4], [5]]
  }

  expect draft_of(company).groups.map(group => group.members) == expected
}

test "what was worn before comes first, and then the nearest size" {
  var company = Company()
  for low in [52, 56, 61, 67] { company.piece("from {low}", low, low + 14) }
  company.dance([company.dancer("Ana", 66, wore: [company.register.pieces.keys()[0]])])
  expect draft_of(company).options(0) == [0, 2, 1]
}

test "rewinding restores the pieces and the score" (steps: List<(u8, u8?)>) {
  var company = Company()
  (ana, bea) = (company.dancer("Ana", 66), company.dancer("Bea", 66))
  for tag in ["red", "blue"] { company.piece(tag, 60, 70) }
  for _ in 0..2 { company.dance([ana, bea]) }
  var draft = draft_of(company)
  draft.wear(0, 1)
  (mark, score) = (draft.mark(), copy draft.score)

  for (need, piece) in steps { draft.wear(need % 4, piece.map(it => Size(it % 2))) }
  draft.rewind(mark)
  expect draft.score == score and draft.worn == [1, none, none, none]
}

test "a hurried change only counts in a draft that weighs them, in both its score and its tally" {
  var company = Company()
  ana = company.dancer("Ana", 66, wore: [company.piece("hers", 60, 70)])
  company.piece("spare", 60, 70)
  for _ in 0..2 { company.dance([ana]) }
  var draft = draft_of(company)
  for need in 0..2 { draft.wear(need, 1) }

  is_weighed = each(false, true)
  if is_weighed { draft = draft.weighing_hurried_changes() }
  kept_on = draft.standing()
  draft.wear(1, 0)
  expect draft.standing().tally == Tally { hurried: Int(is_weighed), familiar: 1 }
  expect (draft.score < kept_on.score) == is_weighed
    and kept_on.beats(draft.standing()) == is_weighed
}
