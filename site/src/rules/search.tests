import ./company { Company }
import ./needs
import ./plan
import ./worlds { crowded_world, mixed_world, small_worlds }

fn compare_with_first_draft(company: Company) {
  register = company.register
  var first = plan.with_pins(needs.needs_of(register, company.show()), register.pieces)
  var draft = first_draft(first, register.dancers).weighing_hurried_changes()
  avoid_hurried_changes(edit draft)
  first.complete(draft.proposal())

  given = company.plan().given
  expect given.count(id => id is none) <= first.given.count(id => id is none)
  expect first.given.has(none) or given == first.given
}

test "settling who goes without adds no gap, and leaves a show that has none alone" (seed: u32) {
  for company in small_worlds(seed) + [crowded_world(seed)] { compare_with_first_draft(company) }
}

// In these, the first draft leaves gaps that a Plan fills better than passing alone would.
test "passing starts from the pieces that a plan would have added to the first draft" {
  compare_with_first_draft(mixed_world(each(11602, 15350, 38312)))
}
