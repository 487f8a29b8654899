import ./worlds { crowded_world, small_worlds }
import ./needs
import ./planner

test "settling who goes without adds no gap, and leaves a show that has none alone" (seed: u32) {
  for company in small_worlds(seed) + [crowded_world(seed)] {
    register = company.register
    var first = plan.with_pins(needs.needs_of(register, company.show()), register.pieces)
    first.complete(first_draft(first, register.dancers).proposal())

    given = planner.plan_show(register, company.show()).given
    expect given.count(id => id is none) <= first.given.count(id => id is none)
    expect first.given.has(none) or given == first.given
  }
}
