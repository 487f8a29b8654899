import ./planner
import ./worlds { mixed_world, world }

test "pinning everything keeps the plan, even if every dancer then changes size" (seed: u32) {
  var company = each(world(seed), mixed_world(seed))
  before = planner.plan_show(company.register, company.show())
  pin_all(edit company.register.shows[company.show_id], before)
  for _, edit dancer in company.register.dancers { dancer.body[:waist] = 200 }
  expect planner.plan_show(company.register, company.show()).given == before.given
}

test "a show is recorded once, however often that's asked for" (seed: u32) {
  var company = each(world(seed), mixed_world(seed))
  plan = planner.plan_show(company.register, company.show())
  for _ in 0..2 { record_as_worn(edit company.register, plan) }
  for at, need in plan.needs {
    id = plan.given[at] else continue
    expect company.register.dancers[need.slot.dancer].wore.count(it => it == id) == 1
  }
}
