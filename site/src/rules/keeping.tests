import ./company { Company }
import ./planner
import ./report { report_on }
import ./worlds { crowded_world, mixed_world, small_worlds, world }

test "pinning everything keeps the plan, even if every dancer then changes size" (seed: u32) {
  var company = each(world(seed), mixed_world(seed))
  before = planner.plan_show(company.register, company.show())
  pin_all(edit company.register.shows[company.show_id], before)
  for _, edit dancer in company.register.dancers { dancer.body[:waist] = 200 }
  expect planner.plan_show(company.register, company.show()).given == before.given
}

pub fn record(edit company: Company) {
  seen = report_on(company.register, company.show())
  expect record_as_worn(edit company.register, company.show_id, seen)
}

test "a show is recorded once, however often that's asked for" (seed: u32) {
  var company = each(world(seed), mixed_world(seed))
  plan = planner.plan_show(company.register, company.show())
  for _ in 0..2 { record(edit company) }
  for at, need in plan.needs {
    id = plan.given[at] else continue
    expect company.register.dancers[need.slot.dancer].wore.count(it => it == id) == 1
  }
}

test "recording changes nobody's piece, and recording again changes nothing" (seed: u32) {
  var companies = small_worlds(seed) + [crowded_world(seed)]
  for edit company in companies {
    before = planner.plan_show(company.register, company.show())
    record(edit company)
    expect planner.plan_show(company.register, company.show()).given == before.given

    once = copy company.register
    record(edit company)
    expect company.register == once
  }
}
