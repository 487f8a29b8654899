import ./worlds { crowded_world, mixed_world, small_worlds, world }

test "pinning everything keeps the plan, even if every dancer then changes size" (seed: u32) {
  var company = each(world(seed), mixed_world(seed))
  before = company.plan()
  pin_all(edit company.register.shows[company.show_id], before)
  for _, edit dancer in company.register.dancers { dancer.body[:waist] = 200 }
  expect company.plan().given == before.given
}

test "a show is recorded once, however often that's asked for" (seed: u32) {
  var company = each(world(seed), mixed_world(seed))
  plan = company.plan()
  for _ in 0..2 { company.record_as_worn() }
  for at, need in plan.needs {
    id = plan.given[at] else continue
    expect company.register.dancers[need.slot.dancer].wore.count(it => it == id) == 1
  }
}

test "recording changes nobody's piece, and recording again changes nothing" (seed: u32) {
  var companies = small_worlds(seed) + [crowded_world(seed)]
  for edit company in companies {
    before = company.plan()
    company.record_as_worn()
    expect company.plan().given == before.given

    once = copy company.register
    company.record_as_worn()
    expect company.register == once
  }
}
