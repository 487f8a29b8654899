import ./company { Company }
import ./worlds { mixed_world, world }

test "a shared piece starts on its first wearer's rack, and a quick change is noticed" {
  var company = Company(kinds: [:skirt, :hat])
  (ana, bea, idle) =
    (company.dancer("Ana", 66), company.dancer("Bea", 66), company.dancer("Cleo", 66))
  (red, blue) = (company.piece("red", 60, 70), company.piece("blue", 60, 70))
  hat = company.piece("hat", 60, 70, kind: :hat)
  company.pin(company.dance([ana]), ana, red)
  company.pin(company.dance([ana], pause: 20), ana, red)
  company.pin(company.dance([ana], pause: 600), ana, blue)
  company.pin(company.dance([bea]), bea, red)

  plan = company.plan()
  outfits = outfits_in(plan)
  expect rack_for(plan, outfits, ana)?.hangers == [red, hat, blue]
  expect rack_for(plan, outfits, ana)?.entrances.map(it => it.change)
    == [none, none, Change { seconds: 20, needed: 180 }]
  expect rack_for(plan, outfits, bea)?.hangers == []
  expect rack_for(plan, outfits, idle) is none
}

test "every need is on its own dancer's rack list, and every piece hangs once" (seed: u32) {
  company = each(world(seed), mixed_world(seed))
  plan = company.plan()
  racks = company.register.dancers.keys().filter_map(id => rack_for(plan, outfits_in(plan), id))

  for at, need in plan.needs {
    listed = racks.filter(rack => rack.entrances.any(it => it.outfit.needs.has(at)))
    expect listed.map(rack => rack.dancer) == [need.slot.dancer]
    if plan.given[at] is some(id) {
      expect racks.flat_map(rack => rack.hangers).count(it => it == id) == 1
    }
  }
}
