import ./company { Company }
import ./drawn_covers { Case, all_cases, allowed_cases, confirmed, cover_in }
import ./model { Wearing, can_join, pieces_for, wearings }

fn stays(company: Company, worn: Wearing) -> Bool {
  company.show().dances[worn.position].cast.has(worn.slot.dancer)
}

test "everyone keeps every piece in every dance that they stay in" (seed: u32) {
  for case in allowed_cases(seed) {
    company = confirmed(case)
    all = wearings(company)
    expect wearings(case.company).all(it => all.has(it) == stays(company, it))
  }
}

test "what's worn afterwards is pinned and keeps the rules, and no other pin changes" (seed: u32) {
  for case in allowed_cases(seed) {
    company = confirmed(case)
    all = wearings(company)
    expect all.all(
      it => can_join(company, all, it) and pieces_for(case.company, it.slot).has(it.piece)
    )

    var pins = case.company.show().pins
    for worn in all { _ = pins.get_or_insert(worn.slot, worn.piece) }
    expect company.show().pins == pins and held_back(company.report()) == []
  }
}

test "nothing changes but the open show's casts and pins" (seed: u32) {
  for case in allowed_cases(seed) {
    var company = confirmed(case)
    edit show = company.register.shows[company.show_id]
    show.pins = case.before.show.pins
    for at, edit dance in show.dances { dance.cast = case.before.show.dances[at].cast }
    expect company.register == case.company.register
  }
}

// All that would be worn before any piece is chosen: what's kept, and the substitutes' old pins.
fn has_clashing_pins(case: Case) -> Bool {
  var company = case.company
  company.register.shows[company.show_id].dances = recast(case.before, case.absence).dances
  kept = wearings(case.company).filter(it => stays(company, it))
  revived = needs_of(company.register, company.show())
    .filter_map(it => Wearing { position: it.position, slot: it.slot, piece: try it.pin })
    .filter(it => not stays(case.company, it))
  not revived.all(it => can_join(company, kept + revived, it))
}

test "a cover is refused just when a pin is held back or would clash" (seed: u32) {
  for case in all_cases(seed) {
    plan = case.before.plan
    is_held_back = plan.needs.count(it => it.pin is not none)
      > wearings(case.company).count(it => case.before.show.pins.has(it.slot))
    expect (cover_for(case.before, case.company.show_id, case.absence) is none)
      == (is_held_back or has_clashing_pins(case))
  }
}

test "nothing is confirmed in a register that has changed" {
  var company = Company()
  ana = company.dancer("Ana", 66)
  company.dance([ana])
  before = company.report()
  cover = cover_in(Case { company, before, absence: Absence { dancer: ana } })

  company.piece("F-1", 64, 72)
  changed = copy company.register
  expect not cover.revision.confirm(edit company.register) and company.register == changed
}
