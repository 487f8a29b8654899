// Compares the substitutes' pieces with trying every way to dress them.
import ./absence { Absence, recast }
import ./company { Company }
import ./cover { dress_substitutes }
import ./drawn_covers { Case, allowed_cases }
import ./model { Wearing, can_join, hurried_changes, pieces_for, slots_in, wearings }

// The company with its new casts, and what it's proposed to wear.
fn dressed(case: Case) -> (Company, List<Wearing>) {
  var company = case.company
  company.register.shows[company.show_id] = recast(case.before, case.absence)
  wanted = needs.needs_of(company.register, company.show())

  var all = List<Wearing>()
  for at, piece in dress_substitutes(case.before, case.absence.dancer, wanted) {
    if piece is some(id) {
      all.push(Wearing { position: wanted[at].position, slot: wanted[at].slot, piece: id })
    }
  }

  (company, all)
}

// For each slot that has no pin, all that could be worn in it beside `fixed`.
fn open_slots(
  company: Company,
  fixed: [Wearing],
  wanted: fn(Wearing) -> Bool,
) -> List<List<Wearing>> {
  var found = List<List<Wearing>>()
  for position in 0..company.show().dances.size {
    for slot in slots_in(company, position).filter(it => not company.show().pins.has(it)) {
      all = pieces_for(company, slot).map(piece => Wearing { position, slot, piece })
      found.push(all.filter(it => wanted(it) and can_join(company, fixed, it)))
    }
  }

  found
}

// Every way to fill those slots that leaves the fewest gaps, unless there are too many to try.
fn fullest_ways(company: Company, slots: [List<Wearing>]) -> List<List<Wearing>>? {
  var ways: List<List<Wearing>> = [[]]
  for choices in slots {
    ways += ways.flat_map(
      way => choices.filter(it => can_join(company, way, it)).map(it => way + [it])
    )
    if ways.size > 300 { return none }
  }

  most = ways.map(way => way.size).max()
  ways.filter(way => way.size == most)
}

// The lower this is, the better. `left` is what the absent dancer had.
fn rank(
  company: Company,
  fixed: [Wearing],
  way: [Wearing],
  left: [Wearing],
) -> (Int, Int, Int, Int) {
  (
    -way.size,
    hurried_changes(company, fixed + way),
    -way.count(it => left.any(had => had.position == it.position and had.piece == it.piece)),
    -way.count(it => company.register.dancers[it.slot.dancer].wore.has(it.piece)),
  )
}

fn is_new(case: Case, worn: Wearing) -> Bool {
  not case.before.show.dances[worn.position].cast.has(worn.slot.dancer)
}

test "substitutes get the fewest gaps, then hurried changes, then her pieces, then their own" (
  seed: u32,
) {
  set_time_limit(120s)
  for case in allowed_cases(seed) {
    (company, all) = dressed(case)
    fixed = all.filter(it => company.show().pins.has(it.slot))
    chosen = all.filter(it => is_new(case, it) and not fixed.has(it))
    left = wearings(case.company).filter(it => it.slot.dancer == case.absence.dancer)
    ways = fullest_ways(company, open_slots(company, fixed, it => is_new(case, it))) else continue
    expect rank(company, fixed, chosen, left)
      == ways.map(it => rank(company, fixed, it, left)).min()
  }
}

test "what's left then fills as many of the old gaps as it can" (seed: u32) {
  set_time_limit(120s)
  for case in allowed_cases(seed) {
    (company, all) = dressed(case)
    fixed = all.filter(it => company.show().pins.has(it.slot) or is_new(case, it))
    chosen = all.filter(it => not fixed.has(it))
    slots = open_slots(company, fixed, it => not is_new(case, it))
    ways = fullest_ways(company, slots) else continue
    expect rank(company, fixed, chosen, []) == ways.map(it => rank(company, fixed, it, [])).min()
  }
}

test "nothing that's proposed breaks a rule" (seed: u32) {
  for case in allowed_cases(seed) {
    (company, all) = dressed(case)
    expect all.all(it => can_join(company, all, it) and pieces_for(company, it.slot).has(it.piece))
  }
}

// Far more ways than are carried on have one of Ana's pieces, and so look better at first.
test "a substitute keeps on her own outfit through the dances before it, in a large set" {
  kinds: List<Kind> = [:blouse, :skirt, :jacket, :dress]
  var company = Company(kinds: kinds, matched: kinds)
  outfits = List.filled_by(12, number => {
    kinds.map(kind => company.piece("{kind.label} {number}", 64, 72, kind: kind, set: "Rosa"))
  })

  (ana, eva) = (company.dancer("Ana", 66, wore: outfits[0]), company.dancer("Eva", 66))
  for _ in 0..2 { company.dance([ana], pause: 15) }
  own = company.dance([eva])
  for piece in outfits[11] { company.pin(own, eva, piece) }

  absence = Absence { dancer: ana }.giving_all(company.show(), eva)
  (_, all) = dressed(Case { before: company.report(), company, absence })
  expect all.size == 12 and all.all(it => outfits[11].has(it.piece))
}

test "a substitute's pieces count the same, however lately she wore them" {
  var company = Company()
  company.piece("F-1", 64, 68)
  (nearer, later) = (company.piece("F-2", 70, 74), company.piece("F-3", 71, 79))
  (ana, eva) = (company.dancer("Ana", 66), company.dancer("Eva", 72, wore: [nearer]))
  company.register.dancers[eva].record([later])
  company.dance([ana])

  absence = Absence { dancer: ana }.giving_all(company.show(), eva)
  (_, all) = dressed(Case { before: company.report(), company, absence })
  expect all.map(it => it.piece) == [nearer]
}
