// Judges swaps in drawn companies by README.md's rules, with none of the code's helpers.
import random
import ./company { Company }
import ./model { Wearing, can_join, slots_in, wearings }
import ./show { Slot }
import ./trade { Refusal }
import ./wardrobe { DancerId }
import ./worlds { crowded_world, small_worlds }

data Case { company: Company, before: Report, trade: Trade }

fn Case.new(company: Company, trade: Trade) -> Case {
  Case { company, before: company.report(), trade }
}

fn case_in(company: Company, seed: u32) -> Case? {
  trades = company.show().dances.flat_map(dance => dance.cast.keys().flat_map(one => {
    costume = dance.cast[one]
    others = dance.cast.keys().filter(it => it != one and dance.cast[it] == costume)
    others.map(other => Trade { one, other, costume })
  }))

  if trades.is_empty() { return none }
  var rng = random.new(seed)
  Case(company, trades[rng.below(trades.size)])
}

// Most swaps are refused for their sizes, so each company comes again with pieces that fit anyone.
fn cases(seed: u32) -> List<Case> {
  drawn = small_worlds(seed)
  var loose = drawn
  for edit company in loose {
    for _, edit piece in company.register.pieces { piece.ranges.clear() }
  }

  (drawn + loose + [crowded_world(seed)]).filter_map(company => case_in(company, seed))
}

// The company afterwards, unless the swap is refused.
fn Case.confirmed(self) -> Company? {
  swap = swap_for(@before, @company.show_id, @trade) catch _ { return none }
  var company = @company
  if not swap.revision.confirm(edit company.register) { panic("it wasn't confirmed") }
  company
}

// What's worn, once each of the two has all that the other had where both wear the costume.
fn Case.exchanged(self) -> List<Wearing> {
  Trade { one, other, costume } = @trade
  var all = wearings(@company)
  for edit worn in all {
    cast = @company.show().dances[worn.position].cast
    if cast.get(one) != costume or cast.get(other) != costume { continue }
    if worn.slot.dancer == one {
      worn.slot.dancer = other
    } else if worn.slot.dancer == other {
      worn.slot.dancer = one
    }
  }

  all
}

fn slots_of(company: Company) -> List<Slot> {
  List.filled_by(company.show().dances.size, at => slots_in(company, at)).flatten()
}

test "each gets all that the other had, the rest stays, and only pins change" (seed: u32) {
  set_time_limit(120s)
  for case in cases(seed) {
    var company = case.confirmed() else continue
    (all, exchanged, used) = (wearings(company), case.exchanged(), slots_of(company))
    expect exchanged.all(it => all.has(it)) and all.all(it => can_join(company, all, it))
    expect all.all(it => exchanged.has(it) or model.suits(company, it.slot, it.piece))

    var pins = case.company.show().pins
    pins.retain((slot, _) => not used.has(slot))
    for worn in all { pins[worn.slot] = worn.piece }
    expect company.show().pins == pins

    company.register.shows[company.show_id].pins = case.company.show().pins
    expect company.register == case.company.register
  }
}

test "a swap is refused just for a held-back pin, an unsuitable piece or a handover" (seed: u32) {
  set_time_limit(120s)
  for case in cases(seed) {
    (company, had, exchanged) = (case.company, wearings(case.company), case.exchanged())
    is_held_back = slots_of(company)
      .any(slot => company.show().pins.has(slot) and not had.any(it => it.slot == slot))
    unsuitable =
      exchanged.filter(it => not had.has(it) and not model.suits(company, it.slot, it.piece))
    late = exchanged.filter(it => not can_join(company, exchanged, it))

    refusal = refusal_for(case.before, case.trade)
    expect (refusal is none) == (case.confirmed() is not none)
    match refusal {
      none => expect not is_held_back and unsuitable == [] and late == []
      some(:apart) => expect false
      some(:held_back(_)) => expect is_held_back
      some(:unsuitable(found)) => expect not found.is_empty()
        and Set.of(found.map(it => (it.dancer, it.piece)))
          == Set.of(unsuitable.map(it => (it.slot.dancer, it.piece)))
      some(:too_quick(handover)) => {
        slots = [handover.from, handover.to].map(at => case.before.plan.needs[at].slot)
        expect slots.all(slot => late.any(it => it.slot == slot and it.piece == handover.piece))
        expect handover.from < handover.to and 0 <= handover.seconds < handover.needed
      }
    }
  }
}

// A test on drawn cases shows little if they never get into trouble.
test "drawn swaps are often made, fill a gap, or are refused for each reason" {
  set_time_limit(120s)
  all = List.filled_by(400, seed => cases(u32(seed))).flatten()
  refusals = all.map(it => refusal_for(it.before, it.trade))
  expect refusals.count(it => it is none) >= 200
  expect refusals.count(it => it is some(:held_back(_))) >= 20
  expect refusals.count(it => it is some(:unsuitable(_))) >= 20
  expect refusals.count(it => it is some(:too_quick(_))) >= 20
  expect all.count(case => {
    case.confirmed() is some(after) and wearings(after).size > case.exchanged().size
  }) >= 20
}

test "a traded gap is filled by a piece that fits its new dancer" {
  var company = Company()
  (first, second) = (company.piece("F-1", 64, 72), company.piece("F-2", 64, 68))
  (one, other) = (company.dancer("Ana", 66), company.dancer("Bea", 71))
  company.pin(company.dance([one, other]), one, first)

  after = Case(company, Trade { one, other, costume: company.costume }).confirmed()
  expect after.map(it => wearings(it).map(worn => worn.piece)) == [second, first]
}

// Bea has no skirt in the first dance, since there isn't time to hand F-1 on to Ana.
test "a gap in another dance is filled by a piece that can now be kept on" {
  var company = Company()
  (first, second) = (company.piece("F-1", 64, 72), company.piece("F-2", 64, 68))
  (one, other) = (company.dancer("Ana", 66), company.dancer("Bea", 71))
  company.dance([other])
  company.pin(company.dance([one, other]), one, first)
  expect wearings(company).map(it => it.piece) == [first]

  after = Case(company, Trade { one, other, costume: company.costume }).confirmed()
  expect after.map(it => wearings(it).map(worn => worn.piece)) == [first, second, first]
}

// F-1 would then be free for Bea in the second dance, or for Ana in the third, but not for both.
test "a traded gap has the first choice of what's free" {
  var company = Company()
  (first, second) = (company.piece("F-1", 64, 72), company.piece("F-2", 64, 72))
  (ana, bea, cata) = (
    company.dancer("Ana", 66),
    company.dancer("Bea", 66, wore: [first]),
    company.dancer("Cata", 66),
  )
  casts: List<List<DancerId>> = [[ana, bea, cata], [bea], [ana, bea], [ana]]
  dances = casts.map(cast => company.dance(cast, pause: 45))
  for (at, dancer, piece) in [
    (0, ana, first),
    (0, cata, second),
    (2, ana, second),
    (3, ana, first),
  ] {
    company.pin(dances[at], dancer, piece)
  }

  case = Case(company, Trade { one: ana, other: bea, costume: company.costume })
  added = wearings(case.confirmed() else panic("it was refused"))
    .filter(it => not case.exchanged().has(it))
  expect added.map(it => (it.position, it.slot.dancer, it.piece)) == [(2, ana, first)]
}

test "nothing is confirmed in a register that has changed" {
  var company = Company()
  (one, other) = (company.dancer("Ana", 66), company.dancer("Bea", 66))
  company.dance([one, other])
  trade = Trade { one, other, costume: company.costume }
  swap = swap_for(Case(company, trade).before, company.show_id, trade)

  company.piece("F-1", 64, 72)
  changed = copy company.register
  expect not swap.revision.confirm(edit company.register) and company.register == changed
}
