// Judges plans by the rules in SPEC.md and README.md, with none of the planner's helpers.
import random
import ./company { Company }
import ./show { Slot }
import ./wardrobe { Kind, PieceId }
import ./worlds { crowded_world, fitted_world, mixed_world, small_worlds, world, world_of_sets }

pub data Wearing { position: Size, slot: Slot, piece: PieceId }

pub fn wearings(company: Company) -> List<Wearing> {
  plan = company.plan()
  var all = List<Wearing>()
  for at, need in plan.needs {
    if plan.given[at] is some(piece) {
      all.push(Wearing { position: need.position, slot: need.slot, piece })
    }
  }

  all
}

// Whether the page may choose this piece by itself.
pub fn suits(company: Company, slot: Slot, id: PieceId) -> Bool {
  (piece, body) = (company.register.pieces[id], company.register.dancers[slot.dancer].body)
  piece.kind == slot.kind
    and piece.costumes.has(slot.costume)
    and not piece.is_in_repair
    and piece.ranges.all((measure, span) => span.low <= (body.get(measure) else 0) <= span.high)
}

// The pinned piece, or else all that suit the slot.
pub fn pieces_for(company: Company, slot: Slot) -> List<PieceId> {
  if company.show().pins.get(slot) is some(pinned) { return [pinned] }
  company.register.pieces.keys().filter(id => suits(company, slot, id))
}

pub fn seconds_between(company: Company, earlier: Size, later: Size) -> Int {
  dances = company.show().dances
  var seconds = Int(dances[earlier].pause)
  for between in dances[earlier + 1..later] { seconds += between.length + between.pause }
  seconds
}

// The time that's left once the giver and the receiver are both off stage, less the changing time.
pub fn seconds_to_spare(company: Company, given_after: Size, to: Wearing) -> Int {
  var exit = given_after
  for position in given_after..to.position {
    if company.show().dances[position].cast.has(to.slot.dancer) { exit = position }
  }

  seconds_between(company, exit, to.position) - seconds_for(company, to.slot.kind)
}

pub fn seconds_for(company: Company, kind: Kind) -> Int {
  is_accessory = kind is :apron | :sash | :rebozo | :sarape | :headpiece | :hat
  times = company.show().changing_time
  if is_accessory { times.accessories } else { times.clothes }
}

// Whether `b`, which is in the same dance as `a` or a later one, breaks a rule with it.
pub fn clash(company: Company, a: Wearing, b: Wearing) -> Bool {
  is_same_dancer = a.slot.dancer == b.slot.dancer
  if a.position > b.position or a.slot == b.slot { return false }
  if a.position < b.position {
    is_rushed = seconds_between(company, a.position, b.position) < seconds_for(company, a.slot.kind)
    return a.piece == b.piece and not is_same_dancer and is_rushed
  }

  costume = company.register.costumes[a.slot.costume]
  (one, other) = (company.register.pieces[a.piece].set, company.register.pieces[b.piece].set)
  are_matched = a.slot.costume == b.slot.costume
    and costume.matched.has(a.slot.kind)
    and costume.matched.has(b.slot.kind)
  a.piece == b.piece
    or (are_matched and (is_same_dancer or costume.is_uniform) and (one is none or one != other))
}

pub fn can_join(company: Company, all: [Wearing], new: Wearing) -> Bool {
  not all.any(other => clash(company, new, other) or clash(company, other, new))
}

test "no plan breaks a rule" (seed: u32) {
  for company in small_worlds(seed) {
    all = wearings(company)
    for wearing in all {
      expect can_join(company, all, wearing)
      expect pieces_for(company, wearing.slot).has(wearing.piece)
    }
  }
}

// Every slot in the dance at `position`.
pub fn slots_in(company: Company, position: Size) -> List<Slot> {
  dance = company.show().dances[position]
  dance.cast.keys().flat_map(dancer => {
    costume = dance.cast[dancer]
    company.register.costumes[costume].kinds.map(kind => Slot {
      dance: dance.id,
      dancer,
      costume,
      kind,
    })
  })
}

test "each slot is met or is a gap, once, and no piece could be added for a gap" (seed: u32) {
  for company in small_worlds(seed) {
    (all, found) = (wearings(company), company.report())
    open = found.gaps.map(gap => found.plan.needs[gap.at].slot)
    for position in 0..company.show().dances.size {
      for slot in slots_in(company, position) {
        expect all.count(it => it.slot == slot) + open.count(it => it == slot) == 1
        if not open.has(slot) { continue }
        for piece in pieces_for(company, slot) {
          expect not can_join(company, all, Wearing { position, slot, piece })
        }
      }
    }
  }
}

test "the pins are worn in the order of the program, unless an earlier one clashes" (seed: u32) {
  for company in small_worlds(seed) {
    var kept = List<Wearing>()
    for need in company.plan().needs {
      piece = company.show().pins.get(need.slot) else continue
      wearing = Wearing { position: need.position, slot: need.slot, piece }
      expect kept.all(it => it.position <= need.position)
      if can_join(company, kept, wearing) { kept.push(wearing) }
    }

    expect wearings(company).filter(it => company.show().pins.has(it.slot)) == kept
  }
}

test "however crowded a show is, the search ends, in a plan that keeps the rules" (seed: u32) {
  company = crowded_world(seed)
  all = wearings(company)
  expect not all.is_empty() and all.all(wearing => can_join(company, all, wearing))
}

// Whether `b` is what a dancer wears in place of `a` in their next dance, without time to change.
fn follows_at_once(company: Company, a: Wearing, b: Wearing) -> Bool {
  a.slot.dancer == b.slot.dancer
    and a.slot.kind == b.slot.kind
    and a.position < b.position
    and seconds_between(company, a.position, b.position) < seconds_for(company, a.slot.kind)
    and not company.show().dances[a.position + 1..b.position].any(it => it.cast.has(a.slot.dancer))
}

pub fn hurried_changes(company: Company, all: [Wearing]) -> Int {
  all.sum(a => all.count(b => a.piece != b.piece and follows_at_once(company, a, b)))
}

// Whether a pin that's held back has to match this, and so decides its set.
fn waits_on_a_pin(company: Company, all: [Wearing], wearing: Wearing) -> Bool {
  matched_slots(company, wearing.position).any(slots => {
    slots.has(wearing.slot)
      and slots.any(slot => company.show().pins.has(slot) and not all.any(it => it.slot == slot))
  })
}

test "nobody changes in a hurry who could keep one piece on, with all else as it is" (seed: u32) {
  for company in small_worlds(seed) + [crowded_world(seed)] {
    all = wearings(company)
    for first in all {
      // Every stretch of dances from this one on, with no time to change between them.
      var stretch: List<Wearing> = [first]
      while all.first_where(it => follows_at_once(company, stretch[stretch.size - 1], it))
          is some(next) {
        stretch.push(next)
        if stretch.all(it => it.piece == first.piece) { continue }
        if stretch.any(it => waits_on_a_pin(company, all, it)) { continue }

        rest = all.filter(it => not stretch.has(it))
        for piece in pieces_for(company, first.slot) {
          kept = stretch.map(it => Wearing { ..it, piece })
          if kept.all(
            it => pieces_for(company, it.slot).has(piece) and can_join(company, rest, it)
          ) {
            expect hurried_changes(company, rest + kept) >= hurried_changes(company, all)
          }
        }
      }
    }
  }
}

// This relies on the search, so these are the same companies on each run.
test "nobody changes in a hurry if everyone could have an outfit to themselves" {
  set_time_limit(120s)
  with_hurry = List.filled_by(300, seed => u32(seed)).filter(seed => {
    var company = fitted_world(seed), rng = random.new(seed)
    pieces = company.register.pieces.keys()
    for _, edit dancer in company.register.dancers {
      dancer.wore = pieces.filter(_ => rng.below(6) == 0)
    }

    hurried_changes(company, wearings(company)) > 0
  })

  expect with_hurry == []
}

test "nobody gets a new piece while one that they wore before could take its place" (seed: u32) {
  var company = each(world(seed), mixed_world(seed))
  company.register.shows[company.show_id].pins = Map()
  all = wearings(company)
  for wearing in all {
    wore = company.register.dancers[wearing.slot.dancer].wore
    if wore.has(wearing.piece) { continue }
    for piece in wore.filter(it => suits(company, wearing.slot, it)) {
      swapped = all.map(it => if it == wearing { Wearing { ..it, piece } } else { it })
      expect not can_join(company, all, Wearing { ..wearing, piece })
        or hurried_changes(company, swapped) > hurried_changes(company, all)
    }
  }
}

// The most of these slots that any plan can fill, found by trying every one.
fn most_filled(company: Company, slots: [Slot], edit chosen: List<Wearing>) -> Int {
  slot = slots.first() else return chosen.size
  var most = most_filled(company, slots[1..], edit chosen)
  for piece in company.register.pieces.keys() {
    wearing = Wearing { position: 0, slot, piece }
    if suits(company, slot, piece) and can_join(company, chosen, wearing) {
      chosen.push(wearing)
      most = max(most, most_filled(company, slots[1..], edit chosen))
      chosen.pop()
    }
  }

  most
}

test "in one dance with nothing to match, as many are dressed as possible" (seed: u32) {
  var company = world(seed, most_dancers: 5, most_dances: 1)
  company.register.shows[company.show_id].pins = Map()
  company.register.costumes[company.costume].kinds = [:skirt]
  company.register.costumes[company.costume].matched = []

  dance = company.show().dances[0].id
  slots = company.show().dances[0].cast
    .map((dancer, costume) => Slot { dance, dancer, costume, kind: :skirt })
  var chosen = List<Wearing>()
  expect wearings(company).size == most_filled(company, slots, edit chosen)
}

// The search can't promise this of every company, so these are the same ones on each run.
test "a show has no gaps if every dancer could have an outfit to themselves" {
  set_time_limit(120s)
  with_gaps = List.filled_by(1000, seed => u32(seed)).filter(seed => {
    company = fitted_world(seed)
    company.plan().given.has(none)
  })

  expect with_gaps == []
}

// The slots in a dance that have to come from one set: a list for each dancer, or one for the line.
fn matched_slots(company: Company, position: Size) -> List<List<Slot>> {
  all = slots_in(company, position)
  company.register.costumes.keys().flat_map(id => {
    costume = company.register.costumes[id]
    line = all.filter(it => it.costume == id and costume.matched.has(it.kind))
    if costume.is_uniform { return [line] }
    company.register.dancers.keys().map(dancer => line.filter(it => it.dancer == dancer))
  })
}

// Every way to fill these slots from one set, if no other dance had to be thought of.
fn whole_outfits(company: Company, position: Size, slots: [Slot]) -> List<List<Wearing>> {
  others = wearings(company).filter(it => it.position == position and not slots.has(it.slot))
  var outfits: List<List<Wearing>> = [[]]
  for slot in slots {
    free = pieces_for(company, slot).filter(id => not others.any(it => it.piece == id))
    outfits = outfits.flat_map(outfit => {
      free
        .map(piece => Wearing { position, slot, piece })
        .filter(next => can_join(company, outfit, next))
        .map(next => outfit + [next])
    })
  }

  outfits
}

// Expects that where only time keeps some slots from a whole set, the pieces of one are flagged.
fn check_flags(company: Company, position: Size, slots: [Slot]) {
  all = wearings(company)
  found = company.report()
  var flagged = List<Wearing>(), for_outfit = List<Wearing>()
  for it in found.too_quick {
    at = if found.plan.given[it.from] == it.piece { it.to } else { it.from }
    wish = Wearing { position, slot: found.plan.needs[at].slot, piece: it.piece }
    if not slots.has(wish.slot) or it.makes_way_for is not none { continue }

    flagged.push(wish)
    is_for_gap_alone = found.gaps.any(gap => {
      gap.at == at
        and gap.nearest is some(nearest)
        and nearest.id == it.piece
        and (found.plan.needs[at].pin is not none or nearest.only_lacks_time())
    })

    if not is_for_gap_alone { for_outfit.push(wish) }
  }

  elsewhere = all.filter(it => it.position != position)
  late_pieces = whole_outfits(company, position, slots)
    .map(outfit => outfit.filter(it => not can_join(company, elsewhere, it)))
  if late_pieces.is_empty() or slots.all(slot => all.any(it => it.slot == slot)) {
    expect for_outfit.is_empty()
    return
  }

  // One outfit is flagged in full, and no outfit would have done with fewer of those notices.
  shown = late_pieces.filter(late => late.all(it => flagged.has(it)))
  expect not shown.is_empty()
  expect shown.all(late => for_outfit.all(it => late.has(it)))
}

test "if only the changing time keeps anyone from a whole set, just one is flagged" (seed: u32) {
  for company in small_worlds(seed)
      + List.filled_by(10, step => world_of_sets(seed *% 10 +% u32(step))) {
    for position in 0..company.show().dances.size {
      for slots in matched_slots(company, position) {
        if slots.size > 1 { check_flags(company, position, slots) }
      }
    }
  }
}

// Whether these slots can all be filled, if no other dance had to be thought of.
fn can_dress(company: Company, position: Size, slots: [Slot], edit chosen: List<Wearing>) -> Bool {
  slot = slots.first() else return true
  for piece in pieces_for(company, slot) {
    wearing = Wearing { position, slot, piece }
    if not can_join(company, chosen, wearing) { continue }
    chosen.push(wearing)
    if can_dress(company, position, slots[1..], edit chosen) { return true }
    chosen.pop()
  }

  false
}

// This relies on the search, so these are the same companies on each run.
test "a dance that only the changing time keeps from being dressed has a flag" {
  set_time_limit(120s)
  var short_of_time = 0, unflagged = 0
  for seed in 0..1000 {
    for company in small_worlds(u32(seed)) {
      found = company.report()
      waiting = found.too_quick.map(it => if found.plan.given[it.from] == it.piece {
        it.to
      } else {
        it.from
      })

      for position in 0..company.show().dances.size {
        var chosen = List<Wearing>()
        if found.gaps_in_dance(position).is_empty() { continue }
        if not can_dress(company, position, slots_in(company, position), edit chosen) { continue }

        short_of_time += 1
        if not waiting.any(at => found.plan.needs[at].position == position) { unflagged += 1 }
      }
    }
  }

  expect short_of_time >= 300
  expect unflagged == 0
}

test "a handover is only said to make way for a gap that could be filled at nobody's cost" (
  seed: u32,
) {
  for company in small_worlds(seed) {
    found = company.report()
    for flag in found.too_quick {
      gap = flag.makes_way_for else continue
      (position, slot) = (found.plan.needs[gap].position, found.plan.needs[gap].slot)
      at = if found.plan.given[flag.from] == flag.piece { flag.to } else { flag.from }
      expect found.plan.given[gap] is none and found.plan.needs[at].position == position

      wish = Wearing { position, slot: found.plan.needs[at].slot, piece: flag.piece }
      slots = [slot] + wearings(company).filter(it => it.position == position).map(it => it.slot)
      var chosen: List<Wearing> = [wish]
      expect can_dress(company, position, slots.filter(it => it != wish.slot), edit chosen)
    }
  }
}
