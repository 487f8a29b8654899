// Marks tickets as done in drawn companies, and compares what happens with what they said.
import random
import ./company { Company, today }
import ./model { slots_in, suits }
import ./sewing
import ./worlds { small_worlds, world_to_sew }

// The company's program is also danced in two more shows, with pins and casts of their own.
fn with_other_shows(take company: Company, seed: u32) -> Company {
  var rng = random.new(seed)
  for name in ["Gala", "Feria"] {
    date = [none, today.plus_days(-1), some(today), today.plus_days(400)][rng.below(4)]
    var other = Show { ..company.show(), name, date }
    for position in 0..other.dances.size {
      for slot in slots_in(company, position) {
        ids = company.register.pieces.keys().filter(id => suits(company, slot, id))
        if not ids.is_empty() and rng.below(3) > 0 { other.pins[slot] = ids[rng.below(ids.size)] }
      }

      other.dances[position].cast.retain((_, _) => rng.below(5) > 0)
    }

    company.register.put_show(other)
  }

  company
}

fn drawn(seed: u32) -> List<Company> {
  (small_worlds(seed) + [world_to_sew(seed)]).map(it => with_other_shows(it, seed))
}

fn tickets_of(company: Company) -> List<Ticket> { company.report().tickets(today) }

fn once_sewn(take company: Company, alteration: Alteration) -> Company {
  worklist.mark_done(edit company.register, alteration)
  company
}

// The pins of everyone who'll be on stage, today or later, in a piece that fits them.
fn good_pins(company: Company) -> Set<PinnedDancer> {
  var good = Set<PinnedDancer>()
  for show_id, show in company.register.shows {
    if (show.date else today) < today { continue }
    for position in 0..show.dances.size {
      for slot in slots_in(Company { ..company, show_id }, position) {
        piece = show.pins.get(slot) else continue
        body = company.register.dancers[slot.dancer].body
        is_good = company.register.pieces[piece].ranges.all(
          (measure, span) => span.low <= (body.get(measure) else 0) <= span.high
        )
        if is_good {
          good.add(PinnedDancer { piece, dancer: slot.dancer, show: show_id })
        }
      }
    }
  }

  good
}

fn lost_pins(before: Company, after: Company) -> List<PinnedDancer> {
  kept = good_pins(after)
  good_pins(before).map(pin => pin).filter(pin => not kept.has(pin))
}

test "a ticket names each pin that it spoils once, and no other" (seed: u32) {
  for company in drawn(seed) {
    for ticket in tickets_of(company) {
      lost = lost_pins(company, once_sewn(company, ticket.alteration))
      expect ticket.spoils.size == lost.size and lost.all(pin => ticket.spoils.has(pin))
    }
  }
}

fn gaps_of(company: Company) -> List<Size> { company.report().gaps.map(gap => gap.at) }

test "whichever ticket is done first, it opens just the gaps that it names" {
  set_time_limit(120s)
  var opened = 0, misleading = 0
  for seed in 0..600 {
    for company in small_worlds(u32(seed)) + [world_to_sew(u32(seed))] {
      for ticket in tickets_of(company) {
        before = gaps_of(company)
        new = gaps_of(once_sewn(company, ticket.alteration)).filter(at => not before.has(at))
        if not new.is_empty() { opened += 1 }
        if new != ticket.opens { misleading += 1 }
      }
    }
  }

  expect misleading == 0
  expect opened >= 10
}

// Whether one piece, sewn for the dancer, would fill a gap without opening one or spoiling a pin.
fn has_harmless_piece(company: Company, gap: Size, listed: [PieceId]) -> Bool {
  needs = company.report().plan.needs
  company.register.pieces.any((id, piece) => {
    var sewn = copy company
    after = sewing.altered_for(piece, needs[gap].body) else return false
    if listed.has(id) or needs.any(it => it.pin == id) { return false }

    sewn.register.pieces[id] = after
    (open, left) = (gaps_of(company), gaps_of(sewn))
    suits(sewn, needs[gap].slot, id)
      and not left.has(gap)
      and left.all(at => open.has(at))
      and lost_pins(company, sewn).is_empty()
  })
}

// This relies on the search, so these are the same companies on each run.
test "a single piece only spoils a pin if no other would fill its gaps" {
  set_time_limit(120s)
  var harmful = 0, needless = 0
  for seed in 0..600 {
    for start in drawn(u32(seed)) {
      var company = copy start, listed = List<PieceId>()
      for ticket in tickets_of(start) {
        Alteration { pieces, fills } = ticket.alteration
        sewn = once_sewn(company, ticket.alteration)
        if pieces.size == 1 and not lost_pins(company, sewn).is_empty() {
          harmful += 1
          if fills.any(gap => has_harmless_piece(company, gap, listed)) { needless += 1 }
        }

        company = sewn
        listed += pieces.map(it => it.id)
      }
    }
  }

  expect needless == 0
  expect harmful >= 50
}
