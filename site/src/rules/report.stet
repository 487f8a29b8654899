// A show's plan, with all that the page reads from it.
import time
import ./alterations { suggest }
import ./gaps { Flaw, Gap }
import ./handovers { Handover, is_cue_sheet }
import ./missed_handovers { MissedHandover }
import ./needs { can_share, is_faithful, must_match }
import ./plan { Plan, are_at_odds }
import ./planner
import ./promises { are_matched, clash, leaves_time, suits }
import ./racks { Outfit, Rack, are_outfits }
import ./register { Register }
import ./rushes { Cue, Rush, has_true_spare, is_rush, is_timed }
import ./show { Show }
import ./wardrobe { DancerId, Piece, PieceId }
import ./warnings { Ticket, is_frank }
import ./worklist

pub type Report {
  pub readonly register: Register,
  pub readonly show: Show,
  pub readonly plan: Plan,
  pub readonly outfits: List<Outfit>,
  pub readonly gaps: List<Gap>,
  pub readonly handovers: List<Handover>,
  pub readonly cues: List<Cue>,
  pub readonly rushes: List<Rush>,
  pub readonly too_quick: List<MissedHandover>,
  // The places in the plan where a dancer has a piece that they wore in an earlier show.
  pub readonly familiar: Set<Size>,
}
  claim planner.is_plan_for(@plan, @register, @show)
  claim are_outfits(@plan, @outfits, @plan.needs.size)

pub fn report_on(register: Register, show: Show) -> Report {
  claim terminates
  claim identical(result.register, register) and identical(result.show, show)
  claim every at in 0..result.plan.needs.size {
    (result.plan.given[at] is none) == result.gaps.any(gap => gap.at == at)
  }

  // The cue sheet has every handover, with its times by the show's own clock.
  claim is_cue_sheet(result.plan, result.handovers)
  claim every it in result.handovers { is_timed(show, result.plan, it) and it.seconds >= it.needed }

  // It never shows more time to spare than the receiver has.
  claim result.cues.map(cue => cue.handover) == result.handovers
  claim every cue in result.cues { has_true_spare(show, result.plan, cue) }

  // Each lack is flagged, with one notice for its entrance.
  claim every rush in result.rushes { is_rush(result.cues, rush) }
  claim every cue in result.cues {
    cue.spare >= 0 or any rush in result.rushes { rush.late.has(cue) }
  }

  claim result.rushes.map(rush => rush.outfit) == result.outfits.filter(outfit => {
    result.cues.any(cue => cue.spare < 0 and outfit.needs.has(cue.handover.to))
  })

  plan = planner.plan_show(register, show)
  open = gaps.gaps_in(plan)
  outfits = racks.outfits_in(plan)
  made = handovers.handovers_in(plan)
  cues = rushes.cues_for(show, plan, made)
  var familiar = Set<Size>()
  for at, need in plan.needs {
    if plan.given[at] is some(id) and register.dancers[need.slot.dancer].wore.has(id) {
      familiar.add(at)
    }
  }

  Report {
    register,
    show,
    rushes: rushes.rushes_in(outfits, cues),
    outfits,
    handovers: made,
    cues,
    too_quick: missed_handovers.too_quick(plan, open, register.dancers),
    gaps: open,
    familiar,
    plan,
  }
}

pub fn Report.rack_for(self, dancer: DancerId) -> Rack? { racks.rack_for(@plan, @outfits, dancer) }

// These take many plans to find, so they're only looked for when they're asked for.
pub fn Report.tickets(self, today: time.Date) -> List<Ticket> {
  claim terminates

  // Whichever ticket is done next, it has said all that it opens in this show or spoils in another.
  claim every ticket in result { is_frank(@register, @show, @plan, today, ticket) }
  claim result.map(ticket => ticket.alteration) == suggest(@register, @show, @plan, today)

  var tickets = List<Ticket>()
  for alteration in suggest(@register, @show, @plan, today) {
    invariant every ticket in tickets { is_frank(@register, @show, @plan, today, ticket) }

    tickets.push(warnings.ticket_for(@register, @show, @plan, today, alteration))
  }

  tickets
}

// Records one of this report's tickets as done, and returns whether it did.
pub fn Report.mark_done(self, edit register: Register, ticket: Ticket) -> Bool {
  // The ticket's warnings are only true of the register that they were worked out for.
  claim result == (old register).is_same_as(@register)
  claim result or identical(register, old register)

  if not register.is_same_as(@register) { return false }
  worklist.mark_done(edit register, ticket.alteration)
  true
}

pub fn Report.piece_at(self, at: Size) -> read Piece? { @plan.pieces.get(try @plan.given[at]) }

pub fn Report.dancer_at(self, at: Size) -> Text {
  @register.dancers[@plan.needs[at].slot.dancer].name
}

pub fn Report.dance_at(self, at: Size) -> Text { @show.dances[@plan.needs[at].position].title }

pub fn Report.given_count(self) -> Int { @plan.given.count(id => id is not none) }

pub fn Report.gaps_in_dance(self, position: Size) -> List<Gap> {
  @gaps.filter(gap => @plan.needs[gap.at].position == position)
}

// The place of a pin that couldn't be worn along with this piece at `at`, if there is one.
pub fn Report.pin_in_the_way(self, at: Size, id: PieceId) -> Size? {
  require at < @plan.needs.size
  claim (result is none) == every other, rival in @plan.needs {
    if other != at and @show.pins.get(rival.slot) is some(pinned) {
      not clash(@register, @show, @plan.needs[at], id, rival, pinned)
    }
  }

  need = @plan.needs[at]
  prove every rival in @plan.needs {
    can_share(need, rival)
        == (need.slot.dancer == rival.slot.dancer
          or leaves_time(@show, need, rival)
          or leaves_time(@show, rival, need))
      and must_match(need, rival) == are_matched(@register, need, rival)
  } by {
    planner.pair_agrees(@register, @show, need, rival)
  }

  for other, rival in @plan.needs {
    if other != at
        and rival.pin is some(pinned)
        and are_at_odds(@plan.pieces, need, id, rival, pinned) {
      return other
    }
  }

  none
}

// What's wrong with the piece that's worn at `at`. The page never chooses one that has a flaw.
pub fn Report.flaws_at(self, at: Size) -> List<Flaw> {
  require at < @plan.needs.size
  claim result.is_empty()
    != (@plan.given[at] is some(id) and not suits(@register, @plan.needs[at].slot, id))

  id = @plan.given[at] else return []
  (need, piece) = (@plan.needs[at], @plan.pieces[id])
  prove is_faithful(need, @register, @show) and @register.pieces.get(id) == piece
  prove need.accepts(piece) == suits(@register, need.slot, id)
  gaps.flaws(need, piece)
}

// The pins that are honored, though the piece is in repair, doesn't fit or isn't of the costume.
pub fn Report.doubtful_pins(self) -> List<Size> {
  // Nothing that's worn is in repair, the wrong size or of another costume without being listed.
  claim every at, need in @plan.needs {
    result.has(at) == (@plan.given[at] is some(id) and not suits(@register, need.slot, id))
  }

  var found = List<Size>()
  for at in 0..@plan.needs.size {
    if not @flaws_at(at).is_empty() { found.push(at) }
  }

  found
}
