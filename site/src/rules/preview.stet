// What a cover or a swap would change. Each Size here is a place in the plan afterwards.
import ./cards { Card, cards_in }
import ./missed_handovers { MissedHandover }
import ./plan { Plan }
import ./racks { QuickChange, quick_changes, wears_first }
import ./register { Register }
import ./report { Report }
import ./revision { Revision }
import ./rushes { Cue, Rush }
import ./show { Slot }
import ./wardrobe { DancerId, PieceId }

// Where a piece starts the show, which is on a dancer's rack, or else in the store.
pub data Move { key piece: PieceId, from: DancerId?, to: DancerId? }

// What has to be done backstage. `cards` are all that there are afterwards, and `register` still
// has the names if a record is deleted later.
pub data Rehanging {
  register: Register,
  moves: List<Move>,
  cards: List<Card>,
  to_print: List<Card>,
  to_take_down: List<Card>,
}

pub type Preview {
  pub readonly revision: Revision,
  // The gaps that open, and those that are filled.
  pub readonly opened: List<Size>,
  pub readonly filled: List<Size>,
  // These have only what's added.
  pub readonly quick_changes: List<QuickChange>,
  pub readonly doubtful_pins: List<Size>,
  pub readonly too_quick: List<MissedHandover>,
  pub readonly rushes: List<Rush>,
  pub readonly rehanging: Rehanging,
}

pub fn preview_of(revision: Revision) -> Preview {
  claim identical(result.revision, revision)
  claim (result.opened, result.filled) == changed_gaps(revision.before.plan, revision.after.plan)
  claim result.rehanging == rehanging_for(revision.before, revision.after)

  (before, after) = (revision.before, revision.after)
  old_changes = quick_changes(before.plan.needs, before.plan.given)
  old_doubts = before.doubtful_pins().map(at => before.plan.needs[at].slot)
  old_misses = Set.of(before.too_quick.map(it => miss_in(before, it)))
  old_lacks = Set.of(before.rushes.flat_map(rush => rush.late.map(it => lack_in(before, it))))
  (opened, filled) = changed_gaps(before.plan, after.plan)

  Preview {
    revision,
    opened,
    filled,
    quick_changes: quick_changes(after.plan.needs, after.plan.given)
      .filter(it => not old_changes.has(it)),
    doubtful_pins: after.doubtful_pins()
      .filter(at => not old_doubts.has(after.plan.needs[at].slot)),
    too_quick: after.too_quick.filter(it => not old_misses.has(miss_in(after, it))),
    rushes: after.rushes.filter(rush => rush.late.any(it => not old_lacks.has(lack_in(after, it)))),
    rehanging: rehanging_for(before, after),
  }
}

// A notice is known by its slots, since its places in the plan move when a cast changes.
fn miss_in(report: Report, handover: MissedHandover) -> (PieceId, Slot, Slot, Slot?) {
  needs = report.plan.needs
  gap = handover.makes_way_for.map(at => needs[at].slot)
  (handover.piece, needs[handover.from].slot, needs[handover.to].slot, gap)
}

fn lack_in(report: Report, cue: Cue) -> (PieceId, Slot, Int) {
  (cue.handover.piece, report.plan.needs[cue.handover.to].slot, cue.spare)
}

spec fn was_gap(before: Plan, slot: Slot) -> Bool {
  any at, need in before.needs { need.slot == slot and before.given[at] is none }
}

// The gaps that open, and those that are filled.
fn changed_gaps(before: Plan, after: Plan) -> (List<Size>, List<Size>) {
  claim every at, need in after.needs {
    result.0.has(at) == (after.given[at] is none and not was_gap(before, need.slot))
  }

  claim every at, need in after.needs {
    result.1.has(at) == (after.given[at] is not none and was_gap(before, need.slot))
  }

  var old_gaps = Set<Slot>(), opened = List<Size>(), filled = List<Size>()
  for at, need in before.needs {
    if before.given[at] is none { old_gaps.add(need.slot) }
  }

  prove every slot: Slot { old_gaps.has(slot) == was_gap(before, slot) }
  for at, need in after.needs {
    if after.given[at] is none and not old_gaps.has(need.slot) { opened.push(at) }
    if after.given[at] is not none and old_gaps.has(need.slot) { filled.push(at) }
  }

  (opened, filled)
}

fn rehanging_for(before: Report, after: Report) -> Rehanging {
  claim result.moves == moves_between(before.plan, after.plan)

  // A card is printed just if none that reads the same is hanging, and none is left up in vain.
  claim every card: Card {
    result.to_print.has(card) == (cards_in(after).has(card) and not cards_in(before).has(card))
  }

  claim every card: Card {
    result.to_take_down.has(card)
      == (cards_in(before).has(card) and every it in cards_in(after) { it.dancer != card.dancer })
  }

  (hung, cards) = (cards_in(before), cards_in(after))
  Rehanging {
    register: after.register,
    moves: moves_between(before.plan, after.plan),
    to_print: cards.filter(card => not hung.has(card)),
    to_take_down: hung.filter(card => not cards.any(it => it.dancer == card.dancer)),
    cards,
  }
}

// Whether a piece hangs on this rack and no other when the curtain rises, or else on none.
spec fn starts_at(plan: Plan, piece: PieceId, rack: DancerId?) -> Bool {
  every dancer: DancerId { wears_first(plan, dancer, piece) == (rack == dancer) }
}

fn moves_between(before: Plan, after: Plan) -> List<Move> {
  claim every move in result {
    move.from != move.to
      and starts_at(before, move.piece, move.from)
      and starts_at(after, move.piece, move.to)
  }

  claim every piece, _ in before.pieces {
    result.any(move => move.piece == piece) or every dancer: DancerId {
      wears_first(before, dancer, piece) == wears_first(after, dancer, piece)
    }
  }

  var moves = List<Move>()
  for piece in before.pieces.keys() {
    (from, to) = (rack_of(before, piece), rack_of(after, piece))
    if from != to { moves.push(Move { piece, from, to }) }
  }

  moves
}

fn rack_of(plan: Plan, piece: PieceId) -> DancerId? {
  claim starts_at(plan, piece, result)

  plan.needs[try plan.given.find(piece)].slot.dancer
}
