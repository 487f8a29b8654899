// Looks for a good way to hand out the pieces. It only proposes, and a Plan decides what to take,
// so a mistake here can make a plan poorer but can't make it break a rule.
import ./plan { Plan }
import ./search/first_draft { first_draft }
import ./search/hurried { avoid_hurried_changes }
import ./search/latest { prefer_latest }
import ./search/sharing_out { share_out }
import ./wardrobe { Dancer, DancerId, PieceId }

// search/aims.stet has the aims that these stages serve, in order. No stage moves a pin.
pub fn propose(pinned: Plan, dancers: Map<DancerId, Dancer>) -> List<PieceId?> {
  // 1. Fills what gaps it can, with what was worn before where it can. It takes no notice of
  // hurried changes, or of which pieces are the latest.
  var draft = first_draft(pinned, dancers)

  // 2. Does away with hurried changes. It may take away a piece that was worn before, but never
  // leaves anyone without who had a piece.
  draft = draft.weighing_hurried_changes()
  avoid_hurried_changes(edit draft)

  // 3. Settles who goes without, and so may move a gap to another dancer. It never adds to the
  // number of gaps, and only gives up anything else for an aim that comes ahead of it. It leaves a
  // show that has no gap alone.
  share_out(edit draft)

  // 4. Brings back the latest pieces. It may add handovers, but takes no step that's worse in the
  // aims that come ahead of that. It's left out if no recording bears on this show.
  if draft.has_recordings(pinned.pieces, dancers) {
    draft = draft.weighing_ages(pinned.pieces, dancers)
    prefer_latest(edit draft)
  }

  draft.proposal()
}
