// The search's third stage, which settles who goes without.
import ./draft { Draft }
import ./hurried { keep_pieces_on, use_freed_pieces }
import ./moves { improve, keep_if_better, most_rounds }
import ./passing

// Whatever is mended after a pass may call for another, so passing has the last word, even if the
// rounds run out.
pub fn share_out(edit draft: Draft) {
  passing.give_leftovers(edit draft)
  var start = draft.mark()
  if not passing.pass_pieces(edit draft) { return }

  for _ in 0..most_rounds {
    before = copy draft.score
    make_up_for_passes(edit draft, start)
    if draft.score == before { return }

    start = draft.mark()
    passing.pass_pieces(edit draft)
  }
}

// Looks for other pieces for whoever has lost one since `start`, and for what the passes have
// hurried or freed. It leaves nobody else without.
fn make_up_for_passes(edit draft: Draft, start: Size) {
  for group in Set.of(draft.undressed_since(start).map(need => draft.group_of[need])) {
    (mark, score) = (draft.mark(), copy draft.score)
    improve(edit draft, group)
    keep_if_better(edit draft, mark, score)
  }

  keep_pieces_on(edit draft)
  use_freed_pieces(edit draft)
}
