// Compares a preview with the page's own reports, before and after it's confirmed.
import ./absence { outfits_taken_over }
import ./drawn_covers { Case, allowed_cases, confirmed, cover_in }
import ./report

fn preview_in(case: Case) -> Preview { preview_of(cover_in(case).revision) }

fn report_after(case: Case) -> Report { confirmed(case).report() }

fn hanger_of(report: Report, piece: PieceId) -> DancerId? {
  report.register.dancers.keys().first_where(id => report.rack_for(id)?.hangers.has(piece) == true)
}

test "a piece is moved just when it would hang somewhere else" (seed: u32) {
  for case in allowed_cases(seed) {
    after = report_after(case)
    all = after.register.pieces.keys().map(piece => {
      Move { piece, from: hanger_of(case.before, piece), to: hanger_of(after, piece) }
    })

    expect preview_in(case).rehanging.moves == all.filter(it => it.from != it.to)
  }
}

test "the cards that stay up and those that are printed are all the cards afterwards" (seed: u32) {
  for case in allowed_cases(seed) {
    Rehanging { to_print, to_take_down, .. } = preview_in(case).rehanging
    hung = cards_in(case.before)
    left_up = hung.filter(card => not (to_print + to_take_down).any(it => it.dancer == card.dancer))
    expect (left_up + to_print).sorted_by(it => Int(it.dancer)) == cards_in(report_after(case))
    expect not to_print.any(card => hung.has(card))
    expect to_take_down.all(card => card.dancer == case.absence.dancer)
  }
}

fn marked_changes(report: Report) -> Set<QuickChange> {
  racks = report.register.dancers.keys().filter_map(id => report.rack_for(id))
  Set.of(racks.flat_map(rack => rack.entrances.filter_map(it => {
    change = try it.change
    if not change.is_rushed() { return none }
    QuickChange { dancer: rack.dancer, position: it.outfit.position, seconds: change.seconds }
  })))
}

test "the quick changes are those that rack lists would gain" (seed: u32) {
  for case in allowed_cases(seed) {
    (before, after) = (marked_changes(case.before), marked_changes(report_after(case)))
    expect Set.of(preview_in(case).quick_changes)
      == Set.of(after.map(it => it).filter(it => not before.has(it)))
  }
}

test "only a substitute gains a gap or a doubtful pin, and the gaps add up" (seed: u32) {
  for case in allowed_cases(seed) {
    (preview, after) = (preview_in(case), report_after(case))
    taken_over =
      outfits_taken_over(case.before.show, preview.revision.after).flat_map(it => it.needs)
    expect preview.opened == taken_over.filter(at => after.plan.given[at] is none)
    expect preview.doubtful_pins == after.doubtful_pins().filter(at => taken_over.has(at))

    staying = case.before.gaps.count(gap => {
      after.plan.needs.any(it => it.slot == case.before.plan.needs[gap.at].slot)
    })

    expect after.gaps.size == staying + preview.opened.size - preview.filled.size
  }
}

// A test on drawn cases shows little if they never get into trouble.
test "drawn covers often fill a gap, add a notice or bring back a doubtful pin" {
  set_time_limit(120s)
  cases = List.filled_by(150, seed => allowed_cases(u32(seed))).flatten()
  previews = cases.map(case => preview_in(case))
  expect previews.count(it => not it.opened.is_empty()) >= 20
  expect previews.count(it => not it.filled.is_empty()) >= 20
  expect previews.count(it => not it.quick_changes.is_empty()) >= 20
  expect previews.count(it => not it.too_quick.is_empty()) >= 20
  expect previews.count(it => not it.rushes.is_empty()) >= 5
  expect previews.count(it => not it.doubtful_pins.is_empty()) >= 5
}
