import ./cover { cover_for }
import ./drawn_covers { allowed_cases }
import ./preview { preview_of }

test "what's said of each stand-in is what the preview has once they're chosen" (seed: u32) {
  set_time_limit(120s)
  for case in allowed_cases(seed) {
    dances = case.before.show.dances.filter(it => it.cast.has(case.absence.dancer))
    (dance, dancers) = (dances[Int(seed) % dances.size], case.before.register.dancers.keys())
    for it in stand_ins_for(case.before, case.absence, dance, dancers) {
      absence = case.absence.choosing(dance.id, :substitute(it.dancer))
      covered = cover_for(case.before, case.company.show_id, absence)
      expect (covered is none) == (it.clash is not none)

      shown = preview_of(covered?.revision else continue)
      expect it.gaps == shown.opened.map(at => shown.revision.after.plan.needs[at].slot)
      expect it.quick_changes == shown.quick_changes
    }
  }
}

test "a dance offers everyone who isn't in it, by gaps, then quick changes, then name" (seed: u32) {
  for case in allowed_cases(seed) {
    by_name = case.before.register.dancers.keys().reversed()
    for dance in case.before.show.dances.filter(it => it.cast.has(case.absence.dancer)) {
      offered = stand_ins_for(case.before, case.absence, dance, by_name)
      expect Set.of(offered.map(it => it.dancer))
        == Set.of(by_name.filter(it => not dance.cast.has(it)))

      ranks = offered.map(it => {
        (it.clash is not none, it.gaps.size, it.quick_changes.size, by_name.find(it.dancer) else 0)
      })

      for next in 1..ranks.size { expect ranks[next - 1] < ranks[next] }
    }
  }
}
