// Who could step into a dance, and what each would cost, given the keeper's other choices.
import ./absence { Absence, Clash, clash_among, is_taken_over, recast }
import ./cover { dress_substitutes }
import ./needs { needs_of }
import ./racks { QuickChange, quick_changes }
import ./report { Report }
import ./show { Dance, Slot }
import ./wardrobe { DancerId }

// `gaps` are those of every substitute, in the dances that they take over, and `quick_changes` are
// those that any rack list would gain. Someone who has a `clash` can't be chosen.
pub data StandIn {
  key dancer: DancerId,
  clash: Clash? = none,
  gaps: List<Slot> = [],
  quick_changes: List<QuickChange> = [],
}

// The best come first, and those that tie stay in the order of `dancers`.
pub fn stand_ins_for(
  before: Report,
  absence: Absence,
  dance: Dance,
  dancers: [DancerId],
) -> List<StandIn> {
  claim every dancer: DancerId {
    result.any(it => it.dancer == dancer) == (dancers.has(dancer) and not dance.cast.has(dancer))
  }

  known = Set.of(quick_changes(before.plan.needs, before.plan.given))
  var found = List<StandIn>()
  for dancer in dancers {
    if dance.cast.has(dancer) { continue }
    found.push(try_out(before, absence.choosing(dance.id, :substitute(dancer)), dancer, known))
  }

  found.sort_by(it => (it.clash is not none, it.gaps.size, it.quick_changes.size))
  found
}

// This reads the proposal itself, since a Plan for each dancer would take too long in a large show.
fn try_out(before: Report, absence: Absence, dancer: DancerId, known: Set<QuickChange>) -> StandIn {
  claim result.dancer == dancer

  wanted = needs_of(before.register, recast(before, absence))
  if clash_among(before, wanted) is some(clash) { return StandIn { dancer, clash } }

  given = dress_substitutes(before, absence.dancer, wanted)
  var gaps = List<Slot>()
  for at, need in wanted {
    if given[at] is none and is_taken_over(before.show, need) { gaps.push(need.slot) }
  }

  StandIn {
    dancer,
    gaps,
    quick_changes: quick_changes(wanted, given).filter(it => not known.has(it)),
  }
}
