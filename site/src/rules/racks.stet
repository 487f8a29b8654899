// The plan as each dancer sees it: an outfit for every dance that they're in.
import ./needs { Need, is_in_order, is_same_outfit }
import ./plan { Plan }
import ./wardrobe { CostumeId, DancerId, PieceId }

// `needs` has the places in the plan of all that the dancer has to wear, given or not.
pub data Outfit { position: Size, dancer: DancerId, costume: CostumeId, needs: List<Size> }

// Whether an outfit has just what its dancer needs in its dance, of the first `done` needs.
pub spec fn is_outfit(plan: Plan, outfit: Outfit, done: Int) -> Bool {
  not outfit.needs.is_empty()
    and (every at in outfit.needs { at < done })
    and (every later in 1..outfit.needs.size { outfit.needs[later - 1] < outfit.needs[later] })
    and every at, need in plan.needs {
      if at < done {
        outfit.needs.has(at)
          == (need.position == outfit.position and need.slot.dancer == outfit.dancer)
      }
    }
}

// Whether each dancer has one outfit for each of their dances, in the order of the program.
pub spec fn are_outfits(plan: Plan, outfits: [Outfit], done: Int) -> Bool {
  (every outfit in outfits { is_outfit(plan, outfit, done) })
    and (every at in 0..done {
      any outfit in outfits { outfit.needs.has(at) }
    })
    and every later in 0..outfits.size {
      every earlier in 0..later {
        outfits[earlier].position < outfits[later].position
          or (outfits[earlier].position == outfits[later].position
            and outfits[earlier].dancer != outfits[later].dancer)
      }
    }
}

pub fn outfits_in(plan: Plan) -> List<Outfit> {
  proved require is_in_order(plan.needs)
  claim are_outfits(plan, result, plan.needs.size)

  var outfits = List<Outfit>()
  for at, need in plan.needs {
    invariant are_outfits(plan, outfits, at)
    invariant at == 0 or (outfits.last() is some(last) and last.needs.has(at - 1))

    (position, dancer) = (need.position, need.slot.dancer)
    prove every outfit in outfits { outfit.needs.has(outfit.needs[0]) and outfit.needs[0] < at }
    prove every outfit in outfits {
      plan.needs[outfit.needs[0]].position == outfit.position
        and plan.needs[outfit.needs[0]].slot.dancer == outfit.dancer
    }

    prove every outfit in outfits {
      if outfit.position == position and outfit.dancer == dancer {
        is_same_outfit(plan.needs[at - 1], need)
      }
    }

    if edit outfits.last() is some(last) and last.position == position and last.dancer == dancer {
      last.needs.push(at)
    } else {
      outfits.push(Outfit { position, dancer, costume: need.slot.costume, needs: [at] })
    }
  }

  outfits
}

// The time that a dancer has to get into an outfit, and the longest that its new pieces take.
pub data Change { seconds: Int, needed: Int }

pub fn Change.is_rushed(self) -> Bool { @seconds < @needed }

// There's no change before a dancer's first dance, or when they stay as they are.
pub data Entrance { outfit: Outfit, change: Change? }

pub data Rack {
  key dancer: DancerId,
  // What hangs on the rack when the curtain rises. Anything else is handed over later.
  hangers: List<PieceId>,
  entrances: List<Entrance>,
}

// Whether this dancer is the first in the show to wear this piece.
pub spec fn wears_first(plan: Plan, dancer: DancerId, id: PieceId) -> Bool {
  any at, need in plan.needs {
    need.slot.dancer == dancer
      and plan.given[at] == id
      and every earlier in 0..at { plan.given[earlier] != id }
  }
}

// This is none for a dancer who isn't in the show.
pub fn rack_for(plan: Plan, outfits: [Outfit], dancer: DancerId) -> Rack? {
  proved require are_outfits(plan, outfits, plan.needs.size)
  claim (result is none) == every need in plan.needs { need.slot.dancer != dancer }
  claim if result is some(rack) {
    rack.dancer == dancer
      and rack.entrances.map(it => it.outfit) == outfits.filter(it => it.dancer == dancer)
  }

  // A dancer's list has all that they have to wear, and nothing of anyone else's.
  claim if result is some(rack) {
    every at, need in plan.needs {
      (need.slot.dancer == dancer) == any it in rack.entrances {
        it.outfit.position == need.position and it.outfit.needs.has(at)
      }
    }
  }

  // Each piece starts on the rack of its first wearer, and so on no other.
  claim if result is some(rack) {
    every id: PieceId { rack.hangers.has(id) == wears_first(plan, dancer, id) }
  }

  own = outfits.filter(outfit => outfit.dancer == dancer)
  if own.is_empty() { return none }

  entrances = List.filled_by(own.size, at => {
    change = if at == 0 {
      none
    } else {
      change_between(plan.needs, plan.given, own[at - 1].needs, own[at].needs)
    }

    Entrance { outfit: own[at], change }
  })

  places = own.flat_map(outfit => outfit.needs)
  prove every at, need in plan.needs { places.has(at) == (need.slot.dancer == dancer) }
  Rack { dancer, hangers: first_worn(plan, places), entrances }
}

// The pieces that nobody wears before they're worn in one of these places.
fn first_worn(plan: Plan, places: [Size]) -> List<PieceId> {
  proved require every at in places { at < plan.needs.size }
  claim every id: PieceId {
    result.has(id) == any at in places {
      plan.given[at] == id and every earlier in 0..at { plan.given[earlier] != id }
    }
  }

  var pieces = List<PieceId>()
  for at in places {
    if plan.given[at] is some(id) and plan.given.find(id) == at { pieces.push(id) }
  }

  pieces
}

// `before` and `after` are the places of a dancer's outfits in two dances in a row.
fn change_between(needs: [Need], given: [PieceId?], before: [Size], after: [Size]) -> Change? {
  // A gap in the same costume as before is taken to be the same missing piece.
  fresh = after.filter(at => {
    not before.any(it => {
      given[it] == given[at]
        and needs[it].slot.kind == needs[at].slot.kind
        and (given[at] is not none or needs[it].slot.costume == needs[at].slot.costume)
    })
  })

  needed = try fresh.map(at => Int(needs[at].changing_time)).max()
  Change { seconds: needs[after[0]].start - needs[before[0]].end, needed }
}

// The seconds that a dancer has before the dance at `position`, which are too few.
pub data QuickChange { dancer: DancerId, position: Size, seconds: Int }

// What the rack lists would mark if these pieces were given, in the order of the program.
pub fn quick_changes(needs: [Need], given: [PieceId?]) -> List<QuickChange> {
  var found = List<QuickChange>()
  places = List.filled_by(needs.size, at => Size(at))
  for dancer, own in places.group_by(at => needs[at].slot.dancer) {
    outfits = own.group_by(at => needs[at].position).values()
    for next in 1..outfits.size {
      change = change_between(needs, given, outfits[next - 1], outfits[next]) else continue
      position = needs[outfits[next][0]].position
      if change.is_rushed() {
        found.push(QuickChange { dancer, position, seconds: change.seconds })
      }
    }
  }

  found.sorted_by(it => it.position)
}
