// The plan as each dancer sees it: an outfit for every dance that they're in.
import ./plan { Plan }
import ./wardrobe { CostumeId, DancerId, PieceId }

// `needs` has the places in the plan of all that the dancer has to wear, given or not.
pub data Outfit { position: Size, dancer: DancerId, costume: CostumeId, needs: List<Size> }

pub fn outfits_in(plan: Plan) -> List<Outfit> {
  var outfits = List<Outfit>()
  for at, need in plan.needs {
    (position, dancer) = (need.position, need.slot.dancer)
    if edit outfits.last() is some(last) and last.position == position and last.dancer == dancer {
      last.needs.push(at)
    } else {
      outfits.push(Outfit { position, dancer, costume: need.slot.costume, needs: [at] })
    }
  }

  outfits
}

// The time that a dancer has to get into an outfit, and the longest that its new pieces take.
pub data Change { seconds: Int, needed: Int }

pub fn Change.is_rushed(self) -> Bool { @seconds < @needed }

// There's no change before a dancer's first dance, or when they stay as they are.
pub data Entrance { outfit: Outfit, change: Change? }

pub data Rack {
  key dancer: DancerId,
  // What hangs on the rack when the curtain rises. Anything else is handed over later.
  hangers: List<PieceId>,
  entrances: List<Entrance>,
}

// This is none for a dancer who isn't in the show.
pub fn rack_for(plan: Plan, outfits: [Outfit], dancer: DancerId) -> Rack? {
  own = outfits.filter(outfit => outfit.dancer == dancer)
  if own.is_empty() { return none }

  entrances = List.filled_by(own.size, at => {
    change = if at == 0 { none } else { change_between(plan, own[at - 1], own[at]) }
    Entrance { outfit: own[at], change }
  })

  hangers = own.flat_map(outfit => outfit.needs).filter_map(at => {
    if plan.given.find(plan.given[at]) == at { plan.given[at] } else { none }
  })

  Rack { dancer, hangers, entrances }
}

fn change_between(plan: Plan, before: Outfit, after: Outfit) -> Change? {
  // A gap in the same costume as before is taken to be the same missing piece.
  fresh = after.needs.filter(at => {
    not before.needs.any(it => {
      plan.given[it] == plan.given[at]
        and plan.needs[it].slot.kind == plan.needs[at].slot.kind
        and (plan.given[at] is not none or before.costume == after.costume)
    })
  })

  needed = try fresh.map(at => Int(plan.needs[at].changing_time)).max()
  Change { seconds: plan.needs[after.needs[0]].start - plan.needs[before.needs[0]].end, needed }
}
