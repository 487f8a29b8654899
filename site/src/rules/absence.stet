// What the keeper chooses for a dancer who's out, and the casts and pins that follow from it.
import ./needs { Need }
import ./plan { are_at_odds }
import ./register { Register }
import ./report { Report }
import ./show { Dance, DanceId, Show, Slot }
import ./wardrobe { DancerId, PieceId }

pub type Choice = nobody | stays | substitute(DancerId)

// A dance that has no choice goes to nobody.
pub data Absence { dancer: DancerId, choices: Map<DanceId, Choice> = Map() }

// Another tab may have deleted a substitute, or put them in the dance, since they were chosen.
pub fn Absence.choice_in(self, register: Register, dance: Dance) -> Choice {
  if not dance.cast.has(@dancer) { return :stays }

  choice = @choices.get(dance.id) else :nobody
  is_void = choice is :substitute(id) and (dance.cast.has(id) or not register.dancers.has(id))
  if is_void { :nobody } else { choice }
}

pub fn Absence.choosing(self, dance: DanceId, choice: Choice) -> Absence {
  var changed = self
  changed.choices[dance] = choice
  changed
}

// The dances that the substitute is already in keep their choices.
pub fn Absence.giving_all(self, show: Show, substitute: DancerId) -> Absence {
  var changed = self
  for dance in show.dances {
    if dance.cast.has(@dancer) and not dance.cast.has(substitute) {
      changed.choices[dance.id] = :substitute(substitute)
    }
  }

  changed
}

// The show with its new casts, and a pin on each piece that's worn by someone who stays.
pub fn recast(before: Report, absence: Absence) -> Show {
  dances = before.show.dances.map(dance => {
    recast_dance(dance, absence.dancer, absence.choice_in(before.register, dance))
  })

  var pins = before.show.pins
  for at, need in before.plan.needs {
    if before.plan.given[at] is some(id) and dances[need.position].cast.has(need.slot.dancer) {
      pins[need.slot] = id
    }
  }

  Show { ..before.show, dances, pins }
}

// A substitute takes the absent dancer's place in the line.
fn recast_dance(dance: Dance, absent: DancerId, choice: Choice) -> Dance {
  var changed = Dance { ..dance, cast: Map() }
  for dancer, costume in dance.cast {
    if dancer != absent or choice == :stays {
      changed.cast[dancer] = costume
    } else if choice is :substitute(other) {
      changed.cast[other] = costume
    }
  }

  changed
}

// Whether a need of the recast show is a substitute's, in a dance that they take over.
pub fn is_taken_over(before: Show, need: Need) -> Bool {
  not before.dances[need.position].cast.has(need.slot.dancer)
}

pub data Pin { slot: Slot, position: Size, piece: PieceId }

fn pin_of(need: Need) -> Pin? {
  Pin { slot: need.slot, position: need.position, piece: try need.pin }
}

// These can't be worn until the keeper settles them, and nobody is covered for until then.
pub fn held_back(report: Report) -> List<Pin> {
  report.gaps.filter_map(gap => pin_of(report.plan.needs[gap.at]))
}

// A substitute's pin from an earlier time, and the kept piece or other such pin that's in its way.
pub data Clash { pin: Pin, rival: Pin }

// `wanted` are the needs of the recast show.
pub fn clash_among(before: Report, wanted: [Need]) -> Clash? {
  for at, need in wanted {
    if not is_taken_over(before.show, need) { continue }
    pin = pin_of(need) else continue
    for other, rival in wanted {
      if other != at
          and pin_of(rival) is some(it)
          and are_at_odds(before.register.pieces, need, pin.piece, rival, it.piece) {
        return Clash { pin, rival: it }
      }
    }
  }

  none
}

pub fn clash_in(before: Report, absence: Absence) -> Clash? {
  clash_among(before, needs.needs_of(before.register, recast(before, absence)))
}
