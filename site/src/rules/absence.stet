// What the keeper chooses for a dancer who's out, and the casts and pins that follow from it.
import ./needs { Need }
import ./pins { Pin, only_adds_pins, pin_of }
import ./plan { are_at_odds }
import ./racks { Outfit }
import ./register { Register }
import ./report { Report }
import ./show { Dance, DanceId, Show, Slot }
import ./wardrobe { DancerId }

pub type Choice = nobody | stays | substitute(DancerId)

// A dance that has no choice goes to nobody.
pub data Absence { dancer: DancerId, choices: Map<DanceId, Choice> = Map() }

// Another tab may have deleted a substitute, or put them in the dance, since they were chosen.
pub fn Absence.choice_in(self, register: Register, dance: Dance) -> Choice {
  // The page never picks a substitute, and never passes over one who can step in.
  claim every id: DancerId {
    (result == :substitute(id))
      == (@choices.get(dance.id) == :substitute(id)
        and dance.cast.has(@dancer)
        and register.dancers.has(id)
        and not dance.cast.has(id))
  }

  claim (result == :stays) == (@choices.get(dance.id) == :stays or not dance.cast.has(@dancer))

  if not dance.cast.has(@dancer) { return :stays }

  choice = @choices.get(dance.id) else :nobody
  is_void = choice is :substitute(id) and (dance.cast.has(id) or not register.dancers.has(id))
  if is_void { :nobody } else { choice }
}

pub fn Absence.choosing(self, dance: DanceId, choice: Choice) -> Absence {
  var changed = self
  changed.choices[dance] = choice
  changed
}

// The dances that the substitute is already in keep their choices.
pub fn Absence.giving_all(self, show: Show, substitute: DancerId) -> Absence {
  var changed = self
  for dance in show.dances {
    if dance.cast.has(@dancer) and not dance.cast.has(substitute) {
      changed.choices[dance.id] = :substitute(substitute)
    }
  }

  changed
}

// Whether a dance is as it was, but for the absent dancer's place, which goes as was chosen.
pub spec fn is_recast(before: Dance, after: Dance, absent: DancerId, choice: Choice) -> Bool {
  after == Dance { ..before, cast: after.cast } and every dancer: DancerId {
    after.cast.get(dancer)
      == if choice == :substitute(dancer) {
        before.cast.get(absent)
      } else if dancer == absent and choice != :stays {
        none
      } else {
        before.cast.get(dancer)
      }
  }
}

// Whether only the casts and the pins differ, and the casts just as was chosen.
pub spec fn has_chosen_casts(before: Report, absence: Absence, after: Show) -> Bool {
  identical(after, Show { ..before.show, dances: after.dances, pins: after.pins })
    and after.dances.size == before.show.dances.size
    and every at, dance in before.show.dances {
      is_recast(dance, after.dances[at], absence.dancer, absence.choice_in(before.register, dance))
    }
}

// The show with its new casts, and a pin on each piece that's worn by someone who stays.
pub fn recast(before: Report, absence: Absence) -> Show {
  claim has_chosen_casts(before, absence, result)
  claim only_adds_pins(before.register, before.show, result)

  dances = before.show.dances.map(dance => {
    recast_dance(dance, absence.dancer, absence.choice_in(before.register, dance))
  })

  var pins = before.show.pins
  for at, need in before.plan.needs {
    if before.plan.given[at] is some(id) and dances[need.position].cast.has(need.slot.dancer) {
      pins[need.slot] = id
    }
  }

  Show { ..before.show, dances, pins }
}

// A substitute takes the absent dancer's place in the line.
fn recast_dance(dance: Dance, absent: DancerId, choice: Choice) -> Dance {
  proved require if choice is :substitute(other) { not dance.cast.has(other) }
  claim is_recast(dance, result, absent, choice)

  var changed = Dance { ..dance, cast: Map() }
  for dancer, costume in dance.cast {
    invariant every id: DancerId {
      changed.cast.get(id)
        == if choice == :substitute(id) {
          if _rest.has(absent) { none } else { dance.cast.get(absent) }
        } else if _rest.has(id) or (id == absent and choice != :stays) {
          none
        } else {
          dance.cast.get(id)
        }
    }

    if dancer != absent or choice == :stays {
      changed.cast[dancer] = costume
    } else if choice is :substitute(other) {
      changed.cast[other] = costume
    }
  }

  changed
}

// Whether a need of the recast show is a substitute's, in a dance that they take over.
pub fn is_taken_over(before: Show, need: Need) -> Bool {
  require need.position < before.dances.size

  not before.dances[need.position].cast.has(need.slot.dancer)
}

// The substitutes' outfits, in the dances that they take over.
pub fn outfits_taken_over(before: Show, after: Report) -> List<Outfit> {
  after.outfits.filter(it => not before.dances[it.position].cast.has(it.dancer))
}

// A substitute's pin from an earlier time, and the kept piece or other such pin that's in its way.
pub data Clash { pin: Pin, rival: Pin }

// `wanted` are the needs of the recast show.
pub fn clash_among(before: Report, wanted: [Need]) -> Clash? {
  require every need in wanted { need.position < before.show.dances.size }
  claim (result is none) == every at, need in wanted {
    every other, rival in wanted {
      if other != at
          and is_taken_over(before.show, need)
          and need.pin is some(one)
          and rival.pin is some(it) {
        not are_at_odds(before.register.pieces, need, one, rival, it)
      }
    }
  }

  for at, need in wanted {
    if not is_taken_over(before.show, need) { continue }
    pin = pin_of(need) else continue
    for other, rival in wanted {
      if other != at
          and pin_of(rival) is some(it)
          and are_at_odds(before.register.pieces, need, pin.piece, rival, it.piece) {
        return Clash { pin, rival: it }
      }
    }
  }

  none
}

pub fn clash_in(before: Report, absence: Absence) -> Clash? {
  clash_among(before, needs.needs_of(before.register, recast(before, absence)))
}

// Whether a dancer who isn't in a dance has pins left there from an earlier time.
pub fn has_old_pins(show: Show, dance: DanceId, dancer: DancerId) -> Bool {
  not show.dances.any(it => it.id == dance and it.cast.has(dancer))
    and show.pins.any((slot, _) => slot.dance == dance and slot.dancer == dancer)
}

// Does nothing if the dancer is in that dance, as when another tab has just put them there.
pub fn take_out_old_pins(edit show: Show, dance: DanceId, dancer: DancerId) {
  claim identical(show, Show { ..old show, pins: show.pins })

  spec is_out = every it in (old show).dances { it.id != dance or not it.cast.has(dancer) }
  claim every slot: Slot {
    show.pins.get(slot)
      == if is_out and slot.dance == dance and slot.dancer == dancer {
        none
      } else {
        (old show).pins.get(slot)
      }
  }

  // Nobody loses a pin in a dance that they're in.
  claim every it in show.dances {
    every slot, id in (old show).pins {
      if slot.dance == it.id and it.cast.has(slot.dancer) { show.pins.get(slot) == id }
    }
  }

  if has_old_pins(show, dance, dancer) {
    show.pins.retain((slot, _) => slot.dance != dance or slot.dancer != dancer)
  }
}
