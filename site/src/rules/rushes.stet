// The time that a dancer has to put on a piece that's handed to them.
import ./handovers { Handover }
import ./plan { Plan }
import ./promises { time_backstage, time_to_change }
import ./racks { Outfit }
import ./show { Show }

// Whether a handover is to a later dance, and gives the time that there really is before it.
pub spec fn is_timed(show: Show, plan: Plan, handover: Handover) -> Bool {
  plan.needs.get(handover.from) is some(from)
    and plan.needs.get(handover.to) is some(to)
    and from.position < to.position < show.dances.size
    and handover.seconds == time_backstage(show, from.position, to.position)
    and handover.needed == time_to_change(show, to.slot.kind)
}

// A line of the cue sheet. `spare` is the time that its receiver has to spare, which is negative if
// they lack time.
pub data Cue { handover: Handover, spare: Int }

// Whether the time to spare is what's left after the giver's exit and after each of the receiver's,
// and is no less than it has to be.
pub spec fn has_true_spare(show: Show, plan: Plan, cue: Cue) -> Bool {
  from = plan.needs.get(cue.handover.from) else return false
  to = plan.needs.get(cue.handover.to) else return false
  time = cue.spare + time_to_change(show, to.slot.kind)

  to.position < show.dances.size
    and (every exit in 0..to.position {
      if exit == from.position or show.dances[exit].cast.has(to.slot.dancer) {
        time <= time_backstage(show, exit, to.position)
      }
    })
    and any exit in 0..to.position {
      (exit == from.position or show.dances[exit].cast.has(to.slot.dancer))
        and time == time_backstage(show, exit, to.position)
    }
}

pub fn cues_for(show: Show, plan: Plan, handovers: [Handover]) -> List<Cue> {
  proved require every it in handovers { is_timed(show, plan, it) }
  claim result.map(cue => cue.handover) == handovers
  claim every cue in result {
    cue.handover.to < plan.needs.size and has_true_spare(show, plan, cue)
  }

  var cues = List<Cue>()
  for handover in handovers { cues.push(cue_for(show, plan, handover)) }
  cues
}

fn cue_for(show: Show, plan: Plan, handover: Handover) -> Cue {
  proved require is_timed(show, plan, handover)
  claim result.handover == handover and has_true_spare(show, plan, result)

  (from, to) = (plan.needs[handover.from], plan.needs[handover.to])
  last_danced = show.dances[..to.position].find_last_where(it => it.cast.has(to.slot.dancer))
  exit = max(from.position, last_danced else from.position)
  seconds = show.start_of(to.position) - show.start_of(exit) - show.dances[exit].length
  Cue { handover, spare: seconds - handover.needed }
}

// An entrance for which a dancer hasn't the time to put on all that's handed over. `lack` is the
// most that any of those pieces lacks.
pub data Rush { outfit: Outfit, late: List<Cue>, lack: Int }

// The piece always leaves its giver in time, so it's the receiver's own exit that's too late.
pub fn Rush.time_off_stage(self) -> Int { @late[0].handover.needed + @late[0].spare }

// Whether a rush has just the pieces that its entrance lacks time for, and the largest lack.
pub spec fn is_rush(cues: [Cue], rush: Rush) -> Bool {
  (every cue in rush.late { cues.has(cue) and 0 < -cue.spare <= rush.lack })
    and (every cue in cues {
      rush.late.has(cue) == (cue.spare < 0 and rush.outfit.needs.has(cue.handover.to))
    })
    and any cue in rush.late { rush.lack == -cue.spare }
}

pub fn rushes_in(outfits: [Outfit], cues: [Cue]) -> List<Rush> {
  claim every rush in result { is_rush(cues, rush) }
  claim result.map(rush => rush.outfit)
    == outfits.filter(it => cues.any(cue => cue.spare < 0 and it.needs.has(cue.handover.to)))
  claim every cue in cues {
    if cue.spare < 0 and outfits.any(it => it.needs.has(cue.handover.to)) {
      any rush in result { rush.late.has(cue) }
    }
  }

  var found = List<Rush>()
  for outfit in outfits {
    late = cues.filter(cue => cue.spare < 0 and outfit.needs.has(cue.handover.to))
    worst = late.min_by(cue => cue.spare) else continue
    found.push(Rush { outfit, late, lack: -worst.spare })
  }

  found
}
