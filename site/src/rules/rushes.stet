// The time that a dancer has to put on a piece that's handed to them.
import ./handovers { Handover }
import ./plan { Plan }
import ./promises { time_backstage, time_to_change }
import ./show { Show }

// Whether a handover is to a later dance, and gives the time that there really is before it.
pub spec fn is_timed(show: Show, plan: Plan, handover: Handover) -> Bool {
  plan.needs.get(handover.from) is some(from)
    and plan.needs.get(handover.to) is some(to)
    and from.position < to.position < show.dances.size
    and handover.seconds == time_backstage(show, from.position, to.position)
    and handover.needed == time_to_change(show, to.slot.kind)
}

// A line of the cue sheet. `spare` is negative if the receiver lacks time.
pub data Cue { handover: Handover, spare: Int }

// Whether the time to spare is what's left after the giver's exit and after each of the receiver's,
// and is no less than it has to be.
pub spec fn has_true_spare(show: Show, plan: Plan, cue: Cue) -> Bool {
  from = plan.needs.get(cue.handover.from) else return false
  to = plan.needs.get(cue.handover.to) else return false
  time = cue.spare + time_to_change(show, to.slot.kind)

  to.position < show.dances.size
    and (every exit in 0..to.position {
      if exit == from.position or show.dances[exit].cast.has(to.slot.dancer) {
        time <= time_backstage(show, exit, to.position)
      }
    })
    and any exit in 0..to.position {
      (exit == from.position or show.dances[exit].cast.has(to.slot.dancer))
        and time == time_backstage(show, exit, to.position)
    }
}

pub fn cue_for(show: Show, plan: Plan, handover: Handover) -> Cue {
  proved require is_timed(show, plan, handover)
  claim result.handover == handover and has_true_spare(show, plan, result)

  Cue { handover, spare: handover.spare() }
}
