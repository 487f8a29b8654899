// The list of tickets for the seamstress. Whatever pieces it's offered, it only takes good ones.
import ./fit { fits }
import ./needs { Need }
import ./plan { Plan }
import ./planner { is_plan_for, known_plan, plan_show }
import ./promises { takes_in }
import ./register { Register }
import ./sewing { Sewing }
import ./show { Show }
import ./wardrobe { PieceId }

// `fills` has the places in the plan of the gaps that close, once those listed before it are done.
pub data Alteration { pieces: List<Sewing>, fills: List<Size> }

pub fn with_sewn(take register: Register, pieces: [Sewing]) -> Register {
  claim identical(result, Register { ..register, pieces: result.pieces })
  claim if are_distinct(pieces) {
    every it in pieces { result.pieces.get(it.id) == it.after }
  }

  claim every id: PieceId {
    pieces.any(it => it.id == id) or result.pieces.get(id) == register.pieces.get(id)
  }

  for it in pieces { register.pieces[it.id] = it.after }
  register
}

// Records a ticket as done, unless one of its pieces has changed since it was written.
pub fn mark_done(edit register: Register, ticket: Alteration) {
  spec is_current = every it in ticket.pieces { (old register).pieces.get(it.id) == it.before }
  claim identical(
    register,
    if is_current { with_sewn(old register, ticket.pieces) } else { old register },
  )

  if ticket.pieces.all(it => register.pieces.get(it.id) == it.before) {
    register = with_sewn(register, ticket.pieces)
  }
}

// The register as it'll be once these tickets are done.
pub spec fn once_done(register: Register, tickets: [Alteration]) -> Register {
  decreases tickets.size

  last = tickets.last() else return register
  with_sewn(once_done(register, tickets[..tickets.size - 1]), last.pieces)
}

// Whether just the gaps that are named close, at least one does, and nobody loses a piece.
pub spec fn fills_just(before: Plan, after: Plan, fills: [Size]) -> Bool {
  not fills.is_empty()
    and after.needs == before.needs
    and (every at in fills { at < before.given.size })
    and every at in 0..before.needs.size {
      if fills.has(at) {
        before.given[at] is none and after.given[at] is not none
      } else {
        (before.given[at] is none) == (after.given[at] is none)
      }
    }
}

// Whether a piece is as the register has it, comes to fit a dancer who needs one like it, and
// still fits everyone it's pinned to.
pub spec fn is_sound(it: Sewing, register: Register, needs: [Need]) -> Bool {
  register.pieces.get(it.id) == it.before
    and not it.before.is_in_repair
    and (any need in needs {
      it.before.kind == need.slot.kind
        and it.before.costumes.has(need.slot.costume)
        and not takes_in(it.before.ranges, need.body)
        and takes_in(it.after.ranges, need.body)
    })
    and every need in needs {
      if need.pin == it.id { takes_in(it.after.ranges, need.body) }
    }
}

pub spec fn are_distinct(pieces: [Sewing]) -> Bool {
  every later in 0..pieces.size {
    every earlier in 0..later { pieces[earlier].id != pieces[later].id }
  }
}

// Whether a sewn piece is worn by someone it didn't fit before.
pub spec fn is_put_to_use(it: Sewing, plan: Plan) -> Bool {
  any at, need in plan.needs {
    plan.given[at] == it.id and not takes_in(it.before.ranges, need.body)
  }
}

pub spec fn keeps_its_word(register: Register, show: Show, tickets: [Alteration], at: Int) -> Bool {
  require 0 <= at < tickets.size

  known_plan(once_done(register, tickets[..at]), show) is some(before)
    and known_plan(once_done(register, tickets[..at + 1]), show) is some(after)
    and fills_just(before, after, tickets[at].fills)
    and every it in tickets[at].pieces { is_put_to_use(it, after) }
}

// The plan that would come of sewing some pieces next.
data Rehearsal { pieces: List<Sewing>, plan: Plan }

// `register` and `plan` are as they'll be once the tickets are done.
pub type Worklist {
  pub readonly start: Register,
  pub readonly show: Show,
  pub readonly needs: List<Need>,
  pub readonly tickets: List<Alteration> = [],
  pub readonly register: Register,
  pub readonly plan: Plan,
  rehearsals: List<Rehearsal> = [],
}
  claim identical(@register, once_done(@start, @tickets))
  claim is_plan_for(@plan, @register, @show)
  claim every it in @rehearsals { is_plan_for(it.plan, with_sewn(@register, it.pieces), @show) }
  claim every at in 0..@tickets.size { keeps_its_word(@start, @show, @tickets, at) }
  claim every ticket in @tickets {
    every it in ticket.pieces { is_sound(it, @start, @needs) }
  }
  claim are_distinct(@tickets.flat_map(it => it.pieces))

pub fn Worklist.new(register: Register, show: Show, plan: Plan) -> Worklist {
  proved require is_plan_for(plan, register, show)
  claim identical(result.start, register)
    and identical(result.show, show)
    and identical(result.needs, plan.needs)
    and result.tickets.is_empty()

  Worklist { start: register, show, needs: plan.needs, register, plan }
}

// Plans the show with these pieces sewn next, unless that's been done. Returns where the plan is.
fn Worklist.rehearse(edit self, pieces: [Sewing]) -> Size {
  claim identical(self, Worklist { ..old self, rehearsals: @rehearsals })
  claim result < @rehearsals.size and @rehearsals[result].pieces == pieces

  if @rehearsals.find_where(it => it.pieces == pieces) is some(at) { return at }
  @rehearsals.push(Rehearsal { pieces, plan: plan_show(with_sewn(@register, pieces), @show) })
  @rehearsals.size - 1
}

// The gaps that close if these pieces are sewn next. There are none if another gap would open, or
// if a piece would be sewn in vain.
pub fn Worklist.filled_by(edit self, pieces: [Sewing]) -> List<Size> {
  claim identical(@start, old @start)
    and identical(@show, old @show)
    and identical(@needs, old @needs)
    and identical(@tickets, old @tickets)

  at = @rehearse(pieces)
  if not are_all_worn(pieces, @rehearsals[at].plan) { return [] }
  gaps_filled(@plan, @rehearsals[at].plan)
}

// Adds a ticket for these pieces, unless that would break one of the list's rules.
pub fn Worklist.offer(edit self, offered: [Sewing]) -> ignorable Bool {
  claim identical(@start, old @start)
    and identical(@show, old @show)
    and identical(@needs, old @needs)
  claim @tickets.size == old @tickets.size + Int(result)

  at = @rehearse(offered)
  Rehearsal { pieces, plan } = copy @rehearsals[at]
  fills = gaps_filled(@plan, plan)
  if fills.is_empty() or not pieces.all(it => is_worth_sewing(it, @start, @needs)) { return false }

  if not are_all_worn(pieces, plan) { return false }
  if has_repeat(@tickets.flat_map(it => it.pieces) + pieces) { return false }

  @register = with_sewn(@register, pieces)
  @tickets.push(Alteration { pieces, fills })
  @plan = plan
  @rehearsals.clear()
  true
}

fn gaps_filled(before: Plan, after: Plan) -> List<Size> {
  claim result.is_empty() or fills_just(before, after, result)
  claim every fills: List<Size> {
    if fills_just(before, after, fills) { not result.is_empty() }
  }

  if after.needs != before.needs { return [] }
  var filled = List<Size>()
  for at, id in before.given {
    if id is not none and after.given[at] is none { return [] }
    if id is none and after.given[at] is not none { filled.push(at) }
  }

  filled
}

fn is_worth_sewing(it: Sewing, register: Register, needs: [Need]) -> Bool {
  claim result == is_sound(it, register, needs)

  register.pieces.get(it.id) == it.before
    and needs.any(need => need.accepts(it.after) and not need.accepts(it.before))
    and needs.all(need => need.pin != it.id or fits(it.after.ranges, need.body))
}

// Any change to a piece may lead the search to a better plan, even one that leaves it on the rail.
fn are_all_worn(pieces: [Sewing], plan: Plan) -> Bool {
  claim result == every it in pieces { is_put_to_use(it, plan) }

  pieces.all(it => is_worn(it, plan))
}

fn is_worn(it: Sewing, plan: Plan) -> Bool {
  for at, need in plan.needs {
    if plan.given[at] == it.id and not fits(it.before.ranges, need.body) { return true }
  }

  false
}

fn has_repeat(pieces: [Sewing]) -> Bool {
  claim result != are_distinct(pieces)

  for at, piece in pieces {
    if pieces[..at].any(it => it.id == piece.id) { return true }
  }

  false
}
