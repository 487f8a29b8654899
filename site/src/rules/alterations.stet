// A short list of alterations that would fill a show's gaps.
import ./fit { fits }
import ./gaps { Candidate }
import ./needs { Need, is_for, must_match }
import ./plan { Plan }
import ./planner
import ./register { Register }
import ./sewing { Sewing, altered_for, sewing_for }
import ./show { Show }
import ./wardrobe { Piece, PieceId }

const longest_list = 8

// Each trial plans the whole show again, so there's a limit to keep the page quick.
const most_trials = 24

// `fills` has the places in the plan of the gaps that close, once those listed before it are done.
pub data Alteration { pieces: List<Sewing>, fills: List<Size> }

// An alteration that hasn't been tried yet. The lower its `doubt`, the sooner it's tried.
data Idea { gap: Size, pieces: List<Sewing>, doubt: (Int, Int) }

// The plan that came of sewing some pieces, after the first `listed` alterations.
data Trial { pieces: List<Sewing>, listed: Size, plan: Plan }

// The list so far, with the register and the plan as they'll be once it's done.
type Workroom {
  register: Register,
  show: Show,
  plan: Plan,
  found: List<Alteration> = [],
  trials: List<Trial> = [],
}

// An idea is only listed if planning the show with it closes a gap, and opens none.
pub fn suggest(register: Register, show: Show, plan: Plan) -> List<Alteration> {
  var room = Workroom { register, show, plan }
  for idea in ideas_for(plan) {
    if room.found.size == longest_list or room.trials.size == most_trials { break }
    if room.plan.given[idea.gap] is not none or room.is_listed(idea) { continue }
    if not room.was_tried(idea) { room.offer(idea.pieces) }
  }

  room.found
}

// A piece is only ever on one ticket, so each ticket starts from its whole allowance.
fn Workroom.is_listed(self, idea: Idea) -> Bool {
  idea.pieces.any(piece => @found.any(ticket => ticket.pieces.any(it => it.id == piece.id)))
}

fn Workroom.was_tried(self, idea: Idea) -> Bool { @trials.any(it => it.pieces == idea.pieces) }

// Plans the show with these pieces sewn next, unless that's been done. Returns the trial's place.
fn Workroom.try_out(edit self, pieces: [Sewing]) -> Size {
  known = @trials.find_where(it => it.listed == @found.size and it.pieces == pieces)
  if known is some(at) { return at }

  for it in pieces { @register.pieces[it.id] = it.after }
  @trials.push(Trial { pieces, listed: @found.size, plan: planner.plan_show(@register, @show) })
  for it in pieces { @register.pieces[it.id] = it.before }
  @trials.size - 1
}

// The gaps that close if these pieces are sewn next. There are none if another gap would open.
fn Workroom.filled_by(edit self, pieces: [Sewing]) -> List<Size> {
  trial = @try_out(pieces)
  (before, after) = (@plan.given, @trials[trial].plan.given)
  if gaps_closed(after, before).is_empty() { gaps_closed(before, after) } else { [] }
}

// Adds a ticket for these pieces, if they fill a gap.
fn Workroom.offer(edit self, pieces: [Sewing]) {
  fills = @filled_by(pieces)
  if fills.is_empty() { return }

  trial = @try_out(pieces)
  @plan = @trials[trial].plan
  for it in pieces { @register.pieces[it.id] = it.after }
  @found.push(Alteration { pieces, fills })
}

fn gaps_closed(before: [PieceId?], after: [PieceId?]) -> List<Size> {
  var closed = List<Size>()
  for at, id in before {
    if id is none and after[at] is not none { closed.push(at) }
  }

  closed
}

fn ideas_for(plan: Plan) -> List<Idea> {
  var ideas = List<Idea>()
  for gap, need in plan.needs {
    if plan.given[gap] is not none or need.pin is not none { continue }

    candidates = gaps.candidates(plan, gap)
    ideas.append(ideas_to_fit(plan, gap, gap, candidates))

    // Altering a spare for someone else may free the piece that they're in.
    for candidate in candidates {
      if candidate.obstacles is [only]
          and only.rival() is some(rival)
          and plan.given[rival] == candidate.id
          and plan.needs[rival].pin is none {
        ideas.append(ideas_to_fit(plan, gap, rival, gaps.candidates(plan, rival)))
      }
    }
  }

  ideas.sort_by(idea => idea.doubt)
  ideas
}

// Ways to make one of the candidates fit the need at `at`, in the hope of closing `gap`.
fn ideas_to_fit(plan: Plan, gap: Size, at: Size, candidates: [Candidate]) -> List<Idea> {
  need = plan.needs[at]
  candidates.filter_map(candidate => {
    before = plan.pieces[candidate.id]
    if before.is_in_repair or fits(before.ranges, need.body) { return none }

    sewn = try sewing_for(candidate.id, before, need.body)
    after = sewn.after
    if spoils_a_pin(plan, candidate.id, after) or not can_complete_outfit(plan, need, after) {
      return none
    }

    // A piece that someone is wearing is the likeliest to be missed.
    clashes = candidate.obstacles.count(it => it.rival() is not none)
    doubt = clashes * 4
      + (if at == gap { 0 } else { 2 })
      + (if plan.given.has(candidate.id) { 1 } else { 0 })
    Idea { gap, pieces: [sewn], doubt: (doubt, before.allowance - after.allowance) }
  })
}

// A pinned piece stays on its dancer whatever its size, so planning again wouldn't notice this.
fn spoils_a_pin(plan: Plan, id: PieceId, after: Piece) -> Bool {
  plan.needs.any(need => need.pin == id and not fits(after.ranges, need.body))
}

// There's no use in sewing a skirt whose set has no blouse that the dancer could ever wear.
fn can_complete_outfit(plan: Plan, need: Need, piece: Piece) -> Bool {
  partners = plan.needs.filter(other => {
    other.slot.dancer == need.slot.dancer and other.slot != need.slot and must_match(need, other)
  })

  partners.all(partner => plan.pieces.any((id, other) => {
    other.set is not none
      and other.set == piece.set
      and (partner.pin == id
        or (is_for(other, partner.slot) and altered_for(other, partner.body) is not none))
  }))
}
