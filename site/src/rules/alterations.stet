// A short list of alterations that would fill a show's gaps.
import ./fit { fits }
import ./gaps { Candidate }
import ./needs { Need, is_for, must_match }
import ./plan { Plan }
import ./planner
import ./register { Register }
import ./sewing { altered_for }
import ./show { Show }
import ./wardrobe { Piece, PieceId }

const longest_list = 8

// Each trial plans the whole show again, so there's a limit to keep the page quick.
const most_trials = 24

// `fills` has the places in the plan of the gaps that close, once those listed before it are done.
pub data Alteration { key id: PieceId, before: Piece, after: Piece, fills: List<Size> }

// An alteration that hasn't been tried yet. The lower its `doubt`, the sooner it's tried.
data Idea { gap: Size, id: PieceId, after: Piece, doubt: (Int, Int) }

// An idea is only listed if planning the show with it closes a gap, and opens none.
pub fn suggest(register: Register, show: Show, plan: Plan) -> List<Alteration> {
  var sewn = copy register, given = copy plan.given
  var found = List<Alteration>(), tried = List<(PieceId, Piece)>()
  for idea in ideas_for(plan) {
    if found.size == longest_list or tried.size == most_trials { break }
    if given[idea.gap] is not none or found.any(it => it.id == idea.id) { continue }
    if tried.has((idea.id, idea.after)) { continue }
    tried.push((idea.id, idea.after))

    before = replace(edit sewn.pieces[idea.id], idea.after)
    trial = planner.plan_show(sewn, show).given
    fills = gaps_closed(given, trial)
    if fills.is_empty() or not gaps_closed(trial, given).is_empty() {
      sewn.pieces[idea.id] = before
    } else {
      found.push(Alteration { id: idea.id, before, after: idea.after, fills })
      given = trial
    }
  }

  found
}

fn gaps_closed(before: [PieceId?], after: [PieceId?]) -> List<Size> {
  var closed = List<Size>()
  for at, id in before {
    if id is none and after[at] is not none { closed.push(at) }
  }

  closed
}

fn ideas_for(plan: Plan) -> List<Idea> {
  var ideas = List<Idea>()
  for gap, need in plan.needs {
    if plan.given[gap] is not none or need.pin is not none { continue }

    candidates = gaps.candidates(plan, gap)
    ideas.append(ideas_to_fit(plan, gap, gap, candidates))

    // Altering a spare for someone else may free the piece that they're in.
    for candidate in candidates {
      if candidate.obstacles is [only]
          and only.rival() is some(rival)
          and plan.given[rival] == candidate.id
          and plan.needs[rival].pin is none {
        ideas.append(ideas_to_fit(plan, gap, rival, gaps.candidates(plan, rival)))
      }
    }
  }

  ideas.sort_by(idea => idea.doubt)
  ideas
}

// Ways to make one of the candidates fit the need at `at`, in the hope of closing `gap`.
fn ideas_to_fit(plan: Plan, gap: Size, at: Size, candidates: [Candidate]) -> List<Idea> {
  need = plan.needs[at]
  candidates.filter_map(candidate => {
    before = plan.pieces[candidate.id]
    if before.is_in_repair or fits(before.ranges, need.body) { return none }

    after = try altered_for(before, need.body)
    if spoils_a_pin(plan, candidate.id, after) or not can_complete_outfit(plan, need, after) {
      return none
    }

    // A piece that someone is wearing is the likeliest to be missed.
    clashes = candidate.obstacles.count(it => it.rival() is not none)
    doubt = clashes * 4
      + (if at == gap { 0 } else { 2 })
      + (if plan.given.has(candidate.id) { 1 } else { 0 })
    Idea { gap, id: candidate.id, after, doubt: (doubt, before.allowance - after.allowance) }
  })
}

// A pinned piece stays on its dancer whatever its size, so planning again wouldn't notice this.
fn spoils_a_pin(plan: Plan, id: PieceId, after: Piece) -> Bool {
  plan.needs.any(need => need.pin == id and not fits(after.ranges, need.body))
}

// There's no use in sewing a skirt whose set has no blouse that the dancer could ever wear.
fn can_complete_outfit(plan: Plan, need: Need, piece: Piece) -> Bool {
  partners = plan.needs.filter(other => {
    other.slot.dancer == need.slot.dancer and other.slot != need.slot and must_match(need, other)
  })

  partners.all(partner => plan.pieces.any((id, other) => {
    other.set is not none
      and other.set == piece.set
      and (partner.pin == id
        or (is_for(other, partner.slot) and altered_for(other, partner.body) is not none))
  }))
}
