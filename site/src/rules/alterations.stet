// Looks for alterations that would fill a show's gaps. It only proposes, and a Worklist decides.
import time
import ./fit { fits }
import ./gaps { Candidate }
import ./needs { Need, is_for, matched_with, must_match }
import ./plan { Plan, is_eligible }
import ./planner
import ./register { Register }
import ./sewing { Sewing, altered_for, sewing_for }
import ./show { Show }
import ./wardrobe { Piece, PieceId }
import ./warnings
import ./worklist { Alteration, Worklist, are_distinct, is_sound, keeps_its_word, with_sewn }

const longest_list = 8

// Each trial plans the show again, so there are limits to keep the page quick. Single pieces
// are tried first, and leave the rest of the trials for outfits.
const most_single_trials = 24
const most_trials = 72

// An outfit that would still lack a piece is tried after those that would be whole.
const doubt_of_missing_piece = 1000

// An alteration that hasn't been tried yet. The lower its `doubt`, the sooner it's tried.
data Idea { gap: Size, pieces: List<Sewing>, doubt: (Int, Int) }

// The gaps that some pieces would close, after the first `listed` alterations. If a quick look
// showed no gain, there are none.
data Trial { pieces: List<Sewing>, listed: Size, fills: List<Size> }

// The list so far, and all that has been tried for it.
type Workroom { list: Worklist, today: time.Date, trials: List<Trial> = [] }

pub fn suggest(register: Register, show: Show, plan: Plan, today: time.Date) -> List<Alteration> {
  proved require planner.is_plan_for(plan, register, show)
  claim terminates
  claim result.size <= 8

  // Done in this order, each ticket closes just the gaps that it names, and opens none. Each of its
  // pieces is then worn by someone it didn't fit before.
  claim every at in 0..result.size { keeps_its_word(register, show, result, at) }

  // Each piece is the register's own, is sewn for a dancer in this show, and is on one ticket.
  claim every ticket in result {
    every it in ticket.pieces { is_sound(it, register, plan.needs) }
  }

  claim are_distinct(result.flat_map(ticket => ticket.pieces))

  var room = Workroom { list: Worklist(register, show, plan), today }
  for idea in ideas_for(plan, open_gaps(plan)) {
    if room.list.tickets.size == longest_list or room.trials.size == most_single_trials { break }
    if room.list.plan.given[idea.gap] is not none or room.is_listed(idea) or room.was_tried(idea) {
      continue
    }

    if not room.filled_by(idea.pieces).is_empty() { room.offer(idea.pieces) }
  }

  for _ in room.list.tickets.size..longest_list {
    pieces = room.next_for_outfit() else break
    if not room.offer(pieces) { break }
  }

  room.list.tickets
}

// Returns whether the list grew. A single piece that would spoil a pin gives way to those that
// wouldn't, and is only listed for the gaps that they leave.
fn Workroom.offer(edit self, pieces: [Sewing]) -> ignorable Bool {
  claim @list.tickets.size <= max(old @list.tickets.size, longest_list)

  listed = copy @list.tickets.size
  may_give_way = pieces.size == 1 and @spoils_other_show(pieces)
  for size in listed..longest_list {
    invariant @list.tickets.size == size

    if may_give_way and @offer_in_place_of(pieces) { continue }
    @list.offer(pieces)
    break
  }

  @list.tickets.size > listed
}

// Lists a harmless single piece for any of the same gaps. These tries don't count as trials, so
// that a pin in another show never costs a later gap its ticket.
fn Workroom.offer_in_place_of(edit self, pieces: [Sewing]) -> Bool {
  fills = @list.filled_by(pieces)
  from_outfits = outfit_ideas(@list.plan, fills).sorted_by(idea => idea.doubt)
  for idea in ideas_for(@list.plan, fills) + from_outfits {
    if idea.pieces.size > 1 or @is_listed(idea) or @spoils_other_show(idea.pieces) { continue }
    if @list.filled_by(idea.pieces).any(gap => fills.has(gap)) and @list.offer(idea.pieces) {
      return true
    }
  }

  false
}

fn Workroom.spoils_other_show(self, pieces: [Sewing]) -> Bool {
  not warnings.spoiled_pins(@list.register, with_sewn(@list.register, pieces), @today).is_empty()
}

// The next pieces to list, found by thinking of each dancer's matching pieces together.
fn Workroom.next_for_outfit(edit self) -> List<Sewing>? {
  // An idea that failed before the latest ticket may work now, but new ones go first.
  ideas = outfit_ideas(@list.plan, open_gaps(@list.plan))
    .filter(idea => not @is_listed(idea))
    .sorted_by(idea => (@was_tried(idea), idea.doubt))

  for idea in ideas {
    if @trials.size >= most_trials { break }
    fills = @filled_by(idea.pieces)
    if not fills.has(idea.gap) { continue }
    if idea.pieces.size == 1 { return idea.pieces }

    // One piece is offered in place of several, if it fills any of the same gaps.
    parts = idea.pieces.map(it => Idea { ..idea, pieces: [it] })
    singles = parts.filter(it => is_worth_offering(@list.plan, it))
      + ideas.filter(it => it.pieces.size == 1 and fills.has(it.gap))
      + fills.flat_map(gap => ideas_to_free(@list.plan, gap, gaps.candidates(@list.plan, gap)))
    for single in singles {
      if @is_listed(single) { continue }
      if @filled_by(single.pieces).any(gap => fills.has(gap)) { return single.pieces }
    }

    if not parts.any(it => @filled_by(it.pieces).has(idea.gap)) {
      return @without_needless(idea.pieces, fills)
    }
  }

  none
}

// Leaves out any piece without which the same gaps are filled, since sewing uses up allowance.
fn Workroom.without_needless(edit self, pieces: [Sewing], fills: [Size]) -> List<Sewing> {
  var kept = pieces.list()
  for piece in pieces {
    rest = kept.filter(it => it.id != piece.id)
    if @filled_by(rest) == fills { kept = rest }
  }

  kept
}

// A piece is only ever on one ticket, so each ticket starts from its whole allowance.
fn Workroom.is_listed(self, idea: Idea) -> Bool {
  idea.pieces.any(piece => @list.tickets.any(ticket => ticket.pieces.any(it => it.id == piece.id)))
}

fn Workroom.was_tried(self, idea: Idea) -> Bool { @trials.any(it => it.pieces == idea.pieces) }

// The gaps that close if these pieces are sewn next. That takes a trial, unless it's had one.
fn Workroom.filled_by(edit self, pieces: [Sewing]) -> List<Size> {
  listed = @list.tickets.size
  known = @trials.find_where(it => it.listed == listed and it.pieces == pieces)
  if known is some(at) { return @trials[at].fills }

  is_hopeless = @trials.size >= most_single_trials and not @looks_better(pieces)
  fills = if is_hopeless { List<Size>() } else { @list.filled_by(pieces) }
  @trials.push(Trial { pieces, listed, fills })
  fills
}

// A quick look for the later trials, which plans only the costumes that the sewn pieces are for.
fn Workroom.looks_better(self, pieces: [Sewing]) -> Bool {
  costumes = pieces.flat_map(it => it.before.costumes)
  var part = copy @list.show
  for edit dance in part.dances { dance.cast.retain((_, costume) => costumes.has(costume)) }

  gaps_before = open_gaps(@list.plan).count(at => costumes.has(@list.plan.needs[at].slot.costume))
  open_gaps(planner.plan_show(with_sewn(@list.register, pieces), part)).size < gaps_before
}

// No sewing helps a gap that's pinned.
fn open_gaps(plan: Plan) -> List<Size> {
  var found = List<Size>()
  for at, need in plan.needs {
    if plan.given[at] is none and need.pin is none { found.push(at) }
  }

  found
}

// Ideas for altering a single piece.
fn ideas_for(plan: Plan, open: [Size]) -> List<Idea> {
  ideas = open.flat_map(gap => {
    candidates = gaps.candidates(plan, gap)
    ideas_to_fit(plan, gap, gap, candidates) + ideas_to_free(plan, gap, candidates)
  })

  ideas.sorted_by(idea => idea.doubt)
}

// Altering a spare for someone else may free the piece that they're in.
fn ideas_to_free(plan: Plan, gap: Size, candidates: [Candidate]) -> List<Idea> {
  var ideas = List<Idea>()
  for candidate in candidates {
    if candidate.obstacles is [only]
        and only.rival() is some(rival)
        and plan.given[rival] == candidate.id
        and plan.needs[rival].pin is none {
      ideas.append(ideas_to_fit(plan, gap, rival, gaps.candidates(plan, rival)))
    }
  }

  ideas
}

// Ideas for dressing a dancer who has a gap from one set, by sewing any of its pieces for them.
fn outfit_ideas(plan: Plan, open: [Size]) -> List<Idea> {
  open.flat_map(gap => {
    dancer = plan.needs[gap].slot.dancer
    outfit = matched_with(plan.needs, gap).filter(at => plan.needs[at].slot.dancer == dancer)
    if outfit.size < 2 { return [] }

    candidates = Map.of(outfit, at => (at, gaps.candidates(plan, at)))
    var found = List<Idea>()
    for set in Set.of(candidates[gap].filter_map(it => plan.pieces[it.id].set)) {
      var ideas: List<Idea> = [Idea { gap, pieces: [], doubt: (0, 0) }]
      for at, all in candidates {
        ways = ways_to_meet(plan, gap, at, all.filter(it => plan.pieces[it.id].set == set))
        ideas = ideas.flat_map(idea => ways.map(way => idea.joined_with(way)))

        // The ways multiply with each kind, so those that could never get a trial are dropped.
        ideas.sort_by(idea => idea.doubt)
        ideas.truncate(most_trials)
      }

      found.append(ideas.filter(idea => is_worth_offering(plan, idea)))
    }

    found
  })
}

// One part of an outfit can be sewn, or taken as it is, or left out if it's missing already.
fn ways_to_meet(plan: Plan, gap: Size, at: Size, candidates: [Candidate]) -> List<Idea> {
  need = plan.needs[at]
  var ways = List<Idea>()
  as_it_is = candidates.filter(it => is_eligible(plan.pieces, need, it.id)).map(doubt_from_clashes)
  if as_it_is.min() is some(doubt) {
    ways.push(Idea { gap, pieces: [], doubt: (doubt, 0) })
  } else if at != gap and plan.given[at] is none {
    ways.push(Idea { gap, pieces: [], doubt: (doubt_of_missing_piece, 0) })
  }

  ways + ways_to_fit(plan, gap, at, candidates.filter(it => need.pin is none or need.pin == it.id))
}

fn Idea.joined_with(self, other: Idea) -> Idea {
  doubt = (@doubt.0 + other.doubt.0, @doubt.1 + other.doubt.1)
  Idea { gap: @gap, pieces: @pieces + other.pieces, doubt }
}

// A lone piece of an outfit is held to the same test as any other single piece.
fn is_worth_offering(plan: Plan, idea: Idea) -> Bool {
  match idea.pieces {
    [] => false
    [only] => can_complete_outfit(plan, plan.needs[idea.gap], only.after)
    else => true
  }
}

fn ideas_to_fit(plan: Plan, gap: Size, at: Size, candidates: [Candidate]) -> List<Idea> {
  ways_to_fit(plan, gap, at, candidates)
    .filter(idea => can_complete_outfit(plan, plan.needs[at], idea.pieces[0].after))
}

// Ways to make one of the candidates fit the need at `at`, in the hope of closing `gap`.
fn ways_to_fit(plan: Plan, gap: Size, at: Size, candidates: [Candidate]) -> List<Idea> {
  need = plan.needs[at]
  candidates.filter_map(candidate => {
    before = plan.pieces[candidate.id]
    if before.is_in_repair or fits(before.ranges, need.body) { return none }

    sewn = try sewing_for(candidate.id, before, need.body)
    if spoils_a_pin(plan, candidate.id, sewn.after) { return none }

    // A piece that someone is wearing is the likeliest to be missed.
    doubt = doubt_from_clashes(candidate)
      + (if at == gap { 0 } else { 2 })
      + (if plan.given.has(candidate.id) { 1 } else { 0 })
    Idea { gap, pieces: [sewn], doubt: (doubt, before.allowance - sewn.after.allowance) }
  })
}

fn doubt_from_clashes(candidate: Candidate) -> Int {
  candidate.obstacles.count(it => it.rival() is not none) * 4
}

// A pinned piece stays on its dancer whatever its size, so planning again wouldn't notice this.
fn spoils_a_pin(plan: Plan, id: PieceId, after: Piece) -> Bool {
  plan.needs.any(need => need.pin == id and not fits(after.ranges, need.body))
}

// There's no use in sewing a skirt whose set has no blouse that the dancer could ever wear.
fn can_complete_outfit(plan: Plan, need: Need, piece: Piece) -> Bool {
  partners = plan.needs.filter(other => {
    other.slot.dancer == need.slot.dancer and other.slot != need.slot and must_match(need, other)
  })

  partners.all(partner => plan.pieces.any((id, other) => {
    other.set is not none
      and other.set == piece.set
      and (partner.pin == id
        or (is_for(other, partner.slot) and altered_for(other, partner.body) is not none))
  }))
}
