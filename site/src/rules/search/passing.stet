// The passes that sharing_out.stet makes when there aren't enough pieces. Unlike any other step of
// the search, a pass takes a piece from someone even if there's nothing else for them to wear.
import ./aims { Tally }
import ./draft { Draft, Neighbors }

data Gift { need: Size, piece: Size }

// Pieces for one dancer, and what passing them would add to the draft's counts.
data Pass { gifts: List<Gift> = [], effect: Tally = Tally {} }

fn Pass.joined_with(self, other: Pass) -> Pass {
  var effect = @effect
  effect.add(other.effect)
  Pass { gifts: @gifts + other.gifts, effect }
}

// Fills each gap that disturbs nobody, with the very piece that a Plan would. Passing then starts
// from the plan that there would be without it, and so can't end with more gaps.
pub fn give_leftovers(edit draft: Draft) {
  for need in 0..draft.needs.size {
    if draft.worn[need] is not none { continue }
    gifts = draft.choices[need].map(piece => Gift { need, piece })
    gift = gifts.filter(it => in_the_way(draft, it).is_empty()).min_by(it => it.piece) else continue
    hand_over(edit draft, [gift])
  }
}

// Passes pieces to those who have gaps, until no pass is worthwhile. Returns whether it made any.
pub fn pass_pieces(edit draft: Draft) -> ignorable Bool {
  roles = List
    .filled_by(draft.needs.size, need => Size(need))
    .group_by(need => (draft.needs[need].slot.dancer, draft.needs[need].slot.costume))

  first = shortfall(draft)
  var last = first
  loop {
    decreases (last.0, last.1)

    for _, role in roles {
      dances = role.group_by(need => draft.needs[need].position)
      if dances.size > 1 { pass_for(edit draft, role) }
      for _, outfit in dances { pass_for(edit draft, outfit) }
    }

    now = shortfall(draft)
    if now >= last { return now < first }
    last = now
  }
}

// The gaps, and the places that lack a piece that was worn before. Each pass lowers this, so
// passing needs no limit on its rounds.
fn shortfall(draft: Draft) -> (Size, Size) {
  places = List.filled_by(draft.needs.size, need => effect_of(draft, need))
  (places.count(it => it.gaps > 0), places.count(it => it.familiar == 0))
}

// `needs` are all that a dancer has in one costume, for one dance or for several.
fn pass_for(edit draft: Draft, needs: [Size]) {
  unpinned = needs.filter(need => not draft.is_pinned(need))
  if unpinned.all(need => draft.worn[need] is not none) { return }

  kinds = unpinned.group_by(need => draft.needs[need].slot.kind).values()
  matched = kinds.filter(places => draft.needs[places[0]].matching != :free)
  if matched.size > 1 {
    sets = matched
      .flat_map(places => offers_for(draft, places))
      .group_by(offer => draft.set_of[offer[0].piece])
    outfits = sets.values()
      .filter(offers => offers.any(offer => may_help(draft, offer)))
      .flat_map(offers => best_outfits(edit draft, offers))
    make_best(edit draft, outfits)
  }

  for places in kinds {
    singles = offers_for(draft, places)
      .filter(offer => may_help(draft, offer))
      .map(offer => weigh(edit draft, offer))
    make_best(edit draft, singles)
  }
}

// It saves time not to weigh what would neither fill a gap nor bring back a piece worn before.
fn may_help(draft: Draft, offer: [Gift]) -> Bool {
  offer.any(gift => {
    worn = draft.worn[gift.need] else return true
    draft.was_worn_before(gift.need, gift.piece) and not draft.was_worn_before(gift.need, worn)
  })
}

fn make_best(edit draft: Draft, passes: [Pass]) {
  best = passes.filter(it => it.effect.is_worthwhile()).min_by(it => it.effect.rank()) else return
  hand_over(edit draft, best.gifts)
}

// An offer is one piece, for each of these places that no pin keeps it from. They're all one
// dancer's for one kind, so the same pieces suit them.
fn offers_for(draft: Draft, places: [Size]) -> List<List<Gift>> {
  offers = draft.choices[places[0]].map(piece => {
    places
      .map(need => Gift { need, piece })
      .filter(gift => not in_the_way(draft, gift).any(other => draft.is_pinned(other)))
  })

  offers.filter(offer => not offer.is_empty())
}

// The best outfits that can be made from one set's offers. Once the other sets are out of the way,
// no kind of piece affects another, so there's no need to try them in every combination.
fn best_outfits(edit draft: Draft, offers: [List<Gift>]) -> List<Pass> {
  mark = draft.mark()
  var effect = Tally {}
  for gift in offers.flatten() { effect.add(move_to_set(edit draft, gift)) }

  var outfits: List<Pass> = [Pass { effect }]
  for _, alike in offers.group_by(offer => draft.needs[offer[0].need].slot.kind) {
    ways = [Pass {}] + alike.map(offer => weigh(edit draft, offer))
    outfits = unbeaten(outfits.flat_map(outfit => ways.map(way => outfit.joined_with(way))))
  }

  draft.rewind(mark)
  outfits
}

// The passes with the fewest gaps. Of those, one with more hurried changes is kept if it has more
// that was worn before, since the outfit's next piece may do away with as many.
fn unbeaten(passes: [Pass]) -> List<Pass> {
  var kept = List<Pass>()
  for pass in passes.sorted_by(it => it.effect.rank()) {
    (gaps, familiar) = (pass.effect.gaps, pass.effect.familiar)
    if kept.all(it => gaps == it.effect.gaps and familiar > it.effect.familiar) { kept.push(pass) }
  }

  kept
}

fn weigh(edit draft: Draft, gifts: [Gift]) -> Pass {
  mark = draft.mark()
  effect = hand_over(edit draft, gifts)
  draft.rewind(mark)
  Pass { gifts, effect }
}

// Whoever is in the way goes without.
fn hand_over(edit draft: Draft, gifts: [Gift]) -> ignorable Tally {
  var effect = Tally {}
  for gift in gifts {
    effect.add(move_to_set(edit draft, gift))
    for rival in draft.rivals(gift.need, gift.piece) { effect.add(dress(edit draft, rival, none)) }
    effect.add(dress(edit draft, gift.need, gift.piece))
  }

  effect
}

// Takes away what wouldn't match a gift, from its dancer or from their whole line.
fn move_to_set(edit draft: Draft, gift: Gift) -> Tally {
  var effect = Tally {}
  for need in mismatched(draft, gift) { effect.add(dress(edit draft, need, none)) }
  draft.choose_set_of(gift.need, gift.piece)
  effect
}

fn in_the_way(draft: Draft, gift: Gift) -> List<Size> {
  draft.rivals(gift.need, gift.piece) + mismatched(draft, gift)
}

fn mismatched(draft: Draft, gift: Gift) -> List<Size> {
  draft.groups[draft.group_of[gift.need]].members.filter(need => {
    draft.worn[need] is some(piece) and draft.set_of[piece] != draft.set_of[gift.piece]
  })
}

fn dress(edit draft: Draft, need: Size, piece: Size?) -> Tally {
  before = effect_of(draft, need)
  draft.wear(need, piece)
  var effect = effect_of(draft, need)
  effect.add(before, sign: -1)
  effect
}

// What one need adds to the draft's counts, with all the others as they are.
fn effect_of(draft: Draft, need: Size) -> Tally {
  piece = draft.worn[need] else return Tally { gaps: 1 }
  Neighbors { before, after } = draft.neighbors[need]
  Tally {
    hurried: Int(draft.differs(before, piece)) + Int(draft.differs(after, piece)),
    familiar: Int(draft.was_worn_before(need, piece)),
  }
}
