// Settles who goes without when there aren't enough pieces. Unlike the rest of the search, a pass
// takes a piece from someone even if there's nothing else for them to wear.
import ./draft { Draft }

data Gift { need: Size, piece: Size }

// Pieces for one dancer, and how many more gaps there would be if they were passed.
data Pass { gifts: List<Gift> = [], gaps: Int = 0 }

fn Pass.joined_with(self, other: Pass) -> Pass {
  Pass { gifts: @gifts + other.gifts, gaps: @gaps + other.gaps }
}

// Fills each gap that disturbs nobody, with the very piece that a Plan would. Passing then starts
// from the plan that there would be without it, and so can't end with more gaps.
pub fn give_leftovers(edit draft: Draft) {
  for need in 0..draft.needs.size {
    if draft.worn[need] is not none { continue }
    gifts = draft.choices[need].map(it => Gift { need, piece: it.piece })
    gift = gifts.filter(it => in_the_way(draft, it).is_empty()).min_by(it => it.piece) else continue
    hand_over(edit draft, [gift])
  }
}

// Passes pieces to those who have gaps, until no pass is worthwhile. Returns whether it made any.
pub fn pass_pieces(edit draft: Draft) -> ignorable Bool {
  roles = List
    .filled_by(draft.needs.size, need => Size(need))
    .group_by(need => (draft.needs[need].slot.dancer, draft.needs[need].slot.costume))

  first = shortfall(draft)
  var last = first
  loop {
    decreases last

    for _, role in roles {
      dances = role.group_by(need => draft.needs[need].position)
      if dances.size > 1 { pass_for(edit draft, role) }
      for _, outfit in dances { pass_for(edit draft, outfit) }
    }

    now = shortfall(draft)
    if now >= last { return now < first }
    last = now
  }
}

// Each pass lowers this, so passing needs no limit on its rounds.
fn shortfall(draft: Draft) -> Size { draft.worn.count(piece => piece is none) }

// `needs` are all that a dancer has in one costume, for one dance or for several.
fn pass_for(edit draft: Draft, needs: [Size]) {
  unpinned = needs.filter(need => not draft.is_pinned(need))
  if unpinned.all(need => draft.worn[need] is not none) { return }

  kinds = unpinned.group_by(need => draft.needs[need].slot.kind).values()
  matched = kinds.filter(places => draft.needs[places[0]].matching != :free)
  if matched.size > 1 {
    sets = matched
      .flat_map(places => offers_for(draft, places))
      .group_by(offer => draft.set_of[offer[0].piece])
    outfits = sets.values().map(offers => best_outfit(edit draft, offers))
    make_best(edit draft, outfits)
  }

  for places in kinds {
    singles = offers_for(draft, places).map(offer => weigh(edit draft, offer))
    make_best(edit draft, singles)
  }
}

fn make_best(edit draft: Draft, passes: [Pass]) {
  best = passes.filter(it => it.gaps < 0).min_by(it => it.gaps) else return
  hand_over(edit draft, best.gifts)
}

// An offer is one piece, for each of these places that no pin keeps it from. They're all one
// dancer's for one kind, so the same pieces suit them.
fn offers_for(draft: Draft, places: [Size]) -> List<List<Gift>> {
  offers = draft.choices[places[0]].map(choice => {
    places
      .map(need => Gift { need, piece: choice.piece })
      .filter(gift => not in_the_way(draft, gift).any(other => draft.is_pinned(other)))
  })

  offers.filter(offer => not offer.is_empty())
}

// The best outfit that can be made from one set's offers. Once the other sets are out of the way,
// no kind of piece affects another, so there's no need to try them in every combination.
fn best_outfit(edit draft: Draft, offers: [List<Gift>]) -> Pass {
  mark = draft.mark()
  var outfit = Pass {}
  for gift in offers.flatten() { outfit.gaps += move_to_set(edit draft, gift) }

  for _, alike in offers.group_by(offer => draft.needs[offer[0].need].slot.kind) {
    ways = [Pass {}] + alike.map(offer => weigh(edit draft, offer))
    if ways.min_by(it => it.gaps) is some(way) { outfit = outfit.joined_with(way) }
  }

  draft.rewind(mark)
  outfit
}

fn weigh(edit draft: Draft, gifts: [Gift]) -> Pass {
  mark = draft.mark()
  gaps = hand_over(edit draft, gifts)
  draft.rewind(mark)
  Pass { gifts, gaps }
}

// Whoever is in the way goes without.
fn hand_over(edit draft: Draft, gifts: [Gift]) -> ignorable Int {
  var gaps = 0
  for gift in gifts {
    gaps += move_to_set(edit draft, gift)
    for rival in draft.rivals(gift.need, gift.piece) { gaps += dress(edit draft, rival, none) }
    gaps += dress(edit draft, gift.need, gift.piece)
  }

  gaps
}

// Takes away what wouldn't match a gift, from its dancer or from their whole line.
fn move_to_set(edit draft: Draft, gift: Gift) -> Int {
  var gaps = 0
  for need in mismatched(draft, gift) { gaps += dress(edit draft, need, none) }
  draft.choose_set_of(gift.need, gift.piece)
  gaps
}

fn in_the_way(draft: Draft, gift: Gift) -> List<Size> {
  draft.rivals(gift.need, gift.piece) + mismatched(draft, gift)
}

fn mismatched(draft: Draft, gift: Gift) -> List<Size> {
  draft.groups[draft.group_of[gift.need]].members.filter(need => {
    draft.worn[need] is some(piece) and draft.set_of[piece] != draft.set_of[gift.piece]
  })
}

fn dress(edit draft: Draft, need: Size, piece: Size?) -> Int {
  was_gap = draft.worn[need] is none
  draft.wear(need, piece)
  Int(piece is none) - Int(was_gap)
}
