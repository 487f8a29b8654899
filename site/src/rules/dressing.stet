// Dresses the places that a cover or a swap leaves open. Like the search, it only proposes, and a
// Plan decides. Unlike it, this never moves anyone else, so it can weigh the few open places all
// together, and is quick enough to run for everyone who could step in.
import ./needs { Need, can_share, must_match, time_between }
import ./plan { are_at_odds }
import ./register { Register }
import ./search/draft { distance_from_middle }
import ./wardrobe { CostumeId, DancerId, Kind, PieceId }

// These aims aren't the search's, since they put an inherited piece ahead of one that was worn
// before, and take no notice of the latest. Each outweighs any likely amount of those below it.
const cost_of_gap = 1_000_000_000_000
const cost_of_hurried_change = 1_000_000_000
const cost_unless_inherited = 1_000_000
const cost_unless_worn_before = 1_000
const cost_of_another_piece = 2
const cost_of_sharing = 1

// The most ways of dressing some places that are carried on to the next. While there are no more
// than this, the best is never missed.
const most_ways = 100

// Each Size here is a need's place in `needs`.
type Fitting {
  register: read Register,
  needs: [Need],
  worn: List<PieceId?>,
  wearers: Map<PieceId, List<Size>> = Map(),
  by_dance: Map<Size, List<Size>>,
  by_dancer: Map<DancerId, List<Size>>,
  stock: Map<(CostumeId, Kind), List<PieceId>>,
  inherited: Map<Size, PieceId>,
}

// Dresses the places that have no pin. Those that go first have their choice of the free pieces.
// `inherited` has the piece that a place should get if it can, such as an absent dancer's.
pub fn around_pins(
  register: Register,
  wanted: [Need],
  goes_first: fn(Need) -> Bool,
  take inherited: Map<Size, PieceId> = Map(),
) -> List<PieceId?> {
  places = List.filled_by(wanted.size, at => Size(at))
  open = places.filter(at => wanted[at].pin is none)
  var fitting = Fitting {
    register,
    needs: wanted,
    worn: List.filled(wanted.size, none),
    by_dance: places.group_by(at => wanted[at].position),
    by_dancer: places.group_by(at => wanted[at].slot.dancer),
    stock: stock_in(register),
    inherited,
  }

  for at, need in wanted { fitting.wear(at, need.pin) }
  fitting.dress(open.filter(at => goes_first(wanted[at])))
  fitting.dress(open.filter(at => not goes_first(wanted[at])))
  fitting.worn
}

fn stock_in(register: Register) -> Map<(CostumeId, Kind), List<PieceId>> {
  var stock = Map<(CostumeId, Kind), List<PieceId>>()
  for id, piece in register.pieces {
    for costume in piece.costumes { stock.get_or_insert((costume, piece.kind), []).push(id) }
  }

  stock
}

fn Fitting.wear(edit self, at: Size, piece: PieceId?) {
  @worn[at] = piece
  if piece is some(id) { @wearers.get_or_insert(id, []).push(at) }
}

// An open need, with the pieces that are free for it. `neighbors` are its dancer's places for the
// same kind in their last dance and their next, where there's too little time to change.
data Opening { at: Size, pieces: List<PieceId>, neighbors: List<Size> }

fn Fitting.dress(edit self, open: [Size]) {
  openings = open.filter_map(at => {
    pieces = @free_for(at)
    if pieces.is_empty() { none } else { Opening { at, pieces, neighbors: @neighbors_of(at) } }
  })

  for knot in @knots_in(openings) {
    for step, piece in @best_for(knot) { @wear(knot[step].at, piece) }
  }
}

// The most comfortable comes first.
fn Fitting.free_for(self, at: Size) -> List<PieceId> {
  need = @needs[at]
  alike = @stock.get((need.slot.costume, need.slot.kind)) else return []
  free = alike.filter(id => {
    need.accepts(@register.pieces[id])
      and not (@wearers.get(id) is some(others) and @is_kept_out(at, id, others))
      and not @is_kept_out(at, id, @by_dance[need.position])
  })

  free.sorted_by(id => distance_from_middle(@register.pieces[id], need.body))
}

fn Fitting.is_kept_out(self, at: Size, id: PieceId, others: [Size]) -> Bool {
  others.any(other => @clashes(at, id, other, @worn[other]))
}

fn Fitting.clashes(self, at: Size, piece: PieceId?, other: Size, worn: PieceId?) -> Bool {
  piece is some(one)
    and worn is some(rival)
    and are_at_odds(@register.pieces, @needs[at], one, @needs[other], rival)
}

fn Fitting.neighbors_of(self, at: Size) -> List<Size> {
  need = @needs[at]
  own = @by_dancer[need.slot.dancer]
  positions = own.map(it => @needs[it].position)
  (last, next) = (
    positions.last_where(it => it < need.position),
    positions.first_where(it => it > need.position),
  )
  own.filter(it => {
    (last == @needs[it].position or next == @needs[it].position)
      and @needs[it].slot.kind == need.slot.kind
      and time_between(need, @needs[it]) < need.changing_time
  })
}

// Whether the choice for one opening bears on the choice for the other.
fn Fitting.are_tied(self, a: Opening, b: Opening) -> Bool {
  a.neighbors.has(b.at)
    or must_match(@needs[a.at], @needs[b.at])
    or (not can_share(@needs[a.at], @needs[b.at]) and a.pieces.any(id => b.pieces.has(id)))
}

// Parts the openings into groups that have no bearing on each other, each in the program's order.
fn Fitting.knots_in(self, openings: [Opening]) -> List<List<Opening>> {
  var knot_of = List.filled_by(openings.size, it => Size(it))
  for later in 0..openings.size {
    for earlier in 0..later {
      (kept, joined) = (copy knot_of[earlier], copy knot_of[later])
      if kept != joined and @are_tied(openings[earlier], openings[later]) {
        knot_of = knot_of.map(it => if it == joined { kept } else { it })
      }
    }
  }

  steps = List.filled_by(openings.size, it => Size(it))
  steps.group_by(it => knot_of[it]).map((_, knot) => knot.map(it => openings[it]))
}

// A piece, or none for a gap. `ahead` is the least that the dancer's next dances would then cost,
// for as long as there's no time to change.
data Option { piece: PieceId?, cost: Int, ahead: Int }

fn hurry(one: PieceId?, other: PieceId?) -> Int {
  if one is some(a) and other is some(b) and a != b { cost_of_hurried_change } else { 0 }
}

// What a piece costs beside all that's worn so far.
fn Fitting.cost_of(self, opening: Opening, id: PieceId) -> Int {
  dancer = @needs[opening.at].slot.dancer
  var cost = opening.neighbors.sum(it => hurry(id, @worn[it]))
  if @inherited.get(opening.at) != id { cost += cost_unless_inherited }
  if not @register.dancers[dancer].wore.has(id) { cost += cost_unless_worn_before }

  others = @wearers.get(id) else return cost + cost_of_another_piece
  if others.any(it => @needs[it].slot.dancer == dancer) { return cost }
  cost + cost_of_another_piece + cost_of_sharing
}

fn Fitting.options_for(self, knot: [Opening]) -> List<List<Option>> {
  var options = List<List<Option>>.filled(knot.size, [])
  for step, opening in reverse knot {
    next = knot.find_where(it => it.at > opening.at and opening.neighbors.has(it.at))
    costs = opening.pieces.map(id => (some(id), @cost_of(opening, id))) + [(none, cost_of_gap)]
    options[step] = costs.map(((piece, cost)) => {
      after = next else return Option { piece, cost, ahead: 0 }
      ahead = options[after].map(it => hurry(piece, it.piece) + it.cost + it.ahead).min()
      Option { piece, cost, ahead: ahead else panic("a gap is always an option") }
    })
  }

  options
}

// One way to dress the first openings of a knot. Its cost counts what's known to be ahead.
data Way { options: List<Option> = [], cost: Int = 0 }

// Goes through the openings in order. Of the ways that leave the rest with the same choices, only
// the cheapest has to go on.
fn Fitting.best_for(self, knot: [Opening]) -> List<PieceId?> {
  options = @options_for(knot)
  last_ties = knot.map(opening => knot.find_last_where(it => @are_tied(opening, it)))
  var ways: List<Way> = [Way {}], pending = List<Size>()
  for step, opening in knot {
    tied = pending.filter(it => @are_tied(knot[it], opening))
    previous = tied.first_where(it => opening.neighbors.has(knot[it].at))
    pending = (pending + [step]).filter(it => last_ties[it] is some(last) and last > step)

    var cheapest = Map<List<PieceId?>, Way>()
    for way in ways {
      for option in options[step] {
        if tied.any(it => @clashes(opening.at, option.piece, knot[it].at, way.options[it].piece)) {
          continue
        }

        var cost = way.cost + option.cost + option.ahead
        if previous is some(it) {
          cost += hurry(way.options[it].piece, option.piece) - way.options[it].ahead
        }

        bearing = pending.map(it => if it == step { option.piece } else { way.options[it].piece })
        if cheapest.get(bearing) is some(known) and known.cost <= cost { continue }
        cheapest[bearing] = Way { options: way.options + [option], cost }
      }
    }

    ways = cheapest.values().sorted_by(way => way.cost)
    ways.truncate(most_ways)
  }

  ways[0].options.map(option => option.piece)
}
