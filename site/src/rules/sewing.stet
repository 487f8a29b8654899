// What a needle can do for one piece.
import ./fit { Body, Centimeters, Measure, Ranges, Span }
import ./promises { takes_in }
import ./wardrobe { Piece, PieceId }

// Whether only the ranges have changed, each without widening, by no more allowance than is used
// up.
pub spec fn is_within_allowance(before: Piece, after: Piece) -> Bool {
  identical(after, Piece { ..before, ranges: after.ranges, allowance: after.allowance })
    and after.allowance <= before.allowance
    and (every measure, _ in after.ranges { before.ranges.has(measure) })
    and every measure, span in before.ranges {
      after.ranges.get(measure) is some(moved)
        and moved.high - moved.low == span.high - span.low
        and (moved.low - span.low).abs() <= before.allowance - after.allowance
    }
}

// Moves each of a piece's ranges just far enough to take in a body. Sewing moves a range without
// widening it, and uses up allowance. This is none if there isn't enough, or a size isn't known.
pub fn altered_for(piece: Piece, body: Body) -> Piece? {
  claim if result is some(altered) { takes_in(altered.ranges, body) }
  claim if result is some(altered) { is_within_allowance(piece, altered) }
  claim (result is not none) == every measure, span in piece.ranges {
    body.get(measure) is some(size)
      and span.low - piece.allowance <= size <= span.high + piece.allowance
  }

  var ranges = Ranges(), used = 0
  for measure, span in piece.ranges {
    shift = span.excess(try body.get(measure))
    if shift.abs() > piece.allowance { return none }

    low = try Centimeters.of(span.low + shift)
    high = try Centimeters.of(span.high + shift)
    ranges[measure] = Span { low, high }
    used = max(used, shift.abs())
  }

  Piece { ..piece, ranges, allowance: piece.allowance - used }
}

// One piece on a ticket.
pub type Sewing { pub readonly id: PieceId, pub readonly before: Piece, pub readonly after: Piece }
  claim is_within_allowance(@before, @after)

pub fn sewing_for(id: PieceId, before: Piece, body: Body) -> Sewing? {
  claim if result is some(it) {
    it.id == id and identical(it.before, before) and takes_in(it.after.ranges, body)
  }

  Sewing { id, before, after: try altered_for(before, body) }
}

// One line of the seamstress's ticket. A positive `shift` makes the piece larger.
pub data Stitch { key measure: Measure, shift: Int, after: Span }

pub fn stitches(before: Piece, after: Piece) -> List<Stitch> {
  // The seamstress is told of each range that moves, and by just how much.
  claim every measure: Measure {
    if before.ranges.get(measure) is some(span) and after.ranges.get(measure) is some(moved) {
      span.low == moved.low
        or result.has(Stitch { measure, shift: moved.low - span.low, after: moved })
    }
  }

  claim every it in result {
    after.ranges.get(it.measure) == it.after
      and before.ranges.get(it.measure) is some(span)
      and it.after.low == span.low + it.shift
  }

  Measure.all.filter_map(measure => {
    span = try after.ranges.get(measure)
    shift = span.low - (try before.ranges.get(measure)).low
    if shift == 0 { none } else { Stitch { measure, shift, after: span } }
  })
}

test "a skirt is let out as far as its allowance goes" {
  var piece = Piece { tag: "J-1", kind: :skirt, allowance: 3 }, body = Body()
  piece.ranges[:waist] = Span { low: 60, high: 66 }
  piece.ranges[:height] = Span { low: 160, high: 170 }
  body[:waist] = 69
  expect altered_for(piece, body) is none

  body[:height] = 158
  altered = altered_for(piece, body) else panic("there's enough allowance")
  expect altered.allowance == 0
  expect stitches(piece, altered) == [
    Stitch { measure: :height, shift: -2, after: Span { low: 158, high: 168 } },
    Stitch { measure: :waist, shift: 3, after: Span { low: 63, high: 69 } },
  ]

  body[:waist] = 70
  expect altered_for(piece, body) is none
}
