// What a needle can do for one piece.
import ./fit { Body, Centimeters, Measure, Ranges, Span, fits }
import ./wardrobe { Piece, PieceId }

// Moves each of a piece's ranges just far enough to take in a body. Sewing moves a range without
// widening it, and uses up allowance. This is none if there isn't enough, or a size isn't known.
pub fn altered_for(piece: Piece, body: Body) -> Piece? {
  claim if result is some(altered) { fits(altered.ranges, body) }
  claim if result is some(altered) {
    every measure, before in piece.ranges {
      altered.ranges.get(measure) is some(after)
        and after.high - after.low == before.high - before.low
        and (after.low - before.low).abs() <= piece.allowance - altered.allowance
    }
  }

  var ranges = Ranges(), used = 0
  for measure, span in piece.ranges {
    shift = span.excess(try body.get(measure))
    if shift.abs() > piece.allowance { return none }

    low = try Centimeters.of(span.low + shift)
    high = try Centimeters.of(span.high + shift)
    ranges[measure] = Span { low, high }
    used = max(used, shift.abs())
  }

  Piece { ..piece, ranges, allowance: piece.allowance - used }
}

// One piece on a ticket.
pub type Sewing { pub readonly id: PieceId, pub readonly before: Piece, pub readonly after: Piece }
  // No range moves by more than the allowance that's used up.
  claim every measure, span in @before.ranges {
    @after.ranges.get(measure) is some(moved)
      and moved.high - moved.low == span.high - span.low
      and (moved.low - span.low).abs() <= @before.allowance - @after.allowance
  }

pub fn sewing_for(id: PieceId, before: Piece, body: Body) -> Sewing? {
  claim if result is some(it) { identical(it.before, before) and fits(it.after.ranges, body) }

  Sewing { id, before, after: try altered_for(before, body) }
}

// One line of the seamstress's ticket. A positive `shift` makes the piece larger.
pub data Stitch { key measure: Measure, shift: Int, after: Span }

pub fn stitches(before: Piece, after: Piece) -> List<Stitch> {
  Measure.all.filter_map(measure => {
    span = try after.ranges.get(measure)
    shift = span.low - (try before.ranges.get(measure)).low
    if shift == 0 { none } else { Stitch { measure, shift, after: span } }
  })
}

test "a skirt is let out as far as its allowance goes" {
  var piece = Piece { tag: "J-1", kind: :skirt, allowance: 3 }, body = Body()
  piece.ranges[:waist] = Span { low: 60, high: 66 }
  piece.ranges[:height] = Span { low: 160, high: 170 }
  body[:waist] = 69
  expect altered_for(piece, body) is none

  body[:height] = 158
  altered = altered_for(piece, body) else panic("there's enough allowance")
  expect altered.allowance == 0
  expect stitches(piece, altered) == [
    Stitch { measure: :height, shift: -2, after: Span { low: 158, high: 168 } },
    Stitch { measure: :waist, shift: 3, after: Span { low: 63, high: 69 } },
  ]

  body[:waist] = 70
  expect altered_for(piece, body) is none
}
