// Measurements, adjustable ranges, and whether one fits the other.

pub type Centimeters = Int where 1 <= it <= 300, "Use whole centimeters, from 1 to 300."

pub table Measure | label: Str {
  height          | "Height"
  chest           | "Chest"
  waist           | "Waist"
  hips            | "Hips"
  head            | "Head"
}

// What a garment's hooks, ties or hem can be set to without sewing. Both ends are included.
pub data Span { low: Centimeters, high: Centimeters } where low <= high

// A dancer may not have been measured everywhere, and a garment only has the ranges that matter.
pub type Body = Map<Measure, Centimeters>
pub type Ranges = Map<Measure, Span>

// How far `size` is above the span, or as a negative number, below it.
pub fn Span.excess(self, size: Centimeters) -> Int {
  claim (result == 0) == (@low <= size <= @high)
  claim @low + result <= size <= @high + result

  size - size.clamp(@low, @high)
}

// Nothing is guessed: a garment with a range for the waist doesn't fit an unmeasured waist.
pub fn fits(ranges: Ranges, body: Body) -> Bool {
  claim result == every measure, span in ranges {
    body.get(measure) is some(size) and span.low <= size <= span.high
  }

  ranges.all((measure, span) => body.get(measure) is some(size) and span.excess(size) == 0)
}

// One reason that a garment doesn't fit.
pub type Misfit = unmeasured(Measure) | off(measure: Measure, excess: Int)

pub fn misfits(ranges: Ranges, body: Body) -> List<Misfit> {
  claim result.is_empty() == fits(ranges, body)

  var found = List<Misfit>()
  for measure, span in ranges {
    invariant found.is_empty() == every done, it in ranges {
      _rest.has(done) or (body.get(done) is some(size) and it.low <= size <= it.high)
    }

    match body.get(measure).map(size => span.excess(size)) {
      none => found.push(:unmeasured(measure))
      some(0) => {}
      some(excess) => found.push(:off(measure, excess))
    }
  }

  found
}
