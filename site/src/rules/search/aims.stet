// What the search is after. These are its aims, and each comes ahead of all those below it:
//
// 1. The fewest gaps.
// 2. The fewest hurried changes.
// 3. The most places with a piece that their dancer wore before.
// 4. Of such pieces, those that were recorded most recently.
// 5. The fewest different pieces for each dancer.
// 6. The fewest pieces that are shared, and so have to be handed over.
//
// A Draft's score weighs them all as one number, which is quick to keep up, and judges most steps.
// But enough small gains could outweigh a large loss, so a Tally counts the first three exactly. A
// pass is judged by that alone. Putting a whole show or costume into its latest pieces is judged by
// a Standing, in which the score breaks a Tally's tie.

// The score's weights, one for each aim in order. Each outweighs any likely amount of those below.
pub const reward_for_need_met = 1_000_000_000_000
pub const cost_of_hurried_change = 3_000_000_000
pub const reward_for_worn_before = 10_000_000
pub const cost_of_age = 1_000
pub const cost_of_another_piece = 2
pub const cost_of_sharing = 1

// The counts for the first three aims. They're a whole draft's, or else what a step adds to those.
pub data Tally { gaps: Int = 0, hurried: Int = 0, familiar: Int = 0 }

pub fn Tally.add(edit self, other: Tally, sign: Int = 1) {
  @gaps += other.gaps * sign
  @hurried += other.hurried * sign
  @familiar += other.familiar * sign
}

// The lower this is, the better.
pub fn Tally.rank(self) -> (Int, Int, Int) { (@gaps, @hurried, -@familiar) }

// Whether a pass that adds this should be made. It takes more than a better rank, since nobody is
// left without just to spare another dancer a hurried change.
pub fn Tally.is_worthwhile(self) -> Bool {
  @gaps < 0 or (@gaps == 0 and @hurried <= 0 and @familiar > 0)
}

pub data Standing { tally: Tally, score: Int }

pub fn Standing.beats(self, other: Standing) -> Bool {
  (@tally.rank(), -@score) < (other.tally.rank(), -other.score)
}
