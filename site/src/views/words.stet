// Puts pieces and plans into words. Whatever speaks of a plan is given that plan's report, which
// may be the open show's or a preview's. Each `at` is a need's place in that plan.
import unicode
import ../clock
import ../rules/fit { Measure, Ranges, Span }
import ../rules/gaps { Flaw, Obstacle }
import ../rules/missed_handovers { MissedHandover }
import ../rules/report { Report }
import ../rules/rushes { Rush }
import ../rules/wardrobe { Dye, Kind, Piece }

pub fn noun(kind: Kind) -> Text { unicode.lower(kind.label) }

pub fn kind_at(report: Report, at: Size) -> Text { noun(report.plan.needs[at].slot.kind) }

// Such as "Ana's skirt in La Negra".
pub fn place_at(report: Report, at: Size) -> Text {
  "{report.dancer_at(at)}'s {kind_at(report, at)} in {report.dance_at(at)}"
}

// Such as "Pink skirt".
pub fn look(dye: Dye, kind: Kind) -> Text { "{dye.label} {noun(kind)}" }

pub fn look_of(piece: Piece) -> Text { look(piece.dye, piece.kind) }

pub fn span_text(span: Span) -> Text {
  if span.low == span.high { "{span.low}" } else { "{span.low}–{span.high}" }
}

pub fn ranges_text(ranges: Ranges) -> Text {
  parts = Measure.all.filter_map(measure => "{measure.name} {span_text(try ranges.get(measure))}")
  if parts.is_empty() { "one size" } else { parts.join(", ") }
}

// Such as "a, b and c".
pub fn listed(items: [Text]) -> Text {
  if items.size < 2 { return items.join("") }
  "{items[..items.size - 1].join(", ")} and {items[items.size - 1]}"
}

// Says what keeps a piece from the need at `at`, as whole sentences.
pub fn explain(report: Report, at: Size, obstacles: [Obstacle]) -> Text {
  var reasons = Reasons { name: report.dancer_at(at) }
  for obstacle in obstacles {
    match obstacle {
      :flaw(flaw) => reasons.add(flaw)
      :on_stage(other) => reasons.sentences.push("{report.dancer_at(other)} has it in this dance.")
      :too_quick(other, seconds, needed) => reasons.sentences.push(
        "{report.dancer_at(other)} has it in {report.dance_at(other)}, which leaves {clock.write(seconds)} for a handover that takes {clock.write(needed)}."
      )
      // A whole line can be in another set, and saying so once is enough.
      :other_set(other) => if obstacles.first_where(it => it is :other_set(_)) == obstacle {
        reasons.sentences.push("It doesn't match {report.piece_at(other)?.tag else "the rest"}.")
      }
    }
  }

  reasons.joined()
}

// Says what's wrong with a piece for the dancer of this name, which takes no plan.
pub fn explain_flaws(name: Str, flaws: [Flaw]) -> Text {
  var reasons = Reasons { name }
  for flaw in flaws { reasons.add(flaw) }
  reasons.joined()
}

// Why a dancer can't have a piece. All its wrong sizes share one sentence, which comes first.
data Reasons { name: Text, sizes: List<Text> = [], sentences: List<Text> = [] }

fn Reasons.add(edit self, flaw: Flaw) {
  match flaw {
    :misfit(:off(measure, excess)) => @sizes.push(misfit_text(measure, excess))
    :misfit(:unmeasured(measure)) => @sentences.push("{@name} has no {measure.name} measurement.")
    :in_repair => @sentences.push("It's in repair.")
    :other_costume => @sentences.push("It's no longer in the costume.")
  }
}

fn Reasons.joined(self) -> Text {
  var all = @sentences
  if not @sizes.is_empty() { all.insert(0, "It's {listed(@sizes)}.") }
  all.join(" ")
}

table misfit_text(measure: Measure, excess: Int) -> Text {
  :height | 1.. => "{excess} cm too short"
  :height | _   => "{-excess} cm too long"
  _       | 1.. => "{excess} cm too tight at the {measure.name}"
  _       | _   => "{-excess} cm too loose at the {measure.name}"
}

// What Handovers or a preview says of a problem.
pub data Notice { headline: Text, detail: Text }

pub fn too_quick_notice(report: Report, handover: MissedHandover) -> Notice {
  MissedHandover { from, to, seconds, needed, .. } = handover
  tag = report.register.pieces[handover.piece].tag
  loss = handover.makes_way_for.map(gap => {
    " That leaves {report.dancer_at(gap)} with no {kind_at(report, gap)}."
  })

  Notice {
    headline: "{tag} can't get from {report.dancer_at(from)} to {report.dancer_at(to)} in time.",
    detail: "There's {clock.write(seconds)} between {report.dance_at(from)} and {report.dance_at(to)}, and it takes {clock.write(needed)}.{loss else ""}",
  }
}

pub fn rush_notice(report: Report, rush: Rush) -> Notice {
  at = rush.outfit.needs[0]
  tags = rush.late.map(cue => report.register.pieces[cue.handover.piece].tag)
  Notice {
    headline: "{report.dancer_at(at)} has only {clock.write(rush.time_off_stage())} off stage before {report.dance_at(at)}.",
    detail: "That's too little to change into {listed(tags)}.",
  }
}
