// The words that a cover and a swap share.
import ../clock
import ../rules/pins { Pin }
import ../rules/preview { Move }
import ../rules/racks { Outfit, QuickChange }
import ../rules/register { Register }
import ../rules/report { Report }
import ../rules/show { DanceId, Slot }
import ../rules/wardrobe { DancerId }
import ./words

// Such as "Eva's pin of F-1 in La Negra".
pub fn pin_text(report: Report, pin: Pin) -> Text {
  "{name_in(report, pin.slot)}'s pin of {report.register.pieces[pin.piece].tag} in {title_of(report, pin.slot.dance)}"
}

pub fn held_back_texts(report: Report, pins: [Pin]) -> List<Text> {
  pins.map(pin => "{pin_text(report, pin)} is held back.")
    + ["Settle {if pins.size == 1 { "it" } else { "them" }} first, under Gaps."]
}

// Such as "blouse B-1 and no skirt".
pub fn pieces_text(report: Report, outfit: Outfit) -> Text {
  words.listed(outfit.needs.map(at => {
    kind = words.kind_at(report, at)
    if report.piece_at(at) is some(piece) { "{kind} {piece.tag}" } else { "no {kind}" }
  }))
}

// A sentence for each outfit that has gaps.
pub fn gap_texts(report: Report, gaps: [Slot]) -> List<Text> {
  gaps.group_by(slot => (slot.dance, slot.dancer)).map((_, slots) => {
    lacks = words.listed(slots.map(slot => "no {words.noun(slot.kind)}"))
    "{name_in(report, slots[0])} would have {lacks} in {title_of(report, slots[0].dance)}."
  })
}

pub fn quick_change_text(report: Report, change: QuickChange) -> Text {
  (name, title) =
    (report.register.dancers[change.dancer].name, report.show.dances[change.position].title)
  "{name} would have a quick change of {clock.write(change.seconds)} before {title}."
}

pub fn move_text(register: Register, move: Move) -> Text {
  tag = register.pieces[move.piece].tag
  "{tag} goes from {rack_text(register, move.from)} to {rack_text(register, move.to)}."
}

fn rack_text(register: Register, dancer: DancerId?) -> Text {
  if dancer is some(id) { "{register.dancers[id].name}'s rack" } else { "the store" }
}

pub fn name_in(report: Report, slot: Slot) -> Text { report.register.dancers[slot.dancer].name }

pub fn title_of(report: Report, dance: DanceId) -> Text {
  report.show.dances.first_where(it => it.id == dance)?.title else panic("a dance is in its show")
}
