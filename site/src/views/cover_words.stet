// Puts a cover into words. These take their report, since a preview's isn't the open show's.
import ../clock
import ../rules/absence { Absence, Clash }
import ../rules/pins { Pin }
import ../rules/preview { Move }
import ../rules/racks { QuickChange }
import ../rules/register { Register }
import ../rules/report { Report }
import ../rules/show { Dance, DanceId, Slot }
import ../rules/wardrobe { DancerId }
import ./words

// Who has one of the absent dancer's dances.
pub fn choice_text(report: Report, absence: Absence, dance: Dance) -> Text {
  match absence.choice_in(report.register, dance) {
    :nobody => "Nobody"
    :stays => "{report.register.dancers[absence.dancer].name} stays"
    :substitute(id) => report.register.dancers[id].name
  }
}

// Such as "Eva's pin of F-1 in La Negra".
fn pin_text(report: Report, pin: Pin) -> Text {
  "{name_in(report, pin.slot)}'s pin of {report.register.pieces[pin.piece].tag} in {title_of(report, pin.slot.dance)}"
}

pub fn held_back_texts(report: Report, pins: [Pin]) -> List<Text> {
  pins.map(pin => "{pin_text(report, pin)} is held back.")
    + ["Settle {if pins.size == 1 { "it" } else { "them" }} first, under Gaps."]
}

pub fn old_pins_text(report: Report, dance: DanceId, dancer: DancerId) -> Text {
  "{report.register.dancers[dancer].name}'s old pins in {title_of(report, dance)}"
}

pub fn clash_text(report: Report, clash: Clash) -> Text {
  (rival, tag) = (clash.rival.slot, report.register.pieces[clash.rival.piece].tag)
  "{pin_text(report, clash.pin)} would apply again, and clash with {name_in(report, rival)}'s {tag} in {title_of(report, rival.dance)}."
}

// A sentence for each outfit that has gaps.
pub fn gap_texts(report: Report, gaps: [Slot]) -> List<Text> {
  gaps.group_by(slot => (slot.dance, slot.dancer)).map((_, slots) => {
    lacks = words.listed(slots.map(slot => "no {words.noun(slot.kind)}"))
    "{name_in(report, slots[0])} would have {lacks} in {title_of(report, slots[0].dance)}."
  })
}

pub fn quick_change_text(report: Report, change: QuickChange) -> Text {
  (name, title) =
    (report.register.dancers[change.dancer].name, report.show.dances[change.position].title)
  "{name} would have a quick change of {clock.write(change.seconds)} before {title}."
}

pub fn move_text(register: Register, move: Move) -> Text {
  tag = register.pieces[move.piece].tag
  "{tag} goes from {rack_text(register, move.from)} to {rack_text(register, move.to)}."
}

fn rack_text(register: Register, dancer: DancerId?) -> Text {
  if dancer is some(id) { "{register.dancers[id].name}'s rack" } else { "the store" }
}

fn name_in(report: Report, slot: Slot) -> Text { report.register.dancers[slot.dancer].name }

fn title_of(report: Report, dance: DanceId) -> Text {
  report.show.dances.first_where(it => it.id == dance)?.title else panic("a dance is in its show")
}
