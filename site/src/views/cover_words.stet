// The words that only a cover needs.
import ../rules/absence { Absence, Clash, outfits_taken_over }
import ../rules/report { Report }
import ../rules/revision { Revision }
import ../rules/show { Dance, DanceId }
import ../rules/wardrobe { DancerId }
import ./revision_words { name_in, pieces_text, pin_text, title_of }

// Who has one of the absent dancer's dances.
pub fn choice_text(report: Report, absence: Absence, dance: Dance) -> Text {
  match absence.choice_in(report.register, dance) {
    :nobody => "Nobody"
    :stays => "{report.register.dancers[absence.dancer].name} stays"
    :substitute(id) => report.register.dancers[id].name
  }
}

// Each of the absent dancer's dances, with who has it and what a substitute would wear.
pub fn dance_texts(absence: Absence, revision: Revision) -> List<Text> {
  Revision { before, after } = revision
  outfits = outfits_taken_over(before.show, after)
  before.show.dances.filter(it => it.cast.has(absence.dancer)).map(dance => {
    taker = "{dance.title}: {choice_text(before, absence, dance)}"
    outfit =
      outfits.first_where(it => after.show.dances[it.position].id == dance.id) else return taker
    "{taker}, with {pieces_text(after, outfit)}"
  })
}

pub fn old_pins_text(report: Report, dance: DanceId, dancer: DancerId) -> Text {
  "{report.register.dancers[dancer].name}'s old pins in {title_of(report, dance)}"
}

pub fn clash_text(report: Report, clash: Clash) -> Text {
  (rival, tag) = (clash.rival.slot, report.register.pieces[clash.rival.piece].tag)
  "{pin_text(report, clash.pin)} would apply again, and clash with {name_in(report, rival)}'s {tag} in {title_of(report, rival.dance)}."
}
