// All that a cover or a swap would change, to be read before confirming. This draws from the
// preview alone, so it stays as it was seen if the register changes.
import locale
import ../rules/absence { Absence, outfits_taken_over }
import ../rules/cards { Card }
import ../rules/preview as previews { Preview }
import ../rules/racks { Outfit }
import ../rules/report { Report }
import ../rules/revision { Revision }
import ../rules/show { Dance }
import ./cover_words
import ./words

pub view CoverPreview(absence: Absence, preview: Preview) {
  before = preview.revision.before
  dances = before.show.dances.filter(it => it.cast.has(absence.dancer))

  <PreviewParts
    title="{before.register.dancers[absence.dancer].name}'s dances"
    dances={dances.map(dance => dance_text(absence, preview.revision, dance))}
    preview={preview}
  />
}

// A line for each dance that's changed, under `title`, and then what follows from them.
pub view PreviewParts(title: Str, dances: [Text], preview: Preview) {
  after = preview.revision.after
  opened = preview.opened.map(at => after.plan.needs[at].slot)

  <div class="stack preview" tabindex="-1" autofocus>
    <Part title={title} lines={dances}/>
    <Part
      title="Gaps"
      lines={
        cover_words.gap_texts(after, opened) + preview.filled.map(at => filled_text(after, at))
      }
      empty="No gap would open or be filled."
    />
    <Part
      title="Quick changes"
      lines={preview.quick_changes.map(it => cover_words.quick_change_text(after, it))}
    />
    <Part title="Pinned, but check" lines={preview.doubtful_pins.map(at => doubt_text(after, at))}/>
    <Part title="Handovers" lines={notices_in(preview)}/>
    <Part
      title="Pieces to move"
      lines={preview.rehanging.moves.map(it => cover_words.move_text(after.register, it))}
      empty="Every piece starts where it does now."
    />
    <Part title="Cards to print again" lines={names_on(preview.rehanging.to_print)} empty="None."/>
    <Part title="Cards to take down" lines={names_on(preview.rehanging.to_take_down)}/>
  </div>
}

// A part that has no lines is left out, unless there's something to say about that.
view Part(title: Str, lines: [Text], empty: Str = "") {
  if lines.is_empty() and empty.is_empty() { return }
  <div role="group" aria-label={title}>
    <h3>{title}</h3>
    <ul>
      for at, line in lines key at { <li>{line}</li> }
      if lines.is_empty() { <li class="muted">{empty}</li> }
    </ul>
  </div>
}

fn dance_text(absence: Absence, revision: Revision, dance: Dance) -> Text {
  Revision { before, after } = revision
  taker = "{dance.title}: {cover_words.choice_text(before, absence, dance)}"
  outfit = outfits_taken_over(before.show, after)
      .first_where(it => after.show.dances[it.position].id == dance.id)
    else return taker
  "{taker}, with {pieces_text(after, outfit)}"
}

pub fn pieces_text(report: Report, outfit: Outfit) -> Text {
  words.listed(outfit.needs.map(at => {
    kind = words.noun(report.plan.needs[at].slot.kind)
    if report.piece_at(at) is some(piece) { "{kind} {piece.tag}" } else { "no {kind}" }
  }))
}

fn tag_at(report: Report, at: Size) -> Text { report.piece_at(at)?.tag else panic("it's worn") }

fn filled_text(report: Report, at: Size) -> Text {
  "{report.dancer_at(at)}'s gap in {report.dance_at(at)} would be filled by {tag_at(report, at)}."
}

fn doubt_text(report: Report, at: Size) -> Text {
  name = report.dancer_at(at)
  reasons = words.explain_for(name, report.flaws_at(at))
  "{name} would wear {tag_at(report, at)} in {report.dance_at(at)}. {reasons}"
}

fn notices_in(preview: Preview) -> List<Text> {
  after = preview.revision.after
  notices = preview.too_quick.map(it => words.too_quick_notice(after, it))
    + preview.rushes.map(it => words.rush_notice(after, it))
  notices.map(it => "{it.headline} {it.detail}")
}

fn names_on(cards: [Card]) -> List<Text> {
  var names = cards.map(card => card.name)
  locale.sort_by(edit names, name => name)
  names
}
