// The last step of a cover or a swap, in which the keeper reads all that would change and confirms.
import widgets/toasts
import ../rules/cards { Card }
import ../rules/preview as previews { Preview, Rehanging }
import ../rules/report { Report }
import ../store
import ./revision_words
import ./sorting { by_name }
import ./words

// `dances` has a line for each dance that's changed, which go under `title`. `promise` says what
// confirming will do, and `news` says that it's done. Any children are further buttons.
pub view RevisionPreview(
  preview: Preview,
  title: Str,
  dances: [Text],
  promise: Str,
  news: Str,
  on.preview_again,
  on.cancel,
  on.confirmed: Rehanging,
  children: view() = view() {},
) {
  live is_stale = not preview.revision.before.register.is_same_as(store.register)

  // If the register turns out to have changed, the preview then says so.
  fn confirm() {
    seen = copy preview
    if not store.change(register => seen.revision.confirm(edit register)) { return }

    toasts.show(news, kind: :success)
    on.confirmed(seen.rehanging)
  }

  <Parts preview={preview} title={title} dances={dances}/>
  <footer class="in-sight">
    if @is_stale {
      <p class="alert warning" role="alert">
        "The register has changed since this preview, so it can't be confirmed."
      </p>
    } else {
      <p class="muted">{promise}</p>
    }
    children()
    <button on.click={on.cancel()}>"Cancel"</button>
    if @is_stale {
      <button class="primary" on.click={on.preview_again()}>"Preview again"</button>
    } else {
      <button class="primary" on.click={confirm()}>"Confirm"</button>
    }
  </footer>
}

// This draws from the preview alone, so it stays as it was seen if the register changes.
view Parts(preview: Preview, title: Str, dances: [Text]) {
  after = preview.revision.after
  opened = preview.opened.map(at => after.plan.needs[at].slot)

  <div class="stack preview" tabindex="-1" autofocus>
    <Part title={title} lines={dances}/>
    <Part
      title="Gaps"
      lines={
        revision_words.gap_texts(after, opened) + preview.filled.map(at => filled_text(after, at))
      }
      empty="No gap would open or be filled."
    />
    <Part
      title="Quick changes"
      lines={preview.quick_changes.map(it => revision_words.quick_change_text(after, it))}
    />
    <Part title="Pinned, but check" lines={preview.doubtful_pins.map(at => doubt_text(after, at))}/>
    <Part title="Handovers" lines={notices_in(preview)}/>
    <Part
      title="Pieces to move"
      lines={preview.rehanging.moves.map(it => revision_words.move_text(after.register, it))}
      empty="Every piece starts where it does now."
    />
    <Part title="Cards to print again" lines={names_on(preview.rehanging.to_print)} empty="None."/>
    <Part title="Cards to take down" lines={names_on(preview.rehanging.to_take_down)}/>
  </div>
}

// A part that has no lines is left out, unless there's something to say about that.
view Part(title: Str, lines: [Text], empty: Str = "") {
  if lines.is_empty() and empty.is_empty() { return }
  <div role="group" aria-label={title}>
    <h3>{title}</h3>
    <ul>
      for at, line in lines key at { <li>{line}</li> }
      if lines.is_empty() { <li class="muted">{empty}</li> }
    </ul>
  </div>
}

fn tag_at(report: Report, at: Size) -> Text { report.piece_at(at)?.tag else panic("it's worn") }

fn filled_text(report: Report, at: Size) -> Text {
  "{report.dancer_at(at)}'s gap in {report.dance_at(at)} would be filled by {tag_at(report, at)}."
}

fn doubt_text(report: Report, at: Size) -> Text {
  name = report.dancer_at(at)
  reasons = words.explain_flaws(name, report.flaws_at(at))
  "{name} would wear {tag_at(report, at)} in {report.dance_at(at)}. {reasons}"
}

fn notices_in(preview: Preview) -> List<Text> {
  after = preview.revision.after
  notices = preview.too_quick.map(it => words.too_quick_notice(after, it))
    + preview.rushes.map(it => words.rush_notice(after, it))
  notices.map(it => "{it.headline} {it.detail}")
}

fn names_on(cards: [Card]) -> List<Text> { by_name(cards.map(card => card.name), name => name) }
