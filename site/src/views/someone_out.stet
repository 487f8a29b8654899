// The dialog in which the keeper covers for a dancer who's out.
import icons { Icon }
import router
import widgets/dialog
import ../rules/absence as absences { Absence, clash_in }
import ../rules/cover
import ../rules/pins { Pin, held_back }
import ../rules/preview as previews { Preview, Rehanging }
import ../rules/report { Report }
import ../rules/show { DanceId, ShowId }
import ../rules/wardrobe { DancerId }
import ../store
import ./background
import ./cover_words
import ./revision_preview { RevisionPreview }
import ./revision_words
import ./sorting { dancers_by_name }
import ./stand_in_list { OldPins, StandIns }

// A preview, with the choices that it was worked out for.
data Previewed { absence: Absence, preview: Preview }

// This is none if the choices are refused.
fn preview_for(report: Report, show_id: ShowId, absence: Absence) -> Previewed? {
  found = try cover.cover_for(report, show_id, absence)
  Previewed { absence, preview: previews.preview_of(found.revision) }
}

pub view SomeoneOut(show_id: ShowId, on.close, on.covered: Rehanging) {
  var entered: Absence? = none
  var seen: Previewed? = none

  // Another tab may take the dancer out of the show.
  live absence = if @entered is some(it) and is_cast(it.dancer) { some(it) } else { none }

  task keep_choices {
    await router.ask_before_leaving("Leave without covering for this dancer?")
  }

  // If the choices no longer stand, the keeper is back among them, and is told why.
  action show_preview() {
    skip if running

    @seen = none
    (report, id, chosen) = (copy store.report, copy show_id, copy (@absence else return))
    @seen = await background.run(() => preview_for(report, id, chosen))
  }

  <dialog.AlertDialog class="roomy" aria-label="Someone is out" on.close={on.close()}>
    <h2>"Someone is out"</h2>
    if show_preview.running {
      <p class="empty" role="status">"Working out the preview…"</p>
      <footer class="in-sight"><button on.click={on.close()}>"Cancel"</button></footer>
    } else if @seen is some(seen) {
      revision = seen.preview.revision
      <RevisionPreview
        preview={seen.preview}
        title="{revision.before.register.dancers[seen.absence.dancer].name}'s dances"
        dances={cover_words.dance_texts(seen.absence, revision)}
        promise="Confirming changes the casts, and pins every piece that's then worn in this show."
        news="The casts are changed, and every piece is pinned. Undo takes it all back."
        on.preview_again={show_preview()}
        on.cancel={on.close()}
        on.confirmed={on.covered(value)}
      >
        <button class="ghost back" on.click={@seen = none}>"Back"</button>
      </RevisionPreview>
    } else {
      <Choices
        absence={@absence}
        on.change={@entered = value}
        on.preview={show_preview()}
        on.close={on.close()}
      />
    }
  </dialog.AlertDialog>
}

fn is_cast(dancer: DancerId) -> Bool { store.show.dances.any(it => it.cast.has(dancer)) }

view Choices(absence: Absence?, on.change: Absence?, on.preview, on.close) {
  var refused: Absence? = none
  live held = held_back(store.report)
  live cast =
    dancers_by_name(store.register, store.register.dancers.keys().filter(id => is_cast(id)))

  // Another tab may set a pin against a choice that was made. Any choice may then be the way out.
  live clash = absence.map(it => clash_in(store.report, it)) else none

  // A refusal only stands for as long as its pin does.
  live refusal = @refused.map(it => clash_in(store.report, it)) else none
  live problem = @refusal else @clash

  fn change(changed: Absence?) {
    @refused = none
    on.change(changed)
  }

  fn choose(take changed: Absence) {
    if @clash is none and clash_in(store.report, changed) is not none {
      @refused = changed
    } else {
      change(changed)
    }
  }

  if not @held.is_empty() {
    <HeldBack pins={@held}/>
    <footer class="in-sight"><button on.click={on.close()}>"Cancel"</button></footer>
    return
  }
  <p class="muted">
    "Everyone keeps the pieces that they have now, in each dance that they stay in."
  </p>
  <label>
    "Who is out?"
    <select
      autofocus
      value={absence.map(it => "{Int(it.dancer)}") else ""}
      on.change={change(value.to_int().map(id => Absence { dancer: DancerId(id) }))}
    >
      <option value="">"Choose a dancer…"</option>
      for id in @cast key id {
        <option value="{Int(id)}">{store.register.dancers[id].name}</option>
      }
    </select>
  </label>
  if absence is some(chosen) {
    <Dances key={chosen.dancer} absence={chosen} on.choose={choose(value)}/>
  }
  <footer class="in-sight">
    if @problem is some(found) {
      <p class="alert danger" role="alert">
        if @refusal is not none { "That can't be chosen. " }
        {cover_words.clash_text(store.report, found)}
      </p>
      <p><OldPins dance={found.pin.slot.dance} dancer={found.pin.slot.dancer}/></p>
    }
    <button on.click={on.close()}>"Cancel"</button>
    <button
      class="primary"
      disabled={absence is none or @clash is not none}
      on.click={on.preview()}
    >
      "Preview"
    </button>
  </footer>
}

view HeldBack(pins: [Pin]) {
  <div class="alert warning" role="alert">
    <Icon name={icons.pin}/>
    <div class="held-back">
      for at, line in revision_words.held_back_texts(store.report, pins) key at { <p>{line}</p> }
    </div>
  </div>
}

// Only one dance is open at a time, so that only its stand-ins have to be ranked.
view Dances(absence: Absence, on.choose: Absence) {
  live dances = store.show.dances.filter(it => it.cast.has(absence.dancer))
  var opened: DanceId? = @dances.first()?.id

  <ol class="parts">
    for dance in @dances {
      is_open = @opened == dance.id
      <li tabindex="-1">
        <button
          class="plain part"
          aria-expanded={is_open}
          on.click={@opened = if is_open { none } else { some(dance.id) }}
        >
          <Icon name={if is_open { icons.chevron_down } else { icons.chevron_right }}/>
          <span class="what">
            <strong>{dance.title}</strong>" "
            <small class="muted">{store.register.costumes[dance.cast[absence.dancer]].name}</small>
          </span>
          <span class="outcome">{cover_words.choice_text(store.report, absence, dance)}</span>
        </button>
        if is_open {
          <StandIns absence={absence} dance={dance} on.choose={on.choose(value)}/>
        }
      </li>
    }
  </ol>
}
