// The dialog in which the keeper pins a piece to a slot, or takes a pin out.
import icons { Icon }
import widgets/dialog
import ../rules/fit { Measure }
import ../rules/gaps { Candidate }
import ../rules/show { ShowId, Slot }
import ../rules/wardrobe { PieceId }
import ../store
import ./swatch { Swatch }
import ./words

// A copy of a show has the same slots, so a slot alone doesn't say where a pin goes.
data SlotInShow { show_id: ShowId, slot: Slot }

var opened: SlotInShow? = none

pub fn open(slot: Slot) {
  @opened = store.show_id.map(show_id => SlotInShow { show_id, slot })
}

fn set_pin(piece: PieceId?) {
  SlotInShow { show_id, slot } = @opened.take() else return
  store.change(it => it.change_show(show_id, show => {
    if piece is some(id) { show.pins[slot] = id } else { show.unpin(slot) }
  }))
}

pub view Picker() {
  // Once its show has left the screen, the picker stays closed, even if the show comes back.
  task close {
    restart on store.show_id

    @opened = none
  }

  if @opened?.show_id != store.show_id { return }

  at = store.report.plan.needs.find_where(need => need.slot == @opened?.slot) else return
  need = store.report.plan.needs[at]
  title = "{need.slot.kind.label} for {store.report.dancer_at(at)}"
  sizes = Measure.all.filter_map(measure => "{measure.name} {try need.body.get(measure)}")
  candidates = gaps.candidates(store.report.plan, at)

  <dialog.Dialog class="roomy" aria-label={title} on.close={@opened = none}>
    <hgroup>
      <h2>{title}</h2>
      <p>
        "{store.report.dance_at(at)} · {if sizes.is_empty() { "not measured yet" } else { sizes.join(", ") }}"
      </p>
    </hgroup>
    if candidates.is_empty() {
      <p class="empty">"The wardrobe has no {words.noun(need.slot.kind)} for this costume."</p>
    } else {
      <p class="muted">"A pinned piece stays put, and everyone else is planned around it."</p>
    }
    <ul class="list">
      for candidate in candidates { <CandidateRow at={at} candidate={candidate}/> }
    </ul>
    <footer><button on.click={@opened = none}>"Close"</button></footer>
  </dialog.Dialog>
}

view CandidateRow(at: Size, candidate: Candidate) {
  plan = store.report.plan
  piece = plan.pieces[candidate.id]

  // A new pin isn't allowed to clash with an older one, even one that's held back.
  in_the_way = store.report.pin_in_the_way(at, candidate.id)

  <li class="choice">
    <div>
      <span class="row name">
        <Swatch dye={piece.dye}/>
        <strong>{piece.tag}</strong>
        if piece.set is some(set) { <span>{set}</span> }
        if plan.given[at] == candidate.id { <span class="badge primary">"Wearing now"</span> }
        if store.register.dancers[plan.needs[at].slot.dancer].wore.has(candidate.id) {
          <span class="badge">"Worn before"</span>
        }
      </span>
      <small>{words.ranges_text(piece.ranges)}</small>
      if candidate.obstacles.is_empty() and in_the_way is none {
        <span class="verdict success">"It fits, and nobody else needs it then."</span>
      } else {
        <span class="verdict warning">
          {words.explain(store.report, at, candidate.obstacles)}
          if in_the_way is some(other) {
            " The pin for {words.place_at(store.report, other)} is in the way."
          }
        </span>
      }
    </div>
    if plan.needs[at].pin == candidate.id {
      <button class="small" aria-label="Unpin {piece.tag}" on.click={set_pin(none)}>
        <Icon name={icons.pin_off}/>"Unpin"
      </button>
    } else {
      <button
        class="small"
        aria-label="Pin {piece.tag}"
        disabled={in_the_way is not none}
        on.click={set_pin(candidate.id)}
      >
        <Icon name={icons.pin}/>"Pin"
      </button>
    }
  </li>
}
