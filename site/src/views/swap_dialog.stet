// The dialog in which the keeper sees what a swap would do and confirms it, or is told why not.
import widgets/dialog
import ../rules/preview { Preview, Rehanging, preview_of }
import ../rules/report { Report }
import ../rules/show { ShowId }
import ../rules/swap as swaps
import ../rules/trade as trades { Refusal, Trade, Unsuitable }
import ../store
import ./background
import ./revision_preview { RevisionPreview }
import ./revision_words { held_back_texts, pieces_text }
import ./words

type Answer = refused(Report, Refusal) | ready(Preview)

fn answer_for(report: Report, show_id: ShowId, trade: Trade) -> Answer {
  swap = swaps.swap_for(report, show_id, trade) catch refusal { return :refused(report, refusal) }
  :ready(preview_of(swap.revision))
}

// This draws from its answer alone, so it stays as it was seen if the register changes.
pub view SwapDialog(trade: Trade, on.close, on.swapped: Rehanging) {
  var seen: Answer? = none
  var title =
    "Swap {store.register.dancers[trade.one].name} with {store.register.dancers[trade.other].name}"

  task work_out {
    run while @seen is none

    (report, id, chosen) = (copy store.report, copy (store.show_id else return), copy trade)
    @seen = await background.run(() => answer_for(report, id, chosen))
  }

  <dialog.AlertDialog class="roomy" aria-label={@title} on.close={on.close()}>
    <h2>{@title}</h2>
    match @seen {
      none => {
        <p class="empty" role="status">"Working out the swap…"</p>
        <footer><button on.click={on.close()}>"Cancel"</button></footer>
      }
      some(:refused(report, refusal)) => {
        <div class="alert danger refusal" role="alert">
          <p><strong>"They can't swap, and nothing has changed."</strong></p>
          for at, reason in reasons_for(report, refusal) key at { <p>{reason}</p> }
        </div>
        <footer><button autofocus on.click={on.close()}>"Close"</button></footer>
      }
      some(:ready(preview)) => {
        <RevisionPreview
          preview={preview}
          title="Dances"
          dances={dance_texts(trade, preview.revision.after)}
          promise="Confirming swaps their outfits in these dances, and pins every piece that's then worn in this show."
          news="The outfits are swapped, and every piece is pinned. Undo takes it all back."
          on.preview_again={@seen = none}
          on.cancel={on.close()}
          on.confirmed={on.swapped(value)}
        />
      }
    }
  </dialog.AlertDialog>
}

// Each dance of the swap, with what the two would wear in it.
fn dance_texts(trade: Trade, after: Report) -> List<Text> {
  var texts = List<Text>()
  for position, dance in after.show.dances {
    if not trade.is_in(dance) { continue }

    wearers = [trade.one, trade.other].filter_map(id => {
      outfit = try after.outfits.first_where(it => it.position == position and it.dancer == id)
      "{after.register.dancers[id].name} would have {pieces_text(after, outfit)}."
    })

    texts.push("{dance.title}: {wearers.join(" ")}")
  }

  texts
}

fn reasons_for(report: Report, refusal: Refusal) -> List<Text> {
  match refusal {
    :apart => ["They no longer wear that costume in any dance together."]
    :held_back(pins) => held_back_texts(report, pins)
    :unsuitable(pieces) => pieces.map(it => unsuitable_text(report, it))
    :too_quick(handover) => {
      notice = words.too_quick_notice(report, handover)
      [notice.headline, notice.detail]
    }
  }
}

fn unsuitable_text(report: Report, it: Unsuitable) -> Text {
  (tag, name) = (report.register.pieces[it.piece].tag, report.register.dancers[it.dancer].name)
  verb = if it.flaws.any(flaw => flaw is :misfit(_)) { "doesn't fit" } else { "can't go to" }
  "{tag} {verb} {name}. {words.explain_flaws(name, it.flaws)}"
}
