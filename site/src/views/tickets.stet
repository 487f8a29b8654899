// The alterations, as tickets for whoever does the sewing.
import icons { Icon }
import widgets/toasts
import ../rules/fit { Measure }
import ../rules/sewing
import ../rules/worklist { Alteration }
import ../store
import ./swatch { Swatch }
import ./words

pub view Tickets() {
  <div class="stack" tabindex="-1">
    <h2>"Alterations"</h2>
    if store.report.gaps.is_empty() {
      <p class="empty">"There's nothing to sew."</p>
    } else if store.alterations.is_empty() {
      <p class="empty">"No alteration was found that would fill a gap."</p>
    } else {
      <p class="muted">
        "Done in this order, each fills the gaps that it names and opens none in this show."
      </p>
    }
    for alteration in store.alterations key alteration.pieces[0].id {
      <Ticket alteration={alteration}/>
    }
  </div>
}

view Ticket(alteration: Alteration) {
  tags = words.listed(alteration.pieces.map(it => it.before.tag))

  <div class="card stack ticket">
    for at, piece in alteration.pieces key piece.id {
      <header>
        <h3>
          <Swatch dye={piece.before.dye}/>" {piece.before.tag} "
          <small class="muted">{words.look_of(piece.before)}</small>
        </h3>
        if at == 0 {
          <button class="small" aria-label="Mark {tags} as done" on.click={mark_done(alteration)}>
            <Icon name={icons.check}/>"Mark as done"
          </button>
        }
      </header>
      for stitch in sewing.stitches(piece.before, piece.after) {
        <p class="stitch">
          <Icon name={icons.scissors}/>
          <span>
            <strong>"{verb(stitch.measure, stitch.shift)} by {stitch.shift.abs()} cm"</strong>
            ", so that it fits {words.span_text(stitch.after)} cm"
          </span>
        </p>
      }
    }
    <ul class="fills muted">
      for at in alteration.fills {
        <li>"Fills {words.dancer_at(at)}'s {words.kind_at(at)} in {words.dance_at(at)}"</li>
      }
    </ul>
  </div>
}

table verb(measure: Measure, shift: Int) -> Text {
  :height | 1.. => "Let the hem down"
  :height | _   => "Take the hem up"
  _       | 1.. => "Let the {measure.name} out"
  _       | _   => "Take the {measure.name} in"
}

fn mark_done(alteration: Alteration) {
  store.change(register => worklist.mark_done(edit register, alteration))

  news =
    alteration.pieces.map(it => "{it.after.tag} now fits {words.ranges_text(it.after.ranges)}.")
  toasts.show(news.join(" "), kind: :success)
}
