// The pieces that change hands backstage, with those that can't do so in time at the top.
import fields
import icons { Icon }
import extra/data_table
import widgets/toasts
import ../clock
import ../rules/handovers
import ../rules/missed_handovers { MissedHandover }
import ../rules/rushes { Cue, Rush }
import ../rules/show { Seconds }
import ../store
import ./timeline { Timeline }
import ./words

pub view Handovers() {
  <div class="stack handovers">
    <ChangingTimes/>
    for handover in store.report.too_quick key (handover.from, handover.to, handover.piece) {
      <TooQuick handover={handover}/>
    }
    for rush in store.report.rushes key (rush.outfit.position, rush.outfit.dancer) {
      <Rushed rush={rush}/>
    }
    if store.report.handovers.is_empty() and store.report.too_quick.is_empty() {
      <p class="empty">"No piece has to change hands in this show."</p>
    } else {
      <h2>"Where the shared pieces go"</h2>
      <Timeline/>
      <h2>"Cue sheet"</h2>
      <CueSheet/>
    }
  </div>
}

view ChangingTimes() {
  <div class="row times">
    <p>
      <strong>"Changing time"</strong><br/>
      <span class="muted">"From one dancer's exit in a piece to the next one's entrance."</span>
    </p>
    <TimeField
      label="Clothes"
      seconds={store.show.changing_time.clothes}
      on.change={store.change_show(show => show.changing_time.clothes = value)}
    />
    <TimeField
      label="Hats and accessories"
      seconds={store.show.changing_time.accessories}
      on.change={store.change_show(show => show.changing_time.accessories = value)}
    />
  </div>
}

// An entry that can't be read is put back to the time in force, so the field never misleads.
view TimeField(label: Str, seconds: Seconds, on.change: Seconds) {
  fn enter(text: Str) {
    if clock.read(text) is some(entered) { return on.change(entered) }
    toasts.show("“{text}” wasn't understood. {clock.hint}", kind: :error)
  }

  <label>{label} <input size="6" value={clock.write(seconds)} on.change={enter(value)}/></label>
}

view TooQuick(handover: MissedHandover) {
  tag = store.register.pieces[handover.piece].tag
  notice = words.too_quick_notice(store.report, handover)
  missing = handover.lack()
  due_in = store.report.plan.needs[handover.to].slot.dance

  <div class="alert danger too-quick">
    <Icon name={icons.timer}/>
    <div><strong>{notice.headline}</strong><p>{notice.detail}</p></div>
    <button
      class="small"
      aria-label="Add {clock.write(missing)} to the pause for {tag}"
      on.click={store.change_show(show => handovers.make_time(edit show, due_in, missing))}
    >
      "Add {clock.write(missing)} to the pause"
    </button>
  </div>
}

view Rushed(rush: Rush) {
  name = store.register.dancers[rush.outfit.dancer].name
  dance = store.show.dances[rush.outfit.position]
  notice = words.rush_notice(store.report, rush)
  (due_in, missing) = (dance.id, rush.lack)

  <div class="alert warning rush">
    <Icon name={icons.timer}/>
    <div><strong>{notice.headline}</strong><p>{notice.detail}</p></div>
    <button
      class="small"
      aria-label="Add {clock.write(missing)} to the pause for {name} before {dance.title}"
      on.click={store.change_show(show => handovers.make_time(edit show, due_in, missing))}
    >
      "Add {clock.write(missing)} to the pause"
    </button>
  </div>
}

data Row {
  id: Int,
  piece: Text,
  from: Text,
  after: Text,
  to: Text,
  before: Text,
  seconds: Int,
  spare: Int,
}

Row is fields.Fields

const columns = [
  data_table.column("piece", "Piece"),
  data_table.column("from", "From"),
  data_table.column("after", "After"),
  data_table.column("to", "To"),
  data_table.column("before", "For"),
  data_table.column("seconds", "Time", numeric: true),
  data_table.column("spare", "To spare", numeric: true),
]

fn row_for(cue: Cue) -> Row {
  handover = cue.handover
  Row {
    id: handover.to,
    piece: "{store.register.pieces[handover.piece].tag} {words.kind_at(store.report, handover.to)}",
    from: store.report.dancer_at(handover.from),
    after: store.report.dance_at(handover.from),
    to: store.report.dancer_at(handover.to),
    before: store.report.dance_at(handover.to),
    seconds: handover.seconds,
    spare: cue.spare,
  }
}

view CueSheet() {
  live cues = store.report.cues.map(row_for)
  live table = data_table.table(@cues, cue => "{cue.id}", columns, is_paged: false)

  <data_table.Table
    class="wraps"
    table={@table}
    label="Cue sheet"
    empty="No handover can be made in time."
  >
    view cell(cue, field) {
      match field {
        "seconds" => "{clock.write(cue.seconds)}"
        "spare" if cue.spare < 0 => <strong class="danger">
          "{clock.write(-cue.spare)} short"
        </strong>
        "spare" => "{clock.write(cue.spare)}"
        else => "{@table.cell_text(cue, field)}"
      }
    }
  </data_table.Table>
}
