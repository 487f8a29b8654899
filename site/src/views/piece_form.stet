// The form for one piece.
import text_search
import unicode
import widgets/combobox
import widgets/toasts
import ../rules/fit { Centimeters, Measure, Ranges, Span }
import ../rules/register { is_same_name }
import ../rules/wardrobe { Dye, Kind, Piece, PieceId }
import ../store
import ./editor { Editor, Named, Several }
import ./sorting { by_name }

// A range as it stands in the form, where either end may be blank.
data Ends { low: Centimeters?, high: Centimeters? }

type BadRange { measure: Measure }

// `ends` has an entry for every Measure. Only those that this kind of piece goes by are read.
fn read_ranges(kind: Kind, ends: [Ends]) -> Ranges {
  var ranges = Ranges()
  for measure in kind.measures {
    match (ends[Int(measure)].low, ends[Int(measure)].high) {
      (none, none) => {}
      (some(low), some(high)) if low <= high => ranges[measure] = Span { low, high }
      else => fail BadRange { measure }
    }
  }

  ranges
}

// `id` is none for a new piece.
pub view PieceForm(id: PieceId?, start: Piece, on.close) {
  var piece = copy start
  var set: Text = start.set else ""
  var ends =
    Measure.all.map(it => Ends { low: start.ranges.get(it)?.low, high: start.ranges.get(it)?.high })
  var problem: Text? = none
  live costumes = by_name(
    store.register.costumes.map((it, costume) => Named { id: it, name: costume.name }),
    it => it.name,
  )

  fn refuse(message: Str) { @problem = message }

  fn save() {
    tag: Text = unicode.trim(@piece.tag)
    if tag.is_empty() { return refuse("Give the piece a tag.") }
    if store.register.pieces.any((other, it) => other != id and is_same_name(it.tag, tag)) {
      return refuse("Another piece is already tagged {tag}.")
    }

    ranges = read_ranges(@piece.kind, @ends) catch bad {
      return refuse(
        "Give both ends of the {bad.measure.name} range with the smaller first, or neither."
      )
    }

    (known_id, entered) =
      (copy id, Piece { ..@piece, tag, ranges, set: store.register.set_called(@set) })
    store.change(it => it.put_piece(entered, over: known_id))
    on.close()
  }

  fn delete() {
    gone = copy (id else return)
    toasts.show("{start.tag} was deleted, along with any pins of it. Undo brings it back.")
    store.change(it => it.remove_piece(gone))
    on.close()
  }

  <Editor
    title={if id is none { "New piece" } else { "Edit piece" }}
    replaces={if id is some(known) { store.register.pieces.get(known) } else { none }}
    problem={@problem}
    can_delete={id is not none}
    on.save={save()}
    on.delete={delete()}
    on.close={on.close()}
  >
    <div class="fields">
      <label>"Tag" <input autofocus value={edit @piece.tag}/></label>
      <label>
        "Kind"
        // A skirt that's pinned somewhere mustn't turn into a hat.
        <select disabled={id is not none} value={edit @piece.kind}>
          for kind in Kind.all { <option value={kind.name}>{kind.label}</option> }
        </select>
      </label>
      <label>
        "Color"
        <select value={edit @piece.dye}>
          for dye in Dye.all { <option value={dye.name}>{dye.label}</option> }
        </select>
      </label>
    </div>
    <div class="field">
      <span>"Worn with"</span>
      <Several
        label="Worn with"
        all={@costumes}
        chosen={@piece.costumes}
        on.change={@piece.costumes = value}
      />
      if @piece.costumes.is_empty() {
        <small class="warning">"Until it has a costume, it won't be given to anyone."</small>
      }
    </div>
    <SetField text={edit @set}/>
    <RangeFields kind={@piece.kind} ends={edit @ends}/>
    <label>
      "Seam allowance"
      <input aria-label="Seam allowance" inputmode="numeric" value={edit @piece.allowance}/>
      <small>"How many centimeters it could be let out or taken in by sewing."</small>
    </label>
    <label><input type="checkbox" checked={edit @piece.is_in_repair}/>"In repair"</label>
  </Editor>
}

view SetField(edit text: Text) {
  live known = store.register.set_names().filter(name => text_search.contains(name, @text))

  <div class="field">
    <span>"Matching set"</span>
    <combobox.Combobox
      aria-label="Matching set"
      placeholder="None"
      text={@text}
      options={@known}
      on.input={@text = value}
      on.pick={@text = value}
    >
      view row(name) { {name} }
    </combobox.Combobox>
  </div>
}

view RangeFields(kind: Kind, edit ends: List<Ends>) {
  if kind.measures.is_empty() { return }
  <div class="ranges">
    for measure in kind.measures key measure {
      <div class="field">
        <span>{measure.label}</span>
        <div class="ends">
          <input
            inputmode="numeric"
            aria-label="{measure.label} from"
            value={edit @ends[Int(measure)].low}
          />
          "to"
          <input
            inputmode="numeric"
            aria-label="{measure.label} to"
            value={edit @ends[Int(measure)].high}
          />
        </div>
      </div>
    }
  </div>
  <small class="muted">
    "The dancers that it fits without sewing, in centimeters. Leave a range blank if any will do."
  </small>
}
